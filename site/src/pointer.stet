// What a mouse or a finger does on the cheese's picture: it points, strokes her or spins the board.
import shading { Vec2, vec2 }
import ./bench
import ./gaze { Aim }
import ./hand
import ./keeper
import ./rules/cube { Spot }

// A drag follows one pointer, and ignores any other that comes down meanwhile. It's a stroke if it
// began on the cheese with a tool in hand, and otherwise it spins the board.
data Drag { pointer: Int, last: Vec2, is_stroke: Bool, aim_before: Aim }

var drag: Drag? = none
pub live is_stroking = @drag is some(held) and held.is_stroke

// A drag across the whole picture spins the board by this angle.
const spin_per_width: F32 = 4

// A stroke is followed in steps of this much of the picture, so that a quick one leaves no gaps.
const stride: F32 = 0.01

fn position_of(event: PointerEvent) -> Vec2 {
  vec2(F32(event.x / event.width), F32(event.y / event.height))
}

fn spot_under(at: Vec2) -> Spot? {
  if bench.is_settling or bench.cheese.is_cut { none } else { bench.visitor.spot_under(at) }
}

// It goes by how she's drawn, so it holds while she rolls too.
fn is_on_rind(at: Vec2) -> Bool {
  not bench.cheese.is_cut and bench.camera.spot_under(at) is not none
}

fn hover(at: Vec2) {
  if bench.paste_at(at) is not none { gaze.point_at_slice(at) }
  gaze.point_at_rind(spot_under(at) else return)
}

pub fn press(event: PointerEvent) {
  if event.button != 0 or @drag is some(other) and other.pointer != event.id { return }
  at = position_of(event)
  is_stroke = hand.tool is not none and is_on_rind(at)
  @drag = Drag { pointer: event.id, last: at, is_stroke, aim_before: gaze.aim }
  hover(at)
  if is_stroke and spot_under(at) is not none { hand.dab_unsaved() }
}

pub fn move(event: PointerEvent) {
  at = position_of(event)
  held = @drag else return hover(at)
  if held.pointer != event.id { return }
  if held.is_stroke {
    stroke(held.last, at)
  } else {
    bench.spin_by((held.last.x - at.x) * spin_per_width)
  }

  @drag = Drag { ..held, last: at }
}

// It dabs once for each spot that it enters.
fn stroke(from: Vec2, to: Vec2) {
  steps = ((to - from).length() / stride).ceil().to_int_clamped(1, 300)
  for step in 1..=steps {
    spot = spot_under(from.mix(to, F32(step) / F32(steps))) else continue
    if spot == gaze.spot { continue }
    gaze.point_at_rind(spot)
    hand.dab_unsaved()
  }
}

// A finger that the browser takes for scrolling wasn't pointing at anything.
pub fn cancel(event: PointerEvent) {
  if @drag is some(held) and held.pointer == event.id and not held.is_stroke {
    gaze.go_back_to(held.aim_before)
  }

  lift(event)
}

pub fn lift(event: PointerEvent) {
  held = @drag else return
  if held.pointer != event.id { return }
  if held.is_stroke { keeper.save() }
  @drag = none
}
