// What the visitor is holding, and what their pointer is doing on the workbench.
import shading { Vec2, Vec3, vec2 }
import ./art/probe { nudged, paste_under }
import ./bench
import ./keeper
import ./rules/cube { Heading, Spot }
import ./rules/pose { Pose }
import ./rules/recipes { Recipe }
import ./rules/tools { Reach, Tool }

// With no tool in hand, the visitor is just looking.
pub var tool: Tool? = none

// The spot that the hand is over, named by the side that it's on now. So it keeps its place in the
// picture when the visitor turns the cheese.
pub var aim = cube.middle_of(:front)

// The same for each cheese that has been put back since the visitor last pointed at anything.
var aims_left = Map<Recipe, Spot>()

// Where the hand last was on a cut face, in the picture, and the point of the paste that's there.
pub var probe = vec2(0.5, 0.25)
pub live probed = paste_at(@probe)

fn paste_at(at: Vec2) -> Vec3? { paste_under(bench.camera, try bench.cut, at) }

fn hover(at: Vec2) {
  if paste_at(at) is not none { @probe = at }
  aim_at(spot_under(at) else return)
}

pub fn pick_up(choice: Tool?) { @tool = choice }

pub fn aim_at(spot: Spot) {
  @aim = spot
  forget_other_cheeses()
}

pub fn forget_other_cheeses() { @aims_left.clear() }

pub fn change_cheese(from: Recipe, to: Recipe) {
  @aims_left[from] = @aim
  @aim = @aims_left.swap_remove(to) else return
}

// The lens goes round with its patch, on show or not, to read what was forecast for it.
pub fn follow_tip(recipe: Recipe) {
  tipped = Pose {}.after(:tip)
  if recipe == bench.chosen { @aim = tipped.seen_spot(@aim) }
  if @aims_left.get(recipe) is some(spot) { @aims_left[recipe] = tipped.seen_spot(spot) }
}

pub fn use_all_over() {
  use_tool(:all_over)
  keeper.save()
}

fn use_at_aim() { use_tool(:around(bench.cheese.pose.own_spot(@aim))) }

fn use_tool(reach: Reach) {
  keeper.perform_unsaved(:tend(bench.chosen, @tool else return, reach))
}

// The arrow keys move the hand, and Enter or Space uses what's in it, once for each press.
pub fn hear(event: KeyEvent) {
  match event.key {
    "ArrowUp" => nudge(:north, vec2(0, -1))
    "ArrowDown" => nudge(:south, vec2(0, 1))
    "ArrowLeft" => nudge(:west, vec2(-1, 0))
    "ArrowRight" => nudge(:east, vec2(1, 0))
    "Enter" | " " => if not event.repeat {
      use_at_aim()
      keeper.save()
    }
    else => return
  }

  event.prevent_default()
}

fn nudge(heading: Heading, on_screen: Vec2) {
  cut = bench.cut else return aim_at(@aim.step(heading))
  @probe = nudged(bench.camera, cut, @probe, on_screen)
}

// A drag follows one pointer, and ignores any other that comes down meanwhile. It's a stroke if it
// began on the cheese with a tool in hand, and otherwise it spins the board.
data Drag { pointer: Int, last: Vec2, is_stroke: Bool, before: Pointing }
data Pointing { aim: Spot, aims_left: Map<Recipe, Spot>, probe: Vec2 }

var drag: Drag? = none
pub live is_stroking = @drag is some(held) and held.is_stroke

// A drag across the whole picture spins the board by this angle.
const spin_per_width: F32 = 4

// A stroke is followed in steps of this much of the picture, so that a quick one leaves no gaps.
const stride: F32 = 0.01

fn position_of(event: PointerEvent) -> Vec2 {
  vec2(F32(event.x / event.width), F32(event.y / event.height))
}

fn spot_under(at: Vec2) -> Spot? {
  if bench.is_settling or bench.cheese.is_cut { none } else { bench.visitor.spot_under(at) }
}

// It goes by how she's drawn, so it holds while she rolls too.
fn is_on_rind(at: Vec2) -> Bool {
  not bench.cheese.is_cut and bench.camera.spot_under(at) is not none
}

pub fn press(event: PointerEvent) {
  if event.button != 0 or @drag is some(other) and other.pointer != event.id { return }
  at = position_of(event)
  is_stroke = @tool is not none and is_on_rind(at)
  before = Pointing { aim: @aim, aims_left: @aims_left, probe: @probe }
  @drag = Drag { pointer: event.id, last: at, is_stroke, before }
  hover(at)
  if is_stroke and spot_under(at) is not none { use_at_aim() }
}

pub fn move(event: PointerEvent) {
  at = position_of(event)
  held = @drag else return hover(at)
  if held.pointer != event.id { return }
  if held.is_stroke {
    stroke(held.last, at)
  } else {
    bench.spin_by((held.last.x - at.x) * spin_per_width)
  }

  @drag = Drag { ..held, last: at }
}

// It dabs once for each spot that it enters.
fn stroke(from: Vec2, to: Vec2) {
  steps = ((to - from).length() / stride).ceil().to_int_clamped(1, 300)
  for step in 1..=steps {
    spot = spot_under(from.mix(to, F32(step) / F32(steps))) else continue
    if spot == @aim { continue }
    aim_at(spot)
    use_at_aim()
  }
}

// A finger that the browser takes for scrolling wasn't pointing at anything.
pub fn cancel(event: PointerEvent) {
  if @drag is some(held) and held.pointer == event.id and not held.is_stroke {
    (@aim, @aims_left, @probe) = (held.before.aim, held.before.aims_left, held.before.probe)
  }

  lift(event)
}

pub fn lift(event: PointerEvent) {
  held = @drag else return
  if held.pointer != event.id { return }
  if held.is_stroke { keeper.save() }
  @drag = none
}
