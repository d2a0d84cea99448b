// What the visitor's pointer is doing on the workbench.
import shading { Vec2, vec2 }
import ./bench

// A drag follows one pointer, and ignores any other that comes down meanwhile.
data Drag { pointer: Int, last: Vec2 }

var drag: Drag? = none

// A drag across the whole picture spins the board by this angle.
const spin_per_width: F32 = 4

fn position_of(event: PointerEvent) -> Vec2 {
  vec2(F32(event.x / event.width), F32(event.y / event.height))
}

pub fn press(event: PointerEvent) {
  if event.button != 0 or @drag is some(other) and other.pointer != event.id { return }
  @drag = Drag { pointer: event.id, last: position_of(event) }
}

pub fn move(event: PointerEvent) {
  held = @drag else return
  if held.pointer != event.id { return }
  at = position_of(event)
  bench.spin_by((held.last.x - at.x) * spin_per_width)
  @drag = Drag { ..held, last: at }
}

pub fn lift(event: PointerEvent) {
  if @drag?.pointer == event.id { @drag = none }
}
