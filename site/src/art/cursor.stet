// The ring that shows where the lens is on a cheese.
import browser
import math { tau }
import shading { Vec2, direction }
import ../rules/cube { Spot }
import ../rules/kinds { Kind }
import ./camera { Camera, FacePoint, face_point_amid }
import ./colors { color_of }
import ./easel { Pen }

// The radius is in patches. Each passenger is drawn as specks around the ring.
pub fn draw_cursor(pen: Pen, camera: Camera, spot: Spot, radius: F32, passengers: [Kind]) {
  size = F64(pen.canvas.width)
  pen.begin_path()
  var is_drawing = false
  for step in 0..=48 {
    at = on_ring(camera, spot, radius, F64(step) / 48)?.to_f64()
    if at is some(point) {
      if is_drawing {
        pen.line_to(point.x * size, point.y * size)
      } else {
        pen.move_to(point.x * size, point.y * size)
      }
    }

    is_drawing = at is not none
  }

  outline(pen)
  if passengers.is_empty() { return }
  for speck in 0..12 {
    at = (on_ring(camera, spot, radius, F64(speck) / 12) else continue).to_f64() * size
    pen.begin_path()
    pen.arc(at.x, at.y, 6, 0, tau)
    pen.fill_style = color_of(passengers[speck % passengers.size])
    pen.fill()
    pen.stroke_style = "#2b1a0c"
    pen.stroke()
  }
}

// A light line on a dark one shows against any rind.
pub fn outline(pen: Pen) {
  pen.stroke_style = "rgb(43 26 12 / 0.75)"
  pen.line_width = 5
  pen.stroke()
  pen.stroke_style = "#fff6e0"
  pen.line_width = 2
  pen.stroke()
}

// Where a part of the ring is in the picture, unless it's out of sight.
fn on_ring(camera: Camera, spot: Spot, radius: F32, part: F64) -> Vec2? {
  (middle, offset) = (face_point_amid(spot), direction(F32(tau * part)) * radius)
  point =
    FacePoint { ..middle, column: middle.column + offset.x, row: middle.row + offset.y }.point()
  if camera.facing(point) > 0 { camera.project(point) } else { none }
}
