// The board that a cheese lies on.
import browser
import math { tau }
import shading { vec3 }
import ../rules/pose { Pose }
import ./camera { Camera }
import ./easel { Pen }
import ./scatter { scatter }

const board_radius: F32 = 1.74

// A round of spruce, on a square canvas that lies exactly under the cheese's picture.
pub fn draw_board(pen: Pen) {
  pen.shadow_color = "rgb(0 0 0 / 0.55)"
  pen.shadow_blur = 16
  trace_round(pen, board_radius, -1.14)
  pen.fill_style = "#4d3119"
  pen.fill()
  pen.shadow_color = "transparent"
  for slice in 0..12 {
    trace_round(pen, board_radius, -1.13 + 0.01 * F32(slice))
    pen.fill_style = "hsl(28 48% {22 + slice}%)"
    pen.fill()
  }

  trace_round(pen, board_radius, -1)
  pen.fill_style = "#a6764a"
  pen.fill()
  for ring in 1..=34 {
    trace_round(pen, board_radius * F32((F64(ring) - 0.6 * scatter(ring, 10)) / 34), -1)
    pen.stroke_style = "rgb(110 62 24 / {0.1 + 0.25 * scatter(ring, 11)})"
    pen.line_width = 1 + 3 * scatter(ring, 12)
    pen.stroke()
  }
}

fn trace_round(pen: Pen, radius: F32, height: F32) {
  camera = Camera(Pose {})
  size = F64(pen.canvas.width)
  pen.begin_path()
  for step in 0..96 {
    around = shading.direction(F32(tau * F64(step) / 96)) * radius
    at = camera.project(vec3(around.x, height, around.y)).to_f64() * size
    pen.line_to(at.x, at.y)
  }

  pen.close_path()
}
