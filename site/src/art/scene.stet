// What the three places' scenes have in common.
import browser
import ./easel { Pen }

pub const scene_width = 1200
pub const scene_height = 900

pub const table_top = 530.0

// A scene's last coat, which darkens it toward its edges. Each circle is an x, a y and a radius,
// and each tint has its share of the way from the inner one to the outer.
pub fn draw_lighting(
  pen: Pen,
  inner: (F64, F64, F64),
  outer: (F64, F64, F64),
  tints: [(F64, Str)],
) {
  light = pen.create_radial_gradient(inner.0, inner.1, inner.2, outer.0, outer.1, outer.2)
  for (share, color) in tints { light.add_color_stop(share, color) }
  pen.fill_style = light
  pen.fill_rect(0, 0, scene_width, scene_height)
}
