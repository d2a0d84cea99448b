// Each place's scenery, and the board. The open shelf's is the vault.
import browser
import math { pi, tau }
import shading { vec3 }
import ../rules/luck
import ../rules/places { Place }
import ../rules/pose { Pose }
import ./camera { Camera }
import ./damp_box { draw_damp_box }
import ./drying_room { draw_drying_room }
import ./easel { Pen }

// A number from 0 to 1 that's the same each time for these arguments.
pub fn scatter(item: Int, aspect: Int) -> F64 {
  F64(luck.draw(luck.branch(7, aspect), item)) / 1000
}

pub const scene_width = 1200
pub const scene_height = 900

pub const table_top = 530.0

// It fills a canvas of any size that has the scene's shape.
pub fn draw_scenery(pen: Pen, place: Place) {
  zoom = F64(pen.canvas.width) / F64(scene_width)
  pen.scale(zoom, zoom)
  match place {
    :open_shelf => draw_vault(pen)
    :drying_room => draw_drying_room(pen)
    :damp_box => draw_damp_box(pen)
  }
}

fn draw_vault(pen: Pen) {
  pen.fill_style = "#17110d"
  pen.fill_rect(0, 0, scene_width, scene_height)
  draw_wall(pen)
  draw_arch(pen)
  draw_table(pen)

  lamplight = pen.create_radial_gradient(540, 330, 60, 600, 430, 720)
  lamplight.add_color_stop(0, "rgb(255 180 90 / 0.16)")
  lamplight.add_color_stop(0.45, "rgb(20 12 6 / 0.2)")
  lamplight.add_color_stop(1, "rgb(14 9 6 / 0.92)")
  pen.fill_style = lamplight
  pen.fill_rect(0, 0, scene_width, scene_height)
}

fn stone_color(stone: Int, lightness: F64) -> Text {
  "hsl({22 + 14 * scatter(stone, 0)} {10 + 10 * scatter(stone, 1)}% {lightness + 5 * scatter(stone, 2)}%)"
}

fn draw_wall(pen: Pen) {
  var stone = 0
  for course in 0..11 {
    var x = -90 * scatter(course, 3)
    while x < F64(scene_width) {
      width = 70 + 70 * scatter(stone, 4)
      pen.fill_style = stone_color(stone, 12)
      pen.begin_path()
      pen.round_rect(x, course * 50, width - 4, 46, 6 + 8 * scatter(stone, 5))
      pen.fill()
      x += width
      stone += 1
    }
  }
}

fn draw_arch(pen: Pen) {
  stones = 23
  for stone in 0..stones {
    (from, to) = (pi + pi * F64(stone) / F64(stones), pi + pi * F64(stone + 1) / F64(stones))
    pen.begin_path()
    pen.arc(600, table_top, 410, from, to)
    pen.arc(600, table_top, 495 + 16 * scatter(stone, 6), to, from, counterclockwise: true)
    pen.close_path()
    pen.fill_style = stone_color(stone, 21)
    pen.fill()
    pen.stroke_style = "#17110d"
    pen.line_width = 5
    pen.stroke()
  }
}

// Its planks widen toward the visitor.
fn draw_table(pen: Pen) {
  var y = table_top
  for plank in 0..6 {
    height = 36 + 12 * F64(plank)
    pen.fill_style = "hsl(24 36% {15 + 4 * scatter(plank, 7)}%)"
    pen.fill_rect(0, y, scene_width, height - 2)
    for streak in plank * 40..(plank + 1) * 40 {
      pen.fill_style = if streak % 2 == 0 { "rgb(0 0 0 / 0.1)" } else { "rgb(255 200 140 / 0.035)" }
      pen.fill_rect(
        1400 * scatter(streak, 8) - 300,
        y + (height - 4) * scatter(streak, 9),
        500,
        1.5,
      )
    }

    y += height
  }
}

const board_radius: F32 = 1.74

// A round of spruce, on a square canvas that lies exactly under the cheese's picture.
pub fn draw_board(pen: Pen) {
  pen.shadow_color = "rgb(0 0 0 / 0.55)"
  pen.shadow_blur = 16
  trace_round(pen, board_radius, -1.14)
  pen.fill_style = "#4d3119"
  pen.fill()
  pen.shadow_color = "transparent"
  for slice in 0..12 {
    trace_round(pen, board_radius, -1.13 + 0.01 * F32(slice))
    pen.fill_style = "hsl(28 48% {22 + slice}%)"
    pen.fill()
  }

  trace_round(pen, board_radius, -1)
  pen.fill_style = "#a6764a"
  pen.fill()
  for ring in 1..=34 {
    trace_round(pen, board_radius * F32((F64(ring) - 0.6 * scatter(ring, 10)) / 34), -1)
    pen.stroke_style = "rgb(110 62 24 / {0.1 + 0.25 * scatter(ring, 11)})"
    pen.line_width = 1 + 3 * scatter(ring, 12)
    pen.stroke()
  }
}

fn trace_round(pen: Pen, radius: F32, height: F32) {
  camera = Camera(Pose {})
  size = F64(pen.canvas.width)
  pen.begin_path()
  for step in 0..96 {
    around = shading.direction(F32(tau * F64(step) / 96)) * radius
    at = camera.project(vec3(around.x, height, around.y)).to_f64() * size
    pen.line_to(at.x, at.y)
  }

  pen.close_path()
}
