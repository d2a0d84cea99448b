// The open shelf's scenery: a stone vault, with a plank table under its arch.
import browser
import math { pi }
import ./easel { Pen }
import ./scatter { scatter }
import ./scene { draw_lighting, scene_height, scene_width, table_top }

pub fn draw_vault(pen: Pen) {
  pen.fill_style = "#17110d"
  pen.fill_rect(0, 0, scene_width, scene_height)
  draw_wall(pen)
  draw_arch(pen)
  draw_table(pen)

  draw_lighting(pen, (540, 330, 60), (600, 430, 720), [
    (0, "rgb(255 180 90 / 0.16)"),
    (0.45, "rgb(20 12 6 / 0.2)"),
    (1, "rgb(14 9 6 / 0.92)"),
  ])
}

fn stone_color(stone: Int, lightness: F64) -> Text {
  "hsl({22 + 14 * scatter(stone, 0)} {10 + 10 * scatter(stone, 1)}% {lightness + 5 * scatter(stone, 2)}%)"
}

fn draw_wall(pen: Pen) {
  var stone = 0
  for course in 0..11 {
    var x = -90 * scatter(course, 3)
    while x < F64(scene_width) {
      width = 70 + 70 * scatter(stone, 4)
      pen.fill_style = stone_color(stone, 12)
      pen.begin_path()
      pen.round_rect(x, course * 50, width - 4, 46, 6 + 8 * scatter(stone, 5))
      pen.fill()
      x += width
      stone += 1
    }
  }
}

fn draw_arch(pen: Pen) {
  stones = 23
  for stone in 0..stones {
    (from, to) = (pi + pi * F64(stone) / F64(stones), pi + pi * F64(stone + 1) / F64(stones))
    pen.begin_path()
    pen.arc(600, table_top, 410, from, to)
    pen.arc(600, table_top, 495 + 16 * scatter(stone, 6), to, from, counterclockwise: true)
    pen.close_path()
    pen.fill_style = stone_color(stone, 21)
    pen.fill()
    pen.stroke_style = "#17110d"
    pen.line_width = 5
    pen.stroke()
  }
}

// Its planks widen toward the visitor.
fn draw_table(pen: Pen) {
  var y = table_top
  for plank in 0..6 {
    height = 36 + 12 * F64(plank)
    pen.fill_style = "hsl(24 36% {15 + 4 * scatter(plank, 7)}%)"
    pen.fill_rect(0, y, scene_width, height - 2)
    for streak in plank * 40..(plank + 1) * 40 {
      pen.fill_style = if streak % 2 == 0 { "rgb(0 0 0 / 0.1)" } else { "rgb(255 200 140 / 0.035)" }
      pen.fill_rect(
        1400 * scatter(streak, 8) - 300,
        y + (height - 4) * scatter(streak, 9),
        500,
        1.5,
      )
    }

    y += height
  }
}
