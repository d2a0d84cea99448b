// The drying room: a timbered loft, with the sun coming through its shutters.
import browser
import math { tau }
import ./easel { Pen }
import ./scatter { scatter }
import ./scene { draw_lighting, scene_height, scene_width, table_top }

pub fn draw_drying_room(pen: Pen) {
  draw_plaster(pen)
  draw_frame(pen)
  for left in [105.0, 915.0] { draw_shutter(pen, left) }
  for bunch, x in [405.0, 470.0, 735.0, 800.0, 865.0] { draw_herbs(pen, x, bunch) }
  draw_rack(pen)
  draw_sunbeams(pen)

  draw_lighting(pen, (600, 400, 200), (600, 440, 780), [
    (0, "rgb(30 18 8 / 0)"),
    (1, "rgb(24 14 6 / 0.72)"),
  ])
}

// It darkens toward the roof, where her name is written.
fn draw_plaster(pen: Pen) {
  limewash = pen.create_linear_gradient(0, 60, 0, table_top)
  limewash.add_color_stop(0, "#3d2d1b")
  limewash.add_color_stop(0.45, "#8a6f45")
  limewash.add_color_stop(1, "#9c8154")
  pen.fill_style = limewash
  pen.fill_rect(0, 0, scene_width, table_top)
  for daub in 0..900 {
    pen.fill_style = if daub % 2 == 0 { "rgb(40 24 8 / 0.035)" } else { "rgb(255 236 190 / 0.025)" }
    (x, y) = (F64(scene_width) * scatter(daub, 20), table_top * scatter(daub, 21))
    pen.begin_path()
    pen.ellipse(x, y, 8 + 40 * scatter(daub, 22), 4 + 10 * scatter(daub, 23), -0.4, 0, tau)
    pen.fill()
  }
}

// Two posts with their braces, under a tie beam.
fn draw_frame(pen: Pen) {
  draw_timber(pen, (335, 250), (530, 50), 26)
  draw_timber(pen, (865, 250), (670, 50), 26)
  for x in [40.0, 335.0, 865.0, 1160.0] { draw_timber(pen, (x, 0), (x, table_top), 38) }
  draw_timber(pen, (0, 40), (scene_width, 40), 56)
  draw_timber(pen, (0, table_top - 12), (scene_width, table_top - 12), 26)
}

fn draw_timber(pen: Pen, from: (F64, F64), to: (F64, F64), width: F64) {
  (across, down) = (to.0 - from.0, to.1 - from.1)
  length = across.hypot(down)
  pen.save()
  pen.transform(across / length, down / length, -down / length, across / length, from.0, from.1)
  pen.fill_style = "rgb(20 10 4 / 0.22)"
  pen.fill_rect(0, -width / 2 - 3, length, width + 6)
  pen.fill_style = "#3f2915"
  pen.fill_rect(0, -width / 2, length, width)
  for streak in 0..40 {
    pen.fill_style = if streak % 2 == 0 { "rgb(0 0 0 / 0.16)" } else { "rgb(255 200 130 / 0.06)" }
    (start, offset) = (0.7 * length * scatter(streak, 24), (width - 2) * scatter(streak, 25))
    pen.fill_rect(start, offset - width / 2, 0.3 * length, 1.5)
  }

  pen.restore()
}

const shutter_top = 205.0

fn draw_shutter(pen: Pen, left: F64) {
  pen.fill_style = "#35220f"
  pen.fill_rect(left - 12, shutter_top - 12, 204, 264)
  sky = pen.create_linear_gradient(0, shutter_top, 0, shutter_top + 240)
  sky.add_color_stop(0, "#cfe6ee")
  sky.add_color_stop(0.7, "#fff3cc")
  sky.add_color_stop(1, "#cdd58f")
  pen.fill_style = sky
  pen.fill_rect(left, shutter_top, 180, 240)
  for slat in 0..10 {
    y = shutter_top + 24 * F64(slat)
    pen.fill_style = "#c79c58"
    pen.fill_rect(left, y, 180, 3)
    pen.fill_style = "hsl(30 44% {23 + 5 * scatter(slat, 26)}%)"
    pen.fill_rect(left, y + 3, 180, 13)
  }

  pen.fill_style = "#35220f"
  pen.fill_rect(left + 84, shutter_top, 12, 240)
  pen.fill_style = "#77552c"
  pen.fill_rect(left - 22, shutter_top + 246, 224, 12)
}

// A bunch of sage or lavender, hung head down from the beam.
fn draw_herbs(pen: Pen, x: F64, bunch: Int) {
  knot = 84 + 26 * scatter(bunch, 27)
  pen.fill_style = "#c9ae78"
  pen.fill_rect(x - 1, 66, 2, knot - 66)
  for sprig in bunch * 16..(bunch + 1) * 16 {
    (spread, length) = (56 * scatter(sprig, 28) - 28, 60 + 40 * scatter(sprig, 29))
    pen.stroke_style = "#6d6a38"
    pen.line_width = 1.5
    pen.begin_path()
    pen.move_to(x - spread / 8, knot - 10)
    pen.line_to(x + spread, knot + length)
    pen.stroke()

    hue = if bunch % 2 == 0 { 80 } else { 265 }
    for leaf in 0..6 {
      along = 0.45 + 0.11 * F64(leaf)
      pen.fill_style = "hsl({hue} 20% {28 + 22 * scatter(sprig * 6 + leaf, 30)}%)"
      pen.begin_path()
      pen.ellipse(x + spread * along, knot + length * along, 2.6, 7, F64(leaf % 2) - 0.5, 0, tau)
      pen.fill()
    }
  }

  pen.fill_style = "#c9ae78"
  pen.fill_rect(x - 5, knot - 2, 10, 6)
}

// Its slats run toward the visitor, with gaps to let the air through.
fn draw_rack(pen: Pen) {
  pen.fill_style = "#1f140a"
  pen.fill_rect(0, table_top, scene_width, scene_height)
  pen.fill_style = "#4a3319"
  for y in [570.0, 740.0] { pen.fill_rect(0, y, scene_width, y / 22) }
  for slat in 0..30 {
    left = 42 * F64(slat - 15)
    pen.fill_style = "hsl(35 42% {36 + 7 * scatter(slat, 31)}%)"
    fill_along_rack(pen, left, 33)
    pen.fill_style = "rgb(255 230 170 / 0.2)"
    fill_along_rack(pen, left, 1.2)
    pen.fill_style = "rgb(70 40 10 / 0.13)"
    for streak in slat * 6..(slat + 1) * 6 {
      fill_along_rack(pen, left + 32 * scatter(streak, 32), 0.8)
    }
  }
}

// `left` and `width` are measured at the wall, from the middle of the room.
fn fill_along_rack(pen: Pen, left: F64, width: F64) {
  pen.begin_path()
  pen.move_to(600 + left, table_top)
  pen.line_to(600 + left + width, table_top)
  pen.line_to(600 + 1.9 * (left + width), scene_height)
  pen.line_to(600 + 1.9 * left, scene_height)
  pen.fill()
}

// They slant in from the left, as the light on the cheese does, and have dust in them.
fn draw_sunbeams(pen: Pen) {
  light = pen.create_linear_gradient(120, 260, 720, 760)
  light.add_color_stop(0, "rgb(255 236 180 / 0.2)")
  light.add_color_stop(1, "rgb(255 236 180 / 0)")
  pen.fill_style = light
  for gap in 0..10 {
    y = shutter_top + 16 + 24 * F64(gap)
    pen.begin_path()
    pen.move_to(105, y)
    pen.line_to(900, y + 470)
    pen.line_to(900, y + 505)
    pen.line_to(105, y + 8)
    pen.fill()
  }

  for mote in 0..90 {
    along = scatter(mote, 33)
    pen.fill_style = "rgb(255 244 205 / {0.6 * scatter(mote, 34)})"
    pen.begin_path()
    pen.arc(130 + 420 * along, 230 + 250 * along + 230 * scatter(mote, 35), 1.4, 0, tau)
    pen.fill()
  }
}
