// The inside of the damp box: misted panes in a copper frame, over moss and wet slate.
import browser
import math { tau }
import ./easel { Pen }
import ./scatter { scatter }
import ./scene { draw_lighting, scene_height, scene_width, table_top }

pub fn draw_damp_box(pen: Pen) {
  draw_glass(pen)
  for trickle in 0..30 { draw_trickle(pen, trickle) }
  for drop in 0..620 {
    radius = 1.5 + 7 * scatter(drop, 40).powi(4)
    draw_drop(pen, F64(scene_width) * scatter(drop, 41), table_top * scatter(drop, 42), radius)
  }

  draw_frame(pen)
  draw_slate(pen)
  draw_moss(pen)
  for wisp in 0..14 {
    (x, y) = (90 * F64(wisp), 430 + 170 * scatter(wisp, 43))
    draw_glow(pen, x, y, 110 + 90 * scatter(wisp, 44), "rgb(200 236 230 / 0.09)")
  }

  draw_lighting(pen, (600, 400, 180), (600, 440, 760), [
    (0, "rgb(4 14 16 / 0)"),
    (1, "rgb(4 12 14 / 0.8)"),
  ])
}

// The cellar's lamps show through it as blurs.
fn draw_glass(pen: Pen) {
  mist = pen.create_linear_gradient(0, 0, 0, table_top)
  mist.add_color_stop(0, "#14302f")
  mist.add_color_stop(1, "#3e6c67")
  pen.fill_style = mist
  pen.fill_rect(0, 0, scene_width, table_top)
  draw_glow(pen, 215, 270, 210, "rgb(255 205 120 / 0.42)")
  draw_glow(pen, 215, 270, 60, "rgb(255 232 170 / 0.5)")
  draw_glow(pen, 1010, 330, 170, "rgb(170 225 225 / 0.24)")
}

fn draw_glow(pen: Pen, x: F64, y: F64, radius: F64, color: Str) {
  glow = pen.create_radial_gradient(x, y, 0, x, y, radius)
  glow.add_color_stop(0, color)
  glow.add_color_stop(1, "rgb(170 210 190 / 0)")
  pen.fill_style = glow
  pen.fill_rect(x - radius, y - radius, 2 * radius, 2 * radius)
}

// A drop that has run down the pane, and cleared a track through the mist.
fn draw_trickle(pen: Pen, trickle: Int) {
  (x, top) = (40 * (F64(trickle) + scatter(trickle, 45)), 220 * scatter(trickle, 46))
  (end, wander) = (top + 110 + 190 * scatter(trickle, 47), 30 * scatter(trickle, 48) - 15)
  pen.stroke_style = "rgb(6 26 28 / 0.26)"
  pen.line_width = 5
  pen.line_cap = :round
  pen.begin_path()
  pen.move_to(x, top)
  pen.bezier_curve_to(x + wander, top + 50, x - wander, end - 50, x, end)
  pen.stroke()
  draw_drop(pen, x, end, 7)
}

// It's dark above and bright below, as a lens is, and has a glint.
fn draw_drop(pen: Pen, x: F64, y: F64, radius: F64) {
  lens = pen.create_linear_gradient(0, y - radius, 0, y + radius)
  lens.add_color_stop(0, "rgb(4 22 24 / 0.55)")
  lens.add_color_stop(1, "rgb(205 242 235 / 0.45)")
  pen.fill_style = lens
  fill_oval(pen, x, y, radius, 1.2 * radius)
  pen.fill_style = "rgb(255 250 230 / 0.7)"
  fill_oval(pen, x - 0.35 * radius, y - 0.45 * radius, 0.2 * radius, 0.2 * radius)
}

fn fill_oval(pen: Pen, x: F64, y: F64, across: F64, down: F64) {
  pen.begin_path()
  pen.ellipse(x, y, across, down, 0, 0, tau)
  pen.fill()
}

// The lid is pitched, so that it doesn't drip on the cheese.
fn draw_frame(pen: Pen) {
  pen.begin_path()
  for (x, top) in [(95.0, 215.0), (330.0, 112.0), (600.0, 0.0), (870.0, 112.0), (1105.0, 215.0)] {
    pen.move_to(x, top)
    pen.line_to(x, table_top)
  }

  pen.move_to(0, 255)
  pen.line_to(600, 0)
  pen.line_to(scene_width, 255)
  pen.move_to(0, 470)
  pen.line_to(scene_width, 470)
  for (color, width) in [
    ("rgb(4 18 18 / 0.4)", 22), ("#35695a", 16), ("#5c3f24", 10), ("#8f6638", 3),
  ] {
    pen.stroke_style = color
    pen.line_width = width
    pen.stroke()
  }
}

// Its flags widen toward the visitor, and have water standing on them.
fn draw_slate(pen: Pen) {
  pen.fill_style = "#0b1516"
  pen.fill_rect(0, table_top, scene_width, scene_height)
  var y = table_top, flag = 0
  for row in 0..4 {
    height = 56 + 26 * F64(row)
    var x = -200 * scatter(row, 49)
    while x < F64(scene_width) {
      width = height * (2.2 + 1.4 * scatter(flag, 50))
      pen.fill_style = "hsl({185 + 20 * scatter(flag, 51)} 17% {17 + 6 * scatter(flag, 52)}%)"
      pen.begin_path()
      pen.round_rect(x, y, width - 5, height - 4, 7)
      pen.fill()
      x += width
      flag += 1
    }

    y += height
  }

  for gleam in 0..220 {
    pen.fill_style = "rgb(190 232 228 / {0.08 * scatter(gleam, 53)})"
    (x, depth) = (F64(scene_width) * scatter(gleam, 54), 370 * scatter(gleam, 55))
    fill_oval(pen, x, table_top + depth, 14 + 60 * scatter(gleam, 56), 1 + depth / 150)
  }

  draw_puddle(pen, 165, 665)
  draw_puddle(pen, 1045, 720)
}

fn draw_puddle(pen: Pen, x: F64, y: F64) {
  pen.fill_style = "rgb(110 176 172 / 0.24)"
  fill_oval(pen, x, y, 92, 27)
  pen.line_width = 1.5
  for ripple in 1..=4 {
    pen.stroke_style = "rgb(215 245 240 / {0.55 - 0.11 * F64(ripple)})"
    pen.begin_path()
    pen.ellipse(x, y, 19 * ripple, 5.5 * F64(ripple), 0, 0, tau)
    pen.stroke()
  }
}

// Cushions of it lie along the foot of the glass, and are lightest on top.
fn draw_moss(pen: Pen) {
  for cushion in 0..26 {
    (x, y) = (48 * F64(cushion), table_top + 6 + 12 * scatter(cushion, 57))
    (across, up) = (34 + 22 * scatter(cushion, 58), 20 + 34 * scatter(cushion, 59))
    pen.fill_style = "#15290f"
    fill_oval(pen, x, y - up / 3, across, 0.6 * up)
    for tuft in cushion * 110..(cushion + 1) * 110 {
      (side, rise) = (2 * scatter(tuft, 60) - 1, scatter(tuft, 61))
      pen.fill_style = "hsl({85 + 35 * scatter(tuft, 62)} 42% {13 + 24 * rise}%)"
      fill_oval(
        pen,
        x + side * across,
        y + 8 - (up + 8) * rise * (1 - side * side).sqrt(),
        2.4,
        3.6,
      )
    }
  }
}
