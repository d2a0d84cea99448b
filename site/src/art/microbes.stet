// One patch as a microscope shows it, with more of each kind drawn as more of it lives there.
import browser
import math { pi, tau }
import ../rules/kinds { Kind, Level, full }
import ../rules/patch { Patch }
import ./easel { Pen }
import ./scatter { scatter }

pub const lens_size = 280

// `seed` tells one patch's arrangement from another's.
pub fn draw_microbes(pen: Pen, patch: Patch, seed: Int, seconds: F64) {
  pen.fill_style = "hsl(42 52% {80 - patch.climate.moisture / 70}%)"
  pen.fill_rect(0, 0, lens_size, lens_size)
  pen.line_cap = :round
  strew(pen, patch.climate.salt / 80, seed, 6, _ => draw_crystal(pen))
  for kind in Kind.all {
    count = (patch.life.of(kind) * crowd(kind)).ceil_div(full)
    strew(pen, count, seed, Int(kind), phase => draw_one(pen, kind, seconds + phase * 20))
  }
}

// How many are drawn on a patch that's full of a kind.
table crowd(kind: Kind) -> Int {
  :yeast  => 34
  :orange => 70
  :mites  => 4
  else    => 20
}

// Draws each item around the origin, after moving the pen to a place of its own.
fn strew(pen: Pen, count: Int, seed: Int, layer: Int, draw: fn(F64)) {
  for i in 0..count {
    item = (seed * 7 + layer) * 100 + i
    (bearing, distance) = (tau * scatter(item, 0), 0.44 * F64(lens_size) * scatter(item, 1).sqrt())
    pen.save()
    pen.translate(
      F64(lens_size) / 2 + distance * bearing.cos(),
      F64(lens_size) / 2 + distance * bearing.sin(),
    )
    pen.rotate(tau * scatter(item, 2))
    scale = 0.75 + 0.5 * scatter(item, 3)
    pen.scale(scale, scale)
    draw(scatter(item, 4))
    pen.restore()
  }
}

fn draw_one(pen: Pen, kind: Kind, seconds: F64) {
  sway = seconds.sin()
  match kind {
    :yeast => {
      cell(pen, 16 + sway, 0, 5 + sway, 4.5 + sway, "#f7e7ae")
      cell(pen, 0, 0, 13, 10, "#f7e7ae")
      cell(pen, -3, 1, 3, 3, "#dfbe6c")
    }
    :white => {
      thread(pen, -48, 0, 50, 6 * sway, "#ffffff", 4)
      thread(pen, -10, -4, 20, -34 + 4 * sway, "#ffffff", 3)
      thread(pen, 8, -3, 36, 30 + 4 * sway, "#ffffff", 3)
    }
    :orange => {
      thread(pen, 0, 0, 15, 3 * sway, "#e5701c", 7)
      thread(pen, -4, 5, -10, 18, "#f29238", 7)
    }
    :blue => {
      thread(pen, -40, 3 * sway, 0, 0, "#d5e8e2", 4)
      for bead in 0..12 {
        (along, fan) = (F64(bead / 3) * 7.5 + 4, F64(bead % 3 - 1))
        cell(pen, along, fan * (4 + along * 0.3) + sway * along / 12, 3.8, 3.8, "#47879a")
      }
    }
    :fur => {
      thread(pen, -50, 0, 30, 6 * sway, "#8d8592", 2.5)
      cell(pen, 34, 6 * sway, 8, 8, "#2c2730")
    }
    :mites => {
      pen.rotate(seconds / 4)
      pen.translate(0, -26)
      draw_mite(pen, 19, seconds)
    }
  }
}

fn draw_crystal(pen: Pen) {
  pen.fill_style = "rgb(255 255 255 / 0.4)"
  pen.stroke_style = "rgb(255 255 255 / 0.8)"
  pen.line_width = 1.5
  pen.fill_rect(-6, -6, 12, 12)
  pen.stroke_rect(-6, -6, 12, 12)
}

fn cell(pen: Pen, x: F64, y: F64, length: F64, width: F64, color: Str) {
  pen.begin_path()
  pen.ellipse(x, y, length, width, 0, 0, tau)
  pen.fill_style = color
  pen.fill()
  pen.stroke_style = "rgb(70 42 12 / 0.45)"
  pen.line_width = 1.2
  pen.stroke()
}

fn thread(pen: Pen, from_x: F64, from_y: F64, to_x: F64, to_y: F64, color: Str, width: F64) {
  pen.begin_path()
  pen.move_to(from_x, from_y)
  pen.quadratic_curve_to((from_x + to_x) / 2, (from_y + to_y) / 2 - (to_x - from_x) / 9, to_x, to_y)
  pen.stroke_style = "rgb(70 42 12 / 0.25)"
  pen.line_width = width + 2
  pen.stroke()
  pen.stroke_style = color
  pen.line_width = width
  pen.stroke()
}

// It's at the origin and walks to the right, with its eight legs swinging in two alternate sets.
pub fn draw_mite(pen: Pen, size: F64, seconds: F64) {
  pen.begin_path()
  for leg in 0..8 {
    side = if leg < 4 { 1.0 } else { -1.0 }
    swing = 0.2 * (seconds * 8 + pi * F64(leg + leg / 4)).sin()
    angle = side * (0.55 + 0.62 * F64(leg % 4) + swing)
    pen.move_to(0, 0)
    pen.line_to(1.15 * size * angle.cos(), 1.15 * size * angle.sin())
    pen.line_to(1.5 * size * (angle - side * 0.25).cos(), 1.4 * size * (angle - side * 0.25).sin())
  }

  pen.stroke_style = "#5c3517"
  pen.line_width = max(1.0, size / 7)
  pen.stroke()
  cell(pen, size, 0, size * 0.35, size * 0.26, "#8a5426")
  cell(pen, 0, 0, size, size * 0.72, "#fbeed8")
}
