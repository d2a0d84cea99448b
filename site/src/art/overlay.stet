// The ways to see a rind: as it is, or as a contour map of one of its conditions.
import shading { Rgb, Vec3, floor, rgb }
import ./look { Look }
import ./surface { Surface, rind_surface }

pub table Overlay | title: Str | least: Str | most: Str {
  rind            | "Rind"     | ""         | ""
  moisture        | "Moisture" | "dry"      | "wet"
  salt            | "Salt"     | "bland"    | "salty"
  acidity         | "Acidity"  | "sweet"    | "sour"
}

// A map has a shade for each twentieth of the scale.
pub const shades = 20

pub fn Overlay.surface(self, look: Look, point: Vec3) -> Surface {
  value = match self {
    :rind => return rind_surface(look, point)
    :moisture => look.moisture
    :salt => look.salt
    :acidity => look.acidity
  }

  // The nudge keeps a level that's exactly on a contour from flickering between two shades.
  Surface { color: @shade(floor(value * F32(shades) + 0.005) / F32(shades)) }
}

pub fn Overlay.shade(self, value: F32) -> Rgb {
  (middle, deepest) = match self {
    :rind | :moisture => (rgb(0.50, 0.78, 0.86), rgb(0.05, 0.15, 0.50))
    :salt => (rgb(0.80, 0.48, 0.80), rgb(0.24, 0.06, 0.38))
    :acidity => (rgb(0.76, 0.83, 0.30), rgb(0.10, 0.36, 0.16))
  }

  if value < 0.5 {
    rgb(1, 0.96, 0.86).mix(middle, value * 2)
  } else {
    middle.mix(deepest, value * 2 - 1)
  }
}
