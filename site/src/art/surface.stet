// What a rind is like at one point. The residents are laid over the curd one after another, each
// with a texture of its own. Colors are mixed as they're shown, in sRGB.
import shading { Rgb, Vec3, fract, mix, rgb, saturate, smoothstep }
import ./look { Look }
import ./noise { noise }

// `height` is in the cheese's own units, and `gloss` is from 0 to 1.
pub data Surface { color: Rgb, height: F32 = 0, gloss: F32 = 0 }
pub Surface is vector

// Noise at four sizes, from blotches a few patches wide down to dust.
pub data Grain { broad: F32, medium: F32, fine: F32, dust: F32 }

pub fn grain_at(point: Vec3) -> Grain {
  Grain {
    broad: noise(point, 3.5),
    medium: noise(point, 11),
    fine: noise(point, 30),
    dust: noise(point, 75),
  }
}

// Less than this of anything doesn't show, and skipping it saves much of the painter's time.
const trace: F32 = 0.03

pub fn rind_surface(look: Look, point: Vec3) -> Surface {
  grain = grain_at(point)
  (ragged, downy) = (mix(grain.medium, grain.fine, 0.35), mix(grain.medium, grain.dust, 0.4))
  var surface = curd(look, grain)
  if look.yeast > trace {
    surface.cover(yeast(look, point, grain), spread(look.yeast * 0.7, ragged, 0.3))
  }

  surface.soak(look.moisture, grain)
  if look.orange > trace {
    surface.cover(smear(look, grain), spread(look.orange, ragged, 0.3))
  }

  if look.fur > trace {
    surface.cover(cats_fur(look, grain), spread(look.fur, downy, 0.25))
  }

  if look.white > trace {
    surface.cover(white_fuzz(look, grain), spread(look.white, downy, 0.25))
  }

  if look.blue > trace {
    surface.cover(blue_mold(look, grain), spread(look.blue, 1 - ragged, 0.12))
  }

  if look.mites > trace { surface.graze(look.mites, noise(point, 17), grain) }
  if look.brine + look.crystals > trace { surface.finish(look, grain) }
  surface
}

fn Surface.cover(edit self, top: Surface, share: F32) { self += (top - self) * share }

// How much of a point a colony hides. `roughness` frays its outline, so that the grid doesn't show.
fn spread(amount: F32, roughness: F32, softness: F32) -> F32 {
  smoothstep(0.2 - softness / 2, 0.2 + softness, amount * (0.3 + 1.4 * roughness))
}

// A bare curd yellows with age.
fn curd(look: Look, grain: Grain) -> Surface {
  aged = rgb(0.99, 0.975, 0.93).mix(rgb(0.90, 0.77, 0.52), saturate(look.age * (1.6 + grain.broad)))
  Surface {
    color: aged,
    height: 0.022 * grain.broad + 0.005 * grain.medium + 0.0012 * grain.fine,
    gloss: smoothstep(0.55, 1, look.moisture) * 0.6,
  }
}

// Yeast puckers the rind into a buttery maze.
fn yeast(look: Look, point: Vec3, grain: Grain) -> Surface {
  wave = fract(noise(point, 7) * 4 + grain.medium * 0.8)
  fold = 4 * wave * (1 - wave)
  Surface {
    color: rgb(0.93, 0.80, 0.50).mix(rgb(0.99, 0.92, 0.70), fold * 0.7 + grain.broad * 0.3),
    height: 0.022 * grain.broad + 0.008 * fold * look.yeast + 0.004,
    gloss: 0.3 * look.moisture,
  }
}

// A face that has lain on the board is gray and slick.
fn Surface.soak(edit self, moisture: F32, grain: Grain) {
  sodden = smoothstep(0.88, 1, moisture)
  @color = @color.mix(rgb(0.74, 0.72, 0.60), sodden * (0.45 + 0.4 * grain.broad))
  @gloss += sodden
}

fn smear(look: Look, grain: Grain) -> Surface {
  depth = saturate(
    look.orange * (0.25 + 0.75 * grain.broad + 0.4 * grain.medium) + 0.12 * grain.fine - 0.1
  )
  pale = rgb(0.99, 0.76, 0.48).mix(rgb(0.95, 0.55, 0.20), saturate(depth * 1.8))
  Surface {
    color: pale.mix(rgb(0.78, 0.31, 0.11), smoothstep(0.55, 1, depth)),
    height: 0.022 * grain.broad + 0.009 * grain.medium + 0.002 * grain.fine + 0.004,
    gloss: look.moisture * 1.2,
  }
}

// It's a gray pelt, with black pinheads once it's ripe.
fn cats_fur(look: Look, grain: Grain) -> Surface {
  pelt = rgb(0.76, 0.74, 0.73).mix(rgb(0.36, 0.33, 0.37), saturate(look.fur * (0.3 + grain.medium)))
  pinheads = smoothstep(0.72, 0.85, grain.dust) * look.fur
  Surface {
    color: (pelt * (0.85 + 0.3 * grain.fine)).mix(rgb(0.10, 0.09, 0.11), pinheads),
    height: 0.022 * grain.broad + 0.03 * look.fur + 0.005 * grain.fine + 0.003 * grain.dust,
  }
}

fn white_fuzz(look: Look, grain: Grain) -> Surface {
  mottle =
    smoothstep(0.55, 0.9, grain.broad * 0.5 + grain.fine * 0.2 + grain.medium * 0.3) * look.age
  Surface {
    color: (rgb(1, 1, 0.99) * (0.965 + 0.05 * grain.dust)).mix(rgb(0.82, 0.66, 0.46), mottle),
    height: 0.03 * grain.broad
      + look.white * (0.015 + 0.014 * grain.medium)
      + 0.002 * grain.fine
      + 0.0012 * grain.dust,
  }
}

// A colony is white at its growing rim, and darkens toward its middle as its spores ripen.
fn blue_mold(look: Look, grain: Grain) -> Surface {
  ripeness = look.blue * (1.45 - 0.8 * grain.medium - 0.25 * grain.fine)
  young = rgb(0.92, 0.95, 0.91).mix(rgb(0.56, 0.71, 0.71), smoothstep(0.17, 0.42, ripeness))
  ripe = rgb(0.25, 0.39, 0.50).mix(rgb(0.36, 0.49, 0.44), grain.broad)
  Surface {
    color: young.mix(ripe, smoothstep(0.45, 1, ripeness)) * (0.92 + 0.16 * grain.dust),
    height: 0.022 * grain.broad + 0.016 * ripeness + 0.001 * grain.dust + 0.004,
  }
}

// Mites dig craters, and leave a tan dust around them.
fn Surface.graze(edit self, mites: F32, pits: F32, grain: Grain) {
  dust = smoothstep(0.05, 0.6, mites * (0.3 + 1.4 * grain.fine))
  crater = smoothstep(0.9, 1.1, pits + min(mites, 0.3) + mites * 0.1)
  @color = @color.mix(rgb(0.78, 0.62, 0.41) * (0.85 + 0.3 * grain.dust), dust * 0.85)
  @color = @color.mix(rgb(0.47, 0.30, 0.15), crater * 0.8)
  @height -= 0.014 * crater
  @gloss *= 1 - dust
}

// Salt and brine lie on top until the next day.
fn Surface.finish(edit self, look: Look, grain: Grain) {
  @cover(Surface { color: @color * rgb(0.95, 0.91, 0.83), height: @height, gloss: 1.4 }, look.brine)
  crystal = smoothstep(0.98, 1.02, grain.dust * 0.2 + grain.fine * 0.8 + look.crystals * 0.31)
    * saturate(look.crystals * 4)
  @cover(Surface { color: rgb(1.04, 1.1, 1.2), height: @height + 0.014, gloss: 1 }, crystal)
}
