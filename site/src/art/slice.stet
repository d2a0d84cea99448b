// What the paste looks like at any point inside a cheese. A slice is just a plane through it.
import shading { Rgb, Rgba, Vec3, abs, fract, mix, rgb, smoothstep }
import ../rules/cheese { Cheese }
import ../rules/cube { Face, across, down, spot_count }
import ../rules/kinds { Kind, Level, full }
import ../rules/paste { Layer, thinnest }
import ../rules/rind { blurred }
import ./camera { direction_of, face_point_of }
import ./look { Quartet, quartet_at }
import ./noise { noise }
import ./surface { Surface }

// The layers, packed so that they're quick to hand to the painter. Each list has a day's spots
// together, and then the next day's. `floors` has the depth at which each layer ends.
pub data Strata { days: Size, floors: List<u16>, tints: List<u32>, marks: List<u8> }

// The bits of a layer's marks.
const salted: u8 = 1
const washed: u8 = 2
const brushed: u8 = 4

pub fn strata_of(cheese: Cheese) -> Strata {
  rings = cheese.rings_shown()
  var strata = Strata { days: rings.size, floors: [], tints: [], marks: [] }
  var depths = List<Level>.filled(spot_count, 0)
  for ring in rings {
    for index, layer in ring.layers {
      depths[index] += layer.thickness
      strata.tints.push(tint_of(layer).opaque().to_bytes())
      strata.marks.push(marks_of(layer))
    }

    // Ripening seeps sideways a little too, which keeps the rings from being jagged.
    for depth in blurred(blurred(blurred(depths))) { strata.floors.push(u16(depth)) }
  }

  strata
}

fn marks_of(layer: Layer) -> u8 {
  (if layer.care.was_salted { salted } else { 0 })
    | (if layer.care.was_washed { washed } else { 0 })
    | (if layer.care.was_brushed { brushed } else { 0 })
}

pub const board_tint = rgb(0.74, 0.74, 0.66)

pub fn tint_of(layer: Layer) -> Rgb {
  if layer.was_on_board { board_tint } else { tint_under(layer.ruler) }
}

pub table tint_under(ruler: Kind?) -> Rgb {
  none          => rgb(0.97, 0.93, 0.80)
  some(:yeast)  => rgb(0.98, 0.90, 0.64)
  some(:white)  => rgb(0.98, 0.81, 0.38)
  some(:orange) => rgb(0.97, 0.66, 0.36)
  some(:blue)   => rgb(0.55, 0.73, 0.72)
  some(:fur)    => rgb(0.63, 0.56, 0.60)
  some(:mites)  => rgb(0.74, 0.51, 0.26)
}

// How thick the rind is drawn. The layers begin beneath it, or it would hide the first two days.
pub const rim_width: F32 = 0.016

// From 0 under the rind to `full` at the heart. Its contours follow the rind, and round off inward.
pub fn depth_of(point: Vec3) -> F32 {
  inner = point / (1 - rim_width)
  boxy = (inner.x.powi(12) + inner.y.powi(12) + inner.z.powi(12)).pow(1.0 / 12)
  (1 - mix(boxy, inner.length(), 0.45 * (1 - boxy))) * F32(full)
}

// The day whose layer a point lies in, or none if ripening never got there.
pub fn Strata.day_at(self, point: Vec3) -> Size? {
  @day_under(quartet_at(face_point_of(point)), depth_of(point))
}

fn Strata.day_under(self, quartet: Quartet, depth: F32) -> Size? {
  var low = 0, high: Int = @days
  while low < high {
    middle = (low + high) / 2
    if @floor(quartet, middle) > depth { high = middle } else { low = middle + 1 }
  }

  if low < @days { low } else { none }
}

// Where a day's layer ends, blended between four spots. Before the first day, that's the rind.
fn Strata.floor(self, quartet: Quartet, day: Int) -> F32 {
  if day < 0 { return 0 }
  var depth: F32 = 0
  for i, weight in quartet.weights() {
    depth += weight * F32(@floors[day * spot_count + quartet.corners[i]])
  }

  depth
}

pub fn Strata.surface(self, point: Vec3) -> Surface {
  on_face = face_point_of(point)
  (quartet, depth) = (quartet_at(on_face), depth_of(point))
  (crumb, grit) = (noise(point, 16), noise(point, 60))
  day = @day_under(quartet, depth) else return chalk(crumb, grit)
  (roof, floor) = (@floor(quartet, day - 1), @floor(quartet, day))
  within = (depth - roof) / (floor - roof)

  // A faint line ends each day, as one ends each year in a tree.
  plain = @tint(quartet, day) * (1.02 - 0.1 * smoothstep(0.55, 1, within) + 0.03 * (crumb - 0.5))
  color = @marked(plain, quartet, day, depth - roof, beat_at(point, on_face.face, crumb), grit)
  Surface { color, height: 0.003 * crumb, gloss: 0.05 }
}

fn chalk(crumb: F32, grit: F32) -> Surface {
  Surface {
    color: rgb(1, 0.99, 0.95) * (0.97 + 0.04 * crumb),
    height: 0.011 * crumb + 0.002 * grit,
  }
}

fn Strata.tint(self, quartet: Quartet, day: Size) -> Rgb {
  var color = rgb(0, 0, 0)
  for i, weight in quartet.weights() {
    color += Rgba.from_bytes(@tints[day * spot_count + quartet.corners[i]]).rgb() * weight
  }

  color
}

pub const wash_color = rgb(0.66, 0.24, 0.10)
pub const brush_color = rgb(0.24, 0.15, 0.10)

// A crystal has a blue edge, since white alone is lost on a pale ring or beside the chalk.
const crystal_color = rgb(1.1, 1.1, 1.15)
const crystal_edge = rgb(0.41, 0.48, 0.84)

// A wash leaves a russet line, salt a seam of crystals, and the brush a trail of dark flecks. The
// thinnest ring is hardly over a pixel wide, so the line fills it, and breaks into dashes to let
// the others show. `sunk` is how far the point is below the top of its layer.
fn Strata.marked(
  self,
  plain: Rgb,
  quartet: Quartet,
  day: Size,
  sunk: F32,
  beat: F32,
  grit: F32,
) -> Rgb {
  salt = @share_with(salted, quartet, day)
  wash = @share_with(washed, quartet, day)
  brush = @share_with(brushed, quartet, day)
  gap = wash * max(salt, brush) * smoothstep(0.27, 0.23, abs(beat))
  line = (wash - gap) * smoothstep(F32(thinnest + 6), F32(thinnest), sunk)

  // A gap is too short to leave to chance, so it has crystals at one end and flecks at the other.
  grain = mix(grit, 0.53 + beat, 0.9 * gap)
  crystal = crystal_edge.mix(crystal_color, smoothstep(0.40, 0.32, grit))
  plain
    .mix(crystal, salt * smoothstep(0.53, 0.49, grain))
    .mix(brush_color, brush * smoothstep(0.54, 0.60, grain))
    .mix(wash_color, line)
}

// It runs from -0.5 to 0.5, from the middle of one dash to the next. It goes slantwise under a
// face, so that every slice crosses some dashes, and wavers a little with the crumb.
fn beat_at(point: Vec3, face: Face, crumb: F32) -> F32 {
  along = point.dot(direction_of(across(face)) + direction_of(down(face)))
  fract(8 * along + 0.35 * crumb) - 0.5
}

fn Strata.share_with(self, mark: u8, quartet: Quartet, day: Size) -> F32 {
  var share: F32 = 0
  for i, weight in quartet.weights() {
    if @marks[day * spot_count + quartet.corners[i]] & mark != 0 { share += weight }
  }

  smoothstep(0.3, 0.7, share)
}
