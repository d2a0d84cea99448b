// What the painter needs to know of each patch, in a form that can be blended between patches.
import ../rules/cheese { Cheese }
import ../rules/cube { Face, Spot, SpotIndex, spots_across }
import ../rules/kinds { Level, full }
import ../rules/paste { Care, last_day }
import ../rules/patch { Patch }
import ./camera { FacePoint }

// Each is from 0 to 1.
pub data Look {
  yeast: F32,
  white: F32,
  orange: F32,
  blue: F32,
  fur: F32,
  mites: F32,
  moisture: F32,
  salt: F32,
  acidity: F32,
  age: F32,
  crystals: F32,
  brine: F32,
}

pub Look is vector

// They're by spot.
pub fn looks_of(cheese: Cheese) -> List<Look> {
  List.filled_by(
    cheese.care.size,
    i => look_of(cheese.rind.patches[i], cheese.care[i], cheese.age()),
  )
}

pub fn blend(from: [Look], to: [Look], progress: F32) -> List<Look> {
  List.filled_by(to.size, i => from[i] + (to[i] - from[i]) * progress)
}

fn look_of(patch: Patch, care: Care, age: Int) -> Look {
  Look {
    yeast: share(patch.life.of(:yeast)),
    white: share(patch.life.of(:white)),
    orange: share(patch.life.of(:orange)),
    blue: share(patch.life.of(:blue)),
    fur: share(patch.life.of(:fur)),
    mites: share(patch.life.of(:mites)),
    moisture: share(patch.climate.moisture),
    salt: share(patch.climate.salt),
    acidity: share(patch.climate.acidity),
    age: F32(age) / F32(last_day),
    crystals: if care.was_salted { 1 } else { 0 },
    brine: if care.was_washed { 1 } else { 0 },
  }
}

fn share(amount: Level) -> F32 { F32(amount) / F32(full) }

// The four patches around a point, and how far it lies from the first toward the others.
pub data Quartet { corners: [SpotIndex; 4], across: F32, down: F32 }

// Near an edge, two of the four are on the next face, so that colonies show no seam there.
pub fn quartet_at(on_face: FacePoint) -> Quartet {
  (x, y) = (on_face.column + 0.5, on_face.row + 0.5)
  (column, row) = (x.to_int_clamped(0, spots_across), y.to_int_clamped(0, spots_across))
  at = (Int(on_face.face) * bordered + row) * bordered + column
  Quartet {
    corners: [
      bordered_faces[at],
      bordered_faces[at + 1],
      bordered_faces[at + bordered],
      bordered_faces[at + bordered + 1],
    ],
    across: x - F32(column),
    down: y - F32(row),
  }
}

pub fn Quartet.weights(self) -> [F32; 4] {
  [(1 - @across) * (1 - @down), @across * (1 - @down), (1 - @across) * @down, @across * @down]
}

pub fn look_at(looks: [Look], on_face: FacePoint) -> Look {
  quartet = quartet_at(on_face)
  (corners, weights) = (quartet.corners, quartet.weights())
  looks[corners[0]] * weights[0]
    + looks[corners[1]] * weights[1]
    + looks[corners[2]] * weights[2]
    + looks[corners[3]] * weights[3]
}

const bordered = spots_across + 2

// Each face's spots, with a border of their neighbors on the four faces around it.
const bordered_faces: List<SpotIndex> = List.filled_by(6 * bordered * bordered, at => {
  (column, row) = (at % bordered - 1, at / bordered % bordered - 1)
  inside = Spot {
    face: Face.all[at / (bordered * bordered)],
    column: column.clamp(0, spots_across - 1),
    row: row.clamp(0, spots_across - 1),
  }

  if column < 0 { return inside.step(:west).index() }
  if column == spots_across { return inside.step(:east).index() }
  if row < 0 { return inside.step(:north).index() }
  if row == spots_across { inside.step(:south).index() } else { inside.index() }
})
