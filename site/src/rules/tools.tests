import ./cube { spot_at, spot_count }
import ./kinds { Climate, Life }

fn reached(reach: Reach) -> List<Spot> {
  List
    .filled_by(spot_count, index => spot_at(index))
    .filter(spot => reach.strength_at(spot, :bottom) > 0)
}

test "a dab covers a round of 21 patches" {
  expect reached(:around(cube.middle_of(:top))).size == 21
}

test "a dab wraps over an edge, but not under the cheese" {
  high = reached(:around(Spot { face: :front, column: 7, row: 0 }))
  expect high.count(spot => spot.face == :front) == 13
    and high.count(spot => spot.face == :top) == 8

  low = reached(:around(Spot { face: :front, column: 7, row: 14 }))
  expect low.size == 13 and low.all(spot => spot.face == :front)
}

test "the step over an edge counts as half a step in each of two directions" {
  faces = reached(:around(Spot { face: :front, column: 7, row: 1 }))
    .filter(spot => spot.column == 7)
    .map(spot => (spot.face, spot.row))
  expect faces == [(Face.top, 13), (:top, 14), (:front, 0), (:front, 1), (:front, 2), (:front, 3)]
}

test "a dab in a corner reaches all three faces that meet there" {
  faces = reached(:around(Spot { face: :top, column: 14, row: 0 })).map(spot => spot.face)
  expect Face.all.map(face => faces.count(other => other == face)) == [8, 0, 5, 5, 0, 0]
}

const moldy = Patch {
  climate: Climate { moisture: 500, salt: 200, acidity: 300 },
  life: Life { amounts: [300, 900, 300, 600, 300, 150] },
}

test "salt makes a patch saltier and drier" {
  var patch = moldy
  salt(edit patch, 100)
  expect patch.climate == Climate { moisture: 400, salt: 400, acidity: 300 }
}

test "the cloth wets a patch, and spares only the yeast and the smear" {
  var patch = moldy
  wash(edit patch, 100)
  expect patch.climate == Climate { moisture: 750, salt: 340, acidity: 300 }
  expect patch.life.amounts == [300, 300, 300, 200, 100, 50]
}
