import ./cube { Face }
import ./kinds { Climate }
import ./recipes { Recipe }

// A rind that suits white fuzz everywhere, with a single colony of it.
fn colony_at(spot: Spot) -> Rind {
  var patches =
    List.filled(spot_count, Patch { climate: Climate { moisture: 500, salt: 200, acidity: 300 } })
  patches[spot.index()].life.set(:white, 900)
  Rind { patches }
}

fn spots_with(rind: Rind, kind: Kind) -> List<Spot> {
  List.filled_by(spot_count, index => spot_at(index)).filter(spot => rind.amount(kind, spot) > 0)
}

test "a colony in a corner spreads to both faces beside it" {
  rind = colony_at(Spot { face: :top, column: 14, row: 0 }).later(Pose {}, :open_shelf, 1)
  expect spots_with(rind, :white) == [
    Spot { face: :top, column: 13, row: 0 },
    Spot { face: :top, column: 14, row: 0 },
    Spot { face: :top, column: 14, row: 1 },
    Spot { face: :right, column: 14, row: 0 },
    Spot { face: :back, column: 0, row: 0 },
  ]
}

test "a colony doesn't spread onto whichever face is against the board" {
  start = colony_at(Spot { face: :top, column: 14, row: 0 })
  lying_on_back = Pose { top: :front, front: :top }
  faces = spots_with(start.later(lying_on_back, :open_shelf, 1), :white).map(spot => spot.face)
  expect faces == [Face.top, :top, :top, :right]
}

test "mites cross an edge to a patch with mold, but not to a bare one" {
  corner = Spot { face: :top, column: 14, row: 0 }
  moldy = Spot { face: :back, column: 0, row: 0 }
  var rind = colony_at(corner)
  rind.patches[corner.index()].life.set(:mites, 640)
  rind.patches[moldy.index()].life.set(:white, 180)
  expect spots_with(rind.later(Pose {}, :open_shelf, 1), :mites) == [corner, moldy]
}

test "a colony crosses an edge to a partly covered patch, but not to a full one" {
  (open, crowded) =
    (Spot { face: :back, column: 0, row: 0 }, Spot { face: :right, column: 14, row: 0 })
  var rind = colony_at(Spot { face: :top, column: 14, row: 0 })
  rind.patches[open.index()].life.set(:blue, 680)
  rind.patches[crowded.index()].life.set(:blue, full)
  after = rind.later(Pose {}, :open_shelf, 1)
  expect after.amount(:white, open) > 0 and after.amount(:white, crowded) == 0
}

fn grown_rind(recipe: Recipe, seed: u32, days: Int) -> Rind {
  var rind = recipe.fresh_rind(seed)
  for round in 0..2 * days {
    rind = rind.later(Pose {}, :open_shelf, luck.branch(seed, 100 + round))
  }

  rind
}

fn ruled_by(rind: Rind, kind: Kind) -> Int {
  rind.patches.count(patch => patch.life.ruler() == kind)
}

test "yeast settles first, and then each cheese's own culture takes over" {
  for (recipe, culture) in [(Recipe.blanche, Kind.white), (:marigold, :orange), (:indigo, :blue)] {
    young = grown_rind(recipe, 5, 3)
    expect ruled_by(young, :yeast) > spot_count / 2 and spots_with(young, culture).is_empty()
    expect ruled_by(grown_rind(recipe, 5, 18), culture) > spot_count / 2
  }
}

test "mites come late, once there's mold to graze" {
  expect spots_with(grown_rind(:foundling, 5, 7), :mites).is_empty()
  expect ruled_by(grown_rind(:foundling, 5, 28), :mites) > 100
}
