// Who holds how much of a rind.
import ./cube { spot_count }
import ./kinds { Kind }
import ./recipes
import ./rind { Rind }

pub data Holding { key kind: Kind, patches: Int }

// Of the whole rind. A kind that holds anything at all gets at least 1.
pub fn Holding.percent(self) -> Int { max(1, (@patches * 100 + spot_count / 2) / spot_count) }

// The kinds that rule any patches, with the largest holding first.
pub fn census(rind: Rind) -> List<Holding> {
  Kind.all
    .map(kind => Holding { kind, patches: rind.patches.count(patch => patch.life.ruler() == kind) })
    .filter(holding => holding.patches > 0)
    .sorted_by(holding => -holding.patches)
}

test "a patch counts for the one kind that rules it" {
  var rind = recipes.Recipe.blanche.fresh_rind(1)
  for index in 0..675 { rind.patches[index].life.set(:yeast, 900) }
  for index in 0..405 { rind.patches[index].life.set(:blue, 300) }
  rind.patches[0].life.set(:mites, 200)
  rind.patches[1349].life.set(:orange, 199)
  expect census(rind).map(holding => (holding.kind, holding.percent()))
    == [(Kind.blue, 30), (:yeast, 20), (:mites, 1)]
}
