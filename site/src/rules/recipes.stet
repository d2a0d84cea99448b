// The four cheeses. They all begin as plain white cubes, but each hides different spores.
import json { Json }
import ./cube { spot_count }
import ./kinds { Climate, Kind, Level, level }
import ./luck
import ./patch { Patch, curd_acidity }
import ./rind { Rind, blurred }

pub table Recipe | title: Str  | salt: Level | story: Str {
  blanche        | "Blanche"   | 210         | "Lightly salted, and dusted with spores of white fuzz."
  marigold       | "Marigold"  | 520         | "Bathed in brine that held an orange smear. She likes a wash."
  indigo         | "Indigo"    | 540         | "Rubbed with dry salt and a pinch of blue mold."
  foundling      | "Foundling" | 170         | "Left overnight on an old board. Something came with her."
}

pub Recipe is Json

// Which spore lies on a patch, by a draw from 0 to 999.
table spore_for(recipe: Recipe, draw: Level) -> Kind? {
  :blanche   | 0..=21  => :white
  :blanche   | 22..=25 => :fur
  :marigold  | 0..=29  => :orange
  :indigo    | 0..=24  => :blue
  :foundling | 0..=9   => :white
  :foundling | 10..=24 => :fur
  :foundling | 25..=36 => :mites
  _          | _       => none
}

pub fn Recipe.fresh_rind(self, seed: u32) -> Rind {
  claim every patch in result.patches {
    every kind: Kind { patch.life.of(kind) == 0 }
  }

  grain = mottling(luck.branch(seed, 0))
  saltiness = mottling(luck.branch(seed, 1))
  spore_seed = luck.branch(seed, 2)
  Rind {
    patches: List.filled_by(spot_count, index => Patch {
      climate: Climate {
        moisture: level(780 + grain[index] / 8),
        salt: level(@salt + (saltiness[index] - 500) / 5),
        acidity: curd_acidity,
      },
      spore: spore_for(self, luck.draw(spore_seed, index)),
      grain: grain[index],
    }),
  }
}

// A level for each spot, in soft blotches a few patches wide.
fn mottling(seed: u32) -> List<Level> {
  var levels = List.filled_by(spot_count, index => luck.draw(seed, index))
  for _ in 0..6 { levels = blurred(levels) }

  // Blurring leaves everything near the middle, so this spreads it out again.
  levels.map(blurry => level(500 + (blurry - 500) * 5))
}
