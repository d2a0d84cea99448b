// Histories, cellars and cheeses that the tests of several files start from.
import json
import ./cellar { Cellar, Deed, Logbook }
import ./census { census }
import ./cheese { Cheese }
import ./kinds { Kind }
import ./recipes { Recipe }

pub fn days(count: Size) -> List<Deed> { List.filled(count, Deed.wait_a_day) }

// Her switch has been on for three days, so the next wait will tip her.
pub fn due_a_tip(recipe: Recipe) -> List<Deed> { [Deed.keep_turned(recipe, true)] + days(3) }

pub fn after(deeds: [Deed], seed: u32 = 5) -> Cellar { Logbook { seed, deeds }.replay() }

// A cheese that has been left alone, outside any cellar.
pub fn aged(recipe: Recipe, age: Int) -> Cheese {
  var cheese = Cheese(recipe, 5)
  for _ in 0..age { cheese.pass_day() }
  cheese
}

// The text of a save in which every tool, turn and resident plays a part.
pub const six_weeks: Str = embed "../golden/six_weeks.json"

pub fn after_six_weeks() -> Cellar { json.decode<Logbook>(six_weeks).replay() }

// The percentage of her rind that a kind rules.
pub fn share_of(cheese: Cheese, kind: Kind) -> Int {
  census(cheese.rind).first_where(holding => holding.kind == kind)?.percent() else 0
}
