import ./cellar { Deed }
import ./recipes { Recipe }
import ./samples { after, days }

fn cheese_after(recipe: Recipe, deeds: [Deed]) -> Cheese { after(deeds).cheese(recipe) }

test "a cheese that's cut on the first day is a fresh curd" {
  cheese = cheese_after(:blanche, [])
  expect taste(cheese) == Tasting {
    style: "A fresh curd",
    notes: ["It tastes of milk and lemon.", "It's chalky and sharp right through."],
    ripeness: 0,
  }
}

test "each recipe grows into its own style" {
  cellar = after(days(21))
  expect cellar.cheeses[..3].map(cheese => taste(cheese).style)
    == ["A bloomy rind", "A washed rind", "A blue coat"]
  expect taste(cheese_after(:indigo, days(4))).style == "A young, wrinkled rind"
}

test "a cheese ripens evenly only if it's turned" {
  expect taste(cheese_after(:blanche, days(28))).notes[2].starts_with("It's lopsided")

  var deeds = List<Deed>()
  for _ in 0..9 { deeds += days(3) + [Deed.turn(:blanche, :tip)] }

  expect taste(cheese_after(:blanche, deeds)).notes[2]
    == "It has ripened evenly from all six faces."
}

// All that the card says of evenness, once these deeds are done and she's cut.
fn evenness_after(recipe: Recipe, deeds: [Deed]) -> List<Text> {
  notes = taste(cheese_after(recipe, deeds + [Deed.cut(recipe)])).notes
  notes.filter(note => note.contains("evenly") or note.contains("lopsided"))
}

test "a cheese that was never turned is lopsided, from a week old" {
  expect evenness_after(:indigo, days(21))
    == ["It's lopsided, since one face lay on the board for 21 of its 21 days."]
  expect evenness_after(:indigo, days(7))
    == ["It's lopsided, since one face lay on the board for 7 of its 7 days."]
  expect evenness_after(:indigo, days(6)).is_empty()
}

test "just two thirds of her days on one face is still even, and a day more isn't" {
  flip = [Deed.turn(:indigo, :flip)]
  expect evenness_after(:indigo, days(7) + flip + days(7) + flip + days(7))
    == ["It has ripened evenly from all six faces."]
  expect evenness_after(:indigo, days(7) + flip + days(6) + flip + days(8))
    == ["It's lopsided, since one face lay on the board for 15 of its 21 days."]
}

test "a spin leaves the same face on the board" {
  (spin, flip) = ([Deed.turn(:indigo, :spin_left)], [Deed.turn(:indigo, :flip)])
  expect evenness_after(:indigo, days(3) + spin + days(12) + flip + days(6))
    == ["It's lopsided, since one face lay on the board for 15 of its 21 days."]
}

test "care on the day of the cut adds no day on the board" {
  expect evenness_after(:indigo, days(7) + [Deed.tend(:indigo, :salt, :all_over)])
    == ["It's lopsided, since one face lay on the board for 7 of its 7 days."]
}

test "a cheese that's only ever flipped is lopsided by how it ripened" {
  var deeds = days(1)
  for _ in 1..=41 { deeds += [Deed.turn(:blanche, :flip), :wait_a_day] }
  expect evenness_after(:blanche, deeds)
    == ["It's lopsided, since one face ripened far less than another."]
}

test "heavy salting can be tasted" {
  deeds = List.filled(4, Deed.tend(:blanche, :salt, :all_over))
  expect taste(cheese_after(:blanche, deeds)).notes.has("It's fiercely salty.")
}
