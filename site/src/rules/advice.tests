import ./recipes { Recipe }

// The cheese has just been tipped, so that the advice can be about something else.
fn tipped_after(recipe: Recipe, days: Int) -> Cheese {
  var cheese = Cheese(recipe, 5)
  for _ in 0..days { cheese.pass_day() }
  cheese.pose = cheese.pose.after(:tip)
  cheese
}

test "the advice follows what's happening to each cheese" {
  expect advice_for(tipped_after(:blanche, 0)) == :wait
  expect advice_for(tipped_after(:blanche, 3)) == :sweetening
  expect advice_for(tipped_after(:indigo, 14)) == :try_the_brush
  expect advice_for(tipped_after(:foundling, 12)) == :salt_the_fur
  expect advice_for(tipped_after(:marigold, 18)) == :wash_the_smear
  expect advice_for(tipped_after(:foundling, 26)) == :mites
  expect advice_for(tipped_after(:blanche, 32)) == :ripe
  expect advice_for(tipped_after(:blanche, 42)) == :last_call
}

test "the days on the board are counted from the last turn, and a spin isn't one" {
  var cheese = tipped_after(:blanche, 3)
  for _ in 0..6 { cheese.pass_day() }
  cheese.pose = cheese.pose.after(:spin_left)
  expect advice_for(cheese) == :turn(6)
}
