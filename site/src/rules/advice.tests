import ./cellar
import ./census { census }
import ./kinds { Level, Life }
import ./samples { after, aged }

// The cheese has just been tipped, so that the advice can be about something else.
fn tipped_after(recipe: Recipe, age: Int) -> Cheese {
  var cheese = aged(recipe, age)
  cheese.pose = cheese.pose.after(:tip)
  cheese
}

test "the advice follows what's happening to each cheese" {
  expect advice_for(tipped_after(:blanche, 0)) == :wait
  expect advice_for(tipped_after(:blanche, 3)) == :sweetening
  expect advice_for(tipped_after(:indigo, 14)) == :try_the_brush
  expect advice_for(tipped_after(:foundling, 12)) == :dry_the_fur
  expect advice_for(tipped_after(:marigold, 18)) == :wash_or_box_the_smear
  expect advice_for(tipped_after(:foundling, 26)) == :mites
  expect advice_for(tipped_after(:blanche, 32)) == :ripe
  expect advice_for(tipped_after(:blanche, 42)) == :last_call
}

test "the days on the board are counted from the last turn, and a spin isn't one" {
  var cheese = tipped_after(:blanche, 3)
  for _ in 0..6 { cheese.pass_day() }
  cheese.pose = cheese.pose.after(:spin_left)
  expect advice_for(cheese) == :turn(6)
}

// Waits until that day, and tips these cheeses on every fifth day up to 40.
fn tend_until(edit cellar: Cellar, day: Int, tipped: [Recipe]) {
  while cellar.day < day {
    cellar.apply(:wait_a_day)
    if cellar.day % 5 == 0 {
      for recipe in tipped { cellar.apply(:turn(recipe, :tip)) }
    }
  }
}

const on_fur = "That gray is cat's fur, which likes a wet rind. The drying room will see it off."
const on_wet_mold = "Her mold is too wet. Try the drying room."

test "a visitor who follows the notes to the drying room is well paid" {
  set_time_limit(120s)
  var cellar = Cellar(5)
  tend_until(edit cellar, 14, [:blanche, :indigo])
  expect note_on(cellar, :blanche) == on_fur
  cellar.apply(:move(:blanche, :drying_room))
  expect note_on(cellar, :blanche).starts_with("Brush another cheese")

  tend_until(edit cellar, 20, [:blanche, :indigo])
  expect note_on(cellar, :indigo) == on_wet_mold
  cellar.apply(:move(:indigo, :drying_room))
  expect note_on(cellar, :indigo).starts_with("Brush another cheese")

  tend_until(edit cellar, 42, [:blanche, :indigo])
  leaders = [Recipe.blanche, :indigo].map(recipe => census(cellar.cheese(recipe).rind)[0])
  expect leaders.map(leader => (leader.kind, leader.percent())) == [(Kind.white, 100), (:blue, 94)]
}

test "a note that names a full place asks for room, until a cut makes some" {
  set_time_limit(120s)
  var cellar = after([:move(:blanche, :damp_box)])
  tend_until(edit cellar, 12, [:marigold])
  on_smear = "Her orange smear is getting dry. Wash her with brine to keep it going."
  expect note_on(cellar, :marigold) == "{on_smear} Or try the damp box. You'll have to make room."
  cellar.apply(:cut(:blanche))
  expect note_on(cellar, :marigold) == "{on_smear} Or try the damp box."
  cellar.apply(:move(:marigold, :damp_box))
  expect note_on(cellar, :marigold) == on_smear
}

test "both notes that name the drying room ask for room once it has two cheeses" {
  set_time_limit(120s)
  (recipe, day, note) = each((Recipe.blanche, 14, on_fur), (Recipe.indigo, 20, on_wet_mold))
  var cellar = Cellar(5)
  tend_until(edit cellar, day, [recipe])
  cellar.apply(:move(:marigold, :drying_room))
  expect note_on(cellar, recipe) == note
  cellar.apply(:move(:foundling, :drying_room))
  expect note_on(cellar, recipe) == "{note} You'll have to make room."
}

// Gives a run of patches to one kind, at this moisture.
fn plant(edit cheese: Cheese, kind: Kind, moisture: Level, from: Int = 0, count: Int = 68) {
  for index in from..from + count {
    cheese.rind.patches[index].life = Life {}
    cheese.rind.patches[index].life.set(kind, 900)
    cheese.rind.patches[index].climate.moisture = moisture
  }
}

test "mold is too wet only past its own limit, on over a twentieth of her patches, off the board" {
  (kind, limit) = each((Kind.white, 740), (Kind.blue, 700))
  for (moisture, from, count, advice) in [
    (limit + 1, 0, 68, Advice.dry_the_mold),
    (limit + 1, 0, 67, Advice.try_the_brush),
    (limit, 0, 68, Advice.try_the_brush),
    // A tip has put the front on the board, and it begins at patch 225.
    (limit + 1, 158, 200, Advice.try_the_brush),
  ] {
    var cheese = tipped_after(:blanche, 1)
    plant(edit cheese, kind, moisture, from: from, count: count)
    expect advice_for(cheese) == advice
  }
}

test "wet mold comes after mites and cat's fur, and before a dry smear" {
  var cheese = tipped_after(:blanche, 1)
  plant(edit cheese, :orange, 500)
  plant(edit cheese, :white, 800, from: 500, count: 34)
  plant(edit cheese, :blue, 800, from: 600, count: 34)
  expect advice_for(cheese) == :dry_the_mold
  plant(edit cheese, :fur, 800, from: 700)
  expect Place.all.map(place => advice_for(Cheese { ..cheese, place }))
    == [Advice.dry_the_fur, :wash_or_box_the_smear, :dry_the_fur]
  plant(edit cheese, :mites, 500, from: 800)
  expect advice_for(cheese) == :mites
}
