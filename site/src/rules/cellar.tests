import ./cube
import ./samples { after, days }

fn patches_with(cellar: Cellar, recipe: Recipe, kind: Kind) -> Int {
  cellar.cheese(recipe).rind.patches.count(patch => patch.life.of(kind) > 0)
}

const brush_indigo = Deed.tend(:indigo, :brush, :all_over)
const dab_marigold = Deed.tend(:marigold, :brush, :around(cube.middle_of(:top)))

test "the brush carries blue mold to a cheese that had none, and it takes hold there" {
  var cellar = after(days(12) + [brush_indigo])
  expect patches_with(cellar, :marigold, :blue) == 0
  cellar.apply(dab_marigold)
  expect patches_with(cellar, :marigold, :blue) == 21

  cellar.apply(:tend(:marigold, :salt, :all_over))
  for deed in days(8) { cellar.apply(deed) }
  expect patches_with(cellar, :marigold, :blue) > 2 * 21
}

test "a rinsed brush carries nothing over" {
  cellar = after(days(12) + [brush_indigo, :rinse_brush, dab_marigold])
  expect patches_with(cellar, :marigold, :blue) == 0
  expect cellar.brush.passengers() == [Kind.yeast, :orange]
}

test "a brush doesn't pick up spores that are still asleep" {
  expect after([brush_indigo]).brush.passengers().is_empty()
}

test "a cut cheese stops ripening while the others go on" {
  cellar = after(days(2) + [Deed.cut(:blanche)] + days(3))
  expect cellar.cheeses.map(cheese => cheese.age()) == [2, 5, 5, 5]
}

test "time stops after six weeks, or when every cheese is cut" {
  set_time_limit(120s)
  expect after(days(43)).day == 42
  expect after(Recipe.all.map(recipe => Deed.cut(recipe)) + days(1)).day == 0
}

test "a logbook reads back as it was written" (logbook: Logbook) {
  expect json.try_decode<Logbook>(json.encode(logbook)) == logbook
}

test "a day's care and the brush's load outlast a turn, a cut and a wait" {
  dab = Deed.tend(:blanche, :salt, :around(cube.middle_of(:top)))
  cellar = after(days(12) + [brush_indigo, dab, :turn(:blanche, :flip), :cut(:indigo), :wait_a_day])
  expect cellar.brush.passengers() == [Kind.yeast, :blue]

  salted = [Recipe.blanche, :marigold, :foundling].map(
    recipe => cellar.cheese(recipe).paste.rings[12].layers.count(layer => layer.care.was_salted)
  )
  expect salted == [21, 0, 0]
  expect cellar.cheeses.map(cheese => cheese.pose.top) == [cube.Face.bottom, :top, :top, :top]
}
