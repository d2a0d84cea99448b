// A save is grown again each time it's opened, so these hold one to how it turned out. If they
// fail, the change also alters every cellar that a visitor has saved.
import json
import test_tabs { css }
import ./helpers { day_shown, gauges, open_on_save }
import ./rules/cellar { Cellar, Logbook }
import ./rules/census { census }
import ./rules/cheese { Cheese }
import ./rules/kinds { Kind }
import ./rules/paste { Care }
import ./rules/recipes { Recipe }
import ./rules/samples { after, after_six_weeks, days, six_weeks }

// It changes if any figure that the rules keep does.
fn fingerprint(cellar: Cellar) -> Text {
  var figures = List<Int>()
  for amount in cellar.brush.load.amounts { figures.push(amount) }
  for cheese in cellar.cheeses {
    figures += [Int(cheese.pose.top), Int(cheese.pose.front), bit(cheese.is_cut)]
    for index, patch in cheese.rind.patches {
      figures += [patch.climate.moisture, patch.climate.salt, patch.climate.acidity, patch.grain]
      for amount in patch.life.amounts { figures.push(amount) }
      figures += [code_of(patch.spore), bits_of(cheese.care[index])]
      for ring in cheese.paste.rings {
        layer = ring.layers[index]
        figures += [
          code_of(layer.ruler),
          bits_of(layer.care),
          bit(layer.was_on_board),
          layer.thickness,
        ]
      }
    }
  }

  var hash: u32 = 0
  for figure in figures { hash = hash *% 1_000_003 +% u32(figure) }
  hash.hex(8)
}

fn bit(is_set: Bool) -> Int {
  if is_set { 1 } else { 0 }
}

fn bits_of(care: Care) -> Int {
  bit(care.was_salted) + 2 * bit(care.was_washed) + 4 * bit(care.was_brushed)
}

fn code_of(kind: Kind?) -> Int { kind.map(known => Int(known) + 1) else 0 }

test "a saved cellar grows again just as it did, week by week" {
  set_time_limit(120s)
  logbook = json.decode<Logbook>(six_weeks)
  var cellar = Cellar(logbook.seed), weeks = List<Text>()
  for deed in logbook.deeds {
    if deed == :wait_a_day and cellar.day % 7 == 0 { weeks.push(fingerprint(cellar)) }
    cellar.apply(deed)
  }

  expect weeks == ["3f0c37ce", "81d8f27e", "452f5b72", "9d943ebd", "35f29d72", "22e0ec7f"]
}

test "a saved six weeks ends as it always has" {
  set_time_limit(120s)
  cellar = after_six_weeks()
  expect cellar.cheeses.map(cheese => cheese.age()) == [42, 30, 42, 42]
  expect cellar.cheeses.map(cheese => holdings_of(cheese)) == [
    "863 white, 278 mites, 50 yeast",
    "1350 orange",
    "1116 blue, 225 yeast, 9 orange",
    "592 mites, 340 fur, 241 white, 84 yeast",
  ]
  expect fingerprint(cellar) == "9e5146d6"
}

fn holdings_of(cheese: Cheese) -> Text {
  census(cheese.rind).map(holding => "{holding.patches} {holding.kind.name}").join(", ")
}

// Ordinary care never meets the outer limits. Here each cheese gets every resident, and is then
// salted or washed every day.
test "a saved cellar that was treated harshly grows again just as it did" {
  set_time_limit(120s)
  var deeds = days(24)
  for recipe in Recipe.all[..] + Recipe.all { deeds.push(:tend(recipe, :brush, :all_over)) }
  var cellar = after(deeds), fingerprints = List<Text>()
  for _ in 0..6 {
    for recipe in [Recipe.blanche, :marigold, :indigo] {
      cellar.apply(:tend(recipe, :salt, :all_over))
    }

    cellar.apply(:tend(:foundling, :cloth, :all_over))
    for recipe in Recipe.all { cellar.apply(:tend(recipe, :brush, :all_over)) }
    cellar.apply(:turn(:indigo, :flip))
    cellar.apply(:wait_a_day)
    fingerprints.push(fingerprint(cellar))
  }

  expect fingerprints == ["fb01fb46", "ccf8815c", "b35cb56d", "9bdc886c", "bd816946", "702179da"]
}

// Neither save meets every one of these.
test "each kind has the limits that saved cellars were grown with" {
  limits = Kind.all.map(
    kind => [kind.moisture, kind.salt, kind.acidity].map(span => "{span.low}-{span.high}").join(" ")
  )
  expect limits == [
    "300-1000 0-800 380-1000",
    "300-740 60-480 0-640",
    "560-1000 280-900 0-520",
    "200-700 300-1000 0-640",
    "660-1000 0-260 0-700",
    "0-580 0-600 0-480",
  ]
}

test "the page opens a saved six weeks as it always has" with test_tabs {
  set_time_limit(120s)
  tab = open_on_save(six_weeks)
  expect day_shown(tab) == "Day 42 of 42"
  expect tab.texts(css(".tag")) == ["Blanche, cut", "Marigold, cut", "Indigo, cut", "Foundling"]
  expect tab.texts(css(".tasting h2, .facts")) == ["A bloomy rind", "Cut after 42 days, 61% ripe"]
  expect tab.texts(css(".diary li")) == [
    "Day 0 Salted.",
    "Day 1 Yeast appeared.",
    "Day 2 Turned.",
    "Day 5 White fuzz appeared.",
    "Day 6 Cat's fur appeared. Turned.",
    "Day 10 Turned.",
    "Day 19 Turned.",
    "Day 24 Brushed.",
    "Day 25 Mites appeared.",
    "Day 33 Turned. Washed.",
    "Day 38 Brushed.",
    "Day 42 Salted.",
  ]

  tab.click("Marigold, cut")
  expect tab.texts(css(".tasting h2, .facts")) == ["A washed rind", "Cut after 30 days, 49% ripe"]

  tab.click("Foundling")
  expect tab.texts(css(".legend > span"))
    == ["Mites 44%", "Cat's fur 25%", "White fuzz 18%", "Yeast 6%"]
  expect gauges(tab) == [484, 119, 177]
  expect tab.texts(css(".passengers .kind")) == ["Yeast", "White fuzz", "Cat's fur", "Mites"]
}
