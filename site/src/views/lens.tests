import test_tabs { css }
import ../helpers { gauges, leave_for, open_after, open_cellar, point_at }
import ../rules/cellar { Deed }
import ../rules/cube
import ../rules/samples { after, days }

with test_tabs

test "a fresh curd is bare, and too sour for all but yeast" {
  tab = open_cellar()
  expect gauges(tab)[2] == 900
  expect tab.texts(css(".residents .amount")) == List.filled(6, "none")
  expect tab.texts(css(".outlook"))
    == ["likes it here", "too sour", "too sour", "too sour", "too sour", "too sour"]
}

test "salt and the cloth move the gauges, on this cheese alone" {
  set_time_limit(120s)
  tab = open_cellar()
  leave_for(tab, "A week")
  before = gauges(tab)
  tab.click("Marigold")
  neighbor = gauges(tab)

  tab.click("Blanche")
  tab.click("Salt")
  tab.click("Salt all over")
  expect gauges(tab) == [before[0] - 100, before[1] + 200, before[2]]
  tab.click("Wash")
  tab.click("Wash all over")
  expect gauges(tab)[0] == before[0] + 150

  tab.click("Marigold")
  expect gauges(tab) == neighbor
}

test "a click salts the patch that the lens is on, and a turn carries it away" {
  tab = open_cellar()
  tab.click("Tip")
  tab.click("Salt")
  point_at(tab, 0.5, 0.2)
  before = gauges(tab)
  tab.pointer_down()
  tab.pointer_up()
  salted = gauges(tab)
  expect salted == [before[0] - 40, before[1] + 80, 900]

  tab.click("Flip")
  expect gauges(tab) != salted
  tab.click("Flip")
  expect gauges(tab) == salted
}

test "the lens and the legend give the cellar's own figures" {
  deeds = days(12) + [Deed.tend(:foundling, :brush, :all_over), :turn(:foundling, :tip)]
  tab = open_after(deeds)
  tab.click("Foundling")

  // The lens starts on the middle of the front, and a tip has brought the top there.
  rind = copy after(deeds).cheese(:foundling).rind
  patch = rind.at(cube.middle_of(:top))
  expect gauges(tab) == [patch.climate.moisture, patch.climate.salt, patch.climate.acidity]
  expect tab.texts(css(".residents .amount"))
    == patch.life.amounts.map(amount => if amount == 0 { "none" } else { "{(amount + 9) / 10}%" })

  fuzz = F64(rind.patches.count(other => other.life.ruler() == :white)) / 13.5
  expect fuzz > 5 and tab.texts(css(".legend > span")).has("White fuzz {fuzz.to_fixed(0)}%")
}

test "a patch that's just too dry doesn't read as within the guide's limit" {
  set_time_limit(120s)
  tab = open_after([])
  tab.click("Indigo")
  fresh = tab.texts(css(".gauge b"))
  for button in ["A week", "A week", "Wait a day"] { leave_for(tab, button) }
  expect tab.texts(css(".gauge")) == ["Moisture 55.5%", "Salt 44.1%", "Acidity 29.2%"]
  expect tab.texts(css(".outlook"))[Int(Kind.orange)] == "too dry"
  expect fresh[2] == "90.0%"
  tab.click("Field guide")
  expect tab.texts(css(".species small"))[Int(Kind.orange)].starts_with("Moisture 56–100%")
}

test "the forecast is the same wherever she is, and comes true" {
  tab = open_after([:move(:indigo, :damp_box)])
  for _ in 0..2 {
    expect gauges(tab)[0] == 783
    expect tab.texts(css(".forecast"))
      == ["Tomorrow: 74.0% on the open shelf, 58.7% in the drying room, 76.5% in the damp box."]
    tab.click("Drying room")
  }

  leave_for(tab, "Wait a day")
  expect gauges(tab)[0] == 587
}

test "the forecast follows the lens, and the air doesn't reach the face on the board" {
  set_time_limit(120s)
  tab = open_after(days(15))
  tab.click("Indigo")
  expect gauges(tab)[0] == 555
  expect tab.texts(css(".forecast"))
    == ["Tomorrow: 54.8% on the open shelf, 49.0% in the drying room, 57.0% in the damp box."]
  for _ in 0..15 { tab.press_in(css(".easel"), "down") }
  expect tab.texts(css(".forecast"))
    == ["Tomorrow: 99.7% on the open shelf, 99.7% in the drying room, 99.7% in the damp box."]
}

test "a turned cheese's last forecast comes true, and on day 42 there's none" {
  set_time_limit(120s)
  deeds = days(41) + [Deed.turn(:blanche, :tip), :move(:blanche, :damp_box)]
  tab = open_after(deeds)
  words = tab.texts(css(".forecast"))[0]
  leave_for(tab, "Wait a day")
  expect words.ends_with(", {tab.texts(css(".gauge b"))[0]} in the damp box.")
  expect tab.count(css(".forecast")) == 0
}
