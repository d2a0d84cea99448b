import test_tabs { css }
import ../helpers { clear_the_shelf, gauges, leave_for, open_after, open_cellar, point_at }
import ../rules/cellar { Deed }
import ../rules/cube
import ../rules/luck
import ../rules/recipes { Recipe }
import ../rules/samples { after, days, due_a_tip }

with test_tabs

test "the lens says which side the pointer is on" {
  tab = open_cellar()
  point_at(tab, 0.5, 0.2)
  expect tab.texts(css(".lens h2")) == ["A patch on top"]
  point_at(tab, 0.75, 0.5)
  expect tab.texts(css(".lens h2")) == ["A patch on the right"]
}

test "a fresh curd is bare, and too sour for all but yeast" {
  tab = open_cellar()
  expect gauges(tab)[2] == 900
  expect tab.texts(css(".residents .amount")) == List.filled(6, "none")
  expect tab.texts(css(".outlook"))
    == ["likes it here", "too sour", "too sour", "too sour", "too sour", "too sour"]
}

test "salt and the cloth move the gauges, on this cheese alone" {
  set_time_limit(120s)
  tab = open_cellar()
  leave_for(tab, "A week")
  before = gauges(tab)
  tab.click("Marigold")
  neighbor = gauges(tab)

  tab.click("Blanche")
  tab.click("Salt")
  tab.click("Salt all over")
  expect gauges(tab) == [before[0] - 100, before[1] + 200, before[2]]
  tab.click("Wash")
  tab.click("Wash all over")
  expect gauges(tab)[0] == before[0] + 150

  tab.click("Marigold")
  expect gauges(tab) == neighbor
}

test "a click salts the patch that the lens is on, and a turn carries it away" {
  tab = open_cellar()
  tab.click("Tip")
  tab.click("Salt")
  point_at(tab, 0.5, 0.2)
  before = gauges(tab)
  tab.pointer_down()
  tab.pointer_up()
  salted = gauges(tab)
  expect salted == [before[0] - 40, before[1] + 80, 900]

  tab.click("Flip")
  expect gauges(tab) != salted
  tab.click("Flip")
  expect gauges(tab) == salted
}

test "the lens and the legend give the cellar's own figures" {
  deeds = days(12) + [Deed.tend(:foundling, :brush, :all_over), :turn(:foundling, :tip)]
  tab = open_after(deeds)
  tab.click("Foundling")

  // The lens starts on the middle of the front, and a tip has brought the top there.
  rind = copy after(deeds).cheese(:foundling).rind
  patch = rind.at(cube.middle_of(:top))
  expect gauges(tab) == [patch.climate.moisture, patch.climate.salt, patch.climate.acidity]
  expect tab.texts(css(".residents .amount"))
    == patch.life.amounts.map(amount => if amount == 0 { "none" } else { "{(amount + 9) / 10}%" })

  fuzz = F64(rind.patches.count(other => other.life.ruler() == :white)) / 13.5
  expect fuzz > 5 and tab.texts(css(".legend > span")).has("White fuzz {fuzz.to_fixed(0)}%")
}

test "a patch that's just too dry doesn't read as within the guide's limit" {
  set_time_limit(120s)
  tab = open_after([])
  tab.click("Indigo")
  fresh = tab.texts(css(".gauge b"))
  for button in ["A week", "A week", "Wait a day"] { leave_for(tab, button) }
  expect tab.texts(css(".gauge")) == ["Moisture 55.5%", "Salt 44.1%", "Acidity 29.2%"]
  expect tab.texts(css(".outlook"))[Int(Kind.orange)] == "too dry"
  expect fresh[2] == "90.0%"
  tab.click("Field guide")
  expect tab.texts(css(".species small"))[Int(Kind.orange)].starts_with("Moisture 56–100%")
}

test "the forecast is the same wherever she is, and comes true" {
  tab = open_after([:move(:indigo, :damp_box)])
  for _ in 0..2 {
    expect gauges(tab)[0] == 783
    expect tab.texts(css(".forecast"))
      == ["Tomorrow: 74.0% on the open shelf, 58.7% in the drying room, 76.5% in the damp box."]
    tab.click("Drying room")
  }

  leave_for(tab, "Wait a day")
  expect gauges(tab)[0] == 587
}

test "the forecast follows the lens, and the air doesn't reach the face on the board" {
  set_time_limit(120s)
  tab = open_after(days(15))
  tab.click("Indigo")
  expect gauges(tab)[0] == 555
  expect tab.texts(css(".forecast"))
    == ["Tomorrow: 54.8% on the open shelf, 49.0% in the drying room, 57.0% in the damp box."]
  for _ in 0..15 { tab.press_in(css(".easel"), "down") }
  expect tab.texts(css(".forecast"))
    == ["Tomorrow: 99.7% on the open shelf, 99.7% in the drying room, 99.7% in the damp box."]
}

test "a turned cheese's last forecast comes true, and on day 42 there's none" {
  set_time_limit(120s)
  deeds = days(41) + [Deed.turn(:blanche, :tip), :move(:blanche, :damp_box)]
  tab = open_after(deeds)
  words = tab.texts(css(".forecast"))[0]
  leave_for(tab, "Wait a day")
  expect words.ends_with(", {tab.texts(css(".gauge b"))[0]} in the damp box.")
  expect tab.count(css(".forecast")) == 0
}

test "the lens goes round with its patch when the cellar tips her, and reads what was forecast" {
  set_time_limit(120s)
  (steps_down, side) = each((0, "against the board"), (12, "on the back"))
  deeds = due_a_tip(:blanche)
  tab = open_after(deeds)
  for _ in 0..2 { tab.press_in(css(".easel"), "left") }
  for _ in 0..steps_down { tab.press_in(css(".easel"), "down") }
  words = tab.texts(css(".forecast"))[0]

  // Without her switch, she'd spend the day as she lies.
  tab.press("k")
  expect tab.texts(css(".forecast"))[0] != words
  tab.press("k")
  leave_for(tab, "Wait a day")
  expect tab.texts(css(".lens h2")) == ["A patch {side}"]
  expect words.starts_with("Tomorrow: {tab.texts(css(".gauge b"))[0]} on the open shelf")
}

test "the lens stays put when the cellar tips another cheese" {
  deeds = due_a_tip(:indigo)
  tab = open_after(deeds)
  leave_for(tab, "Wait a day")
  expect tab.texts(css(".lens h2")) == ["A patch on the front"]
}

test "the lens keeps its patch when the cellar tips her while another cheese is on show" {
  set_time_limit(120s)
  tab = open_after(due_a_tip(:blanche))
  expect tab.texts(css(".forecast"))
    == ["Tomorrow: 85.0% on the open shelf, 85.0% in the drying room, 85.0% in the damp box."]
  tab.press("2")
  leave_for(tab, "Wait a day")
  tab.press("1")
  expect tab.texts(css(".lens h2")) == ["A patch against the board"]
  expect gauges(tab) == [850, 194, 892]
}

test "whichever cheeses are on show as days pass, each one's lens ends on the patch that it left" {
  set_time_limit(120s)
  seed = u32(each(0..4))

  // They fall due on different days, and one never does.
  deeds = [Deed.wait_a_day, :turn(:marigold, :flip), :wait_a_day, :turn(:indigo, :spin_left)]
    + Recipe.all.map(recipe => Deed.keep_turned(recipe, Int(recipe) != Int(seed)))
  tab = open_after(deeds)
  for key in ["left", "left", "up"] { tab.press_in(css(".easel"), key) }
  aim = cube.middle_of(:front).step(:west).step(:west).step(:north)
  var cellar = after(deeds)
  watched = cellar.cheeses.map(cheese => cheese.pose.own_spot(aim))
  for key in ["1", "2", "3", "4"] { tab.press(key) }

  for visit in 0..6 {
    (button, count) = [("Wait a day", 1), ("3 days", 3), ("A week", 7)][luck.draw(seed, visit) % 3]
    leave_for(tab, button)
    for _ in 0..count { cellar.apply(:wait_a_day) }
    berth = luck.draw(seed, -visit - 1) % 4
    tab.press("{berth + 1}")
    (cheese, spot) = (cellar.cheeses[berth], watched[berth])
    climate = cheese.rind.at(spot).climate
    expect gauges(tab) == [climate.moisture, climate.salt, climate.acidity]
    expect tab.texts(css(".lens h2")) == ["A patch {where_is(cheese.pose.side_of(spot.face))}"]
  }
}

// What can come between leaving Blanche, who is due a tip, and choosing her again.
type Meanwhile = pointing | arrow_key | unfolded_cube | wait_elsewhere | new_batch

test "after pointing, another window's wait or a new batch, the lens keeps its place in the picture" {
  set_time_limit(120s)
  meanwhile = Meanwhile.all[each(0..Meanwhile.all.size)]
  tab = open_after(due_a_tip(:blanche))
  tab.press("2")
  leave_for(if meanwhile == :wait_elsewhere { open_cellar() } else { tab }, "Wait a day")
  match meanwhile {
    :pointing => point_at(tab, 0.5, 0.2)
    :arrow_key => tab.press_in(css(".easel"), "up")
    :unfolded_cube => tab.hover(css(".net"))
    :wait_elsewhere => {}
    :new_batch => clear_the_shelf(tab)
  }

  place = tab.texts(css(".lens h2"))
  tab.press("1")
  expect tab.texts(css(".lens h2")) == place and place != ["A patch against the board"]
}
