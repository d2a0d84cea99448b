import test_tabs { css }
import ./helpers { clear_the_shelf, gauges, leave_for, open_after, open_cellar, point_at }
import ./rules/cellar { Deed }
import ./rules/luck
import ./rules/samples { after, due_a_tip }
import ./views/lens { where_is }

with test_tabs

test "the lens says which side the pointer is on" {
  tab = open_cellar()
  point_at(tab, 0.5, 0.2)
  expect tab.texts(css(".lens h2")) == ["A patch on top"]
  point_at(tab, 0.75, 0.5)
  expect tab.texts(css(".lens h2")) == ["A patch on the right"]
}

test "the lens goes round with its patch when the cellar tips her, and reads what was forecast" {
  set_time_limit(120s)
  (steps_down, side) = each((0, "against the board"), (12, "on the back"))
  deeds = due_a_tip(:blanche)
  tab = open_after(deeds)
  for _ in 0..2 { tab.press_in(css(".easel"), "left") }
  for _ in 0..steps_down { tab.press_in(css(".easel"), "down") }
  words = tab.texts(css(".forecast"))[0]

  // Without her switch, she'd spend the day as she lies.
  tab.press("k")
  expect tab.texts(css(".forecast"))[0] != words
  tab.press("k")
  leave_for(tab, "Wait a day")
  expect tab.texts(css(".lens h2")) == ["A patch {side}"]
  expect words.starts_with("Tomorrow: {tab.texts(css(".gauge b"))[0]} on the open shelf")
}

test "the lens stays put when the cellar tips another cheese" {
  deeds = due_a_tip(:indigo)
  tab = open_after(deeds)
  leave_for(tab, "Wait a day")
  expect tab.texts(css(".lens h2")) == ["A patch on the front"]
}

test "the lens keeps its patch when the cellar tips her while another cheese is on show" {
  set_time_limit(120s)
  tab = open_after(due_a_tip(:blanche))
  expect tab.texts(css(".forecast"))
    == ["Tomorrow: 85.0% on the open shelf, 85.0% in the drying room, 85.0% in the damp box."]
  tab.press("2")
  leave_for(tab, "Wait a day")
  tab.press("1")
  expect tab.texts(css(".lens h2")) == ["A patch against the board"]
  expect gauges(tab) == [850, 194, 892]
}

test "whichever cheeses are on show as days pass, each one's lens ends on the patch that it left" {
  set_time_limit(120s)
  seed = u32(each(0..4))

  // They fall due on different days, and one never does.
  deeds = [Deed.wait_a_day, :turn(:marigold, :flip), :wait_a_day, :turn(:indigo, :spin_left)]
    + Recipe.all.map(recipe => Deed.keep_turned(recipe, Int(recipe) != Int(seed)))
  tab = open_after(deeds)
  for key in ["left", "left", "up"] { tab.press_in(css(".easel"), key) }
  start = cube.middle_of(:front).step(:west).step(:west).step(:north)
  var cellar = after(deeds)
  watched = cellar.cheeses.map(cheese => cheese.pose.own_spot(start))
  for key in ["1", "2", "3", "4"] { tab.press(key) }

  for visit in 0..6 {
    (button, count) = [("Wait a day", 1), ("3 days", 3), ("A week", 7)][luck.draw(seed, visit) % 3]
    leave_for(tab, button)
    for _ in 0..count { cellar.apply(:wait_a_day) }
    berth = luck.draw(seed, -visit - 1) % 4
    tab.press("{berth + 1}")
    (cheese, own) = (cellar.cheeses[berth], watched[berth])
    climate = cheese.rind.at(own).climate
    expect gauges(tab) == [climate.moisture, climate.salt, climate.acidity]
    expect tab.texts(css(".lens h2")) == ["A patch {where_is(cheese.pose.side_of(own.face))}"]
  }
}

// What can come between leaving Blanche, who is due a tip, and choosing her again.
type Meanwhile = pointing | arrow_key | unfolded_cube | wait_elsewhere | new_batch

test "after pointing, another window's wait or a new batch, the lens keeps its place in the picture" {
  set_time_limit(120s)
  meanwhile = Meanwhile.all[each(0..Meanwhile.all.size)]
  tab = open_after(due_a_tip(:blanche))
  tab.press("2")
  leave_for(if meanwhile == :wait_elsewhere { open_cellar() } else { tab }, "Wait a day")
  match meanwhile {
    :pointing => point_at(tab, 0.5, 0.2)
    :arrow_key => tab.press_in(css(".easel"), "up")
    :unfolded_cube => tab.hover(css(".net"))
    :wait_elsewhere => {}
    :new_batch => clear_the_shelf(tab)
  }

  place = tab.texts(css(".lens h2"))
  tab.press("1")
  expect tab.texts(css(".lens h2")) == place and place != ["A patch against the board"]
}
