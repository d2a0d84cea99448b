import test_tabs { BrowserTab, css, open_tab, wait }
import ./helpers {
  clear_the_shelf, cut_open, day_shown, gauges, is_orange, leave_for, open_after, open_cellar,
  point_at,
}
import ./rules/samples { days }

with test_tabs

test "the README's cheese goes from curd to slice as shown, on one fresh batch after another" {
  set_time_limit(120s)
  tab = open_cellar()
  for _ in 0..4 {
    point_at(tab, 0.4, 0.42)
    expect tab.texts(css(".stage h2")) == ["Blanche"] and gauges(tab)[2] == 900
    expect tab.texts(css(".outlook"))
      == ["likes it here", "too sour", "too sour", "too sour", "too sour", "too sour"]
    leave_for(tab, "3 days")
    for button in ["Tip", "Wash", "Wash all over"] { tab.click(button) }
    leave_for(tab, "A week")
    expect tab.has_text(
      css(".advice"),
      "One face has lain damp and airless on the board for 7 days.",
    )

    cut_open(tab)
    expect tab.has_text(css(".facts"), "Cut after 10 days")
    expect tab.has_text(css(".notes"), "lopsided, since one face lay on the board for 7 of its 10")
    expect tab.texts(css(".diary li"))
      .any(line => line.starts_with("Day 3 ") and line.ends_with("Turned. Washed."))

    point_at(tab, 0.5, russet_line(tab))
    reading = tab.texts(css(".reading"))[0]
    expect reading.starts_with("Day 3.") and reading.ends_with("Washed.")
    clear_the_shelf(tab)
    wait(100ms)
  }
}

// How far down the picture the middle of the slice's upper wash line is. It's two pixels thick.
fn russet_line(tab: BrowserTab) -> F64 {
  wait(1s)
  size = tab.bounding_box(css("#portrait")).width
  russet = List
    .filled_by(60, step => 0.21 + F64(step) * 0.0005)
    .filter(y => is_orange(tab.color_at(css("#portrait"), 0.5 * size, y * size)))
  russet[russet.size / 2]
}

test "each button leaves the cellar for as long as it says" {
  set_time_limit(120s)
  tab = open_cellar()
  expect day_shown(tab) == "Day 0 of 42"
  leave_for(tab, "Wait a day")
  expect day_shown(tab) == "Day 1 of 42"
  leave_for(tab, "3 days")
  expect day_shown(tab) == "Day 4 of 42"
  leave_for(tab, "A week")
  expect day_shown(tab) == "Day 11 of 42"
}

test "a cheese from the shelf comes down to the bench" {
  tab = open_cellar()
  tab.click("Indigo")
  expect tab.texts(css(".stage h2")) == ["Indigo"]
  expect tab.texts(css(".berth[aria-pressed=true]")) == ["Indigo"]
}

test "a press during the time-lapse waits its turn" {
  set_time_limit(120s)
  tab = open_tab("/")
  tab.set_frame_rate(4)
  tab.click("Wait a day")
  tab.click("Wait a day")
  expect day_shown(tab) == "Day 1 of 42"
  wait(2s)
  expect day_shown(tab) == "Day 2 of 42"
}

test "the note asks for a turn, and stops asking once it's done" {
  set_time_limit(120s)
  tab = open_cellar()
  expect tab.has_text(css(".advice"), "Wait a few days")
  leave_for(tab, "A week")
  expect tab.has_text(css(".advice"), "on the board for 7 days")
  tab.click("Tip")
  expect not tab.has_text(css(".advice"), "on the board")
}

test "the notes tell of yeast on day 3, of mites on day 26, and of ripeness on day 32" {
  set_time_limit(120s)
  tab = open_after([])
  leave_for(tab, "3 days")
  expect tab.texts(css(".advice")) == [
    "Yeast comes first and eats the acid. Once the rind is sweet, molds and smears can move in.",
  ]

  for button in ["A week", "A week", "A week", "Wait a day", "Wait a day"] {
    leave_for(tab, button)
  }

  for button in ["Foundling", "Tip"] { tab.click(button) }
  expect day_shown(tab) == "Day 26 of 42"
  expect tab.texts(css(".advice")) == [
    "Mites are grazing on her molds. Wash them off, or lend some to another cheese by the brush.",
  ]

  for _ in 0..2 { leave_for(tab, "3 days") }
  for button in ["Blanche", "Tip"] { tab.click(button) }
  expect day_shown(tab) == "Day 32 of 42"
  expect tab.texts(css(".advice"))
    == ["She's ripe enough to cut, whenever you want to see what your care has done inside."]
}

test "the days run out after six weeks, and the cheeses can still be cut" {
  set_time_limit(120s)
  tab = open_after(days(40))
  leave_for(tab, "A week")
  expect day_shown(tab) == "Day 42 of 42" and tab.is_disabled("Wait a day")
  expect tab.has_text(css(".advice"), "Six weeks are up")
  cut_open(tab)
  expect tab.count(css(".bands span")) == 42
}

test "nothing that a visitor does at random breaks the page" {
  set_time_limit(240s)
  open_cellar().run_random_steps(40)
}

test "a hidden window's wait pauses until it's shown, and a reload ends a wait where it is" {
  set_time_limit(120s)
  tab = open_tab("/")
  tab.set_frame_rate(4)
  tab.click("3 days")
  tab.hide()
  wait(1m)
  expect day_shown(tab) == "Day 1 of 42"
  tab.show()
  wait(3s)
  expect day_shown(tab) == "Day 3 of 42"

  tab.click("A week")
  tab.reload()
  wait(2s)
  expect day_shown(tab) == "Day 4 of 42"
}
