import test_tabs { BrowserTab, TestColor, css, wait }
import ./helpers {
  colors_near, cut_open, drag, gauges, leave_for, open_cellar, point_at, stored_logbook,
}

with test_tabs

test "a cheese can be tended from the keyboard alone" {
  tab = open_cellar()
  tab.press("3")
  tab.press("s")
  expect tab.texts(css(".berth[aria-pressed=true], .tools [aria-pressed=true]"))
    == ["Indigo", "Salt"]

  for _ in 0..8 { tab.press_in(css(".easel"), "up") }
  expect tab.texts(css(".lens h2")) == ["A patch on top"]
  before = gauges(tab)
  tab.press("enter")
  expect gauges(tab)[1] == before[1] + 80
}

test "the keyboard can look under a cheese, but can't salt it there" {
  tab = open_cellar()
  tab.press("s")
  for _ in 0..8 { tab.press_in(css(".easel"), "down") }
  expect tab.texts(css(".lens h2")) == ["A patch against the board"]
  before = gauges(tab)
  tab.press("enter")
  tab.press("a")
  expect gauges(tab) == before
}

test "a key that's held down acts once" {
  tab = open_cellar()
  tab.press("s")
  before = gauges(tab)
  tab.key_down("a")
  tab.key_repeat("a")
  tab.key_up("a")
  expect gauges(tab)[1] == before[1] + 200
}

test "Enter dabs once, however long it's held" {
  tab = open_cellar()
  tab.press("s")
  tab.focus(css(".easel"))
  before = gauges(tab)
  tab.key_down("enter")
  for _ in 0..12 { tab.key_repeat("enter") }
  tab.key_up("enter")
  expect gauges(tab)[1] == before[1] + 80
}

test "no key does more than one deed while it's held" {
  set_time_limit(120s)
  tab = open_cellar()
  for key in commands.map(command => "{command.keys}") + ["enter", "space"] {
    tab.press("s")
    tab.focus(css(".easel"))
    tab.key_down(key)
    wait(100ms)
    once = stored_logbook(tab).deeds
    for _ in 0..3 { tab.key_repeat(key) }
    tab.key_up(key)
    wait(100ms)
    expect (key, stored_logbook(tab).deeds.size) == (key, once.size)
  }

  // Those are all over, the rinse, four turns, the switch, two moves off the open shelf, the wait
  // and two dabs.
  expect stored_logbook(tab).deeds.size == 12
}

test "the arrow keys find the slice again after the knife has moved" {
  tab = open_cellar()
  cut_open(tab)
  tab.type("Where to slice", "95")
  expect tab.texts(css(".reading")) == ["Point at the slice to read its rings."]
  tab.press_in(css(".easel"), "down")
  expect tab.texts(css(".reading")) == ["This is chalk that ripening never reached."]
}

test "the arrow keys stop in each day's ring" {
  set_time_limit(120s)
  tab = open_cellar()
  leave_for(tab, "A week")
  cut_open(tab)

  // This is in the chalk, just above the thin rings that ripened against the board.
  point_at(tab, 0.5, 0.62)
  var days = List<Text>()
  for _ in 0..20 {
    day = tab.texts(css(".reading b")).join("")
    if not days.has(day) { days.push(day) }
    tab.press_in(css(".easel"), "down")
  }

  expect days == [""] + List.filled_by(7, day => "Day {6 - day}.")
}

fn picture(tab: BrowserTab) -> List<TestColor> {
  colors_near(tab, "#portrait", 0.5, 0.4, spacing: 0.22)
}

test "the spin keys reach the furthest view that a drag does, on each side, and change nothing" {
  set_time_limit(120s)
  (key, from, to) = each(("q", 0.8, 0.2), ("e", 0.2, 0.8))
  tab = open_cellar()
  cut_open(tab)
  drag(tab, (from, 0.4), (to, 0.4))
  furthest = picture(tab)
  drag(tab, (to, 0.4), (from, 0.4))
  expect picture(tab) != furthest
  for _ in 0..8 { tab.press(key) }
  expect picture(tab) == furthest and stored_logbook(tab).deeds == [:cut(:blanche)]
}
