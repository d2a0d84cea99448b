import test_tabs { BrowserTab, css, role, wait }
import ../helpers {
  clear_the_shelf, cut_open, day_shown, gauges, leave_for, open_after, stored_logbook, switches,
}
import ../rules/cellar { Deed }
import ../rules/samples { days }

with test_tabs

const label = "Keep her turned"
const blanche_on = Deed.keep_turned(:blanche, true)

fn days_turned(tab: BrowserTab) -> List<Int> {
  lines = tab.texts(css(".diary li")).filter(line => line.contains("Turned."))
  lines.map(line => line.words().list()[1].to_int() else panic("{line} has no day"))
}

test "a switch outlasts a move and a reload, and is off in a new batch" {
  set_time_limit(120s)
  tab = open_after([])
  expect switches(tab) == [false, false, false, false]
  tab.click("Marigold")
  tab.click(label)
  tab.click("Damp box")
  tab.reload()
  expect switches(tab) == [false, true, false, false]
  clear_the_shelf(tab)
  wait(100ms)
  expect switches(tab) == [false, false, false, false]
}

test "the keys work the switch, in no time and without turning her, even while it has the focus" {
  set_time_limit(120s)
  tab = open_after(days(3))
  before = gauges(tab)
  tab.focus(label)
  for (key, is_on) in [("k", true), ("k", false), ("space", true), ("k", false)] {
    tab.press(key)
    expect tab.is_checked(label) == is_on
    expect stored_logbook(tab).deeds.last() == Deed.keep_turned(:blanche, is_on)
    expect gauges(tab) == before and day_shown(tab) == "Day 3 of 42"
  }
}

test "a week's tips are in her diary alone, and a cut cheese has no switch" {
  set_time_limit(120s)
  tab = open_after([])
  tab.click(label)
  leave_for(tab, "A week")
  for key in ["1", "2", "3", "4"] {
    tab.press(key)
    expect tab.count(role(:switch)) == 1
    cut_open(tab)
    expect days_turned(tab) == if key == "1" { [3, 6] } else { [] }
    expect tab.count(role(:switch)) == 0
    tab.press("k")
  }

  expect stored_logbook(tab).deeds.filter(deed => deed is :keep_turned(_, _)) == [blanche_on]
}

test "six weeks of turning show under the unfolded cube, and again after a reload" {
  set_time_limit(120s)
  tab = open_after([])
  for key in ["1", "y", "k", "3", "y", "k", "2", "x", "k"] { tab.press(key) }
  for _ in 0..6 { leave_for(tab, "A week") }
  for _ in 0..2 {
    for (key, share) in [
      ("2", "Orange smear 100%"), ("3", "Blue mold 95%"), ("1", "White fuzz 100%"),
    ] {
      tab.press(key)
      expect tab.texts(css(".legend > span"))[0] == share
    }

    tab.reload()
  }

  cut_open(tab)
  tab.reload()
  expect days_turned(tab) == [3, 6, 9, 12, 15, 18, 21, 24, 27, 30, 33, 36, 39]
}
