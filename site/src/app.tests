import test_tabs { css, open_tab, wait }
import ./rules/cellar { Deed, Logbook }
import ./helpers { cut_open, day_shown, leave_for, open_after, open_cellar }
import ./rules/samples { days }

with test_tabs

test "each button leaves the cellar for as long as it says" {
  set_time_limit(120s)
  tab = open_cellar()
  expect day_shown(tab) == "Day 0 of 42"
  leave_for(tab, "Wait a day")
  expect day_shown(tab) == "Day 1 of 42"
  leave_for(tab, "3 days")
  expect day_shown(tab) == "Day 4 of 42"
  leave_for(tab, "A week")
  expect day_shown(tab) == "Day 11 of 42"
}

test "a cheese from the shelf comes down to the bench" {
  tab = open_cellar()
  tab.click("Indigo")
  expect tab.texts(css(".stage h2")) == ["Indigo"]
  expect tab.texts(css(".berth[aria-pressed=true]")) == ["Indigo"]
}

test "a press during the time-lapse waits its turn" {
  set_time_limit(120s)
  tab = open_tab("/")
  tab.set_frame_rate(4)
  tab.click("Wait a day")
  tab.click("Wait a day")
  expect day_shown(tab) == "Day 1 of 42"
  wait(2s)
  expect day_shown(tab) == "Day 2 of 42"
}

test "the note asks for a turn, and stops asking once it's done" {
  set_time_limit(120s)
  tab = open_cellar()
  expect tab.has_text(css(".advice"), "Wait a few days")
  leave_for(tab, "A week")
  expect tab.has_text(css(".advice"), "on the board for 7 days")
  tab.click("Tip")
  expect not tab.has_text(css(".advice"), "on the board")
}

test "the page fits a phone, before and after a cut" {
  tab = open_cellar()
  tab.resize(360, 740)
  tab.click("Brush")
  expect not tab.overflows_horizontally(css("html"))
  cut_open(tab)
  expect not tab.overflows_horizontally(css("html"))
}

test "all six faces show on a short laptop screen" {
  tab = open_cellar()
  tab.resize(1366, 680)
  net = tab.bounding_box(css(".net"))
  expect net.y + net.height < 660
}

test "the longest note is the chosen cheese's, and leaves all six faces on a short laptop screen" {
  set_time_limit(120s)
  five_days = days(5) + [Deed.turn(:marigold, :tip)]
  deeds = [Deed.move(:blanche, :damp_box)] + five_days + five_days + days(2)
  tab = open_after(deeds)
  tab.resize(1366, 680)
  tab.click("Marigold")
  expect tab.texts(css(".advice")) == [
    "Her orange smear is getting dry. Wash her with brine to keep it going. Or try the damp box. You'll have to make room.",
  ]
  net = tab.bounding_box(css(".net"))
  expect net.y + net.height < 660
}

test "the days run out after six weeks, and the cheeses can still be cut" {
  set_time_limit(120s)
  tab = open_after(days(40))
  leave_for(tab, "A week")
  expect day_shown(tab) == "Day 42 of 42" and tab.is_disabled("Wait a day")
  expect tab.has_text(css(".advice"), "Six weeks are up")
  cut_open(tab)
  expect tab.count(css(".bands span")) == 42
}

test "nothing that a visitor does at random breaks the page" {
  set_time_limit(240s)
  open_cellar().run_random_steps(40)
}

test "a hidden tab's wait pauses until it's shown, and a reload ends a wait where it is" {
  set_time_limit(120s)
  tab = open_tab("/")
  tab.set_frame_rate(4)
  tab.click("3 days")
  tab.hide()
  wait(1m)
  expect day_shown(tab) == "Day 1 of 42"
  tab.show()
  wait(3s)
  expect day_shown(tab) == "Day 3 of 42"

  tab.click("A week")
  tab.reload()
  wait(2s)
  expect day_shown(tab) == "Day 4 of 42"
}
