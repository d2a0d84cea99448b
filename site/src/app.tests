import test_tabs { css, open_tab, wait }
import ./helpers { day_shown, leave_for, open_cellar }

with test_tabs

test "each button leaves the cellar for as long as it says" {
  tab = open_cellar()
  expect day_shown(tab) == "Day 0 of 42"
  leave_for(tab, "Wait a day")
  expect day_shown(tab) == "Day 1 of 42"
  leave_for(tab, "3 days")
  expect day_shown(tab) == "Day 4 of 42"
  leave_for(tab, "A week")
  expect day_shown(tab) == "Day 11 of 42"
}

test "a cheese from the shelf comes down to the bench" {
  tab = open_cellar()
  tab.click("Indigo")
  expect tab.texts(css(".stage h2")) == ["Indigo"]
  expect tab.texts(css(".berth[aria-pressed=true]")) == ["Indigo"]
}

test "a press during the time-lapse waits its turn" {
  set_time_limit(120s)
  tab = open_tab("/")
  tab.set_frame_rate(4)
  tab.click("Wait a day")
  tab.click("Wait a day")
  expect day_shown(tab) == "Day 1 of 42"
  wait(2s)
  expect day_shown(tab) == "Day 2 of 42"
}

test "the note asks for a turn, and stops asking once it's done" {
  tab = open_cellar()
  expect tab.has_text(css(".advice"), "Wait a few days")
  leave_for(tab, "A week")
  expect tab.has_text(css(".advice"), "on the board for 7 days")
  tab.click("Tip")
  expect not tab.has_text(css(".advice"), "on the board")
}
