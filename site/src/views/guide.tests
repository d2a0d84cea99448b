import test_tabs { css, role }
import ../helpers { day_shown, open_cellar }

with test_tabs

test "the guide gives each kind's limits, and keeps the keys to itself" {
  tab = open_cellar()
  tab.click("Field guide")
  expect tab.count(css(".species li")) == 6
  expect tab.texts(css(".species small"))[1] == "Moisture 30–74%, salt 6–48%, acidity 0–64%"
  tab.press("d")
  tab.press("escape")
  expect tab.count(role(:dialog)) == 0 and day_shown(tab) == "Day 0 of 42"
}
