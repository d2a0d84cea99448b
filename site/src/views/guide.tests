import test_tabs { css, role }
import ../helpers { day_shown, open_cellar }

with test_tabs

test "the guide gives each kind's limits, and keeps the keys to itself" {
  tab = open_cellar()
  tab.click("Field guide")
  expect tab.count(css(".species li")) == 6
  expect tab.texts(css(".species small"))[1] == "Moisture 30–74%, salt 6–48%, acidity 0–64%"
  tab.press("d")
  tab.press("escape")
  expect tab.count(role(:dialog)) == 0 and day_shown(tab) == "Day 0 of 42"
}

test "the guide explains each place, and gives its key" {
  tab = open_cellar()
  tab.click("Field guide")
  expect tab.texts(css(".places h4")) == ["Open shelf", "Drying room", "Damp box"]
  words = tab.texts(css(".places p"))
  expect words[0].starts_with("It holds all four. Each half day, a patch goes a twentieth")
  expect words[1].starts_with("It holds two. A patch rests 10 points drier, and goes a fifth")
  expect words[2].starts_with("It holds one. A patch rests 25 points wetter, and goes a twentieth")
  expect tab.has_text(css(".shortcuts"), "To the drying room")
}

test "the guide explains the switch, and gives its key" {
  tab = open_cellar()
  tab.click("Field guide")
  expect tab.has_text(css(".turning"), "has lain there for each of the last three days")
  expect tab.has_text(css(".shortcuts"), "Keep her turned")
}

test "the guide says what turning costs, and doesn't promise that it's best" {
  tab = open_cellar()
  tab.click("Field guide")
  expect not tab.has_text(css(".guide"), "does best")
  for words in [
    "gives the underside air, but each face comes off the board wet",
    "An orange smear likes that",
    "white fuzz and blue mold can lose by it on the open shelf",
    "do better turned in the drying room",
  ] {
    expect tab.has_text(css(".turning"), words)
  }
}
