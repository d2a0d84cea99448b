import test_tabs { BrowserTab, css, wait }
import ../helpers { cut_open, leave_for, open_cellar, point_at }

with test_tabs

// The different things that the core sample says, as the pointer goes down from the slice's top.
fn readings(tab: BrowserTab) -> List<Text> {
  var seen = List<Text>()
  for step in 0..28 {
    point_at(tab, 0.5, 0.205 + F64(step) * 0.001)
    reading = tab.texts(css(".reading"))[0]
    if not seen.has(reading) { seen.push(reading) }
  }

  seen
}

test "the slice and the diary tell what was done on each day" {
  set_time_limit(120s)
  tab = open_cellar()
  tab.click("Flip")
  leave_for(tab, "Wait a day")
  tab.click("Flip")
  tab.click("Wash")
  tab.click("Wash all over")
  leave_for(tab, "3 days")
  cut_open(tab)

  expect tab.texts(css(".diary li")) == ["Day 0 Turned.", "Day 1 Yeast appeared. Turned. Washed."]
  expect tab.texts(css(".tasting h2")) == ["A young, wrinkled rind"]
  expect tab.texts(css(".facts")) == ["Cut after 4 days, 4% ripe"]
  expect readings(tab).filter(reading => reading.starts_with("Day")) == [
    "Day 0. Ripened against the board.",
    "Day 1. Ripened under a bare rind. Washed.",
    "Day 2. Ripened under a bare rind.",
    "Day 3. Ripened under yeast.",
  ]
  expect tab.count(css(".bands span")) == 4 and tab.count(css(".bands .washed")) == 1
}

test "a fresh curd has nothing to tell, and its picture can be saved" {
  tab = open_cellar()
  cut_open(tab)
  expect tab.texts(css(".facts")) == ["Cut after 0 days, 0% ripe"]
  expect tab.is_visible("This is chalk that ripening never reached.")
  expect tab.is_visible("Nothing had time to leave a mark.")
  tab.click("Save the picture")
  wait(1s)
  expect tab.downloads().map(file => file.name) == ["blanche.png"]
}
