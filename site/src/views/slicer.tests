import test_tabs { css, role }
import ../helpers { colors_near, cut_open, day_shown, is_orange, leave_for, open_cellar, point_at }

with test_tabs

test "a cheese is cut only once the visitor agrees" {
  tab = open_cellar()
  tab.click("Cut")
  tab.click("Not yet")
  expect tab.texts(css(".tag"))[0] == "Blanche" and tab.is_visible("Flip")
  cut_open(tab)
  expect tab.texts(css(".tag")) == ["Blanche, cut", "Marigold", "Indigo", "Foundling"]
  expect not tab.is_visible("Flip")
    and not tab.is_visible("Brush")
    and not tab.is_visible(role(:button, "Cut"))
}

test "the heart is chalk, and a slice nearer the rind is ripe" {
  set_time_limit(120s)
  tab = open_cellar()
  tab.click("Marigold")
  for _ in 0..3 { leave_for(tab, "A week") }
  cut_open(tab)
  expect colors_near(tab, "#portrait", 0.5, 0.43).all(color => color.b > 190)
  tab.type("Where to slice", "80")
  expect colors_near(tab, "#portrait", 0.48, 0.5, spacing: 0.08).count(color => is_orange(color))
    >= 3
}

test "time stops once every cheese is cut" {
  tab = open_cellar()
  for name in ["Blanche", "Marigold", "Indigo", "Foundling"] {
    expect tab.is_enabled("Wait a day")
    tab.click(name)
    cut_open(tab)
  }

  expect tab.is_disabled("Wait a day") and day_shown(tab) == "Day 0 of 42"
}

test "the knife stops in each day's layer under the front" {
  set_time_limit(120s)
  tab = open_cellar()
  leave_for(tab, "A week")
  cut_open(tab)
  tab.press_in("Where to slice", "end")
  point_at(tab, 0.45, 0.52)
  var days = List<Text>()
  for _ in 0..44 {
    day = tab.texts(css(".reading b")).join("")
    if not days.has(day) { days.push(day) }
    tab.press_in("Where to slice", "left")
  }

  expect days == List.filled_by(7, day => "Day {day}.") + [""]
  expect tab.value("Where to slice") == "88"
}
