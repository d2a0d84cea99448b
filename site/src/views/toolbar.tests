import test_tabs { BrowserTab, css }
import ../helpers { colors_near, drag, is_blue, leave_for, open_cellar, point_at }

with test_tabs

fn passengers(tab: BrowserTab) -> List<Text> { tab.texts(css(".passengers .kind")) }

// The brush has been all over Indigo, and Blanche is on the bench.
fn with_blue_brush() -> BrowserTab {
  tab = open_cellar()
  leave_for(tab, "A week")
  leave_for(tab, "A week")
  tab.click("Indigo")
  tab.click("Brush")
  expect tab.is_visible("The brush is clean.")
  tab.click("Brush all over")
  expect passengers(tab) == ["Yeast", "Blue mold"]
  tab.click("Blanche")
  tab
}

fn blue_near(tab: BrowserTab, x: F64, y: F64) -> Int {
  colors_near(tab, "#portrait", x, y, spacing: 0.01).count(color => is_blue(color))
}

test "a stroke leaves blue mold along its whole length, and nowhere else, on a turned cheese" {
  set_time_limit(120s)
  tab = with_blue_brush()
  tab.click("Tip")
  tab.click("Spin left")
  expect blue_near(tab, 0.4, 0.45) == 0
  drag(tab, (0.22, 0.42), (0.75, 0.42))
  expect [0.25, 0.4, 0.7].all(x => blue_near(tab, x, 0.42) >= 3)
  expect blue_near(tab, 0.4, 0.62) == 0 and blue_near(tab, 0.5, 0.18) == 0
  expect passengers(tab).has("White fuzz")
}

test "a rinsed brush leaves no blue mold" {
  set_time_limit(120s)
  tab = with_blue_brush()
  tab.click("Rinse the brush")
  expect tab.is_visible("The brush is clean.")
  drag(tab, (0.22, 0.42), (0.75, 0.42))
  expect blue_near(tab, 0.4, 0.42) == 0 and not passengers(tab).has("Blue mold")
}

test "the brush touches nothing while it hovers, or in a drag that began beside the cheese" {
  set_time_limit(120s)
  tab = with_blue_brush()
  tab.click("Rinse the brush")
  point_at(tab, 0.4, 0.4)
  drag(tab, (0.05, 0.5), (0.5, 0.5))
  expect tab.is_visible("The brush is clean.")
}

test "a stroke that's interrupted ends there" {
  set_time_limit(120s)
  tab = with_blue_brush()
  tab.finger_down(css(".easel"), 200.0, 300.0)
  tab.cancel_touch()
  tab.click("Rinse the brush")
  point_at(tab, 0.4, 0.4)
  expect tab.is_visible("The brush is clean.")
  drag(tab, (0.4, 0.4), (0.45, 0.4))
  expect not passengers(tab).is_empty()
}

test "a second finger doesn't take over a drag" {
  set_time_limit(120s)
  tab = with_blue_brush()
  tab.click("Rinse the brush")
  tab.finger_down(css(".easel"), 20.0, 300.0)
  tab.finger_down(css(".easel"), 250.0, 300.0, finger: 2)
  tab.finger_move(css(".easel"), 300.0, 300.0, finger: 2)
  tab.finger_up(finger: 2)
  tab.finger_up()
  expect tab.is_visible("The brush is clean.")
}
