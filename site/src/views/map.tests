import test_tabs { BrowserTab, TestColor, css }
import ../helpers { colors_near, cut_open, gauges, is_orange, leave_for, open_after, open_cellar }
import ../rules/samples { days }

with test_tabs

// The middles of five faces, as shares of the net's width and height.
const top = (0.375, 0.167)
const front = (0.375, 0.5)
const leftmost = (0.125, 0.5)
const rightmost = (0.875, 0.5)
const underside = (0.375, 0.833)

fn colors_on(tab: BrowserTab, face: (F64, F64)) -> List<TestColor> {
  colors_near(tab, "#net", face.0, face.1, spacing: 0.06)
}

fn point_on(tab: BrowserTab, face: (F64, F64)) {
  box = tab.bounding_box(css(".net"))
  tab.point_at(css(".net"), face.0 * box.width, face.1 * box.height)
}

fn has_smear(tab: BrowserTab, face: (F64, F64)) -> Bool {
  colors_on(tab, face).any(color => is_orange(color))
}

test "the net shows the bare underside, and follows it when the cheese is turned" {
  set_time_limit(120s)
  tab = open_cellar()
  tab.click("Marigold")
  expect tab.is_visible("Nothing shows on the rind.")
  leave_for(tab, "A week")
  leave_for(tab, "A week")
  expect has_smear(tab, top) and not has_smear(tab, underside)
  tab.click("Flip")
  expect has_smear(tab, underside) and not has_smear(tab, top)
  tab.click("Tip")
  expect has_smear(tab, top) and not has_smear(tab, front)
  expect tab.texts(css(".legend .kind")) == ["Orange smear", "Yeast"]
}

test "the underside reads as damp and airless, on the map and under the lens" {
  set_time_limit(120s)
  tab = open_cellar()
  leave_for(tab, "A week")
  tab.click("Show moisture")
  expect colors_on(tab, underside).all(color => color.r < 40)
  expect colors_on(tab, top).all(color => color.r > 50)

  point_on(tab, underside)
  expect tab.texts(css(".lens h2")) == ["A patch against the board"]
  expect gauges(tab)[0] >= 990 and tab.count(css(".outlook", text: "no air")) == 5
}

test "the ends of the net are the left and the back of a cheese that has been spun" {
  set_time_limit(120s)
  tab = open_after(days(14))
  for button in ["Indigo", "Spin left"] { tab.click(button) }
  point_on(tab, leftmost)
  expect tab.texts(css(".lens h2")) == ["A patch on the left"] and gauges(tab) == [563, 447, 259]
  point_on(tab, rightmost)
  expect tab.texts(css(".lens h2")) == ["A patch on the back"] and gauges(tab) == [674, 454, 231]
}

fn brightness(tab: BrowserTab, face: (F64, F64)) -> Int {
  colors_on(tab, face).sum(color => color.g) / 9
}

test "the salt map darkens where there's salt, and the acidity map pales where yeast has air" {
  set_time_limit(120s)
  tab = open_cellar()
  tab.click("Show salt")
  (top_before, under_before) = (brightness(tab, top), brightness(tab, underside))
  tab.click("Salt")
  tab.click("Salt all over")
  expect brightness(tab, top) < top_before - 30 and brightness(tab, underside) == under_before

  tab.click("Show acidity")
  expect brightness(tab, top) == brightness(tab, underside)
  leave_for(tab, "A week")
  expect brightness(tab, top) > brightness(tab, underside) + 60
}

// The top of the cheese on the bench, behind where the knife goes.
fn rind_colors(tab: BrowserTab) -> List<TestColor> {
  colors_near(tab, "#portrait", 0.5, 0.165, spacing: 0.01)
}

// The lamp is warm, so it has about as much green as blue. A smear has far less blue.
fn is_pink(color: TestColor) -> Bool { color.r > color.g + 25 and color.b > color.g - 10 }

fn is_white(color: TestColor) -> Bool { color.r > 220 and color.g > 215 and color.b > 195 }

test "each map names the ends of its scale, and a cut cheese shows her rind in place of the map" {
  set_time_limit(120s)
  tab = open_after(days(21))
  for (map, ends) in [("moisture", "dry wet"), ("acidity", "sweet sour"), ("salt", "bland salty")] {
    tab.click("Show {map}")
    expect tab.texts(css(".scale")) == [ends]
  }

  expect rind_colors(tab).all(color => is_pink(color))
  cut_open(tab)
  expect rind_colors(tab).all(color => is_white(color))

  tab.click("Marigold")
  expect tab.texts(css(".segmented [aria-pressed=true], .scale")) == ["Salt", "bland salty"]
  expect rind_colors(tab).all(color => is_pink(color))
}
