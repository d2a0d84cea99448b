import test_tabs { BrowserTab, TestColor, css }
import ../helpers { colors_near, gauges, is_orange, leave_for, open_cellar }

with test_tabs

// The middles of the top, the front and the underside, as shares of the net's width and height.
const top = (0.375, 0.167)
const front = (0.375, 0.5)
const underside = (0.375, 0.833)

fn colors_on(tab: BrowserTab, face: (F64, F64)) -> List<TestColor> {
  colors_near(tab, "#net", face.0, face.1, spacing: 0.06)
}

fn has_smear(tab: BrowserTab, face: (F64, F64)) -> Bool {
  colors_on(tab, face).any(color => is_orange(color))
}

test "the net shows the bare underside, and follows it when the cheese is turned" {
  set_time_limit(120s)
  tab = open_cellar()
  tab.click("Marigold")
  expect tab.is_visible("Nothing shows on the rind.")
  leave_for(tab, "A week")
  leave_for(tab, "A week")
  expect has_smear(tab, top) and not has_smear(tab, underside)
  tab.click("Flip")
  expect has_smear(tab, underside) and not has_smear(tab, top)
  tab.click("Tip")
  expect has_smear(tab, top) and not has_smear(tab, front)
  expect tab.texts(css(".legend .kind")) == ["Orange smear", "Yeast"]
}

test "the underside reads as damp and airless, on the map and under the lens" {
  set_time_limit(120s)
  tab = open_cellar()
  leave_for(tab, "A week")
  tab.click("Show moisture")
  expect colors_on(tab, underside).all(color => color.r < 40)
  expect colors_on(tab, top).all(color => color.r > 50)

  box = tab.bounding_box(css(".net"))
  tab.point_at(css(".net"), underside.0 * box.width, underside.1 * box.height)
  expect tab.texts(css(".lens h2")) == ["A patch against the board"]
  expect gauges(tab)[0] >= 990 and tab.count(css(".outlook", text: "no air")) == 5
}

fn brightness(tab: BrowserTab, face: (F64, F64)) -> Int {
  colors_on(tab, face).sum(color => color.g) / 9
}

test "the salt map darkens where there's salt, and the acidity map pales where yeast has air" {
  set_time_limit(120s)
  tab = open_cellar()
  tab.click("Show salt")
  (top_before, under_before) = (brightness(tab, top), brightness(tab, underside))
  tab.click("Salt")
  tab.click("Salt all over")
  expect brightness(tab, top) < top_before - 30 and brightness(tab, underside) == under_before

  tab.click("Show acidity")
  expect brightness(tab, top) == brightness(tab, underside)
  leave_for(tab, "A week")
  expect brightness(tab, top) > brightness(tab, underside) + 60
}
