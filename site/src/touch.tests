// A finger on the cheese's picture, which can fill a small screen.
import test_tabs { BrowserTab, css, wait }
import ./helpers { open_phone, stored_logbook }
import ./rules/cellar { Deed }
import ./rules/samples { days, due_a_tip }

with test_tabs

fn cut_on_day_20() -> List<Deed> { days(20) + [Deed.cut(:blanche)] }

fn scrolled(tab: BrowserTab) -> F64 { -tab.bounding_box(css("body")).y }

// The points are in pixels from the screen's top left corner.
fn swipe(tab: BrowserTab, from: (F64, F64), to: (F64, F64)) {
  top = scrolled(tab)
  tab.finger_down(css("body"), from.0, top + from.1)
  if to != from { tab.finger_move(css("body"), to.0, top + to.1) }
  tab.finger_up()
  wait(100ms)
}

// Scrolls until the middle of the picture is in the middle of the screen.
fn center_picture(tab: BrowserTab, height: Int) {
  tab.hover(css(".berth[aria-pressed=true]"))
  box = tab.bounding_box(css(".easel"))
  tab.scroll_by(css(".berth[aria-pressed=true]"), 0, box.y + (box.height - F64(height)) / 2)
  wait(100ms)
}

fn is_in_sight(tab: BrowserTab, selector: Str, height: Int) -> Bool {
  box = tab.bounding_box(css(selector))
  box.y < F64(height) and box.y + box.height > 0
}

test "on a phone held sideways, swipes over the picture reach her card, and the shelf again" {
  set_time_limit(120s)
  (width, height, is_cut) =
    each((667, 375, true), (640, 360, true), (568, 320, true), (568, 320, false))
  tab = open_phone(width, height, deeds: if is_cut { cut_on_day_20() } else { [] })
  (x, high, low) = (F64(width) / 2, F64(height) * 0.25, F64(height) * 0.75)
  for (goal, from, to) in [("aside", low, high), (".shelf", high, low)] {
    center_picture(tab, height)
    for _ in 0..6 {
      if not is_in_sight(tab, goal, height) { swipe(tab, (x, from), (x, to)) }
    }

    expect is_in_sight(tab, goal, height)
  }
}

// All that the lens or the card says of the point that's being looked at.
fn reading(tab: BrowserTab) -> List<Text> { tab.texts(css(".lens h2, .gauge, .reading")) }

type Grip = looking | salting | slicing

test "on any screen, a swipe up or down that isn't a stroke scrolls, and does nothing else" {
  set_time_limit(180s)
  (width, height) = each((320, 480), (480, 320), (568, 320), (667, 375), (844, 390))
  grip = Grip.all[each(0..3)]
  deeds = if grip == :slicing { cut_on_day_20() } else { [] }
  tab = open_phone(width, height, deeds: deeds)
  if grip == :salting { tab.press("s") }
  (before, y) = (reading(tab), F64(height) / 2)
  sides: List<F64> = [30, F64(width) - 30]
  for x in if grip == :salting { sides } else { sides + [F64(width) * 0.4] } {
    for distance in [-60.0, 60.0] {
      center_picture(tab, height)
      top = scrolled(tab)
      swipe(tab, (x, y), (x, y + distance))
      expect (top - scrolled(tab)) / distance > 0.5
      expect reading(tab) == before and stored_logbook(tab).deeds == deeds
    }
  }
}

test "a finger rubs her in any direction, and the page stays still" {
  set_time_limit(120s)
  to = each((284.0, 240.0), (284.0, 80.0), (364.0, 160.0))
  tab = open_phone(568, 320)
  tab.press("s")
  center_picture(tab, 320)
  top = scrolled(tab)
  swipe(tab, (284, 160), to)
  deeds = stored_logbook(tab).deeds
  expect deeds.size >= 4 and deeds.all(deed => deed is :tend(:blanche, :salt, _))
  expect scrolled(tab) == top
}

test "a finger spins her by a drag to the side" {
  tab = open_phone(568, 320)
  center_picture(tab, 320)
  swipe(tab, (384, 160), (184, 170))
  expect stored_logbook(tab).deeds == [Deed.turn(:blanche, :spin_left)]
}

test "a tap reads a ring's day, which is still there after a swipe to her card" {
  set_time_limit(120s)
  (width, height) = each((667, 375), (640, 360), (568, 320))
  tab = open_phone(width, height, deeds: cut_on_day_20())
  center_picture(tab, height)
  (box, before) = (tab.bounding_box(css(".easel")), reading(tab))
  (ring, heart) = (box.x + box.width * 0.32, box.x + box.width * 0.5)
  y = F64(height) / 2
  swipe(tab, (ring, y), (ring, y))
  tapped = reading(tab)
  expect tapped != before and tapped[0].starts_with("Day ")
  swipe(tab, (heart, y), (heart, y - 100))
  expect reading(tab) == tapped
}

test "a swipe over another cheese's picture doesn't lose the patch that the lens was left on" {
  set_time_limit(120s)
  deeds = due_a_tip(:blanche)
  tab = open_phone(568, 320, deeds: deeds)
  tab.press("2")
  center_picture(tab, 320)
  swipe(tab, (284, 160), (284, 220))
  for key in ["d", "1"] { tab.press(key) }
  expect reading(tab)
    == ["A patch against the board", "Moisture 85.0%", "Salt 19.4%", "Acidity 89.2%"]
}
