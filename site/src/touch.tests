// A finger on the cheese's picture, which can fill a small screen.
import test_tabs { BrowserTab, css, wait }
import ./helpers { open_phone, stored_logbook }
import ./rules/cellar { Deed }

with test_tabs

fn cut_on_day_20() -> List<Deed> { List.filled(20, Deed.wait_a_day) + [Deed.cut(:blanche)] }

fn scrolled(tab: BrowserTab) -> F64 { -tab.bounding_box(css("body")).y }

// The points are in pixels from the screen's top left corner.
fn swipe(tab: BrowserTab, from: (F64, F64), to: (F64, F64)) {
  top = scrolled(tab)
  tab.finger_down(css("body"), from.0, top + from.1)
  if to != from { tab.finger_move(css("body"), to.0, top + to.1) }
  tab.finger_up()
  wait(100ms)
}

// Scrolls until the middle of the picture is in the middle of the screen.
fn center_picture(tab: BrowserTab, height: Int) {
  tab.hover(css(".berth[aria-pressed=true]"))
  box = tab.bounding_box(css(".easel"))
  tab.scroll_by(css(".berth[aria-pressed=true]"), 0, box.y + (box.height - F64(height)) / 2)
  wait(100ms)
}

fn is_in_sight(tab: BrowserTab, selector: Str, height: Int) -> Bool {
  box = tab.bounding_box(css(selector))
  box.y < F64(height) and box.y + box.height > 0
}

test "on a phone held sideways, swipes over the picture reach her card, and the shelf again" {
  set_time_limit(120s)
  (width, height, is_cut) =
    each((667, 375, true), (640, 360, true), (568, 320, true), (568, 320, false))
  tab = open_phone(width, height, deeds: if is_cut { cut_on_day_20() } else { [] })
  (x, high, low) = (F64(width) / 2, F64(height) * 0.25, F64(height) * 0.75)
  for (goal, from, to) in [("aside", low, high), (".shelf", high, low)] {
    center_picture(tab, height)
    for _ in 0..6 {
      if not is_in_sight(tab, goal, height) { swipe(tab, (x, from), (x, to)) }
    }

    expect is_in_sight(tab, goal, height)
  }
}
