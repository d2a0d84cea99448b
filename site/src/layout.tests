// Whether the page fits a screen, from a narrow phone's up: what's in sight, and what covers what.
import test_tabs { BoundingBox, becomes_true, css, role, wait }
import ./helpers {
  cut_open, day_shown, open_after, open_cellar, open_on_save, open_phone, shelf_names,
  stored_logbook, unread_notice,
}
import ./rules/cellar { Deed }
import ./rules/samples { days }

with test_tabs

fn is_within(inner: BoundingBox, outer: BoundingBox) -> Bool {
  outer.x <= inner.x
    and inner.x + inner.width <= outer.x + outer.width
    and outer.y <= inner.y
    and inner.y + inner.height <= outer.y + outer.height
}

test "on a narrow phone, the turns and Cut are all in sight, and a tap on Spin right spins her" {
  set_time_limit(120s)
  tab = open_phone(each(320, 340, 360), 740)
  stage = tab.bounding_box(css(".stage"))
  boxes = ["Spin left", "Tip", "Flip", "Spin right", "Cut"].map(name => tab.bounding_box(name))
  for at, box in boxes {
    expect is_within(box, stage) and not boxes[..at].any(other => other.overlaps(box))
  }

  tab.tap("Spin right")
  expect stored_logbook(tab).deeds == [Deed.turn(:blanche, :spin_right)]
  expect tab.count(role(:dialog)) == 0
}

// Every 4 pixels across the phones, and then more thinly, with both sides of the page's own steps.
fn widths() -> List<Int> {
  List.filled_by(29, at => 320 + 4 * at) + List.filled_by(24, at => 460 + 40 * at) + [991, 992]
}

test "from 320 pixels up, no control covers another, leaves the screen or spills its words" {
  set_time_limit(240s)
  (is_touch, is_cut) = (each(true, false), each(false, true))
  tab = if is_touch { open_phone(320, 740) } else { open_cellar() }
  if is_cut { cut_open(tab) } else { tab.press("b") }
  controls = css("button, .turner, input[type=range]")
  for width in widths() {
    tab.resize(width, 800)
    boxes = tab.bounding_boxes(controls)
    for at, box in boxes {
      expect box.x >= 0 and box.x + box.width <= F64(width)
      expect boxes[..at].filter(other => other.overlaps(box)) == []
    }

    expect not tab.overflows_horizontally(css("button:not(.berth)"))
  }
}

test "two taps on the same spot of a phone pass two weeks" {
  set_time_limit(120s)
  tab = open_phone(412, 800, deeds: days(7))
  week = tab.bounding_box("A week")
  for _ in 0..2 {
    tab.finger_down(css("body"), week.x + week.width / 2, week.y + week.height / 2)
    tab.finger_up()
    wait(500ms)
  }

  expect day_shown(tab) == "Day 21 of 42"
}

test "at any one width, the waits stay put from day 0 to day 42" {
  set_time_limit(240s)
  tab = if each(true, false) { open_phone(320, 740) } else { open_cellar() }
  every_width = List.filled_by(111, at => 320 + at) + widths().filter(width => width > 430)
  var on_day_0 = Map<Int, List<BoundingBox>>(), day = 0
  for next in [0, 9, 10, 41, 42] {
    for _ in day..next { tab.press("d") }
    day = next
    expect becomes_true(5s, () => day_shown(tab) == "Day {day} of 42")
    for width in every_width {
      tab.resize(width, 800)
      waits = tab.bounding_boxes(css(".calendar button"))
      expect waits.size == 3 and waits == on_day_0.get_or_insert(width, waits)
    }
  }
}

test "the page fits a phone, before and after a cut" {
  tab = open_cellar()
  tab.resize(360, 740)
  tab.click("Brush")
  expect not tab.overflows_horizontally(css("html"))
  cut_open(tab)
  expect not tab.overflows_horizontally(css("html"))
}

test "all six faces show on a short laptop screen" {
  tab = open_cellar()
  tab.resize(1366, 680)
  net = tab.bounding_box(css(".net"))
  expect net.y + net.height < 660
}

test "the longest note is the chosen cheese's, and leaves all six faces on a short laptop screen" {
  set_time_limit(120s)
  five_days = days(5) + [Deed.turn(:marigold, :tip)]
  deeds = [Deed.move(:blanche, :damp_box)] + five_days + five_days + days(2)
  tab = open_after(deeds)
  tab.resize(1366, 680)
  tab.click("Marigold")
  expect tab.texts(css(".advice")) == [
    "Her orange smear is getting dry. Wash her with brine to keep it going. Or try the damp box. You'll have to make room.",
  ]
  net = tab.bounding_box(css(".net"))
  expect net.y + net.height < 660
}

test "the notice is in sight and covers nothing, on a phone or a laptop" {
  set_time_limit(120s)
  (width, height) = each((320, 568), (360, 740), (740, 360), (1366, 680))
  tab = open_on_save("?")
  tab.resize(width, height)
  box = tab.bounding_box(role(:alert))
  expect box.y >= 0 and box.y + box.height <= F64(height)
  expect not tab.overflows_horizontally(css("html"))
  expect tab.bounding_boxes(css("main, h1, button")).all(other => not other.overlaps(box))
  for button in ["Indigo", "Tip", "Salt", "Salt all over"] { tab.tap(button) }
  expect stored_logbook(tab).deeds.size == 2 and tab.is_visible(unread_notice)

  // The shortcuts go on working once the button that had the focus has gone.
  tab.press_in("Dismiss", "enter")
  tab.press("f")
  expect stored_logbook(tab).deeds.size == 3 and not tab.is_visible(unread_notice)
}

test "a finger can move her, and neither the buttons nor the message cover what she's tended by" {
  set_time_limit(120s)
  (width, height) = each((320, 568), (360, 740), (740, 360), (1024, 768), (1280, 800))
  tab = open_after([:move(:marigold, :damp_box)])
  tab.resize(width, height)
  tab.tap("Drying room")
  for _ in 0..3 { tab.tap("Damp box") }
  expect shelf_names(tab)[0] == "Blanche, in the drying room"
  expect not tab.overflows_horizontally(css("html"))

  mover = tab.bounding_box(css(".mover"))
  others = tab.bounding_boxes(css(".controls, .cut, .toolbar, hgroup p"))
  expect others.all(other => not other.overlaps(mover))
  toast = tab.bounding_box(css(".toasts"))
  expect toast.y >= 0 and toast.x >= 0 and toast.x + toast.width <= F64(width)
  expect not toast.overlaps(mover) and not toast.overlaps(tab.bounding_box(css(".toolbar")))
}

test "a finger can work the switch, which covers nothing else" {
  set_time_limit(120s)
  (width, height) = each((320, 568), (360, 740), (740, 360), (1024, 768), (1280, 800))
  tab = open_after([])
  tab.resize(width, height)
  tab.tap(css(".turner"))
  expect tab.is_checked("Keep her turned")
    and stored_logbook(tab).deeds == [Deed.keep_turned(:blanche, true)]
  expect not tab.overflows_horizontally(css("html"))

  turner = tab.bounding_box(css(".turner"))
  others = tab.bounding_boxes(css(".controls, .cut, .mover, .toolbar, hgroup"))
  expect turner.height >= 32 and others.all(other => not other.overlaps(turner))
}
