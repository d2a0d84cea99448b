// Where the controls are, at every width from a narrow phone's up.
import test_tabs { BoundingBox, becomes_true, css, role, wait }
import ./helpers { cut_open, day_shown, open_cellar, open_phone, stored_logbook }
import ./rules/cellar { Deed }
import ./rules/samples { days }

with test_tabs

fn is_within(inner: BoundingBox, outer: BoundingBox) -> Bool {
  outer.x <= inner.x
    and inner.x + inner.width <= outer.x + outer.width
    and outer.y <= inner.y
    and inner.y + inner.height <= outer.y + outer.height
}

test "on a narrow phone, the turns and Cut are all in sight, and a tap on Spin right spins her" {
  set_time_limit(120s)
  tab = open_phone(each(320, 340, 360), 740)
  stage = tab.bounding_box(css(".stage"))
  boxes = ["Spin left", "Tip", "Flip", "Spin right", "Cut"].map(name => tab.bounding_box(name))
  for at, box in boxes {
    expect is_within(box, stage) and not boxes[..at].any(other => other.overlaps(box))
  }

  tab.tap("Spin right")
  expect stored_logbook(tab).deeds == [Deed.turn(:blanche, :spin_right)]
  expect tab.count(role(:dialog)) == 0
}

// Every 4 pixels across the phones, and then more thinly, with both sides of the page's own steps.
fn widths() -> List<Int> {
  List.filled_by(29, at => 320 + 4 * at) + List.filled_by(24, at => 460 + 40 * at) + [991, 992]
}

test "from 320 pixels up, no control covers another, leaves the screen or spills its words" {
  set_time_limit(240s)
  (is_touch, is_cut) = (each(true, false), each(false, true))
  tab = if is_touch { open_phone(320, 740) } else { open_cellar() }
  if is_cut { cut_open(tab) } else { tab.press("b") }
  controls = css("button, .turner, input[type=range]")
  for width in widths() {
    tab.resize(width, 800)
    boxes = tab.bounding_boxes(controls)
    for at, box in boxes {
      expect box.x >= 0 and box.x + box.width <= F64(width)
      expect boxes[..at].filter(other => other.overlaps(box)) == []
    }

    expect not tab.overflows_horizontally(css("button:not(.berth)"))
  }
}

test "two taps on the same spot of a phone pass two weeks" {
  set_time_limit(120s)
  tab = open_phone(412, 800, deeds: days(7))
  week = tab.bounding_box("A week")
  for _ in 0..2 {
    tab.finger_down(css("body"), week.x + week.width / 2, week.y + week.height / 2)
    tab.finger_up()
    wait(500ms)
  }

  expect day_shown(tab) == "Day 21 of 42"
}

test "at any one width, the waits stay put from day 0 to day 42" {
  set_time_limit(240s)
  tab = if each(true, false) { open_phone(320, 740) } else { open_cellar() }
  every_width = List.filled_by(111, at => 320 + at) + widths().filter(width => width > 430)
  var on_day_0 = Map<Int, List<BoundingBox>>(), day = 0
  for next in [0, 9, 10, 41, 42] {
    for _ in day..next { tab.press("d") }
    day = next
    expect becomes_true(5s, () => day_shown(tab) == "Day {day} of 42")
    for width in every_width {
      tab.resize(width, 800)
      waits = tab.bounding_boxes(css(".calendar button"))
      expect waits.size == 3 and waits == on_day_0.get_or_insert(width, waits)
    }
  }
}
