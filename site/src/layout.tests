// Where the controls are, at every width from a narrow phone's up.
import test_tabs { BoundingBox, css, role }
import ./helpers { open_phone, stored_logbook }
import ./rules/cellar { Deed }

with test_tabs

fn is_within(inner: BoundingBox, outer: BoundingBox) -> Bool {
  outer.x <= inner.x
    and inner.x + inner.width <= outer.x + outer.width
    and outer.y <= inner.y
    and inner.y + inner.height <= outer.y + outer.height
}

test "on a narrow phone, the turns and Cut are all in sight, and a tap on Spin right spins her" {
  set_time_limit(120s)
  tab = open_phone(each(320, 340, 360), 740)
  stage = tab.bounding_box(css(".stage"))
  boxes = ["Spin left", "Tip", "Flip", "Spin right", "Cut"].map(name => tab.bounding_box(name))
  for at, box in boxes {
    expect is_within(box, stage) and not boxes[..at].any(other => other.overlaps(box))
  }

  tab.tap("Spin right")
  expect stored_logbook(tab).deeds == [Deed.turn(:blanche, :spin_right)]
  expect tab.count(role(:dialog)) == 0
}
