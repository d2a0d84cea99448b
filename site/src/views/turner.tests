import test_tabs { BrowserTab, css, role, wait }
import ../helpers {
  clear_the_shelf, cut_open, day_shown, gauges, leave_for, open_after, open_cellar, save_elsewhere,
  stored_logbook,
}
import ../rules/cellar { Deed, Logbook }
import ../rules/cube
import ../rules/samples { days, due_a_tip }

with test_tabs

const label = "Keep her turned"
const blanche_on = Deed.keep_turned(:blanche, true)

// Each cheese's switch, as a screen reader finds it.
fn switches(tab: BrowserTab) -> List<Bool> {
  List.filled_by(4, berth => {
    tab.press("{berth + 1}")
    tab.is_checked(role(:switch, label))
  })
}

fn days_turned(tab: BrowserTab) -> List<Int> {
  lines = tab.texts(css(".diary li")).filter(line => line.contains("Turned."))
  lines.map(line => line.words().list()[1].to_int() else panic("{line} has no day"))
}

test "a switch outlasts a move and a reload, shows in every tab, and is off in a new batch" {
  set_time_limit(120s)
  first = open_after([])
  expect switches(first) == [false, false, false, false]
  first.click("Marigold")
  first.click(label)
  first.click("Damp box")
  first.reload()
  second = open_cellar()
  for tab in [first, second] { expect switches(tab) == [false, true, false, false] }

  // Both tabs are looking at Foundling.
  second.click(label)
  expect first.is_checked(label)
  clear_the_shelf(first)
  wait(100ms)
  for tab in [first, second] { expect switches(tab) == [false, false, false, false] }
}

test "the keys work the switch, in no time and without turning her, even while it has the focus" {
  set_time_limit(120s)
  tab = open_after(days(3))
  before = gauges(tab)
  tab.focus(label)
  for (key, is_on) in [("k", true), ("k", false), ("space", true), ("k", false)] {
    tab.press(key)
    expect tab.is_checked(label) == is_on
    expect stored_logbook(tab).deeds.last() == Deed.keep_turned(:blanche, is_on)
    expect gauges(tab) == before and day_shown(tab) == "Day 3 of 42"
  }
}

test "a week's tips are in her diary alone, and a cut cheese has no switch" {
  set_time_limit(120s)
  tab = open_after([])
  tab.click(label)
  leave_for(tab, "A week")
  for key in ["1", "2", "3", "4"] {
    tab.press(key)
    expect tab.count(role(:switch)) == 1
    cut_open(tab)
    expect days_turned(tab) == if key == "1" { [3, 6] } else { [] }
    expect tab.count(role(:switch)) == 0
    tab.press("k")
  }

  expect stored_logbook(tab).deeds.filter(deed => deed is :keep_turned(_, _)) == [blanche_on]
}

test "six weeks of turning show under the unfolded cube, and again after a reload" {
  set_time_limit(120s)
  tab = open_after([])
  for key in ["1", "y", "k", "3", "y", "k", "2", "x", "k"] { tab.press(key) }
  for _ in 0..6 { leave_for(tab, "A week") }
  for _ in 0..2 {
    for (key, share) in [
      ("2", "Orange smear 100%"), ("3", "Blue mold 95%"), ("1", "White fuzz 100%"),
    ] {
      tab.press(key)
      expect tab.texts(css(".legend > span"))[0] == share
    }

    tab.reload()
  }

  cut_open(tab)
  tab.reload()
  expect days_turned(tab) == [3, 6, 9, 12, 15, 18, 21, 24, 27, 30, 33, 36, 39]
}

// What the lens reads in the middle of the face on the board.
fn gauges_underneath(tab: BrowserTab) -> List<Int> {
  net = tab.bounding_box(css(".net"))
  tab.point_at(css(".net"), net.width * 3 / 8, net.height * 5 / 6)
  expect tab.texts(css(".lens h2")) == ["A patch against the board"]
  gauges(tab)
}

test "two tabs that each wait a day, unknown to the other, tip her only once" {
  set_time_limit(120s)
  three_days = due_a_tip(:blanche)
  (first, second) = (open_after(three_days), open_after(three_days))

  // A wait catches up with the save first, so only one that can't be saved stays unknown.
  if each(true, false) {
    second.set_storage_full(true)
    leave_for(second, "Wait a day")
    second.set_storage_full(false)
    leave_for(first, "Wait a day")
    second.hide()
    second.show()
  } else {
    save_elsewhere(second, three_days + [Deed.wait_a_day])
    leave_for(second, "Wait a day")
  }

  blanche = copy stored_logbook(first).replay().cheese(:blanche)
  expect blanche.pose.underside() == :front
  front = blanche.rind.at(cube.middle_of(:front)).climate
  for tab in [first, second] {
    for _ in 0..2 {
      expect day_shown(tab) == "Day 5 of 42"
      expect gauges_underneath(tab) == [front.moisture, front.salt, front.acidity]
      tab.reload()
    }
  }
}

test "two tabs that both switch her on leave her on, and neither reaches the next batch" {
  set_time_limit(120s)
  is_new_batch = each(false, true)
  tab = open_after([])
  if is_new_batch { save_elsewhere(tab, [], seed: 6) } else { save_elsewhere(tab, [blanche_on]) }
  if each(true, false) { tab.click(label) } else { tab.press("k") }
  for _ in 0..2 {
    expect tab.is_checked(label) == not is_new_batch
    tab.reload()
  }
}
