// Windows that take turns at one cellar. Each shows the others' deeds, and none is lost.
import test_tabs { BrowserTab, css, wait }
import ../helpers {
  begin_salting, clear_the_shelf, closeup, day_shown, gauges, leave_for, messages, open_after,
  open_cellar, point_at, save_elsewhere, stored_logbook, switches,
}
import ../rules/cellar { Deed }
import ../rules/cube
import ../rules/luck
import ../rules/samples { days, due_a_tip }

with test_tabs

test "two windows tend the same cellar" {
  set_time_limit(120s)
  (first, second) = (open_cellar(), open_cellar())
  leave_for(first, "3 days")
  second.click("Salt")
  second.click("Salt all over")
  leave_for(first, "Wait a day")
  expect day_shown(second) == "Day 4 of 42" and closeup(second) == closeup(first)
  expect gauges(first)[1] > 300

  clear_the_shelf(second)
  wait(100ms)
  expect day_shown(first) == "Day 0 of 42" and closeup(second) == closeup(first)
}

test "a switch shows in every window, and is off in each in a new batch" {
  set_time_limit(120s)
  first = open_after([])
  first.click("Marigold")
  first.click("Keep her turned")
  second = open_cellar()
  for tab in [first, second] { expect switches(tab) == [false, true, false, false] }

  // Both windows are looking at Foundling.
  second.click("Keep her turned")
  expect first.is_checked("Keep her turned")
  clear_the_shelf(first)
  wait(100ms)
  for tab in [first, second] { expect switches(tab) == [false, false, false, false] }
}

test "a day that passes in one window during a stroke in another leaves both as the save has it" {
  set_time_limit(120s)
  (first, second) = (open_cellar(), open_cellar())
  leave_for(first, "Wait a day")
  unsalted = gauges(second)[1]
  second.click("Salt")
  point_at(second, 0.3, 0.62)
  second.pointer_down()
  leave_for(first, "Wait a day")
  point_at(second, 0.35, 0.42)
  point_at(second, 0.5, 0.42)
  second.pointer_up()
  wait(100ms)

  seen = closeup(second)
  expect closeup(first) == seen and gauges(first)[1] > unsalted + 100
  second.reload()
  expect closeup(second) == seen
  expect day_shown(first) == "Day 2 of 42" and day_shown(second) == "Day 2 of 42"
}

test "a stroke outlasts a save in another window, even on the first visit" {
  set_time_limit(120s)
  (first, second) = (open_cellar(), open_cellar())
  if each(false, true) { leave_for(first, "Wait a day") }
  salt = begin_salting(second)
  first.click("Indigo")
  first.click("Tip")
  second.pointer_up()
  expect gauges(second)[1] == salt
}

test "a window takes up a save that replaces its own, and shows what a reload does" {
  set_time_limit(120s)
  tab = open_cellar()
  deeds = days(12) + [Deed.tend(:foundling, :brush, :all_over), :move(:indigo, :damp_box)]
  save_elsewhere(tab, deeds + [Deed.turn(:blanche, :tip), :cut(:marigold)], is_heard: true)
  seen = tab.screen()
  expect day_shown(tab) == "Day 12 of 42" and messages(tab).is_empty()
  tab.reload()
  expect tab.screen() == seen
}

test "a window that slept through a week doesn't undo it" {
  tab = open_after([])
  save_elsewhere(tab, days(7))
  tab.click("Tip")
  expect day_shown(tab) == "Day 7 of 42"
  tab.reload()
  expect day_shown(tab) == "Day 7 of 42"
}

test "a window that couldn't save keeps its own deeds, and another window's too" {
  tab = open_after([])
  tab.set_storage_full(true)
  tab.click("Flip")
  tab.set_storage_full(false)
  save_elsewhere(tab, days(1), is_heard: each(true, false))
  tab.click("Tip")
  expect stored_logbook(tab).deeds == [:wait_a_day, :turn(:blanche, :flip), :turn(:blanche, :tip)]
}

test "the same deed in two windows counts twice" {
  tab = open_after([])
  save_elsewhere(tab, days(1))
  leave_for(tab, "Wait a day")
  expect day_shown(tab) == "Day 2 of 42" and stored_logbook(tab).deeds.size == 2
}

// What the lens reads in the middle of the face on the board.
fn gauges_underneath(tab: BrowserTab) -> List<Int> {
  net = tab.bounding_box(css(".net"))
  tab.point_at(css(".net"), net.width * 3 / 8, net.height * 5 / 6)
  expect tab.texts(css(".lens h2")) == ["A patch against the board"]
  gauges(tab)
}

test "two windows that each wait a day, unknown to the other, tip her only once" {
  set_time_limit(120s)
  three_days = due_a_tip(:blanche)
  (first, second) = (open_after(three_days), open_after(three_days))

  // A wait catches up with the save first, so only one that can't be saved stays unknown.
  if each(true, false) {
    second.set_storage_full(true)
    leave_for(second, "Wait a day")
    second.set_storage_full(false)
    leave_for(first, "Wait a day")
    second.hide()
    second.show()
  } else {
    save_elsewhere(second, three_days + [Deed.wait_a_day])
    leave_for(second, "Wait a day")
  }

  blanche = copy stored_logbook(first).replay().cheese(:blanche)
  expect blanche.pose.underside() == :front
  front = blanche.rind.at(cube.middle_of(:front)).climate
  for tab in [first, second] {
    for _ in 0..2 {
      expect day_shown(tab) == "Day 5 of 42"
      expect gauges_underneath(tab) == [front.moisture, front.salt, front.acidity]
      tab.reload()
    }
  }
}

// This window tends Blanche, while another turns Indigo and lets the days go by.
type Step =
  | press_or_lift
  | flip
  | elsewhere(is_a_wait: Bool, is_heard: Bool)
  | fill_or_free_storage
  | reload

// Opening a page is slow, so these are a few long histories, and not hundreds of short ones.
fn steps_from(seed: u32) -> List<Step> {
  List.filled_by(30, at => match luck.draw(seed, at) {
    0..=249 => Step.press_or_lift
    250..=399 => :flip
    400..=749 => :elsewhere(luck.draw(seed, -at - 1) < 300, luck.draw(seed, at + 100) < 500)
    750..=899 => :fill_or_free_storage
    else => :reload
  })
}

// What a visitor would call a deed of this window's, or none if it's the other's.
fn name_of(deed: Deed) -> Text? {
  match deed {
    :tend(:blanche, :salt, _) => "dab"
    :turn(:blanche, :flip) => "flip"
    else => none
  }
}

test "the save ends with every deed of both windows, once each and in order" {
  set_time_limit(120s)
  tab = open_after([])
  var ours = List<Text>(), theirs = List<Deed>(), is_pressed = false, is_full = false
  for step in steps_from(u32(each(0..12))) {
    match step {
      :press_or_lift if is_pressed => {
        tab.pointer_up()
        is_pressed = false
      }
      :press_or_lift => {
        tab.press("s")
        point_at(tab, 0.4, 0.42)
        tab.pointer_down()
        is_pressed = true
        ours.push("dab")
      }
      :flip => {
        tab.press("f")
        wait(100ms)
        ours.push("flip")
      }
      :elsewhere(is_a_wait, is_heard) => {
        deed: Deed = if is_a_wait { :wait_a_day } else { :turn(:indigo, :tip) }
        save_elsewhere(tab, stored_logbook(tab).deeds + [deed], is_heard: is_heard)
        theirs.push(deed)
      }
      :fill_or_free_storage => {
        is_full = not is_full
        tab.set_storage_full(is_full)
      }

      // No page could keep anything while there's no room, and this one has said so.
      :reload => if not is_full {
        tab.reload()
        if is_pressed { tab.pointer_up() }
        is_pressed = false
      }
    }
  }

  tab.set_storage_full(false)
  if is_pressed { tab.pointer_up() }
  tab.press("f")
  wait(100ms)
  deeds = stored_logbook(tab).deeds
  expect deeds.filter_map(deed => name_of(deed)) == ours + ["flip"]
  expect deeds.filter(deed => name_of(deed) is none) == theirs

  seen = (day_shown(tab), closeup(tab))
  tab.reload()
  expect (day_shown(tab), closeup(tab)) == seen
}
