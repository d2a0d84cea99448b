import test_tabs { BrowserTab, css, open_tab, role, wait }
import ./helpers {
  clear_the_shelf, cut_open, day_shown, drag, gauges, leave_for, messages, open_after, open_cellar,
  open_on_save, point_at, save_elsewhere, stored_logbook, unread_notice,
}
import ./rules/cellar { Logbook }
import ./rules/luck
import ./rules/samples { days }

with test_tabs

// All that the lens says about a patch that the stroke below goes over.
fn closeup(tab: BrowserTab) -> List<Text> {
  point_at(tab, 0.4, 0.42)
  tab.texts(css(".lens li, .gauge, .passengers, .legend"))
}

test "the cellar is as it was left after a reload" {
  set_time_limit(120s)
  tab = open_cellar()
  tab.click("Indigo")
  leave_for(tab, "A week")
  tab.click("Brush")
  tab.click("Brush all over")
  cut_open(tab)
  tab.click("Blanche")
  tab.click("Tip")
  wait(100ms)
  drag(tab, (0.3, 0.42), (0.5, 0.42))
  before = closeup(tab)

  tab.reload()
  expect closeup(tab) == before and day_shown(tab) == "Day 7 of 42"
  expect tab.is_visible("Indigo, cut")
}

test "two tabs tend the same cellar" {
  set_time_limit(120s)
  (first, second) = (open_cellar(), open_cellar())
  leave_for(first, "3 days")
  second.click("Salt")
  second.click("Salt all over")
  leave_for(first, "Wait a day")
  expect day_shown(second) == "Day 4 of 42" and closeup(second) == closeup(first)
  expect gauges(first)[1] > 300

  clear_the_shelf(second)
  wait(100ms)
  expect day_shown(first) == "Day 0 of 42" and closeup(second) == closeup(first)
}

test "a day that passes in one tab during a stroke in another leaves both as the save has it" {
  set_time_limit(120s)
  (first, second) = (open_cellar(), open_cellar())
  leave_for(first, "Wait a day")
  unsalted = gauges(second)[1]
  second.click("Salt")
  point_at(second, 0.3, 0.62)
  second.pointer_down()
  leave_for(first, "Wait a day")
  point_at(second, 0.35, 0.42)
  point_at(second, 0.5, 0.42)
  second.pointer_up()
  wait(100ms)

  seen = closeup(second)
  expect closeup(first) == seen and gauges(first)[1] > unsalted + 100
  second.reload()
  expect closeup(second) == seen
  expect day_shown(first) == "Day 2 of 42" and day_shown(second) == "Day 2 of 42"
}

// Dabs salt on the patch that `closeup` reads, and holds the button down. It returns that salt.
fn begin_salting(tab: BrowserTab) -> Int {
  tab.click("Salt")
  point_at(tab, 0.4, 0.42)
  before = gauges(tab)[1]
  tab.pointer_down()
  expect gauges(tab)[1] == before + 80
  before + 80
}

test "a stroke outlasts a save in another tab, even on the first visit" {
  set_time_limit(120s)
  (first, second) = (open_cellar(), open_cellar())
  if each(false, true) { leave_for(first, "Wait a day") }
  salt = begin_salting(second)
  first.click("Indigo")
  first.click("Tip")
  second.pointer_up()
  expect gauges(second)[1] == salt
}

test "a stroke outlasts a reload" {
  tab = open_after([])
  salt = begin_salting(tab)
  tab.reload()
  point_at(tab, 0.4, 0.42)
  expect gauges(tab)[1] == salt
}

test "a window takes up a save that replaces its own, and shows what a reload does" {
  set_time_limit(120s)
  tab = open_cellar()
  deeds = days(12) + [Deed.tend(:foundling, :brush, :all_over), :move(:indigo, :damp_box)]
  save_elsewhere(tab, deeds + [Deed.turn(:blanche, :tip), :cut(:marigold)], is_heard: true)
  seen = tab.screen()
  expect day_shown(tab) == "Day 12 of 42" and messages(tab).is_empty()
  tab.reload()
  expect tab.screen() == seen
}

test "a tab that slept through a week doesn't undo it" {
  tab = open_after([])
  save_elsewhere(tab, days(7))
  tab.click("Tip")
  expect day_shown(tab) == "Day 7 of 42"
  tab.reload()
  expect day_shown(tab) == "Day 7 of 42"
}

test "a tab that couldn't save keeps its own deeds, and another tab's too" {
  tab = open_after([])
  tab.set_storage_full(true)
  tab.click("Flip")
  tab.set_storage_full(false)
  save_elsewhere(tab, days(1), is_heard: each(true, false))
  tab.click("Tip")
  expect stored_logbook(tab).deeds == [:wait_a_day, :turn(:blanche, :flip), :turn(:blanche, :tip)]
}

test "the same deed in two tabs counts twice" {
  tab = open_after([])
  save_elsewhere(tab, days(1))
  leave_for(tab, "Wait a day")
  expect day_shown(tab) == "Day 2 of 42" and stored_logbook(tab).deeds.size == 2
}

// This tab tends Blanche, while another turns Indigo and lets the days go by.
type Step =
  | press_or_lift
  | flip
  | elsewhere(is_a_wait: Bool, is_heard: Bool)
  | fill_or_free_storage
  | reload

// Opening a page is slow, so these are a few long histories, and not hundreds of short ones.
fn steps_from(seed: u32) -> List<Step> {
  List.filled_by(30, at => match luck.draw(seed, at) {
    0..=249 => Step.press_or_lift
    250..=399 => :flip
    400..=749 => :elsewhere(luck.draw(seed, -at - 1) < 300, luck.draw(seed, at + 100) < 500)
    750..=899 => :fill_or_free_storage
    else => :reload
  })
}

// What a visitor would call a deed of this tab's, or none if it's the other's.
fn name_of(deed: Deed) -> Text? {
  match deed {
    :tend(:blanche, :salt, _) => "dab"
    :turn(:blanche, :flip) => "flip"
    else => none
  }
}

test "the save ends with every deed of both tabs, once each and in order" {
  set_time_limit(120s)
  tab = open_after([])
  var ours = List<Text>(), theirs = List<Deed>(), is_pressed = false, is_full = false
  for step in steps_from(u32(each(0..12))) {
    match step {
      :press_or_lift if is_pressed => {
        tab.pointer_up()
        is_pressed = false
      }
      :press_or_lift => {
        tab.press("s")
        point_at(tab, 0.4, 0.42)
        tab.pointer_down()
        is_pressed = true
        ours.push("dab")
      }
      :flip => {
        tab.press("f")
        wait(100ms)
        ours.push("flip")
      }
      :elsewhere(is_a_wait, is_heard) => {
        deed: Deed = if is_a_wait { :wait_a_day } else { :turn(:indigo, :tip) }
        save_elsewhere(tab, stored_logbook(tab).deeds + [deed], is_heard: is_heard)
        theirs.push(deed)
      }
      :fill_or_free_storage => {
        is_full = not is_full
        tab.set_storage_full(is_full)
      }

      // No page could keep anything while there's no room, and this one has said so.
      :reload => if not is_full {
        tab.reload()
        if is_pressed { tab.pointer_up() }
        is_pressed = false
      }
    }
  }

  tab.set_storage_full(false)
  if is_pressed { tab.pointer_up() }
  tab.press("f")
  wait(100ms)
  deeds = stored_logbook(tab).deeds
  expect deeds.filter_map(deed => name_of(deed)) == ours + ["flip"]
  expect deeds.filter(deed => name_of(deed) is none) == theirs

  seen = (day_shown(tab), closeup(tab))
  tab.reload()
  expect (day_shown(tab), closeup(tab)) == seen
}

test "a new batch needs a yes, and stops the days that were still to come" {
  set_time_limit(120s)
  tab = open_cellar()
  leave_for(tab, "Wait a day")
  tab.click("New batch")
  tab.click("Keep them")
  expect day_shown(tab) == "Day 1 of 42"

  tab.set_reduced_motion(false)
  tab.set_frame_rate(4)
  tab.click("A week")
  tab.click("A week")
  clear_the_shelf(tab)
  wait(3s)
  expect day_shown(tab) == "Day 0 of 42"
}

test "a damaged logbook gives a fresh cellar, and its text is kept" {
  tab = open_cellar()
  damaged = `{"seed": 1, "deeds": ["wait_a_day", "juggle"]}`
  tab.store(:local, "living-rind", damaged)
  tab.reload()
  expect day_shown(tab) == "Day 0 of 42"
  leave_for(tab, "Wait a day")
  tab.reload()
  expect day_shown(tab) == "Day 1 of 42"
  expect tab.stored(:local, "living-rind.unread") == damaged
}

test "the rest of a week doesn't age a batch that another tab has started since" {
  set_time_limit(120s)
  (first, second) = (open_cellar(), open_cellar())
  first.set_reduced_motion(false)
  first.set_frame_rate(4)
  first.click("A week")
  first.hide()
  clear_the_shelf(second)
  first.show()
  wait(3s)
  expect day_shown(second) == "Day 0 of 42"
}

test "a yes to cutting a ripe cheese doesn't cut the fresh curd that has taken its place" {
  set_time_limit(120s)
  (first, second) = (open_cellar(), open_cellar())
  leave_for(first, "Wait a day")
  first.click("Cut")
  clear_the_shelf(second)
  first.click("Cut her open")
  wait(100ms)
  expect second.texts(css(".tag")) == ["Blanche", "Marigold", "Indigo", "Foundling"]
}

// Everything that can be begun now and take effect later.
type Errand = week | queued_day | cut | clear | stroke | failed_save

test "nothing that was begun on one batch changes the next" {
  set_time_limit(120s)
  errand = Errand.all[each(0..6)]
  tab = open_after([:wait_a_day])
  tab.set_reduced_motion(false)
  tab.set_frame_rate(4)
  match errand {
    :week => tab.click("A week")
    :queued_day => for _ in 0..2 { tab.click("Wait a day") }
    :cut => tab.click("Cut")
    :clear => tab.click("New batch")
    :stroke => _ = begin_salting(tab)
    :failed_save => {
      tab.set_storage_full(true)
      tab.click("Flip")
      tab.set_storage_full(false)
    }
  }

  next = Logbook { seed: 6, deeds: [:turn(:indigo, :tip)] }
  save_elsewhere(tab, next.deeds, seed: next.seed, is_heard: each(true, false))
  match errand {
    :week | :queued_day => {}
    :cut => tab.click("Cut her open")
    :clear => tab.click("Clear the shelf")
    :stroke => tab.pointer_up()
    :failed_save => tab.reload()
  }

  wait(2s)
  expect stored_logbook(tab) == next and day_shown(tab) == "Day 0 of 42"
  leave_for(tab, "Wait a day")
  expect stored_logbook(tab) == Logbook { ..next, deeds: next.deeds + [Deed.wait_a_day] }
}

test "a save that can't be read is owned up to, until the visitor has seen that" {
  set_time_limit(120s)
  broken = `{"seed":5,"deeds":["wait_a_d`
  tab = open_on_save(broken)
  expect tab.texts(role(:alert)) == [unread_notice] and day_shown(tab) == "Day 0 of 42"
  expect tab.texts(css(".tag")) == ["Blanche", "Marigold", "Indigo", "Foundling"]
  expect tab.is_visible("Nothing shows on the rind.")

  leave_for(tab, "Wait a day")
  wait(1m)
  expect tab.is_visible(unread_notice) and tab.stored(:local, "living-rind.unread") == broken
  tab.click("Dismiss")
  expect not tab.is_visible(unread_notice)

  tab.reload()
  expect day_shown(tab) == "Day 1 of 42" and not tab.is_visible(unread_notice)
  expect tab.stored(:local, "living-rind.unread") == broken
}

test "a first visit has no notice" {
  tab = open_cellar()
  expect not tab.is_visible(unread_notice)
  tab.reload()
  expect not tab.is_visible(unread_notice)
}

const good_save = `{"seed":5,"deeds":["wait_a_day",{"tend":["indigo","salt",{"around":{"face":"top","column":3,"row":4}}]}]}`

// Saves that were cut short, that aren't logbooks, or that have one part that no cellar could have.
fn damaged_saves() -> List<Text> {
  cut_short = [0, 1, 32, good_save.size - 1].map(size => "{good_save.first_bytes(size)}")
  others: List<Text> = [" ", "null", "[]", `{}`, "{good_save}x"]
  swaps = [(":5", ":-5"), ("wait_a_day", "juggle"), ("indigo", "brie"), (":3", ":15")]
  cut_short + others + swaps.map(((right, wrong)) => good_save.replace(right, wrong))
}

test "the page opens on the saved cellar, or else says that it couldn't and keeps the text" {
  set_time_limit(120s)
  saves = damaged_saves() + [good_save]
  text = saves[each(0..saves.size)]
  is_good = text == good_save
  tab = open_on_save(text)

  // Until there's a deed to save, every opening finds the same text.
  for _ in 0..2 {
    expect day_shown(tab) == if is_good { "Day 1 of 42" } else { "Day 0 of 42" }
    expect tab.texts(role(:alert)) == if is_good { [] } else { [unread_notice] }
    tab.reload()
  }

  tab.click("Tip")
  expect tab.is_visible(unread_notice) == not is_good
  expect tab.stored(:local, "living-rind.unread") == if is_good { none } else { some(text) }
}

test "a save that's damaged during a visit doesn't cost the cellar, so there's no notice" {
  tab = open_on_save(good_save)
  tab.store(:local, "living-rind", "?")
  tab.click("Tip")
  expect not tab.is_visible(unread_notice) and stored_logbook(tab).deeds.size == 3
}

test "the old save is kept even if storage is full" {
  tab = open_on_save("?")
  tab.set_storage_full(true)
  tab.click("Tip")
  expect tab.is_visible(unread_notice) and tab.stored(:local, "living-rind") == "?"
  tab.set_storage_full(false)
  tab.click("Tip")
  expect tab.stored(:local, "living-rind.unread") == "?" and stored_logbook(tab).deeds.size == 2
}
