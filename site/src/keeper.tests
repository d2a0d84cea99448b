// What one window saves and opens. A test of what one window does to another goes in windows/.
import test_tabs { css, role, wait }
import ./helpers {
  begin_salting, blank_window, clear_the_shelf, closeup, cut_open, day_shown, drag, gauges,
  leave_for, messages, open_after, open_cellar, open_on_save, point_at, stored_logbook,
  unread_notice,
}

with test_tabs

test "the cellar is as it was left after a reload" {
  set_time_limit(120s)
  tab = open_cellar()
  tab.click("Indigo")
  leave_for(tab, "A week")
  tab.click("Brush")
  tab.click("Brush all over")
  cut_open(tab)
  tab.click("Blanche")
  tab.click("Tip")
  wait(100ms)
  drag(tab, (0.3, 0.42), (0.5, 0.42))
  before = closeup(tab)

  tab.reload()
  expect closeup(tab) == before and day_shown(tab) == "Day 7 of 42"
  expect tab.is_visible("Indigo, cut")
}

test "a stroke outlasts a reload" {
  tab = open_after([])
  salt = begin_salting(tab)
  tab.reload()
  point_at(tab, 0.4, 0.42)
  expect gauges(tab)[1] == salt
}

const two_entries = `{"seed":5,"deeds":["wait_a_day","wait_a_day"],"batch_number":0,"entries":[[[1000,7],1],[[3000,7],1]]}`

test "a save with entries opens without its slips" {
  tab = open_on_save(two_entries)
  expect day_shown(tab) == "Day 2 of 42" and messages(tab).is_empty()
  expect gauges(tab) == [701, 198, 900]
}

test "a slip that the save has missed is put back between its entries as the page opens" {
  set_time_limit(120s)
  slip = `{"seed":5,"batch_number":0,"entry":{"stamp":[2000,7],"deeds":[{"tend":["blanche","salt","all_over"]}]}}`
  blank_window().store(:local, "living-rind.slip.2000.7", slip)
  tab = open_on_save(two_entries)
  for _ in 0..2 {
    expect day_shown(tab) == "Day 2 of 42" and messages(tab).is_empty()
    expect gauges(tab) == [611, 394, 900]
    expect stored_logbook(tab).deeds
      == [:wait_a_day, :tend(:blanche, :salt, :all_over), :wait_a_day]
    tab.reload()
  }

  cut_open(tab)
  expect tab.texts(css(".diary li")) == ["Day 1 Yeast appeared. Salted."]
}

test "a new batch needs a yes, and stops the days that were still to come" {
  set_time_limit(120s)
  tab = open_cellar()
  leave_for(tab, "Wait a day")
  tab.click("New batch")
  tab.click("Keep them")
  expect day_shown(tab) == "Day 1 of 42"

  tab.set_reduced_motion(false)
  tab.set_frame_rate(4)
  tab.click("A week")
  tab.click("A week")
  clear_the_shelf(tab)
  wait(3s)
  expect day_shown(tab) == "Day 0 of 42"
}

test "a damaged logbook gives a fresh cellar, and its text is kept" {
  tab = open_cellar()
  damaged = `{"seed": 1, "deeds": ["wait_a_day", "juggle"]}`
  tab.store(:local, "living-rind", damaged)
  tab.reload()
  expect day_shown(tab) == "Day 0 of 42"
  leave_for(tab, "Wait a day")
  tab.reload()
  expect day_shown(tab) == "Day 1 of 42"
  expect tab.stored(:local, "living-rind.unread") == damaged
}

test "a save that can't be read is owned up to, until the visitor has seen that" {
  set_time_limit(120s)
  broken = `{"seed":5,"deeds":["wait_a_d`
  tab = open_on_save(broken)
  expect tab.texts(role(:alert)) == [unread_notice] and day_shown(tab) == "Day 0 of 42"
  expect tab.texts(css(".tag")) == ["Blanche", "Marigold", "Indigo", "Foundling"]
  expect tab.is_visible("Nothing shows on the rind.")

  leave_for(tab, "Wait a day")
  wait(1m)
  expect tab.is_visible(unread_notice) and tab.stored(:local, "living-rind.unread") == broken
  tab.click("Dismiss")
  expect not tab.is_visible(unread_notice)

  tab.reload()
  expect day_shown(tab) == "Day 1 of 42" and not tab.is_visible(unread_notice)
  expect tab.stored(:local, "living-rind.unread") == broken
}

test "a first visit has no notice" {
  tab = open_cellar()
  expect not tab.is_visible(unread_notice)
  tab.reload()
  expect not tab.is_visible(unread_notice)
}

const good_save = `{"seed":5,"deeds":["wait_a_day",{"tend":["indigo","salt",{"around":{"face":"top","column":3,"row":4}}]}]}`

// Saves that were cut short, that aren't logbooks, or that have one part that no cellar could have.
fn damaged_saves() -> List<Text> {
  cut_short = [0, 1, 32, good_save.size - 1].map(size => "{good_save.first_bytes(size)}")
  others: List<Text> = [" ", "null", "[]", `{}`, "{good_save}x"]
  swaps = [(":5", ":-5"), ("wait_a_day", "juggle"), ("indigo", "brie"), (":3", ":15")]
  cut_short + others + swaps.map(((right, wrong)) => good_save.replace(right, wrong))
}

test "the page opens on the saved cellar, or else says that it couldn't and keeps the text" {
  set_time_limit(120s)
  saves = damaged_saves() + [good_save]
  text = saves[each(0..saves.size)]
  is_good = text == good_save
  tab = open_on_save(text)

  // Until there's a deed to save, every opening finds the same text.
  for _ in 0..2 {
    expect day_shown(tab) == if is_good { "Day 1 of 42" } else { "Day 0 of 42" }
    expect tab.texts(role(:alert)) == if is_good { [] } else { [unread_notice] }
    tab.reload()
  }

  tab.click("Tip")
  expect tab.is_visible(unread_notice) == not is_good
  expect tab.stored(:local, "living-rind.unread") == if is_good { none } else { some(text) }
}

test "a save that's damaged during a visit doesn't cost the cellar, so there's no notice" {
  tab = open_on_save(good_save)
  tab.store(:local, "living-rind", "?")
  tab.click("Tip")
  expect not tab.is_visible(unread_notice) and stored_logbook(tab).deeds.size == 3
}

test "the old save is kept even if storage is full" {
  tab = open_on_save("?")
  tab.set_storage_full(true)
  tab.click("Tip")
  expect tab.is_visible(unread_notice) and tab.stored(:local, "living-rind") == "?"
  tab.set_storage_full(false)
  tab.click("Tip")
  expect tab.stored(:local, "living-rind.unread") == "?" and stored_logbook(tab).deeds.size == 2
}
