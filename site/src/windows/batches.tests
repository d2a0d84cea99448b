// One window starts a new batch while another is busy with the old one.
import test_tabs { css, wait }
import ../helpers {
  begin_salting, clear_the_shelf, day_shown, leave_for, open_after, open_cellar, save_elsewhere,
  shelf_names, stored_logbook,
}
import ../rules/cellar { Deed, Logbook }
import ./relay { open_windows }

with test_tabs

test "the rest of a week doesn't age a batch that another window has started since" {
  set_time_limit(120s)
  (first, second) = (open_cellar(), open_cellar())
  first.set_reduced_motion(false)
  first.set_frame_rate(4)
  first.click("A week")
  first.hide()
  clear_the_shelf(second)
  first.show()
  wait(3s)
  expect day_shown(second) == "Day 0 of 42"
}

test "a yes to cutting a ripe cheese doesn't cut the fresh curd that has taken its place" {
  set_time_limit(120s)
  (first, second) = (open_cellar(), open_cellar())
  leave_for(first, "Wait a day")
  first.click("Cut")
  clear_the_shelf(second)
  first.click("Cut her open")
  wait(100ms)
  expect second.texts(css(".tag")) == ["Blanche", "Marigold", "Indigo", "Foundling"]
}

test "a move that was meant for one batch doesn't reach the next" {
  tab = open_after([])
  save_elsewhere(tab, [], seed: 6)
  tab.click("Damp box")
  expect stored_logbook(tab) == Logbook { seed: 6 } and shelf_names(tab)[0] == "Blanche"
}

test "two windows that both switch her on leave her on, and neither reaches the next batch" {
  set_time_limit(120s)
  is_new_batch = each(false, true)
  tab = open_after([])
  if is_new_batch {
    save_elsewhere(tab, [], seed: 6)
  } else {
    save_elsewhere(tab, [:keep_turned(:blanche, true)])
  }

  if each(true, false) { tab.click("Keep her turned") } else { tab.press("k") }
  for _ in 0..2 {
    expect tab.is_checked("Keep her turned") == not is_new_batch
    tab.reload()
  }
}

// Everything that can be begun now and take effect later.
type Errand = week | queued_day | cut | clear | stroke | failed_save

test "nothing that was begun on one batch changes the next" {
  set_time_limit(120s)
  errand = Errand.all[each(0..6)]
  tab = open_after([:wait_a_day])
  tab.set_reduced_motion(false)
  tab.set_frame_rate(4)
  match errand {
    :week => tab.click("A week")
    :queued_day => for _ in 0..2 { tab.click("Wait a day") }
    :cut => tab.click("Cut")
    :clear => tab.click("New batch")
    :stroke => _ = begin_salting(tab)
    :failed_save => {
      tab.set_storage_full(true)
      tab.click("Flip")
      tab.set_storage_full(false)
    }
  }

  next = Logbook { seed: 6, deeds: [:turn(:indigo, :tip)] }
  save_elsewhere(tab, next.deeds, seed: next.seed, is_heard: each(true, false))
  match errand {
    :week | :queued_day => {}
    :cut => tab.click("Cut her open")
    :clear => tab.click("Clear the shelf")
    :stroke => tab.pointer_up()
    :failed_save => tab.reload()
  }

  wait(2s)
  expect stored_logbook(tab) == next and day_shown(tab) == "Day 0 of 42"
  leave_for(tab, "Wait a day")
  expect stored_logbook(tab) == Logbook { ..next, deeds: next.deeds + [Deed.wait_a_day] }
}

test "a new batch and its first deeds outlast a late save of the old one" {
  set_time_limit(120s)
  var windows = open_windows([:wait_a_day])
  windows.act(0, tab => clear_the_shelf(tab))
  windows.press(0, "t")
  next = stored_logbook(windows.tab(0))
  windows.press(1, "d")
  if each(false, true) {
    for number in 0..2 { windows.close(number) }
    for number in 0..2 { windows.reopen(number) }
  }

  windows.settle()
  expect next.seed != 5 and next.deeds == [Deed.turn(:blanche, :tip)]
  for view in windows.views {
    expect stored_logbook(view.tab) == next and day_shown(view.tab) == "Day 0 of 42"
  }
}
