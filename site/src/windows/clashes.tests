// One window's deed rules out another's, and the window that loses says so.
import test_tabs { css, role, wait }
import ../helpers {
  clear_the_shelf, cut_open, messages, move_cheese, open_after, point_at, save_elsewhere,
  shelf_names, stored_logbook,
}
import ../rules/cellar { Deed }
import ../rules/samples { days }
import ./relay { open_windows }

with test_tabs

const blanche_boxed = Deed.move(:blanche, :damp_box)

test "of two windows that take the last space, the one that saves first gets it" {
  set_time_limit(120s)
  (first, second) = (open_after([]), open_after([]))
  save_elsewhere(second, [blanche_boxed])
  move_cheese(second, 2, "Damp box")
  expect messages(second) == ["The damp box is full."] and second.count(css(".notice")) == 0
  for tab in [first, second] {
    expect shelf_names(tab)[..2] == ["Blanche, in the damp box", "Marigold"]
    tab.reload()
    expect shelf_names(tab)[..2] == ["Blanche, in the damp box", "Marigold"]
  }

  expect stored_logbook(second).deeds == [blanche_boxed]
}

test "a move that couldn't be saved loses its space to one that was, and the page says so" {
  tab = open_after([])
  tab.set_storage_full(true)
  move_cheese(tab, 2, "Damp box")
  expect shelf_names(tab)[..2] == ["Blanche", "Marigold, in the damp box"]
  tab.set_storage_full(false)
  save_elsewhere(tab, [blanche_boxed])
  tab.click("Tip")
  expect shelf_names(tab)[..2] == ["Blanche, in the damp box", "Marigold"]
  expect messages(tab) == ["The damp box is full."] and tab.count(css(".notice")) == 0
  expect stored_logbook(tab).deeds == [blanche_boxed, :turn(:marigold, :tip)]
}

test "a space that another window has freed can be taken at once" {
  tab = open_after([blanche_boxed])
  save_elsewhere(tab, [blanche_boxed, :move(:blanche, :open_shelf)])
  move_cheese(tab, 2, "Damp box")
  expect shelf_names(tab)[..2] == ["Blanche", "Marigold, in the damp box"]
    and messages(tab).is_empty()
}

// Every way in which one window's deed can leave no room for another's.
table Clash  | words: Str {
  last_day   | "Your wait was lost, since another window had already ended the ripening."
  last_space | "The damp box is full."
  turn       | "Another window had already cut Blanche, so what you did to her was lost."
  salt       | "Another window had already cut Blanche, so what you did to her was lost."
  switch     | "Another window had already cut Blanche, so what you did to her was lost."
  move       | "Another window had already cut Blanche, so what you did to her was lost."
  new_batch  | "Another window has started a new batch, so what you just did was lost."
}

test "a deed that another window has made impossible is owned up to, once, in its own window" {
  set_time_limit(120s)
  clash = Clash.all[each(0..Clash.all.size)]
  var windows = open_windows(days(if clash == :last_day { 41 } else { 0 }))
  match clash {
    :last_day => windows.press(0, "d")
    :last_space => windows.press(0, "2 x")
    :turn | :salt | :switch | :move => windows.act(0, tab => cut_open(tab))
    :new_batch => windows.act(0, tab => clear_the_shelf(tab))
  }

  first = stored_logbook(windows.tab(0))
  windows.press(1, match clash {
    :last_day | :new_batch => "d"
    :last_space | :move => "x"
    :turn => "t"
    :salt => "s a"
    :switch => "k"
  })

  windows.settle()
  expect messages(windows.tab(0)).is_empty() and messages(windows.tab(1)) == [clash.words]
  for view in windows.views { expect stored_logbook(view.tab).replay() == first.replay() }

  // Another crossing has each window grow the cellar again.
  windows.tab(1).click("Dismiss")
  windows.press(0, "3 t")
  windows.press(1, "4 t")
  windows.settle()
  expect windows.views.all(view => messages(view.tab).is_empty())
}

test "a stroke that's under way when another window cuts her, or clears the shelf, is owned up to" {
  set_time_limit(120s)
  clash = each(Clash.salt, Clash.new_batch)
  var windows = open_windows([])
  windows.tab(1).resize(800, 500)
  windows.press(1, "s")
  point_at(windows.tab(1), 0.4, 0.42)
  windows.tab(1).pointer_down()
  windows.act(0, tab => if clash == :salt { cut_open(tab) } else { clear_the_shelf(tab) })
  windows.settle()
  wait(1m)
  tab = windows.tab(1)
  expect messages(tab) == [clash.words]

  // The page had been scrolled down to her, but the words are in sight, and cover nothing.
  box = tab.bounding_box(role(:alert))
  expect box.y >= 0 and box.y + box.height <= 500
  expect tab.bounding_boxes(css("main, button")).all(other => not other.overlaps(box))
}
