import test_tabs { BrowserTab, css, role, wait }
import ../helpers {
  clear_the_shelf, cut_open, day_shown, gauges, messages, open_after, save_elsewhere, shelf_names,
  stored_logbook,
}
import ../rules/cellar { Deed, Logbook }

with test_tabs

fn move(tab: BrowserTab, berth: Int, button: Str) {
  tab.press("{berth}")
  tab.click(button)
}

test "a full place turns a cheese away, until a cut or a new batch makes room" {
  set_time_limit(120s)
  tab = open_after([])
  move(tab, 1, "Drying room")
  move(tab, 3, "Drying room")
  move(tab, 2, "Damp box")
  expect messages(tab).is_empty()

  move(tab, 4, "Drying room")
  expect messages(tab) == ["The drying room is full."] and tab.count(css(".notice")) == 0
  expect tab.texts(css(".mover [aria-pressed=true]")) == ["Open shelf"]
  move(tab, 1, "Damp box")
  expect messages(tab) == ["The damp box is full."] and tab.count(css(".notice")) == 0
  expect tab.texts(css(".mover [aria-pressed=true]")) == ["Drying room"]
  expect shelf_names(tab) == [
    "Blanche, in the drying room",
    "Marigold, in the damp box",
    "Indigo, in the drying room",
    "Foundling",
  ]
  wait(6s)

  tab.press("3")
  expect tab.is_visible(role(:button, "Open shelf"))
  cut_open(tab)
  expect not tab.is_visible(role(:button, "Open shelf"))
  for key in ["o", "x"] { tab.press(key) }
  move(tab, 4, "Drying room")
  expect messages(tab).is_empty() and stored_logbook(tab).deeds.size == 5
  tab.reload()
  expect shelf_names(tab)[2..]
    == ["Indigo, cut, in the drying room", "Foundling, in the drying room"]

  clear_the_shelf(tab)
  wait(100ms)
  expect shelf_names(tab) == ["Blanche", "Marigold", "Indigo", "Foundling"]
}

test "each key moves her, in no time and as she lies, and her own place isn't called full" {
  tab = open_after([:turn(:blanche, :tip), :wait_a_day])
  before = gauges(tab)
  for (key, place) in [
    ("y", "Drying room"), ("x", "Damp box"), ("x", "Damp box"), ("o", "Open shelf"),
  ] {
    tab.press(key)
    expect tab.texts(css(".mover [aria-pressed=true]")) == [place]
    expect gauges(tab) == before and day_shown(tab) == "Day 1 of 42"
  }

  expect messages(tab).is_empty() and stored_logbook(tab).deeds.size == 5
}

test "six weeks in the right air show under the unfolded cube, and again after a reload" {
  set_time_limit(120s)
  var deeds: List<Deed> = [
    :move(:blanche, :drying_room), :move(:indigo, :drying_room), :move(:marigold, :damp_box),
  ]
  for day in 0..42 {
    if day > 0 and day % 2 == 0 { deeds += [Deed.turn(:blanche, :tip), :turn(:indigo, :tip)] }
    deeds.push(:wait_a_day)
  }

  tab = open_after(deeds)
  for _ in 0..2 {
    for (key, share) in [
      ("1", "White fuzz 99%"), ("3", "Blue mold 93%"), ("2", "Orange smear 83%"),
    ] {
      tab.press(key)
      expect tab.texts(css(".legend > span"))[0] == share
    }

    tab.reload()
  }
}

const blanche_boxed = Deed.move(:blanche, :damp_box)

test "of two tabs that take the last space, the one that saves first gets it" {
  set_time_limit(120s)
  (first, second) = (open_after([]), open_after([]))
  save_elsewhere(second, [blanche_boxed])
  move(second, 2, "Damp box")
  expect messages(second) == ["The damp box is full."] and second.count(css(".notice")) == 0
  for tab in [first, second] {
    expect shelf_names(tab)[..2] == ["Blanche, in the damp box", "Marigold"]
    tab.reload()
    expect shelf_names(tab)[..2] == ["Blanche, in the damp box", "Marigold"]
  }

  expect stored_logbook(second).deeds == [blanche_boxed]
}

test "a move that couldn't be saved loses its space to one that was, and the page says so" {
  tab = open_after([])
  tab.set_storage_full(true)
  move(tab, 2, "Damp box")
  expect shelf_names(tab)[..2] == ["Blanche", "Marigold, in the damp box"]
  tab.set_storage_full(false)
  save_elsewhere(tab, [blanche_boxed])
  tab.click("Tip")
  expect shelf_names(tab)[..2] == ["Blanche, in the damp box", "Marigold"]
  expect messages(tab) == ["The damp box is full."] and tab.count(css(".notice")) == 0
  expect stored_logbook(tab).deeds == [blanche_boxed, :turn(:marigold, :tip)]
}

test "a space that another tab has freed can be taken at once" {
  tab = open_after([blanche_boxed])
  save_elsewhere(tab, [blanche_boxed, :move(:blanche, :open_shelf)])
  move(tab, 2, "Damp box")
  expect shelf_names(tab)[..2] == ["Blanche", "Marigold, in the damp box"]
    and messages(tab).is_empty()
}

test "a move that was meant for one batch doesn't reach the next" {
  tab = open_after([])
  save_elsewhere(tab, [], seed: 6)
  tab.click("Damp box")
  expect stored_logbook(tab) == Logbook { seed: 6 } and shelf_names(tab)[0] == "Blanche"
}
