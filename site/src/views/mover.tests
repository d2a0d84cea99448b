import test_tabs { css, role, wait }
import ../helpers {
  clear_the_shelf, cut_open, day_shown, gauges, messages, move_cheese, open_after, shelf_names,
  stored_logbook,
}
import ../rules/cellar { Deed }

with test_tabs

test "a full place turns a cheese away, until a cut or a new batch makes room" {
  set_time_limit(120s)
  tab = open_after([])
  move_cheese(tab, 1, "Drying room")
  move_cheese(tab, 3, "Drying room")
  move_cheese(tab, 2, "Damp box")
  expect messages(tab).is_empty()

  move_cheese(tab, 4, "Drying room")
  expect messages(tab) == ["The drying room is full."] and tab.count(css(".notice")) == 0
  expect tab.texts(css(".mover [aria-pressed=true]")) == ["Open shelf"]
  move_cheese(tab, 1, "Damp box")
  expect messages(tab) == ["The damp box is full."] and tab.count(css(".notice")) == 0
  expect tab.texts(css(".mover [aria-pressed=true]")) == ["Drying room"]
  expect shelf_names(tab) == [
    "Blanche, in the drying room",
    "Marigold, in the damp box",
    "Indigo, in the drying room",
    "Foundling",
  ]
  wait(6s)

  tab.press("3")
  expect tab.is_visible(role(:button, "Open shelf"))
  cut_open(tab)
  expect not tab.is_visible(role(:button, "Open shelf"))
  for key in ["o", "x"] { tab.press(key) }
  move_cheese(tab, 4, "Drying room")
  expect messages(tab).is_empty() and stored_logbook(tab).deeds.size == 5
  tab.reload()
  expect shelf_names(tab)[2..]
    == ["Indigo, cut, in the drying room", "Foundling, in the drying room"]

  clear_the_shelf(tab)
  wait(100ms)
  expect shelf_names(tab) == ["Blanche", "Marigold", "Indigo", "Foundling"]
}

test "each key moves her, in no time and as she lies, and her own place isn't called full" {
  tab = open_after([:turn(:blanche, :tip), :wait_a_day])
  before = gauges(tab)
  for (key, place) in [
    ("y", "Drying room"), ("x", "Damp box"), ("x", "Damp box"), ("o", "Open shelf"),
  ] {
    tab.press(key)
    expect tab.texts(css(".mover [aria-pressed=true]")) == [place]
    expect gauges(tab) == before and day_shown(tab) == "Day 1 of 42"
  }

  expect messages(tab).is_empty() and stored_logbook(tab).deeds.size == 5
}

test "six weeks in the right air show under the unfolded cube, and again after a reload" {
  set_time_limit(120s)
  var deeds: List<Deed> = [
    :move(:blanche, :drying_room), :move(:indigo, :drying_room), :move(:marigold, :damp_box),
  ]
  for day in 0..42 {
    if day > 0 and day % 2 == 0 { deeds += [Deed.turn(:blanche, :tip), :turn(:indigo, :tip)] }
    deeds.push(:wait_a_day)
  }

  tab = open_after(deeds)
  for _ in 0..2 {
    for (key, share) in [
      ("1", "White fuzz 99%"), ("3", "Blue mold 93%"), ("2", "Orange smear 83%"),
    ] {
      tab.press(key)
      expect tab.texts(css(".legend > span"))[0] == share
    }

    tab.reload()
  }
}
