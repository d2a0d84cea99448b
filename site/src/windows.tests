// Two windows that act at once. In a real browser, each has its own copy of the storage, and hears
// of the other's writes late. So here each is in a browser of its own, and the test carries them.
import json
import test_tabs { BrowserTab, css, open_blank_tab, role, wait }
import ./helpers {
  Device, blank_window, clear_the_shelf, cut_open, day_shown, drag, gauges, messages, open_after,
  point_at, stored_logbook,
}
import ./rules/cellar { Deed, Logbook }
import ./rules/cube
import ./rules/luck
import ./rules/pose { Pose }
import ./rules/recipes { Recipe }
import ./rules/samples { after, days, due_a_tip }

with test_tabs

data Write { from: Int, key: Text, value: Text? }

// `heard` is how many of the writes have reached it.
data View { tab: BrowserTab, stored: Map<Text, Text> = Map(), heard: Int = 0 }
data Windows { views: List<View>, writes: List<Write> = [] }

fn own_browser(number: Int) -> Device { Device { browser: "window {number}" } }

fn open_windows(deeds: [Deed]) -> Windows {
  views = List.filled_by(2, number => {
    tab = open_after(deeds, device: own_browser(number))
    View { tab, stored: all_stored(tab) }
  })

  Windows { views }
}

fn all_stored(tab: BrowserTab) -> Map<Text, Text> {
  Map.of(tab.stored_keys(:local), key => (key, tab.stored(:local, key) else ""))
}

fn Windows.tab(self, number: Int) -> BrowserTab { @views[number].tab }

// Notes what a window has written since it was last looked at.
fn Windows.collect(edit self, from: Int) {
  stored = all_stored(@tab(from))
  for key in @views[from].stored.keys() {
    if not stored.has(key) { @writes.push(Write { from, key, value: none }) }
  }

  for key, value in stored {
    if @views[from].stored.get(key) != value { @writes.push(Write { from, key, value }) }
  }

  @views[from].stored = stored
}

fn Windows.act(edit self, number: Int, steps: fn(BrowserTab)) {
  steps(@tab(number))
  wait(100ms)
  @collect(number)
}

fn Windows.press(edit self, number: Int, keys: Str) {
  @act(number, tab => for key in keys.words() { tab.press(key) })
}

// The last write to a key wins, so a window ignores one that came before a write of its own.
fn Windows.hear_one(edit self, number: Int) {
  write = copy (@writes.get(@views[number].heard) else return)
  is_stale = @writes[@views[number].heard..].any(own => own.from == number and own.key == write.key)
  @views[number].heard += 1
  if is_stale { return }
  @tab(number).store(:local, write.key, write.value)
  if write.value is some(value) {
    @views[number].stored[write.key] = value
  } else {
    _ = @views[number].stored.swap_remove(write.key)
  }

  @collect(number)
}

// The windows have to stop answering each other's writes, too.
fn Windows.settle(edit self) {
  for _ in 0..200 {
    for number in 0..2 { @hear_one(number) }
  }

  expect @views.all(view => view.heard == @writes.size)
}

fn Windows.close(edit self, number: Int) {
  @tab(number).close()
  @views[number].tab = blank_window(device: own_browser(number))
  @collect(number)
}

// A page that's opened finds all that has been written so far.
fn Windows.reopen(edit self, number: Int) {
  while @views[number].heard < @writes.size { @hear_one(number) }
  @act(number, tab => tab.visit("/"))
}

test "a day's wait in each of two windows at once passes two days, and tips her once" {
  set_time_limit(120s)
  three_days = due_a_tip(:blanche)
  var windows = open_windows(three_days)
  for number in 0..2 { windows.press(number, "d") }
  windows.settle()

  for number in 0..2 {
    tab = windows.tab(number)
    expect day_shown(tab) == "Day 5 of 42" and messages(tab).is_empty()
    expect stored_logbook(tab).deeds == three_days + [Deed.wait_a_day, :wait_a_day]
    expect stored_logbook(tab).replay().cheese(:blanche).pose.underside() == :front
    tab.reload()
    expect day_shown(tab) == "Day 5 of 42"
  }
}

test "salt that's rubbed on while a week passes in another window is kept, and so is the week" {
  set_time_limit(120s)
  var windows = open_windows([])
  windows.press(1, "3 s")
  windows.act(0, tab => tab.click("A week"))
  windows.act(0, _ => wait(500ms))
  windows.act(1, tab => drag(tab, (0.3, 0.5), (0.5, 0.5)))
  dabs = stored_logbook(windows.tab(1)).deeds
  expect dabs.size >= 5
  windows.settle()

  for number in 0..2 {
    tab = windows.tab(number)
    expect stored_logbook(tab).deeds == days(7) + dabs
    expect day_shown(tab) == "Day 7 of 42" and messages(tab).is_empty()
  }
}

type Move = wait_a_day | tip | dab | hear(count: Int) | close_and_reopen

// Opening a page is slow, so these are a few long histories, and not hundreds of short ones.
fn moves_from(seed: u32) -> List<(Int, Move)> {
  List.filled_by(24, at => {
    move: Move = match luck.draw(seed, at) {
      0..=199 => :wait_a_day
      200..=349 => :tip
      350..=499 => :dab
      500..=919 => :hear(1 + luck.draw(seed, at + 100) % 5)
      else => :close_and_reopen
    }

    (luck.draw(seed, -at - 1) / 500, move)
  })
}

test "however late each window hears of the other, every deed is kept once, in the order done" {
  set_time_limit(180s)
  seed = u32(each(0..8))
  var windows = open_windows([]), done = List<Deed>(), poses = [Pose {}; 2]
  for (number, move) in moves_from(seed) {
    // Each window tends a cheese of its own, so that the save tells whose deed is whose.
    (key, recipe) = (number + 1, Recipe.all[number])
    match move {
      :wait_a_day => {
        windows.press(number, "d")
        done.push(:wait_a_day)
      }
      :tip => {
        windows.press(number, "{key} t")
        done.push(:turn(recipe, :tip))
        poses[number] = poses[number].after(:tip)
      }
      :dab => {
        windows.press(number, "{key} s")
        windows.act(number, tab => tab.press_in(css(".easel"), "enter"))
        done.push(:tend(recipe, :salt, :around(poses[number].own_spot(cube.middle_of(:front)))))
      }
      :hear(count) => for _ in 0..count { windows.hear_one(number) }
      :close_and_reopen => {
        windows.close(number)
        windows.reopen(number)
      }
    }
  }

  // In half of the histories, neither window stays open for long enough to hear the rest.
  if seed % 2 == 1 {
    for number in 0..2 { windows.close(number) }
    for number in 0..2 { windows.reopen(number) }
  }

  windows.settle()
  expect_everywhere(windows, done)
}

// Each window has these deeds in its save, and shows what they grow.
fn expect_everywhere(windows: Windows, deeds: [Deed]) {
  cellar = after(deeds)
  for view in windows.views {
    expect stored_logbook(view.tab) == Logbook { seed: 5, deeds }
    expect day_shown(view.tab) == "Day {cellar.day} of 42" and messages(view.tab).is_empty()
    for berth, cheese in cellar.cheeses[..2] {
      view.tab.press("{berth + 1}")
      climate = cheese.rind.at(cheese.pose.own_spot(cube.middle_of(:front))).climate
      expect gauges(view.tab) == [climate.moisture, climate.salt, climate.acidity]
    }
  }
}

// Every way in which one window's deed can leave no room for another's.
table Clash  | words: Str {
  last_day   | "Your wait was lost, since another window had already ended the ripening."
  last_space | "The damp box is full."
  turn       | "Another window had already cut Blanche, so what you did to her was lost."
  salt       | "Another window had already cut Blanche, so what you did to her was lost."
  switch     | "Another window had already cut Blanche, so what you did to her was lost."
  move       | "Another window had already cut Blanche, so what you did to her was lost."
  new_batch  | "Another window has started a new batch, so what you just did was lost."
}

test "a deed that another window has made impossible is owned up to, once, in its own window" {
  set_time_limit(120s)
  clash = Clash.all[each(0..Clash.all.size)]
  var windows = open_windows(days(if clash == :last_day { 41 } else { 0 }))
  match clash {
    :last_day => windows.press(0, "d")
    :last_space => windows.press(0, "2 x")
    :turn | :salt | :switch | :move => windows.act(0, tab => cut_open(tab))
    :new_batch => windows.act(0, tab => clear_the_shelf(tab))
  }

  first = stored_logbook(windows.tab(0))
  windows.press(1, match clash {
    :last_day | :new_batch => "d"
    :last_space | :move => "x"
    :turn => "t"
    :salt => "s a"
    :switch => "k"
  })

  windows.settle()
  expect messages(windows.tab(0)).is_empty() and messages(windows.tab(1)) == [clash.words]
  for view in windows.views { expect stored_logbook(view.tab).replay() == first.replay() }

  // Another crossing has each window grow the cellar again.
  windows.tab(1).click("Dismiss")
  windows.press(0, "3 t")
  windows.press(1, "4 t")
  windows.settle()
  expect windows.views.all(view => messages(view.tab).is_empty())
}

test "a stroke that's under way when another window cuts her, or clears the shelf, is owned up to" {
  set_time_limit(120s)
  clash = each(Clash.salt, Clash.new_batch)
  var windows = open_windows([])
  windows.tab(1).resize(800, 500)
  windows.press(1, "s")
  point_at(windows.tab(1), 0.4, 0.42)
  windows.tab(1).pointer_down()
  windows.act(0, tab => if clash == :salt { cut_open(tab) } else { clear_the_shelf(tab) })
  windows.settle()
  wait(1m)
  tab = windows.tab(1)
  expect messages(tab) == [clash.words]

  // The page had been scrolled down to her, but the words are in sight, and cover nothing.
  box = tab.bounding_box(role(:alert))
  expect box.y >= 0 and box.y + box.height <= 500
  expect tab.bounding_boxes(css("main, button")).all(other => not other.overlaps(box))
}

test "a new batch and its first deeds outlast a late save of the old one" {
  set_time_limit(120s)
  var windows = open_windows([:wait_a_day])
  windows.act(0, tab => clear_the_shelf(tab))
  windows.press(0, "t")
  next = stored_logbook(windows.tab(0))
  windows.press(1, "d")
  if each(false, true) {
    for number in 0..2 { windows.close(number) }
    for number in 0..2 { windows.reopen(number) }
  }

  windows.settle()
  expect next.seed != 5 and next.deeds == [Deed.turn(:blanche, :tip)]
  for view in windows.views {
    expect stored_logbook(view.tab) == next and day_shown(view.tab) == "Day 0 of 42"
  }
}
