// Two windows that act at once. In a real browser, each has its own copy of the storage, and hears
// of the other's writes late. So here each is in a browser of its own, and the test carries them.
import json
import test_tabs { BrowserTab, css, open_blank_tab, wait }
import ./helpers { day_shown, drag, stored_logbook }
import ./rules/cellar { Deed, Logbook }

with test_tabs

data Write { from: Int, key: Text, value: Text? }

// `heard` is how many of the writes have reached it.
data View { tab: BrowserTab, stored: Map<Text, Text> = Map(), heard: Int = 0 }
data Windows { views: List<View>, writes: List<Write> = [] }

fn blank_window(number: Int) -> BrowserTab {
  tab = open_blank_tab(browser: "window {number}")
  tab.set_reduced_motion(true)
  tab
}

fn open_windows(deeds: [Deed]) -> Windows {
  var windows = Windows { views: List.filled_by(2, number => View { tab: blank_window(number) }) }
  text = json.encode(Logbook { seed: 5, deeds })
  for edit view in windows.views {
    view.tab.store(:local, "living-rind", text)
    view.stored["living-rind"] = text
    view.tab.visit("/")
  }

  windows
}

fn Windows.tab(self, number: Int) -> BrowserTab { @views[number].tab }

// Notes what a window has written since it was last looked at.
fn Windows.collect(edit self, from: Int) {
  tab = @tab(from)
  stored = Map.of(tab.stored_keys(:local), key => (key, tab.stored(:local, key) else ""))
  for key in @views[from].stored.keys() {
    if not stored.has(key) { @writes.push(Write { from, key, value: none }) }
  }

  for key, value in stored {
    if @views[from].stored.get(key) != value { @writes.push(Write { from, key, value }) }
  }

  @views[from].stored = stored
}

fn Windows.act(edit self, number: Int, steps: fn(BrowserTab)) {
  steps(@tab(number))
  wait(100ms)
  @collect(number)
}

fn Windows.press(edit self, number: Int, keys: Str) {
  @act(number, tab => for key in keys.words() { tab.press(key) })
}

// The last write to a key wins, so a window ignores one that came before a write of its own.
fn Windows.hear_one(edit self, number: Int) {
  write = copy (@writes.get(@views[number].heard) else return)
  is_stale = @writes[@views[number].heard..].any(own => own.from == number and own.key == write.key)
  @views[number].heard += 1
  if is_stale { return }
  @tab(number).store(:local, write.key, write.value)
  if write.value is some(value) {
    @views[number].stored[write.key] = value
  } else {
    _ = @views[number].stored.swap_remove(write.key)
  }

  @collect(number)
}

// The windows have to stop answering each other's writes, too.
fn Windows.settle(edit self) {
  for _ in 0..200 {
    for number in 0..2 { @hear_one(number) }
  }

  expect @views.all(view => view.heard == @writes.size)
}

fn Windows.close(edit self, number: Int) {
  @tab(number).close()
  @views[number].tab = blank_window(number)
  @collect(number)
}

// A page that's opened finds all that has been written so far.
fn Windows.reopen(edit self, number: Int) {
  while @views[number].heard < @writes.size { @hear_one(number) }
  @act(number, tab => tab.visit("/"))
}

fn messages(tab: BrowserTab) -> List<Text> {
  tab.texts(css(".toast")).map(text => text.replace(" ×", ""))
}

test "a day's wait in each of two windows at once passes two days, and tips her once" {
  set_time_limit(120s)
  three_days = [Deed.keep_turned(:blanche, true)] + List.filled(3, Deed.wait_a_day)
  var windows = open_windows(three_days)
  for number in 0..2 { windows.press(number, "d") }
  windows.settle()

  for number in 0..2 {
    tab = windows.tab(number)
    expect day_shown(tab) == "Day 5 of 42" and messages(tab).is_empty()
    expect stored_logbook(tab).deeds == three_days + [Deed.wait_a_day, :wait_a_day]
    expect stored_logbook(tab).replay().cheese(:blanche).pose.underside() == :front
    tab.reload()
    expect day_shown(tab) == "Day 5 of 42"
  }
}

test "salt that's rubbed on while a week passes in another window is kept, and so is the week" {
  set_time_limit(120s)
  var windows = open_windows([])
  windows.press(1, "3 s")
  windows.act(0, tab => tab.click("A week"))
  windows.act(0, _ => wait(500ms))
  windows.act(1, tab => drag(tab, (0.3, 0.5), (0.5, 0.5)))
  dabs = stored_logbook(windows.tab(1)).deeds
  expect dabs.size >= 5
  windows.settle()

  for number in 0..2 {
    tab = windows.tab(number)
    expect stored_logbook(tab).deeds == List.filled(7, Deed.wait_a_day) + dabs
    expect day_shown(tab) == "Day 7 of 42" and messages(tab).is_empty()
  }
}
