// Lets a test have windows act at once. In a real browser, each has its own copy of the storage,
// and hears of the others' writes late. So here each is in a browser of its own, and the test
// relays them.
import test_tabs { BrowserTab, wait }
import ../helpers { Device, blank_window, open_after }
import ../rules/cellar { Deed }

pub data Write { from: Int, key: Text, value: Text? }

// `heard` is how many of the writes have reached it.
pub data View { tab: BrowserTab, stored: Map<Text, Text> = Map(), heard: Int = 0 }
pub data Windows { views: List<View>, writes: List<Write> = [] }

fn own_browser(number: Int) -> Device { Device { browser: "window {number}" } }

pub fn open_windows(deeds: [Deed], count: Size = 2) -> Windows {
  views = List.filled_by(count, number => {
    tab = open_after(deeds, device: own_browser(number))
    View { tab, stored: all_stored(tab) }
  })

  Windows { views }
}

fn all_stored(tab: BrowserTab) -> Map<Text, Text> {
  Map.of(tab.stored_keys(:local), key => (key, tab.stored(:local, key) else ""))
}

pub fn Windows.tab(self, number: Int) -> BrowserTab { @views[number].tab }

// Notes what a window has written since it was last looked at.
fn Windows.collect(edit self, from: Int) {
  stored = all_stored(@tab(from))
  for key in @views[from].stored.keys() {
    if not stored.has(key) { @writes.push(Write { from, key, value: none }) }
  }

  for key, value in stored {
    if @views[from].stored.get(key) != value { @writes.push(Write { from, key, value }) }
  }

  @views[from].stored = stored
}

pub fn Windows.act(edit self, number: Int, steps: fn(BrowserTab)) {
  steps(@tab(number))
  wait(100ms)
  @collect(number)
}

pub fn Windows.press(edit self, number: Int, keys: Str) {
  @act(number, tab => for key in keys.words() { tab.press(key) })
}

// The last write to a key wins, so a window ignores one that came before a write of its own.
pub fn Windows.hear_one(edit self, number: Int) {
  write = copy (@writes.get(@views[number].heard) else return)
  is_stale = @writes[@views[number].heard..].any(own => own.from == number and own.key == write.key)
  @views[number].heard += 1
  if is_stale { return }
  @tab(number).store(:local, write.key, write.value)
  if write.value is some(value) {
    @views[number].stored[write.key] = value
  } else {
    _ = @views[number].stored.swap_remove(write.key)
  }

  @collect(number)
}

// The windows have to stop answering each other's writes, too.
pub fn Windows.settle(edit self) {
  for _ in 0..200 {
    for number in 0..@views.size { @hear_one(number) }
  }

  expect @views.all(view => view.heard == @writes.size)
}

pub fn Windows.close(edit self, number: Int) {
  @tab(number).close()
  @views[number].tab = blank_window(device: own_browser(number))
  @collect(number)
}

// A page that's opened finds all that has been written so far.
pub fn Windows.reopen(edit self, number: Int) {
  while @views[number].heard < @writes.size { @hear_one(number) }
  @act(number, tab => tab.visit("/"))
}
