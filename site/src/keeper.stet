// The page's one cellar, and the logbook that it's saved as. Every change to it is a deed.
import json
import storage
import widgets/toasts
import ./rules/cellar { Deed, Logbook }

const save_key = "living-rind"

live saved = storage.slot(save_key, Logbook { seed: 0 }, on.outside_change: follow_other_tab())

// The save as this tab last read or wrote it. The slot can't be asked whether that's still the
// newest, since it stops following other tabs once a save has failed.
var last_seen = Storage.get(:local, save_key)

// Whether the page opened on text that it couldn't read. The slot keeps that text at the next save.
pub var was_save_unreadable = @saved.is_unreadable

var logbook = @saved.found else new_logbook()
pub var cellar = @logbook.replay()

// The logbook's last few deeds, which storage doesn't have yet.
var unsaved = List<Deed>()

// It tells one batch from the next.
pub type Batch = distinct u32

pub live batch = Batch(@logbook.seed)

// Another tab can start a new batch during any wait, so what goes on after one has to ask this.
pub fn is_current(asked_of: Batch) -> Bool {
  follow_other_tab()
  asked_of == @batch
}

fn new_logbook() -> Logbook { Logbook { seed: u32(Random.below(1 << 32)) } }

pub fn perform(deed: Deed) {
  perform_unsaved(deed)
  save()
}

// A stroke is dozens of deeds, so it's saved once, at its end.
pub fn perform_unsaved(deed: Deed) {
  if not @cellar.allows(deed) { return explain_refusal(deed) }
  record(deed)
  @unsaved.push(deed)
}

// It's said here, since a move that wasn't saved can still lose its space to another tab's.
fn explain_refusal(deed: Deed) {
  if deed is :move(recipe, place) and @cellar.cheese(recipe).could_go_to(place) {
    toasts.show("The {place.title.lower_ascii()} is full.")
  }
}

fn record(deed: Deed) {
  @cellar.apply(deed)
  @logbook.deeds.push(deed)
}

pub fn save() {
  follow_other_tab()
  if not @unsaved.is_empty() { overwrite() }
}

fn overwrite() {
  @saved.set(@logbook)
  if @saved.has_failed { return }
  @unsaved.clear()
  @last_seen = Storage.get(:local, save_key)
}

// Otherwise each tab would make up a batch of its own, and all but one would be lost.
task save_first_batch {
  if Storage.get(:local, save_key) is none { overwrite() }
}

task save_on_leaving {
  loop {
    await Window.wait_for(["pagehide", "visibilitychange"])
    save()
  }
}

pub fn start_new_batch() {
  open(new_logbook())
  overwrite()
}

fn open(take logbook: Logbook) {
  @cellar = logbook.replay()
  @logbook = logbook
  @unsaved.clear()
}

// What this tab hasn't saved goes after the other's deeds, unless its batch has been given away.
fn follow_other_tab() {
  text = Storage.get(:local, save_key) else return
  if text == @last_seen { return }
  @last_seen = text
  theirs = json.try_decode<Logbook>(text) else return

  // Replaying six weeks takes a moment, so this does only what's new if it can.
  if @unsaved.is_empty() and theirs.deeds_since(@logbook) is some(news) {
    for deed in news { record(deed) }
    return
  }

  ours = if theirs.seed == @logbook.seed { copy @unsaved } else { [] }
  open(theirs)
  for deed in ours { perform_unsaved(deed) }
}
