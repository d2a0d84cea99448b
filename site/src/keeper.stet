// The page's one cellar, and the history that it's saved as. Every change to it is a deed.
//
// A tab hears of another's writes late, and can't lock the storage, so one save may replace another
// that it never saw. So each entry is also stored as a slip, under a key of its own, and a tab that
// finds an entry missing from the save puts it back.
import json
import storage
import widgets/toasts
import ./rules/cellar { Cellar, Deed }
import ./rules/history { Entry, History, Save, Slip, Stamp }

const save_key = "living-rind"
const slip_prefix = "living-rind.slip."

live saved = storage.slot(save_key, Save { seed: 0 })
live other_tabs = storage.watch(save_key, on.outside_change: follow_other_tabs())

data Stored { save: Text?, slip_keys: List<Text> = [] }

// Storage as this tab last read or wrote it. The slot can't be asked whether it has the newest
// save, since it stops following other tabs once a save has failed.
var last_seen = Stored { save: Storage.get(:local, save_key) }

// Whether the page opened on text that it couldn't read. The slot keeps that text at the next save.
pub var was_save_unreadable = @saved.is_unreadable

var history = @saved.found?.history() else History(random_number())
pub var cellar = @history.logbook().replay()

// The deeds that have been done since the history's last, which storage doesn't have yet.
var unsaved = List<Deed>()

// The entries that this tab has to speak up for, if another's deeds undo them.
var own_entries = Set<Stamp>()

// What this tab has to say of deeds that it couldn't keep, until the visitor dismisses it.
pub var losses = List<Text>()

// It tells one batch from the next.
pub type Batch = distinct u32

pub live batch = Batch(@history.seed)

// Another tab can start a new batch during any wait, so what goes on after one has to ask this.
pub fn is_current(asked_of: Batch) -> Bool {
  follow_other_tabs()
  if asked_of != @batch { own_up(lost_to_new_batch) }
  asked_of == @batch
}

fn random_number() -> u32 { u32(Random.below(1 << 32)) }

pub fn perform(deed: Deed) {
  perform_unsaved(deed)
  save()
}

// A stroke is dozens of deeds, so it's saved once, at its end.
pub fn perform_unsaved(deed: Deed) {
  if not @cellar.allows(deed) { return explain_refusal(deed) }
  @cellar.apply(deed)
  @unsaved.push(deed)
}

fn explain_refusal(deed: Deed) {
  if deed is :move(recipe, place) and @cellar.cheese(recipe).could_go_to(place) {
    toasts.show("The {place.title.lower_ascii()} is full.")
  }
}

// The deed was allowed when it was done, but another tab's have turned out to come first.
fn explain_loss(deed: Deed) {
  match deed {
    :wait_a_day =>
      own_up("Your wait was lost, since another window had already ended the ripening.")
    :move(recipe, _) if not @cellar.cheese(recipe).is_cut => explain_refusal(deed)
    :move(recipe, _)
      | :turn(recipe, _)
      | :tend(recipe, _, _)
      | :cut(recipe)
      | :keep_turned(recipe, _) =>
        own_up("Another window had already cut {recipe.title}, so what you did to her was lost.")
    :rinse_brush => {}
  }
}

const lost_to_new_batch = "Another window has started a new batch, so what you just did was lost."

fn own_up(words: Text) {
  if not @losses.has(words) { @losses.push(words) }
}

pub fn dismiss(words: Str) { @losses.retain(other => other != words) }

pub fn save() {
  follow_other_tabs()
  if not @unsaved.is_empty() { save_entry() }
}

fn save_entry() {
  entry = Entry { stamp: @history.next_stamp(Clock.now().ms(), random_number()), deeds: @unsaved }
  var next = @history
  next.add(entry)
  if not overwrite(next) { return }

  // A slip comes after its save, so one that's found beside a save with no entries is out of date.
  slip = json.encode(Slip { seed: next.seed, batch_number: next.batch_number, entry })
  _ = write(() => Storage.set(:local, slip_key(entry.stamp), slip))
  if not entry.deeds.is_empty() { @own_entries.add(entry.stamp) }
  @history = next
  @unsaved.clear()
}

fn overwrite(history: History) -> Bool {
  write(() => {
    @saved.set(history.save())
    not @saved.has_failed
  })
}

// The slips are only a second copy, so they give up their room when storage is full.
fn write(attempt: fn() -> Bool) -> Bool {
  var is_written = attempt()
  if not is_written and not slip_keys().is_empty() {
    discard_slips()
    is_written = attempt()
  }

  @last_seen = stored_now()
  is_written
}

fn stored_now() -> Stored {
  Stored { save: Storage.get(:local, save_key), slip_keys: slip_keys() }
}

fn slip_key(stamp: Stamp) -> Text { "{slip_prefix}{stamp.0}.{stamp.1}" }

fn slip_keys() -> List<Text> {
  Storage.keys(:local).filter(key => key.starts_with(slip_prefix))
}

fn discard_slips() {
  for key in slip_keys() { _ = Storage.set(:local, key, none) }
  @last_seen.slip_keys.clear()
}

task open_storage {
  if @saved.found is none { discard_slips() }

  // Otherwise each tab would make up a batch of its own, and all but one would be lost.
  if Storage.get(:local, save_key) is none { save_entry() }
  follow_other_tabs()
}

task save_on_leaving {
  loop {
    await Window.wait_for(["pagehide", "visibilitychange"])
    save()
  }
}

pub fn start_new_batch() {
  @history = History(random_number(), batch_number: @history.batch_number + 1)
  @cellar = Cellar(@history.seed)
  @unsaved.clear()
  @own_entries.clear()
  discard_slips()
  save_entry()
}

fn follow_other_tabs() {
  stored = stored_now()
  if stored == @last_seen { return }
  @last_seen = stored
  theirs = json.try_decode<Save>(stored.save else return)?.history() else return
  newest = completed(theirs)
  if newest != theirs { _ = overwrite(newest) }
  if newest != @history { catch_up(newest) }
}

// The save's history, with any entry that it has missed.
fn completed(take history: History) -> History {
  // An older page's save has no entries, but does have their deeds.
  if history.entries.is_empty() {
    discard_slips()
    return history
  }

  known = Set.of(history.entries.map(entry => slip_key(entry.stamp)))
  for key in slip_keys() {
    if known.has(key) { continue }
    history.add_slip(json.try_decode<Slip>(Storage.get(:local, key) else continue) else continue)
  }

  history.join(@history)
  history
}

// What this tab hasn't saved goes after the others' deeds, unless its batch has been given away.
fn catch_up(take newest: History) {
  if newest.seed != @history.seed { give_up_batch() }
  logbook = newest.logbook()

  // Replaying six weeks takes a moment, so this does only what's new if it can.
  var start = 0
  if @unsaved.is_empty() and logbook.deeds_since(@history.logbook()) is some(news) {
    start = logbook.deeds.size - news.size
  } else {
    @cellar = Cellar(logbook.seed)
  }

  for at in start..logbook.deeds.size {
    deed = logbook.deeds[at]
    if not @cellar.allows(deed) and newest.stamp_of(at) is some(stamp) {
      if @own_entries.swap_remove(stamp) { explain_loss(deed) }
    }

    @cellar.apply(deed)
  }

  @history = newest
  for deed in replace(edit @unsaved, []) {
    if @cellar.allows(deed) { perform_unsaved(deed) } else { explain_loss(deed) }
  }
}

// The tab that started the new batch has discarded each slip that it had heard of.
fn give_up_batch() {
  was_unheard = @own_entries.any(stamp => Storage.get(:local, slip_key(stamp)) is not none)
  if was_unheard or not @unsaved.is_empty() { own_up(lost_to_new_batch) }
  @unsaved.clear()
  @own_entries.clear()
}
