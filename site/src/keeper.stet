// The page's one cellar, and the history that it grows from. Every change to it is a deed, which is
// saved for the other windows. This one catches up with theirs whenever it hears of them or saves.
import storage
import ./rules/cellar { Cellar, Deed }
import ./rules/history { Entry, History, Slip, Stamp }
import ./rules/places { Place }
import ./rules/recipes { Recipe }
import ./saving/joining
import ./saving/losses
import ./saving/store

var history = store.found_history() else History(random_number())
pub var cellar = @history.logbook().replay()

// The deeds that have been done since the history's last, which storage doesn't have yet.
var unsaved = List<Deed>()

// The entries that this window has to speak up for, if another's deeds undo them.
var own_entries = Set<Stamp>()

// It tells one batch from the next.
pub type Batch = distinct u32

pub live batch = Batch(@history.seed)

live other_windows = storage.watch(store.save_key, on.outside_change: catch_up())

task open_storage {
  if not store.has_readable_save() { store.discard_slips() }

  // Otherwise each window would make up a batch of its own, and all but one would be lost.
  if not store.has_save() { save_entry() }
  catch_up()
}

task save_on_leaving {
  loop {
    await Window.wait_for(["pagehide", "visibilitychange"])
    save()
  }
}

fn random_number() -> u32 { u32(Random.below(1 << 32)) }

pub fn perform(deed: Deed) {
  perform_unsaved(deed)
  save()
}

// A stroke is dozens of deeds, so it's saved once, at its end.
pub fn perform_unsaved(deed: Deed) {
  if not @cellar.allows(deed) { return losses.tell_of_refusal(@cellar, deed) }
  @cellar.apply(deed)
  @unsaved.push(deed)
}

pub fn move_cheese(recipe: Recipe, place: Place) {
  deed = Deed.move(recipe, place)
  if @cellar.allows(deed) { return perform(deed) }

  // Another window may have made room, so the move gets a second try on the newest cellar.
  begun_on = @batch
  if try_to_resume(begun_on) { perform(deed) }
}

// Work that has paused calls this before it goes on. It catches up with the other windows. If one
// has started a new batch meanwhile, it tells the visitor that the work is lost, and returns false.
pub fn try_to_resume(begun_on: Batch) -> Bool {
  catch_up()
  if begun_on != @batch { losses.tell_of_new_batch() }
  begun_on == @batch
}

pub fn start_new_batch() {
  @history = History(random_number(), batch_number: @history.batch_number + 1)
  @cellar = Cellar(@history.seed)
  @unsaved.clear()
  @own_entries.clear()
  store.discard_slips()
  save_entry()
}

pub fn save() {
  catch_up()
  if not @unsaved.is_empty() { save_entry() }
}

fn save_entry() {
  entry = Entry { stamp: @history.next_stamp(Clock.now().ms(), random_number()), deeds: @unsaved }
  var next = @history
  next.add(entry)
  if not store.write_save(next) { return }

  // A slip comes after its save, so one that's found beside a save with no entries is out of date.
  store.write_slip(Slip { seed: next.seed, batch_number: next.batch_number, entry })
  if not entry.deeds.is_empty() { @own_entries.add(entry.stamp) }
  @history = next
  @unsaved.clear()
}

// What this window hasn't saved goes after the others' deeds, unless its batch has been given away.
fn catch_up() {
  newest = joining.mend_save(@history) else return
  if newest == @history { return }
  if newest.seed != @history.seed { give_up_batch() }
  regrow(newest)
  @history = newest
  for deed in replace(edit @unsaved, []) {
    if @cellar.allows(deed) { perform_unsaved(deed) } else { losses.tell_of_clash(@cellar, deed) }
  }
}

// The window that started the new batch has discarded each slip that it had heard of.
fn give_up_batch() {
  was_unheard = @own_entries.any(stamp => store.has_slip(stamp))
  if was_unheard or not @unsaved.is_empty() { losses.tell_of_new_batch() }
  @unsaved.clear()
  @own_entries.clear()
}

// Grows the cellar from that history, and tells of this window's deeds that it rules out.
fn regrow(newest: History) {
  logbook = newest.logbook()

  // Replaying six weeks takes a moment, so this does only what's new if it can.
  var start = 0
  if @unsaved.is_empty() and logbook.deeds_since(@history.logbook()) is some(news) {
    start = logbook.deeds.size - news.size
  } else {
    @cellar = Cellar(logbook.seed)
  }

  for at in start..logbook.deeds.size {
    deed = logbook.deeds[at]
    if not @cellar.allows(deed) and newest.stamp_of(at) is some(stamp) {
      if @own_entries.swap_remove(stamp) { losses.tell_of_clash(@cellar, deed) }
    }

    @cellar.apply(deed)
  }
}
