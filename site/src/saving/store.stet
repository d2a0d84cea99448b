// The browser's storage, which holds the save and its slips.
//
// A window hears of another's writes late, and can't lock the storage, so one save may replace
// another that it never saw. So each entry is also stored as a slip, under a key of its own.
import json
import storage
import ../rules/history { History, Save, Slip, Stamp }

pub const save_key = "living-rind"
const slip_prefix = "living-rind.slip."

live saved = storage.slot(save_key, Save { seed: 0 })

// Whether the page opened on text that it couldn't read. The slot keeps that text at the next save.
pub var was_save_unreadable = @saved.is_unreadable

data Stored { save: Text?, slip_keys: List<Text> = [] }

// Storage as this window last read or wrote it. The slot can't be asked whether it has the newest
// save, since it stops following other windows once a save has failed.
var last_seen = Stored { save: Storage.get(:local, save_key) }

// For a page that's opening. It's none if there's no save, or one that can't be read.
pub fn found_history() -> History? { @saved.found?.history() }

pub fn has_readable_save() -> Bool { @saved.found is not none }

pub fn has_save() -> Bool { Storage.get(:local, save_key) is not none }

pub fn has_slip(stamp: Stamp) -> Bool { Storage.get(:local, slip_key(stamp)) is not none }

// Marks what's stored as seen. If any of it is new, this returns the save, unless it's unreadable.
pub fn take_news() -> History? {
  stored = stored_now()
  if stored == @last_seen { return none }
  @last_seen = stored
  json.try_decode<Save>(try stored.save)?.history()
}

pub fn slips_missing_from(history: History) -> List<Slip> {
  known = Set.of(history.entries.map(entry => slip_key(entry.stamp)))
  slip_keys()
    .filter(key => not known.has(key))
    .filter_map(key => json.try_decode<Slip>(try Storage.get(:local, key)))
}

// Returns false if the browser wouldn't store it.
pub fn write_save(history: History) -> Bool {
  write(() => {
    @saved.set(history.save())
    not @saved.has_failed
  })
}

pub fn write_slip(slip: Slip) {
  text = json.encode(slip)
  _ = write(() => Storage.set(:local, slip_key(slip.entry.stamp), text))
}

pub fn discard_slips() {
  for key in slip_keys() { _ = Storage.set(:local, key, none) }
  @last_seen.slip_keys.clear()
}

// The slips are only a second copy, so they give up their room when storage is full.
fn write(attempt: fn() -> Bool) -> Bool {
  var is_written = attempt()
  if not is_written and not slip_keys().is_empty() {
    discard_slips()
    is_written = attempt()
  }

  @last_seen = stored_now()
  is_written
}

fn stored_now() -> Stored {
  Stored { save: Storage.get(:local, save_key), slip_keys: slip_keys() }
}

fn slip_key(stamp: Stamp) -> Text { "{slip_prefix}{stamp.0}.{stamp.1}" }

fn slip_keys() -> List<Text> {
  Storage.keys(:local).filter(key => key.starts_with(slip_prefix))
}
