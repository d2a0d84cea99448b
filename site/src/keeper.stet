// The page's one cellar, and the logbook that it's saved as. Every change to it is a deed.
import storage
import ./rules/cellar { Deed, Logbook }

live saved = storage.slot("living-rind", Logbook { seed: 0 }, on.outside_change: follow_other_tab())

var logbook = @saved.found else new_logbook()
pub var cellar = @logbook.replay()

fn new_logbook() -> Logbook { Logbook { seed: u32(Random.below(1 << 32)) } }

pub fn perform(deed: Deed) {
  perform_unsaved(deed)
  save()
}

// A stroke is dozens of deeds, so it's saved once, at its end.
pub fn perform_unsaved(deed: Deed) {
  if not @cellar.allows(deed) { return }
  @cellar.apply(deed)
  @logbook.deeds.push(deed)
}

pub fn save() { @saved.set(@logbook) }

pub fn start_new_batch() {
  open(new_logbook())
  save()
}

fn open(take logbook: Logbook) {
  @cellar = logbook.replay()
  @logbook = logbook
}

// Replaying six weeks takes a moment, so this does only what's new if it can.
fn follow_other_tab() {
  theirs = @saved.found else return
  news = theirs.deeds_since(@logbook) else return open(theirs)
  for deed in news { perform_unsaved(deed) }
}
