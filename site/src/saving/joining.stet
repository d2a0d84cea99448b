// Joins the three records of a cellar, any of which may have missed an entry: the save, the slips
// and this window's own history.
import ../rules/history { History }
import ./store

// If another window has written, this puts back each entry that the save has missed, and returns
// the history that's now saved.
pub fn mend_save(ours: History) -> History? {
  theirs = try store.take_news()

  // An older page's save has no entries, but does have their deeds, so its slips are out of date.
  if theirs.entries.is_empty() {
    store.discard_slips()
    return theirs
  }

  var joined = copy theirs
  for slip in store.slips_missing_from(theirs) { joined.add_slip(slip) }
  joined.join(ours)
  if joined != theirs { _ = store.write_save(joined) }
  joined
}
