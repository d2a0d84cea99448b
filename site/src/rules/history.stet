// A logbook that several windows write in. Each save adds an entry with a stamp of its own, so two
// copies that have drifted apart can be joined with nothing lost, and nothing done twice.
import json { Json }
import ./cellar { Deed, Logbook }

// When an entry was saved, in milliseconds, and a random number to tell two such apart.
pub type Stamp = (Int, u32)

pub data Entry { stamp: Stamp, deeds: List<Deed> }
pub Entry is Json

// One entry, stored by itself where no other window's save can replace it.
pub data Slip { seed: u32, batch_number: Int, entry: Entry }
pub Slip is Json { is_saved = true }

// A history as it's stored, which also reads as a Logbook. `entries` has each one's stamp and
// number of deeds, and they're the last of `deeds`.
pub data Save {
  seed: u32,
  deeds: List<Deed> = [],
  batch_number: Int = 0,
  entries: List<(Stamp, u32)> = [],
}

pub Save is Json

// The `earlier` deeds were saved by a page that made no entries.
pub type History {
  pub readonly seed: u32,
  pub readonly batch_number: Int,
  earlier: List<Deed> = [],
  pub readonly entries: List<Entry> = [],
}
  // The entries are in the order in which they were saved, and none is there twice.
  claim every later in 0..@entries.size {
    every before in 0..later { @entries[before].stamp < @entries[later].stamp }
  }

pub fn History.new(seed: u32, batch_number: Int = 0) -> History { History { seed, batch_number } }

pub fn History.has(self, stamp: Stamp) -> Bool { @entries.any(entry => entry.stamp == stamp) }

pub fn History.add(edit self, take entry: Entry) {
  // It loses no entry, and gains just this one.
  claim if old @has(entry.stamp) {
    identical(self, old self)
  } else {
    any at in 0..=old @entries.size {
      @entries == old @entries[..at] + [entry] + old @entries[at..]
    }
  }

  claim @seed == old @seed and @batch_number == old @batch_number and @earlier == old @earlier

  var at = @entries.size
  while at > 0 and @entries[at - 1].stamp > entry.stamp { at -= 1 }
  if at == 0 or @entries[at - 1].stamp != entry.stamp { @entries.insert(at, entry) }
}

// A later batch takes this one's place, and an earlier one's slip is too late to count.
pub fn History.add_slip(edit self, slip: Slip) {
  if slip.seed != @seed {
    if (slip.batch_number, slip.seed) < (@batch_number, @seed) { return }
    self = History(slip.seed, batch_number: slip.batch_number)
  }

  @add(slip.entry)
}

// Adds the other's entries, unless an older page has since made them part of `earlier`.
pub fn History.join(edit self, other: History) {
  if @seed != other.seed or @earlier != other.earlier { return }
  for entry in other.entries { @add(entry) }
}

// It comes after every entry so far, even if the clock has been put back.
pub fn History.next_stamp(self, now: Int, tag: u32) -> Stamp {
  claim every entry in @entries { entry.stamp < result }

  (if @entries.last() is some(last) { max(now, last.stamp.0 + 1) } else { now }, tag)
}

pub fn History.logbook(self) -> Logbook {
  Logbook { seed: @seed, deeds: @earlier + @entries.flat_map(entry => entry.deeds) }
}

// The entry that a deed of the logbook came in.
pub fn History.stamp_of(self, position: Int) -> Stamp? {
  var start = @earlier.size
  for entry in @entries {
    if start <= position < start + entry.deeds.size { return entry.stamp }
    start += entry.deeds.size
  }

  none
}

pub fn History.save(self) -> Save {
  Save {
    seed: @seed,
    deeds: @logbook().deeds,
    batch_number: @batch_number,
    entries: @entries.map(entry => (entry.stamp, u32(entry.deeds.size))),
  }
}

// If the entries don't fit the deeds, the save was changed by hand, and only its deeds count.
pub fn Save.history(self) -> History {
  unstamped = History { seed: @seed, batch_number: @batch_number, earlier: @deeds }
  var start = @deeds.size - @entries.sum(((_, size)) => Int(size))
  if start < 0 { return unstamped }
  var history = History { seed: @seed, batch_number: @batch_number, earlier: @deeds[..start] }
  for (stamp, size) in @entries {
    if history.entries.last() is some(last) and last.stamp >= stamp { return unstamped }
    history.add(Entry { stamp, deeds: @deeds[start..start + size] })
    start += size
  }

  history
}
