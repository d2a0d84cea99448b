import json

const tip = Deed.turn(:blanche, :tip)

fn history_of(entries: [Entry]) -> History {
  var history = History(5)
  for entry in entries { history.add(entry) }
  history
}

test "a history reads back from its save, which an older page reads as its logbook" (
  earlier: List<Deed>,
  entries: List<Entry>,
) {
  var history = Save { seed: 5, deeds: earlier, batch_number: 2 }.history()
  for entry in entries { history.add(entry) }
  text = json.encode(history.save())
  expect json.decode<Save>(text).history() == history
  expect json.decode<Logbook>(text) == history.logbook()
}

test "an older page's save keeps its deeds, and so does one whose entries don't fit" (
  deeds: List<Deed>,
  entries: List<(u8, u8)>,
) {
  logbook = Logbook { seed: 5, deeds }
  var save = json.decode<Save>(json.encode(logbook))
  expect save.history().logbook() == logbook
  save.entries = entries.map(((time, size)) => ((Int(time), u32(0)), u32(size % 3)))
  expect save.history().logbook() == logbook
}

test "two copies end the same whichever joins the other, with each entry once" (
  times: List<(u8, Bool, Bool)>,
) {
  entries = List.filled_by(times.size, at => Entry {
    stamp: (Int(times[at].0), u32(at)),
    deeds: [Deed.keep_turned(:indigo, times[at].1)],
  })

  ours = history_of(entries.filter(entry => times[entry.stamp.1].1))
  theirs = history_of(entries.filter(entry => not times[entry.stamp.1].1 or times[entry.stamp.1].2))
  var joined = copy ours, reversed = copy theirs
  joined.join(theirs)
  reversed.join(ours)
  expect joined == reversed and joined.entries == entries.sorted_by(entry => entry.stamp)
}

test "entries that an older page has saved again as plain deeds aren't added twice" {
  ours = history_of([Entry { stamp: (1, 0), deeds: [tip] }])
  var theirs = Save { seed: 5, deeds: [tip, :wait_a_day] }.history()
  theirs.add(Entry { stamp: (2, 0), deeds: [:rinse_brush] })
  theirs.join(ours)
  expect theirs.logbook().deeds == [tip, :wait_a_day, :rinse_brush]
}

test "two batches that were started at once end as the same one" {
  slips = [u32(6), 7].map(seed => Slip {
    seed,
    batch_number: 1,
    entry: Entry { stamp: (1, seed), deeds: [] },
  })

  for order in [slips, slips.reversed()] {
    var history = History(9)
    for slip in order { history.add_slip(slip) }
    expect history.seed == 7 and history.entries == [slips[1].entry]
  }
}

test "a deed is traced to the entry that it came in" {
  var history = Save { seed: 5, deeds: [tip] }.history()
  for (time, size) in [(1, 2), (2, 0), (3, 1)] {
    history.add(Entry { stamp: (time, 0), deeds: List.filled(size, tip) })
  }

  expect List.filled_by(5, at => history.stamp_of(at)?.0) == [none, some(1), some(1), some(3), none]
}
