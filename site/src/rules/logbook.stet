// The runs that have been made on one track.
import json { Json }
import ./entry { Entry }
import ./records { Record, Records, are_records, records_of }
import ./run { Run }
import ./timing { Seconds, Section }
import ./tiredness { fresh }

pub const capacity = 40

// At one run a second, this many would take over thirty years.
pub const most_runs = 1_000_000_000

// The oldest entry is first. `dropped` has the records among just the runs that have left the book,
// so that a run which is still on the ice can be left out of the track's records.
pub type Logbook {
  pub readonly entries: List<Entry>,
  pub readonly runs_made: Size,
  dropped: Records? = none,
}
  claim @entries.size <= capacity
  claim @runs_made <= most_runs
  claim every entry in @entries { entry.number <= @runs_made }
  // Tiredness never touches practice.
  claim every entry in @entries { entry.crew.tiredness == fresh }
  // allow(slow-guard): The first claim keeps the list short.
  claim every later in 0..@entries.size {
    every earlier in 0..later { @entries[earlier].number < @entries[later].number }
  }
  // No record belongs to a run that's yet to be made.
  claim if @dropped is some(kept) {
    every section in Section.all { kept.at(section).number <= @runs_made }
  }

pub Logbook is Json

pub fn Logbook.new() -> Logbook { Logbook { entries: [], runs_made: 0 } }

// The entries, leaving out the one with that number.
pub fn Logbook.entries_except(self, number: Int?) -> List<Entry> {
  claim every entry in result { @entries.has(entry) and entry.number != number }
  claim every entry in @entries { entry.number == number or result.has(entry) }

  @entries.filter(entry => entry.number != number)
}

// The track's records, which count the runs that have been dropped. The entry numbered `except`
// is left out.
pub fn Logbook.records(self, except: Int? = none) -> Records? {
  claim are_records(result, @entries_except(except), @dropped)

  records_of(@entries_except(except), known: @dropped)
}

// Adds a run, and returns its number. A full book makes room by dropping its oldest run, but spares
// the two whose ghosts the new run may race: the best so far, and the one numbered `chosen`.
pub fn Logbook.record(edit self, run: Run, chosen: Int? = none) -> Int {
  proved require run.crew.tiredness == fresh
  proved require @runs_made < most_runs
  claim result == old @runs_made + 1 and @runs_made == result
  claim @entries.last() is some(last)
    and last.number == result
    and last.plan == run.plan
    and last.crew == run.crew
    and last.sheet == run.sheet
  claim if old @entries.size < capacity { @entries[..@entries.size - 1] == old @entries }

  // A full book drops just one run, which is the oldest that isn't spared.
  claim if old @entries.size == capacity {
    dropped = if not is_spared(old @entries, 0, chosen) {
      0
    } else if not is_spared(old @entries, 1, chosen) {
      1
    } else {
      2
    }

    @entries[..@entries.size - 1] == old @entries[..dropped] + old @entries[dropped + 1..]
  }

  // The best run is never lost, and so nor is the best time.
  claim every at, before in old @entries {
    if is_best(old @entries, at) { @entries.has(before) }
  }

  claim every before in old @entries {
    if before.time() is some(time) {
      any kept in @entries { is_as_fast(kept, time) }
    }
  }

  // Nor is the run that the player has chosen to race against.
  claim every before in old @entries {
    if before.number == chosen { @entries.has(before) }
  }

  // Whichever run is dropped, a record changes hands only to a faster split whose time stands.
  claim every section: Section {
    records_in(self)?.at(section)
      == record_after(records_in(old self)?.at(section), section, run, result)
  }

  // No record is ever lost, or gets slower.
  claim if records_in(old self) is some(before) {
    records_in(self) is some(after)
      and every section: Section { after.at(section).split <= before.at(section).split }
  }

  // Leaving the new run out gives the records as they were, for while it's on the ice.
  claim every section: Section {
    records_of(@entries[..@entries.size - 1], known: @dropped)?.at(section)
      == records_in(old self)?.at(section)
  }

  if @entries.size == capacity {
    best = best_index(@entries)
    var oldest = 0
    while oldest == best or @entries[oldest].number == chosen { oldest += 1 }
    @dropped = records_of([@entries.remove(oldest)], known: @dropped)

    // The run has only moved from the entries to `dropped`, so the track's records are as they
    // were.
    prove are_records(records_of(@entries, known: @dropped), old @entries, old @dropped)
  }

  prove every section: Section {
    records_of(@entries, known: @dropped)?.at(section) == records_in(old self)?.at(section)
  }

  @runs_made += 1
  @entries.push(Entry.of(@runs_made, run))
  @runs_made
}

spec fn records_in(book: Logbook) -> Records? { records_of(book.entries, known: book.dropped) }

spec fn record_after(held: Record?, section: Section, run: Run, number: Int) -> Record? {
  if run.time() is none { return held }
  split = run.sheet.splits[Int(section)]
  if held is some(record) and record.split <= split { held } else { Record { split, number } }
}

spec fn is_spared(entries: [Entry], at: Int, chosen: Int?) -> Bool {
  is_best(entries, at) or entries[at].number == chosen
}

spec fn is_as_fast(entry: Entry, time: Seconds) -> Bool {
  entry.time() is some(own) and own <= time
}

// This entry has a time, no other is faster, and none before it is as fast.
spec fn is_best(entries: [Entry], at: Int) -> Bool {
  0 <= at < entries.size and entries[at].time() is some(time) and every index, entry in entries {
    if entry.time() is some(other) { time < other or (time == other and at <= index) }
  }
}

// The fastest entry whose time stands. A tie goes to the one that came first.
pub fn best_of(entries: [Entry]) -> Entry? {
  claim (result is none) == every entry in entries { entry.time() is none }
  claim if result is some(best) {
    entries.has(best) and every entry in entries {
      if entry.time() is some(time) { is_as_fast(best, time) }
    }
  }

  claim if result is some(best) {
    any at, entry in entries { entry == best and is_best(entries, at) }
  }

  entries[try best_index(entries)]
}

fn best_index(entries: [Entry]) -> Size? {
  claim if result is some(at) {
    is_best(entries, at)
  } else {
    every entry in entries { entry.time() is none }
  }

  var best: Size? = none
  for index, entry in entries {
    invariant if best is some(at) {
      is_best(entries[..index], at)
    } else {
      every seen in entries[..index] { seen.time() is none }
    }

    time = entry.time() else continue
    if best is some(at) and entries[at].time() is some(record) and record <= time { continue }
    best = index
  }

  best
}
