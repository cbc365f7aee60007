// A track's section records, and the dream time that they add up to.
import json { Json }
import ./entry { Entry }
import ./timing { Seconds, Section, longest_time }

// `number` is the run that set it.
pub data Record { split: Seconds, number: Int }
pub Record is Json

// Only a run whose time stands sets records, so a track has all four or none.
pub type Records { sections: [Record; 4] }
  claim every record in @sections { 0.00 < record.split <= longest_time }

pub Records is Json

pub fn Records.at(self, section: Section) -> Record { @sections[Int(section)] }

pub fn Records.dream_time(self) -> Seconds {
  claim result.units
    == @at(:start).split.units
      + @at(:upper).split.units
      + @at(:middle).split.units
      + @at(:lower).split.units

  [start, upper, middle, lower] = @sections
  start.split + upper.split + middle.split + lower.split
}

// The sections in which a run holds the record, from the top of the track down.
pub fn Records.held_by(self, number: Int) -> List<Section> {
  claim every section: Section { result.has(section) == (@at(section).number == number) }

  Section.all.filter(section => @at(section).number == number)
}

// A faster split comes first, and a tie goes to the earlier run.
spec fn is_no_worse(record: Record, split: Seconds, number: Int) -> Bool {
  record.split < split or (record.split == split and record.number <= number)
}

spec fn is_set_by(entry: Entry, section: Section, record: Record) -> Bool {
  entry.time() is not none
    and entry.number == record.number
    and entry.sheet.splits[Int(section)] == record.split
}

// A section's record is the one that was known, or the split of a run whose time stands. None of
// those beats it.
spec fn is_record(record: Record, section: Section, entries: [Entry], known: Records?) -> Bool {
  (known?.at(section) == record or any entry in entries { is_set_by(entry, section, record) })
    and (if known?.at(section) is some(held) { is_no_worse(record, held.split, held.number) })
    and every entry in entries {
      if entry.time() is not none {
        is_no_worse(record, entry.sheet.splits[Int(section)], entry.number)
      }
    }
}

pub spec fn are_records(found: Records?, entries: [Entry], known: Records?) -> Bool {
  match found {
    some(records) => every section: Section {
      is_record(records.at(section), section, entries, known)
    }
    none => known is none and every entry in entries { entry.time() is none }
  }
}

// The records once some more runs are counted, in whatever order they come.
pub fn records_of(entries: [Entry], known: Records? = none) -> Records? {
  claim are_records(result, entries, known)

  // The dream time is never slower than a time that stands, and so never slower than the best.
  claim every entry in entries {
    if entry.time() is some(time) { result is some(found) and found.dream_time() <= time }
  }

  var records = known
  for at, entry in entries {
    invariant are_records(records, entries[..at], known)

    records = counting(entry, records)
  }

  records
}

fn counting(entry: Entry, known: Records?) -> Records? {
  if entry.time() is none { return known }
  Records {
    sections: [
      better_record(entry, known, :start),
      better_record(entry, known, :upper),
      better_record(entry, known, :middle),
      better_record(entry, known, :lower),
    ],
  }
}

fn better_record(entry: Entry, known: Records?, section: Section) -> Record {
  own = Record { split: entry.sheet.splits[Int(section)], number: entry.number }
  held = known?.at(section) else return own
  if (own.split, own.number) < (held.split, held.number) { own } else { held }
}
