// A track's section records, and the dream time that they add up to.
import json { Json }
import ./logbook { Entry }
import ./timing { Seconds, Section }

// `number` is the run that set it.
pub data Record { split: Seconds, number: Int }
pub Record is Json

// Only a run whose time stands sets records, so a track has all four or none.
pub type Records { sections: [Record; 4] }
  claim every record in @sections { record.split > 0.00 }

pub Records is Json

pub fn Records.at(self, section: Section) -> Record { @sections[Int(section)] }

pub fn Records.dream_time(self) -> Seconds {
  claim result.units
    == @at(:start).split.units
      + @at(:upper).split.units
      + @at(:middle).split.units
      + @at(:lower).split.units

  [start, upper, middle, lower] = @sections
  start.split + upper.split + middle.split + lower.split
}

// The sections in which a run holds the record, from the top of the track down.
pub fn Records.held_by(self, number: Int) -> List<Section> {
  claim every section: Section { result.has(section) == (@at(section).number == number) }

  Section.all.filter(section => @at(section).number == number)
}

// The records once some more runs are counted, in whatever order they come.
pub fn records_of(entries: [Entry], known: Records? = none) -> Records? {
  var records = known
  for entry in entries { records = counting(entry, records) }
  records
}

fn counting(entry: Entry, known: Records?) -> Records? {
  if entry.time() is none { return known }
  Records {
    sections: [
      record_after(entry, known, :start),
      record_after(entry, known, :upper),
      record_after(entry, known, :middle),
      record_after(entry, known, :lower),
    ],
  }
}

fn record_after(entry: Entry, known: Records?, section: Section) -> Record {
  own = Record { split: entry.sheet.splits[Int(section)], number: entry.number }
  held = known?.at(section) else return own
  if (own.split, own.number) < (held.split, held.number) { own } else { held }
}
