// The timekeeper: what the clock read at each gate, the splits, and whether the time stands.
import json { Json }
import ./crew { Crew }

// Every time is a whole number of hundredths of a second.
pub type Seconds = Decimal(2)

// A gate ends each section, and the last gate is the finish.
pub table Section | label: Str {
  start           | "Start"
  upper           | "Upper"
  middle          | "Middle"
  lower           | "Lower"
}

pub const gate_count = 4

// No run takes anything like an hour. The limit keeps sums of saved times from overflowing.
pub const longest_time: Seconds = 3600.00

// The clock is rounded once at each gate, and splits are the differences between those readings.
// Rounding each split by itself could leave their sum a hundredth or two out.
pub type Timesheet { pub readonly splits: List<Seconds>, pub readonly total: Seconds }
  claim @splits.sum(split => split.units) == @total.units
  claim @splits.size <= gate_count
  claim every split in @splits { split > 0.00 }
  claim @total <= longest_time

pub Timesheet is Json

pub fn Timesheet.new() -> Timesheet { Timesheet { splits: [], total: 0.00 } }

pub fn Timesheet.is_finished(self) -> Bool { @splits.size == gate_count }

pub fn Timesheet.pass_gate(edit self, clock: Seconds) {
  require not @is_finished() and @total < clock <= longest_time
  claim @total == clock
  claim @splits.size == old @splits.size + 1 and @splits[..@splits.size - 1] == old @splits

  @splits.push(clock - @total)
  @total = clock
}

// What the clock read at a gate, if the sled got that far.
pub fn Timesheet.clock_at_gate(self, gate: Size) -> Seconds? {
  claim (result is none) == (gate >= @splits.size)
  claim if result is some(clock) { clock.units == @splits[..gate + 1].sum(split => split.units) }
  claim if gate == @splits.size - 1 { result == @total }

  if gate >= @splits.size { return none }
  Seconds.units(@splits[..gate + 1].sum(split => split.units))
}

// There's a time exactly when all four seats are taken and all four gates are passed, and it's the
// sum of the splits.
pub spec fn is_official(time: Seconds?, sheet: Timesheet, crew: Crew) -> Bool {
  stands = (every place in crew.places { place is :taken(_) }) and sheet.splits.size == 4
  match time {
    some(total) => stands and total.units == sheet.splits.sum(split => split.units)
    none => not stands
  }
}

// The time that goes in the record book, if there is one.
pub fn official_time(sheet: Timesheet, crew: Crew) -> Seconds? {
  claim is_official(result, sheet, crew)

  if sheet.is_finished() and crew.is_complete() { sheet.total } else { none }
}
