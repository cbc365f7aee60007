// One team's way through the Cup. The player's team and the rivals all go by these rules.
import json { Json }
import ./athletes { Athlete }
import ./course { Course }
import ./crew { is_aboard }
import ./entry { Entry }
import ./plan { Mark, Plan, seat_count }
import ./run { Run }
import ./timing { Seconds }
import ./tiredness { Points, Tiredness, fresh }
import ./tracks { Track }

pub const heat_count = 6

// The number of a heat.
pub type Heat = Int where 1 <= it <= heat_count

pub table track_of(heat: Heat) -> Track {
  1..=2 => :meadow
  3..=4 => :gorge
  5..=6 => :glacier
}

// Running this many meters tires nobody.
pub const easy_mark = 20

pub fn points_for(mark: Mark) -> Points { max(0, mark - easy_mark) }

// The rule is written out again here, so that it doesn't rest on the functions that apply it.
spec fn is_left_by(entry: Entry, legs: Tiredness) -> Bool {
  every seat in 0..seat_count {
    (athlete, mark) = (entry.plan.order[seat], entry.plan.marks[seat])
    points = entry.crew.tiredness.points(athlete) + if mark > 20 { mark - 20 } else { 0 }
    legs.points(athlete) == if entry.number == 2 or entry.number == 4 { points / 2 } else { points }
  }
}

// How tired a heat leaves the athletes who ran it.
pub fn tiredness_after(entry: Entry) -> Tiredness {
  claim is_left_by(entry, result)

  Tiredness {
    bruno: points_after(entry, :bruno),
    ingrid: points_after(entry, :ingrid),
    kofi: points_after(entry, :kofi),
    pip: points_after(entry, :pip),
  }
}

fn points_after(entry: Entry, athlete: Athlete) -> Points {
  points = entry.crew.tiredness.points(athlete) + points_for(entry.plan.mark_of(athlete))
  if entry.number is 2 | 4 { points / 2 } else { points }
}

// `heats` has an entry for each heat that's been run, and an entry's number is its heat.
pub type Campaign { pub readonly heats: List<Entry> }
  claim @heats.size <= heat_count
  claim every at, entry in @heats { entry.number == at + 1 }
  // Everyone starts fresh, and each heat's points are added once.
  claim if @heats.size > 0 { @heats[0].crew.tiredness == fresh }
  claim every at in 1..@heats.size { is_left_by(@heats[at - 1], @heats[at].crew.tiredness) }
  // Nothing follows a heat with no time.
  claim every at in 1..@heats.size { @heats[at - 1].time() is not none }

pub Campaign is Json

pub fn Campaign.new() -> Campaign {
  claim result.heats.is_empty()

  Campaign { heats: [] }
}

// The heat that put the team out, if one has.
pub fn Campaign.exit(self) -> Int? {
  claim every at, entry in @heats { (entry.time() is none) == (result == at + 1) }
  claim if result is some(heat) { 1 <= heat == @heats.size }

  last = try @heats.last()
  if last.time() is none { last.number } else { none }
}

// This is none once the team is out, or has run them all.
pub fn Campaign.next_heat(self) -> Heat? {
  claim (result is none) == (@heats.size == 6 or any entry in @heats { entry.time() is none })
  claim if result is some(heat) { heat == @heats.size + 1 }

  if @exit() is not none { return none }
  Heat.of(@heats.size + 1)
}

// How tired the heats so far have left the athletes.
pub fn Campaign.tiredness(self) -> Tiredness {
  if @heats.last() is some(last) { tiredness_after(last) } else { fresh }
}

// Runs a heat and records it. It returns none unless that heat is the next one, as it may not be
// for a tab that's behind the times.
pub fn Campaign.run_heat(edit self, heat: Heat, plan: Plan) -> Run? {
  claim (result is not none) == (old @next_heat() == heat)
  claim if result is some(run) {
    run.track == track_of(heat)
      and run.plan == plan
      and run.crew.tiredness == old @tiredness()
      and @heats == old @heats + [Entry.of(heat, run)]
  } else {
    identical(self, old self)
  }

  // No heat is ever undone or run again.
  claim every at, before in old @heats { @heats.get(at) == before }

  if @next_heat() != heat { return none }
  run = Run(Course(track_of(heat)), plan, legs: @tiredness())
  @heats.push(Entry.of(heat, run))
  run
}

// How things stood after a number of heats.
pub fn Campaign.up_to(self, count: Size) -> Campaign {
  claim result.heats == if count < @heats.size { @heats[..count] } else { @heats[..] }

  Campaign { heats: @heats[..min(count, @heats.size)] }
}

// A team that's out has no total.
pub fn Campaign.total(self) -> Seconds? {
  claim (result is none) == any entry in @heats { entry.time() is none }
  claim if result is some(total) {
    total.units == @heats.sum(entry => entry.time()?.units else 0)
  }

  // No total stands if anyone was ever left behind.
  claim if result is not none {
    every entry in @heats {
      every athlete: Athlete { is_aboard(entry.crew, athlete) }
    }
  }

  if @exit() is not none { return none }
  Seconds.units(@heats.sum(entry => entry.sheet.total.units))
}
