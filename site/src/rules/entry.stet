// What's kept of a run, whether it's a practice run or a heat of the Cup.
import json { Json }
import ./athletes { Athlete }
import ./course { Course }
import ./crew { Crew, follows_order, is_aboard }
import ./plan { Plan }
import ./run { Run }
import ./timing { Seconds, Timesheet, is_official }

// A run's line isn't kept, since its plan gives that again.
pub type Entry {
  pub readonly number: Int,
  pub readonly plan: Plan,
  pub readonly crew: Crew,
  pub readonly sheet: Timesheet,
}
  claim follows_order(@crew, @plan.order)

pub Entry is Json

pub fn Entry.of(number: Int, run: Run) -> Entry {
  Entry { number, plan: run.plan, crew: run.crew, sheet: run.sheet }
}

pub fn Entry.time(self) -> Seconds? {
  claim is_official(result, @sheet, @crew)

  // Not even a saved run has a time without the whole team.
  claim if result is not none {
    every athlete: Athlete { is_aboard(@crew, athlete) }
  }

  timing.official_time(@sheet, @crew)
}

// Works out the run again, with the athletes as tired as they were.
pub fn Entry.run_on(self, course: Course) -> Run { Run(course, @plan, legs: @crew.tiredness) }
