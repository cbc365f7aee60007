// The moments in a run that make a sound.
import ./rules/run { Run }

// Each is a tone that slides from one pitch to another, in hertz, as it dies away.
pub table Cue | pitch: F64 | final_pitch: F64 | seconds: F64 {
  boarding    | 170.0      | 60.0             | 0.18
  miss        | 520.0      | 130.0            | 0.7
  blow        | 110.0      | 35.0             | 0.5
  gate        | 880.0      | 880.0            | 0.3
  finish      | 1320.0     | 1320.0           | 1.0
}

// What happened after `from`, up to and including `to`.
pub fn cues_between(run: Run, from: F64, to: F64) -> List<Cue> {
  timeline(run).filter(((seconds, _)) => from < seconds <= to).map(((_, cue)) => cue)
}

fn timeline(run: Run) -> List<(F64, Cue)> {
  var cues = run.blows().map(blow => (blow.seconds, Cue.blow))
  for takeoff in run.takeoffs() {
    cues.push((takeoff.seconds, if takeoff.is_aboard { :boarding } else { :miss }))
  }

  for gate, _ in run.sheet.splits {
    clock = run.sheet.clock_at_gate(gate) else continue
    cues.push((F64(clock.units) / 100.0, if gate == 3 { :finish } else { :gate }))
  }

  cues
}
