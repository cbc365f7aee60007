// What practice and the Cup each give the views that they share.
import ../rules/course { Course }
import ../rules/entry { Entry }
import ../rules/medals { Medal }
import ../rules/run { Run }
import ../rules/timing { Section }
import ../rules/tiredness { Tiredness }
import ../rules/tracks { Track }

// The run that the one on show is compared with. It has a number only if it's a PastRun.
pub data Ghost { name: Text, number: Int? = none, run: Run }

// A run that can be watched again, and the honors that are listed with it.
pub data PastRun {
  entry: Entry,
  track: Track,
  is_best: Bool = false,
  medal: Medal? = none,
  records: List<Section> = [],
}

// - `noun` is what a run is called.
// - `course` is the ice in the picture, which the ghost is on too.
// - `planned_track` and `tiredness` are for the plan in hand.
// - `past_runs` has the oldest first, and leaves out a run that's on the ice.
// - `charted` is the one that the chart picks out while the player is planning.
pub data Setting {
  noun: Text,
  course: Course,
  ghost: Ghost?,
  planned_track: Track,
  tiredness: Tiredness,
  past_runs: List<PastRun>,
  charted: Entry?,
}
