// Practice on one track, with fresh athletes.
import ../rules/course { Course }
import ../rules/entry { Entry }
import ../rules/logbook { best_of }
import ../rules/medals { Medal, medal_for }
import ../rules/run { Run }
import ../rules/tiredness { fresh }
import ../rules/tracks { Track }
import ../state/plans
import ../state/playback { Playback }
import ../state/setting { Ghost, PastRun, Setting }
import ../state/venue
import ./friend
import ./logbooks

pub var track: Track = friend.challenge?.track else venue.last_track

// The number of a run that the player has chosen to compare with, in place of the best.
pub var pinned: Int? = none

live course = Course(@track)
pub live entries = logbooks.entries_on(@track)
pub live best = best_of(@entries)
pub live records = logbooks.records_on(@track)

pub live setting = Setting {
  noun: "run",
  course: @course,
  ghost: @ghost,
  planned_track: @track,
  tiredness: fresh,
  past_runs: @past_runs,
  charted: @entries.last(),
}

live past_runs = @entries.map(entry => PastRun {
  entry,
  track: @track,
  is_best: entry.number == @best?.number,
  medal: medal_for(@track, entry.time()),
  records: @records?.held_by(entry.number) else [],
})

// The ghost is the pinned run, or else a friend's, or else the best other run, or else the latest.
live ghost: Ghost? = @others.first_where(entry => entry.number == @pinned).map(ghost_of)
  else @friends_ghost
  else (best_of(@others) else @others.last()).map(ghost_of)

live others = @entries.filter(entry => entry.number != playback.number)

pub live friends_ghost: Ghost? = if friend.challenge is some(sent) and sent.track == @track {
  Ghost { name: "your friend", run: Run(@course, sent.plan) }
} else {
  none
}

fn ghost_of(entry: Entry) -> Ghost {
  Ghost { name: "run {entry.number}", number: entry.number, run: entry.run_on(@course) }
}

pub fn medal_on(ice: Track) -> Medal? { medal_for(ice, best_of(logbooks.entries_on(ice))?.time()) }

pub fn begin_on(ice: Track) {
  @track = ice
  @pinned = none
}

pub fn toggle_pin(number: Int) {
  @pinned = if @pinned == number { none } else { number }
}

// It was the link that chose this track, so that's remembered before the link goes.
pub fn drop_challenge() {
  venue.remember(:practice(@track))
  friend.forget()
}

pub fn push_off() {
  run = Run(@course, plans.plan_for(@track))
  number = logbooks.record(run, @pinned)
  playback.play(Playback { venue: :practice(@track), number, run })
}
