// The run that's on show, and how far it has got.
import ../rules/run { Run }
import ./venue { Venue }

pub type Phase = planning | racing | over

// `number` is the run's number at its venue.
pub data Playback { venue: Venue, number: Int, run: Run, is_replay: Bool = false }

// This is none while the player is planning.
pub var shown: Playback? = none

// How many seconds of it have gone by.
pub var clock = 0.0

pub live number = @shown?.number

pub live phase: Phase = match @shown {
  none => :planning
  some(playing) if @clock < playing.run.end_of_race() => :racing
  some(_) => :over
}

live duration = @shown?.run.duration() else 0.0
pub live is_moving = @clock < @duration

// The number of a new run that's still on the ice there. A run is recorded as it sets off, so that
// nothing can interrupt that, and its venue keeps it out of sight until it's over.
pub fn unfinished_at(venue: Venue) -> Int? {
  playing = try @shown
  is_new = playing.venue == venue and not playing.is_replay
  if is_new and @phase == :racing { playing.number } else { none }
}

// `from` is a distance down the track.
pub fn play(take next: Playback, from: F64 = 0.0) {
  @clock = next.run.seconds_to(from) else next.run.end_of_race()
  @shown = next
}

pub fn skip_to_finish() {
  if @phase == :racing and @shown is some(playing) { @clock = playing.run.end_of_race() }
}

pub fn return_to_start() {
  @shown = none
  @clock = 0.0
}

task run_clock {
  run while @is_moving

  var last_frame = await Window.next_frame()
  loop {
    now = await Window.next_frame()

    // A hidden tab gets no frames, and the run waits for it.
    @clock = min(@clock + min(now - last_frame, 250.0) / 1000.0, @duration)
    last_frame = now
  }
}
