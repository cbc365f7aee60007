// What the page knows, and every way in which it changes.
import storage
import ./rules/course { Course }
import ./rules/plan { Plan, Seat }
import ./rules/run { Run }
import ./rules/tracks { Track }

pub type Phase = planning | racing | over

live chosen_track = storage.slot("track", Track.meadow)
live plans = storage.slot("plans", Map<Track, Plan>())

// The run that's being played back, and how many seconds of it have gone by.
var playing: Run? = none
pub var clock = 0.0

pub live track = @chosen_track.value
pub live course = Course(@track)
pub live plan = @plans.value.get(@track) else Plan()

// Until the team pushes off, the picture shows the first frame of the run that they've planned.
pub live run = @playing else Run(@course, @plan)

pub live phase: Phase = if @playing is none {
  :planning
} else if @clock < @run.end_of_race() {
  :racing
} else {
  :over
}

task play {
  run while @playing is not none and @clock < @run.duration()

  var last_frame = await Window.next_frame()
  loop {
    now = await Window.next_frame()

    // A hidden tab gets no frames, and the run waits for it.
    @clock = min(@clock + min(now - last_frame, 250.0) / 1000.0, @run.duration())
    last_frame = now
  }
}

pub fn choose_track(choice: Track) {
  return_to_start()
  @chosen_track.set(choice)
}

pub fn aim(angle: Int) {
  var changed = @plan
  changed.aim(angle)
  adopt(changed)
}

pub fn set_mark(seat: Seat, meters: Int) {
  var changed = @plan
  changed.set_mark(seat, meters)
  adopt(changed)
}

pub fn reseat(from: Seat, to: Seat) {
  var changed = @plan
  changed.reseat(from, to)
  adopt(changed)
}

// A run that's under way keeps the plan that it set off with.
pub fn adopt(take next: Plan) {
  here = @track
  @plans.change(saved => saved[here] = next)
  if @phase == :over { return_to_start() }
}

pub fn push_off() {
  if @phase == :racing { return }
  @playing = Run(@course, @plan)
  @clock = 0.0
}

pub fn skip_to_finish() {
  if @phase == :racing { @clock = @run.end_of_race() }
}

pub fn return_to_start() {
  @playing = none
  @clock = 0.0
}
