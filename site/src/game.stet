// What the page knows, and every way in which it changes.
import router
import storage
import widgets/toasts
import ./rules/challenge { accept }
import ./rules/course { Course }
import ./rules/logbook { Entry, Logbook, best_of }
import ./rules/plan { Plan, Seat }
import ./rules/run { Run }
import ./rules/timing { Seconds }
import ./rules/tracks { Track }

pub type Phase = planning | racing | over

// A run that's being played back. `number` is its entry in the logbook.
data Playback { run: Run, number: Int, is_replay: Bool }

// The run that the one on show is compared with. A friend's has no number.
pub data Rival { name: Text, number: Int?, run: Run }

live last_track = storage.slot("track", Track.meadow)
live plans = storage.slot("plans", Map<Track, Plan>())
live books = storage.slot("logbooks", Map<Track, Logbook>())

live challenge = accept(router.query("challenge") else "")

// This doesn't follow the slot, so that another tab can't change the track in the middle of a run.
pub var track = @challenge?.track else @last_track.value
var playback: Playback? = none

// The number of a run that the player has chosen to compare with, in place of the best.
pub var pinned: Int? = none

// How many seconds of the playback have gone by.
pub var clock = 0.0

pub live course = Course(@track)
pub live plan = @plans.value.get(@track) else Plan()

// Until the team pushes off, the picture shows the first frame of the run that they've planned.
pub live run = @playback?.run else Run(@course, @plan)
pub live run_number = @playback?.number

pub live phase: Phase = if @playback is none {
  :planning
} else if @clock < @run.end_of_race() {
  :racing
} else {
  :over
}

pub live is_moving = @playback is not none and @clock < @run.duration()

// A run is recorded as it sets off, so that nothing can interrupt that. It's kept out of sight
// until it's over.
live unfinished: Int? = if @phase == :racing and @playback?.is_replay == false {
  @run_number
} else {
  none
}

pub live entries = entries_on(@track)
pub live best = best_of(@entries)

pub fn entries_on(venue: Track) -> List<Entry> {
  book = @books.value.get(venue) else return []
  book.entries.filter(entry => venue != @track or entry.number != @unfinished)
}

pub fn best_time_on(venue: Track) -> Seconds? { best_of(entries_on(venue))?.time() }

// The rival is the pinned run, or else a friend's, or else the best other run, or else the latest.
live others = @entries.filter(entry => entry.number != @run_number)
live pinned_entry = @others.first_where(entry => entry.number == @pinned)

pub live friend: Rival? = if @challenge is some(challenge) and challenge.track == @track {
  Rival { name: "your friend", number: none, run: Run(@course, challenge.plan) }
} else {
  none
}

pub live rival: Rival? =
  @pinned_entry.map(as_rival) else @friend else (best_of(@others) else @others.last()).map(as_rival)

fn as_rival(entry: Entry) -> Rival {
  Rival { name: "run {entry.number}", number: entry.number, run: Run(@course, entry.plan) }
}

task warn_of_damaged_link {
  if router.query("challenge") is not none and @challenge is none {
    toasts.show("That challenge link is damaged, so there's no friend to race.", kind: :warning)
  }
}

task warn_of_unreadable_runs {
  run while @books.is_unreadable

  warn_of_loss("Your saved runs couldn't be read, so the logbooks start afresh.")
}

task warn_of_unreadable_plans {
  run while @plans.is_unreadable

  warn_of_loss("Your saved plans couldn't be read, so they start afresh.")
}

// This stays until it's dismissed, since it may come while the player is in another tab.
fn warn_of_loss(message: Str) { toasts.show(message, kind: :warning, duration: 0s) }

task play {
  run while @is_moving

  var last_frame = await Window.next_frame()
  loop {
    now = await Window.next_frame()

    // A hidden tab gets no frames, and the run waits for it.
    @clock = min(@clock + min(now - last_frame, 250.0) / 1000.0, @run.duration())
    last_frame = now
  }
}

pub fn choose_track(choice: Track) {
  if choice == @track { return }
  return_to_start()
  @track = choice
  @pinned = none
  @last_track.set(choice)
}

pub fn toggle_pin(number: Int) {
  @pinned = if @pinned == number { none } else { number }
}

pub fn drop_challenge() {
  @last_track.set(@track)
  router.replace("?")
}

pub fn aim(angle: Int) {
  var changed = @plan
  changed.aim(angle)
  adopt(changed)
}

pub fn set_mark(seat: Seat, meters: Int) {
  var changed = @plan
  changed.set_mark(seat, meters)
  adopt(changed)
}

pub fn reseat(from: Seat, to: Seat) {
  var changed = @plan
  changed.reseat(from, to)
  adopt(changed)
}

// A run that's under way keeps the plan that it set off with.
pub fn adopt(take next: Plan) {
  here = @track
  @plans.change(saved => saved[here] = next)
  if @phase == :over { return_to_start() }
}

pub fn push_off() {
  if @phase == :racing { return }
  (fresh, chosen) = (Run(@course, @plan), copy @pinned)
  number = @books.change(
    saved => saved.get_or_insert(fresh.track, Logbook()).record(fresh, chosen: chosen)
  )
  @playback = Playback { run: fresh, number, is_replay: false }
  @clock = 0.0
}

// Plays a recorded run again, from a distance down the track.
pub fn replay(number: Int, from: F64 = 0.0) {
  entry = @entries.first_where(other => other.number == number) else return
  again = Run(@course, entry.plan)
  @clock = again.seconds_to(from) else again.end_of_race()
  @playback = Playback { run: again, number, is_replay: true }
}

pub fn skip_to_finish() {
  if @phase == :racing { @clock = @run.end_of_race() }
}

pub fn return_to_start() {
  @playback = none
  @clock = 0.0
}
