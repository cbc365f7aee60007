// What the commentator calls during a run, and what the coach says afterward.
import ./rules/campaign { Heat, tiredness_after, track_of }
import ./rules/course { Course }
import ./rules/crew { Jump }
import ./rules/entry { Entry }
import ./rules/plan { Seat, latest_mark, seat_count }
import ./rules/run { Run }
import ./rules/tiredness { Tiredness }
import ./rules/tracks { Track }
import ./words

const call_seconds = 1.6

// The latest mishap, for a moment after it happens.
pub fn commentary(run: Run, seconds: F64) -> Text? {
  var calls = run.scrapes.map(scrape => (scrape.seconds, Text("Into the lip!")))
  for miss in run.misses() {
    calls.push((miss.seconds, "{miss.jump.athlete.label} misses the sled!"))
  }

  calls.retain(((at, _)) => 0.0 <= seconds - at < call_seconds)
  (try calls.max_by(((at, _)) => at)).1
}

// Why a run has no time, if it hasn't one.
pub fn mishap(run: Run) -> Text? {
  if run.crash is some(crash) {
    return "Overturned {whereabouts(run.track, crash.sled.distance)}"
  }

  names = run.misses().map(miss => Text(miss.jump.athlete.label))
  if names.size == seat_count { return "The sled went down alone" }
  last = try names.last()
  if names.size == 1 { return "{last} was left behind" }
  "{names[..names.size - 1].join(", ")} and {last} were left behind"
}

// `heat` is none for a practice run.
pub fn advice(run: Run, heat: Heat? = none) -> Text {
  if run.misses().first() is some(miss) {
    return "{why_missed(miss.jump, run.crew.tiredness)} Try an earlier mark."
  }

  if run.crash is not none {
    return "It swung too hard. Try another angle, or more weight in the nose."
  }

  "{on_the_push(run, heat)} {on_the_ride(run)}"
}

fn why_missed(jump: Jump, legs: Tiredness) -> Text {
  athlete = jump.athlete
  if not jump.is_slow_enough(legs) {
    limit = words.speed(legs.catch_speed(athlete))
    return "The sled was doing {words.speed(jump.speed)} km/h, and {athlete.label} can catch {limit}."
  }

  limit = words.meters(athlete.reach)
  "The sled was {words.meters(jump.gap)} m away, and {athlete.label} can reach {limit}."
}

fn was_easy(jump: Jump, legs: Tiredness) -> Bool {
  legs.catch_speed(jump.athlete) - jump.speed >= 15 and jump.gap * 2 <= jump.athlete.reach
}

// Whether the time is faster if this seat and those behind it each run one more meter.
fn is_further_faster(run: Run, first: Seat) -> Bool {
  if run.plan.marks[seat_count - 1] == latest_mark { return false }
  var further = copy run.plan
  for seat in first..seat_count { further.set_mark(seat, run.plan.marks[seat] + 1) }
  tried = Run(Course(run.track), further, legs: run.crew.tiredness)
  (some(before), some(after)) = (run.time(), tried.time()) else return false
  after < before
}

// A heat can't be run again, so the meter has to pay in the next one too, on more tired legs.
fn should_run_further(run: Run, heat: Heat?, first: Seat) -> Bool {
  if not is_further_faster(run, first) { return false }
  number = heat else return true
  next = Heat.of(number + 1) else return false
  if track_of(next) != run.track { return false }
  legs = tiredness_after(Entry.of(number, run))
  is_further_faster(Run(Course(run.track), run.plan, legs: legs), first)
}

// Only the last athlete can run further without making the sled harder for another to catch.
fn on_the_push(run: Run, heat: Heat?) -> Text {
  (jumps, legs) = (run.takeoffs().map(takeoff => takeoff.jump), run.crew.tiredness)
  if jumps.all(jump => was_easy(jump, legs)) {
    if not should_run_further(run, heat, 0) { return "Everyone got in with ease." }
    return "Everyone got in with ease, so they can all run further."
  }

  if jumps.last() is some(jump)
      and was_easy(jump, legs)
      and should_run_further(run, heat, seat_count - 1) {
    return "{jump.athlete.label} could run further."
  }

  "That was a bold start."
}

fn on_the_ride(run: Run) -> Text {
  if run.scrapes.first() is some(scrape) {
    return "Hitting the lip {whereabouts(run.track, scrape.sled.distance)} cost speed."
  }

  // The recording goes on while the sled is braked beyond the finish, which costs nothing.
  timed = run.frames.filter(frame => frame.sled.distance <= run.track.length)
  wildest = timed.max_by(frame => frame.sled.swing_rate.abs())?.sled.distance else 0.0
  "The sled swung hardest {whereabouts(run.track, wildest)}, and swinging costs speed."
}

fn whereabouts(track: Track, distance: F64) -> Text {
  bend = track.bend_near(distance)
  if distance < bend.from { return "before {bend.name}" }
  if distance > bend.to { return "after {bend.name}" }
  "in {bend.name}"
}
