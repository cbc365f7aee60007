// A whole run, worked out from a plan and how tired the athletes are. Nothing in it is random, so
// those always give the same run, and the page only has to play it back.
import ./athletes { Athlete }
import ./course { Course }
import ./crew { Crew, Jump, follows_order, is_aboard, is_true_balance, true_kilograms }
import ./plan { Mark, Plan, Seat, seat_count }
import ./pushing
import ./sled { Load, Sled }
import ./space { blend }
import ./timing { Seconds, Timesheet, is_official }
import ./tiredness { Tiredness, fresh }
import ./tracks { Track }

// The run is worked out, and recorded, in steps of this many seconds.
pub const tick = 0.02

// The slowest run takes less than half of this.
const most_ticks = 6000

// `gaps` has how far each seat's athlete is behind their place at the sled.
pub data Frame { sled: Sled = Sled {}, gaps: [F64; 4] = [0.0; 4] }

// When something happened, and where the sled was.
pub data Incident { seconds: F64, sled: Sled }

// One athlete's jump: when and where it was made, and how it went.
pub data Takeoff { seat: Seat, seconds: F64, sled: Sled, jump: Jump, is_aboard: Bool }

// `crew` is saved with an entry, and `jumped_at` isn't. `takeoff` gives the two as one.
pub type Run {
  pub readonly track: Track,
  pub readonly plan: Plan,
  pub readonly frames: List<Frame>,
  pub readonly crew: Crew,
  pub readonly sheet: Timesheet,
  jumped_at: [Incident?; 4] = [none, none, none, none],
  pub readonly scrapes: List<Incident> = [],
  pub readonly crash: Incident? = none,
}
  claim @frames.size >= 1
  claim follows_order(@crew, @plan.order)
  // A sled that has turned over never finishes.
  claim @crash is none or @sheet.splits.size < 4

pub fn Run.new(course: Course, plan: Plan, legs: Tiredness = fresh) -> Run {
  claim result.plan == plan and result.track == course.track and result.crew.tiredness == legs

  // Nothing in a run goes around the claims on `race` and `jump`.
  claim never uses Sled.slide except [Run.race]
  claim never uses Sled.rock except [Run.jump]
  claim never uses Crew.try_boarding except [Run.jump]
  claim never uses Timesheet.pass_gate except [Run.race]

  var run = Run {
    track: course.track,
    plan,
    frames: [Frame {}],
    crew: Crew(legs: legs),
    sheet: Timesheet(),
  }

  while run.is_racing() and run.frames.size < most_ticks { run.race(course) }
  while run.latest().sled.speed > 0.0 and run.frames.size < most_ticks { run.slow_down() }
  run
}

pub fn Run.time(self) -> Seconds? {
  claim is_official(result, @sheet, @crew)

  // No time stands for a sled that turned over, or that went down without one of the team.
  claim if result is not none {
    @crash is none and every athlete: Athlete { is_aboard(@crew, athlete) }
  }

  timing.official_time(@sheet, @crew)
}

// All that a run is worked out from, so two that have the same setup are the same run.
pub fn Run.setup(self) -> (Track, Plan, Tiredness) { (@track, @plan, @crew.tiredness) }

// How many seconds the recording lasts.
pub fn Run.duration(self) -> F64 { F64(@frames.size - 1) * tick }

// When the sled finished or crashed. The rest of the recording shows it coming to a stop.
pub fn Run.end_of_race(self) -> F64 { @crash?.seconds else F64(@sheet.total.units) / 100.0 }

// The jump for a seat, if its athlete got as far as their mark.
pub fn Run.takeoff(self, seat: Seat) -> Takeoff? {
  claim if result is some(found) {
    found.seat == seat
      and found.jump.athlete == @plan.order[seat]
      and @crew.places[seat]
        == if found.is_aboard { :taken(found.jump) } else { :missed(found.jump) }
  }

  (Incident { seconds, sled }, place) = (try @jumped_at[seat], @crew.places[seat])
  Takeoff { seat, seconds, sled, jump: try place.jump(), is_aboard: place.is_taken() }
}

// Every jump, in the order of the seats.
pub fn Run.takeoffs(self) -> List<Takeoff> {
  List.filled_by(seat_count, seat => @takeoff(seat)).filter_map(found => found)
}

pub fn Run.misses(self) -> List<Takeoff> { @takeoffs().filter(found => not found.is_aboard) }

// Every meeting with the lip, including one that turned the sled over.
pub fn Run.blows(self) -> List<Incident> {
  if @crash is some(crash) { @scrapes + [crash] } else { @scrapes }
}

// What the race's clock shows at a time in the recording. It stops when the race ends.
pub fn Run.clock_at_time(self, seconds: F64) -> Seconds { reading(min(seconds, @end_of_race())) }

fn Run.is_racing(self) -> Bool { @crash is none and not @sheet.is_finished() }
fn Run.latest(self) -> Frame { @frames[@frames.size - 1] }

// Those who are aboard count toward the load, and nobody else does.
spec fn is_load_of(crew: Crew, load: Load) -> Bool {
  load.kilograms == true_kilograms(crew) and is_true_balance(crew, load.balance)
}

fn Run.load(self) -> Load {
  claim is_load_of(@crew, result)

  Load { kilograms: @crew.kilograms(), balance: @crew.balance() }
}

fn Run.is_running(self, seat: Seat) -> Bool { @crew.places[seat] == :empty }
fn Run.incident(self, sled: Sled) -> Incident { Incident { seconds: @duration() + tick, sled } }

// A mark is how far the athlete runs, and they're `gap` behind their place at the sled.
spec fn has_reached(sled: Sled, gap: F64, mark: Mark) -> Bool { sled.distance - gap >= F64(mark) }

fn Run.race(edit self, course: Course) {
  proved require @is_racing()

  // The sled slides once in a tick, and carries just those who were aboard when the tick began.
  claim Sled.slide.calls.size == 1
  claim before Sled.slide(_, _, load, _, _) { is_load_of(old @crew, load) }

  // They push and run as tired as they set off, and get no more so on the way.
  claim @crew.tiredness == old @crew.tiredness
  claim before pushing.push_of(_, legs, _, _) { legs == old @crew.tiredness }
  claim before pushing.lag_of(_, legs, _) { legs == old @crew.tiredness }

  // Only those who are still on their feet push it.
  claim before pushing.push_of(athlete, _, _, _) {
    any seat in 0..seat_count {
      old @plan.order[seat] == athlete and old @crew.places[seat] == :empty
    }
  }

  // Nobody jumps before their mark or runs on past it, and the gap that's judged is the one that's
  // recorded.
  claim before Run.jump(_, seat, gap, sled) { has_reached(sled, gap, old @plan.marks[seat]) }
  claim every seat in 0..seat_count {
    if @crew.places[seat] == :empty {
      not has_reached(@latest().sled, @latest().gaps[seat], @plan.marks[seat])
    }
  }

  claim every Run.jump(_, seat, gap, _) returned _ { identical(gap, @latest().gaps[seat]) }

  // It's also judged at the speed that the sled has just slid at.
  claim before Run.jump(_, _, _, sled) {
    last Sled.slide(slid, _, _, _, _) returned _ and identical(sled.speed, slid.speed)
  }

  // The race ends in a crash exactly when the lip turns the sled over.
  claim Sled.meet_lip.calls.size == 1
  claim every Sled.meet_lip(_, _) returned contact {
    (contact == :overturned) == (@crash is not none)
  }

  // A sled that's upright gets its next split exactly when it's no longer short of that gate.
  spec passed = old @sheet.splits.size
  claim if @crash is not none or @latest().sled.distance < @track.gates()[passed] {
    @sheet.splits.size == passed
  } else {
    @sheet.splits.size == passed + 1
  }

  before = @latest()
  var sled = before.sled, gaps = before.gaps, push = 0.0
  for seat, athlete in @plan.order {
    if not @is_running(seat) { continue }
    push += pushing.push_of(athlete, @crew.tiredness, gaps[seat], sled.speed)
    gaps[seat] += pushing.lag_of(athlete, @crew.tiredness, sled.speed) * tick
  }

  sled.slide(course.at(sled.distance), @load(), push, tick)
  sled.follow_groove(@plan.angle)
  for seat in 0..seat_count {
    // Everyone in an earlier seat who has reached their mark has jumped.
    invariant every earlier in 0..seat {
      @crew.places[earlier] != :empty or not has_reached(sled, gaps[earlier], @plan.marks[earlier])
    }

    is_at_mark = sled.distance - gaps[seat] >= F64(@plan.marks[seat])
    if @is_running(seat) and is_at_mark { @jump(seat, gaps[seat], edit sled) }
  }

  match sled.meet_lip(course.at(sled.distance)) {
    :clear => {}
    :scraped => @note_scrape(sled)
    :overturned => @crash = @incident(sled)
  }

  if @is_racing() { @watch_gate(before.sled.distance, sled.distance) }
  @frames.push(Frame { sled, gaps })
}

fn Run.jump(edit self, seat: Seat, gap: F64, edit sled: Sled) {
  require @is_running(seat)

  // The jump is judged by the true gap and speed. These are in centimeters and tenths of a km/h.
  spec reach = F64(old @plan.order[seat].reach)
  spec catch_speed = F64(old @crew.tiredness.catch_speed(old @plan.order[seat]))
  claim if gap * 100.0 > reach or old sled.speed * 36.0 > catch_speed {
    @crew.places[seat] is :missed(_)
  }

  claim if 0.0 <= gap * 100.0 <= reach and 0.0 <= old sled.speed * 36.0 <= catch_speed {
    @crew.places[seat] is :taken(_)
  }

  claim @crew.places[seat] != :empty and @crew.tiredness == old @crew.tiredness
  claim every other in 0..seat_count {
    other == seat or @crew.places[other] == old @crew.places[other]
  }

  // Someone who misses doesn't touch the sled, and someone who lands only rocks it.
  claim if @crew.places[seat] is not :taken(_) { identical(sled, old sled) }
  claim identical(sled, Sled { ..old sled, swing_rate: sled.swing_rate })

  athlete = @plan.order[seat]
  @jumped_at[seat] = @incident(sled)
  @crew.try_boarding(seat, pushing.measure_jump(athlete, gap, sled.speed))
  if @crew.places[seat].is_taken() {
    sled.rock(athlete.kilograms, @load(), is_from_left: crew.seat_right[seat] < 0)
  }
}

// Touches that come close together are one long scrape.
fn Run.note_scrape(edit self, sled: Sled) {
  if @scrapes.last() is some(last) and @duration() - last.seconds < 0.5 { return }
  @scrapes.push(@incident(sled))
}

// A gate is passed partway through a tick, and the clock is read at that instant.
fn Run.watch_gate(edit self, from: F64, to: F64) {
  proved require @is_racing()

  gate = @track.gates()[@sheet.splits.size]
  if to < gate { return }
  seconds = @duration() + tick * (gate - from) / (to - from)
  @sheet.pass_gate(reading(seconds))
}

fn reading(seconds: F64) -> Seconds {
  Seconds.units((seconds * 100.0).round().to_int() else panic("that isn't a time"))
}

fn Run.slow_down(edit self) {
  var frame = @latest()
  frame.sled.grind_to_halt(tick)
  @frames.push(frame)
}

// How things stood at a time. Outside the recording, this is its first or last frame.
pub fn Run.frame_at(self, seconds: F64) -> Frame {
  position = (seconds / tick).clamp(0.0, F64(@frames.size - 1))
  index = position.floor().to_int_clamped(0, @frames.size - 1)
  next = @frames[min(index + 1, @frames.size - 1)]
  (near, far, share) = (@frames[index].sled, next.sled, position - F64(index))
  sled = Sled {
    distance: blend(near.distance, far.distance, share),
    speed: blend(near.speed, far.speed, share),
    swing: blend(near.swing, far.swing, share),
    swing_rate: blend(near.swing_rate, far.swing_rate, share),
  }

  Frame { sled, gaps: next.gaps }
}

// When the sled first got to a distance, if it ever did.
pub fn Run.seconds_to(self, distance: F64) -> F64? {
  index = @frames.partition_point(frame => frame.sled.distance < distance)
  if index == 0 { return 0.0 }
  (near, far) = (@frames[index - 1].sled.distance, (try @frames.get(index)).sled.distance)
  (F64(index - 1) + (distance - near) / (far - near)) * tick
}
