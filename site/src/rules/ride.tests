// A plain model of a run, to hold Run to. It shares the forces on the sled with the real code, and
// works out for itself who pushes, who boards, what the sled carries and what the clock reads.
import ./athletes { Athlete }
import ./course { Course }
import ./crew { Balance }
import ./plan { Plan }
import ./pushing { push_of }
import ./run { Run, tick }
import ./samples { Choices, crashing_plan, plan_of, with_marks }
import ./sled { Load, Sled }
import ./tiredness { Tiredness, fresh }
import ./tracks { Track }

type Fate = running | aboard | left_behind
data Pusher { athlete: Athlete, mark: F64, points: Int, gap: F64 = 0.0, fate: Fate = :running }

// `line` has the sled after each tick, and `clocks` the hundredths of a second at each gate.
data Ride { pushers: List<Pusher>, line: List<Sled>, clocks: List<F64>, has_crashed: Bool }

fn load_of(pushers: [Pusher]) -> Load {
  var kilograms = 210, forward = 0, right = 0
  for seat, pusher in pushers {
    if pusher.fate != :aboard { continue }
    kilograms += pusher.athlete.kilograms
    forward += pusher.athlete.kilograms * (900 - 600 * seat)
    right += pusher.athlete.kilograms * if seat % 2 == 0 { -200 } else { 200 }
  }

  Load { kilograms, balance: Balance { forward: forward / kilograms, right: right / kilograms } }
}

// This is SPEC.md's rule, with nothing rounded.
fn can_board(pusher: Pusher, sled: Sled) -> Bool {
  pusher.gap * 100.0 <= F64(pusher.athlete.reach)
    and sled.speed * 36.0 <= F64(pusher.athlete.catch_speed - pusher.points)
}

fn plain_ride(course: Course, plan: Plan, legs: Tiredness) -> Ride {
  points = [legs.bruno, legs.ingrid, legs.kofi, legs.pip]
  var pushers = List.filled_by(4, seat => {
    athlete = plan.order[seat]
    Pusher { athlete, mark: F64(plan.marks[seat]), points: points[Int(athlete)] }
  })

  var sled = Sled {}, line = List<Sled>(), clocks = List<F64>(), has_crashed = false
  while clocks.size < 4 and not has_crashed {
    var push = 0.0
    for edit pusher in pushers {
      if pusher.fate != :running { continue }
      push += push_of(pusher.athlete, legs, pusher.gap, sled.speed)
      pusher.gap += max(0.0, sled.speed - F64(pusher.athlete.pace - pusher.points) / 36.0) * tick
    }

    sled.slide(course.at(sled.distance), load_of(pushers), push, tick)
    sled.follow_groove(plan.angle)
    for seat in 0..4 {
      pusher = copy pushers[seat]
      if pusher.fate != :running or sled.distance - pusher.gap < pusher.mark { continue }
      pushers[seat].fate = if can_board(pusher, sled) { :aboard } else { :left_behind }
      if pushers[seat].fate == :aboard {
        sled.rock(pusher.athlete.kilograms, load_of(pushers), is_from_left: seat % 2 == 0)
      }
    }

    has_crashed = sled.meet_lip(course.at(sled.distance)) == :overturned
    line.push(sled)

    // The sled passed the gate as long ago as it took to get this far beyond it.
    beyond = sled.distance - (60.0 + F64(clocks.size) * (course.track.length - 60.0) / 3.0)
    if beyond >= 0.0 and not has_crashed {
      clocks.push(100.0 * (F64(line.size) * tick - beyond / sled.speed))
    }
  }

  Ride { pushers, line, clocks, has_crashed }
}

fn compare(track: Track, plan: Plan, legs: Tiredness = fresh) {
  course = Course(track)
  (real, plain) = (Run(course, plan, legs: legs), plain_ride(course, plan, legs))
  for index, sled in plain.line { expect real.frames[index + 1].sled == sled }
  for seat, pusher in plain.pushers {
    expect real.crew.places[seat].is_taken() == (pusher.fate == :aboard)
    expect real.crew.places[seat].jump()?.gap == (pusher.gap * 100.0).ceil().to_int()
  }

  expect real.sheet.splits.size == plain.clocks.size
  for gate, clock in plain.clocks {
    expect F64(real.sheet.clock_at_gate(gate)?.units else 0).is_near(clock, 0.500001)
  }

  is_whole = plain.pushers.all(pusher => pusher.fate == :aboard)
  expect (real.crash is not none) == plain.has_crashed
  expect (real.time() is not none) == (is_whole and not plain.has_crashed)
}

test "any plan runs as the plain model says" (track: Track, choices: Choices) {
  set_time_limit(120s)
  compare(track, choices.plan())
}

// Marks of 56 m in five heats would leave an athlete with 90 points.
type Reachable = Int where 0 <= it <= 90

test "tired athletes run as the plain model says" (
  track: Track,
  choices: Choices,
  points: [Reachable; 4],
) {
  set_time_limit(120s)
  [bruno, ingrid, kofi, pip] = points
  compare(track, choices.plan(), legs: Tiredness { bruno, ingrid, kofi, pip })
}

test "a run agrees with the plain model through each kind of mishap" {
  (track, plan) = each(
    (Track.meadow, with_marks([10, 12, 14, 16])),  // Two jump while the sled is in the groove.
    (Track.meadow, with_marks([20, 36, 38, 40])),  // Ingrid can't reach it.
    (Track.gorge, with_marks([26, 28, 30, 32])),  // Only the last seat is taken.
    (Track.gorge, with_marks([50, 52, 54, 56])),  // Nobody gets in.
    (Track.glacier, plan_of(0, [:pip, :ingrid, :kofi, :bruno], [14, 18, 22, 26])),  // It scrapes.
    (Track.glacier, crashing_plan()),
  )

  compare(track, plan)
}
