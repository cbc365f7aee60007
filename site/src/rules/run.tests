import ./samples { Choices, on_meadow }

test "the first plan gets everyone down every track" {
  track = each(Track.meadow, Track.gorge, Track.glacier)
  expect Run(Course(track), Plan()).time() is not none
}

test "later jumps are faster, until someone is left behind" {
  times = [0, 2, 4, 6, 8, 10].map(later => {
    on_meadow([14 + later, 18 + later, 22 + later, 26 + later]).time()
  })

  expect times == [24.01, 23.65, 23.38, 23.15, 22.96, none]
}

test "an athlete can miss by reach alone, or by speed alone" {
  far = on_meadow([20, 36, 38, 40]).crew.places[1]
  expect far is :missed(stretched) and stretched.is_slow_enough(fresh)

  fast = on_meadow([26, 28, 30, 32]).crew.places[0]
  expect fast is :missed(outrun) and outrun.is_within_reach()
}

test "each takeoff says who jumped and how it went, and the misses are among them" {
  run = on_meadow([20, 36, 38, 40])
  expect run.takeoffs().map(takeoff => (takeoff.seat, takeoff.jump.athlete, takeoff.is_aboard))
    == [(0, :bruno, true), (1, :ingrid, false), (2, :kofi, false), (3, :pip, true)]
  expect run.misses() == run.takeoffs()[1..3]
}

test "a sled that's an athlete short is timed, but the time doesn't stand" {
  run = on_meadow([22, 26, 30, 56])
  expect run.sheet.is_finished() and run.time() is none
  expect run.crew.kilograms() == 210 + 124 + 92 + 105
}

test "from a miss onward, the sled rides as if that athlete had never been there" {
  // Without Pip, forward is (900 × 124 + 300 × (92 - 105)) / 531, and right is
  // 200 × (92 - 229) / 531.
  (run, kilograms, forward, right) =
    each((on_meadow([22, 26, 30, 56]), 531, 202, -51), (on_meadow([50, 52, 54, 56]), 210, 0, 0))
  load = Load { kilograms, balance: crew.Balance { forward, right } }
  course = Course(:meadow)
  missed_at = run.frames.find_where(frame => frame.sled == run.takeoff(3)?.sled)
    else panic("the miss moved the sled")

  var sled = copy run.frames[missed_at].sled
  for frame in run.frames[missed_at + 1..missed_at + 200] {
    sled.slide(course.at(sled.distance), load, 0.0, tick)
    _ = sled.meet_lip(course.at(sled.distance))
    expect frame.sled == sled
  }
}

test "a sled that turns over keeps its splits so far, and has no time" {
  run = Run(Course(:glacier), samples.crashing_plan())
  expect run.crew.is_complete() and run.crash is not none
  expect run.sheet.splits.size == 2 and run.time() is none
}

test "the sled leaves the groove on the side that it was aimed at" {
  angle = each(-50, 50)
  run = on_meadow([14, 18, 22, 26], angle: angle)
  sled = run.frame_at(run.seconds_to(10.0) else 0.0).sled

  // Ten meters at five degrees is 0.875 m across, in a trough whose radius is 2.4 m.
  expect sled.swing.is_near(F64(angle) / 50.0 * 0.3645, 0.001)
}

test "any plan gives a run that keeps the rules" (track: Track, choices: Choices) {
  set_time_limit(120s)
  course = Course(track)
  run = Run(course, choices.plan())
  expect run.frames.size < most_ticks / 2 and run.latest().sled.speed == 0.0
  expect run.sheet.is_finished() == (run.crash is none)
  expect run.end_of_race() <= run.duration()
  if run.sheet.is_finished() { expect run.clock_at_time(run.duration()) == run.sheet.total }
  expect run.latest().sled.distance < track.length + 90.0

  var last_boarding = 0.0
  for seat, place in run.crew.places {
    (some(jump), some(takeoff)) = (place.jump(), run.takeoff(seat)) else panic("nobody jumped")
    gap = takeoff.sled.distance - F64(run.plan.marks[seat])

    // The jump was judged at the athlete's mark, by the sled's true speed and distance.
    expect F64(jump.speed).is_near(takeoff.sled.speed * 36.0 + 0.5, 0.501)
    expect -0.01 <= gap - F64(jump.gap) / 100.0 < 0.3
    if place.is_taken() {
      expect takeoff.seconds > last_boarding
      last_boarding = takeoff.seconds
    }
  }

  for gate, _ in run.sheet.splits {
    clock = F64(run.sheet.clock_at_gate(gate)?.units else 0) / 100.0
    expect clock.is_near(run.seconds_to(track.gates()[gate]) else 0.0, 0.00501)
  }
}
