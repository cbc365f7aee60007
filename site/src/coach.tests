import ./rules/campaign { Campaign }
import ./rules/course { Course }
import ./rules/samples { Choices, crashing_plan, on_meadow, plan_of, with_marks }
import ./rules/sled
import ./rules/athletes

test "everyone who was left behind is named" {
  expect mishap(on_meadow([14, 18, 22, 26])) is none
  expect mishap(on_meadow([22, 26, 30, 56])) == "Pip was left behind"
  expect mishap(on_meadow([26, 28, 30, 32])) == "Bruno, Ingrid and Kofi were left behind"
  expect mishap(on_meadow([50, 52, 54, 56])) == "The sled went down alone"
}

test "a miss is explained by the limit that was broken" {
  expect advice(on_meadow([26, 28, 30, 32]))
    == "The sled was doing 43.0 km/h, and Bruno can catch 40.5. Try an earlier mark."
  expect advice(on_meadow([20, 36, 38, 40])).contains("m away, and Ingrid can reach 0.90.")
}

test "the coach goes by the tired limits that were judged" {
  legs = Tiredness { bruno: 2, ingrid: 6, kofi: 10, pip: 14 }
  expect advice(on_meadow([22, 26, 30, 34], legs: legs))
    == "The sled was doing 42.4 km/h, and Kofi can catch 42.0. Try an earlier mark."

  // Bruno's jump is an easy one until he's tired.
  plan = with_marks([20, 22, 24, 26])
  expect advice(Run(Course(:meadow), plan)).starts_with("Everyone got in with ease")
  weary = Run(Course(:meadow), plan, legs: Tiredness { ..legs, bruno: 15 })
  expect weary.time() is not none and not advice(weary).contains("with ease")
}

test "the coach only asks for later jumps where there was room" {
  expect advice(on_meadow([14, 18, 22, 26])).starts_with("Everyone got in with ease")
  expect advice(on_meadow([18, 26, 32, 34])).starts_with("Pip could run further.")
  expect advice(on_meadow([18, 26, 37, 43])).starts_with("That was a bold start.")
}

test "a crash and a scrape are placed in their bends" {
  expect mishap(Run(Course(:glacier), crashing_plan())) == "Overturned in Carousel"

  scraping = Run(Course(:glacier), plan_of(0, [:pip, :ingrid, :kofi, :bruno], [14, 18, 22, 26]))
  expect advice(scraping).ends_with("Hitting the lip in Carousel cost speed.")
  expect commentary(scraping, scraping.scrapes[0].seconds + 1.0) == "Into the lip!"
  expect commentary(scraping, scraping.scrapes[0].seconds - 0.1) is none
}

test "the swing of the sled as it's braked beyond the finish isn't blamed on the last bend" {
  // While the clock runs, this sled swings hardest at 140 m, between Icebox and Crevasse.
  run = Run(Course(:glacier), plan_of(-43, [:pip, :bruno, :kofi, :ingrid], [10, 16, 29, 31]))
  expect advice(run).ends_with("The sled swung hardest after Icebox, and swinging costs speed.")
}

test "a crash on a straight isn't placed in a bend" {
  // Carousel ends at 440 m, and this sled turns over at 472 m.
  run = Run(Course(:glacier), plan_of(-20, [:bruno, :kofi, :ingrid, :pip], [23, 29, 33, 35]))
  expect mishap(run) == "Overturned after Carousel"
}

test "every place on a track is truly described" (track: Track) {
  bends = track.bends()
  for meters in 0..=track.length.to_int_clamped(0, 999) {
    distance = F64(meters)
    (word, some(name)) = whereabouts(track, distance).cut(' ') else panic("no bend is named")
    at = bends.find_where(bend => bend.name == name) else panic("there's no such bend")
    match word {
      "before" => expect at == 0 and distance < bends[at].from
      "in" => expect bends[at].from <= distance <= bends[at].to
      "after" => expect bends[at].to < distance < (bends.get(at + 1)?.from else F64.infinity())
      else => panic("that isn't a place")
    }
  }
}

test "the swing that's blamed is the hardest one before the finish" (
  track: Track,
  choices: Choices,
) {
  set_time_limit(120s)
  run = Run(Course(track), plan_of(choices.angle, choices.plan().order, [13, 16, 23, 30]))
  if not run.blows().is_empty() { return }

  var hardest = sled.Sled {}
  for frame in run.frames {
    if frame.sled.distance > track.length { break }
    if frame.sled.swing_rate.abs() > hardest.swing_rate.abs() { hardest = frame.sled }
  }

  expect advice(run).contains("swung hardest {whereabouts(track, hardest.distance)},")
}

test "nobody is told to run past the last mark" {
  expect advice(on_meadow([12, 26, 29, 56])).starts_with("Everyone got in with ease. ")
  pip_at_end = plan_of(0, [:kofi, :bruno, :ingrid, :pip], [10, 30, 33, 56])
  expect advice(Run(Course(:meadow), pip_at_end)).starts_with("That was a bold start. ")
}

test "the team isn't told to run further if one more meter leaves someone behind" {
  order: [athletes.Athlete; 4] = [:pip, :kofi, :bruno, :ingrid]
  run = Run(Course(:gorge), plan_of(-47, order, [11, 13, 32, 49]))
  further = Run(Course(:gorge), plan_of(-47, order, [12, 14, 33, 50]))
  expect run.time() is not none and not further.crew.is_complete()
  expect advice(run).starts_with("Everyone got in with ease. ")
}

test "nobody is told to run further if one more meter is slower, or no faster" {
  expect [32, 33, 34, 35].map(last => on_meadow([22, 26, 30, last]).time())
    == [22.96, 22.96, 22.96, 22.97]
  expect advice(on_meadow([22, 26, 30, each(32, 34)])).starts_with("That was a bold start. ")
}

type Few = Int where 0 <= it <= 20

// The first three marks are early ones, so that most of these plans get everyone aboard.
test "whoever is told to run further can, and gets a faster time by it" (
  choices: Choices,
  last: plan.Mark,
  points: Few,
) {
  set_time_limit(120s)
  var tried = choices.plan()
  for seat, mark in choices.marks[..3].sorted() { tried.set_mark(seat, 5 + mark / 2) }
  tried.set_mark(3, last)
  legs = Tiredness { bruno: points, ingrid: points, kofi: points, pip: points }
  run = Run(Course(:meadow), tried, legs: legs)
  advised = as_advised(tried, advice(run))
  if advised != tried {
    further = Run(Course(:meadow), advised, legs: legs)
    expect further.time() is some(after) and run.time() is some(before) and after < before
  }
}

// The plan with each meter that the coach has advised.
fn as_advised(tried: plan.Plan, said: Str) -> plan.Plan {
  var marks = copy tried.marks
  for seat, athlete in tried.order {
    if said.contains("all run further") or said.contains("{athlete.label} could run further") {
      expect marks[seat] < 56
      marks[seat] += 1
    }
  }

  plan_of(tried.angle, tried.order, marks)
}

// These marks are late enough to tire the athletes, and early enough for most heats to stand.
test "in any Cup, a meter that's advised stands in the next heat, and is faster there" (
  choices: [Choices; 6],
) {
  set_time_limit(120s)
  var ours = Campaign()
  for at, choice in choices {
    var tried = choice.plan()
    for seat, mark in choice.marks { tried.set_mark(seat, 16 + 3 * seat + mark * (seat + 1) / 12) }
    heat = at + 1
    run = ours.run_heat(heat, tried) else break
    further = as_advised(tried, advice(run, heat: heat))
    if further == tried { continue }

    expect heat < 6
    var taken = copy ours, ignored = copy ours
    (bolder, same) = (taken.run_heat(heat + 1, further), ignored.run_heat(heat + 1, tried))
    expect bolder?.track == run.track
    expect bolder?.time() is some(after) and same?.time() is some(before) and after < before
  }
}
