import json
import ./course { Course }
import ./samples { Choices, steady_plans, winning_plans, with_marks }
import ./tiredness { Tiredness }
import ./tracks { Track }

fn play(edit cup: Cup, plans: [Plan]) {
  cup.start_again()
  for at, plan in plans { expect cup.run_heat(at + 1, plan) is not none }
}

test "the best total is the lowest of six heats, whichever Cup came first" {
  var cup = Cup()
  play(edit cup, steady_plans()[..5])
  expect cup.best() is none and cup.is_under_way()
  play(edit cup, steady_plans())
  expect cup.best() == 160.08 and cup.is_over()
  play(edit cup, winning_plans())
  expect cup.best() == 158.76 and cup.up_to(5).best() == 160.08
  play(edit cup, steady_plans())
  expect cup.best() == 158.76 and cup.final_total() == 160.08
  expect json.try_decode<Cup>(json.encode(cup)) == cup
}

test "a team that goes out in the last heat has no total to keep" {
  var cup = Cup()
  play(edit cup, steady_plans()[..5] + [with_marks([22, 26, 30, 56])])
  expect cup.is_over() and cup.best() is none
}

// This is README.md's account of the Cup's tracks, points and total, written as plain code. The
// marks are early ones, so that many Cups run their course.
test "any Cup goes as a plain account of it says" (choices: [Choices; 6]) {
  set_time_limit(120s)
  tracks = [Track.meadow, Track.meadow, Track.gorge, Track.gorge, Track.glacier, Track.glacier]
  var cup = Cup(), points = [0, 0, 0, 0], hundredths = 0, is_out = false
  for at, choice in choices {
    var plan = choice.plan()
    for seat, mark in choice.marks.sorted() { plan.set_mark(seat, 8 + 2 * seat + mark / 3) }
    run = cup.run_heat(at + 1, plan)
    expect (run is none) == is_out and cup.run_heat(at + 1, plan) is none
    if is_out { continue }

    [bruno, ingrid, kofi, pip] = points
    plain = Run(Course(tracks[at]), plan, legs: Tiredness { bruno, ingrid, kofi, pip })
    expect run?.crew == plain.crew and run?.sheet == plain.sheet
    is_out = plain.time() is none
    hundredths += plain.sheet.total.units
    expect cup.ours.total()?.units == if is_out { none } else { some(hundredths) }

    for seat, athlete in plan.order {
      if plan.marks[seat] > 20 { points[Int(athlete)] += plan.marks[seat] - 20 }
    }

    if at == 1 or at == 3 {
      for edit own in points { own /= 2 }
    }
  }

  expect cup.best()?.units == if is_out { none } else { some(hundredths) }
}
