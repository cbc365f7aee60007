import ./course { Course }
import ./plan { Plan }
import ./run { Run }
import ./samples { plan_of, usual_order }

test "meeting a target exactly wins the medal" {
  expect medal_for(:meadow, 23.15) == :silver and next_medal(:meadow, 23.15) == :gold
  expect medal_for(:meadow, 23.16) == :bronze and next_medal(:meadow, 23.16) == :silver
  expect medal_for(:meadow, none) is none and next_medal(:meadow, 22.95) is none
}

test "gold can be won on every track, and the first plan wins nothing" {
  (track, plan) = each(
    (Track.meadow, plan_of(5, [:bruno, :ingrid, :pip, :kofi], [22, 24, 31, 33])),
    (Track.gorge, plan_of(-24, [:ingrid, :bruno, :kofi, :pip], [19, 25, 34, 45])),
    (Track.glacier, plan_of(27, usual_order, [22, 26, 33, 35])),
  )

  expect medal_for(track, Run(Course(track), plan).time()) == :gold
  expect medal_for(track, Run(Course(track), Plan()).time()) is none
}
