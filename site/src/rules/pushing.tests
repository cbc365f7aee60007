import ./tiredness { fresh }

test "a gap is rounded up to a centimeter, and a speed to a tenth of a km/h" {
  expect measure_jump(:pip, 0.0, 0.0) == Jump(:pip, 0, 0)
  expect measure_jump(:pip, 0.5, 10.0) == Jump(:pip, 50, 360)
  expect measure_jump(:pip, 0.501, 10.001) == Jump(:pip, 51, 361)
}

test "a hair past either limit is a miss, and a hair inside both isn't" {
  athlete = each(Athlete.bruno, Athlete.ingrid, Athlete.kofi, Athlete.pip)
  (gap, speed, hair) = (F64(athlete.reach) / 100.0, F64(athlete.catch_speed) / 36.0, 0.000001)
  inside = measure_jump(athlete, gap - hair, speed - hair)
  expect inside.is_within_reach() and inside.is_slow_enough(fresh)
  expect not measure_jump(athlete, gap + hair, 0.0).is_within_reach()
  expect not measure_jump(athlete, 0.0, speed + hair).is_slow_enough(fresh)
}
