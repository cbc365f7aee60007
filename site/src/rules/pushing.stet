// An athlete who's still on the ice. `gap` is how many meters the sled has pulled away from them.
import ./athletes { Athlete, Speed }
import ./crew { Jump }

spec fn is_rounded_up(figure: Int, exact: F64) -> Bool { F64(figure) == exact.ceil() }

// A speed in meters a second, as a speed gun shows it. It's rounded up, as a gap is, so that
// rounding never lets anyone aboard.
pub fn gun_speed(speed: F64) -> Speed {
  claim if 0.0 <= speed <= 250.0 { is_rounded_up(result, speed * 36.0) }

  (speed * 36.0).ceil().to_int_clamped(0, 9999)
}

pub fn running_speed(athlete: Athlete) -> F64 { F64(athlete.pace) / 36.0 }

// The push fades as the sled gains speed, and again as the athlete's arms stretch after it.
pub fn push_of(athlete: Athlete, gap: F64, sled_speed: F64) -> F64 {
  legs = max(0.0, 1.0 - sled_speed / (2.0 * running_speed(athlete)))
  arms = max(0.0, 1.0 - gap / (2.0 * F64(athlete.reach) / 100.0))
  athlete.shove * legs * arms
}

// How fast the gap grows, in meters a second.
pub fn lag_of(athlete: Athlete, sled_speed: F64) -> F64 {
  max(0.0, sled_speed - running_speed(athlete))
}

pub fn measure_jump(athlete: Athlete, gap: F64, sled_speed: F64) -> Jump {
  claim result.athlete == athlete
  claim if 0.0 <= gap <= 999.0 { is_rounded_up(result.gap, gap * 100.0) }
  claim if 0.0 <= sled_speed <= 250.0 { is_rounded_up(result.speed, sled_speed * 36.0) }

  // Rounding never lets anyone aboard, however large the figure.
  claim if gap * 100.0 > F64(athlete.reach) { result.gap > athlete.reach }
  claim if sled_speed * 36.0 > F64(athlete.catch_speed) { result.speed > athlete.catch_speed }

  // Nor does it keep anyone out.
  claim if 0.0 <= gap * 100.0 <= F64(athlete.reach) { result.gap <= athlete.reach }
  claim if 0.0 <= sled_speed * 36.0 <= F64(athlete.catch_speed) {
    result.speed <= athlete.catch_speed
  }

  Jump {
    athlete,
    gap: (gap * 100.0).ceil().to_int_clamped(0, 99_999),
    speed: gun_speed(sled_speed),
  }
}
