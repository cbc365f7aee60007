// An athlete who's still on the ice. `gap` is how many meters the sled has pulled away from them.
import ./athletes { Athlete, Speed }
import ./crew { Jump, highest_speed, widest_gap }
import ./tiredness { Tiredness }

spec fn is_rounded_up(figure: Int, exact: F64) -> Bool { F64(figure) == exact.ceil() }

// A speed in meters a second, as a speed gun shows it. It's rounded up, as a gap is, so that
// rounding never lets anyone aboard.
pub fn gun_speed(speed: F64) -> Speed {
  claim if 0.0 <= speed <= 250.0 { is_rounded_up(result, speed * 36.0) }

  (speed * 36.0).ceil().to_int_clamped(0, highest_speed)
}

proof fn gun_keeps_to_limit(speed: F64, limit: Speed) {
  require 0 <= limit <= 480
  claim if 0.0 <= speed * 36.0 <= F64(limit) { gun_speed(speed) <= limit }

  // Rounding up leaves a whole number as it is, and never changes the order of two numbers.
  prove F64(limit).ceil() == F64(limit)
}

pub fn running_speed(athlete: Athlete, legs: Tiredness) -> F64 { F64(legs.pace(athlete)) / 36.0 }

// The push fades as the sled gains speed, and again as the athlete's arms stretch after it.
pub fn push_of(athlete: Athlete, legs: Tiredness, gap: F64, sled_speed: F64) -> F64 {
  stride = max(0.0, 1.0 - sled_speed / (2.0 * running_speed(athlete, legs)))
  arms = max(0.0, 1.0 - gap / (2.0 * F64(athlete.reach) / 100.0))
  athlete.shove * stride * arms
}

// How fast the gap grows, in meters a second.
pub fn lag_of(athlete: Athlete, legs: Tiredness, sled_speed: F64) -> F64 {
  max(0.0, sled_speed - running_speed(athlete, legs))
}

pub fn measure_jump(athlete: Athlete, gap: F64, sled_speed: F64) -> Jump {
  claim result.athlete == athlete
  claim if 0.0 <= gap <= 999.0 { is_rounded_up(result.gap, gap * 100.0) }
  claim if 0.0 <= sled_speed <= 250.0 { is_rounded_up(result.speed, sled_speed * 36.0) }

  // Rounding never lets anyone aboard, however large the figure and however tired they are.
  claim if gap * 100.0 > F64(athlete.reach) { result.gap > athlete.reach }
  claim every limit in 0..=athlete.catch_speed {
    if sled_speed * 36.0 > F64(limit) { result.speed > limit }
  }

  // Nor does it keep anyone out.
  claim if 0.0 <= gap * 100.0 <= F64(athlete.reach) { result.gap <= athlete.reach }
  claim every limit in 0..=athlete.catch_speed {
    if 0.0 <= sled_speed * 36.0 <= F64(limit) { result.speed <= limit }
  }

  prove every limit in 0..=athlete.catch_speed {
    if 0.0 <= sled_speed * 36.0 <= F64(limit) { gun_speed(sled_speed) <= limit }
  } by {
    gun_keeps_to_limit(sled_speed, limit)
  }

  Jump(athlete, (gap * 100.0).ceil().to_int_clamped(0, widest_gap), gun_speed(sled_speed))
}
