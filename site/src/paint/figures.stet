// The athletes, as jointed figures who run, leap, and end up sitting in the sled or lying on the
// ice. What becomes of each is read from the run, and never decided here.
import ../rules/athletes { Athlete }
import ../rules/course { Course, trough_radius }
import ../rules/crew { seat_forward, seat_right }
import ../rules/plan { Seat }
import ../rules/run { Run, Takeoff }
import ../rules/space { Vector, ease, up }
import ./bobsled { Chassis }
import ./brush { Brush }
import ./color { Color, hex, ink, white }

const leap_seconds = 0.4

pub fn suit_color(athlete: Athlete) -> Color {
  match athlete {
    :bruno => hex(0xff8a3d)
    :ingrid => hex(0xffd23f)
    :kofi => hex(0x2fd699)
    :pip => hex(0xd98cff)
  }
}

data Limbs { hand: Vector, knee: Vector, foot: Vector }
Limbs is vector

pub type Pose {
  hips: Vector,
  chest: Vector,
  head: Vector,
  left: Limbs,
  right: Limbs,
  across: Vector,
}

Pose is vector

pub fn pose_of(course: Course, run: Run, seat: Seat, chassis: Chassis, seconds: F64) -> Pose {
  frame = run.frame_at(seconds)
  station = course.at(frame.sled.distance + place_along(seat) - 0.55 - frame.gaps[seat])
  origin = station.surface(frame.sled.swing + lane_of(seat))
  footing = Chassis { origin, right: station.right(), above: up, ahead: station.ahead() }
  stride = 2.3 * (frame.sled.distance - frame.gaps[seat]) + 1.9 * F64(seat)
  on_foot = running(footing, stride, side_of(seat))

  takeoff = run.takeoff(seat) else return on_foot
  landed = if takeoff.is_aboard {
    seated(chassis, seat)
  } else {
    sprawled(course, takeoff, frame.gaps[seat], max(0.0, seconds - takeoff.seconds))
  }

  share = ease(seconds - takeoff.seconds, 0.0, leap_seconds)
  (on_foot + (landed - on_foot) * share).lifted(2.2 * share * (1.0 - share))
}

fn side_of(seat: Seat) -> F64 { F64(seat_right[seat]).sign() }
fn place_along(seat: Seat) -> F64 { F64(seat_forward[seat]) / 1000.0 - 0.25 }

// The front pair run wider, so that the pair behind don't hide them. This is an angle, as a swing
// is.
fn lane_of(seat: Seat) -> F64 {
  side_of(seat) * (if seat < 2 { 1.2 } else { 0.85 }) / trough_radius
}

fn running(footing: Chassis, stride: F64, side: F64) -> Pose {
  bounce = 0.05 * (2.0 * stride).sin()
  Pose {
    hips: footing.at(0.0, 0.85 + bounce, 0.0),
    chest: footing.at(-0.08 * side, 1.25 + bounce, 0.4),
    head: footing.at(-0.1 * side, 1.52 + bounce, 0.58),
    left: striding(footing, -0.13, stride.sin(), side),
    right: striding(footing, 0.13, -stride.sin(), side),
    across: footing.right,
  }
}

// `forward` runs from -1 for a leg that's kicked up behind, to 1 for one that's out in front.
fn striding(footing: Chassis, offset: F64, forward: F64, side: F64) -> Limbs {
  Limbs {
    hand: footing.at(offset - 0.38 * side, 0.85, 0.8),
    knee: footing.at(offset, 0.48 + 0.1 * forward, 0.1 + 0.35 * forward),
    foot: footing.at(offset, 0.06 + 0.4 * max(0.0, -forward), -0.25 + 0.45 * forward),
  }
}

fn seated(chassis: Chassis, seat: Seat) -> Pose {
  (lean, along) = (0.07 * side_of(seat), place_along(seat))
  tucked = [-0.24, 0.24].map(offset => {
    inside = chassis.at(offset, 0.66, along + 0.25)
    Limbs { hand: chassis.at(1.3 * offset, 0.68, along + 0.4), knee: inside, foot: inside }
  })

  Pose {
    hips: chassis.at(0.0, 0.7, along),
    chest: chassis.at(lean, 0.86, along + 0.15),
    head: chassis.at(2.0 * lean, 1.13, along + 0.28),
    left: tucked[0],
    right: tucked[1],
    across: chassis.right,
  }
}

// Someone who misses slides on their front, and drifts to the bottom of the trough as they slow.
fn sprawled(course: Course, takeoff: Takeoff, gap: F64, seconds: F64) -> Pose {
  fading = (-0.4 * seconds).exp()
  slide = 0.92 * takeoff.sled.speed * (1.0 - fading) / 0.4
  station = course.at(takeoff.sled.distance + place_along(takeoff.seat) - 0.55 - gap + slide)
  swing = (takeoff.sled.swing + lane_of(takeoff.seat)) * fading
  above = station.normal(swing)
  right = above.cross(station.ahead())
  ice = Chassis { origin: station.surface(swing), right, above, ahead: station.ahead() }
  spread = [-1.0, 1.0].map(side => Limbs {
    hand: ice.at(0.6 * side, 0.15, 1.0),
    knee: ice.at(0.28 * side, 0.12, -0.45),
    foot: ice.at(0.4 * side, 0.35 + 0.15 * side * (12.0 * seconds).sin(), -0.85),
  })

  Pose {
    hips: ice.at(0.0, 0.18, 0.0),
    chest: ice.at(0.0, 0.2, 0.5),
    head: ice.at(0.0, 0.3, 0.85),
    left: spread[0],
    right: spread[1],
    across: right,
  }
}

fn Pose.lifted(self, meters: F64) -> Pose {
  rise = up * meters
  limbs = Limbs { hand: rise, knee: rise, foot: rise }
  self + Pose { hips: rise, chest: rise, head: rise, left: limbs, right: limbs, across: Vector {} }
}

// The camera is behind, so the head and arms are painted before the back and legs.
pub fn Pose.paint(self, brush: Brush, athlete: Athlete) {
  suit = suit_color(athlete)
  (shaded, girth) = (suit.mixed(ink, 0.3), 0.2 + F64(athlete.kilograms) / 400.0)
  for (side, limbs) in [(-0.4, @left), (0.4, @right)] {
    brush.rod(@chest + @across * (side * girth), limbs.hand, 0.3 * girth, shaded)
    brush.ball(limbs.hand, 0.075, ink)
  }

  brush.ball(@head, 0.2, ink)
  brush.ball(@head, 0.175, suit.mixed(white, 0.25))
  brush.ball(@head + up * 0.07 + brush.camera.right * 0.06, 0.05, white)
  for (side, limbs) in [(-0.2, @left), (0.2, @right)] {
    brush.rod(@hips + @across * (side * girth), limbs.knee, 0.45 * girth, shaded)
    brush.rod(limbs.knee, limbs.foot, 0.34 * girth, shaded)
    brush.ball(limbs.foot, 0.09, ink)
  }

  brush.rod(@chest, @hips, girth + 0.04, suit.mixed(ink, 0.55))
  brush.rod(@chest, @hips, girth, suit)
}
