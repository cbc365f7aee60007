// The sled itself, and the ice that it throws up.
import ../rules/course { Course }
import ../rules/run { Run }
import ../rules/space { Vector, blend, ease }
import ./brush { Brush, scatter }
import ./color { Color, hex, ink, white }

// Where the sled is and which way it's turned. `origin` is on the ice, under its middle.
pub data Chassis { origin: Vector, right: Vector, above: Vector, ahead: Vector }

pub fn Chassis.at(self, right: F64, above: F64, ahead: F64) -> Vector {
  @origin + @right * right + @above * above + @ahead * ahead
}

pub fn chassis_of(course: Course, run: Run, seconds: F64) -> Chassis {
  sled = run.frame_at(seconds).sled
  station = course.at(sled.distance)
  tipped = if run.crash is some(crash) { ease(seconds - crash.seconds, 0.0, 0.45) } else { 0.0 }
  above = station.normal(sled.swing + 1.65 * tipped * (run.crash?.sled.swing else 0.0).sign())

  // The nose points the way that the sled is going, and more so, to make the swing easy to see.
  slip = 1.5 * sled.sideways_speed() / max(sled.speed, 6.0)
  ahead = (station.ahead() + above.cross(station.ahead()) * slip).unit()
  right = above.cross(ahead).unit()
  origin = station.surface(sled.swing) + station.normal(sled.swing) * (0.5 * tipped)
  Chassis { origin, right, above: ahead.cross(right), ahead }
}

// The hull is a row of hoops from the nose to the tail. Each is (ahead, half its width, height).
const hoops = [
  (2.3, 0.06, 0.5),
  (2.0, 0.3, 0.6),
  (1.5, 0.45, 0.7),
  (0.95, 0.5, 0.74),
  (0.6, 0.5, 0.62),
  (-1.45, 0.46, 0.55),
]

// The hoops from this one back are open at the top.
const cockpit_hoop = 3

fn hoop(chassis: Chassis, index: Int) -> [Vector; 6] {
  (ahead, width, height) = hoops[index]
  waist = blend(0.16, height, 0.6)
  [
    chassis.at(-0.75 * width, 0.16, ahead),
    chassis.at(-width, waist, ahead),
    chassis.at(-0.72 * width, height, ahead),
    chassis.at(0.72 * width, height, ahead),
    chassis.at(width, waist, ahead),
    chassis.at(0.75 * width, 0.16, ahead),
  ]
}

pub fn paint_hull(brush: Brush, chassis: Chassis, paint: Color) {
  for side in [-0.4, 0.4] {
    brush.rod(chassis.at(side, 0.05, -1.6), chassis.at(side, 0.05, 1.4), 0.07, hex(0x56627f))
  }

  for index in 0..hoops.size - 1 {
    (front, back) = (hoop(chassis, index), hoop(chassis, index + 1))
    for side, shade in [0.35, 0.0, 0.0, 0.08, 0.35, 0.6] {
      next = (side + 1) % 6
      top = if index >= cockpit_hoop { ink } else { paint.mixed(white, 0.25) }
      color = if side == 2 { top } else { paint.mixed(ink, shade) }
      brush.facet([back[side], front[side], front[next], back[next]], color)
    }
  }

  brush.shape(hoop(chassis, hoops.size - 1), paint.mixed(ink, 0.2))
  brush.rod(chassis.at(-0.38, 0.37, -1.46), chassis.at(0.38, 0.37, -1.46), 0.07, white)
}

pub fn paint_shadow(brush: Brush, course: Course, run: Run, seconds: F64) {
  sled = run.frame_at(seconds).sled
  outline = [(-0.22, -1.8), (-0.26, 1.0), (0.0, 2.4), (0.26, 1.0), (0.22, -1.8), (0.0, -1.9)]
  corners =
    outline.map(((across, along)) => course.at(sled.distance + along).surface(sled.swing + across))
  brush.shape(corners, ink, opacity: 0.16)
}

// Each chip of ice is worked out from where the sled was when it flew, so a replay needs no state.
pub fn paint_spray(brush: Brush, course: Course, run: Run, seconds: F64) {
  chips_a_second = 220.0
  newest = (seconds * chips_a_second).floor().to_int_clamped(0, 999_999)
  for chip in max(0, newest - 90)..newest {
    flew_at = F64(chip) / chips_a_second
    (sled, age) = (run.frame_at(flew_at).sled, seconds - flew_at)
    is_spark = is_grinding(run, flew_at) and sled.speed > 3.0
    if not is_spark and scatter(chip, 1) * 4.0 > sled.sideways_speed().abs() { continue }

    station = course.at(sled.distance - 1.4 + 0.72 * sled.speed * age)
    swing = sled.swing + (scatter(chip, 2) - 0.5) * (0.35 + 1.6 * age)
    place = station.surface(swing) + station.normal(swing) * (3.0 * age * scatter(chip, 3))
    color = if is_spark { hex(0xffa62b) } else { white }
    brush.ball(place, 0.02 + 0.05 * scatter(chip, 4), color, opacity: 0.95 - 2.2 * age)
  }
}

fn is_grinding(run: Run, seconds: F64) -> Bool {
  if run.crash is some(crash) and seconds >= crash.seconds { return true }
  run.scrapes.any(scrape => 0.0 <= seconds - scrape.seconds < 0.35)
}
