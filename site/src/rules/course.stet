// The shape of a track's ice. It's a round trough, so a place across it is an angle, which is
// called the swing. That's 0 at the bottom, and negative up the left wall.
import ./space { Vector, blend, ease, up }
import ./tracks { Bend, Track, start_length }

pub const trough_radius = 2.4

// The ice goes on for this many meters behind the start and beyond the finish.
pub const lead_in = 16.0
pub const run_out = 110.0

// A wall is low along a straight, and is built up round the outside of a bend. These are radians.
const low_lip = 0.95
pub const high_lip = 1.62

const start_grade = 0.06

// The ice at one distance down the track. `floor` is the bottom of the trough.
pub data Station {
  floor: Vector,
  heading: F64,
  curvature: F64,
  grade: F64,
  left_lip: F64,
  right_lip: F64,
}

// There's a station at every meter.
pub type Course { pub readonly track: Track, pub readonly stations: List<Station> }

pub fn Course.new(track: Track) -> Course {
  bends = track.bends()
  var stations = List<Station>(), floor = Vector { z: -lead_in }, heading = 0.0
  for meter in 0..=(lead_in + track.length + run_out).to_int_clamped(1, 9999) {
    distance = F64(meter) - lead_in
    station = Station {
      floor,
      heading,
      curvature: bends.sum(bend => share_of(bend, distance, 0.0) / bend.radius),
      grade: grade_at(track, distance),
      left_lip: -lip_at(bends.filter(bend => bend.radius > 0.0), distance),
      right_lip: lip_at(bends.filter(bend => bend.radius < 0.0), distance),
    }

    floor += station.ahead()
    heading += station.curvature
    stations.push(station)
  }

  Course { track, stations }
}

// How much of a bend is felt at a distance, as it eases in and out. `margin` lengthens both ends.
fn share_of(bend: Bend, distance: F64, margin: F64) -> F64 {
  easing = 10.0
  entered = ease(distance + margin, bend.from - easing, bend.from + easing)
  left = ease(distance - 1.6 * margin, bend.to - easing, bend.to + easing)
  entered - left
}

fn lip_at(bends: [Bend], distance: F64) -> F64 {
  blend(low_lip, high_lip, min(1.0, bends.sum(bend => share_of(bend, distance, 8.0))))
}

// The start is level at first, and the run-out climbs a little.
fn grade_at(track: Track, distance: F64) -> F64 {
  ramp = start_grade * ease(distance, 0.0, 24.0)
  slope = blend(ramp, track.grade, ease(distance, start_length - 10.0, start_length + 20.0))
  blend(slope, -0.03, ease(distance, track.length, track.length + 40.0))
}

// Beyond either end of the ice, this is the station at that end.
pub fn Course.at(self, distance: F64) -> Station {
  position = (distance + lead_in).clamp(0.0, F64(@stations.size - 1))
  index = position.floor().to_int_clamped(0, @stations.size - 2)
  (near, far, share) = (@stations[index], @stations[index + 1], position - F64(index))
  Station {
    floor: near.floor.toward(far.floor, share),
    heading: blend(near.heading, far.heading, share),
    curvature: blend(near.curvature, far.curvature, share),
    grade: blend(near.grade, far.grade, share),
    left_lip: blend(near.left_lip, far.left_lip, share),
    right_lip: blend(near.right_lip, far.right_lip, share),
  }
}

pub fn Station.ahead(self) -> Vector {
  Vector { x: @heading.sin(), y: -@grade, z: @heading.cos() }.unit()
}

pub fn Station.right(self) -> Vector { Vector { x: @heading.cos(), z: -@heading.sin() } }

pub fn Station.surface(self, swing: F64) -> Vector {
  @floor + (@right() * swing.sin() + up * (1.0 - swing.cos())) * trough_radius
}

// The direction that points straight out of the ice.
pub fn Station.normal(self, swing: F64) -> Vector { up * swing.cos() - @right() * swing.sin() }
