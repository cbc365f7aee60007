// The camera that follows the sled, and how it flattens the world onto a canvas.
import ../rules/course { Course, trough_radius }
import ../rules/run { Run }
import ../rules/space { Vector, blend, ease, up }

// Nothing nearer than this many meters is drawn.
pub const nearest = 0.4

// A point on the canvas, in CSS pixels.
pub data Pixel { x: F64, y: F64 }

// `zoom` is how many pixels a meter covers at a meter's distance.
pub data Camera {
  eye: Vector,
  right: Vector,
  above: Vector,
  ahead: Vector,
  zoom: F64,
  width: F64,
  height: F64,
}

pub fn Camera.new(eye: Vector, target: Vector, zoom: F64, width: F64, height: F64) -> Camera {
  ahead = (target - eye).unit()
  right = up.cross(ahead).unit()
  Camera { eye, right, above: ahead.cross(right), ahead, zoom, width, height }
}

// The camera starts high, to show the marks. It drops and widens as the sled gains speed.
pub fn chasing(course: Course, run: Run, seconds: F64, width: F64, height: F64) -> Camera {
  (sled, lingering) = (run.frame_at(seconds).sled, lingering_at(run, seconds))
  rush = ease(sled.speed, 8.0, 28.0)
  behind = course.at(sled.distance - blend(8.8, 6.4, rush) - 7.0 * lingering)
  in_front = course.at(sled.distance + 9.0 - 10.0 * lingering)
  drift = trough_radius * sled.swing.sin() * 0.45
  eye = behind.floor + up * blend(4.7, 3.3, rush) + behind.right() * drift
  target = in_front.floor + up * blend(0.9, 1.35, rush) + in_front.right() * drift
  Camera(eye, target, min(height, width) * blend(1.12, 0.9, rush), width, height)
}

// The camera hangs back for a moment to watch anyone who misses. This runs from 0 to 1.
fn lingering_at(run: Run, seconds: F64) -> F64 {
  var most = 0.0
  for miss in run.misses() {
    since = seconds - miss.seconds
    most = max(most, ease(since, 0.0, 1.2) - ease(since, 1.8, 3.6))
  }

  most
}

// Where a point is from the camera's own view, with z as its depth.
pub fn Camera.view_of(self, point: Vector) -> Vector {
  offset = point - @eye
  Vector { x: offset.dot(@right), y: offset.dot(@above), z: offset.dot(@ahead) }
}

pub fn Camera.flatten(self, seen: Vector) -> Pixel {
  Pixel { x: @width / 2.0 + seen.x * @zoom / seen.z, y: @height / 2.0 - seen.y * @zoom / seen.z }
}

// Whether any of a ball of this radius could be in the picture.
pub fn Camera.might_see(self, center: Vector, radius: F64) -> Bool {
  seen = @view_of(center)
  seen.z > -radius and seen.x.abs() - radius < (seen.z + radius) * @width / 2.0 / @zoom
}

// The outline of a flat shape on the canvas, less any part that's behind the camera.
pub fn Camera.outline(self, corners: [Vector]) -> List<Pixel> {
  var pixels = List<Pixel>()
  var last = @view_of(corners.last() else return pixels)
  for corner in corners {
    seen = @view_of(corner)
    if (last.z < nearest) != (seen.z < nearest) {
      pixels.push(@flatten(last.toward(seen, (nearest - last.z) / (seen.z - last.z))))
    }

    if seen.z >= nearest { pixels.push(@flatten(seen)) }
    last = seen
  }

  pixels
}

pub fn Camera.heading(self) -> F64 { @ahead.x.atan2(@ahead.z) }

// How far down the canvas the level horizon is.
pub fn Camera.horizon(self) -> F64 { @height / 2.0 + @zoom * @ahead.y / @above.y }
