// A place or a direction, in meters. Seen from the start, x is right, y is up and z is ahead.
pub data Vector { x: F64 = 0.0, y: F64 = 0.0, z: F64 = 0.0 }
pub Vector is vector

pub const up = Vector { y: 1.0 }

pub fn Vector.dot(self, other: Vector) -> F64 { @x * other.x + @y * other.y + @z * other.z }

pub fn Vector.cross(self, other: Vector) -> Vector {
  Vector {
    x: @y * other.z - @z * other.y,
    y: @z * other.x - @x * other.z,
    z: @x * other.y - @y * other.x,
  }
}

pub fn Vector.length(self) -> F64 { @dot(self).sqrt() }
pub fn Vector.unit(self) -> Vector { self * (1.0 / @length()) }
pub fn Vector.toward(self, other: Vector, share: F64) -> Vector { self + (other - self) * share }

pub fn blend(from: F64, to: F64, share: F64) -> F64 { from + (to - from) * share }

// Rises smoothly from 0 to 1 as `value` goes from `from` to `to`.
pub fn ease(value: F64, from: F64, to: F64) -> F64 {
  share = ((value - from) / (to - from)).clamp(0.0, 1.0)
  share * share * (3.0 - 2.0 * share)
}
