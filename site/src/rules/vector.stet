// Directions and offsets, which needn't be whole micrometers.
import ./geometry { Point }

pub data Vector { x: F64, y: F64 }

pub fn Vector.between(from: Point, to: Point) -> Vector {
  Vector { x: F64(to.x - from.x), y: F64(to.y - from.y) }
}

// Angles are in degrees, from 0 for outward round to 90 for up.
pub fn Vector.at_angle(degrees: F64) -> Vector {
  Vector { x: degrees.to_radians().cos(), y: degrees.to_radians().sin() }
}

pub fn Vector.plus(self, other: Vector) -> Vector { Vector { x: @x + other.x, y: @y + other.y } }
pub fn Vector.minus(self, other: Vector) -> Vector { Vector { x: @x - other.x, y: @y - other.y } }
pub fn Vector.times(self, factor: F64) -> Vector { Vector { x: @x * factor, y: @y * factor } }
pub fn Vector.dot(self, other: Vector) -> F64 { @x * other.x + @y * other.y }
pub fn Vector.length(self) -> F64 { (@x * @x + @y * @y).sqrt() }

// A vector with no length has no direction, and stays as it is.
pub fn Vector.with_length(self, length: F64) -> Vector {
  if @length() == 0.0 { self } else { @times(length / @length()) }
}

// Where this offset leads from `start`.
pub fn Vector.from(self, start: Point) -> Point {
  Point { x: start.x + rounded(@x), y: start.y + rounded(@y) }
}

pub fn rounded(length: F64) -> Int {
  length.round().to_int() else panic("measurements are finite")
}
