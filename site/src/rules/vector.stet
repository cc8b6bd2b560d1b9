import ./paper { Point }

// A position or a velocity, in the paper's units, for the work that needs fractions.
pub data Vector { x: F64 = 0.0, y: F64 = 0.0 }
pub Vector is vector

pub fn Vector.of(point: Point) -> Vector { Vector { x: F64(point.x), y: F64(point.y) } }
pub fn Vector.between(from: Point, to: Point) -> Vector { Vector.of(to) - Vector.of(from) }

// One unit long. Angles are in radians, clockwise from the right.
pub fn Vector.at_angle(angle: F64) -> Vector { Vector { x: angle.cos(), y: angle.sin() } }

pub fn Vector.angle(self) -> F64 { @y.atan2(@x) }
pub fn Vector.dot(self, other: Vector) -> F64 { @x * other.x + @y * other.y }
pub fn Vector.length(self) -> F64 { @dot(self).sqrt() }

pub fn Vector.toward(self, other: Vector, fraction: F64) -> Vector {
  self + (other - self) * fraction
}

// A quarter turn clockwise.
pub fn Vector.turned(self) -> Vector { Vector { x: -@y, y: @x } }

// A vector of zero has no direction, and stays zero.
pub fn Vector.with_length(self, length: F64) -> Vector {
  if @length() == 0.0 { self } else { self * (length / @length()) }
}

// The nearest point that's on the paper.
pub fn Vector.point(self) -> Point {
  Point {
    x: @x.round().to_int_clamped(0, paper.width),
    y: @y.round().to_int_clamped(0, paper.height),
  }
}
