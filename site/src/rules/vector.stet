import ./paper { Point }

// A position or a velocity, in the paper's units, for the work that needs fractions.
pub data Vector { x: F64 = 0.0, y: F64 = 0.0 }
pub Vector is vector

pub fn Vector.of(point: Point) -> Vector { Vector { x: F64(point.x), y: F64(point.y) } }
pub fn Vector.between(from: Point, to: Point) -> Vector { Vector.of(to) - Vector.of(from) }

// One unit long. Angles are in radians, clockwise from the right.
pub fn Vector.at_angle(angle: F64) -> Vector { Vector { x: angle.cos(), y: angle.sin() } }

pub fn Vector.angle(self) -> F64 { @y.atan2(@x) }
pub fn Vector.dot(self, other: Vector) -> F64 { @x * other.x + @y * other.y }
pub fn Vector.length(self) -> F64 { @dot(self).sqrt() }

pub fn Vector.toward(self, other: Vector, fraction: F64) -> Vector {
  self + (other - self) * fraction
}

// A quarter turn clockwise.
pub fn Vector.turned(self) -> Vector { Vector { x: -@y, y: @x } }

// A vector of zero has no direction, and stays zero.
pub fn Vector.with_length(self, length: F64) -> Vector {
  if @length() == 0.0 { self } else { self * (length / @length()) }
}

// The nearest point that's on the paper.
pub fn Vector.point(self) -> Point {
  Point {
    x: @x.round().to_int_clamped(0, paper.width),
    y: @y.round().to_int_clamped(0, paper.height),
  }
}

pub fn Vector.is_on_paper(self) -> Bool {
  0.0 <= @x <= F64(paper.width) and 0.0 <= @y <= F64(paper.height)
}

// The two ends of as much of a straight path as lies on the paper.
pub fn over_paper(from: Vector, to: Vector) -> (Point, Point)? {
  (left, right) = try fractions_within(from.x, to.x, F64(paper.width))
  (top, bottom) = try fractions_within(from.y, to.y, F64(paper.height))
  (first, last) = (max(left, top), min(right, bottom))
  if first > last {
    none
  } else {
    (from.toward(to, first).point(), from.toward(to, last).point())
  }
}

// The fractions of the way at which a path is first and last between 0 and `size`, along one axis.
fn fractions_within(from: F64, to: F64, size: F64) -> (F64, F64)? {
  if max(from, to) < 0.0 or min(from, to) > size { return none }
  if from == to { return (0.0, 1.0) }
  ((from.clamp(0.0, size) - from) / (to - from), (to.clamp(0.0, size) - from) / (to - from))
}
