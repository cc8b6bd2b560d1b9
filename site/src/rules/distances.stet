// Facts about distances in the plane, for the proofs about walls. None of this is built.

pub spec fn is_at_least(x: Int, y: Int, length: Int) -> Bool { x * x + y * y >= length * length }

// A point that's behind the start of a line only gets further from it along the line.
pub proof fn far_when_behind(
  x: Int,
  y: Int,
  run: Int,
  rise: Int,
  reach: Int,
  part: Int,
  whole: Int,
) {
  require 0 <= part, 0 <= whole, x * run + y * rise <= 0, is_at_least(x, y, reach)
  claim is_at_least(whole * x - part * run, whole * y - part * rise, whole * reach)
}

// No point of a line is nearer than the foot of the perpendicular.
pub proof fn far_when_aside(
  x: Int,
  y: Int,
  run: Int,
  rise: Int,
  reach: Int,
  part: Int,
  whole: Int,
) {
  require run * run + rise * rise > 0
  require (x * rise - y * run) * (x * rise - y * run) >= reach * reach * (run * run + rise * rise)
  claim is_at_least(whole * x - part * run, whole * y - part * rise, whole * reach)

  (dx, dy) = (whole * x - part * run, whole * y - part * rise)
  (aside, span) = (x * rise - y * run, run * run + rise * rise)
  cauchy_schwarz(dx, dy, rise, -run)
  mul_monotonic(reach * reach * span, aside * aside, whole * whole)
}

// The triangle inequality: a nudge of at most `spare` brings a point at most that much nearer.
pub proof fn far_when_nudged(x: Int, y: Int, dx: Int, dy: Int, reach: Int, spare: Int, whole: Int) {
  require 0 <= reach, 0 <= spare, 0 <= whole
  require is_at_least(x, y, whole * (reach + spare)), dx * dx + dy * dy <= spare * spare
  claim is_at_least(x + whole * dx, y + whole * dy, whole * reach)

  if not is_at_least(x + whole * dx, y + whole * dy, whole * reach) {
    sum_is_short(
      x + whole * dx,
      y + whole * dy,
      whole * reach,
      -whole * dx,
      -whole * dy,
      whole * spare,
    )
  }
}

proof fn sum_is_short(x: Int, y: Int, first: Int, u: Int, v: Int, second: Int) {
  require 0 <= first, 0 <= second, x * x + y * y < first * first, u * u + v * v <= second * second
  claim not is_at_least(x + u, y + v, first + second)

  cauchy_schwarz(x, y, u, v)
  product_grows(x * x + y * y, u * u + v * v, first * first, second * second)
  roots_keep_order(x * u + y * v, first * second)
}

proof fn roots_keep_order(less: Int, more: Int) {
  require 0 <= more, less * less <= more * more
  claim less <= more
}

proof fn cauchy_schwarz(x: Int, y: Int, u: Int, v: Int) {
  claim (x * u + y * v) * (x * u + y * v) <= (x * x + y * y) * (u * u + v * v)
}
