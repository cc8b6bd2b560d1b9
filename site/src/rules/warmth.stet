// Which paper the ball has browned. The picture and the judging of guesses both go by this.
import ./layout { Disc, ball_radius, hole_radius }
import ./paper { Length, Point }
import ./rolling { Roll }
import ./vector { Vector }

pub const narrowest = 270
pub const widest = 560

// How much one scorch browns the paper, at each fraction of its radius. It's even as far as the
// first of these, and fades steadily from each to the next.
pub const fading: List<(F64, F64)> = [(0.6, 0.7), (0.8, 0.14), (1.0, 0.0)]

// Nothing can be read on paper that's less brown than this, so a guess there still counts.
const faintest_legible = 0.14

// A fast ball leaves a thin sliver, and a slow one has time to warm a wide pool.
pub fn scorch(rolled: Roll, tick: Int) -> Disc {
  require 1 <= tick < rolled.track.size
  claim result.center == rolled.track[tick] and narrowest <= result.radius <= widest

  center = rolled.track[tick]
  pace = Vector.between(rolled.track[tick - 1], center).length()
  Disc { center, radius: (F64(widest) - 28.0 * pace.sqrt()).to_int_clamped(narrowest, widest) }
}

// The radius wavers with the place, which gives the track a singed edge.
pub fn singed_radius(warmed: Disc) -> F64 {
  center = Vector.of(warmed.center)
  waver =
    (center.x / 130.0).sin() * (center.y / 170.0).cos() + ((center.x + center.y) / 310.0).sin()
  F64(warmed.radius) * (0.94 + 0.03 * waver)
}

// Whether these putts showed any paper that's within `margin` of the place. Each scorch browns a
// share of what the others left blank, so faint rims build up where the ball is slow or comes back.
pub fn reaches(rolls: [Roll], place: Point, margin: Length = 0) -> Bool {
  claim result == (blank_after(rolls, place, margin) is none)

  var blank: F64? = 1.0
  for i, rolled in rolls {
    invariant identical(blank, blank_after(rolls[..i], place, margin))

    if blank is some(share) { blank = left_blank(share, rolled, place, margin) }
  }

  blank is none
}

pub spec fn is_any_of_hole_browned(rolls: [Roll], hole: Point) -> Bool {
  any spot: Point { spot.is_within(hole_radius, hole) and reaches(rolls, spot) }
}

// Put this way, it's plain that paper stays browned whatever the next putt does.
spec fn blank_after(rolls: [Roll], place: Point, margin: Length) -> F64? {
  last = rolls.last() else return 1.0
  left_blank(try blank_after(rolls[..rolls.size - 1], place, margin), last, place, margin)
}

pub proof fn stays_browned(rolls: [Roll], earlier: Size, later: Size, place: Point) {
  require earlier <= later <= rolls.size, reaches(rolls[..earlier], place)
  claim reaches(rolls[..later], place)

  if earlier < later { stays_browned(rolls, earlier, later - 1, place) }
}

// The share that's still blank after one more putt, or none once the paper can be read.
fn left_blank(before: F64, rolled: Roll, place: Point, margin: Length) -> F64? {
  var blank = before, tick = 1
  while rolled.track.get(tick) is some(ball) {
    gap = max((ball.x - place.x).abs(), (ball.y - place.y).abs()) - widest - margin
    if gap <= 0 {
      warmed = scorch(rolled, tick)
      distance = Vector.between(warmed.center, place).length() - F64(margin)
      blank *= 1.0 - browning_at(distance / singed_radius(warmed))
      if 1.0 - blank >= faintest_legible { return none }
    }

    // A ball moves at most its radius in a tick, so one that's far off can be ignored for a while.
    tick += max(gap / ball_radius, 1)
  }

  blank
}

fn browning_at(fraction_of_radius: F64) -> F64 {
  next = fading.find_where(((fraction, _)) => fraction_of_radius < fraction) else return 0.0
  (outer, outer_browning) = fading[next]
  if next == 0 { return outer_browning }
  (inner, inner_browning) = fading[next - 1]
  inner_browning
    + (outer_browning - inner_browning) * (fraction_of_radius - inner) / (outer - inner)
}
