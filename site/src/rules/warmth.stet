// Which paper the ball has browned. The picture and the judging of guesses both go by this.
import math { tau }
import ./layout { Disc, ball_radius, hole_radius }
import ./paper { Length, Point }
import ./rolling { Roll }
import ./vector { Vector }

pub const narrowest = 270
pub const widest = 560

// How much one scorch browns the paper, at each fraction of its radius. It's even as far as the
// first of these, and fades steadily from each to the next.
pub const fading: List<(F64, F64)> = [(0.6, 0.7), (0.8, 0.14), (1.0, 0.0)]

// Nothing can be read on paper that's less brown than this, so a guess there still counts.
const faintest_legible = 0.14

// A fast ball leaves a thin sliver, and a slow one has time to warm a wide pool.
pub fn scorch(rolled: Roll, tick: Int) -> Disc {
  require 1 <= tick < rolled.track.size
  claim result.center == rolled.track[tick] and narrowest <= result.radius <= widest

  center = rolled.track[tick]
  pace = Vector.between(rolled.track[tick - 1], center).length()
  Disc { center, radius: (F64(widest) - 28.0 * pace.sqrt()).to_int_clamped(narrowest, widest) }
}

// The radius wavers with the place, which gives the track a singed edge.
pub fn singed_radius(warmed: Disc) -> F64 {
  center = Vector.of(warmed.center)
  waver =
    (center.x / 130.0).sin() * (center.y / 170.0).cos() + ((center.x + center.y) / 310.0).sin()
  F64(warmed.radius) * (0.94 + 0.03 * waver)
}

// Whether these putts browned the paper at a place.
pub fn reaches(rolls: [Roll], place: Point) -> Bool { browns(rolls, Vector.of(place), 0) }

// This can only rule out browned paper within `margin` of the place. It takes each scorch at its
// own nearest spot, so it may say yes though no one spot is browned.
pub fn may_reach(rolls: [Roll], place: Point, margin: Length) -> Bool {
  browns(rolls, Vector.of(place), margin)
}

// This decides whether a cross is a guess, when it's set, and when the aim's line feels the hole.
// A scorch browns a patch that's wider than the hole, and fades outward, so the rim browns first.
pub fn has_hole_shown(rolls: [Roll], hole: Point) -> Bool {
  claim if result { is_any_of_hole_browned(rolls, hole) }

  may_reach(rolls, hole, hole_radius) and rim_of(hole).any(it => browns(rolls, it, 0))
}

// A spot may lie between the paper's whole-numbered places.
pub spec fn is_any_of_hole_browned(rolls: [Roll], hole: Point) -> Bool {
  any spot: Vector { is_in_hole(spot, hole) and browns(rolls, spot, 0) }
}

fn is_in_hole(spot: Vector, hole: Point) -> Bool {
  (spot - Vector.of(hole)).length() <= F64(hole_radius)
}

// A spot at each degree, a hair inside the edge. The order is scattered, to find a browned one
// soon.
fn rim_of(hole: Point) -> List<Vector> {
  List
    .filled_by(360, i => Vector.at_angle(tau * F64(137 * i % 360) / 360.0))
    .map(it => Vector.of(hole) + it * (F64(hole_radius) - 0.001))
    .filter(it => is_in_hole(it, hole))
}

// Each scorch browns a share of what the others left blank, so faint rims build up where the ball
// is slow or comes back.
fn browns(rolls: [Roll], spot: Vector, margin: Length) -> Bool {
  claim result == (blank_after(rolls, spot, margin) is none)

  var blank: F64? = 1.0
  for i, rolled in rolls {
    invariant identical(blank, blank_after(rolls[..i], spot, margin))

    if blank is some(share) { blank = left_blank(share, rolled, spot, margin) }
  }

  blank is none
}

// Put this way, it's plain that paper stays browned whatever the next putt does.
spec fn blank_after(rolls: [Roll], spot: Vector, margin: Length) -> F64? {
  last = rolls.last() else return 1.0
  left_blank(try blank_after(rolls[..rolls.size - 1], spot, margin), last, spot, margin)
}

pub proof fn stays_browned(rolls: [Roll], earlier: Size, later: Size, place: Point) {
  require earlier <= later <= rolls.size, reaches(rolls[..earlier], place)
  claim reaches(rolls[..later], place)

  if earlier < later { stays_browned(rolls, earlier, later - 1, place) }
}

pub proof fn hole_stays_shown(rolls: [Roll], hole: Point) {
  require rolls.size > 0
  claim if has_hole_shown(rolls[..rolls.size - 1], hole) { has_hole_shown(rolls, hole) }
}

// The share that's still blank after one more putt, or none once the paper can be read.
fn left_blank(before: F64, rolled: Roll, spot: Vector, margin: Length) -> F64? {
  place = spot.point()
  var blank = before, tick = 1
  while rolled.track.get(tick) is some(ball) {
    gap = max((ball.x - place.x).abs(), (ball.y - place.y).abs()) - widest - margin
    if gap <= 0 {
      warmed = scorch(rolled, tick)
      distance = (spot - Vector.of(warmed.center)).length() - F64(margin)
      blank *= 1.0 - browning_at(distance / singed_radius(warmed))
      if 1.0 - blank >= faintest_legible { return none }
    }

    // A ball moves at most its radius in a tick, so one that's far off can be ignored for a while.
    tick += max(gap / ball_radius, 1)
  }

  blank
}

fn browning_at(fraction_of_radius: F64) -> F64 {
  next = fading.find_where(((fraction, _)) => fraction_of_radius < fraction) else return 0.0
  (outer, outer_browning) = fading[next]
  if next == 0 { return outer_browning }
  (inner, inner_browning) = fading[next - 1]
  inner_browning
    + (outer_browning - inner_browning) * (fraction_of_radius - inner) / (outer - inner)
}
