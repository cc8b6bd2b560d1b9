// The generator. It proposes layouts until one is accepted as a course.
import math { tau }
import random { Rng }
import ./course { Course }
import ./layout { Disc, Layout, Slope }
import ./paper { Length, Point }
import ./rooms
import ./vector { Vector }
import ./wall { Wall }

pub const last_round = 9999
pub type RoundNumber = Int where 1 <= it <= last_round

// The sheets of a round, in the order that they're played.
pub table Sheet | title: Str | columns: Int | rows: Int | slopes: Int | bunkers: Int | posts: Int
    | arrows: Int {
  note        | "A Short Note"    | 3 | 2 | 2 | 1 | 1 | 22
  postcard    | "The Postcard"    | 3 | 2 | 3 | 2 | 3 | 18
  love_letter | "The Love Letter" | 4 | 2 | 3 | 2 | 2 | 16
  dispatch    | "The Dispatch"    | 3 | 3 | 3 | 2 | 4 | 14
  cipher      | "The Cipher"      | 4 | 3 | 3 | 2 | 3 | 12
  last_will   | "The Last Will"   | 4 | 3 | 4 | 3 | 4 | 9
}

// The rings round the hole reach this far, and only walls may cross them.
pub const green_radius = 1150

const tee_inset = 900
const least_distance = 6500
const room_round_hole = 600
const tries_to_place = 60

// The round's number and the sheet decide the whole course.
pub fn design(round: RoundNumber, sheet: Sheet) -> Course {
  claim not result.plan.hole.is_within(least_distance, result.plan.tee)

  var rng = random.stream(round, Int(sheet))
  loop {
    if Course.of(propose(edit rng, sheet)) is some(accepted) { return accepted }
  }
}

fn propose(edit rng: Rng, sheet: Sheet) -> Layout {
  claim not result.hole.is_within(least_distance, result.tee)

  tee = Point {
    x: if rng.chance(0.5) { tee_inset } else { paper.width - tee_inset },
    y: if rng.chance(0.5) { tee_inset } else { paper.height - tee_inset },
  }

  walls = rooms.walls(edit rng, sheet.columns, sheet.rows)
  hole = place_hole(edit rng, tee, walls)
  var site = Site {
    plan: Layout { tee, hole, walls },
    taken: [Disc { center: tee, radius: tee_inset }, Disc { center: hole, radius: green_radius }],
  }

  for _ in 0..sheet.slopes { site.add_slope(edit rng) }
  for _ in 0..sheet.bunkers { site.add_bunker(edit rng) }
  for _ in 0..sheet.posts { site.add_post(edit rng) }
  for _ in 0..sheet.arrows { site.add_arrow(edit rng) }
  site.plan
}

fn place_hole(edit rng: Rng, tee: Point, walls: [Wall]) -> Point {
  loop {
    hole = anywhere(edit rng, 800)
    if hole.is_within(least_distance, tee) { continue }
    if walls.all(it => it.clears(hole, room_round_hole)) { return hole }
  }
}

fn anywhere(edit rng: Rng, margin: Int) -> Point {
  Point {
    x: rng.between(margin, paper.width - margin),
    y: rng.between(margin, paper.height - margin),
  }
}

// A layout that's being furnished, and the ground that's spoken for.
type Site { plan: Layout, taken: List<Disc> }

// Takes a free disc of ground. A crowded sheet may have none, and then goes without.
fn Site.reserve(edit self, edit rng: Rng, radius: Length) -> Disc? {
  for _ in 0..tries_to_place {
    center = anywhere(edit rng, radius)
    if @taken.any(other => center.is_within(radius + other.radius, other.center)) { continue }
    if not @plan.has_room(center, radius) { continue }
    @taken.push(Disc { center, radius })
    return Disc { center, radius }
  }

  none
}

fn Site.add_slope(edit self, edit rng: Rng) {
  radius = rng.between(800, 1200)
  area = @reserve(edit rng, radius) else return
  @plan.slopes.push(Slope { area, relief: if rng.chance(0.5) { :hill } else { :hollow } })
}

// Three discs that overlap make a bunker's kidney shape.
fn Site.add_bunker(edit self, edit rng: Rng) {
  area = @reserve(edit rng, 820) else return
  start = rng.float() * tau
  for lobe in 0..3 {
    center = Vector.of(area.center) + Vector.at_angle(start + F64(lobe) * 1.3) * 340.0
    @plan.sand.push(Disc { center: center.point(), radius: rng.between(360, 470) })
  }
}

fn Site.add_post(edit self, edit rng: Rng) {
  area = @reserve(edit rng, 650) else return
  @plan.walls.push(Wall { from: area.center, to: area.center, radius: rng.between(170, 290) })
}

fn Site.add_arrow(edit self, edit rng: Rng) {
  area = @reserve(edit rng, 480) else return
  @plan.arrows.push(area.center)
}
