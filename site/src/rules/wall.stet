import ./distances
import ./paper { Length, Point }

// A wall is everything within `radius` of its spine, the line between its ends. If both ends are
// the same point, it's a round post.
pub data Wall { from: Point, to: Point, radius: Length }

// What it means for a disc to stay out of a wall: no point of the spine, taken at any fraction
// `part / whole` of its length, is nearer to the disc's center than their two radii.
pub spec fn stays_out(wall: Wall, center: Point, radius: Int) -> Bool {
  every whole: Int, part: Int {
    if 0 <= part <= whole { is_far_at(wall, center, wall.radius + radius, part, whole) }
  }
}

// Every length is multiplied by `whole`, to keep to whole numbers.
spec fn is_far_at(wall: Wall, center: Point, reach: Int, part: Int, whole: Int) -> Bool {
  dx = whole * (center.x - wall.from.x) - part * (wall.to.x - wall.from.x)
  dy = whole * (center.y - wall.from.y) - part * (wall.to.y - wall.from.y)
  distances.is_at_least(dx, dy, whole * reach)
}

// Whether a disc can lie here without overlapping the wall.
pub fn Wall.clears(self, center: Point, radius: Length) -> Bool {
  reach = @radius + radius
  (x, y) = (center.x - @from.x, center.y - @from.y)
  (run, rise) = (@to.x - @from.x, @to.y - @from.y)
  along = x * run + y * rise
  span = run * run + rise * rise
  if along <= 0 { return x * x + y * y >= reach * reach }
  if along >= span {
    return (x - run) * (x - run) + (y - rise) * (y - rise) >= reach * reach
  }

  aside = x * rise - y * run
  aside * aside >= reach * reach * span
}

pub proof fn clearing_stays_out(wall: Wall, center: Point, radius: Length) {
  require wall.clears(center, radius)
  claim stays_out(wall, center, radius)

  prove every whole: Int, part: Int {
    if 0 <= part <= whole { is_far_at(wall, center, wall.radius + radius, part, whole) }
  } by {
    clearing_is_far_at(wall, center, radius, part, whole)
  }
}

proof fn clearing_is_far_at(wall: Wall, center: Point, radius: Length, part: Int, whole: Int) {
  require wall.clears(center, radius), 0 <= part <= whole
  claim is_far_at(wall, center, wall.radius + radius, part, whole)

  reach = wall.radius + radius
  (x, y) = (center.x - wall.from.x, center.y - wall.from.y)
  (run, rise) = (wall.to.x - wall.from.x, wall.to.y - wall.from.y)
  if x * run + y * rise <= 0 {
    distances.far_when_behind(x, y, run, rise, reach, part, whole)
  } else if x * run + y * rise >= run * run + rise * rise {
    distances.far_when_behind(x - run, y - rise, -run, -rise, reach, whole - part, whole)
  } else {
    distances.far_when_aside(x, y, run, rise, reach, part, whole)
  }
}

pub proof fn stays_out_nearby(
  wall: Wall,
  center: Point,
  radius: Length,
  spare: Length,
  nearby: Point,
) {
  require stays_out(wall, center, radius + spare), nearby.is_within(spare, center)
  claim stays_out(wall, nearby, radius)

  prove every whole: Int, part: Int {
    if 0 <= part <= whole { is_far_at(wall, nearby, wall.radius + radius, part, whole) }
  } by {
    prove is_far_at(wall, center, wall.radius + radius + spare, part, whole)
    distances.far_when_nudged(
      whole * (center.x - wall.from.x) - part * (wall.to.x - wall.from.x),
      whole * (center.y - wall.from.y) - part * (wall.to.y - wall.from.y),
      nearby.x - center.x,
      nearby.y - center.y,
      wall.radius + radius,
      spare,
      whole,
    )
  }
}
