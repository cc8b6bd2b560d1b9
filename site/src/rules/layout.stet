// What's drawn on a sheet. A layout is only a proposal until course.stet has accepted it.
import ./paper { Length, Point }
import ./wall { Wall }

pub const ball_radius = 120
pub const hole_radius = 190

pub type Relief = hill | hollow
pub data Disc { center: Point, radius: Length }
pub data Slope { area: Disc, relief: Relief }

pub data Layout {
  tee: Point,
  hole: Point,
  walls: List<Wall> = [],
  slopes: List<Slope> = [],
  sand: List<Disc> = [],
  // An arrow has a place but no direction of its own. It's always drawn pointing at the hole.
  arrows: List<Point> = [],
}

pub fn Disc.covers(self, point: Point) -> Bool { point.is_within(@radius, @center) }

// Whether a disc can lie here, on the paper and clear of every wall.
pub fn Layout.has_room(self, center: Point, radius: Length) -> Bool {
  center.has_margin(radius) and @walls.all(it => it.clears(center, radius))
}

// What it means for the ball to fit somewhere. This shares no code with `has_room`.
pub spec fn ball_fits(plan: Layout, center: Point) -> Bool {
  ball_radius <= center.x <= paper.width - ball_radius
    and ball_radius <= center.y <= paper.height - ball_radius
    and every barrier in plan.walls { wall.stays_out(barrier, center, ball_radius) }
}

// Where there's room to spare, the ball also fits anywhere that's within that much.
pub proof fn ball_fits_nearby(plan: Layout, center: Point, spare: Length, nearby: Point) {
  require spare <= paper.width - ball_radius
  require plan.has_room(center, ball_radius + spare), nearby.is_within(spare, center)
  claim ball_fits(plan, nearby)

  prove every barrier in plan.walls { wall.stays_out(barrier, nearby, ball_radius) } by {
    wall.clearing_stays_out(barrier, center, ball_radius + spare)
    wall.stays_out_nearby(barrier, center, ball_radius, spare, nearby)
  }
}
