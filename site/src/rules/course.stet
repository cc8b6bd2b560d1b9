import ./layout { Layout, ball_fits }
import ./paper { Point }
import ./passage { clearance, stride }

// A layout that can be played. Only this file can make one, and nothing can change one.
pub type Course { pub readonly plan: Layout, pub readonly way: List<Point> }
  claim is_ball_wide(@plan, @way)

// A chain of overlapping discs joins the tee to the hole, and the ball fits at every point in them.
spec fn is_ball_wide(plan: Layout, way: [Point]) -> Bool {
  way.size > 0
    and way[0] == plan.tee
    and plan.hole.is_within(stride, way[way.size - 1])
    and every i in 1..way.size { way[i].is_within(stride, way[i - 1]) }
    and every waypoint in way {
      every place: Point {
        if place.is_within(stride, waypoint) { ball_fits(plan, place) }
      }
    }
}

// Rejects the layout unless a ball-wide passage to its hole is found.
pub fn Course.of(plan: Layout) -> Course? {
  claim if result is some(course) { course.plan == plan }

  way = try passage.find(plan)
  if not is_passage(plan, way) { return none }
  prove every waypoint in way {
    every place: Point {
      if place.is_within(stride, waypoint) { ball_fits(plan, place) }
    }
  } by {
    layout.ball_fits_nearby(plan, waypoint, stride, place)
  }

  Course { plan, way }
}

fn is_passage(plan: Layout, way: [Point]) -> Bool {
  end = way.last() else return false
  way[0] == plan.tee
    and plan.hole.is_within(stride, end)
    and way.size.all_below(i => i == 0 or way[i].is_within(stride, way[i - 1]))
    and way.all(waypoint => plan.has_room(waypoint, clearance))
}

// Three strokes to explore, one to hole out, and one for each half a sheet's width of the way.
pub fn Course.par(self) -> Int { 4 + @way.size * stride / (paper.width / 2) }
