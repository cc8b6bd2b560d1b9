// Searches for a way from the tee to the hole. Nothing here is trusted, since course.stet checks
// what it finds.
import ./layout { Layout }
import ./paper { Across, Down, Point }

// The distance from each waypoint to the next.
pub const stride = 200

// With this much room at a waypoint, the ball fits all the way to the next one.
pub const clearance = layout.ball_radius + stride

// The shortest way along a grid that's laid out from the tee. It ends within a stride of the hole.
pub fn find(plan: Layout) -> List<Point>? {
  var came_from = Map<Point, Point>(), frontier = Deque<Point>()
  came_from[plan.tee] = plan.tee
  frontier.push_back(plan.tee)
  loop {
    here = try frontier.pop_front()
    if not plan.has_room(here, clearance) { continue }
    if plan.hole.is_within(stride, here) { return retrace(came_from, here) }
    for next in neighbors(here) {
      if came_from.has(next) { continue }
      came_from[next] = here
      frontier.push_back(next)
    }
  }
}

fn neighbors(point: Point) -> List<Point> {
  [(stride, 0), (0, stride), (-stride, 0), (0, -stride)].filter_map(((dx, dy)) => {
    some(Point { x: try Across.of(point.x + dx), y: try Down.of(point.y + dy) })
  })
}

fn retrace(came_from: Map<Point, Point>, end: Point) -> List<Point> {
  var way: List<Point> = [end], here = end
  while came_from.get(here) is some(before) and before != here {
    way.push(before)
    here = before
  }

  way.reversed()
}
