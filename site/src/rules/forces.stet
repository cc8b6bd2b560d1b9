// What the course does to a rolling ball. These work in floats, and only propose where it goes
// next. rolling.stet decides whether it may.
import ./layout { Layout, Slope, ball_radius }
import ./paper { Point }
import ./vector { Vector }
import ./wall { Wall }

// Speeds are in units a second, and the friction and the pull take or add that much each second.
const paper_friction = 1400.0
const sand_friction = 13_000.0
const steepest_pull = 7000.0
const drag = 0.4
const bounciness = 0.82

// The paper grips a crawling ball harder. Without that, it would creep for ages wherever a slope's
// pull just matches the friction.
const crawl = 60.0
const grip = 1.5

// A bounce leaves this gap, so that rounding can't put the ball back in the wall.
const slack = 2.0

// A ball leans on whatever is this near below it, which has to be more than the slack.
const leaning_distance = 5.0

// Every new putt is of the second edition. The first is only for replaying the ones that it saved.
pub type Edition = first | second

pub data Ball { position: Vector, velocity: Vector, edition: Edition }

// Slopes pull the ball, and friction slows it, to a stop if it can.
pub fn Ball.coast(edit self, plan: Layout, seconds: F64) {
  @velocity += @downhill(plan) * seconds
  speed = @velocity.length()
  is_held = speed < crawl and @has_footing(plan)
  slowed = if is_held { 0.0 } else { max(0.0, speed - (@friction(plan) + drag * speed) * seconds) }
  @velocity = @velocity.with_length(slowed)
  @position += @velocity * seconds
}

// A ball that has run straight up a slope also has no speed for a moment, and then comes back.
pub fn Ball.has_stopped(self, plan: Layout) -> Bool {
  @velocity.length() == 0.0 and (@edition == :first or @has_footing(plan))
}

// Whether the ground is gentle enough to hold the ball, or it leans on a wall or an edge.
fn Ball.has_footing(self, plan: Layout) -> Bool {
  downhill = @downhill(plan)
  if downhill.length() < @friction(plan) * grip { return true }
  below = @position + downhill.with_length(leaning_distance)
  @edition != :first and not plan.has_room(below.point(), ball_radius)
}

fn Ball.downhill(self, plan: Layout) -> Vector {
  var total = Vector {}
  for slope in plan.slopes { total += pull(slope, @position) }
  total
}

fn Ball.friction(self, plan: Layout) -> F64 {
  here = @position.point()
  if plan.sand.any(it => it.covers(here)) { sand_friction } else { paper_friction }
}

// A slope is level at its center and its rim, and steepest halfway between them.
pub fn steepness(fraction_of_radius: F64) -> F64 {
  max(0.0, 4.0 * fraction_of_radius * (1.0 - fraction_of_radius))
}

// This points downhill. The ink is drawn from it too.
pub fn pull(slope: Slope, position: Vector) -> Vector {
  outward = position - Vector.of(slope.area.center)
  strength = steepest_pull * steepness(outward.length() / F64(slope.area.radius))
  outward.with_length(if slope.relief == :hill { strength } else { -strength })
}

// Bounces the ball off any wall or edge that it has run into, and returns how hard it hit.
pub fn Ball.collide(edit self, walls: [Wall]) -> F64 {
  var impact = 0.0
  if @edition == :first {
    impact = @bounce_off(walls)
  } else if walls.any(it => @depth_in(it) > 0.0) {
    // The deepest goes first. That's the face that shows, and it lifts the ball clear of any
    // wall's end that's buried in it.
    impact = @bounce_off(walls.sorted_by(it => -@depth_in(it)))
  }

  impact = max(impact, @rebound(Vector { x: back_onto_paper(@position.x, paper.width) }))
  max(impact, @rebound(Vector { y: back_onto_paper(@position.y, paper.height) }))
}

fn Ball.bounce_off(edit self, walls: [Wall]) -> F64 {
  var impact = 0.0
  for barrier in walls {
    depth = @depth_in(barrier)
    if depth <= 0.0 { continue }
    outward = @position - nearest_on_spine(barrier, @position)
    impact = max(impact, @rebound(outward.with_length(depth)))
  }

  impact
}

fn Ball.depth_in(self, barrier: Wall) -> F64 {
  distance = (@position - nearest_on_spine(barrier, @position)).length()
  F64(barrier.radius + ball_radius) + slack - distance
}

fn back_onto_paper(at: F64, extent: Int) -> F64 {
  at.clamp(F64(ball_radius), F64(extent - ball_radius)) - at
}

fn Ball.rebound(edit self, push: Vector) -> F64 {
  normal = push.with_length(1.0)
  impact = max(0.0, -@velocity.dot(normal))
  @position += push
  @velocity += normal * (impact * (1.0 + bounciness))
  impact
}

// The spot of a wall that a ball here would touch first. Inside the wall, that's the place itself.
pub fn nearest_ink(barrier: Wall, position: Vector) -> Point {
  spine = nearest_on_spine(barrier, position)
  outward = position - spine
  (spine + outward.with_length(min(outward.length(), F64(barrier.radius)))).point()
}

fn nearest_on_spine(barrier: Wall, position: Vector) -> Vector {
  (start, spine) = (Vector.of(barrier.from), Vector.between(barrier.from, barrier.to))
  if barrier.from == barrier.to { return start }
  start + spine * ((position - start).dot(spine) / spine.dot(spine)).clamp(0.0, 1.0)
}
