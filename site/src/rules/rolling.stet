// A putt is worked out whole when it's struck, and the page then plays it back.
import json { Json }
import ./forces { Ball, Edition }
import ./layout { Layout, ball_fits, ball_radius, hole_radius }
import ./paper { Point }
import ./vector { Vector }

pub const ticks_a_second = 120

pub const tick_seconds = 1.0 / F64(ticks_a_second)
pub const most_ticks = 12 * ticks_a_second
const speed_for_each_percent = 125.0
const fastest_drop = 6000.0
const softest_knock = 250.0

// In tenths of a degree, clockwise from the right.
pub type Bearing = Int where 0 <= it < 3600
pub type Power = Int where 1 <= it <= 100

// A save has only the shots, so each says which edition of the physics gave its track.
pub data Shot { bearing: Bearing, power: Power, edition: Edition = :second }

pub Shot is Json {
  version = 2
  fn upgrade(take old: ShotV1) -> Shot {
    Shot { bearing: old.bearing, power: old.power, edition: :first }
  }
}

data ShotV1 { bearing: Bearing, power: Power }
pub ShotV1 is Json

pub fn Shot.toward(direction: Vector, power: Power) -> Shot {
  tenths = (direction.angle().to_degrees() * 10.0).round().to_int_clamped(-1800, 1800)
  Shot { bearing: tenths.floor_mod(3600), power }
}

pub fn Shot.direction(self) -> Vector { Vector.at_angle((F64(@bearing) / 10.0).to_radians()) }

pub data Knock { tick: Int, speed: Int }

// The track has the ball's place at each tick, from where it lay to where it stopped.
pub data Roll { shot: Shot, track: List<Point>, knocks: List<Knock> } where track.size > 0

pub fn Roll.last_tick(self) -> Int { @track.size - 1 }
pub fn Roll.end(self) -> Point { @track[@track.size - 1] }

pub fn roll(plan: Layout, start: Point, shot: Shot) -> Roll {
  claim result.shot == shot and result.track[0] == start
  claim if ball_fits(plan, start) {
    every place in result.track { ball_fits(plan, place) }
  }

  // Each step is too short to hop a wall.
  claim every i in 1..result.track.size {
    result.track[i].is_within(ball_radius, result.track[i - 1])
  }

  var ball = strike(start, shot), track: List<Point> = [start], knocks = List<Knock>()
  for tick in 1..=most_ticks {
    here = track[track.size - 1]
    if ball.has_stopped(plan) or drops(plan, here, ball.velocity.length()) { break }
    ball.coast(plan, tick_seconds)
    impact = ball.collide(plan.walls)
    if impact > softest_knock { knocks.push(Knock { tick, speed: impact.to_int_clamped() }) }
    track.push(settle(edit ball, plan, here))
  }

  Roll { shot, track, knocks }
}

pub fn strike(start: Point, shot: Shot) -> Ball {
  speed = F64(shot.power) * speed_for_each_percent
  Ball { position: Vector.of(start), velocity: shot.direction() * speed, edition: shot.edition }
}

// Ends a tick that began `here`, and returns the track's next place.
pub fn settle(edit ball: Ball, plan: Layout, here: Point) -> Point {
  next = step(plan, here, ball.position.point())
  if next != ball.position.point() { ball.position = Vector.of(next) }
  next
}

// In a tight corner, one wall can push the ball into another. It then stays put for a tick.
fn step(plan: Layout, here: Point, proposed: Point) -> Point {
  claim result == here or ball_fits(plan, result)
  claim result.is_within(ball_radius, here)

  if not proposed.is_within(ball_radius, here) { return here }
  if not plan.has_room(proposed, ball_radius) { return here }
  proof layout.ball_fits_nearby(plan, proposed, 0, proposed)
  proposed
}

// A ball that's too fast skips over the hole.
pub fn drops(plan: Layout, place: Point, speed: F64) -> Bool {
  speed <= fastest_drop and place.is_within(hole_radius, plan.hole)
}
