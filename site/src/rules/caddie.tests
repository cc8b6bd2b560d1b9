// A player who can see the course, for tests that need to finish a hole.
import ./course { Course }
import ./layout { ball_radius, hole_radius }
import ./paper { Point }
import ./passage { stride }
import ./play { Play }
import ./rolling { Shot }
import ./vector { Vector }

// Putts that hole the ball from the tee, or from where `after` leaves it. It gives up at twelve.
pub fn route(hole: Course, after: List<Shot> = []) -> List<Shot> {
  var game = played(hole, after), shots = List<Shot>()
  while not game.is_holed() and shots.size < 12 {
    shot = best_shot(hole, game.ball())
    game.putt(shot)
    shots.push(shot)
  }

  shots
}

pub fn played(hole: Course, shots: [Shot]) -> Play {
  var game = Play(hole)
  for shot in shots { game.putt(shot) }
  game
}

fn best_shot(hole: Course, lie: Point) -> Shot {
  var options = List<Shot>()
  for power in 12..=96 by 12 {
    options.push(Shot.toward(Vector.between(lie, hole.plan.hole), power))
    for bearing in 0..3600 by 180 { options.push(Shot { bearing, power }) }
  }

  options.min_by(shot => distance_left(hole, rolling.roll(hole.plan, lie, shot).end()))
    else panic("there are no shots")
}

// How far it is to the hole, by the last waypoint that's in sight.
fn distance_left(hole: Course, lie: Point) -> Int {
  if lie.is_within(hole_radius, hole.plan.hole) { return 0 }
  seen = hole.way.find_last_where(it => is_in_sight(hole, lie, it)) else return Int.max_value()
  Vector.between(lie, hole.way[seen]).length().to_int_clamped() + (hole.way.size - seen) * stride
}

fn is_in_sight(hole: Course, from: Point, to: Point) -> Bool {
  (50).all_below(i => {
    hole.plan.has_room(Vector.of(from).toward(Vector.of(to), F64(i) / 50.0).point(), ball_radius)
  })
}
