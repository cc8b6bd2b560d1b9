// The way that a shot will roll, as far as the player can know. Aiming is free, so it mustn't find
// what the heat hasn't: a trial ball rolls by the real physics, but blank paper is bare to it.
import ./forces
import ./layout { Layout, ball_radius, hole_radius }
import ./paper { Point }
import ./rolling { Roll, Shot, most_ticks, tick_seconds }
import ./vector { Vector }
import ./warmth { reaches }

// The heading is the way that the ball is going as it hits.
pub type Ending = rest | drop | bounce(heading: Vector)

pub data Forecast { track: List<Point>, ending: Ending } where track.size > 0

pub fn Forecast.end(self) -> Point { @track[@track.size - 1] }

// `rolls` are the putts that have browned the paper so far.
pub fn foresee(plan: Layout, rolls: [Roll], start: Point, shot: Shot) -> Forecast {
  claim result.track[0] == start

  // A filled ring is always in the hole, and never points out one that's hidden.
  claim if result.ending == :drop {
    result.end().is_within(hole_radius, plan.hole)
      and warmth.is_any_of_hole_browned(rolls, plan.hole)
  }

  has_hole_shown = warmth.has_hole_shown(rolls, plan.hole)
  var ball = rolling.strike(start, shot), track: List<Point> = [start]
  for _ in 1..=most_ticks {
    here = track[track.size - 1]
    if has_hole_shown and rolling.drops(plan, here, ball.velocity.length()) {
      return Forecast { track, ending: :drop }
    }

    ground = shown_at(plan, rolls, ball.position)
    if ball.has_stopped(ground) { break }
    ball.coast(ground, tick_seconds)
    (ahead, bounce) = (shown_at(plan, rolls, ball.position), Ending.bounce(ball.velocity))

    // The trial ball can roll into a wall where that's hidden, and come to a part that shows.
    if not ahead.has_room(here, ball_radius) { return Forecast { track, ending: bounce } }
    impact = ball.collide(ahead.walls)
    track.push(rolling.settle(edit ball, ahead, here))
    if impact > 0.0 { return Forecast { track, ending: bounce } }
  }

  Forecast { track, ending: :rest }
}

// What's on browned paper, of the ground under a ball and the walls that it could touch this tick.
fn shown_at(plan: Layout, rolls: [Roll], position: Vector) -> Layout {
  claim reaches(rolls, position.point()) or (result.slopes.is_empty() and result.sand.is_empty())
  claim every barrier in result.walls { reaches(rolls, forces.nearest_ink(barrier, position)) }

  place = position.point()
  walls = plan.walls.filter(it => {
    not it.clears(place, 2 * ball_radius) and reaches(rolls, forces.nearest_ink(it, position))
  })

  // Asking about the heat is the slow part, and most of a sheet is bare anyway.
  is_bare = plan.slopes.all(it => forces.pull(it, position).length() == 0.0)
    and not plan.sand.any(it => it.covers(place))
  if not is_bare and reaches(rolls, place) {
    Layout { ..plan, walls }
  } else {
    Layout { tee: plan.tee, hole: plan.hole, walls }
  }
}
