import ./caddie
import ./designer { RoundNumber, Sheet }
import ./layout { Disc, Slope }
import ./rolling { Bearing, Power }
import ./samples { at, lawn, wall_between }
import ./wall { Wall }
import ./warmth { may_reach }

const first_course = designer.design(1, :note)

fn on_first_sheet(putts: [(Int, Int)], aim: (Int, Int)) -> Forecast {
  game = caddie.played(first_course, putts.map(((bearing, power)) => Shot { bearing, power }))
  foresee(first_course.plan, game.rolls, game.ball(), Shot { bearing: aim.0, power: aim.1 })
}

// To within a millimeter of a place that's given in millimeters.
fn ends_at(line: Forecast, x: F64, y: F64) -> Bool {
  line.end().is_within(paper.millimeter, (Vector { x, y } * F64(paper.millimeter)).point())
}

test "the line ends where the ball will rest" {
  (power, x) = each((10, 266.4), (20, 239.5))
  line = on_first_sheet([], (1800, power))
  expect line.ending == :rest and ends_at(line, x, 177.5)
}

test "the line ends at the paper's edge" {
  line = on_first_sheet([], (0, 50))
  expect line.ending is :bounce(heading) and heading.x > 0.0 and ends_at(line, 297.0, 177.5)
}

test "the line ends against a wall that a putt has shown" {
  line = on_first_sheet([(1800, 40)], (1800, 40))
  expect line.ending is :bounce(heading) and heading.x < 0.0 and ends_at(line, 215.6, 176.0)
}

test "the line climbs a hill that a putt has shown, and turns back" {
  line = on_first_sheet([(2600, 40)], (2600, 25))
  expect line.ending == :rest and ends_at(line, 263.5, 126.4)
  expect line.track.any(it => it.y < line.end().y - 2 * paper.millimeter)
}

test "the line falls short in sand" {
  line = on_first_sheet([(2520, 84), (550, 45)], (2350, 30))
  expect line.ending == :rest and ends_at(line, 179.4, 161.2)
}

test "the line ends where the ball will drop, once the hole has shown" {
  (power, ending, x, y) = each((3, Ending.rest, 131.5, 120.8), (12, Ending.drop, 127.1, 122.3))
  line = on_first_sheet([(2520, 84), (1604, 12)], (1604, power))
  expect line.ending == ending and ends_at(line, x, y)
}

// Some putts on a real course, and then aims all round from where they left the ball.
data Trial { round: RoundNumber, sheet: Sheet, putts: [Shot; 4], power: Power, bearing: Bearing }

fn Trial.aims(self) -> List<Shot> {
  List.filled_by(12, i => Shot { bearing: (@bearing + 300 * i) % 3600, power: @power })
}

// A wall's end can also nudge a ball aside without turning it, which is no bounce.
fn is_turned_by_a_wall(plan: Layout, shot: Shot, track: [Point]) -> Bool {
  free = rolling.roll(Layout { ..plan, walls: [] }, track.first() else return false, shot).track
  for i in 1..min(track.size, free.size) - 1 {
    if track[i] == free[i] { continue }
    turn = Vector.between(track[i], track[i + 1]) - Vector.between(free[i], free[i + 1])
    return turn.length() > 2.0
  }

  false
}

test "where a putt has been, its line is its track as far as the first bounce" (trial: Trial) {
  game = caddie.played(designer.design(trial.round, trial.sheet), trial.putts)
  (plan, lie) = (game.course.plan, game.ball())
  for shot in trial.aims() {
    rolled = rolling.roll(plan, lie, shot)
    line = foresee(plan, game.rolls + [rolled], lie, shot)
    last = line.track.size - 1
    expect line.track == rolled.track[..=last]
    expect not is_turned_by_a_wall(plan, shot, line.track[..last])
    if line.ending is :bounce(_) {
      expect rolled.knocks.all(it => it.tick >= last)

      // In a tight corner the ball bounces without moving, so it may be a step short of the wall.
      is_wedged = line.track[last - 1] == line.end() and rolled.knocks.any(it => it.tick == last)
      expect is_wedged or not plan.has_room(line.end(), ball_radius + 4)
    } else {
      expect line.track == rolled.track and rolled.knocks.is_empty()
      expect (line.ending == :drop) == rolled.end().is_within(hole_radius, plan.hole)
    }
  }
}

// Whether ink that's on blank paper could act on a ball here.
fn may_be_surprised(plan: Layout, rolls: [Roll], place: Point) -> Bool {
  hole = Disc { center: plan.hole, radius: hole_radius }
  discs = plan.sand + plan.slopes.map(it => it.area) + [hole]
  if discs.any(it => place.is_within(it.radius + 1, it.center)) and not reaches(rolls, place) {
    return true
  }

  // Within a tick the ball could touch any wall that's this near.
  near = plan.walls.filter(it => not it.clears(place, 2 * ball_radius))
  not (72).all_below(i => {
    spot = (Vector.of(place) + Vector.at_angle(F64(i) * 0.262) * F64(130 + 60 * (i / 24))).point()
    near.all(it => it.clears(spot, 20)) or reaches(rolls, spot)
  })
}

test "the line is the ball's track until the ball meets something hidden" (trial: Trial) {
  game = caddie.played(designer.design(trial.round, trial.sheet), trial.putts)
  plan = game.course.plan
  for shot in trial.aims() {
    track = rolling.roll(plan, game.ball(), shot).track
    line = foresee(plan, game.rolls, game.ball(), shot)
    met = track.find_where(it => may_be_surprised(plan, game.rolls, it)) else track.size
    known = if line.ending is :bounce(_) { min(met, line.track.size) } else { met }
    expect line.track[..known] == track[..known]
  }
}

// Another course, which looks just the same wherever these putts have browned the paper. What was
// wholly hidden is gone, the blank paper is crowded with other things, and the hole has moved.
fn look_alike(plan: Layout, rolls: [Roll]) -> Layout {
  blanks = samples.all_over().filter(it => not may_reach(rolls, it, 240))
  var other = Layout {
    tee: plan.tee,
    hole: plan.hole,
    walls: plan.walls.filter(it => is_partly_shown(it, rolls)),
    slopes: plan.slopes.filter(it => may_reach(rolls, it.area.center, it.area.radius + 2)),
    sand: plan.sand.filter(it => may_reach(rolls, it.center, it.radius + 2)),
  }

  if not warmth.has_hole_shown(rolls, plan.hole) {
    lie = rolls.last()?.end() else plan.tee
    other.hole =
      blanks.min_by(it => Vector.between(lie, it).length().to_int_clamped()) else plan.hole
  }

  for i, center in blanks {
    area = Disc { center, radius: 230 }
    match i % 5 {
      0 => other.walls.push(Wall { from: center, to: center, radius: area.radius })
      1 => other.sand.push(area)
      2 => other.slopes.push(Slope { area, relief: :hill })
      3 => other.slopes.push(Slope { area, relief: :hollow })
      else => {}
    }
  }

  other
}

fn is_partly_shown(barrier: Wall, rolls: [Roll]) -> Bool {
  not (101).all_below(i => {
    place = Vector.of(barrier.from).toward(Vector.of(barrier.to), F64(i) / 100.0).point()
    not may_reach(rolls, place, barrier.radius + 80)
  })
}

type Strokes = Int where 0 <= it <= 4

test "no aim can tell two courses apart unless the heat has" (trial: Trial, strokes: Strokes) {
  game = caddie.played(designer.design(trial.round, trial.sheet), trial.putts[..strokes])
  other = look_alike(game.course.plan, game.rolls)
  for shot in trial.aims() {
    line = foresee(game.course.plan, game.rolls, game.ball(), shot)
    expect foresee(other, game.rolls, game.ball(), shot) == line
  }
}

// The paper is browned from the tee, along y = 4000, as far as this putt goes.
fn browned(plan: Layout) -> List<Roll> {
  [rolling.roll(plan, plan.tee, Shot { bearing: 0, power: 40 })]
}

test "a sliver of a wall doesn't give away how far the rest of it goes" {
  long = lawn([wall_between(at(4000, 0), at(4000, 8000))])
  short = lawn([wall_between(at(4000, 3400), at(4000, 4600))])
  rolls = browned(long)
  lines =
    List.filled_by(360, i => foresee(long, rolls, long.tee, Shot { bearing: 10 * i, power: 40 }))
  for i, line in lines {
    expect foresee(short, rolls, long.tee, Shot { bearing: 10 * i, power: 40 }) == line
  }

  expect lines[0].ending is :bounce(_) and lines[20].ending == :rest
}

test "a sliver of a slope or of sand doesn't give away the rest of it" {
  area = Disc { center: at(3000, 5000), radius: 1100 }
  plan = each(
    Layout { ..lawn(), sand: [area] },
    Layout { ..lawn(), slopes: [Slope { area, relief: :hill }] },
    Layout { ..lawn(), slopes: [Slope { area, relief: :hollow }] },
  )

  for (bearing, is_felt) in [(0, true), (300, false)] {
    shot = Shot { bearing, power: 40 }
    bare = rolling.roll(lawn(), plan.tee, shot).track
    expect rolling.roll(plan, plan.tee, shot).track != bare
    expect (foresee(plan, browned(plan), plan.tee, shot).track != bare) == is_felt
  }
}

test "the line runs over a hidden hole, and over a shown one if it's too fast to drop" {
  plan = Layout { ..lawn(), hole: at(2000, 4000) }
  (gentle, fierce) = (Shot { bearing: 0, power: 40 }, Shot { bearing: 0, power: 60 })
  expect foresee(plan, browned(plan), plan.tee, gentle).ending == :drop
  for line in [
    foresee(plan, [], plan.tee, gentle),
    foresee(plan, browned(plan), plan.tee, fierce),
  ] {
    expect line.ending == :rest and line.end().x > 5000
  }
}

test "a line that enters a wall where it's hidden ends at the part that shows" {
  plan = lawn([wall_between(at(4000, 2000), at(4000, 6000))])
  line =
    foresee(plan, browned(plan), at(each(3900, 4000, 4100), 1000), Shot { bearing: 900, power: 50 })
  expect line.ending is :bounce(_) and 3400 < line.end().y < 4000
}

test "a bounce that's too soft to hear ends the line too" {
  (start, shot) = (at(1000, 200), Shot { bearing: 3585, power: 40 })
  expect rolling.roll(lawn(), start, shot).knocks.is_empty()
  line = foresee(lawn(), [], start, shot)
  expect line.ending is :bounce(_) and line.end().y == ball_radius
}

test "a ball that lies against a wall bounces only if it's aimed into it" {
  plan = lawn([wall_between(at(4000, 0), at(4000, 8000))])
  (lie, power) = (at(4000 - 60 - ball_radius - each(0, 2), 4000), each(1, 20))
  for bearing in 50..3600 by 100 {
    line = foresee(plan, browned(plan), lie, Shot { bearing, power })
    if 900 < bearing < 2700 {
      expect line.ending == :rest
    } else if power == 20 {
      expect line.ending is :bounce(_) and line.track.size == 2
    }
  }
}
