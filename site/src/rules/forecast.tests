import ./caddie
import ./designer

const first_course = designer.design(1, :note)

fn on_first_sheet(putts: [(Int, Int)], aim: (Int, Int)) -> Forecast {
  game = caddie.played(first_course, putts.map(((bearing, power)) => Shot { bearing, power }))
  foresee(first_course.plan, game.rolls, game.ball(), Shot { bearing: aim.0, power: aim.1 })
}

// To within a millimeter of a place that's given in millimeters.
fn ends_at(line: Forecast, x: F64, y: F64) -> Bool {
  line.end().is_within(paper.millimeter, (Vector { x, y } * F64(paper.millimeter)).point())
}

test "the line ends where the ball will rest" {
  (power, x) = each((10, 266.4), (20, 239.5))
  line = on_first_sheet([], (1800, power))
  expect line.ending == :rest and ends_at(line, x, 177.5)
}

test "the line ends at the paper's edge" {
  line = on_first_sheet([], (0, 50))
  expect line.ending is :bounce(heading) and heading.x > 0.0 and ends_at(line, 297.0, 177.5)
}

test "the line ends against a wall that a putt has shown" {
  line = on_first_sheet([(1800, 40)], (1800, 40))
  expect line.ending is :bounce(heading) and heading.x < 0.0 and ends_at(line, 215.6, 176.0)
}

test "the line climbs a hill that a putt has shown, and turns back" {
  line = on_first_sheet([(2600, 40)], (2600, 25))
  expect line.ending == :rest and ends_at(line, 263.5, 126.4)
  expect line.track.any(it => it.y < line.end().y - 2 * paper.millimeter)
}

test "the line falls short in sand" {
  line = on_first_sheet([(2520, 84), (550, 45)], (2350, 30))
  expect line.ending == :rest and ends_at(line, 179.4, 161.2)
}

test "the line ends where the ball will drop, once the hole has shown" {
  (power, ending, x, y) = each((3, Ending.rest, 131.5, 120.8), (12, Ending.drop, 127.1, 122.3))
  line = on_first_sheet([(2520, 84), (1604, 12)], (1604, power))
  expect line.ending == ending and ends_at(line, x, y)
}
