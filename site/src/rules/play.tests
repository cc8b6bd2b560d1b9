import ./layout { Layout }
import ./samples { at, drawn, lawn }

fn short_hole() -> Play {
  Play(Course.of(Layout { ..lawn(), hole: at(4000, 4000) }) else panic("it was rejected"))
}

const tap = Shot { bearing: 0, power: 10 }
const firm = Shot { bearing: 0, power: 40 }

test "each putt is one stroke, until the ball drops" {
  var play = short_hole()
  play.putt(tap)
  expect play.strokes() == 1 and not play.is_holed()
  play.putt(firm)
  expect play.strokes() == 2 and play.is_holed()
  play.putt(firm)
  expect play.strokes() == 2 and play.is_holed()
}

test "the ball rolls through a penciled wall, and over a penciled hole" {
  var play = short_hole()
  play.set_marks([
    drawn(:wall, at(2000, 0), at(2000, 8000)),
    drawn(:hole, at(3000, 4000), at(3000, 4000)),
  ])
  play.putt(firm)
  expect play.is_holed() and play.marks.size == 2
}

test "a guess can't be changed after the ball has dropped" {
  var play = short_hole()
  play.putt(firm)
  play.set_marks([drawn(:hole, at(4000, 4000), at(4000, 4000))])
  expect play.marks.is_empty()
}

test "the ball drops if its center crosses the hole's rim, and not if it stops just outside" {
  end = rolling.roll(lawn(), lawn().tee, firm).end()
  (aside, drops) = each((189, true), (191, false))
  hole = at(end.x - each(0, 300), 4000 + aside)
  var play = Play(Course.of(Layout { ..lawn(), hole }) else panic("it was rejected"))
  play.putt(firm)
  expect play.is_holed() == drops
  expect drops or play.ball() == end
}
