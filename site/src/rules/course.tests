import ./samples { at, lawn, wall_between }
import ./wall

// A wall from the top of the sheet to the bottom, with one opening of this width.
fn with_gate(opening: Int) -> Layout {
  lawn([
    wall_between(at(6000, 0), at(6000, 6000 - opening / 2 - 60)),
    wall_between(at(6000, 6000 + opening / 2 + 60), at(6000, 8000)),
  ])
}

test "an open sheet is accepted, with the shortest way" {
  course = Course.of(lawn()) else panic("it was rejected")

  // It's 50 strides across and 15 up, and the last isn't needed.
  expect course.way.size == 65
  expect course.par() == 6
}

test "a wide gate is accepted, and the way goes through it" {
  course = Course.of(with_gate(700)) else panic("it was rejected")
  expect course.way.has(at(6000, 6000))
}

test "a gate that's narrower than the ball is rejected" {
  expect Course.of(with_gate(each(0, 100, 238))) is none
}

test "a thin slanted wall can't be slipped through between waypoints" {
  hairline = wall.Wall { from: at(9050, 0), to: at(12_000, 2950), radius: 0 }
  expect Course.of(lawn([hairline])) is none
}

test "a tee or a hole that's under a wall is rejected" {
  spot = each(lawn().tee, lawn().hole)
  expect Course.of(lawn([wall_between(spot, spot)])) is none
}

test "the check doesn't trust the search" {
  plan = with_gate(0)
  expect not is_passage(plan, [])
  expect not is_passage(plan, [plan.tee, plan.hole])
  expect not is_passage(plan, passage.find(lawn()) else panic("there's no way"))
}
