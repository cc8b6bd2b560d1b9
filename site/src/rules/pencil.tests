import ./samples { at, drawn }

test "a freehand line has the same points however fast it's drawn" {
  quick = drawn(:wall, at(1000, 1000), at(1200, 1000))
  var slow = drawn(:wall, at(1000, 1000), at(1000, 1000))
  for x in 1000..=1200 { slow.drag_to(at(x, 1000)) }
  expect quick.points.map(it => it.x) == [1000, 1060, 1120, 1180]
  expect slow == quick
}

test "a ruled line keeps its ends, and a guess at the hole follows the hand" {
  var ruled = drawn(:ruled_line, at(0, 0), at(500, 900))
  ruled.drag_to(at(700, 100))
  expect ruled.points == [at(0, 0), at(700, 100)]
  expect drawn(:hole, at(0, 0), at(500, 900)).points == [at(500, 900)]
}

test "a line goes to the edge and on from where the hand came back, and is erased as one" {
  var line = drawn(:wall, at(1000, 100), at(1000, 100))
  path = [(1000.0, 100.0), (1000.0, -50.0), (3000.0, -50.0), (3000.0, 130.0)].map(
    ((x, y)) => Vector { x, y }
  )
  for i in 1..path.size { line.follow(path[i - 1], path[i]) }
  expect line.stretches()
    == [[at(1000, 100), at(1000, 40), at(1000, 0)], [at(3000, 0), at(3000, 60), at(3000, 120)]]
  expect erased_loose([line], at(2000, 0), at(2000, 0)) == [line]
  expect erased_loose([line], at(3000, 0), at(3000, 0)).is_empty()
}

test "the edge itself is paper, so the keys can draw along it" {
  var line = drawn(:wall, at(1000, 8000), at(1000, 8000))
  line.follow(Vector.of(at(1000, 8000)), Vector.of(at(1200, 8000)))
  expect line == drawn(:wall, at(1000, 8000), at(1200, 8000))
}

test "a second guess at the hole replaces the first, and nothing else" {
  line = drawn(:wall, at(0, 0), at(500, 0))
  (first, second) = (drawn(:hole, at(1, 1), at(1, 1)), drawn(:hole, at(2, 2), at(2, 2)))
  expect with_mark([first], line) == [first, line]
  expect with_mark([first, line], second) == [line, second]
}

fn erased_loose(marks: [Mark], from: Point, to: Point) -> List<Mark> {
  erased(marks, from, to, _ => none)
}

test "the eraser takes what it crosses, even in one quick swipe" {
  crossed = drawn(:ruled_line, at(1000, 2000), at(9000, 2000))
  missed = drawn(:wall, at(5300, 0), at(5300, 4000))
  expect erased_loose([crossed, missed], at(5000, 500), at(5000, 3500)) == [missed]
}

test "a line with no length isn't kept" {
  subject = each(Subject.wall, Subject.slope, Subject.sand, Subject.ruled_line)
  expect with_mark([], drawn(subject, at(9, 9), at(9, 9))).is_empty()
}

test "the eraser takes a line that it comes to rest on" {
  line = drawn(:wall, at(1000, 0), at(1000, 4000))
  expect erased_loose([line], at(770, 2000), at(825, 2000)).is_empty()
}

test "part of a line has gaps where the rest was, and the eraser passes through them" {
  line = drawn(:wall, at(0, 500), at(1200, 500))
  ends = line.part(it => it.x < 100 or it.x > 1100) else panic("it has ends")
  expect ends.stretches() == [[at(0, 500), at(60, 500)], [at(1140, 500), at(1200, 500)]]
  expect ends.part(_ => true) == ends and line.part(_ => false) is none
  expect ends.part(it => it.x > 0)?.stretches() == [[at(60, 500)], [at(1140, 500), at(1200, 500)]]
  expect erased_loose([ends], at(600, 0), at(600, 1000)) == [ends]
}

type Near = Int where 3000 <= it <= 4200

// Places all along a straight line, about ten units apart.
fn along(from: Point, to: Point) -> List<Point> {
  List.filled_by(171, i => Vector.of(from).toward(Vector.of(to), F64(i) / 170.0).point())
}

// Ten units either way allow for the gaps between the places that are tried.
test "a mark of any kind is erased if the eraser touches what's drawn, and not otherwise" (
  subject: Subject,
  places: [(Near, Near); 4],
) {
  [start, end, from, to] = places.map(((x, y)) => at(x, y)) else panic("there are four")
  mark = drawn(subject, start, end)
  (graphite, spread) = if subject == :hole {
    (along(end, end), cross_radius)
  } else {
    (along(mark.start(), mark.end()), 0)
  }

  path = along(from, to)
  gap = graphite
      .flat_map(place => path.map(it => Vector.between(place, it).length().to_int_clamped()))
      .min()
    else panic("there are places")
  is_erased = erased_loose([mark], from, to).is_empty()
  if gap < eraser_radius + spread - 10 { expect is_erased }
  if gap > eraser_radius + spread + 10 { expect not is_erased }
}
