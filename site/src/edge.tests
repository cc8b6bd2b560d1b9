// Drags that leave the paper, on the first sheet of round 1.
import random
import test_tabs
import ./player { drag, look_at, mm, saved_in }
import ./rules/paper { Point }
import ./rules/pencil { Mark }
import ./rules/round { SavedRound }
import ./rules/samples { at, drawn, saved_at }
import ./rules/vector { Vector }

with test_tabs

test "a wall that's followed off the paper and back draws nothing along the edge" {
  set_time_limit(120s)
  tab = player.begin()
  path = [mm(210, 140), mm(210, 205), mm(150, 205), mm(211, 205), mm(211, 180)]
  drag(tab, "Wall", path)
  expect look_at(tab, (mm(180, 200) - Vector { y: 10.0 }).point()) == :blank
  tab.click("Undo")
  expect saved_in(tab).marks.is_empty()
  drag(tab, "Wall", path)
  player.play(tab, [player.opening, player.tap, player.tap])
  expect player.findings(tab)[0] == "gained 7, lost 0"
}

test "a ruled line keeps its direction, and ends at the edge" {
  tab = player.begin()
  drag(tab, "Ruler", [mm(50, 175), mm(82, 207)])
  expect saved_in(tab).marks[0].end().is_within(15, mm(75, 200).point())
}

test "a cross that's let go off the paper isn't placed, and leaves the earlier one" {
  tab = player.begin()
  drag(tab, "Hole", [mm(123, 154)])
  before = saved_in(tab).marks
  drag(tab, "Hole", [mm(25, 190), mm(25, 205)])
  expect saved_in(tab).marks == before and look_at(tab, mm(123, 154).point()) == :penciled
}

test "the eraser rubs nothing while it's off the paper" {
  tab = player.begin()
  drag(tab, "Wall", [mm(100, 199), mm(120, 199)])
  drag(tab, "Erase", [mm(50, 190), mm(50, 202), mm(150, 202), mm(150, 190)])
  expect saved_in(tab).marks.size == 1
}

test "a putt can be pulled back off the paper" {
  tab = player.begin()
  drag(tab, "Putt", [mm(150, 190), mm(150, 209)])
  expect saved_in(tab).shots.map(it => (it.bearing, it.power)) == [(2700, 20)]
}

// Each path starts on the paper, and then wanders on and off it, over every edge and corner.
fn wandering_paths() -> List<List<Vector>> {
  var rng = random.new(1)
  List.filled_by(10, _ => {
    [mm(rng.between(5, 295), rng.between(5, 195))] + List.filled_by(4, _ => {
      mm([-9, 20, 150, 280, 309][rng.below(5)], [-9, 15, 100, 185, 209][rng.below(5)])
    })
  })
}

fn is_inside(place: Vector) -> Bool { 0.0 <= place.x <= 12_000.0 and 0.0 <= place.y <= 8000.0 }

// The places on the paper that the hand went over, at most 15 units apart.
fn touched_by(path: [Vector]) -> List<Point> {
  places = List.filled_by(1000 * (path.size - 1), i => {
    path[i / 1000].toward(path[i / 1000 + 1], F64(i % 1000) / 999.0)
  })

  places.filter(is_inside).map(it => it.point())
}

// The points of a line, and the middles of the pieces that join them.
fn graphite_of(mark: Mark) -> List<Point> {
  mark.points + List.filled_by(mark.points.size, i => {
    (from, to) = mark.piece(i)
    Vector.of(from).toward(Vector.of(to), 0.5).point()
  })
}

fn are_all_near(places: [Point], others: [Point], reach: paper.Length) -> Bool {
  places.all(place => others.any(it => it.is_within(reach, place)))
}

// A line trails the hand by up to 60 units, and a pixel is about 13.
test "wherever the hand wanders, a pencil marks the paper that it went over, and no other" {
  set_time_limit(120s)
  tool = each("Wall", "Slope", "Sand", "Ruler", "Hole")
  tab = player.begin()
  drag(tab, "Hole", [mm(1, 1)])
  for path in wandering_paths() {
    before = saved_in(tab).marks
    drag(tab, tool, path)
    after = saved_in(tab).marks
    (mark, end) = (after[after.size - 1], path[path.size - 1])
    if tool == "Hole" {
      expect if is_inside(end) { mark.start().is_within(20, end.point()) } else { after == before }
    } else if tool == "Ruler" {
      line = touched_by([path[0], end])
      expect mark.start().is_within(20, line[0]) and mark.end().is_within(40, line[line.size - 1])
    } else {
      expect are_all_near(graphite_of(mark), touched_by(path), 45)
      expect are_all_near(touched_by(path), mark.points, 80)
    }
  }
}

test "wherever the hand wanders, the eraser takes what it went over on the paper, and no more" {
  set_time_limit(120s)
  places = List.filled_by(30, i => [
    at(400 * i, 50),
    at(400 * i, 7950),
    at(50, 260 * i),
    at(11_950, 260 * i),
  ])
  rim = places.flat_map(it => it).map(it => drawn(:ruled_line, it, at(it.x + 1, it.y)))
  tab = player.resume(SavedRound { ..saved_at(1, :note, []), marks: rim })
  tab.resize(1280, 800)
  for path in wandering_paths() {
    drag(tab, "Erase", path)
    (left, touched) = (saved_in(tab).marks, touched_by(path))
    for mark in rim {
      reach = if left.has(mark) { pencil.eraser_radius - 20 } else { pencil.eraser_radius + 20 }
      expect are_all_near([mark.start()], touched, reach) != left.has(mark)
    }

    tab.press("ctrl+z")
  }
}
