// Drags that leave the paper, on the first sheet of round 1.
import test_tabs
import ./player { drag, look_at, mm, saved_in }
import ./rules/vector { Vector }

with test_tabs

test "a wall that's followed off the paper and back draws nothing along the edge" {
  set_time_limit(120s)
  tab = player.begin()
  path = [mm(210, 140), mm(210, 205), mm(150, 205), mm(211, 205), mm(211, 180)]
  drag(tab, "Wall", path)
  expect look_at(tab, (mm(180, 200) - Vector { y: 10.0 }).point()) == :blank
  tab.click("Undo")
  expect saved_in(tab).marks.is_empty()
  drag(tab, "Wall", path)
  player.play(tab, [player.opening, player.tap, player.tap])
  expect player.findings(tab)[0] == "100% right"
}

test "a ruled line keeps its direction, and ends at the edge" {
  tab = player.begin()
  drag(tab, "Ruler", [mm(50, 175), mm(82, 207)])
  expect saved_in(tab).marks[0].end().is_within(15, mm(75, 200).point())
}

test "a cross that's let go off the paper isn't placed, and leaves the earlier one" {
  tab = player.begin()
  drag(tab, "Hole", [mm(123, 154)])
  before = saved_in(tab).marks
  drag(tab, "Hole", [mm(25, 190), mm(25, 205)])
  expect saved_in(tab).marks == before and look_at(tab, mm(123, 154).point()) == :penciled
}

test "the eraser rubs nothing while it's off the paper" {
  tab = player.begin()
  drag(tab, "Wall", [mm(100, 199), mm(120, 199)])
  drag(tab, "Erase", [mm(50, 190), mm(50, 202), mm(150, 202), mm(150, 190)])
  expect saved_in(tab).marks.size == 1
}

test "a putt can be pulled back off the paper" {
  tab = player.begin()
  drag(tab, "Putt", [mm(150, 190), mm(150, 209)])
  expect saved_in(tab).shots.map(it => (it.bearing, it.power)) == [(2700, 20)]
}
