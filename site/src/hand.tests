import test_tabs { css }
import ./player { look_at, strokes }
import ./rules/samples { at }

with test_tabs

const gentle = Shot { bearing: 1800, power: 20 }

test "each putt adds one stroke, however hard it is" {
  tab = player.begin()
  player.pull_back(tab, gentle)
  expect player.advice(tab) == "Power 20%" and strokes(tab) == "0"
  tab.pointer_up()
  player.wait_for_ball(tab)
  expect strokes(tab) == "1" and player.advice(tab).starts_with("Putt again, or first pencil")
  player.putt(tab, Shot { bearing: 900, power: 100 })
  player.putt(tab, Shot { bearing: 0, power: 1 })
  expect strokes(tab) == "3"
}

test "a click, or a pull that's eased off again, costs nothing" {
  tab = player.begin()
  tab.click(css("#sheet"))
  player.pull_back(tab, gentle)
  player.point_at(tab, Vector { x: 6000.0, y: 4000.0 })
  tab.pointer_up()
  expect strokes(tab) == "0"
}

test "a rolling ball can't be struck" {
  tab = player.begin()
  for _ in 0..2 {
    player.pull_back(tab, gentle)
    tab.pointer_up()
  }

  player.wait_for_ball(tab)
  expect strokes(tab) == "1"
}

test "an interrupted touch is no putt, and doesn't get in the way of the next" {
  tab = player.begin()
  tab.finger_down(css("#sheet"), 300.0, 300.0)
  tab.finger_move(css("#sheet"), 700.0, 300.0)
  expect player.advice(tab) == "Power 100%" and strokes(tab) == "0"
  tab.cancel_touch()
  expect player.advice(tab).starts_with("Drag back") and strokes(tab) == "0"
  player.pull_by_finger(tab, gentle)
  expect player.advice(tab) == "Power 20%"
}

test "each pencil tool leaves a mark, costs nothing and reveals nothing" {
  tab = player.begin()
  player.draw(tab, "Wall", at(7000, 6000), at(9000, 6000))
  player.draw(tab, "Slope", at(1000, 1000), at(2000, 1000))
  player.draw(tab, "Sand", at(1000, 2000), at(2000, 2000))
  player.draw(tab, "Hole", at(3000, 3000), at(3000, 3000))
  for place in [at(7500, 6000), at(1500, 1000), at(1500, 2000), at(3000, 3000)] {
    expect look_at(tab, place) == :penciled
  }

  (slope, sand) = (player.color_at(tab, at(1500, 1000)), player.color_at(tab, at(1500, 2000)))
  expect slope.g > slope.r and sand.r > sand.g + 20

  expect look_at(tab, at(8415, 6100)) == :blank and strokes(tab) == "0"

  player.draw(tab, "Hole", at(5000, 3000), at(5000, 3000))
  expect look_at(tab, at(3000, 3000)) == :blank and look_at(tab, at(5000, 3000)) == :penciled
}

test "the eraser takes one mark, and Undo brings it back" {
  tab = player.begin()
  player.draw(tab, "Wall", at(1000, 1000), at(3000, 1000))
  player.draw(tab, "Wall", at(1000, 2000), at(3000, 2000))
  player.draw(tab, "Erase", at(2500, 1000), at(2500, 1000))
  expect look_at(tab, at(1500, 1000)) == :blank and look_at(tab, at(1500, 2000)) == :penciled
  tab.click("Undo")
  expect look_at(tab, at(1500, 1000)) == :penciled
}

test "the ball rolls through a penciled wall, and Undo doesn't take the stroke back" {
  tab = player.begin()
  player.draw(tab, "Wall", at(10_600, 6000), at(10_600, 7900))
  tab.click("Putt")
  player.putt(tab, gentle)
  expect look_at(tab, at(10_200, 7250)) == :browned
  player.draw(tab, "Wall", at(1000, 1000), at(3000, 1000))
  tab.click("Undo")
  expect tab.is_disabled("Undo") and strokes(tab) == "1"
  expect look_at(tab, at(10_200, 7250)) == :browned
}

test "a line that's interrupted, or drawn while the ball rolls, leaves no mark" {
  tab = player.begin()
  player.pull_back(tab, gentle)
  tab.pointer_up()
  player.draw(tab, "Wall", at(1000, 1000), at(3000, 1000))
  player.wait_for_ball(tab)
  tab.finger_down(css("#sheet"), 300.0, 300.0)
  tab.finger_move(css("#sheet"), 500.0, 300.0)
  tab.cancel_touch()
  expect tab.is_disabled("Undo") and look_at(tab, at(1500, 1000)) == :blank
  expect tab.color_at(css("#sheet"), 400.0, 300.0).r > 225
}

test "a right click calls off a putt" {
  tab = player.begin()
  player.pull_back(tab, gentle)
  tab.fire_event(css("#sheet"), "contextmenu")
  tab.pointer_up()
  expect strokes(tab) == "0"
}

test "the eraser takes a cross that it's rubbed across, though it misses the middle" {
  tab = player.begin()
  player.draw(tab, "Hole", at(3000, 3000), at(3000, 3000))
  expect look_at(tab, at(3000, 3000)) == :penciled
  player.draw(tab, "Erase", at(3230, 2500), at(3230, 3500))
  expect look_at(tab, at(3000, 3000)) == :blank
}
