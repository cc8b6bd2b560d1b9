import test_tabs { css }
import ./player { strokes }

with test_tabs

const gentle = Shot { bearing: 1800, power: 20 }

test "each putt adds one stroke, however hard it is" {
  tab = player.begin()
  player.pull_back(tab, gentle)
  expect player.advice(tab) == "Power 20%" and strokes(tab) == "0"
  tab.pointer_up()
  player.wait_for_ball(tab)
  expect strokes(tab) == "1"
  player.putt(tab, Shot { bearing: 900, power: 100 })
  player.putt(tab, Shot { bearing: 0, power: 1 })
  expect strokes(tab) == "3"
}

test "a click, or a pull that's eased off again, costs nothing" {
  tab = player.begin()
  tab.click(css("#sheet"))
  player.pull_back(tab, gentle)
  player.point_at(tab, Vector { x: 6000.0, y: 4000.0 })
  tab.pointer_up()
  expect strokes(tab) == "0"
}

test "a rolling ball can't be struck" {
  tab = player.begin()
  for _ in 0..2 {
    player.pull_back(tab, gentle)
    tab.pointer_up()
  }

  player.wait_for_ball(tab)
  expect strokes(tab) == "1"
}

test "a second finger neither steers nor strikes, and an interrupted touch is no putt" {
  tab = player.begin()
  tab.finger_down(css("#sheet"), 300.0, 300.0)
  tab.finger_move(css("#sheet"), 700.0, 300.0)
  tab.finger_down(css("#sheet"), 100.0, 100.0, finger: 2)
  tab.finger_move(css("#sheet"), 320.0, 320.0, finger: 2)
  tab.finger_up(finger: 2)
  expect player.advice(tab) == "Power 100%" and strokes(tab) == "0"
  tab.cancel_touch()
  expect player.advice(tab).starts_with("Drag back") and strokes(tab) == "0"
}
