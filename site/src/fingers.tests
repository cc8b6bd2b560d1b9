// Several fingers on the sheet at once.
import test_tabs { BrowserTab, css }
import ./player { advice, count_green, has_saved, mm, spot, strokes }
import ./rules/rolling { Shot }

with test_tabs

const gentle = Shot { bearing: 1800, power: 20 }

fn pinch(tab: BrowserTab, first_lifted: Int) {
  (x, y) = player.on_screen(tab, player.middle)
  tab.finger_down(css("#sheet"), x - 15.0, y, finger: 1)
  tab.finger_down(css("#sheet"), x + 15.0, y, finger: 2)
  tab.finger_move(css("#sheet"), x - 72.0, y, finger: 1)
  tab.finger_move(css("#sheet"), x + 72.0, y, finger: 2)
  for finger in [first_lifted, 3 - first_lifted] { tab.finger_up(finger: finger) }
}

test "a pinch neither putts nor draws, and one finger then putts as usual" {
  set_time_limit(120s)
  first_lifted = each(1, 2)
  tab = player.begin_on_phone()
  for tool in ["Putt", "Wall"] {
    tab.click(tool)
    pinch(tab, first_lifted)
    expect strokes(tab) == "0" and not has_saved(tab)
  }

  tab.click("Putt")
  player.pull_by_finger(tab, gentle)
  tab.finger_up()
  player.wait_for_ball(tab)
  expect strokes(tab) == "1" and player.is_brass(tab, spot(239.5, 177.5))
}

test "a second finger takes the aim away, and nothing starts until both have left" {
  tab = player.begin_on_phone()
  (near, far) = (spot(266.0, 177.5), spot(246.0, 177.5))
  player.pull_by_finger(tab, gentle)
  expect advice(tab) == "Power 20%" and count_green(tab, near, far) > 0
  player.touch(tab, mm(50, 50), finger: 2)
  expect advice(tab).starts_with("Drag back") and count_green(tab, near, far) == 0

  tab.finger_up()
  tab.finger_down(css("#sheet"), 150.0, 200.0)
  tab.finger_move(css("#sheet"), 150.0, 300.0)
  for finger in [1, 2] { tab.finger_up(finger: finger) }
  expect strokes(tab) == "0"
}

test "a finger that rests beside the sheet is no second finger" {
  tab = player.begin_on_phone()
  tab.finger_down(css("h1"), 10.0, 10.0, finger: 2)
  for _ in 0..2 {
    player.pull_by_finger(tab, gentle)
    tab.finger_up()
    player.wait_for_ball(tab)
  }

  expect strokes(tab) == "2"
}

test "a finger that stays while the sheet is replaced still counts, but only until it lifts" {
  tab = player.begin()
  player.touch(tab, mm(50, 50), finger: 2)
  player.slide(tab, mm(150, -10), finger: 2)
  tab.press_in("New round", "enter")
  player.pull_by_finger(tab, gentle)
  for finger in [1, 2] { tab.finger_up(finger: finger) }
  expect not tab.is_visible("Round no. 1") and strokes(tab) == "0"
  player.pull_by_finger(tab, gentle)
  tab.finger_up()
  expect strokes(tab) == "1"
}
