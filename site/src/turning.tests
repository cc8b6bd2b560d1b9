// The sheet turns or changes size in the middle of a gesture.
import test_tabs { BrowserTab, css, wait }
import ./player { advice, has_saved, mm, strokes }
import ./rules/rolling { Shot }
import ./rules/samples { saved_at }

with test_tabs

const gentle = Shot { bearing: 1800, power: 20 }

fn turn(tab: BrowserTab) {
  tab.resize(667, 375, pixel_ratio: 2.0)
  wait(1s)
}

test "turning the phone calls off a putt or a line by finger" {
  set_time_limit(120s)
  tab = player.begin_on_phone()
  tab.click(each("Putt", "Wall"))
  player.pull_by_finger(tab, gentle)
  (before, held) =
    (tab.bounding_box(css("#sheet")), player.on_screen(tab, player.pulled_to(gentle)))
  turn(tab)
  expect not advice(tab).starts_with("Power")

  // The finger moves one pixel on the screen.
  after = tab.bounding_box(css("#sheet"))
  tab.finger_move(css("#sheet"), held.0 + before.x - after.x + 1.0, held.1 + before.y - after.y)
  tab.finger_up()
  expect strokes(tab) == "0" and not has_saved(tab)
}

test "a half turn calls off a drag too, though the sheet keeps its size" {
  tab = player.begin_on_phone()
  player.pull_by_finger(tab, gentle)
  tab.fire_event(css("#sheet"), "orientationchange")
  tab.finger_up()
  expect strokes(tab) == "0"
}

test "a move to a sharper screen, where the sheet is the same size, doesn't spoil the next putt" {
  tab = player.begin()
  tab.resize(1280, 800, pixel_ratio: 2.0)
  wait(1s)
  player.putt(tab, gentle)
  expect strokes(tab) == "1"
}

test "an aim by keys carries on when the phone turns" {
  tab = player.begin_on_phone()
  tab.press("up")
  turn(tab)
  expect advice(tab) == "Power 50%"
  tab.press("space")
  expect strokes(tab) == "1"
}

// Down on the upright phone and Right on the flat one are the same way across the paper.
test "a line by keys carries on when the phone turns" {
  tab = player.begin_on_phone()
  for key in ["w", "down", "space", "down"] { tab.press(key) }
  turn(tab)
  for key in ["right", "right", "space"] { tab.press(key) }
  expect player.saved_in(tab).marks.map(it => (it.start(), it.end()))
    == [(mm(150, 100).point(), mm(165, 100).point())]
}

// After the first putt the advice is at its longest, and "Power 20%" takes its place.
test "aiming doesn't change the sheet's size, and so call itself off" {
  set_time_limit(120s)
  tab = player.resume(saved_at(1, :note, [gentle]))
  for (width, height) in [(320, 568), (375, 667), (667, 375), (820, 1180), (897, 481), (897, 700)] {
    tab.resize(width, height)
    wait(1s)
    expect advice(tab).starts_with("Putt again")
    player.pull_back(tab, gentle)
    wait(1s)
    expect advice(tab).starts_with("Power")
    tab.press("escape")
    tab.pointer_up()
  }
}
