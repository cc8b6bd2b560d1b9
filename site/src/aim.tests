import math { tau }
import test_tabs { BrowserTab, css, wait }
import ./player { count_green, is_green, opening, pull_back, pulled_to, spot, strokes, tap }
import ./rules/paper { Point }
import ./rules/rolling { Shot }
import ./rules/samples { at, saved_at }
import ./rules/vector { Vector }

with test_tabs

fn after(putts: [Shot]) -> BrowserTab { player.resume(saved_at(1, :note, putts)) }

type Shape = nothing | open_ring | filled_ring | arrowhead | other

// This looks at the center, and half a millimeter inside the rim of a ball that lay there. It would
// miss the corners of a slanting arrowhead unless it's told which way that points.
fn shape_at(tab: BrowserTab, center: Point, degrees: F64 = 0.0) -> Shape {
  rim = List.filled_by(8, i => {
    (Vector.of(center) + Vector.at_angle(tau * (degrees / 360.0 + F64(i) / 8.0)) * 100.0).point()
  })

  match (is_green(player.color_at(tab, center)), player.colors_at(tab, rim).count(is_green)) {
    (false, 0) => :nothing
    (false, 8) => :open_ring
    (true, 8) => :filled_ring
    (true, 1..=4) => :arrowhead
    else => :other
  }
}

const gentle = Shot { bearing: 1800, power: 20 }

test "the ring follows the pull, and the ball stops where it was" {
  tab = after([])
  (near, far) = (spot(266.4, 177.5), spot(239.5, 177.5))
  pull_back(tab, Shot { ..gentle, power: 10 })
  expect shape_at(tab, near) == :open_ring and shape_at(tab, far) == :nothing
  player.point_at(tab, pulled_to(gentle))
  expect shape_at(tab, far) == :open_ring and player.advice(tab) == "Power 20%"

  // The line has gaps, and the dark putter lies behind the ball.
  expect 7 < count_green(tab, near, spot(246.0, 177.5)) < 17
  expect player.color_at(tab, at(11_400, 6950)).r < 110
  tab.pointer_up()
  expect shape_at(tab, far) == :nothing
  player.wait_for_ball(tab)
  expect player.is_brass(tab, far) and strokes(tab) == "1" and count_green(tab, near, far) == 0
}

test "the line ends in an arrowhead at the paper's edge, and Escape takes it away" {
  tab = after([])
  (ball, edge) = (spot(277.5, 177.5), spot(297.0, 177.5))
  pull_back(tab, Shot { bearing: 0, power: 50 })
  expect shape_at(tab, edge) == :arrowhead

  // It points to the right, and nothing shows where the ball would go after that.
  expect count_green(tab, at(11_820, 7020), at(11_820, 7180)) > 15
  expect count_green(tab, at(11_960, 7020), at(11_960, 7180)) < 6
  expect count_green(tab, ball, spot(220.0, 177.5)) == 0
  tab.press("escape")
  expect count_green(tab, ball, edge) == 0 and strokes(tab) == "0"
}

test "the line ends in an arrowhead against a wall that a putt has shown" {
  hard = Shot { bearing: 1800, power: 40 }
  tab = after([hard])
  pull_back(tab, hard)
  expect shape_at(tab, spot(215.6, 176.0)) == :arrowhead
}

test "the line climbs a hill, and turns back to its ring" {
  tab = after([Shot { bearing: 2600, power: 40 }])
  pull_back(tab, Shot { bearing: 2600, power: 25 })
  expect shape_at(tab, spot(263.5, 126.4)) == :open_ring
  expect count_green(tab, spot(263.2, 120.0), spot(263.2, 110.0)) > 0
}

test "the ring falls short in sand" {
  tab = after([opening, Shot { bearing: 550, power: 45 }])
  pull_back(tab, Shot { bearing: 2350, power: 30 })
  expect shape_at(tab, spot(179.4, 161.2)) == :open_ring
}

test "the ring fills once the pull is enough to drop the ball" {
  tab = after([opening, tap])
  pull_back(tab, Shot { ..tap, power: 3 })
  expect shape_at(tab, spot(131.5, 120.8)) == :open_ring
  player.point_at(tab, pulled_to(tap))
  expect shape_at(tab, spot(127.1, 122.3)) == :filled_ring
  tab.pointer_up()
  player.wait_for_ball(tab)
  expect tab.is_visible("Next sheet") and strokes(tab) == "3"
}

test "the line runs over a hole that two putts have only just missed" {
  putts = [Shot { bearing: 2187, power: 66 }, Shot { bearing: 1950, power: 79 }]
  tab = player.resume(saved_at(3618, :note, putts))
  pull_back(tab, Shot { bearing: 1589, power: 35 })
  expect shape_at(tab, spot(3.0, 35.4), degrees: 158.9) == :arrowhead
  expect count_green(tab, spot(31.0, 24.5), spot(19.0, 29.2)) < 17
}

test "the keys show the line too" {
  tab = after([])

  // The first aim is on 211.3 degrees at 50%.
  for key in ["up", "shift+left", "shift+left", "shift+left"] { tab.press(key) }
  for _ in 0..6 {
    tab.press("left")
    tab.press("down")
  }

  expect player.advice(tab) == "Power 20%" and shape_at(tab, spot(239.5, 177.5)) == :open_ring
}

test "a finger shows the line on a phone, until its touch is interrupted" {
  tab = player.begin()
  tab.resize(375, 740, pixel_ratio: 2.0)
  wait(1s)
  (from, to) = (player.on_screen(tab, player.middle), player.on_screen(tab, pulled_to(gentle)))
  tab.finger_down(css("#sheet"), from.0, from.1)
  tab.finger_move(css("#sheet"), to.0, to.1)
  expect shape_at(tab, spot(239.5, 177.5)) == :open_ring
  tab.cancel_touch()
  expect shape_at(tab, spot(239.5, 177.5)) == :nothing
}

// The ball would come back off a wall at x = 212.6 mm.
test "the line runs on over a wall that's hidden, whatever is penciled there" {
  tab = after([])
  player.draw(tab, "Wall", spot(212.0, 160.0), spot(212.0, 195.0))
  tab.click("Putt")
  pull_back(tab, Shot { bearing: 1800, power: 40 })
  expect shape_at(tab, spot(159.8, 177.5)) == :open_ring
}

test "aiming all round changes no stroke, mark or score, and browns nothing" {
  tab = after([opening])
  player.draw(tab, "Sand", at(3000, 4000), at(9000, 6000))
  tab.click("Putt")
  places = samples.all_over().filter(it => it.y == 5250)
  before = (player.saved_in(tab), player.card(tab), player.colors_at(tab, places))
  pull_back(tab, gentle)
  for bearing in 0..3600 by 300 {
    player.point_at(tab, pulled_to(Shot { bearing, power: 100 }))
  }

  tab.press("escape")
  tab.pointer_up()
  expect (player.saved_in(tab), player.card(tab), player.colors_at(tab, places)) == before
  expect strokes(tab) == "1"
}
