import test_tabs { css, wait }
import ./player { first_course, look_at }
import ./rules/caddie
import ./rules/designer
import ./rules/rolling { Shot }
import ./rules/samples { at }
import ./rules/vector { Vector }

fn par_five(strokes: Size, chart: Size) -> Text { headline(Score { par: 5, strokes, chart }) }

expect par_five(1, 50) == "A hole in one!"
expect par_five(4, 14) == "A birdie, in 4 strokes."
expect par_five(6, 0) == "A bogey, in 6 strokes."
expect par_five(12, 0) == "Holed, in 12 strokes."
expect par_five(6, 99) == "A bogey, in 6 strokes. Your chart earned 3 strokes back, for a net of 3."

expect round_headline(Total { par: 35, strokes: 35, chart: 40, net: 33 })
  == "The round is yours in 35 strokes, level with par. Your net is 33, 2 under par."

expect round_headline(Total { par: 35, strokes: 38, chart: 60, net: 35 })
  == "The round is yours in 38 strokes, 3 over par. Your net is 35, level with par."

test "when the ball drops the whole sheet warms, and the ink is where the course has it"
    with test_tabs {
  tab = player.begin()
  player.hole_out(tab, first_course)
  plan = first_course.plan
  expect player.advice(tab) == "An albatross, in 2 strokes."
  expect tab.texts(css("#findings dd")) == ["no guess", "no guess", "no guess", "no guess", "0"]
  for corner in [at(30, 30), at(11_970, 30), at(30, 7970), at(11_970, 7970)] {
    expect look_at(tab, corner) == :browned
  }

  expect player.color_at(tab, plan.hole).r < 70
  for wall in plan.walls {
    expect look_at(tab, Vector.of(wall.from).toward(Vector.of(wall.to), 0.5).point()) == :inked
  }

  // An arrow's head is solid on its center line, where its tail is notched.
  for arrow in plan.arrows {
    ahead = Vector.between(arrow, plan.hole).with_length(1.0)
    expect look_at(tab, (Vector.of(arrow) + ahead * 245.0).point()) == :inked
    expect look_at(tab, (Vector.of(arrow) - ahead * 275.0).point()) == :browned
  }
}

// The hole is at (4907, 4955), a wall runs down x = 8420, and a hill is centered on (1749, 1011).
test "the guesses are judged in words and on the sheet" with test_tabs {
  tab = player.begin()
  player.draw(tab, "Wall", at(8420, 6000), at(8420, 6570))
  player.draw(tab, "Wall", at(5500, 6500), at(7270, 6500))
  player.draw(tab, "Slope", at(1300, 1000), at(2200, 1000))
  player.draw(tab, "Hole", at(5507, 5755), at(5507, 5755))
  player.hole_out(tab, first_course)
  expect tab.texts(css("#findings dd"))
    == ["gained 3, lost 4", "gained 3, lost 0", "no guess", "25 mm off, gained 6", "8"]
  (right, wrong) = (player.color_at(tab, at(8420, 6300)), player.color_at(tab, at(5500, 6500)))
  expect right.g > right.r + 40 and wrong.r > wrong.g + 100
}

test "a line that's drawn along the ball's track earns nothing" with test_tabs {
  tab = player.begin()
  shots = caddie.route(first_course)
  player.putt(tab, shots[0])
  player.draw(tab, "Wall", at(10_940, 6600), at(10_780, 6100))
  tab.click("Putt")
  player.putt(tab, shots[1])
  expect tab.texts(css("#findings dd"))
    == ["already showing", "no guess", "no guess", "no guess", "0"]
}

test "hills are pale, hollows are dark, and sand is where it slows the ball" with test_tabs {
  course = designer.design(3, :note)
  tab = player.begin()
  tab.visit("/?round=3")
  player.hole_out(tab, course)
  expect Set.of(course.plan.slopes.map(it => it.relief)).size == 2
    and not course.plan.sand.is_empty()
  for slope in course.plan.slopes {
    green = player.color_at(tab, slope.area.center).g
    expect if slope.relief == :hill { green > 195 } else { green < 130 }
  }

  // Bare browned paper has a blue of about 110. Some of these places may land on a grain.
  for patch in course.plan.sand {
    places = [-200, -100, 0, 100, 200].map(dx => at(patch.center.x + dx, patch.center.y))
    expect places.any(it => player.color_at(tab, it).b > 130)
  }
}

test "hachures are broad uphill and taper downhill" with test_tabs {
  course = designer.design(3, :note)
  tab = player.begin()
  tab.visit("/?round=3")
  player.hole_out(tab, course)
  tab.resize(3600, 2400)
  wait(1s)

  // One hachure lies due right of each center, from 60% to 78% of the way to the rim.
  for slope in course.plan.slopes {
    (center, radius) = (slope.area.center, slope.area.radius)
    inner = look_at(tab, at(center.x + radius * 62 / 100, center.y + 12))
    outer = look_at(tab, at(center.x + radius * 76 / 100, center.y + 12))
    expect (inner == :inked, outer == :inked) == (slope.relief == :hill, slope.relief == :hollow)
  }
}

// The ball stops at (11100, 4888), where the rims of many scorches have built up.
test "a line on the edge of the pool round a stopped ball earns nothing" with test_tabs {
  tab = player.begin()
  opening = Shot { bearing: 2700, power: 25 }
  player.putt(tab, opening)
  for left in [460, 480] { expect look_at(tab, at(11_100 - left, 4888)) == :browned }
  player.draw(tab, "Wall", at(10_620, 4888), at(10_640, 4960))
  player.hole_out(tab, first_course, after: [opening])
  expect tab.texts(css("#findings dd"))
    == ["already showing", "no guess", "no guess", "no guess", "0"]
}

test "a cross on browned paper isn't scored, though the hole hasn't shown" with test_tabs {
  tab = player.begin()
  opening = Shot { bearing: 1800, power: 20 }
  player.putt(tab, opening)
  expect look_at(tab, at(10_200, 7250)) == :browned
  player.draw(tab, "Hole", at(10_200, 7250), at(10_200, 7250))
  player.hole_out(tab, first_course, after: [opening])
  expect tab.texts(css("#findings dd"))
    == ["no guess", "no guess", "no guess", "already showing", "0"]
  expect tab.texts(css(".scorecard tbody tr"))[0] == "A Short Note 5 3 0 3"
}
