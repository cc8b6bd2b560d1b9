// The Chart and the Net, as the player meets them on the first sheet of round 1.
import test_tabs { BrowserTab, css }
import ./player { card, drag, findings, mm, opening, play, tap }
import ./rules/designer
import ./rules/pencil { Subject }
import ./rules/round { SavedRound }
import ./rules/samples { drawn, saved_at }

with test_tabs

fn draw_long_wall(tab: BrowserTab) { drag(tab, "Wall", [mm(210, 110), mm(211, 195)]) }

fn shade_hill(tab: BrowserTab) {
  for down in [80, 96] { drag(tab, "Slope", [mm(240, down), mm(284, down)]) }
}

fn hole_out(tab: BrowserTab) { play(tab, [opening, tap, tap]) }

test "a timid tick scores little, and a whole wall more" {
  set_time_limit(120s)
  chart = each(0, 2, 10)
  tab = player.begin()
  if chart == 2 { drag(tab, "Wall", [mm(210, 162), mm(210, 164)]) }
  if chart == 10 { draw_long_wall(tab) }
  hole_out(tab)
  expect tab.texts(css(".scorecard th")) == ["Sheet", "Par", "Strokes", "Chart", "Net"]
  expect card(tab)[0] == "A Short Note 5 3 {chart} 3"
}

test "a wrong wall loses points, and drawing it all three times over changes nothing" {
  set_time_limit(120s)
  tab = player.begin()
  for _ in 0..each(1, 3) {
    draw_long_wall(tab)
    drag(tab, "Wall", [mm(50, 150), mm(50, 190)])
  }

  hole_out(tab)
  expect findings(tab) == ["gained 10, lost 4", "no guess", "no guess", "no guess", "6"]
}

test "a good cross brings the Chart to 20, which earns a stroke back" {
  set_time_limit(120s)
  tab = player.begin()
  draw_long_wall(tab)
  drag(tab, "Hole", [mm(123, 124)])
  hole_out(tab)
  expect card(tab)[0] == "A Short Note 5 3 20 2" and player.strokes(tab) == "3"
  expect player.advice(tab)
    == "An eagle, in 3 strokes. Your chart earned 1 stroke back, for a net of 2."
}

test "a cross that's 40 mm off gains 3, and 13 points earn nothing back" {
  set_time_limit(120s)
  tab = player.begin()
  draw_long_wall(tab)
  drag(tab, "Hole", [mm(123, 164)])
  hole_out(tab)
  expect findings(tab)[3] == "40 mm off, gained 3" and card(tab)[0] == "A Short Note 5 3 13 3"
  expect player.advice(tab) == "An eagle, in 3 strokes."
}

test "shading a hill gains less once a putt has browned part of it" {
  set_time_limit(120s)
  (is_drawn_first, gain) = each((true, 8), (false, 6))
  tab = player.begin()
  if is_drawn_first { shade_hill(tab) }
  play(tab, [opening])
  if not is_drawn_first { shade_hill(tab) }
  play(tab, [tap, tap])
  expect findings(tab)[1] == "gained {gain}, lost 0"
}

test "sand is found only by the Sand pencil, and one kind's loss comes off another's gain" {
  set_time_limit(120s)
  (tool, has_wall, chart) = each(("Sand", false, 3), ("Slope", false, 0), ("Slope", true, 7))
  tab = player.begin()
  drag(tab, tool, [mm(172, 170), mm(200, 162)])
  if has_wall { draw_long_wall(tab) }
  hole_out(tab)
  if tool == "Sand" {
    expect findings(tab)[1..3] == ["no guess", "gained 3, lost 0"]
  } else {
    expect findings(tab)[1..3] == ["gained 0, lost 3", "no guess"]
  }

  expect card(tab)[0] == "A Short Note 5 3 {chart} 3"
}

test "a full chart earns back all but the last stroke, and stays on the card" {
  set_time_limit(120s)
  tab = player.begin()
  drag(tab, "Wall", [mm(175, 98), mm(210, 101), mm(211, 199)])
  drag(tab, "Wall", [mm(100, 35), mm(105, 91), mm(89, 199)])
  drag(tab, "Wall", [mm(70, 94), mm(105, 91), mm(140, 94)])
  shade_hill(tab)
  drag(tab, "Hole", [mm(123, 124)])
  hole_out(tab)
  expect findings(tab)[0] == "gained 37, lost 0" and findings(tab)[4] == "55"
  expect player.advice(tab).ends_with("earned 2 strokes back, for a net of 1.")
  tab.click("Next sheet")
  tab.reload()
  expect card(tab)[..2] == ["A Short Note 5 3 55 1", "The Postcard 5"]
  expect card(tab)[6] == "Total 5 3 55 1"
}

test "a sheet that was left before there was a Chart keeps its percentage or its dash" {
  set_time_limit(120s)
  (pencil, shown) = each(("82", "82%"), ("null", "–"))
  tab = test_tabs.open_blank_tab()
  tab.store(
    :local,
    "rounds",
    """
      \{"rounds":[\{"number":1,"earlier":[\{"par":5,"strokes":3,"pencil":{pencil}}],
      "shots":[],"marks":[]}]}
      """,
  )
  tab.visit("/")
  tab.set_frame_rate(4)
  expect card(tab)[0] == "A Short Note 5 3 {shown} 3"
  player.hole_out(tab, designer.design(1, :postcard))
  tab.reload()
  expect card(tab)[..2] == ["A Short Note 5 3 {shown} 3", "The Postcard 5 2 0 2"]
  expect card(tab)[6] == "Total 10 5 0 5"
}

test "before the first guess, the page says that good ones earn strokes back" {
  tab = player.begin()
  expect tab.has_text(css(".invitation"), "Good guesses earn strokes back.")
  play(tab, [opening])
  expect player.advice(tab).ends_with("Good guesses earn strokes back.")
}

// In the second browser each line is in the wrong pencil, and the cross is far from the hole.
test "until the ball drops, the page reads the same whether the guesses are right or wrong" {
  set_time_limit(120s)
  lines = [(mm(210, 110), mm(211, 195)), (mm(240, 96), mm(284, 96)), (mm(172, 170), mm(200, 162))]
  tabs = [(0, mm(123, 124)), (1, mm(20, 180))].map(((shift, cross)) => {
    marks = List.filled_by(3, i => {
      drawn([Subject.wall, :slope, :sand][(i + shift) % 3], lines[i].0.point(), lines[i].1.point())
    })

    guessed = marks + [drawn(:hole, cross.point(), cross.point())]
    player.resume(
      SavedRound { ..saved_at(1, :note, [opening]), marks: guessed },
      browser: "{shift}",
    )
  })

  // These are on ink that the right lines chart, both blank and browned.
  places = [mm(210, 105), mm(275, 91), mm(246, 92), mm(186, 171)].map(it => it.point())
  for _ in 0..2 {
    for tab in tabs { player.wait_for_ball(tab) }
    expect tabs[0].screen() == tabs[1].screen()
    for tab in tabs { player.pull_back(tab, tap) }
    for tab in tabs { tab.pointer_up() }
    expect tabs[0].screen() == tabs[1].screen()
    expect player.colors_at(tabs[0], places) == player.colors_at(tabs[1], places)
  }

  for tab in tabs { player.wait_for_ball(tab) }
  expect card(tabs[0])[0] != card(tabs[1])[0]
  expect player.colors_at(tabs[0], places) != player.colors_at(tabs[1], places)
}
