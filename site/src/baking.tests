// Guesses that a putt has set, as the player meets them on the first sheet of round 1.
import test_tabs { BrowserTab, css, wait }
import ./player { drag, findings, look_at, mm, opening, play, tap }
import ./rules/samples { saved_at }

with test_tabs

const cross_stays = "That cross is set: a putt has shown the hole."

// That wall is all right and charts about 66 mm, and these putts never brown it.
fn begin_with_a_good_wall() -> BrowserTab {
  tab = player.begin()
  drag(tab, "Wall", [mm(210, 140), mm(210, 190)])
  tab
}

test "a wrong wall that a putt has browned can't be erased, even after a reload" {
  set_time_limit(120s)
  tab = begin_with_a_good_wall()
  drag(tab, "Wall", [mm(260, 140), mm(270, 140)])
  play(tab, [opening])
  for _ in 0..2 {
    drag(tab, "Erase", [mm(258, 140), mm(272, 140)])
    expect player.advice(tab) == "That stretch is set: a putt has browned it."
    expect tab.is_disabled("Undo")
    tab.reload()
  }

  play(tab, [tap, tap])
  expect findings(tab)[0] == "gained 7, lost 2"
}

test "a Sand line that a putt has browned is set too, before and after a reload" {
  set_time_limit(120s)
  tab = player.begin()
  drag(tab, "Wall", [mm(210, 110), mm(211, 195)])
  drag(tab, "Sand", [mm(260, 140), mm(270, 140)])
  play(tab, [opening])
  for _ in 0..2 {
    drag(tab, "Erase", [mm(258, 140), mm(272, 140)])
    expect player.advice(tab) == "That stretch is set: a putt has browned it."
    expect look_at(tab, mm(265, 140).point()) == :baked
    expect player.saved_in(tab).marks.map(it => it.subject) == [:wall, :sand]
    tab.reload()
  }

  play(tab, [tap, tap])
  expect findings(tab) == ["gained 10, lost 0", "no guess", "gained 0, lost 2", "no guess", "8"]
}

test "the eraser takes both loose ends of a line, and Undo brings them back" {
  set_time_limit(120s)
  (is_undone, loss) = each((false, 2), (true, 5))
  tab = begin_with_a_good_wall()
  drag(tab, "Wall", [mm(240, 150), mm(295, 150)])
  play(tab, [opening])
  drag(tab, "Erase", [mm(290, 150)])
  if is_undone { tab.click("Undo") }
  for across in [263, 274] { expect look_at(tab, mm(across, 150).point()) == :baked }
  for across in [260, 277] { expect look_at(tab, mm(across, 150).point()) != :baked }
  for across in [245, 290] {
    expect look_at(tab, mm(across, 150).point()) == if is_undone { :penciled } else { :blank }
  }

  play(tab, [tap, tap])
  expect findings(tab)[0] == "gained 7, lost {loss}"
}

test "a line that no putt has browned can still be erased" {
  set_time_limit(120s)
  tab = begin_with_a_good_wall()
  drag(tab, "Wall", [mm(50, 150), mm(50, 190)])
  play(tab, [opening])
  drag(tab, "Erase", [mm(50, 170)])
  expect player.advice(tab) == "Rub over a mark to take it away."
  play(tab, [tap, tap])
  expect findings(tab)[0] == "gained 7, lost 0"
}

test "once the hole has shown, the cross can't be undone, erased or moved" {
  set_time_limit(120s)
  tab = player.begin()
  for down in [124, 154] { drag(tab, "Hole", [mm(123, down)]) }
  play(tab, [opening, tap])
  expect tab.is_disabled("Undo")
  for (tool, place) in [("Erase", mm(123, 154)), ("Hole", mm(123, 124))] {
    drag(tab, tool, [place])
    expect player.advice(tab) == cross_stays
  }

  tab.press("h")
  expect player.advice(tab) == "Put a cross where you think the hole is."
  for key in ["left", "space"] { tab.press(key) }
  expect player.advice(tab) == cross_stays
  play(tab, [tap])
  expect findings(tab)[3] == "30 mm off, gained 5"
  expect tab.texts(css(".scorecard tbody tr"))[0] == "A Short Note 5 3 5 3"
}

test "a cross that the ball has rolled over can be moved until the hole shows" {
  set_time_limit(120s)
  tab = player.begin()
  drag(tab, "Hole", [mm(265, 140)])
  play(tab, [opening])
  drag(tab, "Hole", [mm(123, 124)])
  play(tab, [tap, tap])
  expect findings(tab)[3] == "0 mm off, gained 10"
}

test "Undo can't bring back a line that was erased before the last putt" {
  set_time_limit(120s)
  tab = begin_with_a_good_wall()
  drag(tab, "Erase", [mm(210, 160)])
  play(tab, [opening])
  expect tab.is_disabled("Undo")
  tab.press("ctrl+z")
  play(tab, [tap, tap])
  expect findings(tab)[0] == "no guess"
}

test "a putt in one tab sets the guess that another is erasing, and clears its Undo" {
  set_time_limit(120s)
  (first, second) = (begin_with_a_good_wall(), player.begin())
  drag(second, "Wall", [mm(260, 140), mm(270, 140)])
  player.hold(second, "Erase", [mm(265, 140)])
  play(first, [opening])
  second.pointer_up()
  expect second.is_disabled("Undo")
  drag(second, "Erase", [mm(265, 140)])
  play(second, [tap, tap])
  expect findings(first)[0] == "gained 7, lost 2"
}

test "a round that was saved before guesses could be set has the rule applied to its marks" {
  set_time_limit(120s)
  tab = test_tabs.open_blank_tab()
  tab.store(
    :local,
    "rounds",
    """
      \{"rounds":[\{"number":1,"earlier":[],
      "shots":[\{"bearing":2520,"power":84},\{"bearing":1604,"power":12}],
      "marks":[\{"subject":"hole","points":[\{"x":4920,"y":6160}],"strokes_seen":0},
      \{"subject":"wall","points":[\{"x":10600,"y":5600},\{"x":10660,"y":5600}],"strokes_seen":0}]}]}
      """,
  )
  tab.visit("/")
  tab.set_frame_rate(4)
  drag(tab, "Erase", [mm(265, 140), mm(123, 154)])
  play(tab, [tap])
  expect findings(tab) == ["gained 0, lost 1", "no guess", "no guess", "30 mm off, gained 5", "4"]
}

// The opening browns all three lines, and only the first lies on a slope.
test "a guess looks baked in once the ball has stopped, and the same whether it's right or wrong" {
  set_time_limit(120s)
  tab = player.resume(saved_at(1, :note, []))
  (right, wrong, wall, cross) = (mm(246, 95), mm(265, 140), mm(268, 150), mm(123, 154))
  for (tool, place) in [("Slope", right), ("Slope", wrong), ("Wall", wall)] {
    drag(tab, tool, [place - mm(3, 0), place + mm(3, 0)])
  }

  drag(tab, "Hole", [cross])
  lines = [right, wrong, wall].map(it => it.point())
  tab.click("Putt")
  player.pull_back(tab, opening)
  tab.pointer_up()
  wait(1s)
  expect player.advice(tab).ends_with("…") and lines.all(it => look_at(tab, it) != :baked)
  player.wait_for_ball(tab)
  expect lines.all(it => look_at(tab, it) == :baked) and look_at(tab, cross.point()) == :penciled
  expect player.color_at(tab, lines[0]) == player.color_at(tab, lines[1])

  player.pull_back(tab, tap)
  tab.pointer_up()
  expect lines.all(it => look_at(tab, it) == :baked) and look_at(tab, cross.point()) == :penciled
  player.wait_for_ball(tab)
  expect look_at(tab, cross.point()) == :baked
  tab.reload()
  expect (lines + [cross.point()]).all(it => look_at(tab, it) == :baked)
}
