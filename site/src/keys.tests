import test_tabs { css, wait }
import ./hand { Tool }
import ./player { look_at, strokes }
import ./rules/rolling { Shot }
import ./rules/samples { at }
import ./rules/vector { Vector }

with test_tabs

test "the arrows aim, and Space putts once" {
  tab = player.begin()
  for key in ["up", "down", "down", "shift+up"] { tab.press(key) }
  expect player.advice(tab) == "Power 41%"

  // The first aim is at the middle of the sheet, on 211 degrees. This turns it to 181.
  for _ in 0..6 { tab.press("left") }
  tab.press("space")
  player.wait_for_ball(tab)
  tab.press("space")
  expect strokes(tab) == "1" and look_at(tab, at(8460, 7050)) == :inked
}

test "Escape, or another tool, calls off a putt" {
  tab = player.begin()
  player.pull_back(tab, Shot { bearing: 1800, power: 20 })
  tab.press(each("escape", "w"))
  tab.pointer_up()
  expect strokes(tab) == "0" and tab.is_disabled("Undo")
}

test "Space on a button presses it, and doesn't putt" {
  tab = player.begin()
  tab.press("up")
  tab.press_in("Wall", "space")
  expect strokes(tab) == "0" and tab.attribute("Wall", "aria-pressed") == "true"
}

test "a wall can be drawn and undone by the keys, whichever way the sheet lies" {
  (width, across) = each((1280, "right"), (500, "down"))
  tab = player.begin()
  tab.resize(width, 800)
  wait(1s)
  for key in ["w", across, "space", across, across, across, across, "space"] { tab.press(key) }
  expect look_at(tab, at(6300, 4000)) == :penciled
  tab.press("ctrl+z")
  expect look_at(tab, at(6300, 4000)) == :blank
}

test "an Undo in the middle of erasing isn't reversed when the eraser lifts" {
  tab = player.begin()
  player.draw(tab, "Wall", at(1000, 1000), at(3000, 1000))
  tab.press("e")
  player.point_at(tab, Vector { x: 6000.0, y: 4000.0 })
  tab.pointer_down()
  tab.press("ctrl+z")
  tab.pointer_up()
  expect look_at(tab, at(1500, 1000)) == :blank
}

test "Space putts while Shift is still held for a fine aim" {
  tab = player.begin()
  for key in ["up", "shift+left", "shift+space"] { tab.press(key) }
  expect strokes(tab) == "1"
}

test "every tool works from start to finish with Shift held down" {
  set_time_limit(120s)
  tool = Tool.all[each(0..Tool.all.size)]
  tab = player.begin()
  if tool == :eraser { player.draw(tab, "Wall", at(5000, 4000), at(7000, 4000)) }
  tab.click(tool.label)
  before = tab.stored(:local, "rounds")
  for key in ["right", "space", "right", "right", "space"] { tab.press("shift+{key}") }
  expect tab.stored(:local, "rounds") != before
}

test "D picks up the Sand pencil" {
  tab = player.begin()
  for key in ["d", "right", "space", "right", "space"] { tab.press(key) }
  expect tab.attribute("Sand", "aria-pressed") == "true"
  expect player.saved_in(tab).marks.map(it => it.subject) == [:sand]
}

test "while the sheet is gone the keys neither putt nor draw, and afterwards they carry on" {
  set_time_limit(120s)
  (tool, begun) =
    each(("p", List<Text>()), ("p", ["up"]), ("h", ["up"]), ("w", ["up", "space", "up"]))
  tab = player.begin()
  for key in [tool] + begun { tab.press(key) }
  before = player.advice(tab)
  tab.fire_event(css("#sheet"), "contextlost")
  for key in ["up", "space", "up", "space"] { tab.press(key) }
  tab.fire_event(css("#sheet"), "contextrestored")
  expect not player.has_saved(tab) and player.advice(tab) == before
  if begun.is_empty() { tab.press("up") }
  tab.press("space")
  expect player.has_saved(tab)
}
