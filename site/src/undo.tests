// Undo in the middle of a gesture.
import test_tabs { BrowserTab, css }
import ./hand { Tool }
import ./player { drag, hold, look_at, mm, saved_in }
import ./rules/pencil { Mark }

with test_tabs

fn are_penciled(tab: BrowserTab) -> List<Bool> {
  [mm(75, 50), mm(75, 80)].map(it => look_at(tab, it.point()) == :penciled)
}

test "Undo in the middle of a line takes only that, and the next takes the one before" {
  tab = player.begin()
  drag(tab, "Wall", [mm(50, 50), mm(100, 50)])
  first = saved_in(tab)
  hold(tab, "Wall", [mm(50, 80), mm(100, 80)])
  tab.press("ctrl+z")
  tab.pointer_up()
  expect are_penciled(tab) == [true, false] and saved_in(tab) == first
  tab.press("ctrl+z")
  expect are_penciled(tab) == [false, false] and saved_in(tab).marks.is_empty()
}

// The pencil starts at (150, 100), and each arrow moves it 5 mm.
test "it's the same when both lines are drawn by keys" {
  set_time_limit(120s)
  tab = player.begin()
  for (key, times) in [
    ("w", 1), ("left", 21), ("up", 10), ("space", 1), ("right", 10), ("space", 1),
  ] {
    for _ in 0..times { tab.press(key) }
  }

  first = saved_in(tab)
  for (key, times) in [("down", 6), ("space", 1), ("left", 10)] {
    for _ in 0..times { tab.press(key) }
  }

  expect are_penciled(tab) == [true, true]
  tab.press("ctrl+z")
  expect are_penciled(tab) == [true, false] and saved_in(tab) == first
  tab.press("ctrl+z")
  expect are_penciled(tab) == [false, false] and saved_in(tab).marks.is_empty()
}

test "Undo with the eraser down only puts back what that has rubbed out" {
  tab = player.begin()
  for down in [50, 80] { drag(tab, "Wall", [mm(50, down), mm(100, down)]) }
  both = saved_in(tab)
  hold(tab, "Erase", [mm(60, 50)])
  expect are_penciled(tab) == [false, true]
  tab.press("ctrl+z")
  tab.pointer_up()
  expect are_penciled(tab) == [true, true] and saved_in(tab) == both
}

// This goes 10 mm to the right from the middle of the sheet, and isn't finished.
fn begin_gesture(tab: BrowserTab, tool: Tool, is_by_keys: Bool) {
  if not is_by_keys { return hold(tab, tool.label, [mm(150, 100), mm(160, 100)]) }
  tab.click(tool.label)
  tab.press("right")
  if tool == :putter { return }
  for key in ["space", "right", "right"] { tab.press(key) }
}

test "whatever is under way, each Undo goes back just one step" {
  set_time_limit(180s)
  (tool, is_by_keys) = (Tool.all[each(0..Tool.all.size)], each(false, true))
  tab = player.begin()
  var steps: List<List<Mark>> = [[]]
  for (drawn_with, path) in [
    ("Hole", [mm(50, 50), mm(50, 50)]),
    ("Wall", [mm(155, 80), mm(155, 120)]),
  ] {
    drag(tab, drawn_with, path)
    steps.push(saved_in(tab).marks)
  }

  // An aim is no step. A cross by keys is one, though it's finished as soon as it's begun.
  begin_gesture(tab, tool, is_by_keys)
  if tool == :putter { _ = steps.pop() }
  for i, marks in reverse steps {
    if is_by_keys { tab.click("Undo") } else { tab.press("ctrl+z") }
    if i == steps.size - 1 and not is_by_keys { tab.pointer_up() }
    expect saved_in(tab).marks == marks and player.strokes(tab) == "0"
  }

  expect tab.is_disabled("Undo")
}

test "the Undo button takes a gesture though there's nothing else to undo" {
  tool = each(Tool.wall, Tool.eraser)
  tab = player.begin()
  drag(tab, "Sand", [mm(155, 80), mm(155, 120)])
  tab.reload()
  before = saved_in(tab)
  begin_gesture(tab, tool, true)
  tab.click("Undo")
  expect tab.is_disabled("Undo") and look_at(tab, mm(155, 90).point()) == :penciled

  // The gesture has ended, so this begins another and doesn't finish it.
  tab.press_in(css("#sheet"), "space")
  expect saved_in(tab) == before
}

test "Undo goes back 100 steps at most" {
  set_time_limit(180s)
  tab = player.begin()
  tab.press("h")
  for i in 0..102 {
    for key in [if i < 51 { "shift+right" } else { "shift+down" }, "space"] { tab.press(key) }
  }

  for _ in 0..100 { tab.press("ctrl+z") }
  expect tab.is_disabled("Undo")
  expect saved_in(tab).marks.map(it => it.start()) == [mm(151, 100).point()]
}
