// Undo in the middle of a gesture.
import test_tabs { BrowserTab }
import ./player { drag, hold, look_at, mm, saved_in }

with test_tabs

fn are_penciled(tab: BrowserTab) -> List<Bool> {
  [mm(75, 50), mm(75, 80)].map(it => look_at(tab, it.point()) == :penciled)
}

test "Undo in the middle of a line takes only that, and the next takes the one before" {
  tab = player.begin()
  drag(tab, "Wall", [mm(50, 50), mm(100, 50)])
  first = saved_in(tab)
  hold(tab, "Wall", [mm(50, 80), mm(100, 80)])
  tab.press("ctrl+z")
  tab.pointer_up()
  expect are_penciled(tab) == [true, false] and saved_in(tab) == first
  tab.press("ctrl+z")
  expect are_penciled(tab) == [false, false] and saved_in(tab).marks.is_empty()
}

// The pencil starts at (150, 100), and each arrow moves it 5 mm.
test "it's the same when both lines are drawn by keys" {
  set_time_limit(120s)
  tab = player.begin()
  for (key, times) in [
    ("w", 1), ("left", 21), ("up", 10), ("space", 1), ("right", 10), ("space", 1),
  ] {
    for _ in 0..times { tab.press(key) }
  }

  first = saved_in(tab)
  for (key, times) in [("down", 6), ("space", 1), ("left", 10)] {
    for _ in 0..times { tab.press(key) }
  }

  expect are_penciled(tab) == [true, true]
  tab.press("ctrl+z")
  expect are_penciled(tab) == [true, false] and saved_in(tab) == first
  tab.press("ctrl+z")
  expect are_penciled(tab) == [false, false] and saved_in(tab).marks.is_empty()
}

test "Undo with the eraser down only puts back what that has rubbed out" {
  tab = player.begin()
  for down in [50, 80] { drag(tab, "Wall", [mm(50, down), mm(100, down)]) }
  both = saved_in(tab)
  hold(tab, "Erase", [mm(60, 50)])
  expect are_penciled(tab) == [false, true]
  tab.press("ctrl+z")
  tab.pointer_up()
  expect are_penciled(tab) == [true, true] and saved_in(tab) == both
}
