import test_tabs { css, wait }
import ./player

with test_tabs

test "the whole sheet and its tools fit the screen" {
  (width, height) = each((320, 568), (390, 760), (667, 375), (932, 430), (820, 1180), (1366, 650))
  tab = player.begin()
  tab.resize(width, height)
  wait(1s)
  (paper, tools) = (tab.bounding_box(css("#sheet")), tab.bounding_box(css(".tools")))
  expect not paper.overlaps(tools) and not tab.overflows_horizontally(css("html"))
  for box in [paper, tools] { expect box.y + box.height <= F64(height) }
}

test "random clicks, keys and reloads break nothing" {
  set_time_limit(120s)
  player.begin().run_random_steps(60)
}
