import test_tabs { css, wait }
import ./hand { Tool }
import ./player

with test_tabs

test "the whole sheet and its tools fit the screen" {
  (width, height) = each(
    (320, 568),
    (375, 667),
    (390, 760),
    (667, 375),
    (932, 430),
    (820, 1180),
    (900, 650),
    (1160, 650),
    (1366, 650),
  )
  tab = player.begin()
  tab.resize(width, height)
  wait(1s)
  (paper, tools) = (tab.bounding_box(css("#sheet")), tab.bounding_box(css(".tools")))
  expect not paper.overlaps(tools) and not tab.overflows_horizontally(css("html"))
  expect not tools.overlaps(tab.bounding_box(css("aside"))) and tools.x >= 0.0
  for tool in Tool.all { expect not tab.overflows_horizontally(tool.label) }
  for box in [paper, tools] { expect box.y + box.height <= F64(height) }
}

test "random clicks, keys and reloads break nothing" {
  set_time_limit(120s)
  player.begin().run_random_steps(60)
}
