import test_tabs { css, wait }
import ./hand { Tool }
import ./player
import ./rules/caddie
import ./rules/designer
import ./rules/round { SavedRound, Score }
import ./rules/samples { saved_at }

with test_tabs

test "the whole sheet and its tools fit the screen" {
  (width, height) = each(
    (320, 568),
    (375, 667),
    (390, 760),
    (667, 375),
    (932, 430),
    (820, 1180),
    (900, 650),
    (1160, 650),
    (1366, 650),
  )
  tab = player.begin()
  tab.resize(width, height)
  wait(1s)
  (paper, tools) = (tab.bounding_box(css("#sheet")), tab.bounding_box(css(".tools")))
  expect not paper.overlaps(tools) and not tab.overflows_horizontally(css("html"))
  expect not tools.overlaps(tab.bounding_box(css("aside"))) and tools.x >= 0.0
  for tool in Tool.all { expect not tab.overflows_horizontally(tool.label) }
  for box in [paper, tools] { expect box.y + box.height <= F64(height) }
}

test "random clicks, keys and reloads break nothing" {
  set_time_limit(120s)
  player.begin().run_random_steps(60)
}

test "a full card and the round's headline fit, on a phone and beside the sheet" {
  set_time_limit(120s)
  (width, height) = each((375, 667), (900, 650))
  old_sheet = Score { par: 5, strokes: 12, pencil: 100 }
  earlier = [old_sheet][..] + List.filled(4, Score { par: 6, strokes: 25, chart: 120 })
  route = caddie.route(designer.design(1, :last_will))
  tab = player.resume(SavedRound { ..saved_at(1, :last_will, route), earlier })
  tab.resize(width, height)
  wait(1s)
  expect player.card(tab)[6] == "Total 35 115 480 103"
  expect player.advice(tab)
    == "The round is yours in 115 strokes, 80 over par. Your net is 103, 68 over par."
  for part in ["html", "aside", ".scorecard"] { expect not tab.overflows_horizontally(css(part)) }
  (card, side) = (tab.bounding_box(css(".scorecard table")), tab.bounding_box(css("aside")))
  expect card.x + card.width <= side.x + side.width
  expect not tab.bounding_box(css("#advice")).overlaps(tab.bounding_box(css("#sheet")))
}
