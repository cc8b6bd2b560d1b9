import test_tabs { BrowserTab, css, wait }
import ./player { first_course, is_brass, look_at }
import ./rules/rolling { Shot }
import ./rules/samples { at, saved_at }

with test_tabs

// The tee is at (11100, 7100). This goes left, and comes back off a wall at about x = 8435.
const at_the_wall = Shot { bearing: 1800, power: 32 }

test "the course arrives blank, apart from the tee" {
  tab = player.begin()
  plan = first_course.plan
  hidden = plan.arrows + plan.slopes.map(it => it.area.center) + [plan.hole, at(8435, 7100)]
  for place in hidden { expect look_at(tab, place) == :blank }
  expect look_at(tab, plan.tee) != :blank
}

fn expect_just_the_sliver(tab: BrowserTab) {
  expect look_at(tab, at(10_300, 7250)) == :browned
  expect look_at(tab, at(8460, 7100)) == :inked
  expect look_at(tab, at(10_300, 6500)) == :blank
  expect look_at(tab, at(8420, 6300)) == :blank
  expect look_at(tab, first_course.plan.hole) == :blank
}

test "a putt browns its track, and shows only the part of a wall that it met" {
  tab = player.begin()
  player.putt(tab, at_the_wall)
  expect_just_the_sliver(tab)
}

test "the paper ahead of a rolling ball is still blank" {
  tab = player.begin()
  tab.set_frame_rate(30)
  player.pull_back(tab, at_the_wall)
  tab.pointer_up()
  wait(400ms)
  expect look_at(tab, at(10_750, 7250)) == :browned
  expect look_at(tab, at(8900, 7100)) == :blank and look_at(tab, at(8460, 7100)) == :blank
}

test "on a phone the sheet is turned on end, before or after a putt" {
  is_turned_first = each(true, false)
  tab = player.begin()
  if is_turned_first { tab.resize(390, 800, pixel_ratio: 2.0) }
  player.putt(tab, at_the_wall)
  tab.resize(390, 800, pixel_ratio: 2.0)
  wait(1s)
  box = tab.bounding_box(css("#sheet"))
  expect box.height > box.width and not tab.overflows_horizontally(css("html"))
  expect_just_the_sliver(tab)
}

test "the aim points where the ball will go, and the ball is drawn where it stops" {
  tab = player.begin()
  plan = first_course.plan
  end = rolling.roll(plan, plan.tee, at_the_wall).end()
  expect is_brass(tab, plan.tee) and not is_brass(tab, end)

  player.pull_back(tab, at_the_wall)
  expect player.count_green(tab, at(10_200, 7100), at(10_000, 7100)) > 0
  tab.pointer_up()
  player.wait_for_ball(tab)
  expect is_brass(tab, end) and not is_brass(tab, plan.tee)
}

// The paper once had folds a third of the way from each end. Flecks even out down a column.
test "the paper has no creases that could be taken for walls, blank or browned" {
  shots = if each(false, true) { [player.opening, player.tap, player.tap] } else { List<Shot>() }
  tab = player.resume(saved_at(1, :note, shots))
  for fold in [4000, 8000] {
    [left, right] = [fold - 20, fold + 20].map(x => {
      player.colors_at(tab, List.filled_by(20, i => at(x, 50 + 20 * i))).sum(it => Int(it.b))
    }) else panic("there are two sides")

    expect (left - right).abs() < 40
  }
}
