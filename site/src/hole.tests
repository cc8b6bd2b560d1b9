// When the hole counts as shown. In round 3618, two putts show its flag and only just miss it.
import test_tabs
import ./player { drag, findings, look_at, mm, opening, play, spot, tap }
import ./rules/rolling { Shot }
import ./rules/round { SavedRound, Score }
import ./rules/samples { drawn, saved_at }
import ./rules/vector { Vector }

with test_tabs

const approach = Shot { bearing: 2187, power: 66 }
const near_miss = Shot { bearing: 1950, power: 79 }
const last = Shot { bearing: 520, power: 100 }
const hole = spot(25.1, 26.8)

test "a perfect cross on a hole that's still hidden gains 10" {
  set_time_limit(120s)
  tab = player.resume(saved_at(3618, :note, [approach, near_miss]))
  expect look_at(tab, hole) == :blank
  drag(tab, "Hole", [Vector.of(hole)])
  play(tab, [last])
  expect findings(tab)[3..] == ["0 mm off, gained 10", "10"]
}

test "a putt that only just misses the hole doesn't set the cross" {
  set_time_limit(120s)
  tab = player.resume(saved_at(3618, :note, [approach]))
  drag(tab, "Hole", [mm(60, 80)])
  play(tab, [near_miss])
  expect look_at(tab, mm(60, 80).point()) == :penciled
  drag(tab, "Hole", [Vector.of(hole)])
  play(tab, [last])
  expect findings(tab)[3..] == ["0 mm off, gained 10", "10"]
}

test "a cross on a hole that has shown is no guess" {
  set_time_limit(120s)
  tab = player.resume(saved_at(1, :note, [opening, tap]))
  drag(tab, "Hole", [Vector.of(spot(122.7, 123.9))])
  play(tab, [tap])
  expect findings(tab)[3..] == ["already showing", "0"]
}

test "in a saved round the sheet that's showing is judged afresh, and earlier ones aren't" {
  set_time_limit(120s)
  marks = [drawn(:hole, hole, hole, strokes_seen: 2)]
  showing = SavedRound { ..saved_at(3618, :note, [approach, near_miss, last]), marks }
  expect findings(player.resume(showing))[3..] == ["0 mm off, gained 10", "10"]

  earlier = [Score { par: 6, strokes: 3, chart: 0 }]
  left_behind = SavedRound { ..saved_at(3618, :postcard, []), earlier }
  expect player.card(player.resume(left_behind, browser: "other"))[0] == "A Short Note 6 3 0 3"
}
