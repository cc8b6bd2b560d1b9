import ./course { Course }
import ./layout { Disc, Slope }
import ./rolling { Shot }
import ./samples { at, drawn, lawn, wall_between }

// One putt has gone from (1000, 4000) to about (5700, 4000), passing just by the hole.
fn judged(marks: [Mark]) -> Report {
  plan = Layout {
    ..lawn([wall_between(at(8000, 0), at(8000, 3000))]),
    hole: at(4000, 4400),
    slopes: [Slope { area: Disc { center: at(9000, 6000), radius: 1000 }, relief: :hill }],
  }

  course = Course.of(plan) else panic("it was rejected")
  report(Play.replay(course, marks, [Shot { bearing: 0, power: 40 }]))
}

test "with no guesses there's no score, and a ruled line isn't a guess" {
  found = judged([drawn(:ruled_line, at(8000, 0), at(8000, 3000))])
  expect found == Report { walls: :not_guessed, slopes: :not_guessed, hole: :not_guessed }
  expect found.score() is none
}

test "a wall is right within 6 mm of its face" {
  expect judged([drawn(:wall, at(8299, 0), at(8299, 3000))]).walls == :share_right(100)
  expect judged([drawn(:wall, at(8301, 0), at(8301, 3000))]).walls == :share_right(0)
}

test "lines count by their length, and each kind against its own ink" {
  on_wall = drawn(:wall, at(8000, 0), at(8000, 540))
  on_slope = drawn(:wall, at(8100, 6000), at(9840, 6000))
  half_off_slope = drawn(:slope, at(9430, 6000), at(10_570, 6000))
  found = judged([on_wall, on_slope, half_off_slope])
  expect found.walls == :share_right(25) and found.slopes == :share_right(50)
  expect found.score() == 37
}

test "a line on browned paper counts only if it was drawn first" {
  before = drawn(:wall, at(2000, 4000), at(3000, 4000))
  after = Mark { ..before, strokes_seen: 1 }
  expect judged([before]).walls == :share_right(0)
  expect judged([after]).walls == :only_traced
  expect judged([after, drawn(:wall, at(8000, 0), at(8000, 540))]).walls == :share_right(100)
}

test "a guess at the hole is measured, unless some of the hole was showing" {
  guess = drawn(:hole, at(4600, 5200), at(4600, 5200))
  expect judged([guess]).hole == :missed_by(25) and judged([guess]).score() == 60
  expect judged([Mark { ..guess, strokes_seen: 1 }]).hole == :only_traced
}

expect [0, 5, 6, 55, 300].map(it => Finding.missed_by(it).score() else -1) == [100, 100, 98, 0, 0]

type OnTrack = Int where 1000 <= it <= 5500
type BesideTrack = Int where 3800 <= it <= 4200

test "no kind of mark on browned paper moves the score, up or down" (
  subject: Subject,
  ends: [(OnTrack, BesideTrack); 2],
  has_other_guess: Bool,
) {
  var game =
    Play(Course.of(lawn([wall_between(at(8000, 0), at(8000, 3000))])) else panic("it was rejected"))
  game.putt(Shot { bearing: 0, power: 40 })
  if has_other_guess {
    game.set_marks([drawn(:wall, at(8000, 2000), at(8000, 4000))])
  }

  before = report(game).score()
  traced = drawn(subject, at(ends[0].0, ends[0].1), at(ends[1].0, ends[1].1), strokes_seen: 1)
  game.set_marks(game.marks + [traced])
  expect game.marks.has(traced) and report(game).score() == before
}
