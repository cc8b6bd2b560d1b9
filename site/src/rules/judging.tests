import ./course { Course }
import ./layout { Disc, Slope }
import ./wall { Wall }
import ./rolling { Shot }
import ./samples { at, drawn, lawn, wall_between }

// One putt has gone from (1000, 4000) to about (5700, 4000), passing just by the hole.
fn played(marks: [Mark]) -> Play {
  post = Wall { from: at(10_000, 2000), to: at(10_000, 2000), radius: 200 }
  plan = Layout {
    ..lawn([wall_between(at(8000, 0), at(8000, 3000)), post]),
    hole: at(4000, 4400),
    slopes: [Slope { area: Disc { center: at(9000, 6000), radius: 1000 }, relief: :hill }],
    sand: [Disc { center: at(3000, 7000), radius: 400 }],
  }

  course = Course.of(plan) else panic("it was rejected")
  Play.replay(course, marks, [Shot { bearing: 0, power: 40 }])
}

fn judged(marks: [Mark]) -> Report { report(played(marks)) }

test "with no guesses the Chart is 0, and a ruled line isn't a guess" {
  found = judged([drawn(:ruled_line, at(8000, 0), at(8000, 3000))])
  expect [found.walls, found.slopes, found.sand, found.hole].all(it => it == :not_guessed)
  expect found.chart() == 0 and not found.has_guess()
}

// The wrong line spoils 72 by 16 mm, and half a disc at one end, which is 6.3 points.
test "a wall is right within 6 mm of its face" {
  expect judged([drawn(:wall, at(8299, 0), at(8299, 2880))]).walls == :measured(7, 0)
  expect judged([drawn(:wall, at(8301, 0), at(8301, 2880))]).walls == :measured(0, 6)
}

test "slopes and sand are right within 6 mm of their own rims" {
  (subject, edge) = each((Subject.slope, at(9000, 4760)), (Subject.sand, at(3000, 6360)))
  (inward, lost) = each((1, 0), (-1, 1))
  place = at(edge.x, edge.y + inward)
  found = judged([drawn(subject, place, place)])
  expect (if subject == :slope { found.slopes } else { found.sand }) == :measured(0, lost)
}

// The line starts 5.5 mm from the hill, and its next point is on browned paper.
test "a wrong stretch counts though it's shorter than the step between two points" {
  shots = [Shot { bearing: 0, power: 40 }]
  track = Play.replay(Course.of(lawn()) else panic("it was rejected"), [], shots).rolls
  rim = 4000 + List.filled_by(1000, i => i).count(it => warmth.reaches(track, at(3000, 4000 + it)))
  hill = Slope { area: Disc { center: at(3000, rim + 1060), radius: 800 }, relief: :hill }
  course = Course.of(Layout { ..lawn(), slopes: [hill] }) else panic("it was rejected")
  line = drawn(:slope, at(3000, rim + 40), at(3000, rim - 20), strokes_seen: 1)
  expect report(Play.replay(course, [line], shots)).slopes == :measured(0, 1)
}

// The line on the wall reaches 13.5 mm and 8 more. The one on the hill spoils 43.5 by 16 mm and two
// half discs. The Slope line is right for 13.3 mm, and wrong for 15.2.
test "each kind is judged against its own ink, and the losses come off the gains" {
  on_wall = drawn(:wall, at(8000, 0), at(8000, 540))
  on_slope = drawn(:wall, at(8100, 6000), at(9840, 6000))
  half_off_slope = drawn(:slope, at(9710, 6000), at(10_850, 6000))
  on_sand = drawn(:sand, at(2700, 7000), at(3300, 7000))
  found = judged([on_wall, on_slope, half_off_slope, on_sand])
  expect (found.walls, found.slopes) == (Finding.measured(2, 4), Finding.measured(1, 2))
  expect found.sand == :measured(1, 0) and found.chart() == 0
  expect judged([on_wall, half_off_slope, on_sand]).chart() == 2
}

test "a post is worth 10 mm of wall, if a guess comes within 8 mm of its center" {
  expect judged([drawn(:wall, at(10_319, 1970), at(10_319, 2030))]).walls == :measured(1, 0)
  expect judged([drawn(:wall, at(10_321, 1970), at(10_321, 2030))]).walls == :measured(0, 0)
}

test "a line on browned paper counts only if it was drawn first" {
  before = drawn(:wall, at(2000, 4000), at(3000, 4000))
  after = Mark { ..before, strokes_seen: 1 }
  expect judged([before]).walls == :measured(0, 3)
  expect judged([after]).walls == :only_traced
  expect judged([after, drawn(:wall, at(8000, 0), at(8000, 540))]).walls == :measured(2, 0)
}

test "a gap in a line charts nothing and spoils nothing" {
  ends = drawn(:wall, at(8000, 0), at(8000, 6000)).part(it => it.y == 0 or it.y == 6000)
  expect judged([ends else panic("it has ends")]).walls == :measured(1, 1)
}

test "a guess at the hole is measured, unless some of the hole was showing" {
  guess = drawn(:hole, at(4600, 5200), at(4600, 5200))
  expect judged([guess]).hole == :missed_by(25) and judged([guess]).chart() == 6
  expect judged([Mark { ..guess, strokes_seen: 1 }]).hole == :only_traced
}

expect [0, 5, 6, 40, 50, 51, 300].map(it => Finding.missed_by(it).points())
  == [10, 10, 9, 3, 1, 0, 0]

type OnTrack = Int where 1000 <= it <= 5500
type BesideTrack = Int where 3800 <= it <= 4200

test "no kind of mark on browned paper moves the Chart, up or down" (
  subject: Subject,
  ends: [(OnTrack, BesideTrack); 2],
  has_other_guess: Bool,
) {
  var game =
    Play(Course.of(lawn([wall_between(at(8000, 0), at(8000, 3000))])) else panic("it was rejected"))
  game.putt(Shot { bearing: 0, power: 40 })
  if has_other_guess { game.set_marks([drawn(:wall, at(8000, 0), at(8000, 4000))]) }

  before = report(game).chart()
  traced = drawn(subject, at(ends[0].0, ends[0].1), at(ends[1].0, ends[1].1), strokes_seen: 1)
  game.set_marks(game.marks + [traced])
  expect game.marks.has(traced) and report(game).chart() == before
}
