// A slow model of the Chart's gains and losses, from the ticket's words. It follows lines in steps
// of a twentieth of a millimeter, and colors in a fine grid. It shares only `warmth.reaches` with
// the judging.
import random { Rng }
import ./designer { Sheet }
import ./judging
import ./layout { Disc, Layout }
import ./paper { Point }
import ./pencil { Mark, Subject }
import ./play { Play }
import ./rolling { Shot }
import ./vector { Vector }
import ./warmth

// A square of the grid is a quarter of a millimeter, or ten units.
const columns = 1200
const rows = 800
const unreached = 255

fn distance_to_segment(place: Vector, from: Vector, to: Vector) -> F64 {
  ahead = (to - from).with_length(1.0)
  along = (place - from).dot(ahead)
  if along <= 0.0 or along >= (to - from).length() {
    return min((place - from).length(), (place - to).length())
  }

  (place - from).dot(ahead.turned()).abs()
}

// In millimeters. It's 0 or less on the ink.
pub fn distance_to_ink(plan: Layout, subject: Subject, place: Vector) -> F64 {
  discs: List<Disc> = if subject == :sand { plan.sand } else { plan.slopes.map(it => it.area) }
  gaps = if subject == :wall {
    plan.walls.map(it => {
      distance_to_segment(place, Vector.of(it.from), Vector.of(it.to)) - F64(it.radius)
    })
  } else {
    discs.map(it => (place - Vector.of(it.center)).length() - F64(it.radius))
  }

  var nearest = 1.0e9
  for gap in gaps { nearest = min(nearest, gap) }
  nearest / 40.0
}

data Guess { place: Vector, date: Size, is_right: Bool }

fn guesses(game: Play, subject: Subject) -> List<Guess> {
  var found = List<Guess>()
  for mark in game.marks.filter(it => it.subject == subject) {
    for points in mark.stretches() {
      for i, point in points {
        // As ever, a line is on browned paper where its points are.
        (seen, before) = (game.rolls[..mark.strokes_seen], points[max(i - 1, 0)])
        if warmth.reaches(seen, point) and warmth.reaches(seen, before) { continue }
        for step in 0..=30 {
          place = Vector.of(point).toward(Vector.of(before), F64(step) / 30.0)
          if warmth.reaches(seen, place.point()) { continue }
          is_right = distance_to_ink(game.course.plan, subject, place) <= 6.0
          found.push(Guess { place, date: mark.strokes_seen, is_right })
        }
      }
    }
  }

  found
}

fn middle_of(square: Int) -> Vector {
  Vector { x: F64(square % columns) * 10.0 + 5.0, y: F64(square / columns) * 10.0 + 5.0 }
}

// For each square, the date of the first guess that came within 8 mm.
fn colored_in(guessed: [Guess]) -> List<Int> {
  var dates = List.filled(columns * rows, unreached)
  for guess in guessed {
    center = guess.place.point()
    for y in max(center.y / 10 - 33, 0)..min(center.y / 10 + 34, rows) {
      for x in max(center.x / 10 - 33, 0)..min(center.x / 10 + 34, columns) {
        square = y * columns + x
        if dates[square] <= guess.date { continue }
        if (middle_of(square) - guess.place).length() <= 320.0 { dates[square] = guess.date }
      }
    }
  }

  dates
}

fn is_charted(game: Play, right: [Guess], place: Vector) -> Bool {
  dates = right.filter(it => (it.place - place).length() <= 320.0).map(it => it.date)
  Set.of(dates).keys().any(date => not warmth.reaches(game.rolls[..date], place.point()))
}

fn gain(game: Play, subject: Subject, right: [Guess]) -> F64 {
  var points = 0.0
  if subject == :wall {
    for wall in game.course.plan.walls {
      (from, to) = (Vector.of(wall.from), Vector.of(wall.to))
      near = right.filter(it => distance_to_segment(it.place, from, to) <= 320.0)
      worth = if from == to { 1.0 } else { (to - from).length() / 400.0 }
      parts = List.filled_by(500, i => from.toward(to, (F64(i) + 0.5) / 500.0))
      points += worth * F64(parts.count(it => is_charted(game, near, it))) / 500.0
    }

    return points
  }

  for square, date in colored_in(right) {
    place = middle_of(square)
    if date == unreached or distance_to_ink(game.course.plan, subject, place) > 0.0 { continue }
    if not warmth.reaches(game.rolls[..date], place.point()) { points += 1.0 / 3200.0 }
  }

  points
}

// A line that starts near some ink of its kind, or on the ball's track, and wanders off.
pub fn scribble(edit rng: Rng, game: Play, subject: Subject) -> Mark {
  plan = game.course.plan
  inked = match subject {
    :wall => plan.walls.map(it => it.from)
    :slope => plan.slopes.map(it => it.area.center)
    else => plan.sand.map(it => it.center)
  }

  starts: List<Point> = inked + [game.ball()]
  var mark = Mark {
    subject,
    points: [starts[rng.below(starts.size)]],
    strokes_seen: game.strokes(),
  }

  for _ in 0..2 {
    from = Vector.of(mark.end())
    mark.drag_to((from + Vector.at_angle(rng.float() * 6.3) * (rng.float() * 1500.0)).point())
  }

  mark
}

// Lines of every kind, drawn before and between three putts.
pub fn scribbled_game(edit rng: Rng) -> Play {
  var game = Play(designer.design(1 + rng.below(9999), Sheet.all[rng.below(6)]))
  for _ in 0..3 {
    game.putt(Shot { bearing: rng.below(3600), power: rng.between(40, 100) })
    for subject in [Subject.wall, :slope, :sand] {
      game.set_marks(game.marks + [scribble(edit rng, game, subject)])
    }
  }

  game
}

// Rounding moves a figure by up to a half, and the ticket allows a quarter more.
test "the gains and losses are those of a slow model, to within a quarter of a point" (seed: u16) {
  set_time_limit(180s)
  var rng = random.new(seed)
  game = scribbled_game(edit rng)
  found = judging.report(game)
  for (subject, finding) in [
    (Subject.wall, found.walls),
    (Subject.slope, found.slopes),
    (Subject.sand, found.sand),
  ] {
    guessed = guesses(game, subject)
    expect (finding is :measured(_, _)) != guessed.is_empty()
    :measured(gained, lost) = finding else continue
    spoiled = colored_in(guessed.filter(it => not it.is_right)).count(it => it != unreached)
    expect (F64(lost) - F64(spoiled) / 3200.0).abs() <= 0.75
    expect (F64(gained) - gain(game, subject, guessed.filter(it => it.is_right))).abs() <= 0.75
  }
}
