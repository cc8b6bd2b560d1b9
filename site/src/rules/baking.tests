import json
import random
import ./course { Course }
import ./layout { Layout }
import ./pencil { Subject }
import ./play { Play }
import ./rolling { Shot }
import ./samples { at, drawn, lawn }

// From (1000, 4000), the first goes to about x = 2200. The second then passes just by the hole.
const short = Shot { bearing: 0, power: 20 }
const long = Shot { bearing: 0, power: 35 }

const fairway = Course.of(Layout { ..lawn(), hole: at(4000, 4400) }) else panic("it was rejected")

fn cross_at(place: Point, strokes_seen: Size) -> Mark { drawn(:hole, place, place, strokes_seen) }

test "a ruled line, and a line or a cross that was drawn on browned paper, are never baked in" {
  marks = [
    drawn(:ruled_line, at(1500, 4000), at(5000, 4000)),
    drawn(:wall, at(1200, 4000), at(1800, 4000), strokes_seen: 1),
    cross_at(at(1500, 4000), 1),
  ]
  expect Play.replay(fairway, marks, [short, long]).baked().is_empty()
}

test "a cross is baked in by the putt that first shows the hole, if it was there before" {
  (early, late) = (cross_at(at(9000, 500), 0), cross_at(at(9000, 500), 2))
  expect Play.replay(fairway, [early], [short]).baked().is_empty()
  expect Play.replay(fairway, [early], [short, long]).baked() == [early]
  expect Play.replay(fairway, [late], [short, long, short]).baked().is_empty()
}

test "marks that would drop, double, redate, add or outrank a baked guess are refused" {
  (line, cross) = (drawn(:slope, at(1200, 4000), at(1800, 4000)), cross_at(at(9000, 500), 0))
  var game = Play.replay(fairway, [line, cross], [short, long])
  game.set_marks(
    each(
      List<Mark>(),
      [line],
      [cross],
      [line, line, cross],
      [Mark { ..line, strokes_seen: 2 }, cross],
      [Mark { ..line, subject: :wall }, cross],
      [line, cross, drawn(:wall, at(3000, 4000), at(3500, 4000))],
      [line, cross, cross_at(at(4000, 4400), 2)],
    )
  )
  expect game.marks == [line, cross]
}

// The model follows each point of each mark from putt to putt, in the ticket's words.
type State = on_blank | on_browned | set
data Dot { line: Int, subject: Subject, place: Point, state: State }

fn answer_shows(game: Play, subject: Subject, place: Point) -> Bool {
  if subject != :hole { return reaches(game.rolls, place) }
  has_hole_shown(game.rolls, game.course.plan.hole)
}

fn places_of(marks: [Mark]) -> List<(Subject, Point)> {
  marks.flat_map(mark => mark.points.map(it => (mark.subject, it)))
}

test "drawing, erasing, putting and reloading leave the marks that a plain model does" (seed: u16) {
  var rng = random.new(seed), game = Play(fairway), dots = List<Dot>()
  for line in 0..40 {
    (from, to) =
      (at(rng.between(500, 6000), 3000), at(rng.between(500, 6000), rng.between(3500, 5000)))
    if rng.chance(0.2) {
      game.putt(Shot { bearing: rng.below(2) * 1800, power: rng.between(10, 30) })
      for edit dot in dots {
        is_guess = dot.state == :on_blank and dot.subject != :ruled_line
        if is_guess and answer_shows(game, dot.subject, dot.place) { dot.state = :set }
      }
    } else if rng.chance(0.4) and not dots.is_empty() {
      rubbed = dots[rng.below(dots.size)].place
      untouched = game.marks.map(it => pencil.erased([it], rubbed, rubbed, _ => none).size == 1)
      lines = Set.of(dots.map(it => it.line)).keys()
      dots.retain(it => it.state == :set or untouched[lines.find(it.line) else panic("it's there")])
      left = pencil.erased(game.marks, rubbed, rubbed, it => game.baked_part(it))
      game.set_marks(left)
    } else {
      subject = Subject.all[rng.below(Subject.all.size)]
      mark = drawn(subject, from, to, game.strokes())
      game.set_marks(pencil.with_mark(game.marks, mark))
      if subject != :hole or not dots.any(it => it.subject == :hole and it.state == :set) {
        if subject == :hole { dots.retain(it => it.subject != :hole) }
        for place in mark.points {
          is_seen = reaches(game.rolls, place) or answer_shows(game, subject, place)
          dots.push(Dot {
            line,
            subject,
            place,
            state: if is_seen { :on_browned } else { :on_blank },
          })
        }
      }
    }

    marks = json.decode<List<Mark>>(json.encode(game.marks))
    game = Play.replay(fairway, marks, game.rolls.map(it => it.shot))
    expect places_of(game.marks) == dots.map(it => (it.subject, it.place))
    expect places_of(game.baked())
      == dots.filter(it => it.state == :set).map(it => (it.subject, it.place))
  }
}
