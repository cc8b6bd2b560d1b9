// How much the pencil guesses found. Tracing over what already showed isn't guessing, so it counts
// neither for nor against the player.
import ./layout { Disc, Layout, hole_radius }
import ./paper { Point, millimeter }
import ./pencil { Mark, Subject }
import ./play { Play }
import ./survey { Patch, Stretch }
import ./vector { Vector }
import ./wall { Wall }
import ./warmth

const tolerance = 6 * millimeter
const wall_spots_a_point = 10 * survey.spots_a_millimeter
const ground_spots_a_point = 200 * survey.spots_a_square_millimeter
const bullseye_millimeters = 5
const percent_lost_a_millimeter = 2

// The piece of line between two points is judged in this many steps.
const steps_a_piece = 30

pub type Verdict = right | wrong

pub type Finding =
  | not_guessed
  | only_traced
  | measured(gain: Int, loss: Int)
  | missed_by(millimeters: Int)

pub data Report { walls: Finding, slopes: Finding, sand: Finding, hole: Finding }

pub fn report(game: Play) -> Report {
  Report {
    walls: judge_lines(game, :wall),
    slopes: judge_lines(game, :slope),
    sand: judge_lines(game, :sand),
    hole: judge_hole(game),
  }
}

pub fn is_traced(game: Play, mark: Mark, place: Point) -> Bool {
  warmth.reaches(game.rolls[..mark.strokes_seen], place)
}

// The stretches of a guess at a wall, a slope or sand that have this verdict.
pub fn stretches(game: Play, mark: Mark, verdict: Verdict) -> List<Stretch> {
  inked = shapes(game.course.plan, mark.subject)
  indexes = List.filled_by(mark.points.size, i => i)
  indexes.filter_map(i => stretch_of(game, mark, i, inked, verdict))
}

fn all_stretches(game: Play, subject: Subject, verdict: Verdict) -> List<Stretch> {
  game.marks.filter(it => it.subject == subject).flat_map(it => stretches(game, it, verdict))
}

// The heat sets a line by its points. So a piece is a guess only if one of its ends was on blank
// paper, or it could never be set.
fn stretch_of(game: Play, mark: Mark, index: Size, inked: [Wall], verdict: Verdict) -> Stretch? {
  (from, to) = mark.piece(index)
  (starts_traced, ends_traced) = (is_traced(game, mark, from), is_traced(game, mark, to))
  if starts_traced and ends_traced { return none }
  places = steps_judged(inked, from, to, verdict).filter(it => {
    not ((starts_traced or ends_traced) and is_traced(game, mark, it))
  })

  if places.is_empty() { return none }
  only_at = if places.size > steps_a_piece { none } else { some(places) }
  Stretch { from, to, strokes_seen: mark.strokes_seen, only_at }
}

// The steps along a piece that would have this verdict on blank paper.
fn steps_judged(inked: [Wall], from: Point, to: Point, verdict: Verdict) -> List<Point> {
  // Most ink is too far off to be worth trying at every step.
  furthest = tolerance + Vector.between(from, to).length().to_int_clamped() + 2
  near = inked.filter(it => furthest > paper.width or not it.clears(from, furthest))
  steps(from, to)
    .filter(place => near.any(it => not it.clears(place, tolerance)) == (verdict == :right))
}

// A disc has the shape of a post.
fn shapes(plan: Layout, subject: Subject) -> List<Wall> {
  if subject == :wall { return plan.walls }
  ground(plan, subject).map(it => Wall { from: it.center, to: it.center, radius: it.radius })
}

fn ground(plan: Layout, subject: Subject) -> List<Disc> {
  if subject == :slope { plan.slopes.map(it => it.area) } else { plan.sand }
}

fn steps(from: Point, to: Point) -> List<Point> {
  List.filled_by(steps_a_piece + 1, i => {
    Vector.of(from).toward(Vector.of(to), F64(i) / F64(steps_a_piece)).point()
  })
}

// The spots of one kind of ink that were still blank when a right guess reached them.
pub fn charted(game: Play, subject: Subject) -> List<Vector> {
  right = all_stretches(game, subject, :right)
  ink(game.course.plan, subject).flat_map(patch => {
    near = right.filter(it => it.is_near(patch))
    patch.spots.filter(spot => {
      strokes_seen = survey.first_reached(near, spot) else return false
      not warmth.reaches(game.rolls[..strokes_seen], spot.point())
    })
  })
}

fn ink(plan: Layout, subject: Subject) -> List<Patch> {
  if subject == :wall { return plan.walls.flat_map(survey.along) }
  survey.over(ground(plan, subject))
}

fn judge_lines(game: Play, subject: Subject) -> Finding {
  lines = game.marks.filter(it => it.subject == subject)
  if lines.is_empty() { return :not_guessed }
  if lines.all(mark => mark.points.all(it => is_traced(game, mark, it))) { return :only_traced }
  :measured(gain(game, subject), loss(game, subject))
}

fn gain(game: Play, subject: Subject) -> Int {
  spots_a_point = if subject == :wall { wall_spots_a_point } else { ground_spots_a_point }
  nearest_point(charted(game, subject).size, spots_a_point)
}

fn loss(game: Play, subject: Subject) -> Int {
  spoiled = survey.count_reached(survey.whole_sheet(), all_stretches(game, subject, :wrong))
  nearest_point(spoiled, ground_spots_a_point)
}

fn nearest_point(spots: Int, spots_a_point: Int) -> Int {
  (spots + spots_a_point / 2) / spots_a_point
}

pub fn judge_hole(game: Play) -> Finding {
  hole = game.course.plan.hole
  guess = pencil.cross(game.marks) else return :not_guessed
  seen = game.rolls[..guess.strokes_seen]
  if warmth.reaches(seen, guess.start()) or warmth.reaches(seen, hole, margin: hole_radius) {
    return :only_traced
  }

  distance = Vector.between(guess.start(), hole).length()
  :missed_by((distance / F64(millimeter)).round().to_int_clamped())
}

// What it adds to the Chart, which may be less than nothing.
pub fn Finding.points(self) -> Int {
  match self {
    :not_guessed | :only_traced => 0
    :measured(gained, lost) => gained - lost
    :missed_by(millimeters) =>
      (100 - (millimeters - bullseye_millimeters) * percent_lost_a_millimeter).clamp(0, 100) / 10
  }
}

pub fn Report.chart(self) -> Size {
  max(@walls.points() + @slopes.points() + @sand.points() + @hole.points(), 0)
}

pub fn Report.has_guess(self) -> Bool {
  [@walls, @slopes, @sand, @hole].any(it => it is :measured(_, _) | :missed_by(_))
}
