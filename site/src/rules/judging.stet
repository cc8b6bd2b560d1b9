// How much the pencil guesses found. Tracing over what already showed isn't guessing, so it counts
// neither for nor against the player.
import ./layout { Disc, Layout }
import ./paper { Point, millimeter }
import ./pencil { Mark, Subject }
import ./play { Play }
import ./rolling { Roll }
import ./survey { Patch, Stretch }
import ./vector { Vector }
import ./wall { Wall }
import ./warmth

const tolerance = 6 * millimeter
const wall_spots_a_point = 10 * survey.spots_a_millimeter
const ground_spots_a_point = 200 * survey.spots_a_square_millimeter
const bullseye_millimeters = 5
const percent_lost_a_millimeter = 2

// The piece of line between two points is judged in this many steps.
const steps_a_piece = 30

pub type Verdict = right | wrong

pub type Finding =
  | not_guessed
  | only_traced
  | measured(gain: Int, loss: Int)
  | missed_by(millimeters: Int)

pub data Report { walls: Finding, slopes: Finding, sand: Finding, hole: Finding }

pub fn report(game: Play) -> Report {
  Report {
    walls: judge_lines(game, :wall),
    slopes: judge_lines(game, :slope),
    sand: judge_lines(game, :sand),
    hole: judge_hole(game),
  }
}

pub fn is_traced(game: Play, mark: Mark, place: Point) -> Bool {
  warmth.reaches(game.rolls[..mark.strokes_seen], place)
}

// The stretches of a guess at a wall, a slope or sand that have this verdict.
pub fn stretches(game: Play, mark: Mark, verdict: Verdict) -> List<Stretch> {
  spec inked = shapes(game.course.plan, mark.subject)
  claim every found in result { found.strokes_seen == mark.strokes_seen }
  claim every found in result {
    any i in 0..mark.points.size { stretch_of(game, mark, i, inked, verdict) == found }
  }

  claim every i in 0..mark.points.size {
    if stretch_of(game, mark, i, inked, verdict) is some(found) { result.has(found) }
  }

  ink_shapes = shapes(game.course.plan, mark.subject)
  var all = List<Stretch>()
  for i in 0..mark.points.size {
    if stretch_of(game, mark, i, ink_shapes, verdict) is some(found) { all.push(found) }
  }

  all
}

pub fn all_stretches(game: Play, subject: Subject, verdict: Verdict) -> List<Stretch> {
  claim every found in result {
    any mark in game.marks {
      mark.subject == subject and stretches(game, mark, verdict).has(found)
    }
  }

  claim every mark in game.marks {
    if mark.subject == subject {
      stretches(game, mark, verdict) returns _
        and every found in stretches(game, mark, verdict) { result.has(found) }
    }
  }

  game.marks.filter(it => it.subject == subject).flat_map(it => stretches(game, it, verdict))
}

// The heat sets a line by its points. So a piece is a guess only if one of its ends was on blank
// paper, or it could never be set.
pub fn stretch_of(
  game: Play,
  mark: Mark,
  index: Size,
  inked: [Wall],
  verdict: Verdict,
) -> Stretch? {
  require index < mark.points.size, mark.strokes_seen <= game.strokes()
  claim never panics

  (from, to) = mark.piece(index)
  (starts_traced, ends_traced) = (is_traced(game, mark, from), is_traced(game, mark, to))
  if starts_traced and ends_traced { return none }
  whole = Stretch { from, to, strokes_seen: mark.strokes_seen }
  judged = steps_judged(inked, from, to, verdict)
  is_blank = not starts_traced and not ends_traced
  if is_blank and judged.size > steps_a_piece { return whole }
  places = judged.filter(it => is_blank or not is_traced(game, mark, it))
  if places.is_empty() { none } else { Stretch { ..whole, only_at: places } }
}

// The steps along a piece that would have this verdict on blank paper.
pub fn steps_judged(inked: [Wall], from: Point, to: Point, verdict: Verdict) -> List<Point> {
  // Most ink is too far off to be worth trying at every step.
  furthest = tolerance + Vector.between(from, to).length().to_int_clamped(0, paper.width) + 2
  near = inked.filter(it => furthest > paper.width or not it.clears(from, furthest))
  steps(from, to)
    .filter(place => near.any(it => not it.clears(place, tolerance)) == (verdict == :right))
}

// A disc has the shape of a post.
pub fn shapes(plan: Layout, subject: Subject) -> List<Wall> {
  if subject == :wall { return plan.walls }
  ground(plan, subject).map(it => Wall { from: it.center, to: it.center, radius: it.radius })
}

fn ground(plan: Layout, subject: Subject) -> List<Disc> {
  if subject == :slope { plan.slopes.map(it => it.area) } else { plan.sand }
}

fn steps(from: Point, to: Point) -> List<Point> {
  List.filled_by(steps_a_piece + 1, i => {
    Vector.of(from).toward(Vector.of(to), F64(i) / F64(steps_a_piece)).point()
  })
}

// The spots of one kind of ink that were still blank when a right guess reached them.
pub fn charted(game: Play, subject: Subject) -> List<Vector> {
  charted_by(ink(game.course.plan, subject), game.rolls, all_stretches(game, subject, :right))
}

fn charted_by(inked: [Patch], rolls: [Roll], right: [Stretch]) -> List<Vector> {
  claim result.size == spots_charted(inked, rolls, right)

  inked.flat_map(it => charted_in(it, rolls, right))
}

fn charted_in(patch: Patch, rolls: [Roll], right: [Stretch]) -> List<Vector> {
  claim result.size == patch.spots.count(it => charts(right, rolls, patch, it))

  near = patch.near(right)
  patch.spots.filter(it => is_charted(it, rolls, near))
}

// Paper stays browned, so only the earliest guess needs trying.
fn is_charted(spot: Vector, rolls: [Roll], right: [Stretch]) -> Bool {
  claim result == any stretch in right { finds(stretch, rolls, spot) }

  strokes_seen = survey.first_reached(right, spot) else return false
  is_browned = warmth.reaches(rolls[..strokes_seen], spot.point())
  prove every stretch in right { not is_browned or not finds(stretch, rolls, spot) } by {
    if is_browned and strokes_seen <= stretch.strokes_seen <= rolls.size {
      warmth.stays_browned(rolls, strokes_seen, stretch.strokes_seen, spot.point())
    }
  }

  not is_browned
}

pub spec fn spots_charted(inked: [Patch], rolls: [Roll], right: [Stretch]) -> Int {
  inked.sum(patch => patch.spots.count(it => charts(right, rolls, patch, it)))
}

pub spec fn charts(right: [Stretch], rolls: [Roll], patch: Patch, spot: Vector) -> Bool {
  any stretch in right { stretch.is_near(patch) and finds(stretch, rolls, spot) }
}

// Whether a stretch reaches a spot that was blank when it was drawn.
pub spec fn finds(stretch: Stretch, rolls: [Roll], spot: Vector) -> Bool {
  stretch.reaches(spot)
    and stretch.strokes_seen <= rolls.size
    and not warmth.reaches(rolls[..stretch.strokes_seen], spot.point())
}

pub fn ink(plan: Layout, subject: Subject) -> List<Patch> {
  if subject == :wall { return plan.walls.flat_map(survey.along) }
  survey.over(ground(plan, subject))
}

pub fn judge_lines(game: Play, subject: Subject) -> Finding {
  (right, wrong) = (all_stretches(game, subject, :right), all_stretches(game, subject, :wrong))
  if right.is_empty() and wrong.is_empty() {
    return if game.marks.any(it => it.subject == subject) { :only_traced } else { :not_guessed }
  }

  found = charted_by(ink(game.course.plan, subject), game.rolls, right).size
  spoiled = survey.count_reached(survey.whole_sheet(), wrong)
  spots_a_point = if subject == :wall { wall_spots_a_point } else { ground_spots_a_point }
  :measured(nearest_point(found, spots_a_point), nearest_point(spoiled, ground_spots_a_point))
}

fn nearest_point(spots: Int, spots_a_point: Int) -> Int {
  (spots + spots_a_point / 2) / spots_a_point
}

pub fn judge_hole(game: Play) -> Finding {
  // A cross on blank paper is measured, if the hole was still hidden when it was placed.
  claim if pencil.cross(game.marks) is some(cross) {
    result is :missed_by(_)
      or is_traced(game, cross, cross.start())
      or warmth.is_any_of_hole_browned(game.rolls[..cross.strokes_seen], game.course.plan.hole)
  }

  hole = game.course.plan.hole
  guess = pencil.cross(game.marks) else return :not_guessed
  seen = game.rolls[..guess.strokes_seen]
  if warmth.reaches(seen, guess.start()) or warmth.has_hole_shown(seen, hole) {
    return :only_traced
  }

  distance = Vector.between(guess.start(), hole).length()
  :missed_by((distance / F64(millimeter)).round().to_int_clamped())
}

// What it adds to the Chart, which may be less than nothing.
pub fn Finding.points(self) -> Int {
  match self {
    :not_guessed | :only_traced => 0
    :measured(gained, lost) => gained - lost
    :missed_by(millimeters) =>
      (100 - (millimeters - bullseye_millimeters) * percent_lost_a_millimeter).clamp(0, 100) / 10
  }
}

pub fn Report.chart(self) -> Size {
  max(@walls.points() + @slopes.points() + @sand.points() + @hole.points(), 0)
}

pub fn Report.has_guess(self) -> Bool {
  [@walls, @slopes, @sand, @hole].any(it => it is :measured(_, _) | :missed_by(_))
}
