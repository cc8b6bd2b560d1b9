// How much the pencil guesses found. Tracing over what already showed isn't guessing, so it counts
// neither for nor against the player.
import ./layout { Disc, Layout, hole_radius }
import ./paper { Point, millimeter }
import ./pencil { Mark, Subject }
import ./play { Play }
import ./survey { Patch, Stretch }
import ./vector { Vector }
import ./warmth

const tolerance = 6 * millimeter
const wall_spots_a_point = 10 * survey.spots_a_millimeter
const ground_spots_a_point = 200 * survey.spots_a_square_millimeter
const bullseye_millimeters = 5
const percent_lost_a_millimeter = 2

// A piece of line whose ends are judged differently is judged at this many steps along it.
const steps_a_piece = 30

pub type Verdict = right | wrong | traced

pub type Finding =
  | not_guessed
  | only_traced
  | measured(gain: Int, loss: Int)
  | missed_by(millimeters: Int)

pub data Report { walls: Finding, slopes: Finding, sand: Finding, hole: Finding }

pub fn report(game: Play) -> Report {
  Report {
    walls: judge_lines(game, :wall),
    slopes: judge_lines(game, :slope),
    sand: judge_lines(game, :sand),
    hole: judge_hole(game),
  }
}

// The verdict on each point of a guess at a wall, a slope or sand.
pub fn verdicts(game: Play, mark: Mark) -> List<Verdict> {
  mark.points.map(it => verdict_at(game, mark, it))
}

fn verdict_at(game: Play, mark: Mark, place: Point) -> Verdict {
  if warmth.reaches(game.rolls[..mark.strokes_seen], place) { return :traced }
  if lies_near(game.course.plan, mark.subject, place) { :right } else { :wrong }
}

fn lies_near(plan: Layout, subject: Subject, place: Point) -> Bool {
  if subject == :wall { return plan.walls.any(it => not it.clears(place, tolerance)) }
  ground(plan, subject).any(it => place.is_within(it.radius + tolerance, it.center))
}

fn ground(plan: Layout, subject: Subject) -> List<Disc> {
  if subject == :slope { plan.slopes.map(it => it.area) } else { plan.sand }
}

// All the stretches of one kind of line that have this verdict.
fn stretches(game: Play, subject: Subject, wanted: Verdict) -> List<Stretch> {
  game.marks.filter(it => it.subject == subject).flat_map(mark => {
    List.filled_by(mark.points.size, i => i).filter_map(i => stretch_at(game, mark, i, wanted))
  })
}

// As much of one piece as has this verdict. One of its ends must have it, so nothing counts that
// the finished sheet doesn't show in green or red.
fn stretch_at(game: Play, mark: Mark, index: Size, wanted: Verdict) -> Stretch? {
  (from, to) = mark.piece(index)
  (starts, ends) = (verdict_at(game, mark, from) == wanted, verdict_at(game, mark, to) == wanted)
  if not starts and not ends { return none }
  whole = Stretch { from, to, strokes_seen: mark.strokes_seen }
  if starts and ends { return whole }
  Stretch { ..whole, only_at: steps(from, to).filter(it => verdict_at(game, mark, it) == wanted) }
}

fn steps(from: Point, to: Point) -> List<Point> {
  List.filled_by(steps_a_piece + 1, i => {
    Vector.of(from).toward(Vector.of(to), F64(i) / F64(steps_a_piece)).point()
  })
}

// The spots of one kind of ink that were still blank when a right guess reached them.
pub fn charted(game: Play, subject: Subject) -> List<Vector> {
  right = stretches(game, subject, :right)
  ink(game.course.plan, subject).flat_map(patch => {
    near = right.filter(it => it.is_near(patch))
    patch.spots.filter(spot => {
      strokes_seen = survey.first_reached(near, spot) else return false
      not warmth.reaches(game.rolls[..strokes_seen], spot.point())
    })
  })
}

fn ink(plan: Layout, subject: Subject) -> List<Patch> {
  if subject == :wall { return plan.walls.flat_map(survey.along) }
  survey.over(ground(plan, subject))
}

fn judge_lines(game: Play, subject: Subject) -> Finding {
  lines = game.marks.filter(it => it.subject == subject)
  if lines.is_empty() { return :not_guessed }
  if lines.all(mark => verdicts(game, mark).all(it => it == :traced)) { return :only_traced }
  :measured(gain(game, subject), loss(game, subject))
}

fn gain(game: Play, subject: Subject) -> Int {
  spots_a_point = if subject == :wall { wall_spots_a_point } else { ground_spots_a_point }
  nearest_point(charted(game, subject).size, spots_a_point)
}

fn loss(game: Play, subject: Subject) -> Int {
  spoiled = survey.count_reached(survey.whole_sheet(), stretches(game, subject, :wrong))
  nearest_point(spoiled, ground_spots_a_point)
}

fn nearest_point(spots: Int, spots_a_point: Int) -> Int {
  (spots + spots_a_point / 2) / spots_a_point
}

pub fn judge_hole(game: Play) -> Finding {
  hole = game.course.plan.hole
  guess = pencil.cross(game.marks) else return :not_guessed
  seen = game.rolls[..guess.strokes_seen]
  if warmth.reaches(seen, guess.start()) or warmth.reaches(seen, hole, margin: hole_radius) {
    return :only_traced
  }

  distance = Vector.between(guess.start(), hole).length()
  :missed_by((distance / F64(millimeter)).round().to_int_clamped())
}

// What it adds to the Chart, which may be less than nothing.
pub fn Finding.points(self) -> Int {
  match self {
    :not_guessed | :only_traced => 0
    :measured(gained, lost) => gained - lost
    :missed_by(millimeters) =>
      (100 - (millimeters - bullseye_millimeters) * percent_lost_a_millimeter).clamp(0, 100) / 10
  }
}

pub fn Report.chart(self) -> Size {
  max(@walls.points() + @slopes.points() + @sand.points() + @hole.points(), 0)
}

pub fn Report.has_guess(self) -> Bool {
  [@walls, @slopes, @sand, @hole].any(it => it is :measured(_, _) | :missed_by(_))
}
