// How close the pencil guesses were. Tracing over what already showed isn't guessing, so it counts
// neither for nor against the player.
import ./layout { Layout, hole_radius }
import ./paper { Point, millimeter }
import ./pencil { Mark, Subject }
import ./play { Play }
import ./vector { Vector }
import ./warmth

const wall_tolerance = 6 * millimeter
const bullseye_millimeters = 5
const points_lost_a_millimeter = 2

pub type Verdict = right | wrong | traced
pub type Percent = Int where 0 <= it <= 100

pub type Finding = not_guessed | only_traced | share_right(Percent) | missed_by(millimeters: Int)
pub data Report { walls: Finding, slopes: Finding, hole: Finding }

pub fn report(game: Play) -> Report {
  Report {
    walls: judge_lines(game, :wall),
    slopes: judge_lines(game, :slope),
    hole: judge_hole(game),
  }
}

// The verdict on each point of a guess at a wall, a slope or sand.
pub fn verdicts(game: Play, mark: Mark) -> List<Verdict> {
  mark.points.map(point => {
    if warmth.reaches(game.rolls[..mark.strokes_seen], point) { return Verdict.traced }
    if lies_at(game.course.plan, mark.subject, point) { Verdict.right } else { Verdict.wrong }
  })
}

fn lies_at(plan: Layout, subject: Subject, point: Point) -> Bool {
  if subject == :slope { return plan.slopes.any(it => it.area.covers(point)) }
  if subject == :sand { return plan.sand.any(it => it.covers(point)) }
  plan.walls.any(it => not it.clears(point, wall_tolerance))
}

fn judge_lines(game: Play, subject: Subject) -> Finding {
  judged = game.marks.filter(it => it.subject == subject).flat_map(it => verdicts(game, it))
  guessed = judged.count(it => it != :traced)
  if judged.is_empty() { return :not_guessed }
  if guessed == 0 { return :only_traced }
  :share_right(100 * judged.count(it => it == :right) / guessed)
}

pub fn judge_hole(game: Play) -> Finding {
  hole = game.course.plan.hole
  guess = pencil.cross(game.marks) else return :not_guessed
  seen = game.rolls[..guess.strokes_seen]
  if warmth.reaches(seen, guess.start()) or warmth.reaches(seen, hole, margin: hole_radius) {
    return :only_traced
  }

  distance = Vector.between(guess.start(), hole).length()
  :missed_by((distance / F64(millimeter)).round().to_int_clamped())
}

pub fn Finding.score(self) -> Percent? {
  match self {
    :not_guessed | :only_traced => none
    :share_right(percent) => percent
    :missed_by(millimeters) =>
      (100 - (millimeters - bullseye_millimeters) * points_lost_a_millimeter).clamp(0, 100)
  }
}

// The mean over the kinds of guess that were made.
pub fn Report.score(self) -> Percent? {
  mean([@walls, @slopes, @hole].filter_map(it => it.score()))
}

pub fn mean(scores: [Percent]) -> Percent? {
  if scores.is_empty() { none } else { scores.sum(it => Int(it)) / scores.size }
}
