// The heat sets the pencil: a guess is baked in once a putt has shown its answer. That follows from
// the putts and the mark's date, so nothing more has to be saved.
import ./paper { Point }
import ./pencil { Mark }
import ./rolling { Roll }
import ./warmth { has_hole_shown, reaches }

// Whether a mark is baked in at one of its points. What was drawn on browned paper, or once its
// answer was showing, was never a guess.
pub fn is_baked(rolls: [Roll], hole: Point, mark: Mark, place: Point) -> Bool {
  // No cross is set while the hole is hidden.
  claim if result and mark.subject == :hole { warmth.is_any_of_hole_browned(rolls, hole) }

  if mark.strokes_seen >= rolls.size { return false }
  seen = rolls[..mark.strokes_seen]
  match mark.subject {
    :wall | :slope | :sand => reaches(rolls, place) and not reaches(seen, place)
    :hole =>
      has_hole_shown(rolls, hole) and not has_hole_shown(seen, hole) and not reaches(seen, place)
    :ruled_line => false
  }
}

pub fn part(rolls: [Roll], hole: Point, mark: Mark) -> Mark? {
  mark.part(place => is_baked(rolls, hole, mark, place))
}

pub fn parts(rolls: [Roll], hole: Point, marks: [Mark]) -> List<Mark> {
  marks.filter_map(it => part(rolls, hole, it))
}

// A change to the marks has to leave exactly the same parts baked in. Nor may it add a cross that
// would be judged in place of a baked one.
pub fn allows(rolls: [Roll], hole: Point, before: [Mark], after: [Mark]) -> Bool {
  is_same_cross = pencil.cross(after) == pencil.cross(before)

  // Most changes touch nothing that a putt has had the chance to bake, and that's quick to see.
  if is_same_cross and older(rolls, after) == older(rolls, before) { return true }
  baked = parts(rolls, hole, before)
  parts(rolls, hole, after) == baked and (is_same_cross or baked.all(it => it.subject != :hole))
}

fn older(rolls: [Roll], marks: [Mark]) -> List<Mark> {
  marks.filter(it => it.strokes_seen < rolls.size)
}
