// What the player draws on the sheet.
import json { Json }
import ./paper { Length, Point }
import ./vector { Vector }
import ./wall { Wall }

// A ruled line is for working things out, and isn't a guess.
pub type Subject = wall | slope | hole | ruled_line

// `strokes_seen` is how many putts had been played when it was drawn, and so what was showing.
pub data Mark { subject: Subject, points: List<Point>, strokes_seen: Size } where points.size > 0
pub Mark is Json

// Freehand points are this far apart however fast the hand moves, so a count of them is a length.
const spacing = 60.0
pub const eraser_radius: Length = 220

// A guess at the hole is drawn as a cross in a ring of this size.
pub const cross_radius: Length = 250

pub fn Mark.start(self) -> Point { @points[0] }
pub fn Mark.end(self) -> Point { @points[@points.size - 1] }

pub fn Mark.drag_to(edit self, point: Point) {
  match @subject {
    :hole => @points = [point]
    :ruled_line => @points = [@start(), point]
    :wall | :slope => while Vector.between(@end(), point).length() >= spacing {
      next = Vector.of(@end()) + Vector.between(@end(), point).with_length(spacing)
      @points.push(next.point())
    }
  }
}

// The guess at the hole that's judged.
pub fn cross(marks: [Mark]) -> Mark? { marks.last_where(it => it.subject == :hole) }

// There's only one hole, so a new guess at it replaces the last. A line that has no length wouldn't
// show, so it's left out.
pub fn with_mark(marks: [Mark], mark: Mark) -> List<Mark> {
  if mark.subject != :hole and mark.points.all(it => it == mark.start()) { return marks }
  marks.filter(it => it.subject != :hole or mark.subject != :hole) + [mark]
}

// Rubs out every mark that the eraser touches on its way between two points.
pub fn erased(marks: [Mark], from: Point, to: Point) -> List<Mark> {
  var sweep = Mark { subject: :wall, points: [from], strokes_seen: 0 }
  sweep.drag_to(to)
  sweep.points.push(to)
  marks.filter(mark => not sweep.points.any(point => mark.is_under_eraser(point)))
}

fn Mark.is_under_eraser(self, eraser: Point) -> Bool {
  radius: Length = if @subject == :hole { cross_radius } else { 0 }
  @points.size.any_below(i => {
    piece = Wall { from: @points[max(i - 1, 0)], to: @points[i], radius }
    not piece.clears(eraser, eraser_radius)
  })
}
