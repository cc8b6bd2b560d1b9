// What the player draws on the sheet.
import json { Json }
import ./paper { Length, Point }
import ./vector { Vector }
import ./wall { Wall }

// A ruled line is for working things out, and isn't a guess.
pub type Subject = wall | slope | sand | hole | ruled_line

// `strokes_seen` is how many putts had been played when it was drawn, and so what was showing.
// `lifts` has the index of each point that follows a gap in the line.
pub data Mark { subject: Subject, points: List<Point>, strokes_seen: Size, lifts: List<Size> = [] }
  where points.size > 0

pub Mark is Json

// Freehand points are this far apart however fast the hand moves, so a count of them is a length.
// Only the last step to the paper's edge may be shorter.
const spacing = 60.0
pub const eraser_radius: Length = 220

// A guess at the hole is drawn as a cross in a ring of this size.
pub const cross_radius: Length = 250

pub fn Mark.start(self) -> Point { @points[0] }
pub fn Mark.end(self) -> Point { @points[@points.size - 1] }

// Whether the line runs to this point from the one before.
pub fn Mark.is_joined_at(self, index: Size) -> Bool { index > 0 and not @lifts.has(index) }

// The piece of line that ends at this point. Where a stretch starts, that's just a dot.
pub fn Mark.piece(self, index: Size) -> (Point, Point) {
  (@points[if @is_joined_at(index) { index - 1 } else { index }], @points[index])
}

// The unbroken stretches of a line.
pub fn Mark.stretches(self) -> List<List<Point>> {
  var found = List<List<Point>>()
  for i, point in @points {
    if @is_joined_at(i) { found[found.size - 1].push(point) } else { found.push([point]) }
  }

  found
}

// The mark with only some of its points, and gaps where the others were.
pub fn Mark.part(self, is_wanted: fn(Point) -> Bool) -> Mark? {
  claim if result is some(kept) {
    kept.subject == @subject
      and kept.strokes_seen == @strokes_seen
      and kept.points == @points.filter(is_wanted)
  } else {
    not @points.any(is_wanted)
  }

  var points = List<Point>(), lifts = List<Size>(), is_unbroken = false
  for i, point in @points {
    follows_on = is_unbroken and @is_joined_at(i)
    is_unbroken = is_wanted(point)
    if not is_unbroken { continue }
    if not follows_on and not points.is_empty() { lifts.push(points.size) }
    points.push(point)
  }

  if points.is_empty() { none } else { Mark { ..self, points, lifts } }
}

pub fn Mark.drag_to(edit self, point: Point) {
  match @subject {
    :hole => @points = [point]
    :ruled_line => @points = [@start(), point]
    :wall | :slope | :sand => while Vector.between(@end(), point).length() >= spacing {
      next = Vector.of(@end()) + Vector.between(@end(), point).with_length(spacing)
      @points.push(next.point())
    }
  }
}

// Follows a hand that may leave the paper, or come back to it.
pub fn Mark.follow(edit self, from: Vector, to: Vector) {
  match @subject {
    :hole => if to.is_on_paper() { @drag_to(to.point()) }
    :ruled_line => if vector.over_paper(Vector.of(@start()), to) is some((_, end)) { @drag_to(end) }
    :wall | :slope | :sand => {
      (start, end) = vector.over_paper(from, to) else return
      if not from.is_on_paper() {
        @lifts.push(@points.size)
        @points.push(start)
      }

      @drag_to(end)
      if not to.is_on_paper() and @end() != end { @points.push(end) }
    }
  }
}

// The guess at the hole that's judged.
pub fn cross(marks: [Mark]) -> Mark? { marks.last_where(it => it.subject == :hole) }

// There's only one hole, so a new guess at it replaces the last. A line that has no length wouldn't
// show, so it's left out.
pub fn with_mark(marks: [Mark], mark: Mark) -> List<Mark> {
  if mark.subject != :hole and mark.points.all(it => it == mark.start()) { return marks }
  marks.filter(it => it.subject != :hole or mark.subject != :hole) + [mark]
}

// Of each mark that the eraser touches on its way between two points, it leaves just the baked
// part.
pub fn erased(marks: [Mark], from: Point, to: Point, baked_part: fn(Mark) -> Mark?) -> List<Mark> {
  var sweep = Mark { subject: :wall, points: [from], strokes_seen: 0 }
  sweep.drag_to(to)
  sweep.points.push(to)
  marks.filter_map(mark => {
    if sweep.points.any(point => mark.is_under_eraser(point)) {
      baked_part(mark)
    } else {
      some(mark)
    }
  })
}

fn Mark.is_under_eraser(self, eraser: Point) -> Bool {
  radius: Length = if @subject == :hole { cross_radius } else { 0 }
  @points.size.any_below(i => {
    (from, to) = @piece(i)
    not Wall { from, to, radius }.clears(eraser, eraser_radius)
  })
}
