// One hole of golf: its course, the putts so far, and the pencil marks.
import ./course { Course }
import ./layout { ball_fits, ball_radius, hole_radius }
import ./paper { Point }
import ./pencil { Mark }
import ./rolling { Roll, Shot }

pub type Play {
  pub readonly course: Course,
  pub readonly rolls: List<Roll> = [],
  pub readonly marks: List<Mark> = [],
}
  // The ball has never been in a wall or off the paper.
  claim every rolled in @rolls {
    every place in rolled.track { ball_fits(@course.plan, place) }
  }
  // Nor has it hopped a wall, since each place is under the ball as it lay a tick before.
  claim every rolled in @rolls {
    every i in 1..rolled.track.size { rolled.track[i].is_within(ball_radius, rolled.track[i - 1]) }
  }

pub fn Play.new(take course: Course) -> Play {
  claim result.strokes() == 0 and result.ball() == course.plan.tee

  Play { course }
}

pub fn Play.strokes(self) -> Size { @rolls.size }
pub fn Play.ball(self) -> Point { @rolls.last()?.end() else @course.plan.tee }
pub fn Play.is_holed(self) -> Bool { @ball().is_within(hole_radius, @course.plan.hole) }

// Once the ball has dropped, this does nothing.
pub fn Play.putt(edit self, shot: Shot) {
  claim identical(@course, old @course) and identical(@marks, old @marks)
  claim if old @is_holed() { identical(self, old self) } else { @strokes() == old @strokes() + 1 }

  // No track is lost or changed, and the new one starts where the ball lay.
  claim every i in 0..old @rolls.size { identical(@rolls[i], (old @rolls)[i]) }
  claim old @is_holed() or @rolls[old @rolls.size].track[0] == old @ball()

  // It's the roll of the shot that was given, which the pencil has no part in.
  claim old @is_holed() or @rolls == old @rolls + [rolling.roll(@course.plan, old @ball(), shot)]

  // The ball then lies at the end of that track.
  claim old @is_holed() or @rolls[old @rolls.size].track.last() == @ball()

  if @is_holed() { return }
  @rolls.push(rolling.roll(@course.plan, @ball(), shot))
}

// The guesses are final once the ball has dropped, since the whole course then shows.
pub fn Play.set_marks(edit self, marks: [Mark]) {
  claim identical(@course, old @course) and identical(@rolls, old @rolls)
  claim if old @is_holed() { identical(self, old self) } else { @marks == marks }

  if not @is_holed() { @marks = marks }
}

// This is here for its claim: whatever is penciled first, a putt takes exactly the same track.
pub fn pencil_never_affects_the_ball(before: Play, marks: [Mark], shot: Shot) -> Bool {
  claim result

  var plain = copy before, penciled = copy before
  penciled.set_marks(marks)
  plain.putt(shot)
  penciled.putt(shot)
  plain.rolls == penciled.rolls
}
