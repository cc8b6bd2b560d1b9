// One hole of golf: its course, the putts so far, and the pencil marks.
import ./baking
import ./course { Course }
import ./layout { ball_fits, ball_radius, hole_radius }
import ./paper { Point }
import ./pencil { Mark }
import ./rolling { Roll, Shot }
import ./warmth

pub type Play {
  pub readonly course: Course,
  pub readonly rolls: List<Roll> = [],
  pub readonly marks: List<Mark> = [],
}
  // The ball has never been in a wall or off the paper.
  claim every rolled in @rolls {
    every place in rolled.track { ball_fits(@course.plan, place) }
  }
  // Nor has it hopped a wall, since each place is under the ball as it lay a tick before.
  claim every rolled in @rolls {
    every i in 1..rolled.track.size { rolled.track[i].is_within(ball_radius, rolled.track[i - 1]) }
  }
  // Each track is the roll of its shot from where the last one ended, and none starts in the hole.
  claim every i in 0..@rolls.size {
    @rolls[i] == rolling.roll(@course.plan, lie_after(@course, @rolls, i), @rolls[i].shot)
      and not lie_after(@course, @rolls, i).is_within(hole_radius, @course.plan.hole)
  }

spec fn lie_after(course: Course, rolls: [Roll], strokes: Int) -> Point {
  if strokes == 0 { course.plan.tee } else { rolls[strokes - 1].end() }
}

pub fn Play.new(take course: Course) -> Play {
  claim result.strokes() == 0 and result.ball() == course.plan.tee

  Play { course }
}

pub fn Play.strokes(self) -> Size { @rolls.size }
pub fn Play.ball(self) -> Point { @rolls.last()?.end() else @course.plan.tee }
pub fn Play.is_holed(self) -> Bool { @ball().is_within(hole_radius, @course.plan.hole) }

pub fn Play.is_baked(self, mark: Mark, place: Point) -> Bool {
  baking.is_baked(@rolls, @course.plan.hole, mark, place)
}

pub fn Play.baked_part(self, mark: Mark) -> Mark? { baking.part(@rolls, @course.plan.hole, mark) }
pub fn Play.baked(self) -> List<Mark> { baking.parts(@rolls, @course.plan.hole, @marks) }

// Every guess that was baked in is still there and still baked in. It has its kind, place and date,
// which are all that it's judged by, and no other cross has taken over from a baked one.
pub spec fn keeps_what_is_baked(before: Play, after: Play) -> Bool {
  every mark in before.marks {
    every place in mark.points {
      if before.is_baked(mark, place) {
        after.is_baked(mark, place)
          and any kept in after.marks {
            kept.subject == mark.subject
              and kept.strokes_seen == mark.strokes_seen
              and kept.points.has(place)
          }
          and (mark.subject != :hole or pencil.cross(after.marks) == pencil.cross(before.marks))
      }
    }
  }
}

// Once the ball has dropped, this does nothing.
pub fn Play.putt(edit self, shot: Shot) {
  claim identical(@course, old @course) and identical(@marks, old @marks)
  claim if old @is_holed() { identical(self, old self) } else { @strokes() == old @strokes() + 1 }

  // No track is lost or changed, and the new one starts where the ball lay.
  claim every i in 0..old @rolls.size { identical(@rolls[i], (old @rolls)[i]) }
  claim old @is_holed() or @rolls[old @rolls.size].track[0] == old @ball()

  // It's the roll of the shot that was given, which the pencil has no part in.
  claim old @is_holed() or @rolls == old @rolls + [rolling.roll(@course.plan, old @ball(), shot)]

  // The ball then lies at the end of that track.
  claim old @is_holed() or @rolls[old @rolls.size].track.last() == @ball()
  claim keeps_what_is_baked(old self, self)

  if @is_holed() { return }
  @rolls.push(rolling.roll(@course.plan, @ball(), shot))
  proof warmth.hole_stays_shown(@rolls, @course.plan.hole)
}

// All the guesses are final once the ball has dropped, since the whole course then shows.
pub fn Play.allows(self, marks: [Mark]) -> Bool {
  not @is_holed() and baking.allows(@rolls, @course.plan.hole, @marks, marks)
}

// This does nothing unless the change is allowed.
pub fn Play.set_marks(edit self, marks: [Mark]) {
  claim keeps_what_is_baked(old self, self)
  claim identical(@course, old @course) and identical(@rolls, old @rolls)
  claim if old @is_holed() { identical(self, old self) }
  claim if (old self).allows(marks) { @marks == marks } else { identical(self, old self) }

  if @allows(marks) { @marks = marks }
}

// This is here for its claim: whatever is penciled first, a putt takes exactly the same track.
pub fn pencil_never_affects_the_ball(before: Play, marks: [Mark], shot: Shot) -> Bool {
  claim result

  var plain = copy before, penciled = copy before
  penciled.set_marks(marks)
  plain.putt(shot)
  penciled.putt(shot)
  plain.rolls == penciled.rolls
}

// Plays a hole again. The marks go on first, since the shots may bake them in, or hole the ball.
pub fn Play.replay(take course: Course, marks: [Mark], shots: [Shot]) -> Play {
  claim result.course == course
  claim result.marks == marks
  claim has_played(result, shots)

  var game = Play { course, marks }
  for shot in shots { game.putt(shot) }
  game
}

// Each shot is one stroke, in order, until the ball drops.
pub spec fn has_played(game: Play, shots: [Shot]) -> Bool {
  game.strokes() <= shots.size
    and (game.strokes() == shots.size or game.is_holed())
    and every i in 0..game.strokes() { game.rolls[i].shot == shots[i] }
}

pub proof fn replays_exactly(game: Play, again: Play) {
  require again.course == game.course, has_played(again, game.rolls.map(it => it.shot))
  claim again.rolls == game.rolls

  same_shots_give_same_tracks(game, again, again.strokes())
}

// The course and the shots decide the tracks, which is why a save needs no more than those.
proof fn same_shots_give_same_tracks(first: Play, second: Play, strokes: Size) {
  require first.course == second.course, strokes <= first.strokes(), strokes <= second.strokes()
  require every i in 0..strokes { first.rolls[i].shot == second.rolls[i].shot }
  claim every i in 0..strokes { first.rolls[i] == second.rolls[i] }

  if strokes > 0 { same_shots_give_same_tracks(first, second, strokes - 1) }
}
