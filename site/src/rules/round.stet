// A round of six sheets, and its scores.
import json { Json }
import ./designer { RoundNumber, Sheet, design }
import ./judging
import ./pencil { Mark }
import ./play { Play }
import ./rolling { Shot }

pub const sheet_count = Sheet.all.size

const points_a_stroke = 15
const most_earned = 3

pub type Percent = Int where 0 <= it <= 100

// A sheet that was left behind before there was a Chart has none. It has the percentage of its
// day in `pencil`, if anything was guessed.
pub data Score { par: Size, strokes: Size, chart: Size? = none, pencil: Percent? = none }

pub data Total { par: Int, strokes: Int, chart: Int, net: Int }

// The strokes that the Chart earns back. The last stroke always stands.
pub fn Score.earned(self) -> Size {
  claim result <= 3 and 15 * result <= (@chart else 0) and (result == 0 or result < @strokes)
  claim result == 3 or 15 * (result + 1) > (@chart else 0) or @strokes - result <= 1

  min(min((@chart else 0) / points_a_stroke, most_earned), max(@strokes - 1, 0))
}

pub fn Score.net(self) -> Size {
  claim result + @earned() == @strokes

  // No chart costs a stroke, or makes a holed sheet free.
  claim result <= @strokes and (result >= 1 or @strokes == 0)

  @strokes - @earned()
}

// A course and its tracks aren't saved, since the number and the shots give them again.
pub data SavedRound {
  number: RoundNumber,
  earlier: List<Score>,
  shots: List<Shot>,
  marks: List<Mark>,
}

pub SavedRound is Json

// `earlier` has the scores of the sheets before the one that's in play.
pub type Round {
  pub readonly number: RoundNumber,
  pub readonly earlier: List<Score>,
  pub readonly hole: Play,
}
  claim @earlier.size < sheet_count
  // The course comes from the round's number and the sheet alone, whatever the player has done.
  claim @hole.course == design(@number, Sheet.all[@earlier.size])

pub fn Round.new(number: RoundNumber) -> Round {
  claim result.number == number and result.earlier.is_empty()
  claim result.hole.strokes() == 0 and result.hole.marks.is_empty()

  Round { number, earlier: [], hole: Play(design(number, Sheet.all[0])) }
}

pub fn Round.saved(self) -> SavedRound {
  SavedRound {
    number: @number,
    earlier: @earlier,
    shots: @hole.rolls.map(it => it.shot),
    marks: @hole.marks,
  }
}

// This is none if what was saved doesn't hang together.
pub fn Round.resume(saved: SavedRound) -> Round? {
  claim if result is some(round) {
    round.number == saved.number
      and round.earlier == saved.earlier
      and round.hole.marks == saved.marks
      and play.has_played(round.hole, saved.shots)
  }

  course = design(saved.number, try Sheet.all.get(saved.earlier.size))
  hole = Play.replay(course, saved.marks, saved.shots)
  if saved.marks.any(it => it.strokes_seen > hole.strokes()) { return none }
  Round { number: saved.number, earlier: saved.earlier, hole }
}

// This is here for its claim: a round comes back exactly as it was saved, with every stroke and
// track. It's refused only for a mark that's dated after the last putt.
pub fn saved_and_resumed(round: Round) -> Round? {
  claim if every mark in round.hole.marks { mark.strokes_seen <= round.hole.strokes() } {
    result == some(round)
  } else {
    result is none
  }

  saved = round.saved()
  proof play.replays_exactly(round.hole, Play.replay(round.hole.course, saved.marks, saved.shots))
  Round.resume(saved)
}

pub fn Round.sheet(self) -> Sheet { Sheet.all[@earlier.size] }
pub fn Round.is_on_last_sheet(self) -> Bool { @earlier.size == sheet_count - 1 }

pub fn Round.putt(edit self, shot: Shot) {
  claim @hole.strokes() == old @hole.strokes() + (if old @hole.is_holed() { 0 } else { 1 })
  claim identical(@earlier, old @earlier) and @number == old @number
  claim identical(@hole.marks, old @hole.marks)
  claim play.keeps_what_is_baked(old @hole, @hole)

  // The one new track is the roll of this shot, from where the ball lay.
  claim if old @hole.is_holed() {
    identical(self, old self)
  } else {
    @hole.rolls == old @hole.rolls + [rolling.roll(@hole.course.plan, old @hole.ball(), shot)]
  }

  @hole.putt(shot)
}

pub fn Round.set_marks(edit self, marks: [Mark]) {
  claim identical(@hole.rolls, old @hole.rolls)
  claim identical(@earlier, old @earlier) and @number == old @number
  claim if old @hole.is_holed() { identical(self, old self) }
  claim if (old @hole).allows(marks) { @hole.marks == marks } else { identical(self, old self) }
  claim play.keeps_what_is_baked(old @hole, @hole)

  @hole.set_marks(marks)
}

// This is here for its claim, which is about the two calls that the page makes.
pub fn pencil_never_affects_the_ball(before: Round, marks: [Mark], shot: Shot) -> Bool {
  claim result

  var plain = copy before, penciled = copy before
  penciled.set_marks(marks)
  plain.putt(shot)
  penciled.putt(shot)
  plain.hole.rolls == penciled.hole.rolls
}

// The scores of all the sheets that have been holed.
pub fn Round.scores(self) -> List<Score> {
  claim if not @hole.is_holed() { result == @earlier }

  if not @hole.is_holed() { return @earlier }
  chart = judging.report(@hole).chart()
  @earlier + [Score { par: @hole.course.par(), strokes: @hole.strokes(), chart }]
}

// This does nothing before the ball has dropped, or after the last sheet.
pub fn Round.next_sheet(edit self) {
  claim @number == old @number
  claim if old @hole.is_holed() and not old @is_on_last_sheet() {
    @earlier.map(it => it.strokes) == (old @earlier).map(it => it.strokes) + [old @hole.strokes()]
      and @hole.strokes() == 0
      and @hole.marks.is_empty()
      and @earlier[..old @earlier.size] == old @earlier
  } else {
    identical(self, old self)
  }

  if not @hole.is_holed() or @is_on_last_sheet() { return }
  scores = @scores()
  @hole = Play(design(@number, Sheet.all[scores.size]))
  @earlier = scores
}

pub fn total(scores: [Score]) -> Total {
  Total {
    par: scores.sum(it => it.par),
    strokes: scores.sum(it => it.strokes),
    chart: scores.sum(it => it.chart else 0),
    net: scores.sum(it => it.net()),
  }
}
