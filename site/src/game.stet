// The round that's being played, and how far the page has got with showing it.
import extra/undo
import ./rules/designer
import ./rules/pencil { Mark }
import ./rules/rolling { Roll, Shot }
import ./rules/round { Round }

const warming_seconds = 3.2

// While the whole sheet warms, `progress` goes from 0 to 1.
pub type Phase = at_rest | rolling(tick: Int) | warming(progress: F64) | revealed

pub var current = Round(1)
pub var phase = Phase.at_rest

// Whenever this changes, the picture and the player's hand start afresh.
pub var sheets_shown = 0

// Only the pencil can be undone. A stroke is never taken back.
var pencil_history = undo.History<List<Mark>>.new(max_steps: 100)

pub live hole = @current.hole
pub live is_players_turn = @phase == :at_rest
pub live is_revealed = @phase == :revealed
pub live can_undo = @is_players_turn and @pencil_history.can_undo()

// A putt's outcome is known as it's struck, but the card mustn't tell before the sheet does.
pub live scores = if @is_revealed { @current.scores() } else { @current.earlier }

fn show(next: Round) {
  putt.stop()
  @current = next
  @phase = if next.hole.is_holed() { :revealed } else { :at_rest }
  @pencil_history.clear()
  @sheets_shown += 1
}

pub fn next_sheet() {
  if not @is_revealed { return }
  var next = copy @current
  next.next_sheet()
  show(next)
}

// It's never the round that's being played.
pub fn new_round() {
  show(Round((@current.number + Random.below(designer.last_round - 1)) % designer.last_round + 1))
}

pub fn set_marks(marks: List<Mark>) {
  if not @is_players_turn or marks == @hole.marks { return }
  @pencil_history.record(@hole.marks)
  @current.set_marks(marks)
}

pub fn undo_mark() {
  if not @can_undo { return }
  var marks = copy @hole.marks
  @pencil_history.undo(edit marks)
  @current.set_marks(marks)
}

pub action putt(shot: Shot) {
  skip if running

  if not @is_players_turn { return }
  @current.putt(shot)
  await show_roll(copy @hole.rolls[@hole.strokes() - 1])
  if @hole.is_holed() { await show_warming() }
  @phase = if @hole.is_holed() { :revealed } else { :at_rest }
}

fn show_roll(rolled: Roll) {
  var watch = Stopwatch {}, tick = 0
  while tick < rolled.last_tick() {
    @phase = :rolling(tick)
    watch.note_frame(await Window.next_frame())
    tick = (watch.seconds * F64(rolling.ticks_a_second)).to_int_clamped()
  }
}

fn show_warming() {
  var watch = Stopwatch {}
  while watch.seconds < warming_seconds {
    @phase = :warming(watch.seconds / warming_seconds)
    watch.note_frame(await Window.next_frame())
  }
}

type Stopwatch { seconds: F64 = 0.0, last_frame: F64? = none }

// A hidden tab gets no frames, so a long gap counts as a short one.
fn Stopwatch.note_frame(edit self, now: F64) {
  @seconds += min(now - (@last_frame else now), 250.0) / 1000.0
  @last_frame = now
}
