// The round that's being played, and how far the page has got with showing it.
import router
import storage
import extra/undo
import ./rules/designer { RoundNumber }
import ./rules/pencil { Mark }
import ./rules/rolling { Roll, Shot }
import ./rules/round { Round }
import ./rules/shelf { Shelf }
import ./sound

const warming_seconds = 3.2

// While the whole sheet warms, `progress` goes from 0 to 1.
pub type Phase = at_rest | rolling(tick: Int) | warming(progress: F64) | revealed

live stored = storage.slot("rounds", Shelf {}, on.outside_change: follow_other_tab())

pub var current = load(wanted_round())
pub var phase = resting_phase(@current)

// The parts of the marks that the heat has set. Only a putt adds to them, once its ball has
// stopped.
pub var baked = @current.hole.baked()

// Whenever this changes, the picture and the player's hand start afresh.
pub var sheets_shown = 0

// Only the pencil can be undone, and only as far back as the last putt.
var pencil_history = undo.History<List<Mark>>.new(max_steps: 100)

pub live hole = @current.hole
pub live is_players_turn = @phase == :at_rest
pub live is_revealed = @phase == :revealed
pub live can_undo = @is_players_turn and @pencil_history.can_undo()

// A putt's outcome is known as it's struck, but the card mustn't tell before the sheet does.
pub live scores = if @is_revealed { @current.scores() } else { @current.earlier }

// A round that broke this couldn't be resumed.
tested claim @current.hole.marks.all(it => it.strokes_seen <= @current.hole.strokes())

fn resting_phase(shown: Round) -> Phase {
  if shown.hole.is_holed() { :revealed } else { :at_rest }
}

// The round in the address, or else the one that was played last, or else any.
fn wanted_round() -> RoundNumber {
  if router.query("round")?.to_int() is some(asked) and RoundNumber.of(asked) is some(number) {
    return number
  }

  @stored.value.rounds.first()?.number else any_round()
}

fn any_round() -> RoundNumber { 1 + Random.below(designer.last_round) }

fn load(number: RoundNumber) -> Round {
  saved = @stored.value.find(number) else return Round(number)
  Round.resume(saved) else Round(number)
}

fn save() {
  saved = @current.saved()
  @stored.change(it => it.put(saved))
}

// The address always names the round, so that it can be shared, and Back returns to the one before.
task follow_address {
  restart on router.url

  number = wanted_round()
  if number != @current.number { show(load(number)) }
  if router.query("round") != "{number}" { router.replace("?round={number}") }
}

fn follow_other_tab() {
  saved = @stored.value.find(@current.number) else return
  if saved != @current.saved() { show(load(saved.number)) }
}

fn show(next: Round) {
  putt.stop()
  @current = next
  @phase = resting_phase(next)
  @baked = next.hole.baked()
  @pencil_history.clear()
  @sheets_shown += 1
}

pub fn next_sheet() {
  if not @is_revealed { return }
  var next = copy @current
  next.next_sheet()
  show(next)
  save()
}

pub fn new_round() {
  number = @stored.value.unplayed(any_round(), @current.number)
  router.push("?round={number}")
}

pub fn set_marks(marks: List<Mark>) {
  if not @is_players_turn or marks == @hole.marks { return }
  @pencil_history.record(@hole.marks)
  @current.set_marks(marks)
  save()
}

pub fn undo_mark() {
  if not @can_undo { return }
  var marks = copy @hole.marks
  @pencil_history.undo(edit marks)
  @current.set_marks(marks)
  save()
}

pub action putt(shot: Shot) {
  skip if running

  if not @is_players_turn { return }
  @current.putt(shot)
  @pencil_history.clear()
  save()
  sound.strike(shot.power)
  await show_roll(copy @hole.rolls[@hole.strokes() - 1])
  @baked = @hole.baked()
  if @hole.is_holed() { await show_warming() }
  @phase = resting_phase(@current)
}

fn show_roll(rolled: Roll) {
  var watch = Stopwatch {}, tick = 0
  while tick < rolled.last_tick() {
    @phase = :rolling(tick)
    watch.note_frame(await Window.next_frame())
    reached = (watch.seconds * F64(rolling.ticks_a_second)).to_int_clamped()
    if rolled.knocks.first_where(it => tick < it.tick <= reached) is some(knock) {
      sound.knock(knock.speed)
    }

    tick = reached
  }
}

fn show_warming() {
  sound.chime()
  var watch = Stopwatch {}
  while watch.seconds < warming_seconds {
    @phase = :warming(watch.seconds / warming_seconds)
    watch.note_frame(await Window.next_frame())
  }
}

type Stopwatch { seconds: F64 = 0.0, last_frame: F64? = none }

// A hidden tab gets no frames, so a long gap counts as a short one.
fn Stopwatch.note_frame(edit self, now: F64) {
  @seconds += min(now - (@last_frame else now), 250.0) / 1000.0
  @last_frame = now
}
