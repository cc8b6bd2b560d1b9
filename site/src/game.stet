// The hole that's being played, and how far the page has got with showing it.
import ./rules/designer
import ./rules/play { Play }
import ./rules/rolling { Roll, Shot }

pub type Phase = at_rest | rolling(tick: Int)

pub var hole = Play(designer.design(1, :note))
pub var phase = Phase.at_rest

pub live is_players_turn = @phase == :at_rest and not @hole.is_holed()

pub action putt(shot: Shot) {
  skip if running

  if not @is_players_turn { return }
  @hole.putt(shot)
  await show_roll(copy @hole.rolls[@hole.strokes() - 1])
  @phase = :at_rest
}

fn show_roll(rolled: Roll) {
  var watch = Stopwatch {}, tick = 0
  while tick < rolled.last_tick() {
    @phase = :rolling(tick)
    watch.note_frame(await Window.next_frame())
    tick = (watch.seconds * F64(rolling.ticks_a_second)).to_int_clamped()
  }
}

type Stopwatch { seconds: F64 = 0.0, last_frame: F64? = none }

// A hidden tab gets no frames, so a long gap counts as a short one.
fn Stopwatch.note_frame(edit self, now: F64) {
  @seconds += min(now - (@last_frame else now), 250.0) / 1000.0
  @last_frame = now
}
