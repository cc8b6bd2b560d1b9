// What's said about a hole once its ball has dropped.
import ./rules/judging { Finding }
import ./rules/play { Play }
import ./rules/round { Score, Total }

table name_of_score(over_par: Int) -> Str {
  -3   => "An albatross"
  -2   => "An eagle"
  -1   => "A birdie"
  0    => "Par"
  1    => "A bogey"
  2    => "A double bogey"
  3    => "A triple bogey"
  else => "Holed"
}

pub fn headline(score: Score) -> Text {
  if score.strokes == 1 { return "A hole in one!" }
  played = "{name_of_score(score.strokes - score.par)}, in {score.strokes} strokes."
  if score.earned() == 0 { return played }
  "{played} Your chart earned {score.earned().with_noun("stroke", "strokes")} back, for a net of {score.net()}."
}

pub fn round_headline(total: Total) -> Text {
  played = "The round is yours in {total.strokes} strokes, {standing(total.strokes, total.par)}."
  "{played} Your net is {total.net}, {standing(total.net, total.par)}."
}

fn standing(strokes: Int, par: Int) -> Text {
  if strokes == par { return "level with par" }
  if strokes < par { "{par - strokes} under par" } else { "{strokes - par} over par" }
}

fn describe(finding: Finding) -> Text {
  match finding {
    :not_guessed => "no guess"
    :only_traced => "already showing"
    :measured(gain, loss) => "gained {gain}, lost {loss}"
    :missed_by(millimeters) => "{millimeters} mm off, gained {finding.points()}"
  }
}

pub view Guesses(hole: Play) {
  live report = judging.report(hole)

  <section>
    <h2>"How close you were"</h2>
    <dl id="findings">
      <div><dt>"Walls"</dt><dd>{describe(@report.walls)}</dd></div>
      <div><dt>"Slopes"</dt><dd>{describe(@report.slopes)}</dd></div>
      <div><dt>"Sand"</dt><dd>{describe(@report.sand)}</dd></div>
      <div><dt>"The hole"</dt><dd>{describe(@report.hole)}</dd></div>
      <div class="sum"><dt>"Chart"</dt><dd>"{@report.chart()}"</dd></div>
    </dl>
    if not @report.has_guess() {
      <p>
        "Next time, pencil a guess onto the blank paper between putts. A good one earns strokes back."
      </p>
    } else {
      <p>
        "The ink that you charted is blue. A solid green line was right, and a dotted red one was "
        "wrong. Tracing over browned paper doesn’t count."
      </p>
    }
  </section>
}
