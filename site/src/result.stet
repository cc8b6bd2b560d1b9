// What's said about a hole once its ball has dropped.
import ./rules/judging { Finding }
import ./rules/play { Play }

table name_of_score(over_par: Int) -> Str {
  -3   => "An albatross"
  -2   => "An eagle"
  -1   => "A birdie"
  0    => "Par"
  1    => "A bogey"
  2    => "A double bogey"
  3    => "A triple bogey"
  else => "Holed"
}

pub fn headline(strokes: Int, par: Int) -> Text {
  if strokes == 1 {
    "A hole in one!"
  } else {
    "{name_of_score(strokes - par)}, in {strokes} strokes."
  }
}

pub fn round_headline(strokes: Int, par: Int) -> Text {
  standing = if strokes == par {
    "level with"
  } else if strokes < par {
    "{par - strokes} under"
  } else {
    "{strokes - par} over"
  }

  "The round is yours in {strokes} strokes, {standing} par."
}

fn describe(finding: Finding) -> Text {
  match finding {
    :not_guessed => "no guess"
    :only_traced => "already showing"
    :measured(gain, loss) => "gained {gain}, lost {loss}"
    :missed_by(millimeters) => "{millimeters} mm off, gained {finding.points()}"
  }
}

pub view Guesses(hole: Play) {
  live report = judging.report(hole)

  <section>
    <h2>"How close you were"</h2>
    <dl id="findings">
      <div><dt>"Walls"</dt><dd>{describe(@report.walls)}</dd></div>
      <div><dt>"Slopes"</dt><dd>{describe(@report.slopes)}</dd></div>
      <div><dt>"Sand"</dt><dd>{describe(@report.sand)}</dd></div>
      <div><dt>"The hole"</dt><dd>{describe(@report.hole)}</dd></div>
      <div class="sum"><dt>"Chart"</dt><dd>"{@report.chart()}"</dd></div>
    </dl>
    if not @report.has_guess() {
      <p>"Next time, pencil a guess onto the blank paper between putts. It costs no strokes."</p>
    } else {
      <p>
        "A solid green line was right, and a dotted red one was wrong. Tracing over browned paper doesn’t count."
      </p>
    }
  </section>
}
