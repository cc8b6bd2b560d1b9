import fields
import extra/data_table { column }
import ./rules/designer { Sheet }
import ./rules/round { Score }

data Line { sheet: Text, par: Text = "", strokes: Text = "", pencil: Text = "" }
Line is fields.Fields

fn line(sheet: Str, score: Score) -> Line {
  pencil = if score.pencil is some(percent) { "{percent}%" } else { "–" }
  Line { sheet, par: "{score.par}", strokes: "{score.strokes}", pencil }
}

fn lines(scores: [Score], current: Sheet, par: Int) -> List<Line> {
  sheets = Sheet.all.map(sheet => {
    if scores.get(Int(sheet)) is some(score) { return line(sheet.title, score) }
    Line { sheet: sheet.title, par: if sheet == current { "{par}" } else { "" } }
  })

  if scores.is_empty() { sheets } else { sheets + [line("Total", round.total(scores))] }
}

// `par` is that of the current sheet.
pub view Scorecard(scores: List<Score>, current: Sheet, par: Int) {
  live columns = [
    column("sheet", "Sheet", sortable: false),
    column("par", "Par", sortable: false, numeric: true),
    column("strokes", "Strokes", sortable: false, numeric: true),
    column("pencil", "Pencil", sortable: false, numeric: true),
  ]
  live table = data_table.table(lines(scores, current, par), it => it.sheet, @columns)

  <data_table.Table table={@table} label="Scorecard" cards={false} class="scorecard">
    view cell(row, field) {
      <span class.in-play={row.sheet == current.title}>{@table.cell_text(row, field)}</span>
    }
  </data_table.Table>
}
