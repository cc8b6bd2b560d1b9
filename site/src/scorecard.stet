import fields
import extra/data_table { column }
import ./rules/designer { Sheet }
import ./rules/round { Score, Total }

data Line { sheet: Text, par: Text = "", strokes: Text = "", chart: Text = "", net: Text = "" }
Line is fields.Fields

fn line(sheet: Str, score: Score) -> Line {
  Line {
    sheet,
    par: "{score.par}",
    strokes: "{score.strokes}",
    chart: chart_text(score),
    net: "{score.net()}",
  }
}

fn chart_text(score: Score) -> Text {
  if score.chart is some(points) { return "{points}" }
  if score.pencil is some(percent) { "{percent}%" } else { "–" }
}

fn total_line(total: Total) -> Line {
  Line {
    sheet: "Total",
    par: "{total.par}",
    strokes: "{total.strokes}",
    chart: "{total.chart}",
    net: "{total.net}",
  }
}

fn lines(scores: [Score], current: Sheet, par: Int) -> List<Line> {
  sheets = Sheet.all.map(sheet => {
    if scores.get(Int(sheet)) is some(score) { return line(sheet.title, score) }
    Line { sheet: sheet.title, par: if sheet == current { "{par}" } else { "" } }
  })

  if scores.is_empty() { sheets } else { sheets + [total_line(round.total(scores))] }
}

// `par` is that of the current sheet.
pub view Scorecard(scores: List<Score>, current: Sheet, par: Int) {
  live columns = [
    column("sheet", "Sheet", sortable: false),
    column("par", "Par", sortable: false, numeric: true),
    column("strokes", "Strokes", sortable: false, numeric: true),
    column("chart", "Chart", sortable: false, numeric: true),
    column("net", "Net", sortable: false, numeric: true),
  ]
  live table = data_table.table(lines(scores, current, par), it => it.sheet, @columns)

  <data_table.Table table={@table} label="Scorecard" cards={false} class="scorecard">
    view cell(row, field) {
      <span class.in-play={row.sheet == current.title}>{@table.cell_text(row, field)}</span>
    }
  </data_table.Table>
}
