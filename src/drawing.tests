import random
import ./samples { Sample }

fn plain_row(key: Text, chart: Definition, data: Sample) -> DrawnRow {
  DrawnRow {
    key,
    label: if chart.label is some(column) { data.cell(key, column) } else { key },
    values: chart.series.map(column => match data.cell(key, column) {
      "" | "NA" => none
      else => some(data.cell(key, column))
    }),
    is_highlighted: chart.highlights.any(highlight => highlight == :row(key)),
    notes: chart.annotations.filter(note => note.row == key).map(note => Note {
      column: note.column,
      text: note.text.split_text(`{value}`).list().join(data.cell(key, note.column)),
    }),
  }
}

test "each row that's shown is drawn in order, with its own label, values and marks" (seed: u64) {
  // A cell may itself read "{value}", which isn't filled in again.
  values: List<Text> = ["0", "-1.50", "2e3", "7", "", "NA", "4%", `{value}`]
  var rng = random.new(seed)
  for _ in 0..100 {
    data = samples.first_table(["Rate", "Count", "Total"], values, edit rng)
    chart = samples.chart_on(data, edit rng)
    expect draw_rows(chart, chart.series, data.grid())
      == data.shown_by(chart).map(key => plain_row(key, chart, data))
  }
}
