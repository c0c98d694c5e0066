import keys
import random
import server/scenarios
import ./desk {
  add_draft, add_published, chart_body, editor, february, update, upload, with_january,
}
import ./samples { Sample }

with scenarios, Keys, keys.KeyChecks = desk.test_keys()

fn plain_row(key: Text, chart: Definition, data: Sample) -> DrawnRow {
  DrawnRow {
    key,
    label: if chart.label is some(column) { data.cell(key, column) } else { key },
    values: chart.series.map(column => match data.cell(key, column) {
      "" | "NA" => none
      else => some(data.cell(key, column))
    }),
    is_highlighted: chart.highlights.any(highlight => highlight == :row(key)),
    notes: chart.annotations.filter(note => note.row == key).map(note => Note {
      column: note.column,
      text: note.text.split_text(`{value}`).list().join(data.cell(key, note.column)),
    }),
  }
}

test "each row that's shown is drawn in order, with its own label, values and marks" (seed: u64) {
  // A cell may itself read "{value}", which isn't filled in again.
  values: List<Text> = ["0", "-1.50", "2e3", "7", "", "NA", "4%", `{value}`]
  var rng = random.new(seed)
  for _ in 0..100 {
    data = samples.first_table(["Rate", "Count", "Total"], values, edit rng)
    chart = samples.chart_on(data, edit rng)
    expect draw_rows(chart, chart.series, data.grid())
      == data.shown_by(chart).map(key => plain_row(key, chart, data))
  }
}

test "a note is drawn on its own row, with the old value until the chart is updated" {
  with_january(ann => {
    add_published()
    drawn = ann.get("/charts/1/drawing")
    expect drawn.text_at("rows.0.notes.0.text") == "North leads, at 7.1%"
    _ = upload(ann, february)
    expect ann.get("/charts/1/drawing").body == drawn.body

    _ = update(editor(), 1)
    redrawn = ann.get("/charts/1/drawing")
    expect redrawn.int_at("rows.0.notes.size") == 0 and redrawn.text_at("rows.2.key") == "North"
    expect redrawn.text_at("rows.2.notes.0.text") == "North leads, at 7.4%"
    expect redrawn.text_at("rows.1.key") == "East"
      and redrawn.json_at("rows.1.is_highlighted") == "true"
  })
}

test "a drawing has the chart's rows, labels and gaps" {
  with_january(ann => {
    _ = upload(ann, "Code,Name,Men,Women|N,North,n/a,3|S,South,2,1|T,Total,2,4", "?key=Code")
    chart = `
      {"kind":"line","series":["Women","Men"],"label":"Name","rows":{"except":["T"]},
      "highlights":[{"column":"Men"}]}
      `
    _ = ann.post("/charts", chart_body(chart, table_id: 2))
    drawn = ann.get("/charts/1/drawing")
    expect drawn.json_at("series.1") == `{"column":"Men","unit":null,"is_highlighted":true}`
    expect drawn.int_at("rows.size") == 2
    expect drawn.json_at("rows.0")
      == `{"key":"N","label":"North","values":["3",null],"is_highlighted":false,"notes":[]}`
  })
}

test "a series that's named twice is drawn once" {
  with_january(ann => {
    chart = `{"kind":"map","series":["Rate","Claimants","Rate"],"rows":{"only":["West"]}}`
    expect add_draft(ann, chart).status() == 201
    drawn = ann.get("/charts/1/drawing")
    expect drawn.text_at("title") == "Out of work" and drawn.text_at("kind") == "map"
    expect drawn.json_at("series")
      == `[{"column":"Rate","unit":null,"is_highlighted":false},{"column":"Claimants","unit":null,"is_highlighted":false}]`
    expect drawn.json_at("rows.0.values") == `["4.4","19500"]`
  })
}
