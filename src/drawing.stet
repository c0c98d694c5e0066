// A chart with its table's values filled in, for a page to draw.
import json { Json }
import server/db { Tx }
import server/http
import server/verbs { Verbs }
import ./access { Identity, Reader }
import ./charts
import ./definition { Annotation, Definition, Kind }
import ./grid { Cell, Grid }
import ./notation { Unit }
import ./uploads

pub fn add_routes(edit router: http.Router<Identity>) {
  router.query("GET /charts/:id/drawing", draw)
}

data Drawing is Json {
  title: Text,
  kind: Kind,
  table_id: Int,
  series: List<Series>,
  rows: List<DrawnRow>,
}

data Series { column: Text, unit: Unit?, is_highlighted: Bool }
Series is Json { writes_null = true }

// `values` has one item for each series, which is the cell as a plain number, or none for a gap.
data DrawnRow {
  key: Text,
  label: Text,
  values: List<Text?>,
  is_highlighted: Bool,
  notes: List<Note>,
}

data Note { column: Text, text: Text }

fn draw(caller: Reader, edit tx: Tx, id: Int) -> Drawing {
  // A chart is drawn from the table that it's on, whatever has been uploaded since.
  claim before draw_rows(drawn, _, data) {
    any charts.find(_, _, found_id) returned found {
      found_id == id
        and identical(drawn, found.definition.value)
        and any uploads.load(_, _, _) returned own {
          own.id == found.table_id and identical(data, own.grid)
        }
    }
  }

  // Each series has the unit of its own column in that table.
  claim if succeeds {
    any uploads.load(_, _, _) returned own {
      own.id == result.table_id
        and every series in result.series { series.unit == own.grid.unit(series.column) }
    }
  }

  stored = charts.find(caller, edit tx, id)
  on = uploads.load(caller, edit tx, stored.table_id)
  chart = stored.definition.value
  columns = Set.of(chart.series).keys()
  Drawing {
    title: stored.title,
    kind: chart.kind,
    table_id: on.id,
    series: columns.map(column => Series {
      column,
      unit: on.grid.unit(column),
      is_highlighted: chart.highlights.has(:column(column)),
    }),
    rows: draw_rows(chart, columns, on.grid),
  }
}

fn draw_rows(chart: Definition, columns: [Text], data: Grid) -> List<DrawnRow> {
  claim every key, _ in data.rows {
    chart.rows.has(key) == any row in result { row.key == key }
  }

  claim every row in result { has_own_values(row, columns, data) }
  claim every row in result { row.is_highlighted == chart.highlights.has(:row(row.key)) }
  claim every row in result { has_own_notes(row, chart, data) }

  positions = columns.map(column => position_of(column, data))
  label_at = chart.label.map(column => position_of(column, data))
  highlights = Set.of(chart.highlights)
  annotations = chart.annotations.group_by(note => copy note.row)
  data.rows.filter_map((key, cells) => {
    if not chart.rows.has(key) { return none }
    DrawnRow {
      key,
      label: if label_at is some(at) { cells[at].text } else { key },
      values: positions.map(at => data.drawn(cells[at])),
      is_highlighted: highlights.has(:row(key)),
      notes: if annotations.get(key) is some(notes) {
        notes.map(note => fill_in(note, cells, data))
      } else {
        []
      },
    }
  })
}

fn fill_in(note: Annotation, cells: [Cell], data: Grid) -> Note {
  value = cells[position_of(note.column, data)].text
  Note { column: note.column, text: note.text.replace(`{value}`, value) }
}

fn position_of(column: Str, data: Grid) -> Int {
  data.columns.find(column) else panic("a chart fits its table")
}

// ## What a drawing has to show

// Each value is the row's own cell in that series, or a gap if that's blank.
spec fn has_own_values(row: DrawnRow, columns: [Text], data: Grid) -> Bool {
  row.values.size == columns.size and every at, column in columns {
    data.cell(row.key, column) is some(cell) and row.values[at] == data.drawn(cell)
  }
}

// The row has the notes that name its key, in order, and no others.
spec fn has_own_notes(row: DrawnRow, chart: Definition, data: Grid) -> Bool {
  own = chart.annotations.filter(note => note.row == row.key)
  row.notes.size == own.size and every at, note in own {
    row.notes[at].column == note.column
      and data.cell(row.key, note.column) is some(cell)
      and row.notes[at].text == note.text.replace(`{value}`, cell.text)
  }
}
