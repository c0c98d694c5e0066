// Whether a chart's definition fits a table, and if it doesn't, why not.
import format
import json { Json }
import ./claims { Claim }
import ./definition { Annotation, Definition }
import ./grid { Grid }
import ./notation { Unit }
import ./quotes { Quote, quote }
import ./selection { Selection }

pub type Problem =
  | unmatched_row(InRow)
  | unmatched_column(InColumn)
  | no_matched_rows
  | row_changed(ChangedCell)
  | unit_changed(ChangedUnit)
  | order_changed
  | comparison_incomplete(MissingFigures)
  | stale_correction(Corrected)
  | false_claim(FalseClaim)
  | row_not_shown(InRow)
  | no_value(InCell)
  | not_a_number(InCell)
  | empty_series(InColumn)

pub Problem is Json { tag = :member("problem") }

pub data InRow { row: Text }
pub data InColumn { column: Text }
pub data InCell { row: Text, column: Text }

// It has one of the two, as the old table names it.
pub data Corrected { row: Text? = none, column: Text? = none }

// `row` and `column` are as the new table names them.
pub data ChangedCell { row: Text, column: Text, before: Quote, after: Quote }
pub data ChangedUnit { column: Text, before: Unit?, after: Unit? }
pub ChangedUnit is Json { writes_null = true }
pub data MissingFigures { column: Text, rows_missing: Int }

pub data FalseClaim { said: format.Flat<Claim>, value: Quote }

// Every row and column that the chart points to is in the table, and every claim is true.
pub spec fn fits(chart: Definition, data: Grid) -> Bool {
  (every key: Text {
    if chart.names_row(key) { data.rows.has(key) }
  })
    and (every name: Text {
      if chart.names_column(name) { data.columns.has(name) }
    })
    and (every said in chart.claims { claims.is_true(said, data, chart.rows) })
}

// Marks are on rows that are shown, notes are on cells that have something in them, and each series
// has numbers and no words.
pub spec fn can_be_drawn(chart: Definition, data: Grid) -> Bool {
  (every key: Text {
    if chart.marks_row(key) { chart.rows.has(key) }
  })
    and (every note in chart.annotations {
      data.cell(note.row, note.column)?.value is not some(:blank)
    })
    and (every column in chart.series { can_be_plotted(column, data, chart.rows) })
}

spec fn can_be_plotted(column: Str, data: Grid, shown: Selection) -> Bool {
  at = data.columns.find(column) else return true
  (any key, cells in data.rows { shown.has(key) and cells[at].value is :number(_) })
    and (every key, cells in data.rows { not shown.has(key) or cells[at].value is not :words })
}

pub fn problems(chart: Definition, data: Grid) -> List<Problem> {
  claim result.is_empty() == (fits(chart, data) and can_be_drawn(chart, data))

  missing_references(chart, data) + false_claims(chart, data) + drawing_problems(chart, data)
}

fn missing_references(chart: Definition, data: Grid) -> List<Problem> {
  rows = chart.named_rows().filter(row => not data.rows.has(row))
  columns = chart.named_columns().filter(column => not data.columns.has(column))
  unmatched(rows, columns)
}

pub fn unmatched(rows: [Text], columns: [Text]) -> List<Problem> {
  rows.map(row => Problem.unmatched_row(InRow { row }))
    + columns.map(column => Problem.unmatched_column(InColumn { column }))
}

// A claim about a cell that's missing is left out, since it's reported as unmatched.
fn false_claims(chart: Definition, data: Grid) -> List<Problem> {
  claim result.is_empty() == every said in chart.claims {
    data.cell(said.row, said.column) is none or claims.is_true(said, data, chart.rows)
  }

  var found = List<Problem>()
  for said in chart.claims {
    if data.cell(said.row, said.column) is some(cell) and not said.holds(data, chart.rows) {
      found.push(:false_claim(FalseClaim { said: format.Flat(said), value: quote(cell) }))
    }
  }

  found
}

// What would leave a mark with nothing under it, or a series with nothing to plot.
fn drawing_problems(chart: Definition, data: Grid) -> List<Problem> {
  claim result.is_empty() == can_be_drawn(chart, data)

  hidden = chart.marked_rows().filter(row => not chart.rows.has(row))
  hidden.map(row => Problem.row_not_shown(InRow { row }))
    + chart.annotations.filter_map(note => annotation_problem(note, data))
    + chart.series.filter_map(column => series_problem(column, data, chart.rows))
}

fn annotation_problem(note: Annotation, data: Grid) -> Problem? {
  cell = try data.cell(note.row, note.column)
  if cell.value is not :blank { return none }
  :no_value(InCell { row: note.row, column: note.column })
}

fn series_problem(column: Str, data: Grid, shown: Selection) -> Problem? {
  claim (result is none) == can_be_plotted(column, data, shown)

  at = try data.columns.find(column)
  var has_number = false
  for row, cells in data.rows {
    match cells[at].value {
      :blank => {}
      :number(_) => has_number = has_number or shown.has(row)
      :words => if shown.has(row) { return :not_a_number(InCell { row, column }) }
    }
  }

  if has_number { none } else { :empty_series(InColumn { column }) }
}
