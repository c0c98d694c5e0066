// Holds back a chart that relies on a contradicted correction, with `stale_correction`. Its tests
// are with the others on corrections, in src/corrections.tests.
//
// A correction carries over to uploads that its author hasn't seen, and one of those may contradict
// it.
import ../definition { Definition }
import ../fit { Corrected, Problem }
import ../replacement { Replacement }
import ../spelling { fold, is_spelling }

pub fn problems(chart: Definition, tables: Replacement) -> List<Problem> {
  claim result.is_empty() == has_no_stale_correction(chart, tables)

  if tables.is_corrected_for_new_table { return [] }
  stale_rows(chart, tables).map(row => Problem.stale_correction(Corrected { row }))
    + stale_columns(chart, tables).map(column => Problem.stale_correction(Corrected { column }))
}

fn stale_rows(chart: Definition, tables: Replacement) -> List<Text> {
  claim result.is_empty() == every key: Text {
    if chart.names_row(key) { not is_stale_row(key, chart, tables) }
  }

  label = chart.label else return []
  (_, old_at, new_at) = tables.matched_column(label) else return []
  if tables.before.key_columns.has(label) { return [] }
  Set.of(chart.named_rows()).keys().filter(key => {
    row = tables.matches.rows.matches.get(key) else return false
    row.by is :hand
      and not tables.before.rows[key][old_at].reads_as(tables.after.rows[row.to][new_at])
  })
}

fn stale_columns(chart: Definition, tables: Replacement) -> List<Text> {
  claim result.is_empty() == every name: Text {
    if chart.names_column(name) { not is_stale_column(name, tables) }
  }

  renamed = Set.of(chart.named_columns()).keys().filter(name => {
    tables.matches.columns.matches.get(name) is some(column)
      and column.by is :hand
      and fold(column.to) != fold(name)
  })

  if renamed.is_empty() { return [] }
  spellings = Set.of(tables.after.columns.map(name => fold(name)))
  renamed.filter(name => spellings.has(fold(name)))
}

// ## The rule

// Either the corrections were saved for this table, or it contradicts none that the chart relies
// on.
pub spec fn has_no_stale_correction(chart: Definition, tables: Replacement) -> Bool {
  tables.is_corrected_for_new_table
    or ((every key: Text {
      if chart.names_row(key) { not is_stale_row(key, chart, tables) }
    })
      and (every name: Text {
        if chart.names_column(name) { not is_stale_column(name, tables) }
      }))
}

// A correction matches the row to one with another label. A key column is expected to differ.
spec fn is_stale_row(key: Text, chart: Definition, tables: Replacement) -> Bool {
  row = tables.matches.rows.matches.get(key) else return false
  label = chart.label else return false
  column = tables.matches.columns.target(label) else return false
  if row.by is not :hand or tables.before.key_columns.has(label) { return false }
  was = tables.before.cell(key, label) else return true
  now = tables.after.cell(row.to, column) else return true
  not is_spelling(was.text, now.text)
}

// A correction matches the column to another name, though the new table has its own.
spec fn is_stale_column(name: Text, tables: Replacement) -> Bool {
  column = tables.matches.columns.matches.get(name) else return false
  column.by is :hand
    and not is_spelling(column.to, name)
    and any other in tables.after.columns { is_spelling(other, name) }
}
