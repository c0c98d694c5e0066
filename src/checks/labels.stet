// Holds back a chart when a key that it names now means another row, with `row_changed`.
//
// A file can't show what a key means, and a rank, say, may have passed to another region. The sign
// of that is a change in the row's label, or in one of the cells that its key was made of.
import ../definition { Definition }
import ../fit { ChangedCell, Problem }
import ../grid { Grid }
import ../matching { Corrections }
import ../moving { is_safe_move }
import ../quotes { quote }
import ../replacement { Replacement }
import ../spelling { is_spelling }

pub fn problems(chart: Definition, tables: Replacement) -> List<Problem> {
  claim result.is_empty() == names_the_same_rows(chart, tables)

  var columns = Set.of(tables.before.key_columns)
  if chart.label is some(name) { columns.add(name) }
  keys = Set.of(chart.named_rows()).keys()
  prove every key: Text { keys.has(key) == chart.names_row(key) }
  prove every name: Text {
    columns.has(name) == (chart.label == some(name) or tables.before.key_columns.has(name))
  }

  var found = List<Problem>()
  for name in columns {
    invariant found.is_empty() == every done in columns {
      _rest.has(done) or every key in keys { reads_the_same(key, done, tables) }
    }

    found.append(relabeled_cells(name, keys, tables))
  }

  found
}

fn relabeled_cells(name: Text, keys: [Text], tables: Replacement) -> List<Problem> {
  claim result.is_empty() == every key in keys { reads_the_same(key, name, tables) }

  (column, old_at, new_at) = tables.matched_column(name) else return []
  var found = List<Problem>()
  for at, key in keys {
    invariant found.is_empty() == every done in keys[..at] { reads_the_same(done, name, tables) }

    row = tables.matches.rows.matches.get(key) else continue
    if row.by is :hand { continue }
    (was, now) = (tables.before.rows[key][old_at], tables.after.rows[row.to][new_at])
    if was.reads_as(now) { continue }
    cell = ChangedCell { row: row.to, column, before: quote(was), after: quote(now) }
    found.push(:row_changed(cell))
  }

  found
}

// ## The rule

// Each row that the chart names reads as it did in the chart's label and the old key's columns,
// unless a person matched it.
pub spec fn names_the_same_rows(chart: Definition, tables: Replacement) -> Bool {
  every key: Text {
    every name: Text {
      if chart.names_row(key)
          and (chart.label == some(name) or tables.before.key_columns.has(name)) {
        reads_the_same(key, name, tables)
      }
    }
  }
}

spec fn reads_the_same(key: Text, name: Text, tables: Replacement) -> Bool {
  row = tables.matches.rows.matches.get(key) else return true
  column = tables.matches.columns.target(name) else return true
  if row.by is :hand { return true }
  was = tables.before.cell(key, name) else return false
  now = tables.after.cell(row.to, column) else return false
  is_spelling(was.text, now.text)
}

// ## What follows from it

// What a reader sees beside a row.
spec fn label_of(key: Text, chart: Definition, data: Grid) -> Text? {
  column = chart.label else return key
  data.cell(key, column)?.text
}

// An update never moves a note, a highlight or a claim to a row with another label, unless a person
// matched those rows. If they did that for another table, only a label that's part of the key may
// differ.
pub proof fn a_mark_keeps_its_label(
  chart: Definition,
  moved: Definition,
  tables: Replacement,
  fixes: Corrections,
  key: Text,
) {
  require chart.marks_row(key)
  require not fixes.rows.has(key)
    or (not tables.is_corrected_for_new_table
      and chart.label is some(label)
      and not tables.before.key_columns.has(label))
  claim if matching.between(tables.before, tables.after, fixes) returns matches {
    if is_safe_move(chart, moved, Replacement { ..tables, matches }) {
      matches.rows.target(key) is some(row)
        and label_of(key, chart, tables.before) is some(was)
        and label_of(row, moved, tables.after) is some(now)
        and is_spelling(was, now)
    }
  }
}
