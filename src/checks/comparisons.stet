// Holds back a chart when a figure that one of its claims compared is gone, with
// `comparison_incomplete`.
//
// A claim is judged without the blank and missing rows, but any of them could have made it false.
import ../definition { Definition }
import ../fit { MissingFigures, Problem }
import ../moving { is_safe_move }
import ../replacement { Replacement }
import ../selection { Selection }

pub fn problems(chart: Definition, tables: Replacement) -> List<Problem> {
  claim result.is_empty() == keeps_its_comparisons(chart, tables)

  names = Set.of(chart.compared_columns()).keys()
  names.filter_map(name => missing_figures(name, chart.rows, tables))
}

fn missing_figures(name: Text, shown: Selection, tables: Replacement) -> Problem? {
  claim (result is none) == keeps_figures(name, shown, tables)

  (column, old_at, new_at) = try tables.matched_column(name)
  rows_missing = tables.before.rows.count((key, cells) => {
    if not shown.has(key) or cells[old_at].value is not :number(_) { return false }
    row = tables.matches.rows.target(key) else return true
    tables.after.rows[row][new_at].value is :blank
  })

  if rows_missing == 0 { return none }
  :comparison_incomplete(MissingFigures { column, rows_missing })
}

// ## The rule

// Where a claim compares rows, each one that was shown with a number has a match that isn't blank.
pub spec fn keeps_its_comparisons(chart: Definition, tables: Replacement) -> Bool {
  every name: Text {
    if chart.compares_column(name) { keeps_figures(name, chart.rows, tables) }
  }
}

spec fn keeps_figures(name: Text, shown: Selection, tables: Replacement) -> Bool {
  column = tables.matches.columns.target(name) else return true
  every key, _ in tables.before.rows {
    if shown.has(key) and tables.before.cell(key, name)?.value is some(:number(_)) {
      tables.matches.rows.target(key) is some(row)
        and tables.after.cell(row, column) is some(cell)
        and cell.value is not :blank
    }
  }
}

// ## What follows from it

// An update never drops a figure that one of the chart's claims compared. The chart still shows its
// row, with a number in the column that the claim is now about.
pub proof fn a_comparison_keeps_its_figures(
  chart: Definition,
  moved: Definition,
  tables: Replacement,
  at: Size,
  key: Text,
) {
  require is_safe_move(chart, moved, tables) and at < chart.claims.size
  require chart.claims[at].relation is :highest | :lowest | :above_average | :below_average
  require chart.rows.has(key)
  require tables.before.cell(key, chart.claims[at].column)?.value is some(:number(_))
  claim tables.matches.rows.target(key) is some(row)
    and moved.rows.has(row)
    and tables.after.cell(row, moved.claims[at].column)?.value is some(:number(_))
}
