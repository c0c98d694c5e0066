// Holds back a chart if none of the rows that it shows has a match, with `no_matched_rows`.
//
// A table with no row in common is nearly always the wrong file, or has the wrong key.
import ../definition { Definition }
import ../fit { Problem }
import ../replacement { Replacement }

pub fn problems(chart: Definition, tables: Replacement) -> List<Problem> {
  claim result.is_empty() == keeps_a_row(chart, tables)

  has_match =
    tables.before.rows.any((key, _) => chart.rows.has(key) and tables.matches.rows.matches.has(key))
  if has_match { [] } else { [:no_matched_rows] }
}

// ## The rule

// Some row that the chart shows on its old table has a match.
pub spec fn keeps_a_row(chart: Definition, tables: Replacement) -> Bool {
  any key, _ in tables.before.rows { chart.rows.has(key) and tables.matches.rows.matches.has(key) }
}
