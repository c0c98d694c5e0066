// Holds back a chart whose figures have another unit, with `unit_changed`.
//
// A chart's words take its units for granted, as "{value}%" does. A correction only says which
// column is which, so it makes no difference here.
import ../definition { Definition }
import ../fit { ChangedUnit, Problem }
import ../moving { is_safe_move }
import ../replacement { Replacement }

pub fn problems(chart: Definition, tables: Replacement) -> List<Problem> {
  claim result.is_empty() == keeps_its_units(chart, tables)

  Set.of(chart.measured_columns()).keys().filter_map(name => unit_change(name, tables))
}

fn unit_change(name: Text, tables: Replacement) -> Problem? {
  claim (result is none) == has_the_same_unit(name, tables)

  column = try tables.matches.columns.target(name)
  (before, after) = (tables.before.unit(name), tables.after.unit(column))
  if before == after
      or not tables.before.has_numbers(name)
      or not tables.after.has_numbers(column) {
    return none
  }

  :unit_changed(ChangedUnit { column, before, after })
}

// ## The rule

// Each column that the chart plots, or has a note or a claim on, has the unit that it had, if it
// has numbers in both tables.
pub spec fn keeps_its_units(chart: Definition, tables: Replacement) -> Bool {
  every name: Text {
    if chart.measures_column(name) { has_the_same_unit(name, tables) }
  }
}

spec fn has_the_same_unit(name: Text, tables: Replacement) -> Bool {
  column = tables.matches.columns.target(name) else return true
  if tables.before.has_numbers(name) and tables.after.has_numbers(column) {
    tables.before.unit(name) == tables.after.unit(column)
  }
}

// ## What follows from it

// An update never changes the unit of a chart's figures: those of a series, one that a claim is
// about, or one under a note.
pub proof fn figures_keep_their_unit(chart: Definition, moved: Definition, tables: Replacement) {
  require fit.fits(chart, tables.before) and fit.can_be_drawn(chart, tables.before)
  require is_safe_move(chart, moved, tables)
  claim every at, name in chart.series {
    tables.before.unit(name) == tables.after.unit(moved.series[at])
  }

  claim every at, said in chart.claims {
    tables.before.unit(said.column) == tables.after.unit(moved.claims[at].column)
  }

  claim every at, note in chart.annotations {
    now = moved.annotations[at]
    if tables.before.cell(note.row, note.column)?.value is some(:number(_))
        and tables.after.cell(now.row, now.column)?.value is some(:number(_)) {
      tables.before.unit(note.column) == tables.after.unit(now.column)
    }
  }
}
