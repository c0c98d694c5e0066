// Plans a chart's move to a new table, and decides whether it's safe there. Each check on what has
// changed between the tables has a file in checks/, with its spec and its proofs.
import ./checks/comparisons
import ./checks/labels
import ./checks/line_order
import ./checks/lost_rows
import ./checks/stale_corrections
import ./checks/units
import ./definition { Definition }
import ./fit { Problem }
import ./references
import ./replacement { Replacement }

// The chart is safe to update if there are no problems. Otherwise `definition` is a start for
// mending it by hand, in which what's unmatched has its old name, so that no note is dropped.
pub data Move { definition: Definition, problems: List<Problem> }

pub fn plan(chart: Definition, tables: Replacement) -> Move {
  claim references.is_carried_over(chart, result.definition, tables.matches)
  claim result.problems.is_empty() == is_safe_move(chart, result.definition, tables)

  moved = references.reattach(chart, tables.matches)
  problems = references.unmatched(chart, tables.matches)
    + lost_rows.problems(chart, tables)
    + labels.problems(chart, tables)
    + units.problems(chart, tables)
    + line_order.problems(chart, tables)
    + comparisons.problems(chart, tables)
    + stale_corrections.problems(chart, tables)
    + fit.problems(moved, tables.after)
  Move { definition: moved, problems: without_repeats(problems) }
}

fn without_repeats(problems: [Problem]) -> List<Problem> { Set.of(problems).keys() }

// `moved` is `chart` carried over to the same rows, with nothing unmatched, and it holds up on the
// new table.
pub spec fn is_safe_move(chart: Definition, moved: Definition, tables: Replacement) -> Bool {
  references.is_carried_over(chart, moved, tables.matches)
    and references.is_all_matched(chart, tables.matches)
    and labels.names_the_same_rows(chart, tables)
    and units.keeps_its_units(chart, tables)
    and line_order.keeps_its_order(chart, tables)
    and comparisons.keeps_its_comparisons(chart, tables)
    and stale_corrections.has_no_stale_correction(chart, tables)
    and lost_rows.keeps_a_row(chart, tables)
    and fit.fits(moved, tables.after)
    and fit.can_be_drawn(moved, tables.after)
}
