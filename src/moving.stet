// Moves a chart's references to a new table, and decides whether it's safe there.
import ./checks/comparisons
import ./checks/line_order
import ./checks/units
import ./claims { Claim }
import ./definition { Annotation, Definition, Highlight }
import ./fit { ChangedCell, Corrected, Problem }
import ./grid { Grid }
import ./matching { Corrections, Matching, Pairs }
import ./quotes { quote }
import ./replacement { Replacement }
import ./selection { Selection }
import ./spelling { fold, is_spelling }

// The chart is safe to update if there are no problems. Otherwise `definition` is a start for
// mending it by hand, in which what's unmatched has its old name, so that no note is dropped.
pub data Move { definition: Definition, problems: List<Problem> }

pub fn plan(chart: Definition, tables: Replacement) -> Move {
  claim is_carried_over(chart, result.definition, tables.matches)
  claim result.problems.is_empty() == is_safe_move(chart, result.definition, tables)

  moved = reattach(chart, tables.matches)
  problems = unmatched_references(chart, tables.matches)
    + all_rows_lost(chart, tables)
    + changed_rows(chart, tables)
    + units.problems(chart, tables)
    + line_order.problems(chart, tables)
    + comparisons.problems(chart, tables)
    + stale_corrections(chart, tables)
    + fit.problems(moved, tables.after)
  Move { definition: moved, problems: without_repeats(problems) }
}

// This can't be left to `fit.problems`, since an unmatched name may be in the new table with
// another meaning.
fn unmatched_references(chart: Definition, matches: Matching) -> List<Problem> {
  claim result.is_empty() == is_all_matched(chart, matches)

  rows = chart.named_rows().filter(row => not matches.rows.matches.has(row))
  columns = chart.named_columns().filter(column => not matches.columns.matches.has(column))
  fit.unmatched(rows, columns)
}

// A table with no row in common is nearly always the wrong file, or has the wrong key.
fn all_rows_lost(chart: Definition, tables: Replacement) -> List<Problem> {
  claim result.is_empty() == keeps_a_row(chart, tables)

  has_match =
    tables.before.rows.any((key, _) => chart.rows.has(key) and tables.matches.rows.matches.has(key))
  if has_match { [] } else { [:no_matched_rows] }
}

// A file can't show what a key means, and a rank, say, may have passed to another region. The sign
// of that is a change in the row's label, or in one of the cells that its key was made of.
fn changed_rows(chart: Definition, tables: Replacement) -> List<Problem> {
  claim result.is_empty() == names_the_same_rows(chart, tables)

  var columns = Set.of(tables.before.key_columns)
  if chart.label is some(name) { columns.add(name) }
  keys = Set.of(chart.named_rows()).keys()
  prove every key: Text { keys.has(key) == chart.names_row(key) }
  prove every name: Text {
    columns.has(name) == (chart.label == some(name) or tables.before.key_columns.has(name))
  }

  var found = List<Problem>()
  for name in columns {
    invariant found.is_empty() == every done in columns {
      _rest.has(done) or every key in keys { reads_the_same(key, done, tables) }
    }

    found.append(relabeled_cells(name, keys, tables))
  }

  found
}

fn relabeled_cells(name: Text, keys: [Text], tables: Replacement) -> List<Problem> {
  claim result.is_empty() == every key in keys { reads_the_same(key, name, tables) }

  (column, old_at, new_at) = tables.matched_column(name) else return []
  var found = List<Problem>()
  for at, key in keys {
    invariant found.is_empty() == every done in keys[..at] { reads_the_same(done, name, tables) }

    row = tables.matches.rows.matches.get(key) else continue
    if row.by is :hand { continue }
    (was, now) = (tables.before.rows[key][old_at], tables.after.rows[row.to][new_at])
    if was.reads_as(now) { continue }
    cell = ChangedCell { row: row.to, column, before: quote(was), after: quote(now) }
    found.push(:row_changed(cell))
  }

  found
}

// A correction carries over to uploads that its author hasn't seen, and one of those may contradict
// it.
fn stale_corrections(chart: Definition, tables: Replacement) -> List<Problem> {
  claim result.is_empty() == has_no_stale_correction(chart, tables)

  if tables.is_corrected_for_new_table { return [] }
  stale_rows(chart, tables).map(row => Problem.stale_correction(Corrected { row }))
    + stale_columns(chart, tables).map(column => Problem.stale_correction(Corrected { column }))
}

fn stale_rows(chart: Definition, tables: Replacement) -> List<Text> {
  claim result.is_empty() == every key: Text {
    if chart.names_row(key) { not is_stale_row(key, chart, tables) }
  }

  label = chart.label else return []
  (_, old_at, new_at) = tables.matched_column(label) else return []
  if tables.before.key_columns.has(label) { return [] }
  Set.of(chart.named_rows()).keys().filter(key => {
    row = tables.matches.rows.matches.get(key) else return false
    row.by is :hand
      and not tables.before.rows[key][old_at].reads_as(tables.after.rows[row.to][new_at])
  })
}

fn stale_columns(chart: Definition, tables: Replacement) -> List<Text> {
  claim result.is_empty() == every name: Text {
    if chart.names_column(name) { not is_stale_column(name, tables) }
  }

  renamed = Set.of(chart.named_columns()).keys().filter(name => {
    tables.matches.columns.matches.get(name) is some(column)
      and column.by is :hand
      and fold(column.to) != fold(name)
  })

  if renamed.is_empty() { return [] }
  spellings = Set.of(tables.after.columns.map(name => fold(name)))
  renamed.filter(name => spellings.has(fold(name)))
}

fn without_repeats(problems: [Problem]) -> List<Problem> { Set.of(problems).keys() }

fn reattach(chart: Definition, matches: Matching) -> Definition {
  claim is_carried_over(chart, result, matches)

  Definition {
    kind: chart.kind,
    series: chart.series.map(column => new_name(column, matches.columns)),
    label: chart.label.map(column => new_name(column, matches.columns)),
    rows: reattach_selection(chart.rows, matches.rows),
    highlights: chart.highlights.map(highlight => match highlight {
      :row(key) => Highlight.row(new_name(key, matches.rows))
      :column(name) => Highlight.column(new_name(name, matches.columns))
    }),
    annotations: chart.annotations.map(note => Annotation {
      row: new_name(note.row, matches.rows),
      column: new_name(note.column, matches.columns),
      text: note.text,
    }),
    claims: chart.claims.map(said => Claim {
      row: new_name(said.row, matches.rows),
      column: new_name(said.column, matches.columns),
      relation: said.relation,
    }),
  }
}

fn reattach_selection(shown: Selection, rows: Pairs) -> Selection {
  claim is_same_selection(shown, result, rows)

  match shown {
    :all => :all
    :only(keys) => :only(Set.of(keys.map(key => new_name(key, rows))))
    :except(keys) => :except(Set.of(keys.map(key => new_name(key, rows))))
  }
}

fn new_name(name: Text, pairs: Pairs) -> Text { pairs.target(name) else name }

// ## What a move has to do

pub spec fn is_all_matched(chart: Definition, matches: Matching) -> Bool {
  (every key: Text {
    if chart.names_row(key) { matches.rows.matches.has(key) }
  })
    and (every name: Text {
      if chart.names_column(name) { matches.columns.matches.has(name) }
    })
}

// Each row that the chart names reads as it did in the chart's label and the old key's columns,
// unless a person matched it.
spec fn names_the_same_rows(chart: Definition, tables: Replacement) -> Bool {
  every key: Text {
    every name: Text {
      if chart.names_row(key)
          and (chart.label == some(name) or tables.before.key_columns.has(name)) {
        reads_the_same(key, name, tables)
      }
    }
  }
}

spec fn reads_the_same(key: Text, name: Text, tables: Replacement) -> Bool {
  row = tables.matches.rows.matches.get(key) else return true
  column = tables.matches.columns.target(name) else return true
  if row.by is :hand { return true }
  was = tables.before.cell(key, name) else return false
  now = tables.after.cell(row.to, column) else return false
  is_spelling(was.text, now.text)
}

// Either the corrections were saved for this table, or it contradicts none that the chart relies
// on.
spec fn has_no_stale_correction(chart: Definition, tables: Replacement) -> Bool {
  tables.is_corrected_for_new_table
    or ((every key: Text {
      if chart.names_row(key) { not is_stale_row(key, chart, tables) }
    })
      and (every name: Text {
        if chart.names_column(name) { not is_stale_column(name, tables) }
      }))
}

// A correction matches the row to one with another label. A key column is expected to differ.
spec fn is_stale_row(key: Text, chart: Definition, tables: Replacement) -> Bool {
  row = tables.matches.rows.matches.get(key) else return false
  label = chart.label else return false
  column = tables.matches.columns.target(label) else return false
  if row.by is not :hand or tables.before.key_columns.has(label) { return false }
  was = tables.before.cell(key, label) else return true
  now = tables.after.cell(row.to, column) else return true
  not is_spelling(was.text, now.text)
}

// A correction matches the column to another name, though the new table has its own.
spec fn is_stale_column(name: Text, tables: Replacement) -> Bool {
  column = tables.matches.columns.matches.get(name) else return false
  column.by is :hand
    and not is_spelling(column.to, name)
    and any other in tables.after.columns { is_spelling(other, name) }
}

// Some row that the chart shows on its old table has a match.
spec fn keeps_a_row(chart: Definition, tables: Replacement) -> Bool {
  any key, _ in tables.before.rows { chart.rows.has(key) and tables.matches.rows.matches.has(key) }
}

// `moved` is `chart` carried over to the same rows, with nothing unmatched, and it holds up on the
// new table.
pub spec fn is_safe_move(chart: Definition, moved: Definition, tables: Replacement) -> Bool {
  is_carried_over(chart, moved, tables.matches)
    and is_all_matched(chart, tables.matches)
    and names_the_same_rows(chart, tables)
    and units.keeps_its_units(chart, tables)
    and line_order.keeps_its_order(chart, tables)
    and comparisons.keeps_its_comparisons(chart, tables)
    and has_no_stale_correction(chart, tables)
    and keeps_a_row(chart, tables)
    and fit.fits(moved, tables.after)
    and fit.can_be_drawn(moved, tables.after)
}

spec fn follows(was: Text, now: Text, pairs: Pairs) -> Bool {
  if pairs.matches.get(was) is some(found) { now == found.to } else { now == was }
}

spec fn is_same_selection(shown: Selection, moved: Selection, rows: Pairs) -> Bool {
  match shown {
    :all => moved is :all
    :only(was) => moved is :only(now) and has_same_rows(was, now, rows)
    :except(was) => moved is :except(now) and has_same_rows(was, now, rows)
  }
}

spec fn has_same_rows(was: Set<Text>, now: Set<Text>, rows: Pairs) -> Bool {
  every key: Text {
    now.has(key) == any earlier in was { follows(earlier, key, rows) }
  }
}

// Nothing is lost or reworded, and each reference points to its match.
pub spec fn is_carried_over(chart: Definition, moved: Definition, matches: Matching) -> Bool {
  moved.kind == chart.kind
    and is_same_selection(chart.rows, moved.rows, matches.rows)
    and (if chart.label is some(was) {
      moved.label is some(now) and follows(was, now, matches.columns)
    } else {
      moved.label is none
    })
    and moved.series.size == chart.series.size
    and moved.highlights.size == chart.highlights.size
    and moved.annotations.size == chart.annotations.size
    and moved.claims.size == chart.claims.size
    and (every at, name in chart.series { follows(name, moved.series[at], matches.columns) })
    and (every at, highlight in chart.highlights {
      match highlight {
        :row(was) => moved.highlights[at] is :row(now) and follows(was, now, matches.rows)
        :column(was) => moved.highlights[at] is :column(now) and follows(was, now, matches.columns)
      }
    })
    and (every at, note in chart.annotations {
      follows(note.row, moved.annotations[at].row, matches.rows)
        and follows(note.column, moved.annotations[at].column, matches.columns)
        and moved.annotations[at].text == note.text
    })
    and (every at, said in chart.claims {
      follows(said.row, moved.claims[at].row, matches.rows)
        and follows(said.column, moved.claims[at].column, matches.columns)
        and moved.claims[at].relation == said.relation
    })
}

// A note about a region that's in both tables is still about that region, whatever the order of the
// rows and whatever corrections were made.
pub proof fn a_note_keeps_its_row(
  chart: Definition,
  tables: Replacement,
  fixes: Corrections,
  at: Size,
) {
  require at < chart.annotations.size
  require tables.before.rows.has(chart.annotations[at].row)
  require tables.after.rows.has(chart.annotations[at].row)
  claim if matching.between(tables.before, tables.after, fixes) returns matches {
    if plan(chart, Replacement { ..tables, matches }) returns move {
      move.definition.annotations[at].row == chart.annotations[at].row
    }
  }
}

// What a reader sees beside a row.
spec fn label_of(key: Text, chart: Definition, data: Grid) -> Text? {
  column = chart.label else return key
  data.cell(key, column)?.text
}

// An update never moves a note, a highlight or a claim to a row with another label, unless a person
// matched those rows. If they did that for another table, only a label that's part of the key may
// differ.
pub proof fn a_mark_keeps_its_label(
  chart: Definition,
  moved: Definition,
  tables: Replacement,
  fixes: Corrections,
  key: Text,
) {
  require chart.marks_row(key)
  require not fixes.rows.has(key)
    or (not tables.is_corrected_for_new_table
      and chart.label is some(label)
      and not tables.before.key_columns.has(label))
  claim if matching.between(tables.before, tables.after, fixes) returns matches {
    if is_safe_move(chart, moved, Replacement { ..tables, matches }) {
      matches.rows.target(key) is some(row)
        and label_of(key, chart, tables.before) is some(was)
        and label_of(row, moved, tables.after) is some(now)
        and is_spelling(was, now)
    }
  }
}

// An update never hides a row that the chart showed, or shows one that it left out. A row that's
// new is shown unless the chart lists its rows with `only`.
pub proof fn a_move_shows_the_same_rows(chart: Definition, tables: Replacement) {
  require is_all_matched(chart, tables.matches)
  claim if plan(chart, tables) returns move {
    every key, found in tables.matches.rows.matches {
      move.definition.rows.has(found.to) == chart.rows.has(key)
    }
  }

  claim if plan(chart, tables) returns move {
    every key: Text {
      if tables.matches.rows.is_new(key) {
        move.definition.rows.has(key) == (chart.rows is not :only(_))
      }
    }
  }
}
