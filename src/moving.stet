// Moves a chart's references to a new table, and decides whether it's safe there.
import ./claims { Claim }
import ./definition { Annotation, Definition, Highlight }
import ./fit { ChangedCell, ChangedUnit, Corrected, MissingFigures, Problem }
import ./grid { Grid }
import ./matching { Corrections, Matching, Pairs }
import ./spelling { fold, is_spelling }
import ./quotes { quote }
import ./selection { Selection }

// The chart is safe to update if there are no problems. Otherwise `definition` is a start for
// mending it by hand, in which what's unmatched has its old name, so that no note is dropped.
pub data Move { definition: Definition, problems: List<Problem> }

pub fn plan(chart: Definition, from: Grid, to: Grid, matches: Matching) -> Move {
  claim is_carried_over(chart, result.definition, matches)
  claim result.problems.is_empty() == is_safe_move(chart, result.definition, from, to, matches)

  moved = reattach(chart, matches)
  problems = unmatched_references(chart, matches)
    + all_rows_lost(chart, from, matches)
    + changed_rows(chart, from, to, matches)
    + changed_units(chart, from, to, matches)
    + changed_order(chart, from, to, matches)
    + incomplete_comparisons(chart, from, to, matches)
    + stale_corrections(chart, from, to, matches)
    + fit.problems(moved, to)
  Move { definition: moved, problems: without_repeats(problems) }
}

// This can't be left to `fit.problems`, since an unmatched name may be in the new table with
// another meaning.
fn unmatched_references(chart: Definition, matches: Matching) -> List<Problem> {
  claim result.is_empty() == is_all_matched(chart, matches)

  rows = chart.named_rows().filter(row => not matches.rows.matches.has(row))
  columns = chart.named_columns().filter(column => not matches.columns.matches.has(column))
  fit.unmatched(rows, columns)
}

// A table with no row in common is nearly always the wrong file, or has the wrong key.
fn all_rows_lost(chart: Definition, from: Grid, matches: Matching) -> List<Problem> {
  claim result.is_empty() == keeps_a_row(chart, from, matches)

  has_match = from.rows.any((key, _) => chart.rows.has(key) and matches.rows.matches.has(key))
  if has_match { [] } else { [:no_matched_rows] }
}

// A file can't show what a key means, and a rank, say, may have passed to another region. The sign
// of that is a change in the row's label, or in one of the cells that its key was made of.
fn changed_rows(chart: Definition, from: Grid, to: Grid, matches: Matching) -> List<Problem> {
  claim result.is_empty() == names_the_same_rows(chart, from, to, matches)

  var columns = Set.of(from.key_columns)
  if chart.label is some(name) { columns.add(name) }
  keys = Set.of(chart.named_rows()).keys()
  prove every key: Text { keys.has(key) == chart.names_row(key) }
  prove every name: Text {
    columns.has(name) == (chart.label == some(name) or from.key_columns.has(name))
  }

  var found = List<Problem>()
  for name in columns {
    invariant found.is_empty() == every done in columns {
      _rest.has(done) or every key in keys { reads_the_same(key, done, from, to, matches) }
    }

    found.append(changes_in(name, keys, from, to, matches))
  }

  found
}

fn changes_in(name: Text, keys: [Text], from: Grid, to: Grid, matches: Matching) -> List<Problem> {
  claim result.is_empty() == every key in keys { reads_the_same(key, name, from, to, matches) }

  column = matches.columns.target(name) else return []
  old_at = from.columns.find(name) else panic("a match is from the old table")
  new_at = to.columns.find(column) else panic("a match is in the new table")
  keys.filter_map(key => {
    row = try matches.rows.matches.get(key)
    if row.by is :hand { return none }
    (was, now) = (from.rows[key][old_at], to.rows[row.to][new_at])
    if was.reads_as(now) { return none }
    Problem.row_changed(ChangedCell { row: row.to, column, before: quote(was), after: quote(now) })
  })
}

// A chart's words take its units for granted, as "{value}%" does. A correction only says which
// column is which, so it makes no difference here.
fn changed_units(chart: Definition, from: Grid, to: Grid, matches: Matching) -> List<Problem> {
  claim result.is_empty() == keeps_its_units(chart, from, to, matches)

  Set.of(chart.measured_columns()).keys().filter_map(name => unit_change(name, from, to, matches))
}

fn unit_change(name: Text, from: Grid, to: Grid, matches: Matching) -> Problem? {
  claim (result is none) == has_the_same_unit(name, from, to, matches)

  column = try matches.columns.target(name)
  (before, after) = (from.unit(name), to.unit(column))
  if before == after or not from.has_numbers(name) or not to.has_numbers(column) { return none }
  :unit_changed(ChangedUnit { column, before, after })
}

// A line joins its points in the table's order, so a file that's sorted another way redraws it.
fn changed_order(chart: Definition, from: Grid, to: Grid, matches: Matching) -> List<Problem> {
  claim result.is_empty() == keeps_its_order(chart, from, to, matches)

  if chart.kind is not :line { return [] }
  new_places = from.rows.map((key, _) => {
    if not chart.rows.has(key) { return none }
    to.rows.position(try matches.rows.target(key)) else panic("a match is in the new table")
  })

  if is_rising(new_places) { [] } else { [:order_changed] }
}

fn is_rising(places: [Int?]) -> Bool {
  claim result == every later in 0..places.size {
    every earlier in 0..later {
      if places[earlier] is some(left) and places[later] is some(right) { left < right }
    }
  }

  var last: Int? = none
  for place in places {
    right = place else continue
    if last is some(left) and left >= right { return false }
    last = right
  }

  true
}

// A claim is judged without the blank and missing rows, but any of them could have made it false.
fn incomplete_comparisons(
  chart: Definition,
  from: Grid,
  to: Grid,
  matches: Matching,
) -> List<Problem> {
  claim result.is_empty() == keeps_its_comparisons(chart, from, to, matches)

  names = Set.of(chart.compared_columns()).keys()
  names.filter_map(name => missing_figures(name, chart.rows, from, to, matches))
}

fn missing_figures(
  name: Text,
  shown: Selection,
  from: Grid,
  to: Grid,
  matches: Matching,
) -> Problem? {
  claim (result is none) == keeps_figures(name, shown, from, to, matches)

  column = try matches.columns.target(name)
  old_at = from.columns.find(name) else panic("a match is from the old table")
  new_at = to.columns.find(column) else panic("a match is in the new table")
  rows_missing = from.rows.count((key, cells) => {
    if not shown.has(key) or cells[old_at].value is not :number(_) { return false }
    row = matches.rows.target(key) else return true
    to.rows[row][new_at].value is :blank
  })

  if rows_missing == 0 { return none }
  :comparison_incomplete(MissingFigures { column, rows_missing })
}

// A correction carries over to uploads that its author hasn't seen, and one of those may contradict
// it.
fn stale_corrections(chart: Definition, from: Grid, to: Grid, matches: Matching) -> List<Problem> {
  claim result.is_empty() == has_no_stale_correction(chart, from, to, matches)

  if matches.is_confirmed { return [] }
  stale_rows(chart, from, to, matches).map(row => Problem.stale_correction(Corrected { row }))
    + stale_columns(chart, to, matches)
      .map(column => Problem.stale_correction(Corrected { column }))
}

fn stale_rows(chart: Definition, from: Grid, to: Grid, matches: Matching) -> List<Text> {
  claim result.is_empty() == every key: Text {
    if chart.names_row(key) { not is_stale_row(key, chart, from, to, matches) }
  }

  label = chart.label else return []
  column = matches.columns.target(label) else return []
  if from.key_columns.has(label) { return [] }
  old_at = from.columns.find(label) else panic("a match is from the old table")
  new_at = to.columns.find(column) else panic("a match is in the new table")
  Set.of(chart.named_rows()).keys().filter(key => {
    row = matches.rows.matches.get(key) else return false
    row.by is :hand and not from.rows[key][old_at].reads_as(to.rows[row.to][new_at])
  })
}

fn stale_columns(chart: Definition, to: Grid, matches: Matching) -> List<Text> {
  claim result.is_empty() == every name: Text {
    if chart.names_column(name) { not is_stale_column(name, to, matches) }
  }

  renamed = Set.of(chart.named_columns()).keys().filter(name => {
    matches.columns.matches.get(name) is some(column)
      and column.by is :hand
      and fold(column.to) != fold(name)
  })

  if renamed.is_empty() { return [] }
  spellings = Set.of(to.columns.map(name => fold(name)))
  renamed.filter(name => spellings.has(fold(name)))
}

fn without_repeats(problems: [Problem]) -> List<Problem> { Set.of(problems).keys() }

fn reattach(chart: Definition, matches: Matching) -> Definition {
  claim is_carried_over(chart, result, matches)

  Definition {
    kind: chart.kind,
    series: chart.series.map(column => new_name(column, matches.columns)),
    label: chart.label.map(column => new_name(column, matches.columns)),
    rows: reattach_selection(chart.rows, matches.rows),
    highlights: chart.highlights.map(highlight => match highlight {
      :row(key) => Highlight.row(new_name(key, matches.rows))
      :column(name) => Highlight.column(new_name(name, matches.columns))
    }),
    annotations: chart.annotations.map(note => Annotation {
      row: new_name(note.row, matches.rows),
      column: new_name(note.column, matches.columns),
      text: note.text,
    }),
    claims: chart.claims.map(said => Claim {
      row: new_name(said.row, matches.rows),
      column: new_name(said.column, matches.columns),
      relation: said.relation,
    }),
  }
}

fn reattach_selection(shown: Selection, rows: Pairs) -> Selection {
  claim is_same_selection(shown, result, rows)

  match shown {
    :all => :all
    :only(keys) => :only(Set.of(keys.map(key => new_name(key, rows))))
    :except(keys) => :except(Set.of(keys.map(key => new_name(key, rows))))
  }
}

fn new_name(name: Text, pairs: Pairs) -> Text { pairs.target(name) else name }

// ## What a move has to do

pub spec fn is_all_matched(chart: Definition, matches: Matching) -> Bool {
  (every key: Text {
    if chart.names_row(key) { matches.rows.matches.has(key) }
  })
    and (every name: Text {
      if chart.names_column(name) { matches.columns.matches.has(name) }
    })
}

// Each row that the chart names reads as it did in the chart's label and the old key's columns,
// unless a person matched it.
spec fn names_the_same_rows(chart: Definition, from: Grid, to: Grid, matches: Matching) -> Bool {
  every key: Text {
    every name: Text {
      if chart.names_row(key) and (chart.label == some(name) or from.key_columns.has(name)) {
        reads_the_same(key, name, from, to, matches)
      }
    }
  }
}

spec fn reads_the_same(key: Text, name: Text, from: Grid, to: Grid, matches: Matching) -> Bool {
  row = matches.rows.matches.get(key) else return true
  column = matches.columns.target(name) else return true
  if row.by is :hand { return true }
  was = from.cell(key, name) else return false
  now = to.cell(row.to, column) else return false
  is_spelling(was.text, now.text)
}

// Each column that the chart plots, or has a note or a claim on, has the unit that it had, if it
// has numbers in both tables.
spec fn keeps_its_units(chart: Definition, from: Grid, to: Grid, matches: Matching) -> Bool {
  every name: Text {
    if chart.measures_column(name) { has_the_same_unit(name, from, to, matches) }
  }
}

spec fn has_the_same_unit(name: Text, from: Grid, to: Grid, matches: Matching) -> Bool {
  column = matches.columns.target(name) else return true
  if from.has_numbers(name) and to.has_numbers(column) { from.unit(name) == to.unit(column) }
}

// No two rows that a line shows on its old table have their matches in the opposite order.
spec fn keeps_its_order(chart: Definition, from: Grid, to: Grid, matches: Matching) -> Bool {
  chart.kind is not :line or every later in 0..from.rows.size {
    every earlier in 0..later {
      (first, second) = (from.rows.key_at(earlier), from.rows.key_at(later))
      if chart.rows.has(first) and chart.rows.has(second) {
        stays_before(first, second, to, matches)
      }
    }
  }
}

spec fn stays_before(first: Text, second: Text, to: Grid, matches: Matching) -> Bool {
  one = matches.rows.target(first) else return true
  other = matches.rows.target(second) else return true
  to.rows.position(one) is some(left) and to.rows.position(other) is some(right) and left < right
}

// Where a claim compares rows, each one that was shown with a number has a match that isn't blank.
spec fn keeps_its_comparisons(chart: Definition, from: Grid, to: Grid, matches: Matching) -> Bool {
  every name: Text {
    if chart.compares_column(name) { keeps_figures(name, chart.rows, from, to, matches) }
  }
}

spec fn keeps_figures(
  name: Text,
  shown: Selection,
  from: Grid,
  to: Grid,
  matches: Matching,
) -> Bool {
  column = matches.columns.target(name) else return true
  every key, _ in from.rows {
    if shown.has(key) and from.cell(key, name)?.value is some(:number(_)) {
      matches.rows.target(key) is some(row)
        and to.cell(row, column) is some(cell)
        and cell.value is not :blank
    }
  }
}

// Either the corrections were saved for this table, or it contradicts none that the chart relies
// on.
spec fn has_no_stale_correction(
  chart: Definition,
  from: Grid,
  to: Grid,
  matches: Matching,
) -> Bool {
  matches.is_confirmed
    or ((every key: Text {
      if chart.names_row(key) { not is_stale_row(key, chart, from, to, matches) }
    })
      and (every name: Text {
        if chart.names_column(name) { not is_stale_column(name, to, matches) }
      }))
}

// A correction matches the row to one with another label. A key column is expected to differ.
spec fn is_stale_row(
  key: Text,
  chart: Definition,
  from: Grid,
  to: Grid,
  matches: Matching,
) -> Bool {
  row = matches.rows.matches.get(key) else return false
  label = chart.label else return false
  column = matches.columns.target(label) else return false
  if row.by is not :hand or from.key_columns.has(label) { return false }
  was = from.cell(key, label) else return true
  now = to.cell(row.to, column) else return true
  not is_spelling(was.text, now.text)
}

// A correction matches the column to another name, though the new table has its own.
spec fn is_stale_column(name: Text, to: Grid, matches: Matching) -> Bool {
  column = matches.columns.matches.get(name) else return false
  column.by is :hand
    and not is_spelling(column.to, name)
    and any other in to.columns { is_spelling(other, name) }
}

// Some row that the chart shows on its old table has a match.
spec fn keeps_a_row(chart: Definition, from: Grid, matches: Matching) -> Bool {
  any key, _ in from.rows { chart.rows.has(key) and matches.rows.matches.has(key) }
}

// `after` is `before` carried over to the same rows, with nothing unmatched, and it holds up on the
// new table.
pub spec fn is_safe_move(
  before: Definition,
  after: Definition,
  from: Grid,
  to: Grid,
  matches: Matching,
) -> Bool {
  is_carried_over(before, after, matches)
    and is_all_matched(before, matches)
    and names_the_same_rows(before, from, to, matches)
    and keeps_its_units(before, from, to, matches)
    and keeps_its_order(before, from, to, matches)
    and keeps_its_comparisons(before, from, to, matches)
    and has_no_stale_correction(before, from, to, matches)
    and keeps_a_row(before, from, matches)
    and fit.fits(after, to)
    and fit.can_be_drawn(after, to)
}

spec fn follows(was: Text, now: Text, pairs: Pairs) -> Bool {
  if pairs.matches.get(was) is some(found) { now == found.to } else { now == was }
}

spec fn is_same_selection(before: Selection, after: Selection, rows: Pairs) -> Bool {
  match before {
    :all => after is :all
    :only(was) => after is :only(now) and has_same_rows(was, now, rows)
    :except(was) => after is :except(now) and has_same_rows(was, now, rows)
  }
}

spec fn has_same_rows(was: Set<Text>, now: Set<Text>, rows: Pairs) -> Bool {
  every key: Text {
    now.has(key) == any earlier in was { follows(earlier, key, rows) }
  }
}

// Nothing is lost or reworded, and each reference points to its match.
pub spec fn is_carried_over(before: Definition, after: Definition, matches: Matching) -> Bool {
  after.kind == before.kind
    and is_same_selection(before.rows, after.rows, matches.rows)
    and (if before.label is some(was) {
      after.label is some(now) and follows(was, now, matches.columns)
    } else {
      after.label is none
    })
    and after.series.size == before.series.size
    and after.highlights.size == before.highlights.size
    and after.annotations.size == before.annotations.size
    and after.claims.size == before.claims.size
    and (every at, name in before.series { follows(name, after.series[at], matches.columns) })
    and (every at, highlight in before.highlights {
      match highlight {
        :row(was) => after.highlights[at] is :row(now) and follows(was, now, matches.rows)
        :column(was) => after.highlights[at] is :column(now) and follows(was, now, matches.columns)
      }
    })
    and (every at, note in before.annotations {
      follows(note.row, after.annotations[at].row, matches.rows)
        and follows(note.column, after.annotations[at].column, matches.columns)
        and after.annotations[at].text == note.text
    })
    and (every at, said in before.claims {
      follows(said.row, after.claims[at].row, matches.rows)
        and follows(said.column, after.claims[at].column, matches.columns)
        and after.claims[at].relation == said.relation
    })
}

// A note about a region that's in both tables is still about that region, whatever the order of the
// rows and whatever corrections were made.
pub proof fn a_note_keeps_its_row(
  chart: Definition,
  from: Grid,
  to: Grid,
  fixes: Corrections,
  is_confirmed: Bool,
  at: Size,
) {
  require at < chart.annotations.size
  require from.rows.has(chart.annotations[at].row) and to.rows.has(chart.annotations[at].row)
  claim if matching.between(from, to, fixes, is_confirmed) returns matches {
    if plan(chart, from, to, matches) returns move {
      move.definition.annotations[at].row == chart.annotations[at].row
    }
  }
}

// What a reader sees beside a row.
spec fn label_of(key: Text, chart: Definition, data: Grid) -> Text? {
  column = chart.label else return key
  data.cell(key, column)?.text
}

// An update never moves a note, a highlight or a claim to a row with another label, unless a person
// matched those rows. If they did that for another table, only a label that's part of the key may
// differ.
pub proof fn a_mark_keeps_its_label(
  before: Definition,
  after: Definition,
  from: Grid,
  to: Grid,
  fixes: Corrections,
  is_confirmed: Bool,
  key: Text,
) {
  require before.marks_row(key)
  require not fixes.rows.has(key)
    or (not is_confirmed and before.label is some(label) and not from.key_columns.has(label))
  claim if matching.between(from, to, fixes, is_confirmed) returns matches {
    if is_safe_move(before, after, from, to, matches) {
      matches.rows.target(key) is some(row)
        and label_of(key, before, from) is some(was)
        and label_of(row, after, to) is some(now)
        and is_spelling(was, now)
    }
  }
}

// An update never changes the unit of a chart's figures: those of a series, one that a claim is
// about, or one under a note.
pub proof fn figures_keep_their_unit(
  before: Definition,
  after: Definition,
  from: Grid,
  to: Grid,
  matches: Matching,
) {
  require fit.fits(before, from) and fit.can_be_drawn(before, from)
  require is_safe_move(before, after, from, to, matches)
  claim every at, name in before.series { from.unit(name) == to.unit(after.series[at]) }
  claim every at, said in before.claims {
    from.unit(said.column) == to.unit(after.claims[at].column)
  }

  claim every at, note in before.annotations {
    moved = after.annotations[at]
    if from.cell(note.row, note.column)?.value is some(:number(_))
        and to.cell(moved.row, moved.column)?.value is some(:number(_)) {
      from.unit(note.column) == to.unit(moved.column)
    }
  }
}

// An update never hides a row that the chart showed, or shows one that it left out. A row that's
// new is shown unless the chart lists its rows with `only`.
pub proof fn a_move_shows_the_same_rows(
  chart: Definition,
  from: Grid,
  to: Grid,
  matches: Matching,
) {
  require is_all_matched(chart, matches)
  claim if plan(chart, from, to, matches) returns move {
    every key, found in matches.rows.matches {
      move.definition.rows.has(found.to) == chart.rows.has(key)
    }
  }

  claim if plan(chart, from, to, matches) returns move {
    every key: Text {
      if matches.rows.is_new(key) {
        move.definition.rows.has(key) == (chart.rows is not :only(_))
      }
    }
  }
}

// An update never reorders a line's points: of two that are still there, the earlier one is still
// the earlier. A drawing has its rows in the table's order.
pub proof fn a_line_keeps_its_order(
  before: Definition,
  after: Definition,
  from: Grid,
  to: Grid,
  matches: Matching,
  earlier: Size,
  later: Size,
) {
  require before.kind is :line and is_safe_move(before, after, from, to, matches)
  require earlier < later < from.rows.size
  require before.rows.has(from.rows.key_at(earlier)) and before.rows.has(from.rows.key_at(later))
  claim if matches.rows.target(from.rows.key_at(earlier)) is some(first)
      and matches.rows.target(from.rows.key_at(later)) is some(second) {
    to.rows.position(first) is some(left)
      and to.rows.position(second) is some(right)
      and left < right
  }
}

// An update never drops a figure that one of the chart's claims compared. The chart still shows its
// row, with a number in the column that the claim is now about.
pub proof fn a_comparison_keeps_its_figures(
  before: Definition,
  after: Definition,
  from: Grid,
  to: Grid,
  matches: Matching,
  at: Size,
  key: Text,
) {
  require is_safe_move(before, after, from, to, matches) and at < before.claims.size
  require before.claims[at].relation is :highest | :lowest | :above_average | :below_average
  require before.rows.has(key)
  require from.cell(key, before.claims[at].column)?.value is some(:number(_))
  claim matches.rows.target(key) is some(row)
    and after.rows.has(row)
    and to.cell(row, after.claims[at].column)?.value is some(:number(_))
}
