// Points each of a chart's references to its match, and finds those that have none.
import ./claims { Claim }
import ./definition { Annotation, Definition, Highlight }
import ./fit { Problem }
import ./matching { Corrections, Matching, Pairs }
import ./moving
import ./replacement { Replacement }
import ./selection { Selection }

pub fn reattach(chart: Definition, matches: Matching) -> Definition {
  claim is_carried_over(chart, result, matches)

  Definition {
    kind: chart.kind,
    series: chart.series.map(column => new_name(column, matches.columns)),
    label: chart.label.map(column => new_name(column, matches.columns)),
    rows: reattach_selection(chart.rows, matches.rows),
    highlights: chart.highlights.map(highlight => match highlight {
      :row(key) => Highlight.row(new_name(key, matches.rows))
      :column(name) => Highlight.column(new_name(name, matches.columns))
    }),
    annotations: chart.annotations.map(note => Annotation {
      row: new_name(note.row, matches.rows),
      column: new_name(note.column, matches.columns),
      text: note.text,
    }),
    claims: chart.claims.map(said => Claim {
      row: new_name(said.row, matches.rows),
      column: new_name(said.column, matches.columns),
      relation: said.relation,
    }),
  }
}

fn reattach_selection(shown: Selection, rows: Pairs) -> Selection {
  claim is_same_selection(shown, result, rows)

  match shown {
    :all => :all
    :only(keys) => :only(Set.of(keys.map(key => new_name(key, rows))))
    :except(keys) => :except(Set.of(keys.map(key => new_name(key, rows))))
  }
}

fn new_name(name: Text, pairs: Pairs) -> Text { pairs.target(name) else name }

// This can't be left to `fit.problems`, since an unmatched name may be in the new table with
// another meaning.
pub fn unmatched(chart: Definition, matches: Matching) -> List<Problem> {
  claim result.is_empty() == is_all_matched(chart, matches)

  rows = chart.named_rows().filter(row => not matches.rows.matches.has(row))
  columns = chart.named_columns().filter(column => not matches.columns.matches.has(column))
  fit.unmatched(rows, columns)
}

// ## The rules

// Nothing is lost or reworded, and each reference points to its match.
pub spec fn is_carried_over(chart: Definition, moved: Definition, matches: Matching) -> Bool {
  moved.kind == chart.kind
    and is_same_selection(chart.rows, moved.rows, matches.rows)
    and (if chart.label is some(was) {
      moved.label is some(now) and follows(was, now, matches.columns)
    } else {
      moved.label is none
    })
    and moved.series.size == chart.series.size
    and moved.highlights.size == chart.highlights.size
    and moved.annotations.size == chart.annotations.size
    and moved.claims.size == chart.claims.size
    and (every at, name in chart.series { follows(name, moved.series[at], matches.columns) })
    and (every at, highlight in chart.highlights {
      match highlight {
        :row(was) => moved.highlights[at] is :row(now) and follows(was, now, matches.rows)
        :column(was) => moved.highlights[at] is :column(now) and follows(was, now, matches.columns)
      }
    })
    and (every at, note in chart.annotations {
      follows(note.row, moved.annotations[at].row, matches.rows)
        and follows(note.column, moved.annotations[at].column, matches.columns)
        and moved.annotations[at].text == note.text
    })
    and (every at, said in chart.claims {
      follows(said.row, moved.claims[at].row, matches.rows)
        and follows(said.column, moved.claims[at].column, matches.columns)
        and moved.claims[at].relation == said.relation
    })
}

spec fn follows(was: Text, now: Text, pairs: Pairs) -> Bool {
  if pairs.matches.get(was) is some(found) { now == found.to } else { now == was }
}

spec fn is_same_selection(shown: Selection, moved: Selection, rows: Pairs) -> Bool {
  match shown {
    :all => moved is :all
    :only(was) => moved is :only(now) and has_same_rows(was, now, rows)
    :except(was) => moved is :except(now) and has_same_rows(was, now, rows)
  }
}

spec fn has_same_rows(was: Set<Text>, now: Set<Text>, rows: Pairs) -> Bool {
  every key: Text {
    now.has(key) == any earlier in was { follows(earlier, key, rows) }
  }
}

pub spec fn is_all_matched(chart: Definition, matches: Matching) -> Bool {
  (every key: Text {
    if chart.names_row(key) { matches.rows.matches.has(key) }
  })
    and (every name: Text {
      if chart.names_column(name) { matches.columns.matches.has(name) }
    })
}

// ## What follows from them

// A note about a region that's in both tables is still about that region, whatever the order of the
// rows and whatever corrections were made.
pub proof fn a_note_keeps_its_row(
  chart: Definition,
  tables: Replacement,
  fixes: Corrections,
  at: Size,
) {
  require at < chart.annotations.size
  require tables.before.rows.has(chart.annotations[at].row)
  require tables.after.rows.has(chart.annotations[at].row)
  claim if matching.between(tables.before, tables.after, fixes) returns matches {
    if moving.plan(chart, Replacement { ..tables, matches }) returns move {
      move.definition.annotations[at].row == chart.annotations[at].row
    }
  }
}

// An update never hides a row that the chart showed, or shows one that it left out. A row that's
// new is shown unless the chart lists its rows with `only`.
pub proof fn a_move_shows_the_same_rows(chart: Definition, tables: Replacement) {
  require is_all_matched(chart, tables.matches)
  claim if moving.plan(chart, tables) returns move {
    every key, found in tables.matches.rows.matches {
      move.definition.rows.has(found.to) == chart.rows.has(key)
    }
  }

  claim if moving.plan(chart, tables) returns move {
    every key: Text {
      if tables.matches.rows.is_new(key) {
        move.definition.rows.has(key) == (chart.rows is not :only(_))
      }
    }
  }
}
