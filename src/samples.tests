// Tables and charts for tests, with no server. desk.tests has what the scenes share.
import json
import random { Rng }
import ./claims { Claim }
import ./definition { Annotation, Definition, Highlight }
import ./fit { Problem }
import ./grid { Grid }
import ./matching { Corrections }
import ./readings { Reading }
import ./replacement { Replacement }
import ./selection { Selection }
import ./sheets

// ## Tables that a test writes out

// In any test, a bar ends a line of a file.
pub fn file_of(lines: Str) -> Text { lines.replace("|", "\n") }

// The table is keyed by its first column, unless `key` names others.
pub fn read(lines: Str, key: [Text] = [], reading: Reading = Reading {}) -> Grid {
  sheet = sheets.read_sheet(file_of(lines), reading)
  key_columns = if key.is_empty() { copy sheet.columns[..1] } else { copy key }
  sheet.keyed_by(key_columns)
}

// The corrections count as saved for the new table, so none is stale.
pub fn side_by_side(before: Grid, after: Grid, fixes: Corrections) -> Replacement {
  from before, after

  matches = matching.between(before, after, fixes)
  Replacement { before, after, matches, is_corrected_for_new_table: true }
}

// Those of the problems that are of that kind, as JSON.
pub fn problems_called(name: Str, problems: [Problem]) -> List<Text> {
  problems.map(problem => json.encode(problem)).filter(text => text.contains("\"{name}\""))
}

// ## Random tables and charts
// These are for the tests that compare the code with a plain model. Their names and cells come from
// short lists, so that ties, blanks and near misses are common.

// A table as plain text. Its first column is the key.
pub data Sample { columns: List<Text>, rows: List<List<Text>> }

pub fn Sample.csv(self) -> Text {
  ([@columns] + @rows).map(cells => cells.join(",")).join("\n")
}

pub fn Sample.grid(self, reading: Reading = Reading {}) -> Grid { read(@csv(), reading: reading) }
pub fn Sample.keys(self) -> List<Text> { @rows.map(cells => cells[0]) }

pub fn Sample.cell(self, key: Str, column: Str) -> Text {
  cells = @rows.first_where(row => row[0] == key) else panic("the sample has that row")
  cells[@columns.find(column) else panic("the sample has that column")]
}

// Returns the item that differs from `name` by case at most. Samples have no other respellings.
pub fn spelled_in(names: [Text], name: Str) -> Text? {
  names.first_where(other => other.lower_ascii() == name.lower_ascii())
}

pub fn one_of(items: [Text], edit rng: Rng) -> Text { items[rng.below(items.size)] }

// Returns at least one of the items, in any order. Each is left out one time in `odds`.
pub fn some_of(items: [Text], odds: Int, edit rng: Rng) -> List<Text> {
  var shuffled = copy items
  rng.shuffle(edit shuffled)
  [shuffled[0]] + shuffled[1..].filter(_ => rng.below(odds) > 0)
}

const regions: List<Text> = ["a", "b", "c", "d", "e", "f", "g", "h", "i"]

// Some columns are twins of the one before.
pub fn first_table(names: [Text], values: [Text], edit rng: Rng) -> Sample {
  columns: List<Text> = ["Area"] + some_of(names, 4, edit rng)
  var rows: List<List<Text>> = some_of(regions, 6, edit rng).map(key => [key])
  for at in 1..columns.size {
    is_twin = at > 1 and rng.below(6) == 0
    for edit row in rows {
      row.push(if is_twin { row[at - 1] } else { one_of(values, edit rng) })
    }
  }

  Sample { columns, rows }
}

// Rows are lost, gained, respelled and reordered. Each column is a copy of any old one, with a few
// or many of its cells revised.
pub fn revision_of(before: Sample, names: [Text], values: [Text], edit rng: Rng) -> Sample {
  columns: List<Text> = ["Area"] + some_of(names, 3, edit rng)
  var rows: List<List<Text>> = some_of(regions, 6, edit rng).map(key => [key])
  for _ in 1..columns.size {
    source = one_of(before.columns[1..], edit rng)
    odds = 2 + rng.below(6)
    for edit row in rows {
      is_kept = before.keys().has(row[0]) and rng.below(odds) > 0
      row.push(if is_kept { before.cell(row[0], source) } else { one_of(values, edit rng) })
    }
  }

  for edit row in rows {
    if rng.below(4) == 0 { row[0] = row[0].upper_ascii() }
  }

  Sample { columns, rows }
}

// Each old row is corrected to any new one, which only takes effect if neither has another match.
pub fn row_corrections(before: Sample, after: Sample, edit rng: Rng) -> Corrections {
  Corrections { rows: Map.of(before.keys(), key => (copy key, one_of(after.keys(), edit rng))) }
}

// A chart whose references are all in the table. Its claims may be false, and its marks hidden.
pub fn chart_on(data: Sample, edit rng: Rng) -> Definition {
  (keys, measures) = (data.keys(), copy data.columns[1..])
  listed = Set.of(keys.filter(_ => rng.below(3) == 0))
  Definition {
    kind: :bar,
    series: List.filled_by(1 + rng.below(2), _ => one_of(measures, edit rng)),
    label: if rng.below(2) == 0 { one_of(data.columns, edit rng) } else { none },
    rows: [Selection.all, :only(listed), :except(listed)][rng.below(3)],
    highlights: List.filled_by(rng.below(3), _ => if rng.below(2) == 0 {
      Highlight.row(one_of(keys, edit rng))
    } else {
      Highlight.column(one_of(measures, edit rng))
    }),
    annotations: List.filled_by(rng.below(4), at => Annotation {
      row: one_of(keys, edit rng),
      column: one_of(measures, edit rng),
      text: "Note {at}: \{value}, yes \{value}",
    }),
    claims: List.filled_by(rng.below(3), _ => Claim {
      row: one_of(keys, edit rng),
      column: one_of(measures, edit rng),
      relation: :highest,
    }),
  }
}

// The keys of the rows that the chart shows, in the table's order.
pub fn Sample.shown_by(self, chart: Definition) -> List<Text> {
  match chart.rows {
    :all => @keys()
    :only(listed) => @keys().filter(key => listed.has(key))
    :except(listed) => @keys().filter(key => not listed.has(key))
  }
}
