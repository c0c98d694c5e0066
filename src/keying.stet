// Chooses an upload's key: the columns that tell its rows apart. The reporter may name them.
// Otherwise a dataset's first table is keyed by its first column, and a later one like the last.
import ./grid { Grid }
import ./readings { Reading }
import ./sheets { Sheet, Unreadable }
import ./spelling { fold, is_spelling }

// `named` has the columns that the reporter named, if any. `earlier` has the different keys of the
// dataset's tables, newest first, and `previous` is its newest table.
pub fn read_upload(
  text: Str,
  reading: Reading,
  named: [Text],
  earlier: [List<Text>],
  previous: read Grid?,
) -> Grid {
  // However the key is found, row numbers are only part of it if the reporter named them, or if
  // they have the name of one of the last table's key columns.
  claim if succeeds {
    every name in result.key_columns {
      if counts_rows(name, result) {
        named.has(name) or (previous is some(last) and is_key_name(name, last))
      }
    }
  }

  // The same text, key and reading give the same table when it's loaded.
  claim if succeeds {
    identical(result, sheets.read_stored(text, result.key_columns, reading))
  }

  sheet = sheets.read_sheet(text, reading)
  key_columns = if not named.is_empty() {
    in_earlier_order(named, earlier)
  } else if previous is some(replaced) {
    find_key(replaced, sheet)
      else fail Unreadable { reason: "It's unclear which column is the key. Name it with ?key=." }
  } else {
    copy sheet.columns[..1]
  }

  contents = sheet.keyed_by(key_columns)
  if named.is_empty() { refuse_row_numbers(contents, previous) }
  contents
}

// ## A key that the reporter names

// A row's key is its cells in order, so "Leeds / Hull" is another route if the columns change
// places. This gives each chosen column the place that it had in the earlier key that's most like
// this one, and fills the other places in the order given. `earlier` has the newest key first.
fn in_earlier_order(chosen: [Text], earlier: [List<Text>]) -> List<Text> {
  claim is_permutation(result, chosen)

  folded = chosen.map(name => fold(name))
  alike = earlier.filter(key => key.size == chosen.size).map(key => key.map(name => fold(name)))
  closest = alike.max_by(key => key.count(name => folded.has(name))) else return copy chosen

  kept = folded.map(name => closest.find(name))
  var free = List.filled_by(chosen.size, at => at).filter(at => not kept.has(at))
  var places = Map<Text, Int>()
  for at, name in chosen { places[name] = kept[at] else free.remove(0) }
  chosen.sorted_by(name => places[name])
}

// ## Finding the last key in a revision

// Returns the sheet's columns that stand for the previous table's key, or none if that's unclear.
fn find_key(previous: Grid, sheet: Sheet) -> List<Text>? {
  // Each of the key's columns is found, and its values only count if its name is gone.
  claim if result is some(key) {
    key.size == previous.key_columns.size and every at, name in previous.key_columns {
      sheet.columns.has(key[at]) and if sheet.columns.has(name) { fold(key[at]) == fold(name) }
    }
  }

  // None of the last table's other columns is taken for it.
  claim if result is some(key) {
    every at, name in previous.key_columns {
      if previous.columns.has(key[at]) { fold(key[at]) == fold(name) }
    }
  }

  var found = List<Text>(), values: Values? = none
  for done, name in previous.key_columns {
    invariant found.size == done and every at, earlier in previous.key_columns[..done] {
      sheet.columns.has(found[at])
        and if sheet.columns.has(earlier) or previous.columns.has(found[at]) {
          fold(found[at]) == fold(earlier)
        }
    }

    if sheet.columns.first_where(column => fold(column) == fold(name)) is some(column) {
      found.push(column)
    } else {
      known = values.take() else values_of(previous, sheet)
      found.push(try holder_of(name, previous, sheet, known))
      values = known
    }
  }

  found
}

// The different values in each column of the two tables. This reads every cell, so it's only done
// if a name is gone, and then just once.
type Values { before: List<Set<Text>>, after: List<Set<Text>> }

fn values_of(previous: Grid, sheet: Sheet) -> Values {
  Values {
    before: List.filled_by(previous.columns.size, at => {
      Set.of(previous.rows.map((_, cells) => fold(cells[at].text)))
    }),
    after: List.filled_by(sheet.columns.size, at => {
      Set.of(sheet.lines.map(line => fold(line.cells[at])))
    }),
  }
}

// The only column of the sheet that has most of the values of the previous table's column `name`.
// Opponent has the same values as Team, so this is none if that column may be another old one: if
// it has one's name, or one had those values too.
fn holder_of(name: Str, previous: Grid, sheet: Sheet, values: Values) -> Text? {
  claim if result is some(column) {
    sheet.columns.has(column) and not previous.columns.has(column)
  }

  old_at = previous.columns.find(name) else panic("a key column is one of the columns")
  wanted = values.before[old_at]
  if values.before.count(held => has_most(held, wanted)) > 1 { return none }

  var holders = List<Text>()
  for at, column in sheet.columns {
    if has_most(values.after[at], wanted) { holders.push(column) }
  }

  [holder] = holders else return none
  if previous.columns.any(column => fold(column) == fold(holder)) { none } else { holder }
}

fn has_most(values: Set<Text>, wanted: Set<Text>) -> Bool {
  2 * wanted.count(value => values.has(value)) > wanted.size
}

// ## Row numbers

// A file can't show whether 1, 2, 3 are positions or real ward numbers, so the reporter has to say.
// This isn't a rule of Grid, since a table that's already stored keeps whatever key it has.
fn refuse_row_numbers(contents: Grid, previous: read Grid?) {
  claim if succeeds {
    every name in contents.key_columns {
      if counts_rows(name, contents) { previous is some(last) and is_key_name(name, last) }
    }
  }

  for name in contents.key_columns {
    if previous is some(last) and has_key_column(last, name) { continue }
    if counts_rows(name, contents) {
      fail Unreadable {
        reason: "The column \"{name}\" looks like row numbers. Name the key with ?key=.",
      }
    }
  }
}

// Whether a column of n cells holds just 1 to n, or 0 to n - 1, in any order. Such numbers may only
// be positions or ranks, which pass to other rows when the table is revised.
fn counts_rows(column: Str, data: Grid) -> Bool {
  at = data.columns.find(column) else panic("it's one of the table's columns")
  texts = Set.of(data.rows.map((_, cells) => copy cells[at].text))
  for number in 1..data.rows.size {
    if not texts.has("{number}") { return false }
  }

  texts.has("0") or texts.has("{data.rows.size}")
}

// Whether one of the key's columns has this name, or a respelling of it. An empty heading isn't a
// name.
fn has_key_column(data: Grid, name: Str) -> Bool {
  name != "" and data.key_columns.any(column => column != "" and fold(column) == fold(name))
}

// An empty heading isn't a name, in either table.
spec fn is_key_name(name: Text, last: Grid) -> Bool {
  name != "" and any column in last.key_columns { column != "" and is_spelling(column, name) }
}
