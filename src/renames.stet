// Recognizes a renamed column by what it holds. A wrong guess would put another measure under a
// chart, and no guess only asks a reporter, so any doubt means no match.
import ./grid { Cell, Grid }
import ./number { Number }
import ./sheets { Sheet }
import ./spelling { fold }

// Fewer different values than this could agree by chance, as in two columns of yes and no.
const least_evidence = 3

// One row's cells in the old table and in the new.
pub data SharedRow { before: read List<Cell>, after: read List<Cell> }

// A column's values in the shared rows, each as a code that's the same for equal values.
type Coded { name: Text, digits: List<u8>, codes: List<Int> }
type Content = number(Number) | words(Text)
const blank = -1

// Returns the pairs of an old name and a new one whose columns resemble each other and no others.
pub fn find(
  old_columns: [(Text, Int)],
  new_columns: [(Text, Int)],
  rows: [SharedRow],
) -> List<(Text, Text)> {
  claim every pair in result {
    (any column in old_columns { column.0 == pair.0 })
      and (any column in new_columns { column.0 == pair.1 })
  }

  if old_columns.is_empty() or new_columns.is_empty() { return [] }

  var known = Map<Content, Int>()
  candidates = new_columns.map(((name, at)) => {
    Coded {
      name,
      digits: digits_in(name),
      codes: rows.map(row => code_of(row.after[at], edit known)),
    }
  })

  prove every candidate in candidates {
    any column in new_columns { column.0 == candidate.name }
  }

  var alike = List<(Text, Text)>(), old_counts = Map<Text, Int>(), new_counts = Map<Text, Int>()
  for (name, at) in old_columns {
    invariant every pair in alike {
      (any column in old_columns { column.0 == pair.0 })
        and (any candidate in candidates { candidate.name == pair.1 })
    }

    codes = rows.map(row => code_of(row.before[at], edit known))
    groups = rows_by_value(codes)
    digits = digits_in(name)
    for candidate in candidates {
      if is_another_period(digits, candidate.digits) { continue }
      if not resembles(codes, groups, candidate.codes) { continue }
      if not old_counts.has(name) { alike.push((name, candidate.name)) }
      old_counts.increment(name)
      new_counts.increment(candidate.name)
    }
  }

  alike.filter(((from, to)) => old_counts[from] == 1 and new_counts[to] == 1)
}

fn code_of(cell: Cell, edit known: Map<Content, Int>) -> Int {
  content: Content = match cell.value {
    :blank => return blank
    :number(figure) => :number(figure)
    :words => :words(fold(cell.text))
  }

  next = known.size
  known.get_or_insert(content, next)
}

// The positions of the rows that hold each different value.
fn rows_by_value(codes: [Int]) -> List<List<Int>> {
  var positions = Map<Int, List<Int>>()
  for at, code in codes {
    if code != blank { positions.get_or_insert(code, []).push(at) }
  }

  positions.values()
}

// Most rows have to be unchanged. So do most of the different values, or any two columns that are
// mainly zeros would pass. A value is unchanged if most of its rows are, whichever comes first.
fn resembles(before: [Int], groups: [List<Int>], after: [Int]) -> Bool {
  var lead = 0
  for at, code in before {
    if code != blank {
      lead += if code == after[at] { 1 } else { -1 }
    }
  }

  if lead <= 0 { return false }
  kept = groups.count(rows => 2 * rows.count(at => before[at] == after[at]) > rows.size)
  kept >= least_evidence and 2 * kept > groups.size
}

fn digits_in(name: Str) -> List<u8> { name.bytes.filter(b => b.is_digit()) }

// "Seats 2026" isn't a new name for "Seats 2024", however few of them changed hands.
fn is_another_period(was: [u8], now: [u8]) -> Bool {
  not was.is_empty() and not now.is_empty() and was != now
}

// Returns the sheet's columns that stand for the previous table's key, or none if that's unclear.
pub fn find_key(previous: Grid, sheet: Sheet) -> List<Text>? {
  // Each of the key's columns is found, and its values only count if its name is gone.
  claim if result is some(key) {
    key.size == previous.key_columns.size and every at, name in previous.key_columns {
      sheet.columns.has(key[at]) and if sheet.columns.has(name) { fold(key[at]) == fold(name) }
    }
  }

  // None of the last table's other columns is taken for it.
  claim if result is some(key) {
    every at, name in previous.key_columns {
      if previous.columns.has(key[at]) { fold(key[at]) == fold(name) }
    }
  }

  var found = List<Text>(), values: Values? = none
  for done, name in previous.key_columns {
    invariant found.size == done and every at, earlier in previous.key_columns[..done] {
      sheet.columns.has(found[at])
        and if sheet.columns.has(earlier) or previous.columns.has(found[at]) {
          fold(found[at]) == fold(earlier)
        }
    }

    if sheet.columns.first_where(column => fold(column) == fold(name)) is some(column) {
      found.push(column)
    } else {
      known = values.take() else values_of(previous, sheet)
      found.push(try holder_of(name, previous, sheet, known))
      values = known
    }
  }

  found
}

// The different values in each column of the two tables. This reads every cell, so it's only done
// if a name is gone, and then just once.
type Values { before: List<Set<Text>>, after: List<Set<Text>> }

fn values_of(previous: Grid, sheet: Sheet) -> Values {
  Values {
    before: List.filled_by(previous.columns.size, at => {
      Set.of(previous.rows.map((_, cells) => fold(cells[at].text)))
    }),
    after: List.filled_by(sheet.columns.size, at => {
      Set.of(sheet.lines.map(line => fold(line.cells[at])))
    }),
  }
}

// The only column of the sheet that has most of the values of the previous table's column `name`.
// Opponent has the same values as Team, so this is none if that column may be another old one: if
// it has one's name, or one had those values too.
fn holder_of(name: Str, previous: Grid, sheet: Sheet, values: Values) -> Text? {
  claim if result is some(column) {
    sheet.columns.has(column) and not previous.columns.has(column)
  }

  old_at = previous.columns.find(name) else panic("a key column is one of the columns")
  wanted = values.before[old_at]
  if values.before.count(held => has_most(held, wanted)) > 1 { return none }

  var holders = List<Text>()
  for at, column in sheet.columns {
    if has_most(values.after[at], wanted) { holders.push(column) }
  }

  [holder] = holders else return none
  if previous.columns.any(column => fold(column) == fold(holder)) { none } else { holder }
}

fn has_most(values: Set<Text>, wanted: Set<Text>) -> Bool {
  2 * wanted.count(value => values.has(value)) > wanted.size
}

// A row's key is its cells in order, so "Leeds / Hull" is another route if the columns change
// places. This gives each chosen column the place that it had in the earlier key that's most like
// this one, and fills the other places in the order given. `earlier` has the newest key first.
pub fn in_earlier_order(chosen: [Text], earlier: [List<Text>]) -> List<Text> {
  claim is_permutation(result, chosen)

  folded = chosen.map(name => fold(name))
  alike = earlier.filter(key => key.size == chosen.size).map(key => key.map(name => fold(name)))
  closest = alike.max_by(key => key.count(name => folded.has(name))) else return copy chosen

  kept = folded.map(name => closest.find(name))
  var free = List.filled_by(chosen.size, at => at).filter(at => not kept.has(at))
  var places = Map<Text, Int>()
  for at, name in chosen { places[name] = kept[at] else free.remove(0) }
  chosen.sorted_by(name => places[name])
}
