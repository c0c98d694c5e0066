// Recognizes a renamed column by what it holds. A wrong guess would put another measure under a
// chart, and no guess only asks a reporter, so any doubt means no match.
import ./grid { Cell }
import ./number { Number }
import ./spelling { fold }

// Fewer different values than this could agree by chance, as in two columns of yes and no.
const least_evidence = 3

// One row's cells in the old table and in the new.
pub data SharedRow { before: read List<Cell>, after: read List<Cell> }

// A column's values in the shared rows, each as a code that's the same for equal values.
type Coded { name: Text, digits: List<u8>, codes: List<Int> }
type Content = number(Number) | words(Text)
const blank = -1

// Returns the pairs of an old name and a new one whose columns resemble each other and no others.
pub fn find(
  old_columns: [(Text, Int)],
  new_columns: [(Text, Int)],
  rows: [SharedRow],
) -> List<(Text, Text)> {
  claim every pair in result {
    (any column in old_columns { column.0 == pair.0 })
      and (any column in new_columns { column.0 == pair.1 })
  }

  if old_columns.is_empty() or new_columns.is_empty() { return [] }

  var known = Map<Content, Int>()
  candidates = new_columns.map(((name, at)) => {
    Coded {
      name,
      digits: digits_in(name),
      codes: rows.map(row => code_of(row.after[at], edit known)),
    }
  })

  prove every candidate in candidates {
    any column in new_columns { column.0 == candidate.name }
  }

  var alike = List<(Text, Text)>(), old_counts = Map<Text, Int>(), new_counts = Map<Text, Int>()
  for (name, at) in old_columns {
    invariant every pair in alike {
      (any column in old_columns { column.0 == pair.0 })
        and (any candidate in candidates { candidate.name == pair.1 })
    }

    codes = rows.map(row => code_of(row.before[at], edit known))
    groups = rows_by_value(codes)
    digits = digits_in(name)
    for candidate in candidates {
      if is_another_period(digits, candidate.digits) { continue }
      if not resembles(codes, groups, candidate.codes) { continue }
      if not old_counts.has(name) { alike.push((name, candidate.name)) }
      old_counts.increment(name)
      new_counts.increment(candidate.name)
    }
  }

  alike.filter(((from, to)) => old_counts[from] == 1 and new_counts[to] == 1)
}

fn code_of(cell: Cell, edit known: Map<Content, Int>) -> Int {
  content: Content = match cell.value {
    :blank => return blank
    :number(figure) => :number(figure)
    :words => :words(fold(cell.text))
  }

  next = known.size
  known.get_or_insert(content, next)
}

// The positions of the rows that hold each different value.
fn rows_by_value(codes: [Int]) -> List<List<Int>> {
  var positions = Map<Int, List<Int>>()
  for at, code in codes {
    if code != blank { positions.get_or_insert(code, []).push(at) }
  }

  positions.values()
}

// Most rows have to be unchanged. So do most of the different values, or any two columns that are
// mainly zeros would pass. A value is unchanged if most of its rows are, whichever comes first.
fn resembles(before: [Int], groups: [List<Int>], after: [Int]) -> Bool {
  var lead = 0
  for at, code in before {
    if code != blank {
      lead += if code == after[at] { 1 } else { -1 }
    }
  }

  if lead <= 0 { return false }
  kept = groups.count(rows => 2 * rows.count(at => before[at] == after[at]) > rows.size)
  kept >= least_evidence and 2 * kept > groups.size
}

fn digits_in(name: Str) -> List<u8> { name.bytes.filter(b => b.is_digit()) }

// "Seats 2026" isn't a new name for "Seats 2024", however few of them changed hands.
fn is_another_period(was: [u8], now: [u8]) -> Bool {
  not was.is_empty() and not now.is_empty() and was != now
}
