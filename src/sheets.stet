// Reads CSV into a sheet, which becomes a table once its key has been chosen.
import csv
import unicode
import ./grid { Grid, max_cells, max_columns, max_name_size, max_rows }
import ./notation { Notation }
import ./readings { Reading }
import ./spelling { fold }

// Says what's wrong with a file, to the person who uploaded it.
pub data Unreadable { reason: Text }

pub fn invalid_csv(e: csv.ParseError) -> Unreadable {
  Unreadable { reason: "The CSV is invalid: {e}" }
}

// A file whose rows have no keys yet. `places` has each column's position in the file.
pub type Sheet {
  pub readonly columns: List<Text>,
  places: List<Int>,
  pub readonly lines: List<Line>,
  numbers: Notation,
}

pub data Line { number: Int, cells: List<Text> }

// Reads CSV whose first row names the columns. Cells are trimmed, and empty rows are skipped.
pub fn read_sheet(text: Str, reading: Reading = Reading {}) -> Sheet {
  sheet = parse_sheet(text, reading) catch csv.ParseError(e) { fail invalid_csv(e) }

  var seen = Set<Text>()
  for at, name in sheet.columns {
    if name.size > max_name_size or not seen.add(fold(name)) {
      place = sheet.places[at] + 1
      fail Unreadable { reason: "Column {place} has a repeated name, or one that's too long." }
    }
  }

  sheet
}

// Reads a table that was accepted before. Its names and keys aren't checked again, since two of
// them may have counted as different then.
pub fn read_stored(text: Str, key_columns: [Text], reading: Reading) -> Grid {
  parse_sheet(text, reading).into_grid(key_columns)
}

fn parse_sheet(text: Str, reading: Reading) -> Sheet {
  var reader = read_headings(text, reading)
  headings = if reading.skips_rows() { reader.row[..] } else { reader.names[..] }
  width = headings.size
  places = kept_places(text, reading, headings)
  if places.size > max_columns {
    fail csv.ParseError { line: reader.line, kind: :too_many_cells }
  }

  columns = trimmed_at(places, headings)
  var lines = List<Line>()
  while reader.next() {
    if not reader.row.any(is_filled) { continue }
    if reader.row.size != width {
      fail csv.ParseError { line: reader.line, kind: :wrong_cell_count }
    }

    cells = trimmed_at(places, reader.row)
    lines.push(Line { number: reader.line, cells })
    if lines.size > max_rows or lines.size * columns.size > max_cells {
      fail Unreadable { reason: "A table may have {max_rows} rows and {max_cells} cells at most." }
    }
  }

  if lines.is_empty() { fail Unreadable { reason: "The table has no rows." } }
  Sheet { columns, places, lines, numbers: reading.numbers }
}

// Returns a reader that's past the headings. A named reader would count the columns that are to be
// dropped, and take two headings of spaces for a repeat.
fn read_headings(text: Str, reading: Reading) -> csv.Reader {
  separator = reading.separator.mark
  if not reading.skips_rows() {
    return csv.named_reader(text, separator, max_cells: max_columns)
  }

  var reader = csv.reader(text, separator)
  _ = reader.next()
  reader
}

// With a header, the columns that have no heading and no filled cells are dropped.
fn kept_places(text: Str, reading: Reading, headings: [Text]) -> List<Int> {
  var is_kept = headings.map(heading => reading.header is none or is_filled(heading))
  if is_kept.has(false) {
    var reader = read_headings(text, reading)
    while reader.next() {
      for at, cell in reader.row.first_items(is_kept.size) {
        if is_filled(cell) { is_kept[at] = true }
      }
    }
  }

  var places = List<Int>()
  for at, kept in is_kept {
    if kept { places.push(at) }
  }

  places
}

pub fn is_filled(cell: Text) -> Bool { not unicode.trim(cell).is_empty() }

fn trimmed_at(places: [Int], cells: [Text]) -> List<Text> {
  places.map(at => copy unicode.trim(cells[at]))
}

// Fails unless those columns give each row a key of its own.
pub fn Sheet.keyed_by(take self, key_columns: [Text]) -> Grid {
  require not key_columns.is_empty()

  positions = @positions_of(key_columns)
  var seen = Set<Text>()
  for line in @lines {
    key = line.key(positions)
    if positions.all(at => line.cells[at].is_empty()) or key.size > max_name_size {
      fail Unreadable { reason: "Line {line.number} has no key, or one that's too long." }
    }

    if not seen.add(fold(key)) {
      fail Unreadable { reason: "Line {line.number} repeats the key \"{key}\"." }
    }
  }

  @into_grid(key_columns)
}

fn Sheet.into_grid(take self, key_columns: [Text]) -> Grid {
  claim if succeeds { result.key_columns == key_columns }

  positions = @positions_of(key_columns)
  var rows = List<(Text, List<Text>)>()
  for line in take @lines { rows.push((line.key(positions), line.cells)) }
  Grid(@columns, key_columns, rows, @numbers)
}

fn Sheet.positions_of(self, key_columns: [Text]) -> List<Int> {
  var positions = List<Int>()
  for name in key_columns {
    at = @columns.find(name) else fail Unreadable { reason: "There's no key column \"{name}\"." }
    if positions.has(at) { fail Unreadable { reason: "The key has \"{name}\" twice." } }
    positions.push(at)
  }

  positions
}

// A row's key is its cells in the key's columns, joined as in "North / 2026".
fn Line.key(self, positions: [Int]) -> Text { positions.map(at => copy @cells[at]).join(" / ") }
