// The contents of a table. Rows are found by key, and columns by name, and never by position.
import csv
import unicode
import ./notation { Notation, Unit }
import ./number { Number }
import ./readings { Reading }
import ./spelling { fold }

pub const max_columns = 500
pub const max_rows = 50_000
pub const max_cells = 500_000

// The longest name of a column or key of a row, in bytes.
pub const max_name_size = 1000

pub type Value = blank | number(Number) | words

// Only a number has a `unit`.
pub data Cell { text: Text, value: Value, unit: Unit? = none }

// Whether two cells differ by a respelling at most. Folding a long one is slow, and seldom needed.
pub fn Cell.reads_as(self, other: Cell) -> Bool {
  @text == other.text or fold(@text) == fold(other.text)
}

// `rows` has each row's cells under its key, in the file's order. `units` has each column's.
pub type Grid {
  pub readonly columns: List<Text>,
  pub readonly key_columns: List<Text>,
  pub readonly rows: Map<Text, List<Cell>>,
  pub readonly numbers: Notation,
  pub readonly units: List<Unit?>,
} where units.size == columns.size and every _, cells in rows { cells.size == columns.size }

// Returns none if there's no such row or column.
pub fn Grid.cell(self, row: Str, column: Str) -> read Cell? {
  claim (result is not none) == (@rows.has(row) and @columns.has(column))
  claim if result is some(found) {
    any at, name in @columns { name == column and identical(found, @rows[row][at]) }
  }

  cells = try @rows.get(row)
  cells.get(try @columns.find(column))
}

// The unit that any of the column's numbers has.
pub fn Grid.unit(self, column: Str) -> Unit? { @units[try @columns.find(column)] }

pub fn Grid.has_numbers(self, column: Str) -> Bool {
  at = @columns.find(column) else return false
  @rows.any((_, cells) => cells[at].value is :number(_))
}

// What a drawing has for one of the table's cells: a number's plain form, or none for a blank.
pub fn Grid.drawn(self, cell: Cell) -> Text? {
  claim (result is none) == (cell.value is :blank)
  claim if result is some(text) and @numbers is :plain { text == cell.text }

  match cell.value {
    :blank => none
    :number(_) => @numbers.rewrite(cell.text)?.plain else panic("it was read as a number")
    :words => cell.text
  }
}

// Whether a column of n cells holds just 1 to n, or 0 to n - 1, in any order. Such numbers may only
// be positions or ranks, which pass to other rows when the table is revised.
pub fn Grid.counts_rows(self, column: Str) -> Bool {
  at = @columns.find(column) else panic("it's one of the table's columns")
  texts = Set.of(@rows.map((_, cells) => copy cells[at].text))
  for number in 1..@rows.size {
    if not texts.has("{number}") { return false }
  }

  texts.has("0") or texts.has("{@rows.size}")
}

// Whether one of the key's columns has this name, or a respelling of it. An empty heading isn't a
// name.
pub fn Grid.has_key_column(self, name: Str) -> Bool {
  name != "" and @key_columns.any(column => column != "" and fold(column) == fold(name))
}

// Says what's wrong with a file, to the person who uploaded it.
pub data Unreadable { reason: Text }

pub fn invalid_csv(e: csv.ParseError) -> Unreadable {
  Unreadable { reason: "The CSV is invalid: {e}" }
}

// A file whose rows have no keys yet. `places` has each column's position in the file.
pub type Sheet {
  pub readonly columns: List<Text>,
  places: List<Int>,
  pub readonly lines: List<Line>,
  numbers: Notation,
}

pub data Line { number: Int, cells: List<Text> }

// Reads CSV whose first row names the columns. Cells are trimmed, and empty rows are skipped.
pub fn read_sheet(text: Str, reading: Reading = Reading {}) -> Sheet {
  sheet = parse_sheet(text, reading) catch csv.ParseError(e) { fail invalid_csv(e) }

  var seen = Set<Text>()
  for at, name in sheet.columns {
    if name.size > max_name_size or not seen.add(fold(name)) {
      place = sheet.places[at] + 1
      fail Unreadable { reason: "Column {place} has a repeated name, or one that's too long." }
    }
  }

  sheet
}

// Reads a table that was accepted before. Its names and keys aren't checked again, since two of
// them may have counted as different then.
pub fn read_stored(text: Str, key_columns: [Text], reading: Reading) -> Grid {
  parse_sheet(text, reading).into_grid(key_columns)
}

fn parse_sheet(text: Str, reading: Reading) -> Sheet {
  var reader = read_headings(text, reading)
  headings = if reading.skips_rows() { reader.row[..] } else { reader.names[..] }
  width = headings.size
  places = kept_places(text, reading, headings)
  if places.size > max_columns {
    fail csv.ParseError { line: reader.line, kind: :too_many_cells }
  }

  columns = trimmed_at(places, headings)
  var lines = List<Line>()
  while reader.next() {
    if not reader.row.any(is_filled) { continue }
    if reader.row.size != width {
      fail csv.ParseError { line: reader.line, kind: :wrong_cell_count }
    }

    cells = trimmed_at(places, reader.row)
    lines.push(Line { number: reader.line, cells })
    if lines.size > max_rows or lines.size * columns.size > max_cells {
      fail Unreadable { reason: "A table may have {max_rows} rows and {max_cells} cells at most." }
    }
  }

  if lines.is_empty() { fail Unreadable { reason: "The table has no rows." } }
  Sheet { columns, places, lines, numbers: reading.numbers }
}

// Returns a reader that's past the headings. A named reader would count the columns that are to be
// dropped, and take two headings of spaces for a repeat.
fn read_headings(text: Str, reading: Reading) -> csv.Reader {
  separator = reading.separator.mark
  if not reading.skips_rows() {
    return csv.named_reader(text, separator, max_cells: max_columns)
  }

  var reader = csv.reader(text, separator)
  _ = reader.next()
  reader
}

// With a header, the columns that have no heading and no filled cells are dropped.
fn kept_places(text: Str, reading: Reading, headings: [Text]) -> List<Int> {
  var is_kept = headings.map(heading => reading.header is none or is_filled(heading))
  if is_kept.has(false) {
    var reader = read_headings(text, reading)
    while reader.next() {
      for at, cell in reader.row.first_items(is_kept.size) {
        if is_filled(cell) { is_kept[at] = true }
      }
    }
  }

  var places = List<Int>()
  for at, kept in is_kept {
    if kept { places.push(at) }
  }

  places
}

pub fn is_filled(cell: Text) -> Bool { not unicode.trim(cell).is_empty() }

fn trimmed_at(places: [Int], cells: [Text]) -> List<Text> {
  places.map(at => copy unicode.trim(cells[at]))
}

// Fails unless those columns give each row a key of its own.
pub fn Sheet.keyed_by(take self, key_columns: [Text]) -> Grid {
  require not key_columns.is_empty()

  positions = @positions_of(key_columns)
  var seen = Set<Text>()
  for line in @lines {
    key = line.key(positions)
    if positions.all(at => line.cells[at].is_empty()) or key.size > max_name_size {
      fail Unreadable { reason: "Line {line.number} has no key, or one that's too long." }
    }

    if not seen.add(fold(key)) {
      fail Unreadable { reason: "Line {line.number} repeats the key \"{key}\"." }
    }
  }

  @into_grid(key_columns)
}

fn Sheet.into_grid(take self, key_columns: [Text]) -> Grid {
  claim if succeeds { result.key_columns == key_columns }

  positions = @positions_of(key_columns)
  var rows = Map<Text, List<Cell>>()
  for line in take @lines {
    rows[line.key(positions)] = line.cells.map(text => read_cell(text, @numbers))
  }

  var units = List<Unit?>()
  for at in 0..@columns.size { units.push(settle_unit(edit rows, at)) }
  Grid { columns: @columns, key_columns: copy key_columns, rows, numbers: @numbers, units }
}

// Returns the column's unit. If its numbers have several, those that have one become words.
fn settle_unit(edit rows: Map<Text, List<Cell>>, at: Size) -> Unit? {
  found = Set.of(rows.filter_map((_, cells) => cells[at].unit)).keys()
  if found is [only] { return only }
  for _, edit cells in rows {
    if cells[at].unit is not none { cells[at] = Cell { text: cells[at].text, value: :words } }
  }

  none
}

fn Sheet.positions_of(self, key_columns: [Text]) -> List<Int> {
  var positions = List<Int>()
  for name in key_columns {
    at = @columns.find(name) else fail Unreadable { reason: "There's no key column \"{name}\"." }
    if positions.has(at) { fail Unreadable { reason: "The key has \"{name}\" twice." } }
    positions.push(at)
  }

  positions
}

// A row's key is its cells in the key's columns, joined as in "North / 2026".
fn Line.key(self, positions: [Int]) -> Text { positions.map(at => copy @cells[at]).join(" / ") }

fn read_cell(text: Str, numbers: Notation) -> Cell {
  if numbers.rewrite(text) is some(written) and number.read(written.plain) is some(figure) {
    return Cell { text, value: :number(figure), unit: written.unit }
  }

  match numbers.without_flags(text).lower_ascii() {
    "" | "na" | "n/a" | "-" | "–" | "—" | ".." => Cell { text, value: :blank }
    else => Cell { text, value: :words }
  }
}
