// The contents of a table. Rows are found by key, and columns by name, and never by position.
import ./notation { Notation, Unit }
import ./number { Number }
import ./spelling { fold }

pub const max_columns = 500
pub const max_rows = 50_000
pub const max_cells = 500_000

// The longest name of a column or key of a row, in bytes.
pub const max_name_size = 1000

pub type Value = blank | number(Number) | words

// Only a number has a `unit`.
pub data Cell { text: Text, value: Value, unit: Unit? = none }

// Whether two cells differ by a respelling at most. Folding a long one is slow, and seldom needed.
pub fn Cell.reads_as(self, other: Cell) -> Bool {
  @text == other.text or fold(@text) == fold(other.text)
}

// `rows` has each row's cells under its key, in the file's order. `units` has each column's.
pub type Grid {
  pub readonly columns: List<Text>,
  pub readonly key_columns: List<Text>,
  pub readonly rows: Map<Text, List<Cell>>,
  pub readonly numbers: Notation,
  pub readonly units: List<Unit?>,
} where units.size == columns.size and every _, cells in rows { cells.size == columns.size }

// Returns none if there's no such row or column.
pub fn Grid.cell(self, row: Str, column: Str) -> read Cell? {
  claim (result is not none) == (@rows.has(row) and @columns.has(column))
  claim if result is some(found) {
    any at, name in @columns { name == column and identical(found, @rows[row][at]) }
  }

  cells = try @rows.get(row)
  cells.get(try @columns.find(column))
}

// The unit that any of the column's numbers has.
pub fn Grid.unit(self, column: Str) -> Unit? { @units[try @columns.find(column)] }

pub fn Grid.has_numbers(self, column: Str) -> Bool {
  at = @columns.find(column) else return false
  @rows.any((_, cells) => cells[at].value is :number(_))
}

// What a drawing has for one of the table's cells: a number's plain form, or none for a blank.
pub fn Grid.drawn(self, cell: Cell) -> Text? {
  claim (result is none) == (cell.value is :blank)
  claim if result is some(text) and @numbers is :plain { text == cell.text }

  match cell.value {
    :blank => none
    :number(_) => @numbers.rewrite(cell.text)?.plain else panic("it was read as a number")
    :words => cell.text
  }
}

// ## Reading its cells

// Each of `written` is a row's key, and its cells as the file has them.
pub fn Grid.new(
  columns: [Text],
  key_columns: [Text],
  take written: List<(Text, List<Text>)>,
  numbers: Notation,
) -> Grid {
  claim result.key_columns == key_columns

  var rows = Map<Text, List<Cell>>()
  for (key, texts) in take written { rows[key] = texts.map(text => read_cell(text, numbers)) }

  var units = List<Unit?>()
  for at in 0..columns.size { units.push(settle_unit(edit rows, at)) }
  Grid { columns: copy columns, key_columns: copy key_columns, rows, numbers, units }
}

fn read_cell(text: Str, numbers: Notation) -> Cell {
  if numbers.rewrite(text) is some(written) and number.read(written.plain) is some(figure) {
    return Cell { text, value: :number(figure), unit: written.unit }
  }

  match numbers.without_flags(text).lower_ascii() {
    "" | "na" | "n/a" | "-" | "–" | "—" | ".." => Cell { text, value: :blank }
    else => Cell { text, value: :words }
  }
}

// Returns the column's unit. If its numbers have several, those that have one become words.
fn settle_unit(edit rows: Map<Text, List<Cell>>, at: Size) -> Unit? {
  found = Set.of(rows.filter_map((_, cells) => cells[at].unit)).keys()
  if found is [only] { return only }
  for _, edit cells in rows {
    if cells[at].unit is not none { cells[at] = Cell { text: cells[at].text, value: :words } }
  }

  none
}
