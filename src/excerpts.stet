// Cuts a table out of a file that has titles above it and notes below.
import csv
import unicode
import ./grid { Unreadable }
import ./readings { Reading }

// `text` has the file's lines from the headings to the end of the table. The lines above are left
// empty, so that each keeps its number. Only this is stored, so a table's rows are never looked for
// again. `rows_skipped` leaves out empty rows.
pub data Excerpt { text: Text, rows_skipped: Int }

pub fn cut(file: Str, reading: Reading) -> Excerpt {
  if not reading.skips_rows() { return Excerpt { text: file, rows_skipped: 0 } }

  bounds = find_table(file, reading) catch csv.ParseError(e) { fail grid.invalid_csv(e) }
  start = start_of_line(file, bounds.first_line)
  end = if bounds.footer_line is some(line) { start_of_line(file, line) } else { file.size }
  Excerpt {
    text: "\n".repeat(bounds.first_line - 1) + file[start..end],
    rows_skipped: bounds.rows_skipped,
  }
}

type Bounds { first_line: Int = 1, footer_line: Int? = none, rows_skipped: Int = 0 }

fn find_table(file: Str, reading: Reading) -> Bounds {
  // Titles and notes are prose, and may have stray quotes. The table is read strictly later.
  leniency = csv.Leniency { quotes: :allow_stray, trim_around_quotes: true }
  repaired = csv.repair(file, reading.separator.mark, leniency)
  var reader = csv.reader(repaired, reading.separator.mark), bounds = Bounds {}

  if reading.header is some(header) {
    heading = grid.fold(header)
    loop {
      if not reader.next() {
        fail Unreadable { reason: "No row has the heading \"{header}\". Name one with ?header=." }
      }

      if reader.row.any(cell => grid.is_filled(cell) and grid.fold(cell) == heading) { break }
      if reader.row.any(grid.is_filled) { bounds.rows_skipped += 1 }
    }

    bounds.first_line = reader.line
  } else {
    _ = reader.next()  // The first row has the headings.
  }

  footer = reading.footer.map(text => unicode.fold_simple(text)) else return bounds
  while reader.next() {
    if bounds.footer_line is none and is_footer(reader.row, footer) {
      bounds.footer_line = reader.line
    }

    if bounds.footer_line is not none and reader.row.any(grid.is_filled) {
      bounds.rows_skipped += 1
    }
  }

  bounds
}

fn is_footer(row: [Text], folded_footer: Str) -> Bool {
  row.count(grid.is_filled) == 1
    and row.any(cell => unicode.fold_simple(unicode.trim(cell)).starts_with(folded_footer))
}

fn start_of_line(file: Str, line: Int) -> Int {
  var at = 0
  for _ in 1..line {
    at += 1 + (file[at..].find('\n') else panic("the file has that line"))
  }

  at
}
