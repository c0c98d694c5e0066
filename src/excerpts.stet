// Cuts a table out of a file that has titles above it and notes below.
import csv
import unicode
import ./readings { Reading }
import ./sheets { Unreadable }
import ./spelling { fold }

// `text` has the file's lines from the headings to the end of the table. The lines above are left
// empty, so that each keeps its number. Only this is stored, so a table's rows are never looked for
// again. `rows_skipped` leaves out empty rows.
pub data Excerpt { text: Text, rows_skipped: Int }

pub fn cut(file: Str, reading: Reading) -> Excerpt {
  if not reading.skips_rows() { return Excerpt { text: file, rows_skipped: 0 } }

  bounds = find_table(file, reading) catch csv.ParseError(e) { fail sheets.invalid_csv(e) }
  start = start_of_line(file, bounds.first_line)
  end = if bounds.footer_line is some(line) { start_of_line(file, line) } else { file.size }
  Excerpt {
    text: "\n".repeat(bounds.first_line - 1) + file[start..end],
    rows_skipped: bounds.rows_skipped,
  }
}

type Bounds { first_line: Int = 1, footer_line: Int? = none, rows_skipped: Int = 0 }

fn find_table(file: Str, reading: Reading) -> Bounds {
  repaired = repair(file, reading.separator.mark)
  var reader = csv.reader(repaired, reading.separator.mark), bounds = Bounds {}

  if reading.header is some(header) {
    heading = fold(header)
    loop {
      if not reader.next() {
        fail Unreadable { reason: "No row has the heading \"{header}\". Name one with ?header=." }
      }

      if reader.row.any(cell => sheets.is_filled(cell) and fold(cell) == heading) { break }
      if reader.row.any(sheets.is_filled) { bounds.rows_skipped += 1 }
    }

    bounds.first_line = reader.line
  } else {
    _ = reader.next()  // The first row has the headings.
  }

  footer = reading.footer.map(text => unicode.fold_simple(text)) else return bounds
  while reader.next() {
    if bounds.footer_line is none and is_footer(reader.row, footer) {
      bounds.footer_line = reader.line
    }

    if bounds.footer_line is not none and reader.row.any(sheets.is_filled) {
      bounds.rows_skipped += 1
    }
  }

  bounds
}

// Titles and notes are prose, and may have stray quotes. This makes them strict CSV, with the same
// line numbers. It's only for finding the table, which is read later from the file itself.
fn repair(file: Str, separator: csv.Separator) -> Text {
  leniency = csv.Leniency { quotes: :allow_stray, trim_around_quotes: true }
  var repairer = csv.Repairer.new(separator, leniency, limit: file.size), repaired = List<u8>()
  for line in file.trim_prefix("\u{feff}").split('\n') {
    // A row that begins with an even number of quotes ends with that line, as it does in strict
    // CSV.
    if not repairer.is_in_quotes() and line.has('"') and line.count(`"`) % 2 == 0 {
      repairer.add(requoted_line(line.trim_suffix("\r"), separator), edit repaired)
    } else {
      repairer.add(line, edit repaired)
    }

    repairer.add("\n", edit repaired)
  }

  repairer.end(edit repaired)
  repaired.into_text() else panic("a repair only adds and drops ASCII")
}

// The line's quotes are taken in pairs, and a separator inside a pair is part of its cell.
fn requoted_line(line: Str, separator: csv.Separator) -> Text {
  var row = "", start = 0, is_in_pair = false
  for at, byte in line.bytes {
    if byte == '"' { is_in_pair = not is_in_pair }
    if byte == separator and not is_in_pair {
      row.add(requoted_cell(line[start..at]))
      row.push(separator)
      start = at + 1
    }
  }

  row + requoted_cell(line[start..])
}

// A cell that isn't properly quoted is taken as it's written, quotes and all.
fn requoted_cell(cell: Str) -> Text {
  if not cell.has('"') { return cell }

  trimmed = cell.trim()
  inside = trimmed.strip_prefix(`"`)?.strip_suffix(`"`)
  if inside is some(text) and not text.replace(`""`, "").has('"') { return trimmed }
  "\"{cell.replace(`"`, `""`)}\""
}

fn is_footer(row: [Text], folded_footer: Str) -> Bool {
  row.count(sheets.is_filled) == 1
    and row.any(cell => unicode.fold_simple(unicode.trim(cell)).starts_with(folded_footer))
}

fn start_of_line(file: Str, line: Int) -> Int {
  var at = 0
  for _ in 1..line {
    at += 1 + (file[at..].find('\n') else panic("the file has that line"))
  }

  at
}
