import keys
import random { Rng }
import server/scenarios
import ./desk { add_published, drawn_figures, upload, with_dataset }
import ./readings { Separator }
import ./samples { one_of }

with scenarios, Keys, keys.KeyChecks = desk.test_keys()

const published: Reading = Reading { header: "in work", footer: "source" }

// Returns the excerpt, with bars ending its lines too, and the number of skipped rows.
fn cut_lines(lines: Str, reading: Reading = published) -> (Text, Int) {
  excerpt = cut(samples.file_of(lines), reading)
  (excerpt.text.replace("\n", "|"), excerpt.rows_skipped)
}

test "the headings are the first row with that cell, in any spelling" {
  expect cut_lines("In work, by area||,,|Area, IN_WORK |In work,1", Reading { header: "area" })
    == ("|||Area, IN_WORK |In work,1", 1)
  expect cut_lines("Who is in work|Area, IN_WORK |In work,1") == ("|Area, IN_WORK |In work,1", 1)
  expect cut_lines("\u{feff}In work|1") == ("\u{feff}In work|1", 0)
  expect cut_lines(each("", "Area,Inwork|North,1")) fails Unreadable { .. }
  expect cut_lines("Area,|North,1", Reading { header: "_" }) fails Unreadable { .. }
}

test "the table ends at the first row below the headings that has just the footer" {
  expect cut_lines("Source: A|In work,B|Source Valley,1|A source,|, SOURCES|,|1,2|Source")
    == ("|In work,B|Source Valley,1|A source,|", 4)
  expect cut_lines("|Étude|North|étude 2", Reading { footer: "ÉTUDE" }) == ("|Étude|North|", 1)
  expect cut_lines("In work|1|Sourc") == ("In work|1|Sourc", 0)
}

test "a skipped row may have stray quotes, but none that's never closed" {
  expect cut_lines(`"Jobs" by area, "2026"|In work|1|Source: the "Jobs" survey|A 5" bar`)
    == ("|In work|1|", 3)
  expect cut_lines(each(`"Jobs|In work|1`, `In work|1|Source|"Jobs`)) fails Unreadable { .. }
}

test "a separator between paired quotes doesn't make a title the headings, or hide the footer" {
  expect cut_lines(`Who is "out, in work, or away"|In work|1|Source: "Jobs, 2026" survey`)
    == ("|In work|1|", 2)
  expect cut_lines(`"" , ""| "In work" |1| "Source",""|""`) == (`| "In work" |1|`, 1)
}

test "whatever is written around a table is skipped, and its lines keep their numbers" (seed: u64) {
  prose: List<Text> = ["", " ", "Jobs", "1", `a "b"`, "\"x\nIn work\n\"", "\"a,;\tb\"", "Source"]
  var rng = random.new(seed)
  for separator in Separator.all {
    (mark, ending) = ("{Char(separator.mark)}", one_of(["\n", "\r\n"], edit rng))
    rows = List.filled_by(rng.below(8), _ => {
      List.filled_by(1 + rng.below(3), _ => one_of(prose, edit rng))
    })

    (lines, split) = (rows.map(cells => cells.join(mark) + ending), rng.below(rows.size + 1))
    above = lines[..split].join("")
    body = "Area{mark}In work{ending}\"North\nSource\"{mark}{ending}"
    file = "{above}{body}Source: a survey{ending}{lines[split..].join("")}"
    excerpt = cut(file, Reading { ..published, separator })
    expect excerpt.text == "\n".repeat(above.count("\n")) + body
    expect excerpt.rows_skipped == 1 + rows.count(cells => cells.any(cell => not cell.is_blank()))
  }
}

// Any mix of quotes, separators, spaces and letters that has a letter and an even number of quotes.
fn paired_line(edit rng: Rng) -> Text {
  var pieces = List.filled_by(rng.below(8), _ => one_of([",", ";", "\t", " ", "a"], edit rng))
  pieces.push("a")
  pieces.grow_by(2 * rng.below(4), `"`)
  rng.shuffle(edit pieces)
  pieces.join("")
}

test "a skipped line with an even number of quotes is one row, wherever they are" (seed: u64) {
  var rng = random.new(seed)
  for _ in 0..30 {
    separator = Separator.all[rng.below(Separator.all.size)]
    (mark, ending) = ("{Char(separator.mark)}", one_of(["\n", "\r\n"], edit rng))
    above = List.filled_by(rng.below(3), _ => paired_line(edit rng) + ending)
    below = List.filled_by(rng.below(3), _ => ending + paired_line(edit rng))
    body = "Area{mark}\"In work\"{ending}\"North\nSource\"{mark}\"7{mark}000\"{ending}"
    file = "{above.join("")}{body}Source{below.join("")}"
    expect cut(file, Reading { ..published, separator })
      == Excerpt { text: "\n".repeat(above.size) + body, rows_skipped: above.size + 1 + below.size }
  }
}

test "a table's own rows are accepted or refused as they would be with nothing around them" (
  seed: u64,
) {
  var rng = random.new(seed)
  for _ in 0..30 {
    rows = List.filled_by(1 + rng.below(8), _ => one_of([`"`, `"`, " ", "a", "\n"], edit rng))
    body = "In work\n{rows.join("")}\n"
    alone: sheets.Sheet? = sheets.read_sheet(body) catch _ { none }
    file = "{paired_line(edit rng)}\n{body}Source\n{paired_line(edit rng)}"
    amid: sheets.Sheet? = sheets.read_sheet(cut(file, published).text, published) catch _ { none }
    expect amid.map(sheet => sheet.lines.map(line => line.cells))
      == alone.map(sheet => sheet.lines.map(line => line.cells))
  }
}

test "no text makes it panic" (above: Text, below: Text) {
  _ = cut("{above}\nIn work\n1\nSource\n{below}", published) catch Unreadable(_) { return }
}

test "a byte-order mark doesn't hide a quoted heading, or split a quoted title" {
  expect cut_lines("\u{feff}\"In work\",\"Area\"|1,North").1 == 0
  expect cut_lines("\u{feff}\"Jobs,In work,|by area\"|In work|1") == ("||In work|1", 1)
}

// ## Uploads

test "a footer with a separator is read as a row, and a row that looks like one ends the table" {
  (file, row_count, rows_skipped) = each(
    ("Region,Rate|North,7|Source: ONS, 2026", 2, 0),
    ("Region,Rate|North,7|Sources of the Nile,|South,9", 1, 2),
  )
  with_dataset(ann => {
    stored = upload(ann, file, "?footer=source")
    expect stored.int_at("row_count") == row_count and stored.int_at("rows_skipped") == rows_skipped
  })
}

const skipping: Str = "?header=Region&footer=source&numbers=point"

test "a title or a footnote is skipped, however its quotes are paired" {
  (file, rows_skipped, north) = each(
    (`Region,Rate|North,7|South,4|Source: ONS|The word "jobless," as used here`, 2, "7"),
    (`People called "jobless," by region|Region,Rate|North,"7,000"|South,4`, 1, "7000"),
    (`"The ""real"" rate" (est.)|Region,Rate|North,7|South,4`, 1, "7"),
    (`"Table 1, by|Region|and year"|Region,Rate|North,7|South,4`, 1, "7"),
    (`Pipes of 5" bore|Region,Rate|North,7|South,4`, 1, "7"),
  )
  with_dataset(ann => {
    stored = upload(ann, file, skipping)
    expect stored.status() == 201
    expect stored.int_at("row_count") == 2 and stored.int_at("rows_skipped") == rows_skipped
    add_published(`{"kind":"bar","series":["Rate"],"rows":{"only":["North","South"]}}`)
    expect drawn_figures() == ["[null]", "[\"{north}\"]", `["4"]`]
  })
}

test "a quote that's never closed, or a stray one in the table itself, gets the file refused" {
  (file, line) = each(
    (`"Table 1|Region,Rate|North,7|South,4`, 1),
    (`Region,Rate|North,7|"South"x,4|Source: ONS`, 3),
  )
  with_dataset(ann => {
    refused = upload(ann, file, skipping)
    expect refused.status() == 400 and refused.text_at("reason").contains("line {line}")
  })
}
