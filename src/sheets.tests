import ./samples { file_of, read }

fn refusal(text: Str, key_columns: [Text] = ["Region"]) -> Text {
  _ = read(text, key_columns) catch e { return e.reason }
  "accepted"
}

test "a table is refused if a reference to it could be ambiguous" {
  expect refusal("Region,Rate|North,1|north ,2|") == `Line 3 repeats the key "north".`
  expect refusal("Region,Rate|,1|").starts_with("Line 2 has no key")
  expect refusal("Region,Rate,RATE|North,1,2|").starts_with("Column 3 has a repeated name")
  expect refusal("Area,Rate|North,1|") == `There's no key column "Region".`
  expect refusal("Region|North|", ["Region", "Region"]) == `The key has "Region" twice.`
}

test "a damaged, empty or oversized file is refused" {
  expect refusal(each("Region,Rate|North|", "Region|\"North|")).starts_with("The CSV is invalid")
  expect refusal(each("", "Region,Rate|")) == "The table has no rows."
  expect refusal("Region|" + "a|".repeat(max_rows + 1)).starts_with("A table may have")
  expect refusal("Region|" + "a".repeat(max_name_size + 1)).contains("too long")
}

test "no text makes it panic" (text: Text) {
  _ = read_sheet("Region,Rate\n{text}").keyed_by(["Region"]) catch _ { return }
}

// ## Files with a header

const has_header: Reading = Reading { header: "Region" }

fn refusal_with_header(text: Str) -> Text {
  _ = read_sheet(file_of(text), has_header) catch e { return e.reason }
  "accepted"
}

test "a column is dropped if it has no heading and no filled cells" {
  sheet = read_sheet(file_of(", ,Region,,Rate, |,,North,,, | ,|,,South,p,,|"), has_header)
  expect sheet.columns == ["Region", "", "Rate"]
  expect sheet.lines
    == [Line { number: 2, cells: ["North", "", ""] }, Line { number: 4, cells: ["South", "p", ""] }]
}

test "no column is dropped without a header" {
  reading = each(Reading {}, Reading { footer: "Source" })
  expect read_sheet(file_of("Region,Rate,|North,1,"), reading).columns == ["Region", "Rate", ""]
}

test "a dropped column doesn't count toward the limits" {
  names = List.filled_by(max_columns, at => "c{at}").join(",")
  expect read_sheet(file_of("{names},,|{names},,"), has_header).columns.size == max_columns
  expect refusal_with_header("{names},,|{names},,x").contains("too many cells, on line 1")
}

test "a refusal counts the columns that are dropped" {
  expect refusal_with_header(",,Region,REGION|,,a,b").starts_with("Column 4 has a repeated name")
  expect refusal_with_header(each("Region,Rate,|North,1", "Region,Rate,|North,1,000,"))
    == refusal("Region,Rate|North")
}
