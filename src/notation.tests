import keys
import server/scenarios
import ./desk { chart_body, plain_chart, upload, with_dataset }
import ./number

with scenarios, Keys, keys.KeyChecks = desk.test_keys()

// The cell as it would be drawn, or none if it isn't a number.
fn drawn(cell: Str, numbers: Notation = :point) -> Text? {
  text = try numbers.rewrite(cell)?.plain
  if number.read(text) is none { none } else { text }
}

test "the whole part may be grouped in threes, by the other mark or by spaces" {
  expect drawn("1,234") == "1234" and drawn("1,234", :comma) == "1.234"
  expect drawn("1.234", :comma) == "1234" and drawn("1.234") == "1.234"
  expect drawn(each("1 234.5", "1\u{a0}234.5", "1\u{202f}234.5")) == "1234.5"
  expect drawn("-12 345\u{a0}678,50", :comma) == "-12345678.50"
  expect drawn("1.2e6") == "1.2e6" and drawn("1,2E-6", :comma) == "1.2E-6"
}

test "any other grouping is a word" {
  expect drawn(each("1,23", "12,34,567", "0,123", "1,234 567", "1234,567", ",123", "1,")) is none
  expect drawn(each("1  234", "1\t234", "1, 234", "1.234,567", "0.123 456", "- 123", "1e1,0"))
    is none
  expect drawn(each("7.1", "1,2.3", "1,2,3", "0.123"), :comma) is none
}

test "flags are only ignored at a cell's end" {
  expect drawn(each("5 [p]", "5[p][r]", "5 [note 1, 2]\u{a0}[]")) == "5"
  expect drawn(each("[p] 5", "5 [p] 0", "5 [p", "5 p]", "5 [p]]", "5 [[p]]", "5 (p)", "<5 [p]"))
    is none
}

test "one unit may come before or after the digits, and after the sign" {
  (unit, gap) = (each(Unit.all), each("", " ", "\u{a0}", "\u{202f}"))
  cell = each("-{unit.symbol}{gap}1 000.5", "-1,000.5{gap}{unit.symbol} [p] [r]")
  expect Notation.point.rewrite(cell) == Rewritten { plain: "-1000.5", unit }
  expect json.encode(unit) == json.quote(unit.symbol)
}

test "a unit anywhere else makes a word" {
  expect drawn(each("£5%", "££5", "5%%", "£-5", "£ +5", "- £5", "1£000", "5 [p]%")) is none
  expect drawn(each("%", "-£", "5  %", "£  5", "5\t%", "¥5", "£5m")) is none
}

test "a plain number has no grouping, unit or flags" {
  expect drawn(each("1,234", "1 234", "5%", "5 [p]"), :plain) is none
}

test "a number that's plain reads the same with its decimal mark" {
  // This tries every text of up to five of these.
  parts: List<Text> = ["0", "1", ".", "e", "-", "+", "−"]
  for size in 0..=5 {
    for code in 0..parts.size.pow(size) {
      text = List.filled_by(size, at => parts[code / parts.size.pow(at) % parts.size]).join("")
      expect drawn(text, :point) == drawn(text, :plain)
      expect drawn(text.replace(".", ","), :comma) == drawn(text, :plain)
    }
  }
}

test "a number reads back, however it's grouped and flagged" (whole: Int, fraction: u16) {
  (numbers, grouping, decimal) = each(
    (Notation.point, ",", "."),
    (Notation.point, " ", "."),
    (Notation.comma, ".", ","),
    (Notation.comma, "\u{202f}", ","),
  )
  cell = "{whole.with_commas().replace(",", grouping)}{decimal}{fraction}{each("", " [p] [r]")}"
  expect drawn(cell, numbers) == "{whole}.{fraction}"
}

test "no text makes it panic" (text: Text, numbers: Notation) { _ = numbers.rewrite(text) }

test "a cell that's alone in its column is a number, a blank or a word, as the options say" {
  // A cell that can't be plotted has the chart's problem in place of its value.
  (word, blank) = ("not_a_number", "empty_series")
  cases: List<(Str, List<Str>, Str)> = [
    ("point", ["1,234"], "1234"),
    ("point", ["1 234.5"], "1234.5"),
    ("point", ["-£1,000"], "-1000"),
    ("point", ["5 % [p] [r]"], "5"),
    ("point", ["1.2e6"], "1.2e6"),
    ("point", ["NA [x]"], blank),
    ("point", ["1,23", "12,34,567", "0,123", "1,234 567", "£5%", "<5", "[p] 5"], word),
    ("comma", ["1,234"], "1.234"),
    ("comma", ["1.234"], "1234"),
    ("comma", ["7.1"], word),
    ("plain", ["1,234", "5%", "[x]"], word),
  ]
  with_dataset(ann => {
    for (numbers, cells, expected) in cases {
      for cell in cells {
        id = upload(ann, "Region,Rate|North,\"{cell}\"", "?numbers={numbers}").int_at("id")
        added = ann.post("/charts", chart_body(plain_chart, id))
        expect expected
          == if added.status() == 201 {
            ann.get("/charts/{added.int_at("id")}/drawing").text_at("rows.0.values.0")
          } else {
            added.text_at("problems.0.problem")
          }
      }
    }
  })
}
