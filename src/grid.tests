import ./readings { Reading }
import ./samples { read }

test "a cell is found by its row's key and its column's name" {
  grid = read("\u{feff}Rate, Region\r\n4.5, North \r\n,\r\n7,\"South, rural\"\r\n", ["Region"])
  expect grid.rows.keys() == ["North", "South, rural"]
  expect grid.cell("South, rural", "Rate")?.text == "7"
  expect grid.cell("West", "Rate") is none and grid.cell("North", "Count") is none
}

test "a key may span several columns" {
  grid = read("Year,Region,Rate|2025,North,4|2026,North,5|", ["Region", "Year"])
  expect grid.cell("North / 2026", "Rate")?.text == "5"
}

test "a cell is blank, a number or words" {
  expect read_cell(each("", "NA", "n/a", "-", "–", ".."), :plain).value is :blank
  expect read_cell(each("0", "-1.5"), :plain).value is :number(_)
  expect read_cell(each("<5", "1,234", "North", "5%", "[x]"), :plain).value is :words
}

test "a cell is blank if it is without its flags" {
  expect read_cell(each("", "[x]", "NA [x]", "– [x] [y]"), each(Notation.point, :comma)).value
    is :blank
}

test "a column has the one unit that its numbers have, and cells with different ones are words" {
  // This tries every column of three of these. Each has the unit that it would have alone.
  choices: List<(Text, Unit?)> = [
    ("1", none),
    ("2%", :percent),
    ("£3", :pound),
    ("<4%", none),
    ("[x]", none),
  ]
  for code in 0..choices.size.pow(3) {
    column = List.filled_by(3, at => choices[code / choices.size.pow(at) % choices.size])
    file = "Region,Pay,Rate|a,$1,{column[0].0}|b,$1,{column[1].0}|c,$1,{column[2].0}"
    grid = read(file, reading: Reading { numbers: :point })

    units = column.filter_map(cell => cell.1)
    is_mixed = units.has(:percent) and units.has(:pound)
    expect grid.unit("Rate") == if is_mixed or units.is_empty() { none } else { some(units[0]) }
    expect grid.unit("Pay") == :dollar
    for at, cells in grid.rows.values() {
      (text, unit) = column[at]
      expect cells[2].text == text
      expect (cells[2].value is :words) == (text == "<4%" or (is_mixed and unit is not none))
    }
  }
}
