import ./samples

const file: Str = """
  Region,Rate,Share,Forecast
  North,7.1,40%,
  South,4.0,,
  All,9,100,
  """

// Returns the problems, as JSON, of a bar chart of Rate with these other fields.
fn problems_with(fields: Str, series: Str = "Rate") -> Text {
  chart = json.decode<Definition>(`{"kind":"bar","series":["` + series + `"],` + fields + "}")
  json.encode(problems(chart, samples.read(file)))
}

test "a chart whose references exist and whose claims are true has no problems" {
  fields = `
    "label":"Region","rows":{"except":["All"]},
    "highlights":[{"row":"North"},{"column":"Rate"}],
    "annotations":[{"row":"North","column":"Share","text":"{value} of claimants"}],
    "claims":[{"row":"North","column":"Rate","is":"highest"}]
    `
  expect problems_with(fields) == "[]"
}

test "a missing row is found wherever it's named" {
  fields = each(
    `"rows":{"only":["North","West"]}`,
    `"rows":{"except":["West"]}`,
    `"highlights":[{"row":"West"}]`,
    `"annotations":[{"row":"West","column":"Rate","text":""}]`,
    `"claims":[{"row":"West","column":"Rate","is":"lowest"}]`,
  )
  expect problems_with(fields) == `[{"problem":"unmatched_row","row":"West"}]`
}

test "a missing column is found wherever it's named" {
  expected = `[{"problem":"unmatched_column","column":"Count"}]`
  fields = each(
    `"label":"Count"`,
    `"highlights":[{"column":"Count"}]`,
    `"annotations":[{"row":"North","column":"Count","text":""}]`,
    `"claims":[{"row":"North","column":"Count","is":"lowest"}]`,
  )
  expect problems_with(fields) == expected
  expect problems_with(`"rows":"all"`, series: "Count") == expected
}

test "a false claim is reported with its cell's value" {
  expect problems_with(`"claims":[{"row":"North","column":"Rate","is":"highest"}]`)
    == `[{"problem":"false_claim","row":"North","column":"Rate","is":"highest","value":"7.1"}]`
}

test "a mark needs something under it" {
  expect problems_with(`"rows":{"only":["South"]},"highlights":[{"row":"North"}]`)
    == `[{"problem":"row_not_shown","row":"North"}]`
  expect problems_with(`"annotations":[{"row":"South","column":"Share","text":""}]`)
    == `[{"problem":"no_value","row":"South","column":"Share"}]`
}

test "a series needs numbers in the rows that are shown" {
  expect problems_with(`"rows":"all"`, series: "Share")
    == `[{"problem":"not_a_number","row":"North","column":"Share"}]`
  expect problems_with(`"rows":{"except":["North"]}`, series: "Share") == "[]"
  expect problems_with(`"rows":{"only":["South"]}`, series: "Share")
    == `[{"problem":"empty_series","column":"Share"}]`
}
