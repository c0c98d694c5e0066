import json
import keys
import random
import server/scenarios
import ./desk { add_published, correct, expect_held_back, row_changed, upload, with_dataset }
import ./matching { Corrections }
import ./samples { read }

with scenarios, Keys, keys.KeyChecks = desk.test_keys()

const old_lines: Str = "Region,Rate|North,7|South,4|East,5|All,9"

const chart_json: Str = `
  {"kind":"bar","series":["Rate"],"label":"Region","rows":{"except":["All"]},
  "highlights":[{"row":"East"},{"column":"Rate"}],
  "annotations":[{"row":"South","column":"Rate","text":"Only {value}"}],
  "claims":[{"row":"North","column":"Rate","is":"highest"}]}
  `

fn move_to(new_lines: Str, corrections: Str = "\{}", chart: Str = chart_json) -> Move {
  (before, after) = (read(old_lines), read(new_lines, ["Region"]))
  tables = samples.side_by_side(before, after, json.decode<Corrections>(corrections))
  plan(json.decode<Definition>(chart), tables)
}

test "every kind of reference takes its new name" {
  chart = chart_json.replace(
    `{"except":["All"]}`,
    each(`{"except":["All"]}`, `{"only":["East","North","South"]}`),
  )
  move = move_to("Jobless,Region|9,ALL|5,EAST|4,SOUTH|7.5,NORTH", chart: chart)
  var expected = chart.replace("Rate", "Jobless")
  for key in ["North", "South", "East", "All"] {
    expected = expected.replace(key, key.upper_ascii())
  }

  expect move.problems.is_empty() and move.definition == json.decode<Definition>(expected)
}

test "a missing row and a false claim are both reported, and the note is kept" {
  move = move_to("Region,Rate|North,7|East,8|All,9")
  expect move.problems is [:unmatched_row(lost), :comparison_incomplete(_), :false_claim(_)]
    and lost.row == "South"
  expect move.definition.annotations[0].row == "South"
}

test "a new row can make a claim false" {
  expect move_to("{old_lines}|West,7").problems is [:false_claim(_)]
}

test "a column that was said to be gone is unmatched, though its name is still there" {
  expect move_to(old_lines, `{"columns":{"Rate":null}}`).problems is [:unmatched_column(_)]
}

test "the verdict goes by the figures, in any order" (rates: [u8?; 4], seed: u64) {
  var lines = List<Text>(), rng = random.new(seed)
  for at, key in ["North", "South", "East", "All"] {
    if rates[at] is some(rate) { lines.push("{rate},{key}") }
  }

  rng.shuffle(edit lines)
  move = move_to((["Rate,Region", "0,West"] + lines).join("|"))
  is_safe = rates is [some(north), some(south), some(east), some(_)] and north > max(south, east)
  expect move.problems.is_empty() == is_safe
  expect move.definition == json.decode<Definition>(chart_json)
}

test "a chart's problems are listed in a fixed order" {
  with_dataset(ann => {
    _ = upload(ann, "Code,Name,Rate|a,North,7|b,South,4|c,East,5|d,West,3")
    add_published(`
      {"kind":"line","series":["Rate"],"label":"Name",
      "highlights":[{"row":"b"},{"row":"c"},{"row":"d"}],
      "claims":[{"row":"a","column":"Rate","is":"highest"}]}
      `)
    _ = upload(ann, "Code,Name,Rate|a,North,7|b,South,4|x,East,5|d,West,3")
    correct(ann, `{"rows":{"c":"x"}}`)
    _ = upload(ann, "Code,Name,Rate|b,Wales,9%|a,North,7%|x,Fens,5%", "?numbers=point")
    expect_held_back(1, [
      `{"problem":"unmatched_row","row":"d"}`,
      row_changed("b", "Name", "South", "Wales"),
      `{"problem":"unit_changed","column":"Rate","before":null,"after":"%"}`,
      `{"problem":"order_changed"}`,
      `{"problem":"comparison_incomplete","column":"Rate","rows_missing":1}`,
      `{"problem":"stale_correction","row":"c"}`,
      `{"problem":"false_claim","row":"a","column":"Rate","is":"highest","value":"7%"}`,
    ])
  })
}
