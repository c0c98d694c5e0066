import json
import random { Rng }
import ./samples { one_of, read, some_of }

const old_lines: Str = "Region,Rate|North,7|South,4|East,5|All,9"

const chart_json: Str = `
  {"kind":"bar","series":["Rate"],"label":"Region","rows":{"except":["All"]},
  "highlights":[{"row":"East"},{"column":"Rate"}],
  "annotations":[{"row":"South","column":"Rate","text":"Only {value}"}],
  "claims":[{"row":"North","column":"Rate","is":"highest"}]}
  `

fn move_to(new_lines: Str, corrections: Str = "\{}", chart: Str = chart_json) -> Move {
  (before, after) = (read(old_lines), read(new_lines, ["Region"]))
  tables = samples.side_by_side(before, after, json.decode<Corrections>(corrections))
  plan(json.decode<Definition>(chart), tables)
}

test "every kind of reference takes its new name" {
  chart = chart_json.replace(
    `{"except":["All"]}`,
    each(`{"except":["All"]}`, `{"only":["East","North","South"]}`),
  )
  move = move_to("Jobless,Region|9,ALL|5,EAST|4,SOUTH|7.5,NORTH", chart: chart)
  var expected = chart.replace("Rate", "Jobless")
  for key in ["North", "South", "East", "All"] {
    expected = expected.replace(key, key.upper_ascii())
  }

  expect move.problems.is_empty() and move.definition == json.decode<Definition>(expected)
}

test "a missing row and a false claim are both reported, and the note is kept" {
  move = move_to("Region,Rate|North,7|East,8|All,9")
  expect move.problems is [:unmatched_row(lost), :comparison_incomplete(_), :false_claim(_)]
    and lost.row == "South"
  expect move.definition.annotations[0].row == "South"
}

test "a new row can make a claim false" {
  expect move_to("{old_lines}|West,7").problems is [:false_claim(_)]
}

test "a column that was said to be gone is unmatched, though its name is still there" {
  expect move_to(old_lines, `{"columns":{"Rate":null}}`).problems is [:unmatched_column(_)]
}

test "the verdict goes by the figures, in any order" (rates: [u8?; 4], seed: u64) {
  var lines = List<Text>(), rng = random.new(seed)
  for at, key in ["North", "South", "East", "All"] {
    if rates[at] is some(rate) { lines.push("{rate},{key}") }
  }

  rng.shuffle(edit lines)
  move = move_to((["Rate,Region", "0,West"] + lines).join("|"))
  is_safe = rates is [some(north), some(south), some(east), some(_)] and north > max(south, east)
  expect move.problems.is_empty() == is_safe
  expect move.definition == json.decode<Definition>(chart_json)
}

// ## Keys that now mean other rows

// A table of routes, keyed by either end or both. One key often has other cells in two of these.
fn routes(columns: [Text], edit rng: Rng) -> Grid {
  places: List<Text> = ["a", "A", "b", "a / b", "b / a", "c d", "C_D"]
  key_size = 1 + rng.below(2)
  var lines = Map<Text, Text>()
  for _ in 0..12 {
    cells = columns.map(_ => one_of(places, edit rng))
    lines[plain(cells[..key_size].join(" / "))] = cells.join(",")
  }

  read(([columns.join(",")] + lines.values()).join("|"), columns[..key_size])
}

fn plain(text: Str) -> Text { text.lower_ascii().replace("_", " ") }

fn chart_naming(keys: [Text], label: Text?, edit rng: Rng) -> Definition {
  var chart = Definition { kind: :bar, series: ["Name"], label }
  match rng.below(5) {
    0 => chart.rows = :only(Set.of(keys))
    1 => chart.rows = :except(Set.of(keys))
    2 => chart.highlights = keys.map(key => Highlight.row(key))
    3 => chart.annotations = keys.map(row => Annotation { row, column: "Name", text: "" })
    else => chart.claims = keys.map(row => Claim { row, column: "Name", relation: :highest })
  }

  chart
}

test "each named row's changed label or key cell is listed once, and no other cell" (seed: u64) {
  var rng = random.new(seed), listed = 0
  for _ in 0..100 {
    from = routes(["From", "To", "Name"], edit rng)
    to = routes(some_of(["FROM", "To"], 4, edit rng) + ["name"], edit rng)
    keys = List.filled_by(4, _ => one_of(from.rows.keys(), edit rng))
    label: Text? = if rng.below(3) > 0 { one_of(from.columns, edit rng) } else { none }
    fixes = Corrections { rows: Map.of_pairs([(keys[0], one_of(to.rows.keys(), edit rng))]) }

    // A correction only matches a row whose key is gone, so this needn't look at it.
    var expected = List<Problem>()
    for key, was in from.rows {
      row = to.rows.keys().first_where(other => plain(other) == plain(key)) else continue
      for at, name in from.columns {
        new_at = to.columns.find_where(other => plain(other) == plain(name)) else continue
        (column, before, after) = (to.columns[new_at], was[at].text, to.rows[row][new_at].text)
        is_compared = keys.has(key) and (label == some(name) or from.key_columns.has(name))
        if is_compared and plain(before) != plain(after) {
          expected.push(:row_changed(ChangedCell { row, column, before, after }))
        }
      }
    }

    move = plan(chart_naming(keys, label, edit rng), samples.side_by_side(from, to, fixes))
    found = move.problems.filter(problem => problem is :row_changed(_))
    expect found.size == expected.size and Set.of(found) == Set.of(expected)
    listed += found.size
  }

  expect listed > 0
}
