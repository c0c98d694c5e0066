import keys
import random { Rng }
import server/scenarios
import ../claims { Claim }
import ../definition { Annotation, Highlight }
import ../desk {
  add_draft, add_published, chart_body, editor, expect_held_back, noted_chart, noted_labels,
  reviewed, row_changed, table_under, update, upload, with_dataset,
}
import ../samples { one_of, read, some_of }

with scenarios, Keys, keys.KeyChecks = desk.test_keys()

test "a chart is held back, even as a draft, when a rank that it names passes to another region" {
  chart = `
    {"kind":"bar","series":["Rate"],"label":"Region","highlights":[{"row":"1"}],
    "annotations":[{"row":"1","column":"Rate","text":"The mills closed here"}]}
    `
  with_dataset(ann => {
    _ = upload(ann, "Rank,Region,Rate|1,North,7.1|2,East,5.2|3,South,4.0|Total,All,5.4")
    add_published(chart)
    _ = add_draft(ann, chart)
    _ = upload(ann, "Rank,Region,Rate|1,East,7.1|2,North,5.2|3,South,4.0|Total,All,5.4")
    for id in 1..=2 {
      expect_held_back(id, [row_changed("1", "Region", "North", "East")])
    }

    expect noted_labels() == ["North"]

    _ = upload(ann, "Rank,Region,Rate|1,NORTH,7.1|2,South,5.2|3,East,4.0|Total,All,5.4")
    expect reviewed().text_at("items.0.status") == "safe"
    expect update(editor(), 1, table_id: 3).status() == 200 and noted_labels() == ["NORTH"]
  })
}

test "a chart is held back when another column with the same values becomes the key" {
  games = "Team,Opponent,Goals|Leeds,Hull,2|Hull,York,1|York,Leeds,0"
  with_dataset(ann => {
    _ = upload(ann, games)
    add_published(noted_chart("Leeds", series: "Goals"))
    _ = upload(ann, games, "?key=Opponent")
    expect_held_back(1, [row_changed("Leeds", "Team", "Leeds", "York")])
  })
}

test "a chart is held back when a key that it names is made of other parts" {
  (routes, key) = ("From,To,Rate|Leeds / Bradford,Hull,5|York,Hull,2", "Leeds / Bradford / Hull")
  with_dataset(ann => {
    _ = upload(ann, routes, "?key=From&key=To")
    add_published(noted_chart(key))
    _ = upload(ann, "From,To,Rate|Leeds,Bradford / Hull,9|York,Hull,2")
    expect_held_back(1, [
      row_changed(key, "From", "Leeds / Bradford", "Leeds"),
      row_changed(key, "To", "Hull", "Bradford / Hull"),
    ])

    _ = upload(ann, routes.replace("5", "6"))
    expect reviewed().text_at("items.0.status") == "safe"
  })
}

test "a row's label may change if a person matches the row, or puts the chart on the new table" {
  chart = `{"kind":"bar","series":["Rate"],"label":"Name","highlights":[{"row":"N"}]}`
  with_dataset(ann => {
    _ = upload(ann, "Code,Name,Rate|N,North,7.1|S,South,4.0")
    add_published(chart)
    add_published(chart.replace(`"N"`, `"S"`))
    _ = upload(ann, "Code,Name,Rate|N1,Northern,7.1|S,Southern,4.0")
    expect_held_back(1, [`{"problem":"unmatched_row","row":"N"}`])
    expect_held_back(2, [row_changed("S", "Name", "South", "Southern")])

    // S is still matched by its key, whatever a correction says of it.
    expect ann.put("/tables/1/corrections", `{"rows":{"N":"N1","S":"S"}}`).status() == 204
    expect reviewed().text_at("items.0.status") == "safe"
    expect_held_back(2, [row_changed("S", "Name", "South", "Southern")])

    rewrite = chart_body(reviewed().json_at("items.1.definition"), table_id: 2, revision: 3)
    expect editor().put("/charts/2", rewrite).status() == 200 and table_under(2) == 2
  })
}

// ## A plain model

// A table of routes, keyed by either end or both. One key often has other cells in two of these.
fn routes(columns: [Text], edit rng: Rng) -> Grid {
  places: List<Text> = ["a", "A", "b", "a / b", "b / a", "c d", "C_D"]
  key_size = 1 + rng.below(2)
  var lines = Map<Text, Text>()
  for _ in 0..12 {
    cells = columns.map(_ => one_of(places, edit rng))
    lines[plain(cells[..key_size].join(" / "))] = cells.join(",")
  }

  read(([columns.join(",")] + lines.values()).join("|"), columns[..key_size])
}

fn plain(text: Str) -> Text { text.lower_ascii().replace("_", " ") }

fn chart_naming(keys: [Text], label: Text?, edit rng: Rng) -> Definition {
  var chart = Definition { kind: :bar, series: ["Name"], label }
  match rng.below(5) {
    0 => chart.rows = :only(Set.of(keys))
    1 => chart.rows = :except(Set.of(keys))
    2 => chart.highlights = keys.map(key => Highlight.row(key))
    3 => chart.annotations = keys.map(row => Annotation { row, column: "Name", text: "" })
    else => chart.claims = keys.map(row => Claim { row, column: "Name", relation: :highest })
  }

  chart
}

test "each named row's changed label or key cell is listed once, and no other cell" (seed: u64) {
  var rng = random.new(seed), listed = 0
  for _ in 0..100 {
    from = routes(["From", "To", "Name"], edit rng)
    to = routes(some_of(["FROM", "To"], 4, edit rng) + ["name"], edit rng)
    keys = List.filled_by(4, _ => one_of(from.rows.keys(), edit rng))
    label: Text? = if rng.below(3) > 0 { one_of(from.columns, edit rng) } else { none }
    fixes = Corrections { rows: Map.of_pairs([(keys[0], one_of(to.rows.keys(), edit rng))]) }

    // A correction only matches a row whose key is gone, so this needn't look at it.
    var expected = List<Problem>()
    for key, was in from.rows {
      row = to.rows.keys().first_where(other => plain(other) == plain(key)) else continue
      for at, name in from.columns {
        new_at = to.columns.find_where(other => plain(other) == plain(name)) else continue
        (column, before, after) = (to.columns[new_at], was[at].text, to.rows[row][new_at].text)
        is_compared = keys.has(key) and (label == some(name) or from.key_columns.has(name))
        if is_compared and plain(before) != plain(after) {
          expected.push(:row_changed(ChangedCell { row, column, before, after }))
        }
      }
    }

    move = moving.plan(chart_naming(keys, label, edit rng), samples.side_by_side(from, to, fixes))
    found = move.problems.filter(problem => problem is :row_changed(_))
    expect found.size == expected.size and Set.of(found) == Set.of(expected)
    listed += found.size
  }

  expect listed > 0
}
