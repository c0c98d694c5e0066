// These tests run the real server beside an empty database, on a simulated network and clock.
import tasks
import server/db { Schema }
import server/scenarios { Reply, TestClient, anonymous, as_user }
import server/test_db
import ./desk {
  add_draft, add_published, at_once, chart_body, correct, drawing_of, drawn_figures, editor,
  expect_held_back, expect_row_numbers_refused, expect_safe, insert_old_table, january, noted_chart,
  noted_labels, plain_chart, reviewed, row_changed, table_count, table_under, update, upload,
  with_dataset, with_january,
}

with scenarios, Keys, KeyChecks = desk.test_keys()

// ## Accounts

test "the server won't start with an admin's token that could be guessed"
    with Keys, KeyChecks = desk.test_keys(admin: "fifteen bytes..") {
  test_db.run(main, database.Migrations.steps, autostart: false, scene: () => {
    expect scenarios.run_command("").stderr.contains("it's under 16 bytes")
  })
}

// ## Datasets and tables

// ## Replacing a table

test "a chart's problems are listed in a fixed order" {
  with_dataset(ann => {
    _ = upload(ann, "Code,Name,Rate|a,North,7|b,South,4|c,East,5|d,West,3")
    add_published(`
      {"kind":"line","series":["Rate"],"label":"Name",
      "highlights":[{"row":"b"},{"row":"c"},{"row":"d"}],
      "claims":[{"row":"a","column":"Rate","is":"highest"}]}
      `)
    _ = upload(ann, "Code,Name,Rate|a,North,7|b,South,4|x,East,5|d,West,3")
    correct(ann, `{"rows":{"c":"x"}}`)
    _ = upload(ann, "Code,Name,Rate|b,Wales,9%|a,North,7%|x,Fens,5%", "?numbers=point")
    expect_held_back(1, [
      `{"problem":"unmatched_row","row":"d"}`,
      row_changed("b", "Name", "South", "Wales"),
      `{"problem":"unit_changed","column":"Rate","before":null,"after":"%"}`,
      `{"problem":"order_changed"}`,
      `{"problem":"comparison_incomplete","column":"Rate","rows_missing":1}`,
      `{"problem":"stale_correction","row":"c"}`,
      `{"problem":"false_claim","row":"a","column":"Rate","is":"highest","value":"7%"}`,
    ])
  })
}

// ## Keys that now mean other rows

test "a chart is held back, even as a draft, when a rank that it names passes to another region" {
  chart = `
    {"kind":"bar","series":["Rate"],"label":"Region","highlights":[{"row":"1"}],
    "annotations":[{"row":"1","column":"Rate","text":"The mills closed here"}]}
    `
  with_dataset(ann => {
    _ = upload(ann, "Rank,Region,Rate|1,North,7.1|2,East,5.2|3,South,4.0|Total,All,5.4")
    add_published(chart)
    _ = add_draft(ann, chart)
    _ = upload(ann, "Rank,Region,Rate|1,East,7.1|2,North,5.2|3,South,4.0|Total,All,5.4")
    for id in 1..=2 {
      expect_held_back(id, [row_changed("1", "Region", "North", "East")])
    }

    expect noted_labels() == ["North"]

    _ = upload(ann, "Rank,Region,Rate|1,NORTH,7.1|2,South,5.2|3,East,4.0|Total,All,5.4")
    expect reviewed().text_at("items.0.status") == "safe"
    expect update(editor(), 1, table_id: 3).status() == 200 and noted_labels() == ["NORTH"]
  })
}

test "a chart is held back when another column with the same values becomes the key" {
  games = "Team,Opponent,Goals|Leeds,Hull,2|Hull,York,1|York,Leeds,0"
  with_dataset(ann => {
    _ = upload(ann, games)
    add_published(noted_chart("Leeds", series: "Goals"))
    _ = upload(ann, games, "?key=Opponent")
    expect_held_back(1, [row_changed("Leeds", "Team", "Leeds", "York")])
  })
}

test "a chart is held back when a key that it names is made of other parts" {
  (routes, key) = ("From,To,Rate|Leeds / Bradford,Hull,5|York,Hull,2", "Leeds / Bradford / Hull")
  with_dataset(ann => {
    _ = upload(ann, routes, "?key=From&key=To")
    add_published(noted_chart(key))
    _ = upload(ann, "From,To,Rate|Leeds,Bradford / Hull,9|York,Hull,2")
    expect_held_back(1, [
      row_changed(key, "From", "Leeds / Bradford", "Leeds"),
      row_changed(key, "To", "Hull", "Bradford / Hull"),
    ])

    _ = upload(ann, routes.replace("5", "6"))
    expect reviewed().text_at("items.0.status") == "safe"
  })
}

test "a row's label may change if a person matches the row, or puts the chart on the new table" {
  chart = `{"kind":"bar","series":["Rate"],"label":"Name","highlights":[{"row":"N"}]}`
  with_dataset(ann => {
    _ = upload(ann, "Code,Name,Rate|N,North,7.1|S,South,4.0")
    add_published(chart)
    add_published(chart.replace(`"N"`, `"S"`))
    _ = upload(ann, "Code,Name,Rate|N1,Northern,7.1|S,Southern,4.0")
    expect_held_back(1, [`{"problem":"unmatched_row","row":"N"}`])
    expect_held_back(2, [row_changed("S", "Name", "South", "Southern")])

    // S is still matched by its key, whatever a correction says of it.
    expect ann.put("/tables/1/corrections", `{"rows":{"N":"N1","S":"S"}}`).status() == 204
    expect reviewed().text_at("items.0.status") == "safe"
    expect_held_back(2, [row_changed("S", "Name", "South", "Southern")])

    rewrite = chart_body(reviewed().json_at("items.1.definition"), table_id: 2, revision: 3)
    expect editor().put("/charts/2", rewrite).status() == 200 and table_under(2) == 2
  })
}

test "a chart is held back if none of the rows that it shows has a match" {
  no_matched_rows = `{"problem":"no_matched_rows"}`
  with_dataset(ann => {
    _ = upload(ann, "Region,Rate|North,7.1|South,4.0")
    add_published(plain_chart)
    add_published(`{"kind":"bar","series":["Rate"],"rows":{"except":["South"]}}`)
    _ = add_draft(ann, plain_chart)

    _ = upload(ann, "Region,Rate|Paris,1|Rome,2")
    for id in [1, 3] { expect_held_back(id, [no_matched_rows]) }
    expect_held_back(2, [`{"problem":"unmatched_row","row":"South"}`, no_matched_rows])
    found = reviewed()
    expect found.int_at("items.0.rows_lost") == 2 and found.int_at("items.0.rows_gained") == 2
    expect ann.put("/charts/3", chart_body(found.json_at("items.2.definition"), 2, 1)).status()
      == 200

    _ = upload(ann, "Region,Rate|Paris,1|South,2")
    expect reviewed().text_at("items.0.status") == "safe"
    expect_held_back(2, [no_matched_rows])

    expect ann.put("/tables/1/corrections", `{"rows":{"North":"Paris"}}`).status() == 204
    expect reviewed().text_at("items.1.status") == "safe"
  })
}

// ## Reading a publisher's file

const default_reading: Str =
  `{"separator":"comma","encoding":"utf-8","header":null,"footer":null,"numbers":"plain"}`

// The review of chart 1 has no problems, renames or changed values.
fn expect_unchanged() {
  found = reviewed()
  expect found.text_at("items.0.status") == "safe"
  for list in ["renamed_columns", "renamed_rows", "changed_values"] {
    expect found.json_at("items.0.{list}") == "[]"
  }
}

const released: Str = """
  Table 1: Out of work
  Released in March,,,,

  Region,Rate,Claimants,,
  North,7.1%,"41,000",,
  South,4.0% [p],900,,
  East,[x],"12,500",,
  Source: statistics office
  [p] provisional,[x] not available
  """

// Runs a scene in which that file is table 1, and chart 1 is published on it.
fn with_release(scene: fn(TestClient)) {
  with_dataset(ann => {
    expect upload(ann, released, "?header=Region&footer=source&numbers=point").status() == 201
    add_published(`
      {"kind":"bar","series":["Rate","Claimants"],
      "annotations":[{"row":"South","column":"Rate","text":"At {value}"}],
      "claims":[{"row":"North","column":"Rate","is":"highest"},
      {"row":"North","column":"Claimants","is":"highest"}]}
      `)
    scene(ann)
  })
}

test "a publisher's file is shown as it was written, and drawn as plain numbers with units" {
  with_release(ann => {
    (listed, shown) = (ann.get("/datasets/1/tables"), ann.get("/tables/1"))
    expect listed.json_at("items.0.columns") == `["Region","Rate","Claimants"]`
    expect listed.int_at("items.0.row_count") == 3 and listed.int_at("items.0.rows_skipped") == 4
    expect shown.json_at("reading")
      == `{"separator":"comma","encoding":"utf-8","header":"Region","footer":"source","numbers":"point"}`
    expect shown.json_at("rows.0.cells") == `["North","7.1%","41,000"]`
    expect shown.json_at("rows.2.cells") == `["East","[x]","12,500"]`

    expect drawn_figures() == [`["%",null]`, `["7.1","41000"]`, `["4.0","900"]`, `[null,"12500"]`]
    expect ann.get("/charts/1/drawing").text_at("rows.1.notes.0.text") == "At 4.0% [p]"
  })
}

test "a revision is read as the last file was, apart from the options that it names" {
  revised = """
    Table 1: Out of work
    Region,Rate,Claimants
    Source Valley,1.0%,100
    South,4.1%,"41,000.5"
    North,7.4%,"41,000"
    East,5%,"12,500"
    """
  with_release(ann => {
    stored = upload(ann, revised)
    expect stored.json_at("reading") == ann.get("/tables/1").json_at("reading")
    expect stored.int_at("row_count") == 4 and stored.int_at("rows_skipped") == 1
    expect_held_back(1, [
      `{"problem":"false_claim","row":"North","column":"Claimants","is":"highest","value":"41,000"}`,
    ])

    renamed = revised.replace("Region", "Area")
    refused = upload(ann, renamed)
    expect refused.status() == 400 and refused.text_at("code") == "unreadable_table"
    expect refused.text_at("reason").contains("?header=")
    expect upload(ann, renamed, "?header=area").json_at("key_columns") == `["Area"]`

    bare = upload(ann, "Zone,Rate|North,7%|South,4%|East,5%", "?header=")
    expect bare.json_at("reading")
      == `{"separator":"comma","encoding":"utf-8","header":null,"footer":"source","numbers":"point"}`
  })
}

test "a cell that's alone in its column is a number, a blank or a word, as the options say" {
  // A cell that can't be plotted has the chart's problem in place of its value.
  (word, blank) = ("not_a_number", "empty_series")
  cases: List<(Str, List<Str>, Str)> = [
    ("point", ["1,234"], "1234"),
    ("point", ["1 234.5"], "1234.5"),
    ("point", ["-£1,000"], "-1000"),
    ("point", ["5 % [p] [r]"], "5"),
    ("point", ["1.2e6"], "1.2e6"),
    ("point", ["NA [x]"], blank),
    ("point", ["1,23", "12,34,567", "0,123", "1,234 567", "£5%", "<5", "[p] 5"], word),
    ("comma", ["1,234"], "1.234"),
    ("comma", ["1.234"], "1234"),
    ("comma", ["7.1"], word),
    ("plain", ["1,234", "5%", "[x]"], word),
  ]
  with_dataset(ann => {
    for (numbers, cells, expected) in cases {
      for cell in cells {
        id = upload(ann, "Region,Rate|North,\"{cell}\"", "?numbers={numbers}").int_at("id")
        added = ann.post("/charts", chart_body(plain_chart, id))
        expect expected
          == if added.status() == 201 {
            ann.get("/charts/{added.int_at("id")}/drawing").text_at("rows.0.values.0")
          } else {
            added.text_at("problems.0.problem")
          }
      }
    }
  })
}

test "a table keeps its separator and encoding, and passes them on to the next upload" {
  file = "Région;Budget\nCôte;1.234,50 €\nNord;987,5 €\nSud;-12 000 €"
  in_windows = file.chars.map(c => u8(if c == '€' { 0x80 } else { Int(c) }))
  path = "/datasets/1/tables?separator=semicolon&numbers=comma"
  with_dataset(ann => {
    expect ann.call_with_bytes("POST", path, in_windows).text_at("reason").contains("?encoding=")
    expect ann.call_with_bytes("POST", "{path}&encoding=windows-1252", in_windows).status() == 201
    add_published(`
      {"kind":"bar","series":["Budget"],
      "claims":[{"row":"Côte","column":"Budget","is":{"equals":1234.5}}]}
      `)
    expect drawn_figures() == [`["€"]`, `["1234.50"]`, `["987.5"]`, `["-12000"]`]

    expect upload(ann, file).text_at("reading.encoding") == "windows-1252"
    expect_unchanged()
    expect upload(ann, file.replace(";", "\t"), "?separator=tab").status() == 201
    expect_unchanged()

    expect ann.get("/tables/1").text_at("reading.separator") == "semicolon"
    expect ann.get("/datasets/1/tables").text_at("items.0.reading.separator") == "tab"
    expect ann.delete("/tables/3").status() == 204
    expect upload(ann, file).text_at("reading.separator") == "semicolon"
  })
}

test "an unknown option is refused, and nothing is stored" {
  with_dataset(ann => {
    for query in [
      "separator=pipe", "separator=", "encoding=utf_8", "encoding=latin1", "encoding=",
      "numbers=german", "numbers=",
    ] {
      expect upload(ann, january, "?{query}").status() == 400
    }

    expect table_count() == 0
  })
}

test "a misspelled option is ignored, and a cell that's only read another way hasn't changed" {
  file = "Region,Rate|North,1.250"
  with_dataset(ann => {
    _ = upload(ann, file)
    add_published(noted_chart("North"))
    expect upload(ann, file, "?number=comma").text_at("reading.numbers") == "plain"
    _ = upload(ann, file, "?numbers=comma")
    expect_unchanged()

    expect update(editor(), 1, table_id: 3).status() == 200
    expect drawn_figures() == ["[null]", `["1250"]`]
    expect drawing_of(1).text_at("rows.0.notes.0.text") == "At 1.250"
  })
}

test "uploads that race each take their options from the table just before their own" {
  with_january(ann => {
    statuses = at_once(2, i => upload(ann, january, ["", "?encoding=windows-1252"][i]).status())
    expect statuses == [201, 201]
    expect ann.get("/datasets/1/tables").text_at("items.0.reading.encoding") == "windows-1252"
  })
}

test "a header and a footer last until an upload names others, or sends an empty one" {
  file = "Out of work|Region,Rate|North,7|South,4|Source: a survey|[p] provisional,,"
  with_dataset(ann => {
    expect upload(ann, file, "?header=Region&footer=source").int_at("rows_skipped") == 3
    expect upload(ann, file).int_at("row_count") == 2
    expect upload(ann, file, "?footer=").text_at("reason").contains("line 5")

    stored = upload(ann, "Region,Rate|North,7|Source: a survey", each("?header=", "?header=+"))
    expect stored.json_at("reading.header") == "null" and stored.int_at("rows_skipped") == 1
    expect stored.text_at("reading.footer") == "source"

    shown = ann.get("/tables/1")
    expect shown.text_at("reading.header") == "Region" and shown.int_at("rows_skipped") == 3
    expect shown.int_at("rows.size") == 2
    expect ann.get("/datasets/1/tables").int_at("items.2.rows_skipped") == 3
  })
}

test "a footer with a separator is read as a row, and a row that looks like one ends the table" {
  (file, row_count, rows_skipped) = each(
    ("Region,Rate|North,7|Source: ONS, 2026", 2, 0),
    ("Region,Rate|North,7|Sources of the Nile,|South,9", 1, 2),
  )
  with_dataset(ann => {
    stored = upload(ann, file, "?footer=source")
    expect stored.int_at("row_count") == row_count and stored.int_at("rows_skipped") == rows_skipped
  })
}

test "a table under a title is refused as any other is, and leaves no options behind" {
  with_dataset(ann => {
    repeated = upload(ann, "Title||Region,Rate|North,1|north,2", "?header=Region")
    expect repeated.status() == 400 and repeated.text_at("reason").starts_with("Line 5 ")
    damaged = upload(ann, `"Two|lines"|Region,Rate|North,1"`, "?header=Region")
    expect damaged.text_at("reason").contains("line 4")
    expect_row_numbers_refused(upload(ann, "Title|Rank,Region|1,North|2,South", "?header=Rank"))

    expect table_count() == 0
    expect upload(ann, "Area,Rate|North,1").json_at("reading") == default_reading
  })
}

const skipping: Str = "?header=Region&footer=source&numbers=point"

test "a title or a footnote is skipped, however its quotes are paired" {
  (file, rows_skipped, north) = each(
    (`Region,Rate|North,7|South,4|Source: ONS|The word "jobless," as used here`, 2, "7"),
    (`People called "jobless," by region|Region,Rate|North,"7,000"|South,4`, 1, "7000"),
    (`"The ""real"" rate" (est.)|Region,Rate|North,7|South,4`, 1, "7"),
    (`"Table 1, by|Region|and year"|Region,Rate|North,7|South,4`, 1, "7"),
    (`Pipes of 5" bore|Region,Rate|North,7|South,4`, 1, "7"),
  )
  with_dataset(ann => {
    stored = upload(ann, file, skipping)
    expect stored.status() == 201
    expect stored.int_at("row_count") == 2 and stored.int_at("rows_skipped") == rows_skipped
    add_published(`{"kind":"bar","series":["Rate"],"rows":{"only":["North","South"]}}`)
    expect drawn_figures() == ["[null]", "[\"{north}\"]", `["4"]`]
  })
}

test "a quote that's never closed, or a stray one in the table itself, gets the file refused" {
  (file, line) = each(
    (`"Table 1|Region,Rate|North,7|South,4`, 1),
    (`Region,Rate|North,7|"South"x,4|Source: ONS`, 3),
  )
  with_dataset(ann => {
    refused = upload(ann, file, skipping)
    expect refused.status() == 400 and refused.text_at("reason").contains("line {line}")
  })
}

test "a table's numbers read as they did when it was uploaded, whatever options come later" {
  file = "Region,Rate|North,1.250|South,900"
  with_dataset(ann => {
    _ = upload(ann, file)
    add_published(
      `{"kind":"bar","series":["Rate"],"claims":[{"row":"South","column":"Rate","is":"highest"}]}`
    )
    _ = upload(ann, file, "?numbers=comma")
    expect_held_back(1, [
      `{"problem":"false_claim","row":"South","column":"Rate","is":"highest","value":"900"}`,
    ])
    expect ann.post("/charts", chart_body(plain_chart, 2)).status() == 201

    for _ in 0..2 {
      expect ann.get("/charts/1/drawing").json_at("rows.0.values") == `["1.250"]`
      expect ann.get("/charts/2/drawing").json_at("rows.0.values") == `["1250"]`
      scenarios.kill()
      scenarios.start([])
    }

    expect ann.delete("/charts/2").status() == 204 and ann.delete("/tables/2").status() == 204
    expect upload(ann, file).text_at("reading.numbers") == "plain"
    expect_unchanged()
  })
}

test "a table that was stored before there were options has the defaults" {
  with_dataset(ann => {
    insert_old_table("Region,Rate,|North,5%,")
    expect upload(ann, january, "?header=Region&numbers=point").status() == 201
    for (reply, at) in [(ann.get("/tables/1"), ""), (ann.get("/datasets/1/tables"), "items.1.")] {
      expect reply.json_at("{at}reading") == default_reading
      expect reply.int_at("{at}rows_skipped") == 0 and reply.int_at("{at}columns.size") == 3
    }

    refused = add_draft(ann, plain_chart)
    expect refused.text_at("problems.0.problem") == "not_a_number"
  })
}

// ## Units

test "a chart is held back, even as a draft, when its figures have another unit" {
  chart = noted_chart("North")
  with_dataset(ann => {
    _ = upload(ann, "Region,Rate,Pay|North,7.1,5|South,4.0,6")
    add_published(chart)
    _ = add_draft(ann, chart)
    _ = upload(ann, "Region,Rate,Pay|North,7.1%,£5|South,4.0,£6", "?numbers=point")
    for id in 1..=2 {
      expect_held_back(id, [`{"problem":"unit_changed","column":"Rate","before":null,"after":"%"}`])
    }

    expect editor().put("/charts/1", chart_body(chart, table_id: 2, revision: 2)).status() == 200
    expect ann.delete("/charts/2").status() == 204
    _ = upload(ann, "Region,Rate|North,0.071|South,0.04")
    expect reviewed().json_at("items.0.problems")
      == `[{"problem":"unit_changed","column":"Rate","before":"%","after":null}]`
    _ = upload(ann, "Region,Rate|North,£7|South,€4")
    expect reviewed().json_at("items.0.problems")
      == `[{"problem":"not_a_number","row":"North","column":"Rate"}]`
  })
}

test "a column is matched by its numbers whatever their unit, and no correction clears a change" {
  revised = `Region,Wage|North,"41,000"|South,900|East,"12,500"`
  renamed = `[{"from":"Pay","to":"Wage","by":"values"}]`
  problem = `{"problem":"unit_changed","column":"Wage","before":null,"after":"£"}`
  with_dataset(ann => {
    _ = upload(ann, "Region,Pay|North,41000|South,900|East,12500")
    add_published(noted_chart("North", series: "Pay"))
    _ = upload(ann, revised, "?numbers=point")
    found = reviewed()
    expect found.text_at("items.0.status") == "safe"
    expect found.json_at("items.0.renamed_columns") == renamed
    expect found.json_at("items.0.changed_values")
      == `[{"row":"North","column":"Wage","before":"41000","after":"41,000"}]`

    _ = upload(ann, revised.replace("900", "£900"))
    expect reviewed().json_at("items.0.renamed_columns") == renamed
    expect_held_back(1, [problem])
    expect ann.put("/tables/1/corrections", `{"columns":{"Pay":"Wage"}}`).status() == 204
    expect_held_back(1, [problem])
  })
}

test "a note on a word doesn't hold its chart back for its unit" {
  with_dataset(ann => {
    _ = upload(ann, "Region,Rate,Pay|North,7,7%|South,4,4%", "?numbers=point")
    add_published(noted_chart("North", column: "Pay"))
    _ = upload(ann, "Region,Rate,Pay|North,7,£7|South,4,€4")
    expect reviewed().json_at("items.0.changed_values")
      == `[{"row":"North","column":"Pay","before":"7%","after":"£7"}]`
    expect update(editor(), 1).status() == 200
  })
}

// ## The order of a line

test "a line chart is held back, even as a draft, when its rows come in another order" {
  (line, order_changed) = (`{"kind":"line","series":["Rate"]}`, `{"problem":"order_changed"}`)
  with_dataset(ann => {
    _ = upload(ann, "Month,Rate|Jan,1|Feb,2|Mar,3|Apr,4")
    add_published(line)
    add_published(`{"kind":"line","series":["Rate"],"rows":{"only":["Mar","Feb"]}}`)
    add_published(line.replace("line", "bar"))
    _ = add_draft(ann, line)

    _ = upload(ann, "Month,Rate|Apr,4|Feb,2|Jan,1|Mar,3")
    for id in [1, 4] { expect_held_back(id, [order_changed]) }
    expect_safe([2, 3])
    expect editor().post("/datasets/1/update", desk.approval(2, [(1, 2)])).body == desk.report(
      2,
      [],
      [(1, "needs_attention"), (2, "not_reviewed"), (3, "not_reviewed"), (4, "needs_attention")],
    )

    _ = upload(ann, "Month,Rate|feb,2|Mar,3|Apr,4|May,5")
    expect_safe([1])

    _ = upload(ann, "Month,Rate|Apr,4|Mar,3|Feb,2|Jan,1")
    for id in 1..=2 { expect_held_back(id, [order_changed]) }
    expect editor().put("/charts/1", chart_body(line, table_id: 4, revision: 2)).status() == 200
    expect drawn_figures() == ["[null]", `["4"]`, `["3"]`, `["2"]`, `["1"]`]
  })
}

// ## Figures that a claim compared

test "a chart is held back, even as a draft, when a figure that its claim compared is gone" {
  compares = `
    {"kind":"bar","series":["Rate"],"claims":[{"row":"North","column":"Rate","is":"highest"},
    {"row":"East","column":"Rate","is":"below_average"}]}
    `
  incomplete = `{"problem":"comparison_incomplete","column":"rate","rows_missing":1}`
  with_dataset(ann => {
    _ = upload(ann, "Region,Rate,Pay|North,7,1|South,4,2|East,5,3|West,,4", "?numbers=point")
    add_published(compares)
    add_published(
      `{"kind":"bar","series":["Rate"],"claims":[{"row":"North","column":"Rate","is":{"above":6}}]}`
    )
    add_published(`
      {"kind":"bar","series":["Rate"],"rows":{"except":["South"]},
      "claims":[{"row":"North","column":"Rate","is":"highest"}]}
      `)
    _ = add_draft(ann, compares)

    _ = upload(ann, "Region,rate,Pay|North,7,1|South,[x],2|East,5,3")
    for id in [1, 4] { expect_held_back(id, [incomplete]) }
    expect_safe([2, 3])

    _ = upload(ann, "Region,rate,Pay|North,7,1|East,5,3")
    expect_held_back(1, [incomplete])
    expect_safe([2])
    expect_held_back(3, [`{"problem":"unmatched_row","row":"South"}`])

    _ = upload(ann, "Region,Rate,Pay|North,7,|South,4,|East,5,|Wales,6,1")
    expect_safe([1, 2, 3, 4])

    // Someone who has looked can put it on a table that lacks the figure.
    expect editor()
        .put("/charts/1", chart_body(compares.replace("Rate", "rate"), 3, revision: 2))
        .status()
      == 200
  })
}
