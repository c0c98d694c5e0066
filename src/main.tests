// These tests run the real server beside an empty database, on a simulated network and clock.
import tasks
import server/db { Schema }
import server/scenarios { Reply, TestClient, anonymous, as_user }
import server/test_db
import ./desk {
  add_draft, add_published, chart_body, correct, drawn_figures, editor, expect_held_back,
  expect_safe, noted_chart, noted_labels, plain_chart, reviewed, row_changed, table_under, update,
  upload, with_dataset,
}

with scenarios, Keys, KeyChecks = desk.test_keys()

test "the server won't start with an admin's token that could be guessed"
    with Keys, KeyChecks = desk.test_keys(admin: "fifteen bytes..") {
  test_db.run(main, database.Migrations.steps, autostart: false, scene: () => {
    expect scenarios.run_command("").stderr.contains("it's under 16 bytes")
  })
}

// ## Replacing a table

test "a chart's problems are listed in a fixed order" {
  with_dataset(ann => {
    _ = upload(ann, "Code,Name,Rate|a,North,7|b,South,4|c,East,5|d,West,3")
    add_published(`
      {"kind":"line","series":["Rate"],"label":"Name",
      "highlights":[{"row":"b"},{"row":"c"},{"row":"d"}],
      "claims":[{"row":"a","column":"Rate","is":"highest"}]}
      `)
    _ = upload(ann, "Code,Name,Rate|a,North,7|b,South,4|x,East,5|d,West,3")
    correct(ann, `{"rows":{"c":"x"}}`)
    _ = upload(ann, "Code,Name,Rate|b,Wales,9%|a,North,7%|x,Fens,5%", "?numbers=point")
    expect_held_back(1, [
      `{"problem":"unmatched_row","row":"d"}`,
      row_changed("b", "Name", "South", "Wales"),
      `{"problem":"unit_changed","column":"Rate","before":null,"after":"%"}`,
      `{"problem":"order_changed"}`,
      `{"problem":"comparison_incomplete","column":"Rate","rows_missing":1}`,
      `{"problem":"stale_correction","row":"c"}`,
      `{"problem":"false_claim","row":"a","column":"Rate","is":"highest","value":"7%"}`,
    ])
  })
}

// ## Keys that now mean other rows

test "a chart is held back, even as a draft, when a rank that it names passes to another region" {
  chart = `
    {"kind":"bar","series":["Rate"],"label":"Region","highlights":[{"row":"1"}],
    "annotations":[{"row":"1","column":"Rate","text":"The mills closed here"}]}
    `
  with_dataset(ann => {
    _ = upload(ann, "Rank,Region,Rate|1,North,7.1|2,East,5.2|3,South,4.0|Total,All,5.4")
    add_published(chart)
    _ = add_draft(ann, chart)
    _ = upload(ann, "Rank,Region,Rate|1,East,7.1|2,North,5.2|3,South,4.0|Total,All,5.4")
    for id in 1..=2 {
      expect_held_back(id, [row_changed("1", "Region", "North", "East")])
    }

    expect noted_labels() == ["North"]

    _ = upload(ann, "Rank,Region,Rate|1,NORTH,7.1|2,South,5.2|3,East,4.0|Total,All,5.4")
    expect reviewed().text_at("items.0.status") == "safe"
    expect update(editor(), 1, table_id: 3).status() == 200 and noted_labels() == ["NORTH"]
  })
}

test "a chart is held back when another column with the same values becomes the key" {
  games = "Team,Opponent,Goals|Leeds,Hull,2|Hull,York,1|York,Leeds,0"
  with_dataset(ann => {
    _ = upload(ann, games)
    add_published(noted_chart("Leeds", series: "Goals"))
    _ = upload(ann, games, "?key=Opponent")
    expect_held_back(1, [row_changed("Leeds", "Team", "Leeds", "York")])
  })
}

test "a chart is held back when a key that it names is made of other parts" {
  (routes, key) = ("From,To,Rate|Leeds / Bradford,Hull,5|York,Hull,2", "Leeds / Bradford / Hull")
  with_dataset(ann => {
    _ = upload(ann, routes, "?key=From&key=To")
    add_published(noted_chart(key))
    _ = upload(ann, "From,To,Rate|Leeds,Bradford / Hull,9|York,Hull,2")
    expect_held_back(1, [
      row_changed(key, "From", "Leeds / Bradford", "Leeds"),
      row_changed(key, "To", "Hull", "Bradford / Hull"),
    ])

    _ = upload(ann, routes.replace("5", "6"))
    expect reviewed().text_at("items.0.status") == "safe"
  })
}

test "a row's label may change if a person matches the row, or puts the chart on the new table" {
  chart = `{"kind":"bar","series":["Rate"],"label":"Name","highlights":[{"row":"N"}]}`
  with_dataset(ann => {
    _ = upload(ann, "Code,Name,Rate|N,North,7.1|S,South,4.0")
    add_published(chart)
    add_published(chart.replace(`"N"`, `"S"`))
    _ = upload(ann, "Code,Name,Rate|N1,Northern,7.1|S,Southern,4.0")
    expect_held_back(1, [`{"problem":"unmatched_row","row":"N"}`])
    expect_held_back(2, [row_changed("S", "Name", "South", "Southern")])

    // S is still matched by its key, whatever a correction says of it.
    expect ann.put("/tables/1/corrections", `{"rows":{"N":"N1","S":"S"}}`).status() == 204
    expect reviewed().text_at("items.0.status") == "safe"
    expect_held_back(2, [row_changed("S", "Name", "South", "Southern")])

    rewrite = chart_body(reviewed().json_at("items.1.definition"), table_id: 2, revision: 3)
    expect editor().put("/charts/2", rewrite).status() == 200 and table_under(2) == 2
  })
}

test "a chart is held back if none of the rows that it shows has a match" {
  no_matched_rows = `{"problem":"no_matched_rows"}`
  with_dataset(ann => {
    _ = upload(ann, "Region,Rate|North,7.1|South,4.0")
    add_published(plain_chart)
    add_published(`{"kind":"bar","series":["Rate"],"rows":{"except":["South"]}}`)
    _ = add_draft(ann, plain_chart)

    _ = upload(ann, "Region,Rate|Paris,1|Rome,2")
    for id in [1, 3] { expect_held_back(id, [no_matched_rows]) }
    expect_held_back(2, [`{"problem":"unmatched_row","row":"South"}`, no_matched_rows])
    found = reviewed()
    expect found.int_at("items.0.rows_lost") == 2 and found.int_at("items.0.rows_gained") == 2
    expect ann.put("/charts/3", chart_body(found.json_at("items.2.definition"), 2, 1)).status()
      == 200

    _ = upload(ann, "Region,Rate|Paris,1|South,2")
    expect reviewed().text_at("items.0.status") == "safe"
    expect_held_back(2, [no_matched_rows])

    expect ann.put("/tables/1/corrections", `{"rows":{"North":"Paris"}}`).status() == 204
    expect reviewed().text_at("items.1.status") == "safe"
  })
}

// ## Units

test "a chart is held back, even as a draft, when its figures have another unit" {
  chart = noted_chart("North")
  with_dataset(ann => {
    _ = upload(ann, "Region,Rate,Pay|North,7.1,5|South,4.0,6")
    add_published(chart)
    _ = add_draft(ann, chart)
    _ = upload(ann, "Region,Rate,Pay|North,7.1%,£5|South,4.0,£6", "?numbers=point")
    for id in 1..=2 {
      expect_held_back(id, [`{"problem":"unit_changed","column":"Rate","before":null,"after":"%"}`])
    }

    expect editor().put("/charts/1", chart_body(chart, table_id: 2, revision: 2)).status() == 200
    expect ann.delete("/charts/2").status() == 204
    _ = upload(ann, "Region,Rate|North,0.071|South,0.04")
    expect reviewed().json_at("items.0.problems")
      == `[{"problem":"unit_changed","column":"Rate","before":"%","after":null}]`
    _ = upload(ann, "Region,Rate|North,£7|South,€4")
    expect reviewed().json_at("items.0.problems")
      == `[{"problem":"not_a_number","row":"North","column":"Rate"}]`
  })
}

test "a column is matched by its numbers whatever their unit, and no correction clears a change" {
  revised = `Region,Wage|North,"41,000"|South,900|East,"12,500"`
  renamed = `[{"from":"Pay","to":"Wage","by":"values"}]`
  problem = `{"problem":"unit_changed","column":"Wage","before":null,"after":"£"}`
  with_dataset(ann => {
    _ = upload(ann, "Region,Pay|North,41000|South,900|East,12500")
    add_published(noted_chart("North", series: "Pay"))
    _ = upload(ann, revised, "?numbers=point")
    found = reviewed()
    expect found.text_at("items.0.status") == "safe"
    expect found.json_at("items.0.renamed_columns") == renamed
    expect found.json_at("items.0.changed_values")
      == `[{"row":"North","column":"Wage","before":"41000","after":"41,000"}]`

    _ = upload(ann, revised.replace("900", "£900"))
    expect reviewed().json_at("items.0.renamed_columns") == renamed
    expect_held_back(1, [problem])
    expect ann.put("/tables/1/corrections", `{"columns":{"Pay":"Wage"}}`).status() == 204
    expect_held_back(1, [problem])
  })
}

test "a note on a word doesn't hold its chart back for its unit" {
  with_dataset(ann => {
    _ = upload(ann, "Region,Rate,Pay|North,7,7%|South,4,4%", "?numbers=point")
    add_published(noted_chart("North", column: "Pay"))
    _ = upload(ann, "Region,Rate,Pay|North,7,£7|South,4,€4")
    expect reviewed().json_at("items.0.changed_values")
      == `[{"row":"North","column":"Pay","before":"7%","after":"£7"}]`
    expect update(editor(), 1).status() == 200
  })
}

// ## The order of a line

test "a line chart is held back, even as a draft, when its rows come in another order" {
  (line, order_changed) = (`{"kind":"line","series":["Rate"]}`, `{"problem":"order_changed"}`)
  with_dataset(ann => {
    _ = upload(ann, "Month,Rate|Jan,1|Feb,2|Mar,3|Apr,4")
    add_published(line)
    add_published(`{"kind":"line","series":["Rate"],"rows":{"only":["Mar","Feb"]}}`)
    add_published(line.replace("line", "bar"))
    _ = add_draft(ann, line)

    _ = upload(ann, "Month,Rate|Apr,4|Feb,2|Jan,1|Mar,3")
    for id in [1, 4] { expect_held_back(id, [order_changed]) }
    expect_safe([2, 3])
    expect editor().post("/datasets/1/update", desk.approval(2, [(1, 2)])).body == desk.report(
      2,
      [],
      [(1, "needs_attention"), (2, "not_reviewed"), (3, "not_reviewed"), (4, "needs_attention")],
    )

    _ = upload(ann, "Month,Rate|feb,2|Mar,3|Apr,4|May,5")
    expect_safe([1])

    _ = upload(ann, "Month,Rate|Apr,4|Mar,3|Feb,2|Jan,1")
    for id in 1..=2 { expect_held_back(id, [order_changed]) }
    expect editor().put("/charts/1", chart_body(line, table_id: 4, revision: 2)).status() == 200
    expect drawn_figures() == ["[null]", `["4"]`, `["3"]`, `["2"]`, `["1"]`]
  })
}

// ## Figures that a claim compared

test "a chart is held back, even as a draft, when a figure that its claim compared is gone" {
  compares = `
    {"kind":"bar","series":["Rate"],"claims":[{"row":"North","column":"Rate","is":"highest"},
    {"row":"East","column":"Rate","is":"below_average"}]}
    `
  incomplete = `{"problem":"comparison_incomplete","column":"rate","rows_missing":1}`
  with_dataset(ann => {
    _ = upload(ann, "Region,Rate,Pay|North,7,1|South,4,2|East,5,3|West,,4", "?numbers=point")
    add_published(compares)
    add_published(
      `{"kind":"bar","series":["Rate"],"claims":[{"row":"North","column":"Rate","is":{"above":6}}]}`
    )
    add_published(`
      {"kind":"bar","series":["Rate"],"rows":{"except":["South"]},
      "claims":[{"row":"North","column":"Rate","is":"highest"}]}
      `)
    _ = add_draft(ann, compares)

    _ = upload(ann, "Region,rate,Pay|North,7,1|South,[x],2|East,5,3")
    for id in [1, 4] { expect_held_back(id, [incomplete]) }
    expect_safe([2, 3])

    _ = upload(ann, "Region,rate,Pay|North,7,1|East,5,3")
    expect_held_back(1, [incomplete])
    expect_safe([2])
    expect_held_back(3, [`{"problem":"unmatched_row","row":"South"}`])

    _ = upload(ann, "Region,Rate,Pay|North,7,|South,4,|East,5,|Wales,6,1")
    expect_safe([1, 2, 3, 4])

    // Someone who has looked can put it on a table that lacks the figure.
    expect editor()
        .put("/charts/1", chart_body(compares.replace("Rate", "rate"), 3, revision: 2))
        .status()
      == 200
  })
}
