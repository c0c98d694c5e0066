// These tests run the real server beside an empty database, on a simulated network and clock.
import tasks
import server/db { Schema }
import server/scenarios { Reply, TestClient, anonymous, as_user }
import server/test_db
import ./desk {
  add_draft, add_published, chart_body, correct, editor, expect_held_back, noted_chart,
  noted_labels, plain_chart, reviewed, row_changed, table_under, update, upload, with_dataset,
}

with scenarios, Keys, KeyChecks = desk.test_keys()

test "the server won't start with an admin's token that could be guessed"
    with Keys, KeyChecks = desk.test_keys(admin: "fifteen bytes..") {
  test_db.run(main, database.Migrations.steps, autostart: false, scene: () => {
    expect scenarios.run_command("").stderr.contains("it's under 16 bytes")
  })
}

// ## Replacing a table

test "a chart's problems are listed in a fixed order" {
  with_dataset(ann => {
    _ = upload(ann, "Code,Name,Rate|a,North,7|b,South,4|c,East,5|d,West,3")
    add_published(`
      {"kind":"line","series":["Rate"],"label":"Name",
      "highlights":[{"row":"b"},{"row":"c"},{"row":"d"}],
      "claims":[{"row":"a","column":"Rate","is":"highest"}]}
      `)
    _ = upload(ann, "Code,Name,Rate|a,North,7|b,South,4|x,East,5|d,West,3")
    correct(ann, `{"rows":{"c":"x"}}`)
    _ = upload(ann, "Code,Name,Rate|b,Wales,9%|a,North,7%|x,Fens,5%", "?numbers=point")
    expect_held_back(1, [
      `{"problem":"unmatched_row","row":"d"}`,
      row_changed("b", "Name", "South", "Wales"),
      `{"problem":"unit_changed","column":"Rate","before":null,"after":"%"}`,
      `{"problem":"order_changed"}`,
      `{"problem":"comparison_incomplete","column":"Rate","rows_missing":1}`,
      `{"problem":"stale_correction","row":"c"}`,
      `{"problem":"false_claim","row":"a","column":"Rate","is":"highest","value":"7%"}`,
    ])
  })
}

// ## Keys that now mean other rows

test "a chart is held back, even as a draft, when a rank that it names passes to another region" {
  chart = `
    {"kind":"bar","series":["Rate"],"label":"Region","highlights":[{"row":"1"}],
    "annotations":[{"row":"1","column":"Rate","text":"The mills closed here"}]}
    `
  with_dataset(ann => {
    _ = upload(ann, "Rank,Region,Rate|1,North,7.1|2,East,5.2|3,South,4.0|Total,All,5.4")
    add_published(chart)
    _ = add_draft(ann, chart)
    _ = upload(ann, "Rank,Region,Rate|1,East,7.1|2,North,5.2|3,South,4.0|Total,All,5.4")
    for id in 1..=2 {
      expect_held_back(id, [row_changed("1", "Region", "North", "East")])
    }

    expect noted_labels() == ["North"]

    _ = upload(ann, "Rank,Region,Rate|1,NORTH,7.1|2,South,5.2|3,East,4.0|Total,All,5.4")
    expect reviewed().text_at("items.0.status") == "safe"
    expect update(editor(), 1, table_id: 3).status() == 200 and noted_labels() == ["NORTH"]
  })
}

test "a chart is held back when another column with the same values becomes the key" {
  games = "Team,Opponent,Goals|Leeds,Hull,2|Hull,York,1|York,Leeds,0"
  with_dataset(ann => {
    _ = upload(ann, games)
    add_published(noted_chart("Leeds", series: "Goals"))
    _ = upload(ann, games, "?key=Opponent")
    expect_held_back(1, [row_changed("Leeds", "Team", "Leeds", "York")])
  })
}

test "a chart is held back when a key that it names is made of other parts" {
  (routes, key) = ("From,To,Rate|Leeds / Bradford,Hull,5|York,Hull,2", "Leeds / Bradford / Hull")
  with_dataset(ann => {
    _ = upload(ann, routes, "?key=From&key=To")
    add_published(noted_chart(key))
    _ = upload(ann, "From,To,Rate|Leeds,Bradford / Hull,9|York,Hull,2")
    expect_held_back(1, [
      row_changed(key, "From", "Leeds / Bradford", "Leeds"),
      row_changed(key, "To", "Hull", "Bradford / Hull"),
    ])

    _ = upload(ann, routes.replace("5", "6"))
    expect reviewed().text_at("items.0.status") == "safe"
  })
}

test "a row's label may change if a person matches the row, or puts the chart on the new table" {
  chart = `{"kind":"bar","series":["Rate"],"label":"Name","highlights":[{"row":"N"}]}`
  with_dataset(ann => {
    _ = upload(ann, "Code,Name,Rate|N,North,7.1|S,South,4.0")
    add_published(chart)
    add_published(chart.replace(`"N"`, `"S"`))
    _ = upload(ann, "Code,Name,Rate|N1,Northern,7.1|S,Southern,4.0")
    expect_held_back(1, [`{"problem":"unmatched_row","row":"N"}`])
    expect_held_back(2, [row_changed("S", "Name", "South", "Southern")])

    // S is still matched by its key, whatever a correction says of it.
    expect ann.put("/tables/1/corrections", `{"rows":{"N":"N1","S":"S"}}`).status() == 204
    expect reviewed().text_at("items.0.status") == "safe"
    expect_held_back(2, [row_changed("S", "Name", "South", "Southern")])

    rewrite = chart_body(reviewed().json_at("items.1.definition"), table_id: 2, revision: 3)
    expect editor().put("/charts/2", rewrite).status() == 200 and table_under(2) == 2
  })
}

test "a chart is held back if none of the rows that it shows has a match" {
  no_matched_rows = `{"problem":"no_matched_rows"}`
  with_dataset(ann => {
    _ = upload(ann, "Region,Rate|North,7.1|South,4.0")
    add_published(plain_chart)
    add_published(`{"kind":"bar","series":["Rate"],"rows":{"except":["South"]}}`)
    _ = add_draft(ann, plain_chart)

    _ = upload(ann, "Region,Rate|Paris,1|Rome,2")
    for id in [1, 3] { expect_held_back(id, [no_matched_rows]) }
    expect_held_back(2, [`{"problem":"unmatched_row","row":"South"}`, no_matched_rows])
    found = reviewed()
    expect found.int_at("items.0.rows_lost") == 2 and found.int_at("items.0.rows_gained") == 2
    expect ann.put("/charts/3", chart_body(found.json_at("items.2.definition"), 2, 1)).status()
      == 200

    _ = upload(ann, "Region,Rate|Paris,1|South,2")
    expect reviewed().text_at("items.0.status") == "safe"
    expect_held_back(2, [no_matched_rows])

    expect ann.put("/tables/1/corrections", `{"rows":{"North":"Paris"}}`).status() == 204
    expect reviewed().text_at("items.1.status") == "safe"
  })
}
