import keys
import server/scenarios
import ../desk {
  add_draft, add_published, chart_body, expect_held_back, plain_chart, reviewed, upload,
  with_dataset,
}

with scenarios, Keys, keys.KeyChecks = desk.test_keys()

test "a chart is held back if none of the rows that it shows has a match" {
  no_matched_rows = `{"problem":"no_matched_rows"}`
  with_dataset(ann => {
    _ = upload(ann, "Region,Rate|North,7.1|South,4.0")
    add_published(plain_chart)
    add_published(`{"kind":"bar","series":["Rate"],"rows":{"except":["South"]}}`)
    _ = add_draft(ann, plain_chart)

    _ = upload(ann, "Region,Rate|Paris,1|Rome,2")
    for id in [1, 3] { expect_held_back(id, [no_matched_rows]) }
    expect_held_back(2, [`{"problem":"unmatched_row","row":"South"}`, no_matched_rows])
    found = reviewed()
    expect found.int_at("items.0.rows_lost") == 2 and found.int_at("items.0.rows_gained") == 2
    expect ann.put("/charts/3", chart_body(found.json_at("items.2.definition"), 2, 1)).status()
      == 200

    _ = upload(ann, "Region,Rate|Paris,1|South,2")
    expect reviewed().text_at("items.0.status") == "safe"
    expect_held_back(2, [no_matched_rows])

    expect ann.put("/tables/1/corrections", `{"rows":{"North":"Paris"}}`).status() == 204
    expect reviewed().text_at("items.1.status") == "safe"
  })
}
