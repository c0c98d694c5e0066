import keys
import server/scenarios
import ./desk {
  add_published, chart_body, expect_held_back, noted_chart, reviewed, row_changed, upload,
  with_dataset,
}

with scenarios, Keys, keys.KeyChecks = desk.test_keys()

test "a long cell is quoted up to its 200th character, but is compared and shown whole" {
  chart = noted_chart("N", column: "Remark", label: "Name")
  (long, quote) = ("x".repeat(299), "x".repeat(200) + "…")
  with_dataset(ann => {
    _ = upload(ann, "Code,Name,Rate,Remark|N,{long}a,7.1,{long}a")
    add_published(chart)
    _ = upload(ann, "Code,Name,Rate,Remark|N,{long}b,7.1,{long}b")
    expect_held_back(1, [row_changed("N", "Name", quote, quote)])
    found = reviewed()
    expect found.int_at("items.0.changed_values.size") == 1
    expect found.text_at("items.0.changed_values.0.before") == quote
    expect found.text_at("items.0.changed_values.0.after") == quote

    drawn = ann.get("/charts/1/drawing")
    expect drawn.text_at("rows.0.label") == "{long}a"
    expect drawn.text_at("rows.0.notes.0.text") == "At {long}a"
    expect ann.get("/tables/2").text_at("rows.0.cells.3") == "{long}b"
  })
}

test "a false claim quotes 200 code points whole, and no more, however many bytes they take" {
  chart =
    `{"kind":"bar","series":["Rate"],"claims":[{"row":"N","column":"Share","is":{"above":0}}]}`
  with_dataset(ann => {
    _ = upload(ann, "Code,Rate,Share|N,7.1,50")
    add_published(chart)
    for cell in ["x", "é", "😀"].map(letter => letter.repeat(200)) + ["e\u{301}".repeat(100)] {
      for (more, ending) in [("", ""), ("z", "…")] {
        table_id = upload(ann, "Code,Rate,Share|N,7.1,{cell}{more}").int_at("id")
        expect reviewed().text_at("items.0.problems.0.value") == "{cell}{ending}"
        expect reviewed().text_at("items.0.changed_values.0.after") == "{cell}{ending}"
        refused = ann.post("/charts", chart_body(chart, table_id))
        expect refused.text_at("problems.0.value") == "{cell}{ending}"
      }
    }
  })
}
