import keys
import server/scenarios { TestClient }
import ./desk {
  add_draft, add_published, at_once, chart_body, drawing_of, drawn_figures, editor,
  expect_held_back, expect_row_numbers_refused, insert_old_table, january, noted_chart, plain_chart,
  reviewed, table_count, update, upload, with_dataset, with_january,
}

with scenarios, Keys, keys.KeyChecks = desk.test_keys()

test "Windows-1252 is only used for a file that isn't UTF-8" {
  expect each(Encoding.all).decode("Côte €") == "Côte €"
  expect Encoding.utf_8.decode(['C', 0xf4]) is none
  expect Encoding.windows_1252.decode(['C', 0xf4, 0x7f, 0x80, 0x81, 0x96, 0x9f, 0xa0, 0xff])
    == "Cô\u{7f}€\u{81}–Ÿ\u{a0}ÿ"
}

test "each byte of Windows-1252 is one character" (file: List<u8>) {
  expect Encoding.windows_1252.decode(concat([file, [0xff]]))?.char_count() == file.size + 1
}

// ## Uploads

const default_reading: Str =
  `{"separator":"comma","encoding":"utf-8","header":null,"footer":null,"numbers":"plain"}`

// The review of chart 1 has no problems, renames or changed values.
fn expect_unchanged() {
  found = reviewed()
  expect found.text_at("items.0.status") == "safe"
  for list in ["renamed_columns", "renamed_rows", "changed_values"] {
    expect found.json_at("items.0.{list}") == "[]"
  }
}

const released: Str = """
  Table 1: Out of work
  Released in March,,,,

  Region,Rate,Claimants,,
  North,7.1%,"41,000",,
  South,4.0% [p],900,,
  East,[x],"12,500",,
  Source: statistics office
  [p] provisional,[x] not available
  """

// Runs a scene in which that file is table 1, and chart 1 is published on it.
fn with_release(scene: fn(TestClient)) {
  with_dataset(ann => {
    expect upload(ann, released, "?header=Region&footer=source&numbers=point").status() == 201
    add_published(`
      {"kind":"bar","series":["Rate","Claimants"],
      "annotations":[{"row":"South","column":"Rate","text":"At {value}"}],
      "claims":[{"row":"North","column":"Rate","is":"highest"},
      {"row":"North","column":"Claimants","is":"highest"}]}
      `)
    scene(ann)
  })
}

test "a publisher's file is shown as it was written, and drawn as plain numbers with units" {
  with_release(ann => {
    (listed, shown) = (ann.get("/datasets/1/tables"), ann.get("/tables/1"))
    expect listed.json_at("items.0.columns") == `["Region","Rate","Claimants"]`
    expect listed.int_at("items.0.row_count") == 3 and listed.int_at("items.0.rows_skipped") == 4
    expect shown.json_at("reading")
      == `{"separator":"comma","encoding":"utf-8","header":"Region","footer":"source","numbers":"point"}`
    expect shown.json_at("rows.0.cells") == `["North","7.1%","41,000"]`
    expect shown.json_at("rows.2.cells") == `["East","[x]","12,500"]`

    expect drawn_figures() == [`["%",null]`, `["7.1","41000"]`, `["4.0","900"]`, `[null,"12500"]`]
    expect ann.get("/charts/1/drawing").text_at("rows.1.notes.0.text") == "At 4.0% [p]"
  })
}

test "a revision is read as the last file was, apart from the options that it names" {
  revised = """
    Table 1: Out of work
    Region,Rate,Claimants
    Source Valley,1.0%,100
    South,4.1%,"41,000.5"
    North,7.4%,"41,000"
    East,5%,"12,500"
    """
  with_release(ann => {
    stored = upload(ann, revised)
    expect stored.json_at("reading") == ann.get("/tables/1").json_at("reading")
    expect stored.int_at("row_count") == 4 and stored.int_at("rows_skipped") == 1
    expect_held_back(1, [
      `{"problem":"false_claim","row":"North","column":"Claimants","is":"highest","value":"41,000"}`,
    ])

    renamed = revised.replace("Region", "Area")
    refused = upload(ann, renamed)
    expect refused.status() == 400 and refused.text_at("code") == "unreadable_table"
    expect refused.text_at("reason").contains("?header=")
    expect upload(ann, renamed, "?header=area").json_at("key_columns") == `["Area"]`

    bare = upload(ann, "Zone,Rate|North,7%|South,4%|East,5%", "?header=")
    expect bare.json_at("reading")
      == `{"separator":"comma","encoding":"utf-8","header":null,"footer":"source","numbers":"point"}`
  })
}

test "a table keeps its separator and encoding, and passes them on to the next upload" {
  file = "Région;Budget\nCôte;1.234,50 €\nNord;987,5 €\nSud;-12 000 €"
  in_windows = file.chars.map(c => u8(if c == '€' { 0x80 } else { Int(c) }))
  path = "/datasets/1/tables?separator=semicolon&numbers=comma"
  with_dataset(ann => {
    expect ann.call_with_bytes("POST", path, in_windows).text_at("reason").contains("?encoding=")
    expect ann.call_with_bytes("POST", "{path}&encoding=windows-1252", in_windows).status() == 201
    add_published(`
      {"kind":"bar","series":["Budget"],
      "claims":[{"row":"Côte","column":"Budget","is":{"equals":1234.5}}]}
      `)
    expect drawn_figures() == [`["€"]`, `["1234.50"]`, `["987.5"]`, `["-12000"]`]

    expect upload(ann, file).text_at("reading.encoding") == "windows-1252"
    expect_unchanged()
    expect upload(ann, file.replace(";", "\t"), "?separator=tab").status() == 201
    expect_unchanged()

    expect ann.get("/tables/1").text_at("reading.separator") == "semicolon"
    expect ann.get("/datasets/1/tables").text_at("items.0.reading.separator") == "tab"
    expect ann.delete("/tables/3").status() == 204
    expect upload(ann, file).text_at("reading.separator") == "semicolon"
  })
}

test "an unknown option is refused, and nothing is stored" {
  with_dataset(ann => {
    for query in [
      "separator=pipe", "separator=", "encoding=utf_8", "encoding=latin1", "encoding=",
      "numbers=german", "numbers=",
    ] {
      expect upload(ann, january, "?{query}").status() == 400
    }

    expect table_count() == 0
  })
}

test "a misspelled option is ignored, and a cell that's only read another way hasn't changed" {
  file = "Region,Rate|North,1.250"
  with_dataset(ann => {
    _ = upload(ann, file)
    add_published(noted_chart("North"))
    expect upload(ann, file, "?number=comma").text_at("reading.numbers") == "plain"
    _ = upload(ann, file, "?numbers=comma")
    expect_unchanged()

    expect update(editor(), 1, table_id: 3).status() == 200
    expect drawn_figures() == ["[null]", `["1250"]`]
    expect drawing_of(1).text_at("rows.0.notes.0.text") == "At 1.250"
  })
}

test "uploads that race each take their options from the table just before their own" {
  with_january(ann => {
    statuses = at_once(2, i => upload(ann, january, ["", "?encoding=windows-1252"][i]).status())
    expect statuses == [201, 201]
    expect ann.get("/datasets/1/tables").text_at("items.0.reading.encoding") == "windows-1252"
  })
}

test "a header and a footer last until an upload names others, or sends an empty one" {
  file = "Out of work|Region,Rate|North,7|South,4|Source: a survey|[p] provisional,,"
  with_dataset(ann => {
    expect upload(ann, file, "?header=Region&footer=source").int_at("rows_skipped") == 3
    expect upload(ann, file).int_at("row_count") == 2
    expect upload(ann, file, "?footer=").text_at("reason").contains("line 5")

    stored = upload(ann, "Region,Rate|North,7|Source: a survey", each("?header=", "?header=+"))
    expect stored.json_at("reading.header") == "null" and stored.int_at("rows_skipped") == 1
    expect stored.text_at("reading.footer") == "source"

    shown = ann.get("/tables/1")
    expect shown.text_at("reading.header") == "Region" and shown.int_at("rows_skipped") == 3
    expect shown.int_at("rows.size") == 2
    expect ann.get("/datasets/1/tables").int_at("items.2.rows_skipped") == 3
  })
}

test "a table under a title is refused as any other is, and leaves no options behind" {
  with_dataset(ann => {
    repeated = upload(ann, "Title||Region,Rate|North,1|north,2", "?header=Region")
    expect repeated.status() == 400 and repeated.text_at("reason").starts_with("Line 5 ")
    damaged = upload(ann, `"Two|lines"|Region,Rate|North,1"`, "?header=Region")
    expect damaged.text_at("reason").contains("line 4")
    expect_row_numbers_refused(upload(ann, "Title|Rank,Region|1,North|2,South", "?header=Rank"))

    expect table_count() == 0
    expect upload(ann, "Area,Rate|North,1").json_at("reading") == default_reading
  })
}

test "a table's numbers read as they did when it was uploaded, whatever options come later" {
  file = "Region,Rate|North,1.250|South,900"
  with_dataset(ann => {
    _ = upload(ann, file)
    add_published(
      `{"kind":"bar","series":["Rate"],"claims":[{"row":"South","column":"Rate","is":"highest"}]}`
    )
    _ = upload(ann, file, "?numbers=comma")
    expect_held_back(1, [
      `{"problem":"false_claim","row":"South","column":"Rate","is":"highest","value":"900"}`,
    ])
    expect ann.post("/charts", chart_body(plain_chart, 2)).status() == 201

    for _ in 0..2 {
      expect ann.get("/charts/1/drawing").json_at("rows.0.values") == `["1.250"]`
      expect ann.get("/charts/2/drawing").json_at("rows.0.values") == `["1250"]`
      scenarios.kill()
      scenarios.start([])
    }

    expect ann.delete("/charts/2").status() == 204 and ann.delete("/tables/2").status() == 204
    expect upload(ann, file).text_at("reading.numbers") == "plain"
    expect_unchanged()
  })
}

test "a table that was stored before there were options has the defaults" {
  with_dataset(ann => {
    insert_old_table("Region,Rate,|North,5%,")
    expect upload(ann, january, "?header=Region&numbers=point").status() == 201
    for (reply, at) in [(ann.get("/tables/1"), ""), (ann.get("/datasets/1/tables"), "items.1.")] {
      expect reply.json_at("{at}reading") == default_reading
      expect reply.int_at("{at}rows_skipped") == 0 and reply.int_at("{at}columns.size") == 3
    }

    refused = add_draft(ann, plain_chart)
    expect refused.text_at("problems.0.problem") == "not_a_number"
  })
}
