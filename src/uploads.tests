import keys
import server/scenarios
import server/test_db
import ./desk { add_draft, at_once, editor, insert_old_table, january, with_dataset, with_january }

with scenarios, Keys, keys.KeyChecks = desk.test_keys()

// ## Uploading

test "a file that can't be read is refused with the reason, and isn't kept" {
  with_january(ann => {
    refused = desk.upload(ann, "Region,Rate|North,1|North,2")
    expect refused.status() == 400
    expect refused.text_at("reason") == `Line 3 repeats the key "North".`
    expect ann.call_with_bytes("POST", "/datasets/1/tables", [0xff, '\n', 'a']).status() == 400
    expect desk.upload(ann, "Region|No\u{0}rth").status() == 400
    expect ann.post("/datasets/2/tables", january, :text).status() == 404
    expect ann.get("/datasets/1/tables").int_at("items.size") == 1
  })
}

test "a stored table is still read if its names or keys would now be refused as repeats" {
  file = "Area,In work,In\u{202f}work|Le Mans,1,2|Le\u{202f}Mans,3,4"
  with_dataset(ann => {
    expect desk.upload(ann, file).status() == 400
    insert_old_table(file)
    expect ann.get("/tables/1").text_at("rows.1.cells.2") == "4"
    expect desk.upload(ann, "Area,In work|Le Mans,5").status() == 201
    expect ann.get("/tables/1/matches").int_at("rows.unmatched.size") == 1
  })
}

test "an upload that's retried under one key is stored once, even if a reply is lost" {
  with_january(ann => {
    retrying = ann.with_header("idempotency-key", "k")
    _ = simulate(only: [:lost_reply], () => desk.upload(retrying, january))
    expect desk.upload(retrying, january).status() == 201
    expect ann.get("/datasets/1/tables").int_at("items.size") == 2
  })
}

// ## Deleting

test "a table can't be deleted while a chart uses it, even by plain SQL" {
  with_january(ann => {
    _ = add_draft(ann)
    refused = editor().delete("/tables/1")
    expect refused.status() == 409 and refused.json_at("chart_ids") == "[1]"
    with db.Pool = db.new_pool(), db.Db = test_db.of_scene() {
      expect db.execute("delete from data_table") fails error.Error { cause: :foreign_key(_), .. }
    }

    expect ann.delete("/charts/1").status() == 204 and ann.delete("/tables/1").status() == 204
  })
}

test "when a table is deleted as a chart is put on it, only one of those happens" {
  with_january(ann => {
    statuses = at_once(2, i => {
      if i == 0 { add_draft(ann).status() } else { editor().delete("/tables/1").status() }
    })

    expect statuses == [201, 409] or statuses == [404, 204]
  })
}
