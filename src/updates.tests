import keys
import tasks
import server/db
import server/scenarios { Reply, TestClient, anonymous, set_peer }
import server/test_db
import ./desk {
  add_account, add_draft, add_published, approval, at_once, chart_body, drawing_of, editor,
  february, january, noted_chart, plain_chart, rate_chart, report, reviewed, shown, table_under,
  update, upload, with_dataset, with_january,
}

with scenarios, Keys, keys.KeyChecks = desk.test_keys()

// ## One chart

test "an editor sees that a chart is safe, and updates it" {
  with_january(ann => {
    add_published()
    expect reviewed().int_at("items.size") == 0
      and update(editor(), 1).text_at("code") == "up_to_date"
    expect upload(ann, february).status() == 201 and table_under(1) == 1

    found = reviewed()
    expect found.int_at("table_id") == 2 and found.text_at("items.0.status") == "safe"
    expect found.json_at("items.0.renamed_columns")
      == `[{"from":"Rate","to":"Jobless rate","by":"values"}]`
    expect found.json_at("items.0.changed_values")
      == `[{"row":"North","column":"Jobless rate","before":"7.1","after":"7.4"}]`
    expect found.int_at("items.0.rows_lost") == 1 and found.int_at("items.0.rows_gained") == 0

    expect update(ann, 1).status() == 403
    updated = update(editor(), 1)
    expect updated.json_at("definition") == found.json_at("items.0.definition")
    expect updated.json_at("is_published") == "true" and table_under(1) == 2
    expect reviewed().int_at("items.size") == 0 and ann.delete("/tables/1").status() == 204
  })
}

test "a chart stays on the old table while a row is missing or a claim is false" {
  with_january(ann => {
    add_published(rate_chart.replace("East", "Islands"))
    add_published()
    _ = upload(ann, february + "|5000,Coast,9.9")

    found = reviewed()
    expect found.text_at("items.0.problems.0.problem") == "unmatched_row"
    expect found.text_at("items.1.problems.0.problem") == "false_claim"
    for id in 1..=2 {
      expect found.text_at("items.{id - 1}.status") == "needs_attention"
      refused = update(editor(), id)
      expect refused.status() == 409 and table_under(id) == 1
      expect refused.json_at("problems") == found.json_at("items.{id - 1}.problems")
    }

    // It's mended by new words, which are checked too, or by a corrected table.
    moved = found.json_at("items.1.definition")
    expect editor().put("/charts/2", chart_body(moved, 2, revision: 2)).status() == 409
    mended = moved.replace("highest", "above_average")
    expect editor().put("/charts/2", chart_body(mended, 2, revision: 2)).status() == 200
    _ = upload(ann, february + "|900,Islands,3.1")
    expect update(editor(), 1, table_id: 3).status() == 200
  })
}

test "an update is refused if the table that was reviewed has been replaced" {
  with_january(ann => {
    add_published()
    for _ in 0..2 { _ = upload(ann, february) }
    expect update(editor(), 1, table_id: 2).text_at("code") == "stale_table"
    expect ann.delete("/tables/3").status() == 204
    expect update(editor(), 1, table_id: 2).status() == 200
  })
}

test "two updates and a deletion at once leave the chart on a table that exists" {
  with_january(ann => {
    add_published()
    _ = upload(ann, february)
    statuses = at_once(3, i => {
      if i < 2 { update(editor(), 1).status() } else { ann.delete("/tables/2").status() }
    })

    expect statuses == [200, 409, 409] or statuses == [409, 200, 409] or statuses == [409, 409, 204]
    expect table_under(1) == if statuses[2] == 204 { 1 } else { 2 }
  })
}

test "an upload that races with an update never puts unseen figures under the chart" {
  with_january(ann => {
    add_published()
    _ = upload(ann, february)
    statuses = at_once(2, i => {
      if i == 0 { return update(editor(), 1).status() }
      upload(ann, february.replace("7.4", "9.9")).status()
    })

    expect statuses[1] == 201 and (statuses[0], table_under(1)) is (200, 2) | (409, 1)
  })
}

// ## A dataset's charts

// Reads every page of the review, and approves all of its charts, whether or not they're safe.
fn approve_all() -> Text {
  var page = reviewed(), seen = List<(Int, Int)>()
  loop {
    for at in 0..page.int_at("items.size") {
      seen.push((page.int_at("items.{at}.id"), page.int_at("items.{at}.revision")))
    }

    if not page.body.contains(`"next":`) { return approval(page.int_at("table_id"), seen) }
    page = reviewed("?after={page.text_at("next")}")
  }
}

fn send(client: TestClient, body: Str) -> Reply { client.post("/datasets/1/update", body) }

fn update_all(client: TestClient = editor()) -> Text {
  reply = send(client, approve_all())
  expect reply.status() == 200
  reply.body
}

const east_chart: Str = `{"kind":"bar","series":["Rate"],"highlights":[{"row":"East"}]}`

test "safe charts move together from any older table, and one with a problem stays" {
  with_dataset(ann => {
    _ = upload(ann, "Region,Rate|North,7.1|South,4.0|East,5.2")
    add_published(noted_chart("North"))
    add_published(
      `{"kind":"bar","series":["Rate"],"claims":[{"row":"South","column":"Rate","is":"lowest"}]}`
    )
    _ = add_draft(ann, east_chart)
    _ = upload(ann, "Region,Rate|East,3.9|north,7.4|South,4.0")

    expect update_all()
      == `{"table_id":2,"updated":[{"id":1,"revision":3},{"id":3,"revision":2}],`
        + `"left":[{"id":2,"reason":"needs_attention"}]}`
    expect shown(1).json_at("is_published") == "true"
      and shown(3).json_at("is_published") == "false"
    expect drawing_of(1).text_at("rows.1.key") == "north"
    expect drawing_of(1).text_at("rows.1.notes.0.text") == "At 7.4"
    expect shown(2).int_at("revision") == 2
    expect drawing_of(2).text_at("rows.0.key") == "North"
      and drawing_of(2).text_at("rows.0.values.0") == "7.1"

    expect update_all() == report(2, [], [(2, "needs_attention")])
    _ = upload(ann, "Region,Rate|North,7.4|South,3.0|East,3.9")
    expect update_all() == report(3, [(1, 4), (2, 3), (3, 3)], [])
    for id in 1..=2 { expect ann.delete("/tables/{id}").status() == 204 }
    expect update_all() == report(3, [], [])
  })
}

test "a chart whose row is unmatched moves once that's corrected" {
  with_dataset(ann => {
    _ = upload(ann, "Region,Rate|North,7|East,5")
    add_published(east_chart)
    _ = upload(ann, "Region,Rate|North,7|Eastern,5")
    expect update_all() == report(2, [], [(1, "needs_attention")])

    expect ann.put("/tables/1/corrections", `{"rows":{"East":"Eastern"}}`).status() == 204
    expect update_all() == report(2, [(1, 4)], [])
    expect shown(1).text_at("definition.highlights.0.row") == "Eastern"
  })
}

test "a reporter moves drafts, but none with another unit, on the newest table or elsewhere" {
  with_dataset(ann => {
    _ = upload(ann, "Region,Rate,Pay|North,7,5|South,4,6")
    for column in ["Rate", "Pay"] { _ = add_draft(ann, plain_chart.replace("Rate", column)) }
    _ = ann.post("/datasets", `{"name":"Rents"}`)
    for _ in 0..2 { _ = ann.post("/datasets/2/tables", january, :text) }
    _ = upload(ann, "Region,Rate,Pay|North,7%,5|South,4%,6", "?numbers=point")
    expect ann.post("/charts", chart_body(plain_chart, table_id: 4)).int_at("id") == 3
    expect ann.post("/charts", chart_body(plain_chart, table_id: 2)).int_at("id") == 4

    expect update_all(ann) == report(4, [(2, 2)], [(1, "needs_attention")])

    // It makes no difference if they're listed.
    expect send(ann, approval(4, [(3, 1), (4, 1), (99, 1)])).body
      == report(4, [], [(1, "needs_attention")])
    expect shown(3).int_at("revision") == 1
    expect shown(4).int_at("revision") == 1 and table_under(4) == 2
  })
}

test "one call moves 100 charts on a table of 400 rows, and each note keeps its row" {
  set_time_limit(120s)
  heading = "Region,Rate,a,b,c,d,e,f,g,h"
  rows = List.filled_by(400, at => "r{at},{at}.5,1,2,3,4,5,6,7,8")
  with_dataset(ann => {
    _ = upload(ann, "{heading}|{rows.join("|")}")
    for at in 0..100 { add_published(noted_chart("r{at * 4}")) }
    _ = upload(ann, "{heading}|{rows.reversed().join("|")}")

    expect update_all() == report(2, List.filled_by(100, at => (at + 1, 3)), [])
    expect reviewed().int_at("items.size") == 0
    for at in 0..100 {
      (drawing, row) = (drawing_of(at + 1), "rows.{399 - at * 4}")
      expect drawing.text_at("{row}.key") == "r{at * 4}"
      expect drawing.text_at("{row}.notes.0.text") == "At {at * 4}.5"
    }
  })
}

test "each chart ends up just as its own update leaves its twin" {
  with_january(ann => {
    for _ in 0..2 { add_published() }
    _ = upload(ann, "Region,Rate,Share|North,1,7|East,2,5")
    for _ in 0..2 { _ = ann.post("/charts", chart_body(east_chart, table_id: 2)) }
    _ = upload(ann, february.replace("East", "Eastern"), "?key=Area")

    // The two older tables have different matches.
    for (id, column) in [(1, "Jobless rate"), (2, "Claimants")] {
      fixes = `{"rows":{"East":"Eastern"},"columns":{"Rate":"COLUMN"}}`.replace("COLUMN", column)
      expect ann.put("/tables/{id}/corrections", fixes).status() == 204
    }

    expect update(editor(), 2, revision: 3, table_id: 3).status() == 200
    expect update(editor(), 4, revision: 2, table_id: 3).status() == 200
    expect update_all() == report(3, [(1, 4), (3, 3)], [])
    for id in [1, 3] {
      expect shown(id).body.cut(',').1 == shown(id + 1).body.cut(',').1  // All but the id.
    }
  })
}

test "if a chart is listed twice, the last counts" {
  with_dataset(ann => {
    _ = upload(ann, "Region,Rate|North,7")
    add_published(plain_chart)
    _ = upload(ann, "Region,Rate|North,8")
    expect send(editor(), approval(2, [(1, 2), (1, 1)])).body
      == report(2, [], [(1, "stale_revision")])
    expect send(editor(), approval(2, [(1, 1), (1, 2)])).body == report(2, [(1, 3)], [])
  })
}

test "nothing moves without a token, the dataset, and its newest table" {
  with_january(ann => {
    _ = add_draft(ann)
    _ = upload(ann, february)
    for name in ["Rents", "Fares"] {
      _ = ann.post("/datasets", json.object().put("name", name).finish())
    }

    expect ann.post("/datasets/2/tables", january, :text).int_at("id") == 3

    for table_id in [1, 3, 99] {
      refused = send(editor(), approval(table_id, [(1, 1)]))
      expect refused.status() == 409 and refused.text_at("code") == "stale_table"
    }

    valid = approval(2, [(1, 1)])
    expect send(editor(), `{"charts":[{"id":1,"revision":1}]}`).status() == 400
    expect send(editor(), `{"table_id":2,"charts":[{"id":1}]}`).status() == 400
    expect send(anonymous(), valid).status() == 401
    expect editor().post("/datasets/3/update", valid).text_at("code") == "stale_table"
    expect editor().post("/datasets/4/update", valid).status() == 404
    expect table_under(1) == 1 and shown(1).int_at("revision") == 1
  })
}

// ## Who moves a dataset's charts

test "a reporter's call leaves published charts for an editor" {
  with_january(ann => {
    add_published()
    add_published(rate_chart.replace("East", "Islands"))
    _ = add_draft(ann)
    _ = upload(ann, february)

    expect update_all(ann) == report(2, [(3, 2)], [(1, "needs_editor"), (2, "needs_attention")])
    expect table_under(1) == 1 and shown(1).int_at("revision") == 2
    expect update_all() == report(2, [(1, 3)], [(2, "needs_attention")])
  })
}

test "a chart that was published, rewritten or added after the review stays, and the rest move" {
  with_january(ann => {
    for _ in 0..3 { _ = add_draft(ann) }
    _ = upload(ann, february)
    seen = approve_all()
    expect editor().post("/charts/1/publish", `{"revision":1}`).status() == 200
    expect ann.put("/charts/2", chart_body(plain_chart, 1, revision: 1)).status() == 200
    add_published()
    add_published(rate_chart.replace("East", "Islands"))

    expect send(editor(), seen).body == report(
      2,
      [(3, 2)],
      [(1, "stale_revision"), (2, "stale_revision"), (4, "not_reviewed"), (5, "needs_attention")],
    )
    for id in [1, 2, 4, 5] {
      expect table_under(id) == 1 and shown(id).int_at("revision") == 2
    }
  })
}

test "a reporter's correction after the review never changes what the editor approved" {
  with_january(ann => {
    add_published()
    _ = upload(ann, "Region,Rate,Share|North,7,9|East,5,1|South,4,2|West,4,3")
    seen = approve_all()
    expect ann.put("/tables/1/corrections", `{"columns":{"Rate":"Share"}}`).status() == 204

    expect send(editor(), seen).body == report(2, [], [(1, "stale_revision")])
    expect send(editor(), `{"table_id":2}`).body == report(2, [], [(1, "not_reviewed")])
    expect table_under(1) == 1
  })
}

// ## The time limit on a dataset's update

// February's file, with more regions.
fn longer_february(row_count: Int) -> Text {
  february + List.filled_by(row_count - 4, at => "|1,r{at},1.0").join("")
}

test "however slow the database is, a call gets through 100 charts on tables of 400 rows" {
  set_time_limit(120s)
  with_january(ann => {
    for _ in 0..101 { _ = add_draft(ann) }
    _ = upload(ann, longer_february(400))
    seen = approve_all()

    set_peer("sql", :slow(200ms))
    expect send(editor(), seen).body
      == report(2, List.filled_by(100, at => (at + 1, 2)), [(101, "limit_reached")])
  })
}

test "a call that runs out of time saves what it has moved, and the next goes on from there" {
  with_january(ann => {
    for _ in 0..10 { _ = add_draft(ann, rate_chart.replace("East", "Islands")) }
    for _ in 0..10 { _ = add_draft(ann) }
    _ = upload(ann, longer_february(401))
    safe = List.filled_by(10, at => (at + 11, 1))

    set_peer("sql", :slow(500ms))
    reply = send(editor(), approval(2, safe))
    count = reply.int_at("updated.size")
    expect 0 < count < 10

    // The safe charts came first, though the others are older.
    moved = List.filled_by(count, at => (at + 11, 2))
    untried = List.filled_by(20, at => at + 1).filter(id => not moved.has((id, 2)))
    expect reply.body == report(2, moved, untried.map(id => (id, Text("limit_reached"))))

    set_peer("sql", :ok)
    for id in 1..=20 {
      expect table_under(id) == if untried.has(id) { 1 } else { 2 }
    }

    expect send(editor(), approval(2, safe)).body == report(
      2,
      safe[count..].map(((id, _)) => (id, 2)),
      List.filled_by(10, at => (at + 1, Text("needs_attention"))),
    )
  })
}

// ## Failures and races in a dataset's update

// Charts 1 and 2 are published, and chart 3 is a draft. All are safe to move to table 2. The scene
// is given a reporter, and the body that approves them.
fn with_three_charts(scene: fn(TestClient, Text)) {
  with_january(ann => {
    for _ in 0..2 { add_published() }
    _ = add_draft(ann)
    _ = upload(ann, february)
    scene(ann, approve_all())
  })
}

const all_moved: Text = report(2, [(1, 3), (2, 3), (3, 2)], [])

// Reads them in one request, so they're from one moment.
fn tables_under_charts() -> List<Int> {
  listed = editor().get("/charts")
  List.filled_by(listed.int_at("items.size"), at => listed.int_at("items.{at}.table_id"))
}

test "if the last chart can't be saved, none is" {
  with_three_charts((_, seen) => {
    before = editor().get("/charts").body
    with db.Pool = db.new_pool(), db.Db = test_db.of_scene() {
      _ = db.execute("alter table chart add check (id <> 3 or table_id = 1)")
    }

    expect send(editor(), seen).status() == 400  // as for any row that fails a check
    expect editor().get("/charts").body == before
  })
}

// A call whose connection goes silent keeps its locks for 30 s, and one that waits for them may get
// 503. That saves nothing, so the client tries again.
fn send_until_served(client: TestClient, body: Str) -> Reply {
  for _ in 0..4 {
    before = tables_under_charts()
    reply = send(client, body)
    if reply.status() != 503 { return reply }
    expect tables_under_charts() == before
  }

  send(client, body)
}

test "whatever fails, all of the charts move or none does, and a retry gets the first reply" {
  with_three_charts((_, seen) => {
    retrying = editor().with_header("idempotency-key", "k")
    reply = simulate(() => send(retrying, seen))
    on = tables_under_charts()
    expect on == [2, 2, 2] or (on == [1, 1, 1] and reply.end is not :status(200))

    expect send_until_served(retrying, seen).body == all_moved
    expect tables_under_charts() == [2, 2, 2]
  })
}

test "a long wait for a lost call's locks doesn't split a small update" {
  fault = "stalled(sql_request, {each(10..=14)})"
  with_three_charts((_, seen) => {
    expect simulate(replay: fault, () => send(editor(), seen)).status() == 503
    expect send_until_served(editor(), seen).body == all_moved
  })
}

test "two calls at once move each chart once, and a reader never sees only some of them moved" {
  with_three_charts((_, seen) => {
    replies = at_once(3, i => {
      if i < 2 { return send(editor(), seen).body }
      for _ in 0..10 { expect Set.of(tables_under_charts()).size == 1 }
      ""
    })

    expect replies[..2].sorted() == [all_moved, report(2, [], [])].sorted()
  })
}

test "an upload that races with the call never puts unseen figures under a chart" {
  with_three_charts((ann, seen) => {
    // The admin's token needs no lookup, so their call would always win.
    bo = add_account("bo", "editor")
    replies = at_once(2, i => {
      if i == 0 { send(bo, seen).body } else { upload(ann, february.replace("7.4", "9.9")).body }
    })

    expect reviewed().int_at("table_id") == 3
    if replies[0] == all_moved {
      expect tables_under_charts() == [2, 2, 2]
    } else {
      expect replies[0].contains("stale_table") and tables_under_charts() == [1, 1, 1]
    }
  })
}

test "a correction that races with the call never changes what the editor approved" {
  with_three_charts((ann, seen) => {
    replies = at_once(2, i => {
      if i == 0 { return send(editor(), seen).body }
      ann.put("/tables/1/corrections", `{"columns":{"Rate":"Claimants"}}`).body
    })

    expect replies[1] == ""
    if replies[0] == all_moved {
      for id in 1..=3 {
        expect shown(id).text_at("definition.series.0") == "Jobless rate"
      }
    } else {
      expect replies[0] == report(2, [], List.filled_by(3, at => (at + 1, Text("stale_revision"))))
      expect tables_under_charts() == [1, 1, 1]
    }
  })
}

test "a draft that's published as a reporter's call moves it never goes out unseen" {
  with_three_charts((ann, seen) => {
    replies = at_once(2, i => {
      if i == 0 {
        send(ann, seen).body
      } else {
        editor().post("/charts/3/publish", `{"revision":1}`).body
      }
    })

    is_published = shown(3).json_at("is_published") == "true"
    expect tables_under_charts() == [1, 1, if is_published { 1 } else { 2 }]
    expect replies[0].contains(`{"id":3,"reason":"needs_editor"}`) == is_published
    expect replies[1].contains("stale_revision") == not is_published
  })
}

test "a call that takes seconds isn't beaten every time by other people's writes" {
  set_time_limit(120s)
  with_january(ann => {
    for _ in 0..15 { _ = add_draft(ann) }
    _ = upload(ann, february)
    seen = approve_all()
    other =
      ann.post("/charts", chart_body(plain_chart.replace("Rate", "Claimants"), 2)).int_at("id")

    set_peer("sql", :slow(100ms))
    replies = tasks.map_index(2, i => {
      if i == 0 { return send(editor(), seen).body }
      for revision in 1..=60 {
        body = json.object().put("revision", revision).finish()
        expect editor().post("/charts/{other}/publish", body).status() == 200
      }

      ""
    })

    expect replies[0] == report(2, List.filled_by(15, at => (at + 1, 2)), [])
  })
}
