import keys
import server/scenarios
import server/test_db
import ./desk { add_draft, add_published, at_once, chart_body, editor, rate_chart, with_january }

with scenarios, Keys, keys.KeyChecks = desk.test_keys()

test "a chart is only saved if it fits its table" {
  with_january(ann => {
    wrong = rate_chart.replace("highest", "lowest").replace("East", "Atlantis")
    refused = add_draft(ann, wrong)
    expect refused.status() == 409 and refused.text_at("problems.0.row") == "Atlantis"
    expect refused.text_at("problems.1.problem") == "false_claim"
    expect ann.get("/charts").int_at("items.size") == 0

    expect add_draft(ann).status() == 201
    expect ann.put("/charts/1", chart_body(wrong, 1, revision: 1)).status() == 409
    expect ann.get("/charts/1").text_at("definition.claims.0.is") == "highest"
  })
}

test "a reporter may change a draft, but only an editor what is published" {
  with_january(ann => {
    _ = add_draft(editor())
    expect ann.put("/charts/1", chart_body(rate_chart, 1, revision: 1)).int_at("revision") == 2
    expect ann.post("/charts/1/publish", `{"revision":2}`).status() == 403
    expect editor().post("/charts/1/publish", `{"revision":1}`).text_at("code") == "stale_revision"
    expect editor().post("/charts/1/publish", `{"revision":2}`).status() == 200
    expect ann.get("/charts?is_published=true&table_id=1").int_at("items.size") == 1
    expect ann.get("/charts?is_published=false").int_at("items.size") == 0

    expect ann.put("/charts/1", chart_body(rate_chart, 1, revision: 3)).status() == 403
    expect ann.post("/charts/1/unpublish", `{"revision":3}`).status() == 403
    expect ann.delete("/charts/1").status() == 403
    expect editor().post("/charts/1/unpublish", `{"revision":3}`).status() == 200
    expect ann.delete("/charts/1").status() == 204
  })
}

test "a published chart is only deleted by an editor who sends its revision" {
  with_january(ann => {
    add_published()
    expect editor().delete("/charts/1?revision=1").text_at("code") == "stale_revision"
    expect editor().delete("/charts/1?revision=3").status() == 409
    for query in ["", "?revision=", "?revision=two"] {
      expect editor().delete("/charts/1{query}").status() == 400
    }

    for query in ["", "?revision=", "?revision=two", "?revision=1", "?revision=2"] {
      expect ann.delete("/charts/1{query}").status() == 403
    }

    expect ann.get("/charts/1").int_at("revision") == 2
    expect editor().delete("/charts/1?revision=2").status() == 204
    expect editor().delete("/charts/1?revision=2").status() == 404
  })
}

test "a draft is deleted with its own revision or none, but not with another" {
  with_january(ann => {
    for _ in 0..2 { _ = add_draft(ann) }
    expect ann.delete("/charts/1?revision=5").text_at("code") == "stale_revision"
    for query in ["?revision=", "?revision=five", "?revision=5&revision=1"] {
      expect ann.delete("/charts/1{query}").status() == 400
    }

    expect ann.delete("/charts/1").status() == 204
    expect ann.delete("/charts/2?revision=1").status() == 204
    expect ann.get("/charts").int_at("items.size") == 0
  })
}

test "a chart can't change without a new revision, even by plain SQL" {
  with_january(_ => {
    add_published()
    with db.Pool = db.new_pool(), db.Db = test_db.of_scene() {
      expect db.execute("update chart set title = 'Unseen'") fails error.Error { .. }
      expect db.execute("update chart set revision = 1") fails error.Error { .. }
      _ = db.execute("update chart set title = 'Seen', revision = 3")
    }

    expect editor().get("/charts/1").text_at("title") == "Seen"
  })
}

test "an edit that races with publishing never goes out unseen" {
  with_january(ann => {
    _ = add_draft(ann)
    statuses = at_once(2, i => {
      if i == 0 {
        return editor().post("/charts/1/publish", `{"revision":1}`).status()
      }

      ann.put("/charts/1", chart_body(rate_chart, 1, revision: 1)).status()
    })

    expect statuses == [200, 403] or statuses == [409, 200]
  })
}

test "a deletion that races with publishing never removes what was published" {
  (query, refusal) = each(("?revision=1", 409), ("", 400))
  with_january(ann => {
    _ = add_draft(ann)
    statuses = at_once(2, i => {
      if i == 0 {
        return editor().post("/charts/1/publish", `{"revision":1}`).status()
      }

      editor().delete("/charts/1{query}").status()
    })

    expect statuses == [200, refusal] or statuses == [404, 204]
    expect ann.get("/charts/1").status() == statuses[0]
  })
}
