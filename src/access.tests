// Tokens and roles. The tests that ask the server for its routes also cover any that are added
// later.
import sql { Sql }
import tasks
import server/access_test { Customer }
import server/scenarios { Reply, TestClient, anonymous, checkpoint, served_routes }
import server/test_db
import ./desk {
  add_account, add_draft, add_published, add_reporter, bearer, chart_body, editor, february,
  january, rate_chart, send_held, upload, with_dataset, with_january, with_server,
}

with scenarios, Keys, KeyChecks = desk.test_keys()

// ## Tokens

test "only the health check answers without a token that's in force" {
  with_january(ann => {
    add_published()
    _ = upload(ann, february)
    expect editor().post("/accounts/2/token", "").status() == 201  // This ends Ann's token.

    routes = served_routes().filter(((_, pattern)) => pattern != "/healthz")
    expect routes.size >= 20 and anonymous().get("/healthz").status() == 200
    for (method, pattern) in routes {
      for stranger in [anonymous(), bearer("forger", "a token that nobody issued"), ann] {
        expect stranger.call(method, pattern.replace(":id", "1"), "").status() == 401
      }
    }
  })
}

test "only editors hand out tokens, and a new token ends the last one" {
  with_server(() => {
    ann = add_reporter()
    expect anonymous().post("/datasets", `{"name":"Jobs"}`).status() == 401
    expect ann.post("/datasets", `{"name":"Jobs"}`).status() == 201
    expect ann.post("/accounts", `{"name":"me","role":"editor"}`).status() == 403
    expect ann.post("/accounts/2/token", "").status() == 403
    expect editor().post("/accounts/2/token", "").status() == 201
    expect ann.post("/datasets", `{"name":"Rents"}`).status() == 401
  })
}

test "ending an editor's token doesn't end one that they got for account 1, or the admin's own" {
  with_server(() => {
    bo = add_account("bo", "editor")
    borrowed = bearer("bo as admin", bo.post("/accounts/1/token", "").text_at("token"))
    expect editor().post("/accounts/2/token", "").status() == 201
    expect bo.get("/datasets").status() == 401 and borrowed.get("/datasets").status() == 200

    expect editor().post("/accounts/1/token", "").status() == 201
    expect borrowed.get("/datasets").status() == 401 and editor().get("/datasets").status() == 200
  })
}

// ## Roles

// What readers see. It leaves out the revision, which a reporter's correction raises.
fn published_charts() -> Sql {
  """
    select chart.id, title, table_id, definition, key_columns, csv
    from chart join data_table on data_table.id = table_id where is_published order by chart.id
    """
}

// A request that works for an editor in `with_revised_table`. `:id` stands for `id`.
data Write {
  route: Text,
  id: Int = 0,
  query: Text = "",
  body: Text = "",
  is_for_editors: Bool = false,
}

fn writes(revision: Int) -> List<Write> {
  seen = json.object().put("revision", revision).finish()
  approval = json.object().put("revision", revision).put("table_id", 3).finish()
  rewrite = chart_body(rate_chart.replace("bar", "line"), 1, revision: revision)
  batch = desk.approval(table_id: 3, [(1, revision), (2, revision)])
  account = `{"name":"bo","role":"editor"}`
  [
    Write { route: "POST /accounts", body: account, is_for_editors: true },
    Write { route: "POST /accounts/:id/token", id: 1, is_for_editors: true },
    Write { route: "POST /datasets", body: `{"name":"Fares"}` },
    Write { route: "DELETE /datasets/:id", id: 2 },
    Write { route: "POST /datasets/:id/tables", id: 1, body: february },
    Write { route: "POST /datasets/:id/update", id: 1, body: batch },
    Write { route: "DELETE /tables/:id", id: 2 },
    Write { route: "PUT /tables/:id/corrections", id: 1, body: `{"columns":{"Rate":"Claimants"}}` },
    Write { route: "POST /charts", body: chart_body(rate_chart, 1) },
    Write { route: "PUT /charts/:id", id: 1, body: rewrite, is_for_editors: true },
    Write {
      route: "DELETE /charts/:id",
      id: 1,
      query: "?revision={revision}",
      is_for_editors: true,
    },
    Write { route: "POST /charts/:id/update", id: 1, body: approval, is_for_editors: true },
    Write { route: "POST /charts/:id/unpublish", id: 1, body: seen, is_for_editors: true },
    Write { route: "POST /charts/:id/publish", id: 2, body: seen, is_for_editors: true },
  ]
}

fn Write.method_and_path(self) -> (Text, Text) {
  [method, pattern] = @route.words().list() else panic("a route is a method and a path")
  (method, pattern.replace(":id", "{@id}") + @query)
}

fn Write.send_as(self, client: TestClient) -> Reply {
  (method, path) = @method_and_path()
  client.call(method, path, @body)
}

// Chart 1 is published and chart 2 is a draft. Both are at revision 2, on table 1, and safe to move
// to table 3. Nothing uses table 2 or dataset 2.
fn with_revised_table(scene: fn(TestClient)) {
  with_january(ann => {
    add_published()
    _ = add_draft(ann)
    expect ann.put("/charts/2", chart_body(rate_chart, 1, revision: 1)).status() == 200
    for _ in 0..2 { _ = upload(ann, february) }
    _ = ann.post("/datasets", `{"name":"Rents"}`)
    scene(ann)
  })
}

test "every route that writes is listed in `writes`, and a reporter may read the others" {
  with_revised_table(ann => {
    for (method, pattern) in served_routes() {
      if method == "GET" {
        expect ann.get(pattern.replace(":id", "1")).status() == 200
      } else {
        expect writes(revision: 2).any(write => write.route == "{method} {pattern}")
      }
    }
  })
}

test "a reporter is refused just the editors' writes, and the others leave published charts alone" {
  all = writes(revision: 2)
  write = all[each(0..all.size)]
  with_revised_table(ann => {
    before = test_db.rows(published_charts())
    status = write.send_as(ann).status()
    expect test_db.rows(published_charts()) == before
    if write.is_for_editors {
      expect status == 403 and write.send_as(editor()).status() is 200..=204
    } else {
      expect status is 200..=204
    }
  })
}

test "an editor who saw another revision changes nothing that's published" {
  with_revised_table(_ => {
    before = test_db.rows(published_charts())
    for write in writes(revision: 1) + writes(revision: 3) {
      if not write.route.contains("/charts/:id") { continue }
      expect write.send_as(editor()).text_at("code") == "stale_revision"
      expect test_db.rows(published_charts()) == before
    }
  })
}

test "an editor who sends no revision changes nothing that's published" {
  with_revised_table(_ => {
    before = test_db.rows(published_charts())
    for write in writes(revision: 2) {
      if not write.route.contains("/charts/:id") { continue }
      body = write.body.replace(`"revision":2,`, "").replace(`"revision":2`, "")
      expect Write { ..write, query: "", body }.send_as(editor()).status() == 400
      expect test_db.rows(published_charts()) == before
    }
  })
}

// ## Tokens that end during a request

fn everything_stored() -> List<List<Text?>> {
  test_db.rows("""
    select account::text from account union all select dataset::text from dataset
    union all select data_table::text from data_table union all select chart::text from chart
    order by 1
    """)
}

test "a write that's held open works, unless its own token is ended before it has all arrived" {
  set_time_limit(120s)
  all = writes(revision: 2)
  write = all[each(0..all.size)]
  (method, path) = write.method_and_path()
  hold = each(1s, 5s)  // After 3 s, the library calls `sign_in` again.
  body = if write.body == "" { "\{}" } else { write.body }
  with_revised_table(ann => {
    for (id, client) in [(2, ann), (3, add_account("bo", "editor"))] {
      if id == 2 and write.is_for_editors { continue }
      var before = everything_stored()
      status = send_held(client, method, path, body, hold, () => {
        expect editor().post("/accounts/{id}/token", "").status() == 201
        before = everything_stored()
      })

      expect status == 401 and everything_stored() == before
    }

    status = send_held(add_account("cy", "editor"), method, path, body, hold, () => {
      expect editor().post("/accounts/2/token", "").status() == 201
    })

    expect status is 200..=204
  })
}

test "an upload that's too large for `sign_in` to wait for is refused too, once its token ends" {
  file = "Region,Rate\nNorth,{"7".repeat(600_000)}"
  with_dataset(ann => {
    status = send_held(ann, "POST", "/datasets/1/tables", file, each(1s, 5s), () => {
      expect editor().post("/accounts/2/token", "").status() == 201
    })

    expect status == 401 and editor().get("/datasets/1/tables").int_at("items.size") == 0
  })
}

test "an editor can't get a new token by finishing a request after theirs has been ended" {
  with_server(() => {
    bo = add_account("bo", "editor")
    var token = ""
    status = send_held(bo, "POST", "/accounts/2/token", "\{}", each(1s, 5s), () => {
      token = editor().post("/accounts/2/token", "").text_at("token")
    })

    expect status == 401
    expect bearer("bo", token).get("/datasets").status() == 200
  })
}

// Each client asks for a new token for that account, all at once. Returns whether each got one that
// works afterwards.
fn race_for_tokens(requests: [(TestClient, Int)]) -> List<Bool> {
  replies = simulate(only: [], () => {
    tasks.map(requests, ((client, id)) => client.post("/accounts/{id}/token", ""))
  })

  expect replies.all(reply => reply.status() is 201 | 401)
  replies.map(reply => {
    reply.status() == 201
      and bearer("holder", reply.text_at("token")).get("/datasets").status() == 200
  })
}

test "an editor who races with the ending of their token is shut out all the same" {
  with_server(() => {
    bo = add_account("bo", "editor")
    expect race_for_tokens([(editor(), 2), (bo, 2), (bo, 2)]) == [true, false, false]
  })
}

test "of two editors who end each other's tokens at once, only one succeeds" {
  with_server(() => {
    (bo, cy) = (add_account("bo", "editor"), add_account("cy", "editor"))
    expect race_for_tokens([(bo, 3), (cy, 2)]).count(works => works) == 1
  })
}

// ## Requests that the library makes up
// It varies each route's optional inputs, but it can't guess a chart's revision.

fn add_table(client: TestClient, dataset: Int, file: Str, key: Str) -> Int {
  client.post("/datasets/{dataset}/tables?key={key}", file, :text).int_at("id")
}

const full_chart: Str = `
  {"kind":"bar","series":["Rate"],"label":"Region","rows":{"only":["North","South","East"]},
  "highlights":[{"row":"East"},{"column":"Rate"}],
  "annotations":[{"row":"North","column":"Rate","text":"{value}%"}],
  "claims":[{"row":"South","column":"Rate","is":"lowest"},
  {"row":"South","column":"Rate","is":"below_average"},
  {"row":"South","column":"Rate","is":{"equals":4}}]}
  `

// Leaves drafts and published charts on an old table, all of them safe to update. It sends each
// route whose body can't be guessed one request that works.
fn set_up_desk(name: Str) -> Customer {
  reporter = add_reporter(name)
  _ = reporter.post("/datasets", json.object().put("name", "{name}'s plans").finish())
  dataset = reporter.post("/datasets", json.object().put("name", name).finish()).int_at("id")
  older = add_table(reporter, dataset, january, key: "Region")
  ids = List.filled_by(4, _ => reporter.post("/charts", chart_body(full_chart, older)).int_at("id"))
  for id in ids[..3] {
    expect editor().post("/charts/{id}/publish", `{"revision":1}`).status() == 200
  }

  rewrite = chart_body(full_chart, older, revision: 2)
  expect editor().put("/charts/{ids[1]}", rewrite).status() == 200
  expect editor().post("/charts/{ids[2]}/unpublish", `{"revision":2}`).status() == 200

  newer = add_table(reporter, dataset, february.replace("East", "Eastern"), key: "Area")
  corrections = `{"rows":{"East":"Eastern"},"columns":{"Rate":"Jobless rate"}}`
  expect reporter.put("/tables/{older}/corrections", corrections).status() == 204
  expect desk.update(reporter, ids[3], revision: 2, table_id: newer).status() == 200

  // These two are published, so the reporter moves neither.
  batch = desk.approval(newer, [(ids[0], 3), (ids[1], 4)])
  expect reporter.post("/datasets/{dataset}/update", batch).status() == 200

  // A table can only be emptied of published charts by someone who knows their revisions.
  spare = add_table(reporter, dataset, january, key: "Region")
  withdrawn = reporter.post("/charts", chart_body(full_chart, spare)).int_at("id")
  expect editor().post("/charts/{withdrawn}/publish", `{"revision":1}`).status() == 200
  expect editor().delete("/charts/{withdrawn}?revision=2").status() == 204
  expect reporter.delete("/tables/{spare}").status() == 204

  Customer {
    people: [editor(), reporter],
    refused: [
      (reporter, "POST /accounts/*"),
      (reporter, "POST /charts/:id/publish"),
      (reporter, "POST /charts/:id/unpublish"),
    ],
    never_changes: [
      ([reporter], "select id, name, role, token_hash::text from account order by id"),
      ([reporter], published_charts()),
    ],
  }
}

test "no route lets a reporter change an account, or what is published" {
  set_time_limit(5m)
  access_test.run(with_server, set_up_desk, [:shared("/*")], read_rows: test_db.rows)
}

// ## Secrets

test "a token is neither stored nor logged, and a refusal doesn't log what it quotes" {
  with_january(ann => {
    since = checkpoint()
    token = editor().post("/accounts/1/token", "").text_at("token")
    expect bearer("bo", token).get("/datasets").status() == 200
    expect since.places_reached(token).is_empty()

    expect upload(ann, "Region,Rate|Atlantis,1|Atlantis,2").contains("Atlantis")
    expect add_draft(ann, rate_chart.replace("East", "Atlantis")).contains("Atlantis")
    expect upload(ann, february.replace("West", "Atlantis")).status() == 201
    expect ann.put("/tables/1/corrections", `{"rows":{"North":"Atlantis"}}`).contains("Atlantis")
    expect since.places_reached("Atlantis") == [:peer("sql")]
  })
}
