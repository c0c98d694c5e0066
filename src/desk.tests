// What the scenes share. A scene runs the real server beside an empty database, on a simulated
// network and clock.
import json
import keys { FakeKeys }
import tasks
import server/db { Schema }
import server/scenarios { Reply, TestClient, as_user }
import server/test_db
import ./database
import ./main
import ./samples

// ## The server

const admin_token: Str = "the admin's token for tests"

// The test database accepts any client, so its password is empty.
pub fn test_keys(admin: Str = admin_token) -> FakeKeys {
  FakeKeys.with_keys([("DATABASE_URL", "".bytes), ("ADMIN_TOKEN", admin.bytes)])
}

pub fn with_server(scene: fn()) { test_db.run(main.main, database.Migrations.steps, scene) }

// Runs a scene in which dataset 1 has no tables. It's given a reporter.
pub fn with_dataset(scene: fn(TestClient)) {
  with_server(() => {
    ann = add_reporter()
    expect ann.post("/datasets", `{"name":"Jobs"}`).int_at("id") == 1
    scene(ann)
  })
}

// The same, with January's figures as table 1.
pub fn with_january(scene: fn(TestClient)) {
  with_dataset(ann => {
    expect upload(ann, january).int_at("id") == 1
    scene(ann)
  })
}

// ## People

// A client who sends that token.
pub fn bearer(name: Str, token: Str) -> TestClient {
  as_user(name).with_header("authorization", "Bearer {token}")
}

pub fn editor() -> TestClient { bearer("admin", admin_token) }

pub fn add_account(name: Str, role: Str) -> TestClient {
  body = json.object().text("name", name).text("role", role).finish()
  id = editor().post("/accounts", body).int_at("id")
  bearer(name, editor().post("/accounts/{id}/token", "").text_at("token"))
}

pub fn add_reporter(name: Str = "ann") -> TestClient { add_account(name, "reporter") }

// ## Requests that overlap

// Sends the requests together. The test is run again for other orders of the server's tasks.
pub fn at_once<T>(count: Size, send: concurrent fn(Int) -> T) -> List<T> {
  simulate(only: [], () => tasks.map_index(count, i => send(i)))
}

// Sends all of a request but its last byte, and that `hold` after `meanwhile` has run. Returns
// the reply's status.
pub fn send_held(
  client: TestClient,
  method: Str,
  path: Str,
  body: Str,
  hold: Duration,
  meanwhile: fn(),
) -> Int {
  var head = "{method} {path} HTTP/1.1\r\nhost: 127.0.0.1\r\ncontent-length: {body.size}\r\n"
  for (name, value) in client.headers { head.add("{name}: {value}\r\n") }
  request = "{head}\r\n{body}"

  expect scenarios.write_bytes("held", request[..request.size - 1], 100ms).body == ""
  meanwhile()
  scenarios.wait(hold)
  reply = scenarios.write_bytes("held", request[request.size - 1..], 5s)
  scenarios.close("held")
  reply.body.words().get(1)?.to_int() else panic("the reply begins with its status")
}

// ## Tables

// Islands has no rate, so a claim about the rates can do without that row.
pub const january: Str = """
  Region,Rate,Claimants
  North,7.1,41000
  South,4.0,38000
  East,5.2,22000
  West,4.4,19500
  Islands,n/a,900
  """

// Rate is renamed, the rows are reordered, North is revised, and Islands is missing.
pub const february: Str = """
  Claimants,Area,Jobless rate
  19500,West,4.4
  22000,East,5.2
  43000,North,7.4
  38000,South,4.0
  """

// A bar in `lines` ends a line, as a line break does.
pub fn upload(client: TestClient, lines: Str, query: Str = "") -> Reply {
  file = samples.file_of(lines)
  client.with_header("content-type", "text/csv").post("/datasets/1/tables{query}", file)
}

// Adds a table to dataset 1 as the first version did, with no options and none of an upload's
// checks. Its key is its first column.
pub fn insert_old_table(lines: Str) {
  file = samples.file_of(lines)
  columns = file.lines()[0].split(',').map(name => Text(name))
  with db.Pool = db.new_pool(), db.Db = test_db.of_scene() {
    _ = db.execute("""
      insert into data_table (dataset_id, columns, key_columns, row_count, csv)
      values (1, {columns}::text[], array[{columns[0]}], {file.lines().size - 1}, {file})
      """)
  }
}

pub fn table_count() -> Int { editor().get("/datasets/1/tables").int_at("items.size") }

pub fn expect_row_numbers_refused(reply: Reply) {
  expect reply.status() == 400 and reply.text_at("code") == "unreadable_table"
  expect reply.text_at("reason").contains("looks like row numbers")
  expect reply.text_at("reason").contains("?key=")
}

// Saves corrections to table 1.
pub fn correct(client: TestClient, fixes: Str) {
  expect client.put("/tables/1/corrections", fixes).status() == 204
}

// ## Charts

pub const plain_chart: Str = `{"kind":"bar","series":["Rate"]}`

// A bar chart with one note, which reads "At {value}". That's on the series, unless `column` is
// another.
pub fn noted_chart(
  row: Str,
  series: Str = "Rate",
  column: Text? = none,
  label: Text? = none,
) -> Text {
  note = json.object().put("row", row).put("column", column else series).put("text", `At {value}`)
  var chart = json.object().put("kind", "bar").raw("series", "[{json.quote(series)}]")
  if label is some(name) { chart = chart.put("label", name) }
  chart.raw("annotations", "[{note.finish()}]").finish()
}

// It has a highlight, a note and a claim, and fits January's table.
pub const rate_chart: Str = `
  {"kind":"bar","series":["Rate"],"highlights":[{"row":"East"}],
  "annotations":[{"row":"North","column":"Rate","text":"North leads, at {value}%"}],
  "claims":[{"row":"North","column":"Rate","is":"highest"}]}
  `

pub fn chart_body(chart: Str, table_id: Int, revision: Int? = none) -> Text {
  var body = json.object().put("title", "Out of work").put("table_id", table_id)
  if revision is some(seen) { body = body.put("revision", seen) }
  body.raw("definition", chart).finish()
}

pub fn add_draft(client: TestClient, chart: Str = rate_chart) -> Reply {
  client.post("/charts", chart_body(chart, table_id: 1))
}

// Adds a chart on table 1. It's at revision 2 once it's published.
pub fn add_published(chart: Str = rate_chart) {
  id = add_draft(editor(), chart).int_at("id")
  expect editor().post("/charts/{id}/publish", `{"revision":1}`).status() == 200
}

pub fn shown(chart_id: Int) -> Reply { editor().get("/charts/{chart_id}") }
pub fn table_under(chart_id: Int) -> Int { shown(chart_id).int_at("table_id") }

// ## Drawings

pub fn drawing_of(chart_id: Int) -> Reply { editor().get("/charts/{chart_id}/drawing") }

// The labels of the rows on which chart 1 has a note.
pub fn noted_labels() -> List<Text> {
  drawn = drawing_of(1)
  List
    .filled_by(drawn.int_at("rows.size"), at => "rows.{at}")
    .filter(row => drawn.int_at("{row}.notes.size") > 0)
    .map(row => drawn.text_at("{row}.label"))
}

// The units of chart 1's series, and then each row's values.
pub fn drawn_figures() -> List<Text> {
  drawn = drawing_of(1)
  units = List.filled_by(drawn.int_at("series.size"), at => drawn.json_at("series.{at}.unit"))
  ["[{units.join(",")}]"]
    + List.filled_by(drawn.int_at("rows.size"), at => drawn.json_at("rows.{at}.values"))
}

// ## The review

pub fn reviewed(query: Str = "") -> Reply { editor().get("/datasets/1/review{query}") }

pub fn expect_safe(chart_ids: [Int]) {
  for id in chart_ids { expect reviewed().text_at("items.{id - 1}.status") == "safe" }
}

// The review has just those problems for the chart, and its update is refused with them.
pub fn expect_held_back(chart_id: Int, problems: [Text]) {
  (found, item) = (reviewed(), "items.{chart_id - 1}")
  expect found.text_at("{item}.status") == "needs_attention"
  expect found.json_at("{item}.problems") == "[{problems.join(",")}]"

  refused = update(editor(), chart_id, found.int_at("{item}.revision"), found.int_at("table_id"))
  expect refused.status() == 409 and refused.text_at("code") == "needs_attention"
  expect refused.json_at("problems") == found.json_at("{item}.problems")
  expect table_under(chart_id) == 1
}

pub fn row_changed(row: Str, column: Str, before: Str, after: Str) -> Text {
  problem = json.object().put("problem", "row_changed").put("row", row).put("column", column)
  problem.put("before", before).put("after", after).finish()
}

// ## Updates

pub fn update(client: TestClient, chart_id: Int, revision: Int = 2, table_id: Int = 2) -> Reply {
  body = json.object().put("revision", revision).put("table_id", table_id).finish()
  client.post("/charts/{chart_id}/update", body)
}

// The body of a dataset's update. Each chart is an id and a revision.
pub fn approval(table_id: Int, charts: [(Int, Int)]) -> Text {
  json.object().put("table_id", table_id).raw("charts", versions(charts)).finish()
}

pub fn versions(charts: [(Int, Int)]) -> Text {
  items =
    charts.map(((id, revision)) => json.object().put("id", id).put("revision", revision).finish())
  "[{items.join(",")}]"
}

// The reply to a dataset's update. Each chart in `left` is an id and a reason.
pub fn report(table_id: Int, updated: [(Int, Int)], left: [(Int, Text)]) -> Text {
  items = left.map(((id, reason)) => json.object().put("id", id).put("reason", reason).finish())
  moved = json.object().put("table_id", table_id).raw("updated", versions(updated))
  moved.raw("left", "[{items.join(",")}]").finish()
}
