// These tests run the real server beside an empty database, on a simulated network and clock.
import json
import keys { FakeKeys }
import server/db { Schema }
import server/scenarios { Reply, TestClient, anonymous, as_user }
import server/test_db

with scenarios

const admin_token: Str = "the admin's token for tests"

// The test database accepts any client, so its password is empty.
with Keys, KeyChecks =
  FakeKeys.with_keys([("DATABASE_URL", "".bytes), ("ADMIN_TOKEN", admin_token.bytes)])

fn with_server(scene: fn()) { test_db.run(main, database.Migrations.steps, scene) }

fn with_token(name: Str, token: Str) -> TestClient {
  as_user(name).with_header("authorization", "Bearer {token}")
}

fn editor() -> TestClient { with_token("admin", admin_token) }

fn add_reporter(name: Str = "ann") -> TestClient {
  body = json.object().text("name", name).text("role", "reporter").finish()
  id = editor().post("/accounts", body).int_at("id")
  with_token(name, editor().post("/accounts/{id}/token", "").text_at("token"))
}

// ## Accounts

test "only editors hand out tokens, and a new token ends the last one" {
  with_server(() => {
    ann = add_reporter()
    expect anonymous().post("/datasets", `{"name":"Jobs"}`).status() == 401
    expect ann.post("/datasets", `{"name":"Jobs"}`).status() == 201
    expect ann.post("/accounts", `{"name":"me","role":"editor"}`).status() == 403
    expect ann.post("/accounts/2/token", "").status() == 403
    expect editor().post("/accounts/2/token", "").status() == 201
    expect ann.post("/datasets", `{"name":"Rents"}`).status() == 401
  })
}

// ## Datasets and tables

test "two datasets can't share a name" {
  with_server(() => {
    expect editor().post("/datasets", `{"name":"Jobs"}`).text_at("name") == "Jobs"
    expect editor().post("/datasets", `{"name":"Jobs"}`).text_at("code") == "name_taken"
  })
}

const january: Str = """
  Region,Rate,Claimants
  North,7.1,41000
  South,4.0,38000
  East,5.2,22000
  West,4.4,19500
  Islands,3.1,900
  """

fn upload(client: TestClient, file: Str, query: Str = "") -> Reply {
  client.with_header("content-type", "text/csv").post("/datasets/1/tables{query}", file)
}

// Runs a scene in which dataset 1 has January's figures as table 1. It's given a reporter.
fn with_january(scene: fn(TestClient)) {
  with_server(() => {
    ann = add_reporter()
    expect ann.post("/datasets", `{"name":"Jobs"}`).int_at("id") == 1
    expect upload(ann, january).int_at("id") == 1
    scene(ann)
  })
}

test "a table is keyed by its first column, or by those that are named" {
  with_january(ann => {
    expect ann.get("/tables/1").json_at("rows.1")
      == `{"key":"South","cells":["South","4.0","38000"]}`
    expect upload(ann, "Year,Area\n2026,North", "?key=Area&key=Year").status() == 201
    expect ann.get("/tables/2").text_at("rows.0.key") == "North / 2026"

    listed = ann.get("/datasets/1/tables")
    expect listed.int_at("items.0.id") == 2 and listed.int_at("items.1.row_count") == 5
  })
}

test "a file that can't be read is refused with the reason, and isn't kept" {
  with_january(ann => {
    refused = upload(ann, "Region,Rate\nNorth,1\nNorth,2")
    expect refused.status() == 400
    expect refused.text_at("reason") == `Line 3 repeats the key "North".`
    expect ann.call_with_bytes("POST", "/datasets/1/tables", [0xff, '\n', 'a']).status() == 400
    expect upload(ann, "Region\nNo\u{0}rth").status() == 400
    expect ann.post("/datasets/2/tables", january, :text).status() == 404
    expect ann.get("/datasets/1/tables").int_at("items.size") == 1
  })
}

test "a dataset can be deleted once its tables have been" {
  with_january(ann => {
    expect ann.delete("/datasets/1").text_at("code") == "dataset_in_use"
    expect ann.delete("/tables/1").status() == 204 and ann.get("/tables/1").status() == 404
    expect ann.delete("/datasets/1").status() == 204
    expect ann.get("/datasets").int_at("items.size") == 0
  })
}

test "an upload that's retried under one key is stored once, even if a reply is lost" {
  with_january(ann => {
    retrying = ann.with_header("idempotency-key", "k")
    _ = simulate(only: [:lost_reply], () => upload(retrying, january))
    expect upload(retrying, january).status() == 201
    expect ann.get("/datasets/1/tables").int_at("items.size") == 2
  })
}
