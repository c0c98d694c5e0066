// These tests run the real server beside an empty database, on a simulated network and clock.
import json
import keys { FakeKeys }
import server/db { Schema }
import server/scenarios { Reply, TestClient, anonymous, as_user }
import server/test_db

with scenarios

const admin_token: Str = "the admin's token for tests"

// The test database accepts any client, so its password is empty.
with Keys, KeyChecks =
  FakeKeys.with_keys([("DATABASE_URL", "".bytes), ("ADMIN_TOKEN", admin_token.bytes)])

fn with_server(scene: fn()) { test_db.run(main, database.Migrations.steps, scene) }

fn with_token(name: Str, token: Str) -> TestClient {
  as_user(name).with_header("authorization", "Bearer {token}")
}

fn editor() -> TestClient { with_token("admin", admin_token) }

fn add_reporter(name: Str = "ann") -> TestClient {
  body = json.object().text("name", name).text("role", "reporter").finish()
  id = editor().post("/accounts", body).int_at("id")
  with_token(name, editor().post("/accounts/{id}/token", "").text_at("token"))
}

// ## Accounts

test "only editors hand out tokens, and a new token ends the last one" {
  with_server(() => {
    ann = add_reporter()
    expect anonymous().post("/datasets", `{"name":"Jobs"}`).status() == 401
    expect ann.post("/datasets", `{"name":"Jobs"}`).status() == 201
    expect ann.post("/accounts", `{"name":"me","role":"editor"}`).status() == 403
    expect ann.post("/accounts/2/token", "").status() == 403
    expect editor().post("/accounts/2/token", "").status() == 201
    expect ann.post("/datasets", `{"name":"Rents"}`).status() == 401
  })
}

// ## Datasets and tables

test "two datasets can't share a name" {
  with_server(() => {
    expect editor().post("/datasets", `{"name":"Jobs"}`).text_at("name") == "Jobs"
    expect editor().post("/datasets", `{"name":"Jobs"}`).text_at("code") == "name_taken"
  })
}
