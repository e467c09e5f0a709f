// Helpers for the tests that run the real server beside an empty database, on a simulated network
// and clock. The clock starts on 2027-03-01.
import json
import keys { FakeKeys }
import server/db { Schema }
import server/scenarios { TestClient, as_user }
import server/test_db
import ./database
import ./main

const admin_token: Str = "the admin's token for tests"

// The test database accepts any client, so its password is empty.
pub fn server_keys() -> FakeKeys {
  FakeKeys.with_keys([("DATABASE_URL", "".bytes), ("ADMIN_TOKEN", admin_token.bytes)])
}

pub fn with_server(scene: fn()) { test_db.run(main.main, database.Migrations.steps, scene) }

fn with_token(name: Str, token: Str) -> TestClient {
  as_user(name).with_header("authorization", "Bearer {token}")
}

pub fn admin() -> TestClient { with_token("admin", admin_token) }

// Sends a request that has to add a row, and returns the row's id.
pub fn add(path: Str, body: Str) -> Int {
  reply = admin().post(path, body)
  expect reply.status() == 201
  reply.int_at("id")
}

pub fn add_representative(name: Str) -> Int {
  add("/people", json.object().put("name", name).put("role", "representative").finish())
}

pub fn signed_in(person_id: Int) -> TestClient {
  with_token("person {person_id}", admin().post("/people/{person_id}/token", "").text_at("token"))
}

pub fn add_account(region: Str, industry: Str = "Tech", employees: Int = 50) -> Int {
  profile =
    json.object().put("region", region).put("industry", industry).put("employees", employees)
  add("/accounts", json.object().put("name", "Acme").object("profile", profile).finish())
}
