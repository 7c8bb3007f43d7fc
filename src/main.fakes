// What every scene begins with: the real server beside an empty database, on a simulated network
// and clock. A file of scenes says `with main` to get these providers.
import json
import keys { FakeKeys }
import sql
import server/db { Schema }
import server/scenarios { TestClient, as_user }
import server/test_db

with scenarios

const admin_token: Str = "the admin's token for tests"

// The test database accepts any client, so its password is empty.
with Keys, KeyChecks =
  FakeKeys.with_keys([("DATABASE_URL", "".bytes), ("ADMIN_TOKEN", admin_token.bytes)])

pub fn with_server(scene: fn()) { test_db.run(main, database.Migrations.steps, scene) }

// A migration that an older build didn't have, and its position among src/database.stet's steps.
pub table Migration       | position: Size {
  new_run_follows_in_turn | 16
  new_run_is_in_service   | 21
  create_grid_change      | 25
  track_mends             | 31
  track_loads             | 37
}

// Starts the server on the rows that an older build left, whose migrations stopped before that one.
pub fn with_older_database(before: Migration, rows: Sql, scene: fn()) {
  test_db.run(main, database.Migrations.steps[..before.position], inserts: [rows], scene)
}

// Sends a statement past the server, straight to its database.
pub fn is_refused(statement: Sql) -> Bool {
  with db.Pool = db.new_pool(), db.Db = test_db.of_scene() {
    _ = db.execute(db.unchecked(statement)) catch _ { return true }
  }

  false
}

pub fn with_token(name: Str, token: Str) -> TestClient {
  as_user(name).with_header("authorization", "Bearer {token}")
}

pub fn admin() -> TestClient { with_token("admin", admin_token) }

pub fn add_account(name: Str, role: Role) -> TestClient {
  id = admin()
    .post("/accounts", json.object().put("name", name).put("role", role).finish())
    .int_at("id")
  with_token(name, admin().post("/accounts/{id}/token", "").text_at("token"))
}
