// These tests run the real server beside an empty database, on a simulated network and clock.
import json
import keys { FakeKeys }
import server/db { Schema }
import server/scenarios { TestClient, anonymous, as_user }
import server/test_db

with scenarios

const admin_token: Str = "the admin's token for tests"

// The test database accepts any client, so its password is empty.
with Keys, KeyChecks =
  FakeKeys.with_keys([("DATABASE_URL", "".bytes), ("ADMIN_TOKEN", admin_token.bytes)])

fn with_server(scene: fn()) { test_db.run(main, database.Migrations.steps, scene) }

fn with_token(name: Str, token: Str) -> TestClient {
  as_user(name).with_header("authorization", "Bearer {token}")
}

fn admin() -> TestClient { with_token("admin", admin_token) }

// ## Accounts

fn add_account(name: Str, role: Role) -> TestClient {
  id = admin()
    .post("/accounts", json.object().put("name", name).put("role", role).finish())
    .int_at("id")
  with_token(name, admin().post("/accounts/{id}/token", "").text_at("token"))
}

test "only admins hand out tokens, and a new token ends the last one" {
  with_server(() => {
    olu = add_account("olu", :operator)
    expect olu.post("/accounts", `{"name":"eve","role":"admin"}`).status() == 403
    expect olu.post("/accounts/1/token", "").status() == 403
    expect olu.post("/sites", site_json("Ridge")).status() == 201

    expect admin().post("/accounts/2/token", "").status() == 201
    expect olu.post("/sites", site_json("Ford")).status() == 401
  })
}

test "a driver can't do an operator's work" {
  with_server(() => {
    dee = add_account("dee", :driver)
    expect dee.post("/sites", site_json("Ridge")).status() == 403
  })
}

// ## Sites

// A site on the equator whose tank holds 1,000 liters, and whose generator is rated at 8 an hour.
fn site_json(name: Str, longitude: F64 = 0.0) -> Text {
  json.object()
    .put("name", name)
    .put("latitude", 0.0)
    .put("longitude", longitude)
    .put("tank_liters", 1000)
    .put("rated_liters_per_hour", 8)
    .finish()
}

test "a site needs a token, a name of its own and numbers in range" {
  with_server(() => {
    expect anonymous().post("/sites", site_json("Ridge")).status() == 401
    expect admin().post("/sites", site_json("Ridge")).text_at("name") == "Ridge"
    expect admin().post("/sites", site_json("Ridge")).text_at("code") == "name_taken"
    expect admin().post("/sites", site_json("Far", 181.0)).text_at("field") == "longitude"
    expect admin().post("/sites", site_json("Dry").replace("1000", "0")).status() == 400
  })
}
