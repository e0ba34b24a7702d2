// Helpers for tests that run the real server beside an empty database, on a simulated network and
// clock.
import json
import keys { FakeKeys }
import server/db { Schema }
import server/scenarios { Reply, TestClient, as_user }
import server/test_db
import ./database
import ./main
import ./route { Crossing }

const admin_token: Str = "the admin's token for tests"

// The test database accepts any client, so its password is empty.
pub fn test_keys() -> FakeKeys {
  FakeKeys.with_keys([("DATABASE_URL", "".bytes), ("ADMIN_TOKEN", admin_token.bytes)])
}

pub fn with_server(scene: fn()) { test_db.run(main.main, database.Migrations.steps, scene) }

fn with_token(name: Str, token: Str) -> TestClient {
  as_user(name).with_header("authorization", "Bearer {token}")
}

pub fn admin() -> TestClient { with_token("admin", admin_token) }

pub fn add_planner(name: Str) -> TestClient {
  body = json.object().text("name", name).text("role", "planner").finish()
  id = admin().post("/accounts", body).int_at("id")
  with_token(name, admin().post("/accounts/{id}/token", "").text_at("token"))
}

pub fn owner_json(name: Str, email: Str, kind: Str = "county") -> Text {
  json.object().text("name", name).text("kind", kind).text("email", email).finish()
}

pub fn register_owner(name: Str, kind: Str = "county") -> Int {
  admin().post("/owners", owner_json(name, "{name}@example.com", kind)).int_at("id")
}

pub fn plan(planner: TestClient, route: List<Crossing>, description: Str = "A boiler") -> Reply {
  planner.post(
    "/movements",
    json.object().put("description", description).put("route", route).finish(),
  )
}

pub fn reroute(planner: TestClient, id: Int, route: List<Crossing>) -> Reply {
  planner.put("/movements/{id}/route", json.object().put("route", route).finish())
}
