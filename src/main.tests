// These tests run the real server beside an empty database, on a simulated network and clock.
import json
import keys { FakeKeys }
import server/db { Schema }
import server/scenarios { Reply, TestClient, anonymous, as_user }
import server/test_db

with scenarios

// The test database accepts any client, so its password is empty.
with Keys, KeyChecks = FakeKeys.with_keys([("DATABASE_URL", "".bytes)])

fn password_of(name: Str) -> Text { "a long password for {name}" }

fn with_server(scene: fn()) {
  admin_settings: [Str] = ["ADMIN_NAME=admin", "ADMIN_PASSWORD=a long password for admin"]
  test_db.run(main, database.Migrations.steps, settings: admin_settings, scene)
}

fn try_log_in(name: Str, password: Str) -> Reply {
  anonymous().post("/login", json.object().put("name", name).put("password", password).finish())
}

fn log_in(name: Str) -> TestClient {
  as_user(name).with_login(try_log_in(name, password_of(name)))
}

fn put_route(client: TestClient, code: Str, max_grams: Int = 1_000, max_parcels: Int = 3) -> Reply {
  body = json.object().put("max_grams", max_grams).put("max_parcels", max_parcels)
  client.put("/routes/{code}", body.finish())
}

// ## Routes

test "only someone who has logged in sets up a route" {
  with_server(() => {
    expect put_route(anonymous(), "north").status() == 401
    expect try_log_in("admin", "a wrong password").status() == 401

    admin = log_in("admin")
    expect put_route(admin, "north").int_at("max_grams") == 1_000
    expect put_route(admin, "north", max_grams: 5).int_at("max_grams") == 5
  })
}

test "a route needs a plain code, and caps that are in range" {
  with_server(() => {
    admin = log_in("admin")
    expect put_route(admin, "no%20spaces").status() == 404
    expect put_route(admin, "north", max_grams: 0).status() == 400
    expect put_route(admin, "north", max_parcels: 0).status() == 400
    expect put_route(admin, "north", max_parcels: 2_001).status() == 400
  })
}
