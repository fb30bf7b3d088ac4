// Helpers for tests that run the real server beside an empty database, on a simulated network and
// clock. The clock starts just after 09:00 UTC on 2027-03-01.
import json
import keys { FakeKeys }
import server/db { Schema }
import server/scenarios { Reply, TestClient, anonymous, as_user }
import server/test_db
import ./database
import ./main

// The test database accepts any client, so its password is empty.
pub fn fake_keys() -> FakeKeys { FakeKeys.with_keys([("DATABASE_URL", "".bytes)]) }

pub fn with_server(scene: fn()) {
  settings = ["ADMIN_NAME=admin", "ADMIN_PASSWORD=admin's password"]
  test_db.run(main.main, database.Migrations.steps, settings: settings, scene)
}

pub fn login_of(name: Str) -> Text {
  json.object().put("name", name).put("password", "{name}'s password").finish()
}

pub fn signed_in(name: Str) -> TestClient {
  as_user(name).with_login(anonymous().post("/login", login_of(name)))
}

pub fn new_editor(name: Str) -> TestClient {
  expect signed_in("admin").post("/editors", login_of(name)).status() == 201
  signed_in(name)
}

pub fn named(name: Str) -> Text { json.object().put("name", name).finish() }

// Returns the channel's path.
pub fn new_channel(editor: TestClient, name: Str) -> Text {
  "/channels/{editor.post("/channels", named(name)).int_at("id")}"
}

pub fn new_source(editor: TestClient, channel: Str, name: Str) -> Int {
  editor.post("{channel}/sources", named(name)).int_at("id")
}

pub fn rank(editor: TestClient, channel: Str, source_ids: [Int]) -> Reply {
  editor.put("{channel}/ranking", json.object().put("source_ids", source_ids).finish())
}
