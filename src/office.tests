// Helpers for scenes, which run the real server on a simulated network, disk and clock.
import json
import server/scenarios { Reply, TestClient, anonymous, as_user }
import ./main

pub fn with_server(scene: fn()) {
  scenarios.run(main.main, settings: ["ADMIN_NAME=admin", "ADMIN_PASSWORD=admin password"], scene)
}

pub fn try_login(name: Str, password: Str) -> Reply {
  anonymous().post("/login", json.object().put("name", name).put("password", password).finish())
}

pub fn signed_in(name: Str) -> TestClient {
  as_user(name).with_login(try_login(name, "{name} password"))
}

// Returns the id of what a request has made.
pub fn created(reply: Reply) -> Text {
  expect reply.status() == 201
  reply.text_at("id")
}

// `archive` is the archive's id, for that kind of account.
pub fn add_account(admin: TestClient, name: Str, kind: Str, archive: Str? = none) -> Reply {
  var body = json.object().put("name", name).put("password", "{name} password").put("kind", kind)
  if archive is some(id) { body = body.put("archive", id) }
  admin.post("/accounts", body.finish())
}

pub fn add_archive(staff: TestClient, name: Str) -> Text {
  created(staff.post("/archives", json.object().put("name", name).finish()))
}
