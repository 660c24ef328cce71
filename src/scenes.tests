// Helpers for tests that run the real server on a simulated network, disk and clock.
import json
import server/scenarios { Reply, TestClient, anonymous, as_user }
import ./main

pub fn with_server(scene: fn()) {
  scenarios.run(main.main, settings: ["ADMIN_NAME=boss", "ADMIN_PASSWORD=boss password"], scene)
}

pub fn logged_in(name: Str) -> TestClient {
  as_user(name)
    .with_login(anonymous().post("/login", "name={name}&password={name}+password", :form))
}

pub fn add_member(name: Str, role: Str) -> Reply {
  member = json.object().put("name", name).put("password", "{name} password").put("role", role)
  logged_in("boss").post("/members", member.finish())
}

// Adds a member, and logs them in.
pub fn hire(name: Str, role: Str) -> TestClient {
  expect add_member(name, role).status() == 201
  logged_in(name)
}

// A reply's status, followed by its error code if it has one.
pub fn outcome(reply: Reply) -> Text {
  status = reply.status()
  if status < 400 { "{status}" } else { "{status} {reply.text_at("error")}" }
}
