// These tests run the real server on a simulated network, disk and clock.
import server/scenarios { Reply, TestClient, anonymous, as_user, kill, start }

with scenarios

fn with_server(scene: fn()) {
  scenarios.run(main, settings: ["ADMIN_NAME=boss", "ADMIN_PASSWORD=boss password"], scene)
}

fn log_in(name: Str) -> TestClient {
  as_user(name)
    .with_login(anonymous().post("/login", "name={name}&password={name}+password", :form))
}

// A reply's status, followed by its error code if it has one.
fn outcome(reply: Reply) -> Text {
  if reply.status() < 400 {
    "{reply.status()}"
  } else {
    "{reply.status()} {reply.text_at("error")}"
  }
}

test "a machine's id is taken for good, even after a crash" {
  with_server(() => {
    (boss, washer) = (log_in("boss"), `{"id":"washer","group":"clean"}`)
    expect anonymous().post("/machines", washer).status() == 401
    expect outcome(boss.post("/machines", washer)) == "201"
    expect boss.post("/machines", `{"id":"a/b","group":"clean"}`).status() == 400

    kill()
    start([])
    expect outcome(boss.post("/machines", washer)) == "409 id_taken"
  })
}
