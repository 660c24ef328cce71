import server/scenarios { anonymous }
import /src/testing/scenes { add_member, hire, logged_in, outcome, with_server }

with scenarios

test "only an admin adds, lists and removes members" {
  with_server(() => {
    (boss, engineer) = (logged_in("boss"), hire("eun", "engineer"))
    listed = boss.get("/members")
    expect listed.text_at("members.0.role") == "admin"
    expect listed.text_at("members.1.role") == "engineer"
    expect outcome(add_member("eun", "operator")) == "409 taken"

    new_admin = `{"name":"ha","password":"ha password","role":"admin"}`
    expect engineer.post("/members", new_admin).status() == 403
    expect engineer.get("/members").status() == 403
    expect engineer.delete("/members/{listed.text_at("members.0.id")}").status() == 403
  })
}

test "a removed member is shut out, and the last admin stays" {
  with_server(() => {
    id = add_member("ha", "admin").text_at("id")
    (boss, other) = (logged_in("boss"), logged_in("ha"))
    expect outcome(other.delete("/members/{id}")) == "409 own_account"
    expect boss.delete("/members/{id}").status() == 204
    expect boss.delete("/members/{id}").status() == 404
    expect other.get("/members").status() == 401
  })
}

test "a member can replace the password that they were given" {
  with_server(() => {
    change = `{"old_password":"oh password","password":"only I know this"}`
    expect hire("oh", "operator").post("/password", change).status() == 200
    expect anonymous().post("/login", `{"name":"oh","password":"oh password"}`).status() == 401
    expect anonymous().post("/login", `{"name":"oh","password":"only I know this"}`).status() == 200
  })
}
