import server/scenarios { anonymous, kill, start }
import /src/scenes { hire, outcome, with_server }

with scenarios

test "only an engineer adds a machine, and its id stays taken after a crash" {
  with_server(() => {
    (engineer, washer) = (hire("eun", "engineer"), `{"id":"washer","group":"clean"}`)
    expect anonymous().post("/machines", washer).status() == 401
    expect hire("oh", "operator").post("/machines", washer).status() == 403
    expect outcome(engineer.post("/machines", washer)) == "201"
    expect engineer.post("/machines", `{"id":"a/b","group":"clean"}`).status() == 400

    kill()
    start([])
    expect outcome(engineer.post("/machines", washer)) == "409 id_taken"
  })
}
