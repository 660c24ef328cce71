import json
import time
import server/scenarios { anonymous, kill, start, wait }
import /src/testing/routes { panel }
import /src/testing/scenes {
  hire, load_carrier, load_past_first_step, open_factory, outcome, start_on, stop_for, with_server,
}

with scenarios

test "only an engineer adds a machine, and its id stays taken after a crash" {
  with_server(() => {
    (engineer, washer) = (hire("eun", "engineer"), `{"id":"washer","group":"clean"}`)
    expect anonymous().post("/machines", washer).status() == 401
    expect hire("oh", "operator").post("/machines", washer).status() == 403
    expect outcome(engineer.post("/machines", washer)) == "201"
    expect engineer.post("/machines", `{"id":"a/b","group":"clean"}`).status() == 400

    kill()
    start([])
    expect outcome(engineer.post("/machines", washer)) == "409 id_taken"
  })
}

test "nothing starts on a stopped machine until it's reported to be back" {
  with_server(() => {
    operator = open_factory()
    load_carrier(operator, panel, "A", ["a1"])
    expect outcome(operator.post("/machines/washer/resume", "")) == "409 not_stopped"
    expect outcome(stop_for(operator, "washer", -1m)) == "409 bad_time"
    expect stop_for(operator, "mop", 1h).status() == 404
    expect stop_for(operator, "washer", 1h).is_time_near("free_at", 1h)

    wait(2h)
    expect outcome(start_on(operator, "A", "clean", "washer")) == "409 machine_stopped"
    expect outcome(operator.post("/machines/washer/resume", "")) == "200"
    expect outcome(start_on(operator, "A", "clean", "washer")) == "200"
  })
}

test "a stoppage delays the step that's under way, and the clocks run on" {
  with_server(() => {
    operator = open_factory()
    load_past_first_step(operator, panel, "A", ["a1", "a2"])
    _ = start_on(operator, "A", "coat", "coater")
    expect operator.get("/machines").is_time_near("machines.0.free_at", 10m)

    wait(4m)
    expect operator.post("/machines/coater/stop", `{}`).text_at("carrier") == "A"
    wait(2h)
    expect operator.post("/machines/coater/resume", "").is_time_near("free_at", 6m)
    expect operator.get("/sheets/a1").text_at("verdict") == "scrap"
  })
}

test "a stoppage may last until the last time that can be written" {
  with_server(() => {
    operator = open_factory()
    load_past_first_step(operator, panel, "A", ["a1", "a2"])
    _ = start_on(operator, "A", "coat", "coater")

    // The paused step would end after that, and so would a stoppage in a zone that's behind UTC.
    until = each("9999-12-31T23:59:59Z", "9999-12-31T23:59:59-05:00")
    expect operator.post("/machines/coater/stop", json.object().put("until", until).finish())
        .status()
      == 200
    listed = operator.get("/machines")
    expect listed.status() == 200
    for field in ["stoppage.until", "free_at"] {
      expect time.parse(listed.text_at("machines.0.{field}"))?.seconds() == 253_402_300_799
    }
  })
}
