// Scenes in which a carrier is held for its own sake. On `panel`, the coater takes 5 minutes for
// each sheet.
import tasks
import server/scenarios { wait }
import /src/testing/routes { panel }
import /src/testing/scenes {
  add_machine, column, load_carrier, load_past_first_step, open_factory, outcome, sheet_ids,
  start_on, stop_for, with_server,
}

with scenarios

test "a carrier is held from cleaning until the coater's queue is short enough" {
  with_server(() => {
    operator = open_factory()
    load_past_first_step(operator, panel, "A", sheet_ids("a", 4))
    _ = start_on(operator, "A", "coat", "coater")
    load_past_first_step(operator, panel, "B", sheet_ids("b", 4))
    load_carrier(operator, panel, "C", sheet_ids("c", 4))

    // C would be clean in a minute, and the coater has 40 minutes of work.
    held = start_on(operator, "C", "clean", "washer")
    expect outcome(held) == "409 held" and held.text_at("hold.carrier") == "C"
    expect held.text_at("hold.to") == "coat" and held.int_at("hold.max_seconds") == 1_800
    expect held.int_at("hold.projected_seconds") == 39 * 60
    expect operator.get("/machines/washer/queue").json_at("order.0.hold") == held.json_at("hold")
    expect column(operator, "/machines/coater/queue", "status") == ["waiting"]

    wait(8m + 50s)
    expect column(operator, "/machines/washer/queue", "status") == ["held"]
    wait(10s)
    expect column(operator, "/machines/washer/queue", "status") == ["ready"]
    expect outcome(start_on(operator, "C", "clean", "washer")) == "200"
  })
}

test "a stoppage downstream holds a carrier, unless it ends in time or there's another machine" {
  with_server(() => {
    (operator, queue) = (open_factory(), "/machines/washer/queue")
    load_carrier(operator, panel, "A", ["a1"])
    _ = stop_for(operator, "coater", 30m)
    expect column(operator, queue, "status") == ["ready"]
    _ = stop_for(operator, "coater", 32m)
    expect column(operator, queue, "status") == ["held"]

    // The outer limit counts too, and a stoppage with no estimate has no projected wait.
    add_machine("coater-2", "coaters")
    _ = operator.post("/machines/oven/stop", `{}`)
    expect start_on(operator, "A", "clean", "washer").json_at("hold")
      == `{"carrier":"A","from":"clean","to":"굽기","max_seconds":7200}`
    _ = operator.post("/machines/oven/resume", "")
    expect outcome(start_on(operator, "A", "clean", "washer")) == "200"
  })
}

test "a carrier isn't held for its own sake from a step that starts no limit" {
  with_server(() => {
    operator = open_factory()
    load_past_first_step(operator, panel, "A", ["a1"])
    _ = operator.post("/machines/oven/stop", `{}`)
    expect outcome(start_on(operator, "A", "coat", "coater")) == "200"
  })
}

test "when two operators go for the last place in a queue, one is held" {
  with_server(() => {
    operator = open_factory()
    for i in 0..2 {
      add_machine("w{i}", "washers")
      load_carrier(operator, panel, "c{i}", sheet_ids("s{i}-", 7))
    }

    outcomes = simulate(only: [], () => {
      tasks.map_index(2, i => outcome(start_on(operator, "c{i}", "clean", "w{i}")))
    })

    expect outcomes.sorted() == ["200", "409 held"]
  })
}
