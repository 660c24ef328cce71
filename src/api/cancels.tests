// Scenes in which a start that was reported by mistake is cancelled.
import tasks
import server/scenarios { TestClient, kill, start, wait }
import /src/testing/routes { TestRoute, clean, cut, limit, panel, step }
import /src/testing/scenes {
  add_machine, cancel_at, finish_at, load_carrier, load_past_first_step, move_to, open_factory,
  outcome, rework_at, run_step, scrap_as, sheet_totals, start_on, statuses, with_server,
}

with scenarios

// Two carriers of two sheets can't both reach the coater in time.
const crowded = TestRoute {
  id: "crowded",
  steps: [clean, step("coat", "coaters", per_sheet: 1_000)],
  limits: [limit("clean", "coat", 1_800)],
}

const untimed = TestRoute { id: "untimed", steps: [cut, step("bake", "ovens", 60)] }

fn open_two_washers() -> TestClient {
  operator = open_factory([crowded, untimed])
  add_machine("washer-2", "washers")
  operator
}

// As `open_two_washers`, with A being cleaned in the first.
fn open_with_a_started() -> TestClient {
  operator = open_two_washers()
  load_carrier(operator, crowded, "A")
  expect outcome(start_on(operator, "A", "clean", "washer")) == "200"
  operator
}

// The machines are listed by id.
const first_washer = "machines.3"

test "a cancelled carrier waits for the same step again, even after a restart" {
  with_server(() => {
    operator = open_with_a_started()
    cancelled = cancel_at(operator, "A", "clean")
    expect cancelled.status() == 200
    expect cancelled.body
      == `{"id":"A","route":"crowded","step":"clean","sheet_count":2,"expired_count":0}`

    for _ in 0..2 {
      machines = operator.get("/machines")
      expect machines.text_at("{first_washer}.id") == "washer" and not machines.contains("carrier")
      expect statuses(operator, "washer") == "A ready"
      shown = operator.get("/carriers/A")
      expect shown.text_at("step") == "clean" and not shown.contains("machine")
      for at in 0..2 {
        expect shown.int_at("sheets.{at}.clocks.size") == 0
        expect shown.int_at("sheets.{at}.reworks") == 0
      }

      kill()
      start([])
    }

    expect outcome(finish_at(operator, "A", "clean")) == "409 not_started"
    expect outcome(start_on(operator, "A", "clean", "washer-2")) == "200"
    expect outcome(finish_at(operator, "A", "clean")) == "200"
  })
}

test "a cancelled carrier has waited since it first came to the step" {
  with_server(() => {
    operator = open_two_washers()
    load_carrier(operator, crowded, "B")
    wait(1s)
    load_carrier(operator, crowded, "A")
    expect outcome(start_on(operator, "B", "clean", "washer")) == "200"
    expect outcome(cancel_at(operator, "B", "clean")) == "200"
    expect statuses(operator, "washer") == "B ready, A ready"
  })
}

test "a cancel lifts the hold that its run caused, and the next start can be held" {
  with_server(() => {
    operator = open_with_a_started()
    load_carrier(operator, crowded, "B")
    expect outcome(start_on(operator, "B", "clean", "washer-2")) == "409 held"
    expect outcome(cancel_at(operator, "A", "clean")) == "200"
    expect outcome(start_on(operator, "B", "clean", "washer-2")) == "200"
    expect outcome(start_on(operator, "A", "clean", "washer")) == "409 held"
  })
}

test "a cancelled run is no longer a risk" {
  with_server(() => {
    operator = open_with_a_started()
    _ = operator.post("/machines/coater/stop", `{}`)
    risks = operator.get("/risks")
    expect risks.text_at("risks.0.carrier") == "A" and risks.text_at("risks.0.risk") == "late"
    expect outcome(cancel_at(operator, "A", "clean")) == "200"
    expect operator.get("/risks").int_at("count") == 0
  })
}

test "a start can be cancelled in a stopped machine, which stays stopped" {
  with_server(() => {
    operator = open_with_a_started()
    stoppage = operator.post("/machines/washer/stop", `{}`).json_at("stoppage")
    expect outcome(cancel_at(operator, "A", "clean")) == "200"
    machines = operator.get("/machines")
    expect machines.json_at("{first_washer}.stoppage") == stoppage
      and not machines.contains("carrier")
    expect outcome(start_on(operator, "A", "clean", "washer")) == "409 machine_stopped"
    expect outcome(start_on(operator, "A", "clean", "washer-2")) == "200"
  })
}

test "a sheet that was scrapped in the machine stays scrapped" {
  with_server(() => {
    operator = open_two_washers()
    load_past_first_step(operator, untimed, "P")
    expect outcome(start_on(operator, "P", "bake", "oven")) == "200"
    expect outcome(scrap_as(operator, "P", "damaged", ["P1"])) == "200"
    cancelled = cancel_at(operator, "P", "bake")
    expect cancelled.text_at("step") == "bake" and cancelled.int_at("sheet_count") == 1
    expect sheet_totals(operator) == "2 = 1 + 0 + 1"
    run_step(operator, "P", "bake", "oven")
    expect sheet_totals(operator) == "2 = 0 + 1 + 1"
  })
}

test "a cancel that doesn't fit the carrier is refused, and changes nothing" {
  with_server(() => {
    operator = open_two_washers()
    expect cancel_at(operator, "nope", "clean").status() == 404
    load_carrier(operator, crowded, "A")
    expect outcome(cancel_at(operator, "A", "clean")) == "409 not_started"

    expect outcome(start_on(operator, "A", "clean", "washer")) == "200"
    before = operator.get("/carriers/A").body
    expect outcome(cancel_at(operator, "A", "coat")) == "409 wrong_step"
    expect operator.post("/carriers/A/cancel", `{}`).status() == 400
    expect operator.get("/carriers/A").body == before
    expect operator.get("/machines").text_at("{first_washer}.carrier") == "A"

    expect outcome(cancel_at(operator, "A", "clean")) == "200"
    expect outcome(cancel_at(operator, "A", "clean")) == "409 not_started"
    run_step(operator, "A", "clean", "washer")
    expect outcome(cancel_at(operator, "A", "clean")) == "409 wrong_step"
  })
}

test "a start can be cancelled past its planned end, and the next takes the step's whole time" {
  with_server(() => {
    operator = open_with_a_started()
    wait(each(40s, 1h))
    expect outcome(cancel_at(operator, "A", "clean")) == "200"
    expect outcome(start_on(operator, "A", "clean", "washer")) == "200"
    expect operator.get("/machines").is_time_near("{first_washer}.free_at", 60s)
  })
}

test "a cancel gives each sheet of a merged carrier its own clocks back, even after a restart" {
  with_server(() => {
    operator = open_factory()
    load_past_first_step(operator, panel, "A", ["a1", "a2"])
    wait(5m)
    load_past_first_step(operator, panel, "B", ["b1"])
    expect outcome(move_to(operator, "A", "B", ["a1", "a2"])) == "200"
    before = ["b1", "a2"].map(id => operator.get("/sheets/{id}").body)

    expect outcome(start_on(operator, "B", "coat", "coater")) == "200"
    expect outcome(scrap_as(operator, "B", "damaged", ["a1"])) == "200"
    kill()
    wait(10m)
    start([])
    expect cancel_at(operator, "B", "coat").is_time_near("deadline", 15m)
    expect ["b1", "a2"].map(id => operator.get("/sheets/{id}").body) == before
    expect operator.get("/machines/coater/queue").is_time_near("order.0.start_by", 15m)
  })
}

test "glass whose limit ran out during a mistaken start is expired once that's cancelled" {
  with_server(() => {
    operator = open_factory()
    load_past_first_step(operator, panel, "A", ["a1"])
    expect outcome(start_on(operator, "A", "coat", "coater")) == "200"
    wait(31m)
    expect operator.get("/sheets/a1").text_at("verdict") == "in_time"

    expect cancel_at(operator, "A", "coat").int_at("expired_count") == 1
    expect operator.get("/machines/coater/queue").text_at("expired.0") == "A"
    expect outcome(start_on(operator, "A", "coat", "coater")) == "409 expired"
    expect outcome(rework_at(operator, "A", "clean")) == "200"
    expect operator.get("/sheets/a1").int_at("reworks") == 1
  })
}

const recoat = TestRoute {
  id: "recoat",
  steps: [clean, step("coat", "coaters", 60), step("bake", "ovens", 60)],
  limits: [limit("clean", "coat", 600), limit("coat", "bake", 600, :rework_at("coat"))],
  max_reworks: 1,
}

test "a cancel doesn't reopen a limit that the sheet met before it was reworked" {
  with_server(() => {
    operator = open_factory([recoat])
    load_past_first_step(operator, recoat, "A", ["a1"])
    run_step(operator, "A", "coat", "coater")
    wait(11m)
    expect outcome(rework_at(operator, "A", "coat")) == "200"

    expect outcome(start_on(operator, "A", "coat", "coater")) == "200"
    expect outcome(cancel_at(operator, "A", "coat")) == "200"
    expect operator.get("/sheets/a1").int_at("clocks.size") == 0
  })
}

test "when one operator cancels a step as another finishes it, only one of them does" {
  with_server(() => {
    operator = open_with_a_started()
    outcomes = simulate(only: [], () => tasks.map_index(2, i => {
      outcome(
        if i == 0 { cancel_at(operator, "A", "clean") } else { finish_at(operator, "A", "clean") }
      )
    }))

    if operator.get("/carriers/A").text_at("step") == "clean" {
      expect outcomes == ["200", "409 not_started"]
    } else {
      expect outcomes == ["409 wrong_step", "200"]
    }
  })
}

test "whatever fails, an acknowledged cancel is kept, and no clock is lost" {
  set_time_limit(5m)
  with_server(() => {
    operator = open_factory()
    load_past_first_step(operator, panel, "A", ["a1"])
    clocks = operator.get("/sheets/a1").json_at("clocks")
    expect outcome(start_on(operator, "A", "coat", "coater")) == "200"
    keyed = operator.with_header("idempotency-key", "key")
    if simulate(() => cancel_at(keyed, "A", "coat")).end is :status(200) {
      expect not operator.get("/carriers/A").contains("machine")
    }

    expect outcome(cancel_at(keyed, "A", "coat")) == "200"
    expect operator.get("/sheets/a1").json_at("clocks") == clocks
  })
}
