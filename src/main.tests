// Tests of the whole server: who may call it, what survives a fault, and a search for requests that
// break a rule. The last two tests find each endpoint by themselves.
import json
import tasks
import time
import server/access_test { Customer }
import server/request_search
import server/scenarios { Reply, TestClient, wait }
import ./testing/routes { TestRoute, panel }
import ./testing/scenes {
  add_machine, add_member, cancel_at, hire, load_carrier, load_past_first_step, logged_in, move_to,
  open_factory, post_load, post_route, rework_at, run_step, scrap_as, set_margin, sheet_totals,
  start_on, stop_for, with_server,
}

with scenarios

// A load, a split and a scrap, each under an idempotency key of its own.
fn send_report(operator: TestClient, number: Int) -> Reply {
  keyed = operator.with_header("idempotency-key", "key-{number}")
  match number {
    0 => post_load(keyed, panel, "B", ["b1", "b2"])
    1 => move_to(keyed, "A", "C", ["a1"])
    else => scrap_as(keyed, "A", "damaged", ["a2"])
  }
}

test "whatever fails, an acknowledged report is kept, and no sheet is lost or counted twice" {
  set_time_limit(5m)
  with_server(() => {
    operator = open_factory()
    load_past_first_step(operator, panel, "A", ["a1", "a2", "a3"])
    clocks = operator.get("/sheets/a1").json_at("clocks")
    replies = simulate(() => tasks.map_index(3, i => send_report(operator, i)))

    if replies[0].end is :status(201) { expect operator.get("/sheets/b2").status() == 200 }
    if replies[1].end is :status(200) {
      expect operator.get("/sheets/a1").text_at("carrier") == "C"
    }

    if replies[2].end is :status(200) { expect operator.get("/totals").int_at("scrapped") == 1 }

    // A client that got no reply can't tell if its report was saved, so it tries again.
    expect tasks.map_index(3, i => send_report(operator, i).status()) == [201, 200, 200]
    expect sheet_totals(operator) == "5 = 4 + 0 + 1"
    expect operator.get("/sheets/a1").json_at("clocks") == clocks
  })
}

// Everyone works in one factory, so a "customer" here is just a crew with its own machines and
// route. This takes glass through each kind of report, for the next two tests to vary.
fn set_up_crew(name: Str) -> Customer {
  (admin, engineer) = (hire("{name}-admin", "admin"), hire("{name}-engineer", "engineer"))
  operator = hire(name, "operator")
  spare_id = add_member("{name}-spare", "engineer").text_at("id")
  for machine in ["washer", "coater", "oven"] {
    add_machine("{name}-{machine}", "{name}-{machine}s")
  }

  var route = TestRoute { ..panel, id: name }
  for edit each in route.steps { each.group = "{name}-{each.group}" }

  route.limits[0].max_seconds = 60
  _ = post_route(engineer, route)
  _ = set_margin(engineer, name, "clean", "굽기", 300)
  (first, second, washer) = ("{name}-1", "{name}-2", "{name}-washer")
  sheets = List.filled_by(7, i => "{name}-s{i}")
  load_carrier(operator, route, first, sheets)
  run_step(operator, first, "clean", washer)
  _ = move_to(operator, first, second, sheets[..2])
  _ = move_to(operator, first, "{name}-3", sheets[2..3])  // This is left to expire.
  run_step(operator, second, "coat", "{name}-coater")
  _ = stop_for(operator, washer, 1h)
  wait(2m)
  _ = operator.post("/machines/{washer}/resume", "")
  _ = rework_at(operator, first, "clean")
  _ = scrap_as(operator, first, "damaged", sheets[5..])
  _ = start_on(operator, second, "굽기", "{name}-oven")
  _ = cancel_at(operator, second, "굽기")
  _ = start_on(operator, second, "굽기", "{name}-oven")
  late_report = json.object().put("step", "굽기").put("at", time.format_ms(Clock.now()))
  _ = operator.post("/carriers/{second}/finish", late_report.finish())

  // These are left unfinished, so that there's a step to finish and a machine to resume.
  _ = start_on(operator, first, "clean", washer)
  _ = stop_for(operator, washer, 1h)

  change = json.object()
    .put("old_password", "{name}-spare password")
    .put("password", "{name}-spare password")
  _ = logged_in("{name}-spare").post("/password", change.finish())
  leaver = logged_in("{name}-spare")
  _ = admin.delete("/members/{spare_id}")
  Customer {
    people: [admin, engineer, operator],
    refused: [
      (operator, "POST /routes /routes/:id/margins /machines"),
      (operator, "/members/*"),
      (engineer, "/members/*"),
      (leaver, "/* except /login /healthz"),
    ],
  }
}

test "a guest is shown nothing, and each role is kept to its own endpoints" {
  set_time_limit(10m)
  access_test.run(with_server, set_up_crew, [:shared("/*")])
}

test "no sequence of requests breaks a rule" (seed: request_search.Seed) {
  set_time_limit(10m)
  request_search.run(with_server, seed, set_up_crew)
}
