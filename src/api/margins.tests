// Scenes in which margins hold glass back, and glass is listed as at risk.
import json
import tasks
import time
import server/scenarios { Reply, TestClient, kill, start, wait }
import /src/testing/routes { TestRoute, coated, cut, fast, limit, step }
import /src/testing/scenes {
  add_machine, finish_at, held_for, load_carrier, load_past_first_step, logged_in, move_to,
  open_factory, outcome, risks, run_step, set_margin, sheet_totals, start_on, statuses, with_server,
}

with scenarios

const dry = TestRoute {
  id: "dry",
  steps: [
    step("wash", "washers", 60),
    step("dry", "ovens", per_sheet: 100),
    step("coat", "coaters", 300),
  ],
  limits: [limit("wash", "coat", 1_000)],
}

const slow = TestRoute {
  id: "slow",
  steps: [cut, step("anneal", "ovens", 1_500)],
  limits: [limit("cut", "anneal", 604_800)],
}

fn keep_in_hand(route: Str, from: Str, to: Str, seconds: Int) {
  expect set_margin(logged_in("boss"), route, from, to, seconds).status() == 200
}

// The target that a held start names, as in "A clean-coat 1800 less 900".
fn held_for_margin(reply: Reply) -> Text {
  "{held_for(reply)} less {reply.int_at("hold.margin_seconds")}"
}

test "a margin holds a carrier whose wait would be over its target, and moves no deadline" {
  with_server(() => {
    operator = open_factory([coated])
    load_carrier(operator, coated, "B", ["b"])
    load_past_first_step(operator, coated, "A", ["a"])
    expect statuses(operator, "washer") == "B ready"
    (carrier, queue) = (operator.get("/carriers/A"), operator.get("/machines/coater/queue"))

    keep_in_hand("coated", "clean", "coat", 900)
    for _ in 0..2 {
      expect operator.get("/carriers/A").body == carrier.body
      expect operator.get("/machines/coater/queue").body == queue.body
      expect statuses(operator, "washer") == "B held"
      held = start_on(operator, "B", "clean", "washer")
      expect held_for_margin(held) == "B clean-coat 1800 less 900"
      expect held.int_at("hold.projected_seconds") == 940
      expect operator.get("/machines/washer/queue").json_at("order.0.hold") == held.json_at("hold")
      expect risks(operator) == "0: "
      kill()
      start([])
    }

    keep_in_hand("coated", "clean", "coat", 861)
    expect outcome(start_on(operator, "B", "clean", "washer")) == "409 held"
    keep_in_hand("coated", "clean", "coat", 860)
    expect outcome(start_on(operator, "B", "clean", "washer")) == "200"
  })
}

test "a start that the limits hold gets the same reply with a margin" {
  with_server(() => {
    operator = open_factory([coated])
    keep_in_hand("coated", "clean", "coat", 900)
    load_carrier(operator, coated, "B", ["b"])
    load_past_first_step(operator, coated, "A", ["a"])
    _ = operator.post("/machines/coater/stop", `{}`)
    expect start_on(operator, "B", "clean", "washer").json_at("hold")
      == `{"carrier":"B","from":"clean","to":"coat","max_seconds":1800}`
  })
}

test "a carrier gives way for another's margin, unless it's past its own target" {
  with_server(() => {
    operator = open_factory([fast, slow])
    load_past_first_step(operator, fast, "F", ["f"])
    washed = Clock.now()
    load_past_first_step(operator, slow, "S", ["s"])
    expect statuses(operator, "oven") == "F ready, S ready"

    keep_in_hand("fast", "wash", "bake", 600)
    expect statuses(operator, "oven") == "F ready, S held"
    held = start_on(operator, "S", "anneal", "oven")
    expect held_for_margin(held) == "F wash-bake 1800 less 600"
    waited = (Clock.now() - washed).seconds()
    expect waited <= held.int_at("hold.projected_seconds") - 1_500 <= waited + 1

    keep_in_hand("slow", "cut", "anneal", 604_800)
    expect operator.get("/sheets/s").text_at("verdict") == "in_time"
    expect statuses(operator, "oven") == "F ready, S ready"
    expect outcome(start_on(operator, "S", "anneal", "oven")) == "200"
    expect risks(operator) == "1: F in_margin"
    expect finish_at(operator, "S", "anneal").status() == 204
    expect outcome(start_on(operator, "F", "bake", "oven")) == "200"
  })
}

test "a carrier's own machine time is its target, if the margin leaves less" {
  with_server(() => {
    operator = open_factory([dry])
    keep_in_hand("dry", "wash", "coat", 800)
    load_carrier(operator, dry, "D", ["d1", "d2", "d3", "d4", "d5"])
    expect outcome(start_on(operator, "D", "wash", "washer")) == "200"
    expect risks(operator) == "0: "
    expect finish_at(operator, "D", "wash").status() == 200
    run_step(operator, "D", "dry", "oven")
    run_step(operator, "D", "coat", "coater")
    expect sheet_totals(operator) == "5 = 0 + 5 + 0"
  })
}

test "when two operators go for the last place within a target, one is held" {
  with_server(() => {
    operator = open_factory([coated])
    keep_in_hand("coated", "clean", "coat", 900)
    for i in 0..2 {
      add_machine("w{i}", "washers")
      load_carrier(operator, coated, "c{i}", ["s{i}"])
    }

    outcomes = simulate(only: [], () => {
      tasks.map_index(2, i => outcome(start_on(operator, "c{i}", "clean", "w{i}")))
    })

    expect outcomes.sorted() == ["200", "409 held"]
  })
}

// Stops a machine until so long after the sheet's clock started.
fn stop_until(operator: TestClient, machine: Str, sheet: Str, seconds: Int) {
  started = time.parse(operator.get("/sheets/{sheet}").text_at("clocks.0.started"))
    else panic("a time is RFC 3339")
  stop = json.object().put("until", time.format(started + seconds * 1s))
  expect operator.post("/machines/{machine}/stop", stop.finish()).status() == 200
}

test "glass behind a stoppage is late, in its margin or safe, by when the stoppage ends" {
  with_server(() => {
    operator = open_factory([coated])
    keep_in_hand("coated", "clean", "coat", 900)
    load_carrier(operator, coated, "B", ["b"])
    load_past_first_step(operator, coated, "A", ["a"])
    _ = operator.post("/machines/coater/stop", `{}`)
    expected = json.object()
      .put("risk", "late")
      .put("carrier", "A")
      .put("from", "clean")
      .put("to", "coat")
      .put("max_seconds", 1_800)
      .put("margin_seconds", 900)
      .put("deadline", operator.get("/sheets/a").text_at("clocks.0.deadline"))
      .finish()
    expect operator.get("/risks").body == "\{\"count\":1,\"risks\":[{expected}]}"

    for (seconds, risk) in [
      (1_200, "in_margin"),
      (2_000, "late"),
      (901, "in_margin"),
      (1_800, "in_margin"),
    ] {
      stop_until(operator, "coater", "a", seconds)
      expect operator.get("/risks").json_at("risks.0") == expected
        .replace("late", risk)
        .replace(`"deadline"`, "\"projected_seconds\":{seconds},\"deadline\"")
    }

    stop_until(operator, "coater", "a", 900)
    expect risks(operator) == "0: "
    stop_until(operator, "coater", "a", 2_000)
    _ = operator.post("/machines/coater/resume", "")
    expect risks(operator) == "0: "
  })
}

test "late glass is listed first, even in a machine, and the list comes in pages" {
  with_server(() => {
    operator = open_factory([coated, fast])
    load_past_first_step(operator, coated, "P", ["p"])
    load_carrier(operator, fast, "F", ["f"])
    expect outcome(start_on(operator, "F", "wash", "washer")) == "200"
    keep_in_hand("coated", "clean", "coat", 900)
    stop_until(operator, "coater", "p", 1_200)
    _ = operator.post("/machines/oven/stop", `{}`)

    listed = operator.get("/risks")
    expect risks(operator) == "2: F late, P in_margin"
    expect listed.int_at("risks.0.margin_seconds") == 0
    expect listed.is_time_near("risks.0.deadline", 2_100s)
      and listed.is_time_near("risks.1.deadline", 1_800s)
    expect risks(operator, "?skip=1&limit=1") == "2: P in_margin"
    expect risks(operator, "?limit=1") == "2: F late" and risks(operator, "?skip=9") == "2: "
    expect operator.get("/risks?limit=21").status() == 400
  })
}

test "risks go by deadline and then by id, with each carrier once, until its sheets expire" {
  with_server(() => {
    operator = open_factory([fast])
    load_past_first_step(operator, fast, "Z", ["z1", "z2", "z3"])
    wait(10m)
    load_past_first_step(operator, fast, "A", ["a"])
    load_past_first_step(operator, fast, "B", ["b"])
    _ = move_to(operator, "Z", "Y", ["z1"])
    _ = move_to(operator, "Z", "B", ["z2"])
    _ = operator.post("/machines/oven/stop", `{}`)
    expect risks(operator) == "4: B late, Y late, Z late, A late"
    wait(21m)
    expect risks(operator) == "2: A late, B late"
    wait(10m)
    expect risks(operator) == "0: "
  })
}

const nested = TestRoute {
  id: "nested",
  steps: [cut, step("wash", "washers", 60), step("bake", "ovens", 60)],
  limits: [limit("cut", "bake", 3_600), limit("wash", "bake", 1_800)],
}

test "a risk names the first target to pass, even if another limit runs out sooner" {
  with_server(() => {
    operator = open_factory([nested])
    load_past_first_step(operator, nested, "N", ["n"])
    run_step(operator, "N", "wash", "washer")
    keep_in_hand("nested", "cut", "bake", 3_000)
    keep_in_hand("nested", "wash", "bake", 900)
    stop_until(operator, "oven", "n", each(700, 1_200))
    listed = operator.get("/risks")
    expect risks(operator) == "1: N in_margin" and listed.text_at("risks.0.from") == "cut"
    expect listed.text_at("risks.0.deadline")
      == operator.get("/sheets/n").text_at("clocks.0.deadline")
  })
}

test "a risk's deadline is RFC 3339 even if it's after the year 9999" {
  with_server(() => {
    operator = open_factory([fast])
    load_carrier(operator, fast, "F", ["f"])
    _ = start_on(operator, "F", "wash", "washer")
    _ = operator.post("/machines/washer/stop", `{"until":"9999-12-31T23:59:59Z"}`)
    _ = operator.post("/machines/oven/stop", `{}`)
    expect time.parse(operator.get("/risks").text_at("risks.0.deadline"))?.seconds()
      == 253_402_300_799
  })
}

const long = TestRoute {
  id: "long",
  steps: [cut, step("anneal", "ovens", 3_000)],
  limits: [limit("cut", "anneal", 7_200)],
}

test "glass isn't listed for a wait that a hold will prevent" {
  with_server(() => {
    operator = open_factory([long, fast])
    load_past_first_step(operator, long, "S", ["s"])
    load_carrier(operator, fast, "F", ["f"])
    expect outcome(start_on(operator, "F", "wash", "washer")) == "200"
    keep_in_hand("long", "cut", "anneal", 6_500)
    expect risks(operator) == "0: "
    expect held_for(start_on(operator, "S", "anneal", "oven")) == "F wash-bake 1800"
  })
}
