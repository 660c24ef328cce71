// Scenes about who is on the list of glass at risk, and under which limit.
import json
import time
import server/scenarios { TestClient, wait }
import /src/testing/routes { TestRoute, baked, clean, coated, cut, fast, limit, step }
import /src/testing/scenes {
  held_for, is_about, keep_in_hand, load_carrier, load_past_first_step, move_to, open_factory,
  outcome, risk_at, risks, run_step, start_on, stop_for, with_server,
}

with scenarios

// Stops a machine until so long after the sheet's clock started.
fn stop_until(operator: TestClient, machine: Str, sheet: Str, seconds: Int) {
  started = time.parse(operator.get("/sheets/{sheet}").text_at("clocks.0.started"))
    else panic("a time is RFC 3339")
  stop = json.object().put("until", time.format(started + seconds * 1s))
  expect operator.post("/machines/{machine}/stop", stop.finish()).status() == 200
}

test "glass behind a stoppage is late, in its margin or safe, by when the stoppage ends" {
  with_server(() => {
    operator = open_factory([coated])
    keep_in_hand(coated, "clean", "coat", 900)
    load_carrier(operator, coated, "B", ["b"])
    load_past_first_step(operator, coated, "A", ["a"])
    _ = operator.post("/machines/coater/stop", `{}`)
    expected = json.object()
      .put("risk", "late")
      .put("carrier", "A")
      .put("from", "clean")
      .put("to", "coat")
      .put("max_seconds", 1_800)
      .put("margin_seconds", 900)
      .put("deadline", operator.get("/sheets/a").text_at("clocks.0.deadline"))
      .finish()
    expect operator.get("/risks").body == "\{\"count\":1,\"risks\":[{expected}]}"

    for (seconds, risk) in [
      (1_200, "in_margin"),
      (2_000, "late"),
      (901, "in_margin"),
      (1_800, "in_margin"),
    ] {
      stop_until(operator, "coater", "a", seconds)
      expect operator.get("/risks").json_at("risks.0") == expected
        .replace("late", risk)
        .replace(`"deadline"`, "\"projected_seconds\":{seconds},\"deadline\"")
    }

    stop_until(operator, "coater", "a", 900)
    expect risks(operator) == "0: "
    stop_until(operator, "coater", "a", 2_000)
    _ = operator.post("/machines/coater/resume", "")
    expect risks(operator) == "0: "
  })
}

test "late glass is listed first, even in a machine, and the list comes in pages" {
  with_server(() => {
    operator = open_factory([coated, fast])
    load_past_first_step(operator, coated, "P", ["p"])
    load_carrier(operator, fast, "F", ["f"])
    expect outcome(start_on(operator, "F", "wash", "washer")) == "200"
    keep_in_hand(coated, "clean", "coat", 900)
    stop_until(operator, "coater", "p", 1_200)
    _ = operator.post("/machines/oven/stop", `{}`)

    listed = operator.get("/risks")
    expect risks(operator) == "2: F late, P in_margin"
    expect listed.int_at("risks.0.margin_seconds") == 0
    expect listed.is_time_near("risks.0.deadline", 2_100s)
      and listed.is_time_near("risks.1.deadline", 1_800s)
    expect risks(operator, "?skip=1&limit=1") == "2: P in_margin"
    expect risks(operator, "?limit=1") == "2: F late" and risks(operator, "?skip=9") == "2: "
    expect operator.get("/risks?limit=21").status() == 400
  })
}

test "risks go by deadline and then by id, with each carrier once, until its sheets expire" {
  with_server(() => {
    operator = open_factory([fast])
    load_past_first_step(operator, fast, "Z", ["z1", "z2", "z3"])
    wait(10m)
    load_past_first_step(operator, fast, "A", ["a"])
    load_past_first_step(operator, fast, "B", ["b"])
    _ = move_to(operator, "Z", "Y", ["z1"])
    _ = move_to(operator, "Z", "B", ["z2"])
    _ = operator.post("/machines/oven/stop", `{}`)
    expect risks(operator) == "4: B late, Y late, Z late, A late"
    wait(21m)
    expect risks(operator) == "2: A late, B late"
    wait(10m)
    expect risks(operator) == "0: "
  })
}

const nested = TestRoute {
  id: "nested",
  steps: [cut, step("wash", "washers", 60), step("bake", "ovens", 60)],
  limits: [limit("cut", "bake", 3_600), limit("wash", "bake", 1_800)],
}

test "a risk names the first target to pass, even if another limit runs out sooner" {
  with_server(() => {
    operator = open_factory([nested])
    load_past_first_step(operator, nested, "N", ["n"])
    run_step(operator, "N", "wash", "washer")
    keep_in_hand(nested, "cut", "bake", 3_000)
    keep_in_hand(nested, "wash", "bake", 900)
    stop_until(operator, "oven", "n", each(700, 1_200))
    listed = operator.get("/risks")
    expect risks(operator) == "1: N in_margin" and listed.text_at("risks.0.from") == "cut"
    expect listed.text_at("risks.0.deadline")
      == operator.get("/sheets/n").text_at("clocks.0.deadline")
  })
}

test "a risk's deadline is RFC 3339 even if it's after the year 9999" {
  with_server(() => {
    operator = open_factory([fast])
    load_carrier(operator, fast, "F", ["f"])
    _ = start_on(operator, "F", "wash", "washer")
    _ = operator.post("/machines/washer/stop", `{"until":"9999-12-31T23:59:59Z"}`)
    _ = operator.post("/machines/oven/stop", `{}`)
    expect time.parse(operator.get("/risks").text_at("risks.0.deadline"))?.seconds()
      == 253_402_300_799
  })
}

const long = TestRoute {
  id: "long",
  steps: [cut, step("anneal", "ovens", 3_000)],
  limits: [limit("cut", "anneal", 7_200)],
}

test "glass isn't listed for a wait that a hold will prevent" {
  with_server(() => {
    operator = open_factory([long, fast])
    load_past_first_step(operator, long, "S", ["s"])
    load_carrier(operator, fast, "F", ["f"])
    expect outcome(start_on(operator, "F", "wash", "washer")) == "200"
    keep_in_hand(long, "cut", "anneal", 6_500)
    expect risks(operator) == "0: "
    expect held_for(start_on(operator, "S", "anneal", "oven")) == "F wash-bake 1800"
  })
}

const outer = TestRoute {
  id: "outer",
  steps: [clean, step("coat", "coaters", 60), step("bake", "ovens", 60)],
  limits: [
    limit("clean", "coat", 7_200),
    limit("coat", "bake", 600),
    limit("clean", "bake", 1_500),
  ],
}

test "held glass is listed under the running limit that will run out first" {
  with_server(() => {
    operator = open_factory([baked, outer])
    load_past_first_step(operator, baked, "X")
    load_past_first_step(operator, outer, "O")
    _ = if each(true, false) {
      stop_for(operator, "oven", 8h)
    } else {
      operator.post("/machines/oven/stop", `{}`)
    }

    listed = operator.get("/risks")
    expect risk_at(listed, 0) == "X late clean-coat" and risk_at(listed, 1) == "O late clean-bake"
    for at, id in ["X", "O"] {
      expect listed.text_at("risks.{at}.deadline")
        == operator.get("/carriers/{id}").text_at("deadline")
    }

    expect listed.is_time_near("risks.0.deadline", 1_200s)
  })
}

const patient = TestRoute {
  id: "patient",
  steps: [clean, step("coat", "coaters", 60), step("bake", "ovens", 60)],
  limits: [limit("clean", "coat", 86_400), limit("coat", "bake", 600)],
}

test "glass with time to spare is listed under its running limit too, if it's held for good" {
  with_server(() => {
    operator = open_factory([patient])
    load_past_first_step(operator, patient, "P")
    _ = operator.post("/machines/oven/stop", `{}`)
    listed = operator.get("/risks")
    expect risk_at(listed, 0) == "P late clean-coat"
      and listed.is_time_near("risks.0.deadline", 24h)
  })
}

const overlapping = TestRoute {
  id: "overlapping",
  steps: [clean, step("coat", "coaters", 600), step("bake", "ovens", 60)],
  limits: [limit("clean", "bake", 1_800), limit("coat", "bake", 900)],
}

test "glass in the margin of an outer limit may start an inner one, and its entry stays the same" {
  with_server(() => {
    operator = open_factory([overlapping])
    keep_in_hand(overlapping, "clean", "bake", 600)
    load_past_first_step(operator, overlapping, "A")
    _ = stop_for(operator, "oven", 1_400s)
    listed = operator.get("/risks")
    expect listed.int_at("count") == 1 and risk_at(listed, 0) == "A in_margin clean-bake"
    expect is_about(listed.int_at("risks.0.projected_seconds"), 1_400)

    expect outcome(start_on(operator, "A", "coat", "coater")) == "200"
    expect operator.get("/risks").body == listed.body
  })
}

const short_outer = TestRoute {
  id: "short_outer",
  steps: [clean, step("coat", "coaters", 60), step("bake", "ovens", 60)],
  limits: [limit("clean", "coat", 7_200), limit("clean", "bake", 1_500)],
}

test "glass that gets no machine is listed under the first step that it would miss" {
  with_server(() => {
    operator = open_factory([short_outer])
    load_past_first_step(operator, short_outer, "A")
    _ = stop_for(operator, "coater", 8h)
    listed = operator.get("/risks")
    expect listed.int_at("count") == 1 and risk_at(listed, 0) == "A late clean-coat"
    expect is_about(listed.int_at("risks.0.projected_seconds"), 28_800)
    expect listed.is_time_near("risks.0.deadline", 7_200s)

    // The outer limit runs out sooner, which only the carrier shows.
    expect operator.get("/carriers/A").is_time_near("deadline", 1_500s)
  })
}
