// Scenes in which margins hold glass back.
import tasks
import server/scenarios { Reply, TestClient, kill, start }
import /src/testing/routes { TestRoute, coated, cut, fast, limit, step }
import /src/testing/scenes {
  add_machine, finish_at, held_for, keep_in_hand, load_carrier, load_past_first_step, open_factory,
  outcome, risks, run_step, sheet_totals, start_on, statuses, with_server,
}

with scenarios

const dry = TestRoute {
  id: "dry",
  steps: [
    step("wash", "washers", 60),
    step("dry", "ovens", per_sheet: 100),
    step("coat", "coaters", 300),
  ],
  limits: [limit("wash", "coat", 1_000)],
}

const slow = TestRoute {
  id: "slow",
  steps: [cut, step("anneal", "ovens", 1_500)],
  limits: [limit("cut", "anneal", 604_800)],
}

// The target that a held start names, as in "A clean-coat 1800 less 900".
fn held_for_margin(reply: Reply) -> Text {
  "{held_for(reply)} less {reply.int_at("hold.margin_seconds")}"
}

test "a margin holds a carrier whose wait would be over its target, and moves no deadline" {
  with_server(() => {
    operator = open_factory([coated])
    load_carrier(operator, coated, "B", ["b"])
    load_past_first_step(operator, coated, "A", ["a"])
    expect statuses(operator, "washer") == "B ready"
    (carrier, queue) = (operator.get("/carriers/A"), operator.get("/machines/coater/queue"))

    keep_in_hand(coated, "clean", "coat", 900)
    for _ in 0..2 {
      expect operator.get("/carriers/A").body == carrier.body
      expect operator.get("/machines/coater/queue").body == queue.body
      expect statuses(operator, "washer") == "B held"
      held = start_on(operator, "B", "clean", "washer")
      expect held_for_margin(held) == "B clean-coat 1800 less 900"
      expect held.int_at("hold.projected_seconds") == 940
      expect operator.get("/machines/washer/queue").json_at("order.0.hold") == held.json_at("hold")
      expect risks(operator) == "0: "
      kill()
      start([])
    }

    keep_in_hand(coated, "clean", "coat", 861)
    expect outcome(start_on(operator, "B", "clean", "washer")) == "409 held"
    keep_in_hand(coated, "clean", "coat", 860)
    expect outcome(start_on(operator, "B", "clean", "washer")) == "200"
  })
}

test "a start that the limits hold gets the same reply with a margin" {
  with_server(() => {
    operator = open_factory([coated])
    keep_in_hand(coated, "clean", "coat", 900)
    load_carrier(operator, coated, "B", ["b"])
    load_past_first_step(operator, coated, "A", ["a"])
    _ = operator.post("/machines/coater/stop", `{}`)
    expect start_on(operator, "B", "clean", "washer").json_at("hold")
      == `{"carrier":"B","from":"clean","to":"coat","max_seconds":1800}`
  })
}

test "a carrier gives way for another's margin, unless it's past its own target" {
  with_server(() => {
    operator = open_factory([fast, slow])
    load_past_first_step(operator, fast, "F", ["f"])
    washed = Clock.now()
    load_past_first_step(operator, slow, "S", ["s"])
    expect statuses(operator, "oven") == "F ready, S ready"

    keep_in_hand(fast, "wash", "bake", 600)
    expect statuses(operator, "oven") == "F ready, S held"
    held = start_on(operator, "S", "anneal", "oven")
    expect held_for_margin(held) == "F wash-bake 1800 less 600"
    waited = (Clock.now() - washed).seconds()
    expect waited <= held.int_at("hold.projected_seconds") - 1_500 <= waited + 1

    keep_in_hand(slow, "cut", "anneal", 604_800)
    expect operator.get("/sheets/s").text_at("verdict") == "in_time"
    expect statuses(operator, "oven") == "F ready, S ready"
    expect outcome(start_on(operator, "S", "anneal", "oven")) == "200"
    expect risks(operator) == "1: F in_margin"
    expect finish_at(operator, "S", "anneal").status() == 204
    expect outcome(start_on(operator, "F", "bake", "oven")) == "200"
  })
}

test "a carrier's own machine time is its target, if the margin leaves less" {
  with_server(() => {
    operator = open_factory([dry])
    keep_in_hand(dry, "wash", "coat", 800)
    load_carrier(operator, dry, "D", ["d1", "d2", "d3", "d4", "d5"])
    expect outcome(start_on(operator, "D", "wash", "washer")) == "200"
    expect risks(operator) == "0: "
    expect finish_at(operator, "D", "wash").status() == 200
    run_step(operator, "D", "dry", "oven")
    run_step(operator, "D", "coat", "coater")
    expect sheet_totals(operator) == "5 = 0 + 5 + 0"
  })
}

test "when two operators go for the last place within a target, one is held" {
  with_server(() => {
    operator = open_factory([coated])
    keep_in_hand(coated, "clean", "coat", 900)
    for i in 0..2 {
      add_machine("w{i}", "washers")
      load_carrier(operator, coated, "c{i}", ["s{i}"])
    }

    outcomes = simulate(only: [], () => {
      tasks.map_index(2, i => outcome(start_on(operator, "c{i}", "clean", "w{i}")))
    })

    expect outcomes.sorted() == ["200", "409 held"]
  })
}
