// Scenes in which a carrier that can afford to wait is held for other glass.
import tasks
import server/scenarios { TestClient, kill, start, wait }
import /src/testing/routes { TestRoute, cut, fast, limit, panel, step }
import /src/testing/scenes {
  add_machine, add_route, column, finish_at, held_for, load_carrier, load_past_first_step, move_to,
  open_factory, outcome, run_step, scrap_as, sheet_ids, sheet_totals, start_on, statuses, stop_for,
  with_server,
}

with scenarios

// Loads the carrier T, which has no limits, and needs a machine in the group for so long.
fn load_trial(operator: TestClient, group: Str, length: Duration) {
  trial = TestRoute { id: "trial", steps: [step("trial", group, length.seconds())] }
  add_route(trial)
  load_carrier(operator, trial, "T", ["t1"])
}

test "a carrier that can wait is held if it would make cleaned glass expire" {
  with_server(() => {
    operator = open_factory()
    load_trial(operator, "coaters", 1h)
    load_carrier(operator, panel, "A", ["a1"])
    _ = start_on(operator, "A", "clean", "washer")
    expect start_on(operator, "T", "trial", "coater").text_at("hold.carrier") == "A"

    _ = finish_at(operator, "A", "clean")
    run_step(operator, "A", "coat", "coater")
    expect outcome(start_on(operator, "T", "trial", "coater")) == "200"
  })
}

test "a sheet that's late anyway doesn't cost the rest of its carrier their protection" {
  with_server(() => {
    operator = open_factory()
    load_trial(operator, "ovens", 3h)
    load_past_first_step(operator, panel, "A", ["old"])
    wait(25m)
    load_past_first_step(operator, panel, "B", sheet_ids("b", 19))
    _ = move_to(operator, "B", "A", sheet_ids("b", 19))

    // Coating takes 100 minutes. The old sheet has 95 left to reach the oven, and the rest
    // have 120.
    expect outcome(start_on(operator, "A", "coat", "coater")) == "200"
    held = start_on(operator, "T", "trial", "oven")
    expect outcome(held) == "409 held" and held.text_at("hold.carrier") == "A"
    expect held.int_at("hold.projected_seconds") / 60 == 180

    // Once only the old sheet is left, there's nothing that a hold could save.
    _ = scrap_as(operator, "A", "damaged", sheet_ids("b", 19))
    expect outcome(start_on(operator, "T", "trial", "oven")) == "200"
  })
}

test "a stoppage further on doesn't cost cleaned glass its place in the coater" {
  with_server(() => {
    operator = open_factory()
    load_trial(operator, "coaters", 1h)
    load_carrier(operator, panel, "A", ["a1"])
    _ = start_on(operator, "A", "clean", "washer")
    _ = operator.post("/machines/oven/stop", `{}`)
    held = start_on(operator, "T", "trial", "coater")
    expect outcome(held) == "409 held" and held.text_at("hold.to") == "coat"
  })
}

const looping = TestRoute {
  id: "looping",
  steps: [
    cut,
    step("wash", "washers", 600),
    step("coat", "coaters", 300),
    step("rinse", "washers", 60),
  ],
  limits: [limit("cut", "rinse", 86_400), limit("wash", "coat", 300), limit("coat", "rinse", 120)],
}

const slow = TestRoute {
  id: "slow",
  steps: [cut, step("anneal", "ovens", 3_600)],
  limits: [limit("cut", "anneal", 604_800)],
}

const tight = TestRoute {
  id: "tight",
  steps: [cut, step("anneal", "ovens", 3_600)],
  limits: [limit("cut", "anneal", 300)],
}

test "a carrier with a week to spare leaves the oven to glass with 30 minutes" {
  with_server(() => {
    operator = open_factory([fast, slow])
    load_past_first_step(operator, fast, "F", ["f"])
    washed = Clock.now()
    load_past_first_step(operator, slow, "S", ["s"])
    for _ in 0..2 {
      wait(1m)
      expect statuses(operator, "oven") == "F ready, S held"
      held = start_on(operator, "S", "anneal", "oven")
      expect held_for(held) == "F wash-bake 1800"
      waited = (Clock.now() - washed).seconds()
      expect waited <= held.int_at("hold.projected_seconds") - 3_600 <= waited + 1
      kill()
      start([])
    }

    run_step(operator, "F", "bake", "oven")
    expect outcome(start_on(operator, "S", "anneal", "oven")) == "200"
  })
}

test "a carrier that can't afford to wait isn't held, even if other glass will then be late" {
  with_server(() => {
    operator = open_factory([fast, tight])
    add_machine("oven-2", "ovens")
    load_past_first_step(operator, fast, "F", ["f"])
    load_past_first_step(operator, tight, "T", ["t"])
    _ = operator.post("/machines/oven-2/stop", `{}`)
    expect statuses(operator, "oven") == "T ready, F ready"
    (id, step) = each(("T", "anneal"), ("F", "bake"))
    expect outcome(start_on(operator, id, step, "oven")) == "200"
  })
}

// Cuts a carrier on `looping`, and splits it so that each of these carriers has one sheet.
fn cut_and_split(operator: TestClient, ids: [Text]) {
  load_past_first_step(operator, looping, ids[0], ids.map(id => id.lower_ascii()))
  for id in ids[1..] {
    expect move_to(operator, ids[0], id, [id.lower_ascii()]).status() == 200
  }
}

test "the halves of a split carrier take turns on a route that returns to its washer" {
  with_server(() => {
    operator = open_factory([looping])
    cut_and_split(operator, ["A", "B"])
    expect statuses(operator, "washer") == "A ready, B ready"
    run_step(operator, "A", "wash", "washer")

    held = start_on(operator, "B", "wash", "washer")
    expect held_for(held) == "A coat-rinse 120" and held.int_at("hold.projected_seconds") == 300
    run_step(operator, "A", "coat", "coater")
    expect statuses(operator, "washer") == "A ready, B held"
    expect held_for(start_on(operator, "B", "wash", "washer")) == "A coat-rinse 120"
    run_step(operator, "A", "rinse", "washer")

    for (step, machine) in [("wash", "washer"), ("coat", "coater"), ("rinse", "washer")] {
      run_step(operator, "B", step, machine)
    }

    expect sheet_totals(operator) == "2 = 0 + 2 + 0"
  })
}

// Starts the first carrier that's ready in a machine's order, and returns it with its step.
fn start_first_ready(operator: TestClient, machine: Str) -> (Text, Text)? {
  path = "/machines/{machine}/queue"
  at = try column(operator, path, "status").find("ready")
  (id, step) = (column(operator, path, "carrier")[at], column(operator, path, "step")[at])
  expect outcome(start_on(operator, id, step, machine)) == "200"
  (id, step)
}

test "five carriers from one split all get through, one at a time" {
  with_server(() => {
    operator = open_factory([looping])
    cut_and_split(operator, ["A", "B", "C", "D", "E"])
    var done = List<Text>()
    while sheet_totals(operator) != "5 = 0 + 5 + 0" {
      running = ["washer", "coater"].filter_map(machine => start_first_ready(operator, machine))
      expect not running.is_empty()
      for (id, step) in running {
        expect finish_at(operator, id, step).status() < 300
        done.push("{id} {step}")
      }
    }

    expect done
      == ["A", "B", "C", "D", "E"].flat_map(id => ["{id} wash", "{id} coat", "{id} rinse"])
  })
}

test "a carrier with time to spare is still held from starting a limit that it would break" {
  with_server(() => {
    operator = open_factory([looping])
    cut_and_split(operator, ["A", "B"])
    _ = operator.post("/machines/coater/stop", `{}`)
    expect start_on(operator, "A", "wash", "washer").json_at("hold")
      == `{"carrier":"A","from":"wash","to":"coat","max_seconds":300}`
    _ = operator.post("/machines/coater/resume", "")
    expect outcome(start_on(operator, "A", "wash", "washer")) == "200"
  })
}

test "a carrier with a week to spare leaves the oven to glass that's still on its way" {
  with_server(() => {
    operator = open_factory([slow, fast])
    load_past_first_step(operator, slow, "S", ["s"])
    load_carrier(operator, fast, "F", ["f"])
    expect outcome(start_on(operator, "F", "wash", "washer")) == "200"
    expect held_for(start_on(operator, "S", "anneal", "oven")) == "F wash-bake 1800"
  })
}

const long_coat = TestRoute {
  id: "long_coat",
  steps: [cut, step("wash", "washers", 60), step("coat", "coaters", 900)],
  limits: [limit("cut", "coat", 86_400), limit("wash", "coat", 300)],
}

test "when operators start both halves of a split carrier at once, one is held" {
  with_server(() => {
    operator = open_factory([long_coat])
    add_machine("washer-2", "washers")
    load_past_first_step(operator, long_coat, "A", ["a", "b"])
    _ = move_to(operator, "A", "B", ["b"])
    starts = [("A", "washer"), ("B", "washer-2")]
    outcomes = simulate(only: [], () => {
      tasks.map_index(2, i => outcome(start_on(operator, starts[i].0, "wash", starts[i].1)))
    })

    expect outcomes.sorted() == ["200", "409 held"]
  })
}

type OvenTrouble = long_queue | long_step | long_stoppage | stopped_for_good

const kiln = TestRoute {
  id: "kiln",
  steps: [cut, step("fire", "ovens", 100_000), step("cool", "ovens", 60)],
  limits: [limit("cut", "fire", 600), limit("fire", "cool", 600)],
}

test "split carriers take turns at the washer, whatever is going on at the oven" {
  with_server(() => {
    operator = open_factory([kiln, looping])
    load_past_first_step(operator, kiln, "K", ["k1", "k2"])
    match each(OvenTrouble.all) {
      :long_queue => expect move_to(operator, "K", "L", ["k2"]).status() == 200
      :long_step => expect start_on(operator, "K", "fire", "oven").status() == 200
      :long_stoppage => expect stop_for(operator, "oven", 1_000h).status() == 200
      :stopped_for_good => expect operator.post("/machines/oven/stop", `{}`).status() == 200
    }

    cut_and_split(operator, ["A", "B"])
    run_step(operator, "A", "wash", "washer")
    expect held_for(start_on(operator, "B", "wash", "washer")) == "A coat-rinse 120"
  })
}

const soak = TestRoute {
  id: "soak",
  steps: [cut, step("soak", "washers", 100_000)],
  limits: [limit("cut", "soak", 604_800)],
}

test "split carriers take turns beside a spare washer that's down, and work that's less urgent" {
  with_server(() => {
    operator = open_factory([soak, looping])
    add_machine("washer-2", "washers")
    _ = stop_for(operator, "washer-2", 1_000h)
    load_past_first_step(operator, soak, "K", ["k"])
    cut_and_split(operator, ["A", "B"])
    expect statuses(operator, "washer") == "A ready, B ready, K held"
  })
}

test "as many carriers can take turns as there's time for" {
  with_server(() => {
    // The last of 90 would start after 85,440 seconds, and its latest start is after 85,500.
    operator = open_factory([looping])
    cut_and_split(operator, sheet_ids("C", 90))
    run_step(operator, "C0", "wash", "washer")
    expect held_for(start_on(operator, "C1", "wash", "washer")) == "C0 coat-rinse 120"
  })
}

test "a carrier gives way until it has no more time to" {
  with_server(() => {
    operator = open_factory([slow, fast])
    load_past_first_step(operator, slow, "S", ["s"])
    wait(168h - 20m)
    load_past_first_step(operator, fast, "F", ["f"])
    wait(9m)
    expect statuses(operator, "oven") == "S held, F ready"

    // Nobody has started F. After its 10 minutes in the oven, S would now be too late.
    wait(2m)
    expect statuses(operator, "oven") == "S ready, F ready"
  })
}
