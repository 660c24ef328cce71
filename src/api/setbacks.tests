// Scenes in which a carrier is kept from starting, and the others carry on without it.
import server/scenarios { TestClient, wait }
import /src/testing/routes { TestRoute, baked, clean, cut, limit, step }
import /src/testing/scenes {
  add_machine, cancel_at, held_for, is_about, load_carrier, load_past_first_step, move_to,
  open_factory, outcome, risk_at, risks, sheet_ids, start_on, statuses, stop_for, with_server,
}

with scenarios

const slow = TestRoute {
  id: "slow",
  steps: [step("clean", "washers", 600), step("coat", "coaters", 600)],
  limits: [limit("clean", "coat", 1_200)],
}

const thick = TestRoute {
  id: "thick",
  steps: [clean, step("coat", "coaters", 2_000)],
  limits: [limit("clean", "coat", 1_000)],
}

const plain = TestRoute {
  id: "plain",
  steps: [clean, step("coat", "coaters", 600)],
  limits: [limit("clean", "coat", 1_800)],
}

const thin = TestRoute {
  id: "thin",
  steps: [clean, step("coat", "coaters", 60), cut],
  limits: [limit("clean", "cut", 1_800)],
}

const trim = TestRoute { id: "trim", steps: [step("trim", "cutters", 3_600)] }

test "glass isn't held for a carrier that will have expired by its turn" {
  with_server(() => {
    operator = open_factory([thick, plain])
    load_past_first_step(operator, thick, "L")
    _ = stop_for(operator, "coater", 900s)
    load_carrier(operator, plain, "Y")
    held = start_on(operator, "Y", "clean", "washer")
    expect held_for(held) == "Y clean-coat 1800"
    expect is_about(held.int_at("hold.projected_seconds"), 2_840)

    _ = stop_for(operator, "coater", 1_200s)
    expect outcome(start_on(operator, "Y", "clean", "washer")) == "200"
    expect risks(operator) == "1: L late"
    expect is_about(operator.get("/risks").int_at("risks.0.projected_seconds"), 1_200)
  })
}

test "glass behind a carrier that will have expired keeps its claim on a later machine" {
  with_server(() => {
    operator = open_factory([thin, thick, trim])
    load_past_first_step(operator, thin, "Y")
    load_past_first_step(operator, thick, "L")
    _ = stop_for(operator, "coater", 1_200s)
    expect risks(operator) == "1: L late"
    load_carrier(operator, trim, "W")
    expect held_for(start_on(operator, "W", "trim", "cutter")) == "Y clean-cut 1800"
  })
}

test "a held carrier doesn't stop a line that never uses the stopped machine" {
  with_server(() => {
    operator = open_factory([baked, plain])
    load_past_first_step(operator, baked, "X")
    _ = stop_for(operator, "oven", 8h)
    held = start_on(operator, "X", "coat", "coater")
    expect held_for(held) == "X coat-bake 600"
    expect is_about(held.int_at("hold.projected_seconds"), 26_800)
    expect risks(operator) == "1: X late"
    expect is_about(operator.get("/risks").int_at("risks.0.projected_seconds"), 26_200)

    load_carrier(operator, plain, "Y")
    expect statuses(operator, "washer") == "Y ready"
    expect outcome(start_on(operator, "Y", "clean", "washer")) == "200"
  })
}

test "glass behind a held carrier keeps its claim on a later machine" {
  with_server(() => {
    operator = open_factory([thin, baked, trim])
    load_past_first_step(operator, thin, "Y")
    load_past_first_step(operator, baked, "X")
    _ = if each(true, false) {
      stop_for(operator, "oven", 8h)
    } else {
      operator.post("/machines/oven/stop", `{}`)
    }

    expect risks(operator) == "1: X late"
    load_carrier(operator, trim, "W")
    expect held_for(start_on(operator, "W", "trim", "cutter")) == "Y clean-cut 1800"
  })
}

test "a held carrier counts again from when its hold would lift" {
  with_server(() => {
    operator = open_factory([baked, slow, plain])
    load_past_first_step(operator, baked, "X")
    _ = stop_for(operator, "oven", 3_000s)
    expect held_for(start_on(operator, "X", "coat", "coater")) == "X coat-bake 600"
    expect risks(operator) == "0: "

    // X would have the coater from 400 s to 2,400 s. Y can have it from 60 s to 660 s.
    load_carrier(operator, slow, "Z")
    held = start_on(operator, "Z", "clean", "washer")
    expect held_for(held) == "Z clean-coat 1200"
    expect is_about(held.int_at("hold.projected_seconds"), 1_800)
    load_carrier(operator, plain, "Y")
    expect outcome(start_on(operator, "Y", "clean", "washer")) == "200"

    wait(398s)
    expect statuses(operator, "coater") == "X held"
    wait(2s)
    expect statuses(operator, "coater") == "X ready"
  })
}

test "new glass isn't let in to be held at its next step" {
  with_server(() => {
    operator = open_factory([baked])
    _ = stop_for(operator, "oven", each(3_000s, 8h))
    load_carrier(operator, baked, "X")
    expect held_for(start_on(operator, "X", "clean", "washer")) == "X coat-bake 600"
  })
}

const chained = TestRoute {
  id: "chained",
  steps: [clean, step("coat", "coaters", 60), step("bake", "ovens", 60), cut],
  limits: [limit("clean", "coat", 100), limit("coat", "bake", 1_950), limit("bake", "cut", 100)],
}

const soak = TestRoute { id: "soak", steps: [step("soak", "coaters", 3_600)] }

// X is in time for its cut only if it's baked just before the cutter is free, in 2,150 s. It can't
// wait for the coater long enough for that. W wants the coater for an hour.
fn clean_chained(operator: TestClient) {
  load_past_first_step(operator, chained, "X")
  load_carrier(operator, soak, "W")
}

test "a carrier that's held for a limit two steps on delays nobody" {
  with_server(() => {
    operator = open_factory([chained, soak])
    clean_chained(operator)
    _ = stop_for(operator, "cutter", 2_150s)
    expect held_for(start_on(operator, "X", "coat", "coater")) == "X bake-cut 100"
    expect outcome(start_on(operator, "W", "soak", "coater")) == "200"
  })
}

const fired = TestRoute {
  id: "fired",
  steps: [clean, step("fire", "ovens", 2_000)],
  limits: [limit("clean", "fire", 60)],
}

const saw = TestRoute { id: "saw", steps: [step("saw", "cutters", 2_150)] }

test "a carrier keeps its machine if a queue on its way is what saves it from a hold" {
  with_server(() => {
    operator = open_factory([fired, chained, soak, saw])
    load_past_first_step(operator, fired, "Q")
    clean_chained(operator)
    if each(true, false) {
      _ = stop_for(operator, "cutter", 2_150s)
    } else {
      load_carrier(operator, saw, "C")
      expect outcome(start_on(operator, "C", "saw", "cutter")) == "200"
    }

    expect risks(operator) == "0: "
    expect held_for(start_on(operator, "W", "soak", "coater")) == "X clean-coat 100"
    expect outcome(start_on(operator, "X", "coat", "coater")) == "200"
  })
}

test "a carrier that's held for a stoppage with no end goes on once the machine is back" {
  with_server(() => {
    operator = open_factory([baked])
    load_past_first_step(operator, baked, "X")
    _ = operator.post("/machines/oven/stop", `{}`)
    held = start_on(operator, "X", "coat", "coater")
    expect held_for(held) == "X coat-bake 600" and not held.contains("projected_seconds")
    listed = operator.get("/risks")
    expect risk_at(listed, 0) == "X late clean-coat" and not listed.contains("projected_seconds")

    _ = operator.post("/machines/oven/resume", "")
    expect risks(operator) == "0: "
    expect outcome(start_on(operator, "X", "coat", "coater")) == "200"
  })
}

test "a carrier is set back only until the first machine of a group is back" {
  with_server(() => {
    operator = open_factory([baked])
    add_machine("oven-2", "ovens")
    load_past_first_step(operator, baked, "X")
    _ = stop_for(operator, "oven", 8h)
    expect statuses(operator, "coater") == "X ready" and risks(operator) == "0: "

    _ = stop_for(operator, "oven-2", 3_000s)
    held = start_on(operator, "X", "coat", "coater")
    expect held_for(held) == "X coat-bake 600"
    expect is_about(held.int_at("hold.projected_seconds"), 1_000)
    expect risks(operator) == "0: "
  })
}

const fire = TestRoute { id: "fire", steps: [step("fire", "ovens", 28_800)] }

test "a running step sets a carrier back as a stoppage does, until it's cancelled" {
  with_server(() => {
    operator = open_factory([baked, fire])
    load_past_first_step(operator, baked, "X")
    load_carrier(operator, fire, "W")
    held = start_on(operator, "W", "fire", "oven")
    expect held_for(held) == "X coat-bake 600"
    expect is_about(held.int_at("hold.projected_seconds"), 26_800)

    _ = operator.post("/machines/coater/stop", `{}`)
    expect outcome(start_on(operator, "W", "fire", "oven")) == "200"
    _ = operator.post("/machines/coater/resume", "")
    expect outcome(start_on(operator, "X", "coat", "coater")) == "409 held"
    listed = operator.get("/risks")
    expect risk_at(listed, 0) == "X late clean-coat"
    expect is_about(listed.int_at("risks.0.projected_seconds"), 26_200)

    expect outcome(cancel_at(operator, "W", "fire")) == "200"
    expect risks(operator) == "0: "
    expect outcome(start_on(operator, "X", "coat", "coater")) == "200"
  })
}

const dried = TestRoute {
  id: "dried",
  steps: [cut, clean, step("dry", "ovens", per_sheet: 100), step("coat", "coaters", 60)],
  limits: [limit("cut", "clean", 3_600), limit("clean", "coat", 300)],
}

test "a carrier with too many sheets for a limit is held until it's split" {
  with_server(() => {
    operator = open_factory([dried])
    load_past_first_step(operator, dried, "A", sheet_ids("a", 3))
    load_past_first_step(operator, dried, "B", ["b"])
    expect outcome(move_to(operator, "B", "A", ["b"])) == "200"
    held = start_on(operator, "A", "clean", "washer")
    expect held_for(held) == "A clean-coat 300" and held.int_at("hold.projected_seconds") == 400
    listed = operator.get("/risks")
    expect risk_at(listed, 0) == "A late cut-clean" and not listed.contains("projected_seconds")

    expect outcome(move_to(operator, "A", "B", ["b"])) == "200"
    expect risks(operator) == "0: "
    expect outcome(start_on(operator, "A", "clean", "washer")) == "200"
  })
}
