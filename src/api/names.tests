// Scenes in which a name is sent composed by some computers, and decomposed by others.
import json
import server/scenarios { Reply }
import /src/scenes {
  add_machine, add_route, cancel_at, finish_at, hire, load_on, logged_in, outcome, set_margin,
  start_on, statuses, with_server,
}

with scenarios

// Both of these are 세정.
const composed = "\u{c138}\u{c815}"
const decomposed = "\u{1109}\u{1166}\u{110c}\u{1165}\u{11bc}"

// Asks for a route with no limits, whose steps are all in one group.
fn post_route(id: Str, step_names: [Text], group: Str) -> Reply {
  steps = step_names.map(name => {
    json.object().put("name", name).put("group", group).put("seconds_per_carrier", 60).finish()
  })

  route = "\{\"id\":\"{id}\",\"max_reworks\":0,\"steps\":[{steps.join(",")}],\"limits\":[]}"
  logged_in("boss").post("/routes", route)
}

test "the composed and decomposed spellings of a step or a group are one name" {
  with_server(() => {
    add_machine("w1", composed)
    add_machine("w2", decomposed)
    add_machine("coater", "coater")
    add_route(
      "r",
      [(composed, composed, 60), ("coat", "coater", 60)],
      [(decomposed, "coat", 1_800)],
    )
    operator = hire("oh", "operator")
    load_on(operator, "r", "A", ["a1", "a2"])
    expect statuses(operator, "w1") == "A ready" and statuses(operator, "w2") == "A ready"

    expect outcome(start_on(operator, "A", decomposed, "w2")) == "200"
    expect outcome(cancel_at(operator, "A", decomposed)) == "200"
    expect outcome(start_on(operator, "A", decomposed, "w1")) == "200"
    expect outcome(finish_at(operator, "A", decomposed)) == "200"
    expect outcome(set_margin(logged_in("boss"), "r", decomposed, "coat", 60)) == "200"
    expect outcome(post_route("twice", [composed, decomposed], "coater")) == "400 bad_route"
  })
}
