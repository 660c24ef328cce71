import tasks
import server/scenarios { Reply, kill, start }
import /src/testing/routes { panel }
import /src/testing/scenes { hire, logged_in, open_factory, outcome, set_margin, with_server }

with scenarios

// Most of these tests send this with some of its text replaced.
const panel_json = json.encode(panel)

test "only an engineer defines a route, and it reads back as it was sent, with no margins" {
  with_server(() => {
    (operator, engineer) = (open_factory(), hire("eun", "engineer"))
    shown = panel_json
      .replace(`"clean"}}`, `"clean"},"margin_seconds":0}`)
      .replace(`"scrap"}`, `"scrap","margin_seconds":0}`)
    expect operator.get("/routes/panel").body == shown
    expect outcome(engineer.post("/routes", panel_json)) == "409 id_taken"

    revised = panel_json.replace("panel", "panel-2")
    expect operator.post("/routes", revised).status() == 403
    expect operator.get("/routes/panel-2").status() == 404
    added = engineer.post("/routes", revised)
    expect added.status() == 201 and added.body == shown.replace("panel", "panel-2")
  })
}

test "a step's time that's left out is 0" {
  with_server(() => {
    operator = open_factory([])
    shorter =
      panel_json.replace(`"seconds_per_carrier":0,`, "").replace(`,"seconds_per_sheet":0`, "")
    expect not shorter.contains(":0") and logged_in("boss").post("/routes", shorter).status() == 201
    expect panel_json.contains(operator.get("/routes/panel").json_at("steps"))
  })
}

test "a route that no glass could follow is refused, with the field that's at fault" {
  with_server(() => {
    _ = open_factory()
    engineer = hire("eun", "engineer")
    for (right, wrong, field) in [
      (`"name":"coat"`, `"name":"clean"`, "steps[1].name"),
      (`"coaters"`, `"coters"`, "steps[1].group"),
      (`"seconds_per_sheet":300`, `"seconds_per_sheet":0`, "steps[1]"),
      (`"seconds_per_sheet":300`, `"seconds_per_sheet":-1`, "steps[1].seconds_per_sheet"),
      (`"to":"coat"`, `"to":"etch"`, "limits[0].to"),
      (`"to":"coat"`, `"to":"clean"`, "limits[0].to"),
      (`"rework_at":"clean"`, `"rework_at":"coat"`, "limits[0].on_expiry"),
      (`,"on_expiry":"scrap"`, "", "limits[1].on_expiry"),
      ("7200", "299", "limits[1]"),
      ("7200", `7200,"margin_seconds":60`, "limits[1].margin_seconds"),
    ] {
      reply = engineer.post("/routes", panel_json.replace("panel", "bad").replace(right, wrong))
      expect reply.status() == 400 and reply.text_at("field") == field
    }

    just_enough = panel_json.replace("panel", "tight").replace("7200", "300")
    expect engineer.post("/routes", just_enough).status() == 201
  })
}

fn margins_in(route: Reply) -> List<Int> {
  expect route.status() == 200
  List.filled_by(route.int_at("limits.size"), at => route.int_at("limits.{at}.margin_seconds"))
}

test "only an engineer sets a margin, on a limit that the route has, and from 0 to that limit" {
  with_server(() => {
    (operator, engineer) = (open_factory(), hire("eun", "engineer"))
    expect set_margin(operator, "panel", "clean", "coat", 300).status() == 403
    expect set_margin(engineer, "nope", "clean", "coat", 300).status() == 404
    for (from, to) in [("coat", "clean"), ("coat", "굽기"), ("clean", "etch")] {
      for seconds in [0, 300] {
        expect outcome(set_margin(engineer, "panel", from, to, seconds)) == "400 no_limit"
      }
    }

    for seconds in [-1, 1_801, Int.max_value()] {
      expect set_margin(engineer, "panel", "clean", "coat", seconds).status() == 400
    }

    expect margins_in(operator.get("/routes/panel")) == [0, 0]
    expect margins_in(set_margin(engineer, "panel", "clean", "coat", 1_800)) == [1_800, 0]
    expect margins_in(set_margin(engineer, "panel", "clean", "coat", 0)) == [0, 0]
  })
}

test "a margin is for each limit between its steps, on just its route, and survives a restart" {
  with_server(() => {
    (operator, engineer) = (open_factory(), hire("eun", "engineer"))
    twice = panel_json.replace("panel", "twice").replace(`"to":"굽기"`, `"to":"coat"`)
    expect engineer.post("/routes", twice).status() == 201
    expect outcome(set_margin(engineer, "twice", "clean", "coat", 1_801)) == "400 bad_margin"
    set = set_margin(engineer, "twice", "clean", "coat", 300)
    expect margins_in(set) == [300, 300]

    kill()
    start([])
    expect operator.get("/routes/twice").body == set.body
    expect margins_in(operator.get("/routes/panel")) == [0, 0]
  })
}

test "when engineers set two of a route's margins at once, both are kept" {
  with_server(() => {
    (operator, engineer) = (open_factory(), hire("eun", "engineer"))
    wanted = [("coat", 300), ("굽기", 600)]
    statuses = simulate(only: [], () => {
      tasks.map_index(
        2,
        i => set_margin(engineer, "panel", "clean", wanted[i].0, wanted[i].1).status(),
      )
    })

    expect statuses == [200, 200] and margins_in(operator.get("/routes/panel")) == [300, 600]
  })
}

test "a margin is set on each limit of an old route whose steps now have those names" {
  var stored = State {}
  steps = List.filled(3, Step { name: "세정", group: "g", per_carrier: 1m, per_sheet: 0s })
  limits = List.filled_by(2, at => Limit { from: at, to: at + 1, max_wait: 1m, rework_at: none })
  stored.routes.put("r", Route { steps, limits, max_reworks: 0 })
  MarginForm { from: Spelling("세정"), to: Spelling("세정"), margin_seconds: 9 }.apply(
    edit stored,
    "r",
  )
  expect limits.all(limit => stored.margins_of("r").on(limit) == 9s)
}
