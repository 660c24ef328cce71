import server/scenarios
import /src/scenes { hire, open_factory, outcome, panel_route, with_server }

with scenarios

test "only an engineer defines a route, and it reads back as it was sent" {
  with_server(() => {
    (operator, engineer) = (open_factory(), hire("eun", "engineer"))
    expect operator.get("/routes/panel").body == panel_route.replace("\n", "")
    expect outcome(engineer.post("/routes", panel_route)) == "409 id_taken"

    revised = panel_route.replace("panel", "panel-2")
    expect operator.post("/routes", revised).status() == 403
    expect operator.get("/routes/panel-2").status() == 404
    expect engineer.post("/routes", revised).status() == 201
  })
}

test "a route that no glass could follow is refused, with the field that's at fault" {
  with_server(() => {
    _ = open_factory()
    engineer = hire("eun", "engineer")
    for (right, wrong, field) in [
      (`"name":"coat"`, `"name":"clean"`, "steps[1].name"),
      (`"coaters"`, `"coters"`, "steps[1].group"),
      (`"seconds_per_sheet":300`, `"seconds_per_sheet":0`, "steps[1]"),
      (`"seconds_per_sheet":300`, `"seconds_per_sheet":-1`, "steps[1].seconds_per_sheet"),
      (`"to":"coat"`, `"to":"etch"`, "limits[0].to"),
      (`"to":"coat"`, `"to":"clean"`, "limits[0].to"),
      (`"rework_at":"clean"`, `"rework_at":"coat"`, "limits[0].on_expiry"),
      (`,"on_expiry":"scrap"`, "", "limits[1].on_expiry"),
      ("7200", "299", "limits[1]"),
    ] {
      reply = engineer.post("/routes", panel_route.replace("panel", "bad").replace(right, wrong))
      expect reply.status() == 400 and reply.text_at("field") == field
    }

    just_enough = panel_route.replace("panel", "tight").replace("7200", "300")
    expect engineer.post("/routes", just_enough).status() == 201
  })
}
