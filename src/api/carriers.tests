import server/scenarios
import /src/scenes { load_carrier, open_factory, outcome, sheet_totals, with_server }

with scenarios

test "loading a carrier starts its sheets" {
  with_server(() => {
    operator = open_factory()
    loaded = load_carrier(operator, "A", ["a1", "a2"])
    expect loaded.status() == 201 and loaded.text_at("step") == "clean"
    expect operator.get("/carriers/A").text_at("sheets.1.id") == "a2"
    expect operator.get("/sheets/a2").text_at("carrier") == "A"
    expect sheet_totals(operator) == "2 = 2 + 0 + 0"
  })
}

test "a load that's refused starts none of its sheets" {
  with_server(() => {
    operator = open_factory()
    _ = load_carrier(operator, "A", ["a1"])
    expect outcome(load_carrier(operator, "A", ["b1"])) == "409 id_taken"
    expect outcome(load_carrier(operator, "B", ["b1", "a1"])) == "409 sheet_taken"
    expect load_carrier(operator, "B", ["b1", "b1"]).status() == 400
    expect load_carrier(operator, "B", []).status() == 400
    expect load_carrier(operator, "B", List.filled_by(101, i => "b{i}")).status() == 400
    off_route = `{"id":"B","route":"other","sheets":["b1"]}`
    expect outcome(operator.post("/carriers", off_route)) == "409 no_route"
    expect operator.get("/sheets/b1").status() == 404
    expect sheet_totals(operator) == "1 = 1 + 0 + 0"
  })
}

test "carriers are listed in pages" {
  with_server(() => {
    operator = open_factory()
    for id in ["A", "B", "C"] { _ = load_carrier(operator, id, [id]) }
    first = operator.get("/carriers?limit=2")
    expect first.int_at("carriers.size") == 2
    expect operator.get("/carriers?from={first.text_at("next")}").text_at("carriers.0.id") == "C"
  })
}
