import server/scenarios { TestClient, wait }
import /src/scenes { load_carrier, load_cleaned, move_to, open_factory, start_on, with_server }

with scenarios

// One field of each entry in a machine's order.
fn column(operator: TestClient, path: Str, field: Str) -> List<Text> {
  reply = operator.get(path)
  List.filled_by(reply.int_at("order.size"), i => reply.text_at("order.{i}.{field}"))
}

test "a machine's order has the carriers that wait for it, with the most urgent first" {
  with_server(() => {
    (operator, queue) = (open_factory(), "/machines/coater/queue")
    _ = load_carrier(operator, "dirty", ["d1"])
    for id in ["C", "B", "A"] {
      load_cleaned(operator, id, ["{id}1", "{id}2"])
      wait(5m)
    }

    expect column(operator, queue, "carrier") == ["C", "B", "A"]
    expect column(operator, "{queue}?skip=1&limit=1", "carrier") == ["B"]
    expect column(operator, "{queue}?skip=9", "carrier").is_empty()
    expect operator.get(queue).is_time_near("order.0.start_by", 15m)

    // An old sheet makes its new carrier urgent, and later stops it.
    _ = move_to(operator, "C", "A", ["C1"])
    _ = start_on(operator, "C", "coat", "coater")
    expect column(operator, queue, "carrier") == ["A", "B"]
    wait(16m)
    expect column(operator, queue, "carrier") == ["B"]
    expect operator.get(queue).json_at("expired") == `["A"]`
    expect operator.get("/machines/mop/queue").status() == 404
  })
}
