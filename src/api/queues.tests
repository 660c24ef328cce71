// Scenes about the order in which a machine should take its carriers.
import server/scenarios { wait }
import /src/testing/routes { panel }
import /src/testing/scenes {
  column, load_carrier, load_past_first_step, move_to, open_factory, start_on, with_server,
}

with scenarios

test "a machine's order has the carriers that wait for it, with the most urgent first" {
  with_server(() => {
    (operator, queue) = (open_factory(), "/machines/coater/queue")
    load_carrier(operator, panel, "dirty", ["d1"])
    for id in ["C", "B", "A"] {
      load_past_first_step(operator, panel, id)
      wait(5m)
    }

    expect column(operator, queue, "carrier") == ["C", "B", "A"]
    expect column(operator, "{queue}?skip=1&limit=1", "carrier") == ["B"]
    expect column(operator, "{queue}?skip=9", "carrier").is_empty()
    expect operator.get(queue).is_time_near("order.0.start_by", 15m)

    // An old sheet makes its new carrier urgent, and later stops it.
    _ = move_to(operator, "C", "A", ["C1"])
    _ = start_on(operator, "C", "coat", "coater")
    expect column(operator, queue, "carrier") == ["A", "B"]
    wait(16m)
    expect column(operator, queue, "carrier") == ["B"]
    expect operator.get(queue).json_at("expired") == `["A"]`
    expect operator.get("/machines/mop/queue").status() == 404
  })
}
