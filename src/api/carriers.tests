import tasks
import time
import server/scenarios { kill, start, wait }
import /src/testing/routes { panel }
import /src/testing/scenes {
  finish_at, load_carrier, load_past_first_step, move_to, open_factory, outcome, post_load,
  rework_at, run_step, scrap_as, sheet_totals, start_on, with_server,
}

with scenarios

test "loading a carrier starts its sheets" {
  with_server(() => {
    operator = open_factory()
    loaded = post_load(operator, panel, "A", ["a1", "a2"])
    expect loaded.status() == 201 and loaded.text_at("step") == "clean"
    expect operator.get("/carriers/A").text_at("sheets.1.id") == "a2"
    expect operator.get("/sheets/a2").text_at("carrier") == "A"
    expect sheet_totals(operator) == "2 = 2 + 0 + 0"
  })
}

test "a load that's refused starts none of its sheets" {
  with_server(() => {
    operator = open_factory()
    load_carrier(operator, panel, "A", ["a1"])
    expect outcome(post_load(operator, panel, "A", ["b1"])) == "409 id_taken"
    expect outcome(post_load(operator, panel, "B", ["b1", "a1"])) == "409 sheet_taken"
    expect post_load(operator, panel, "B", ["b1", "b1"]).status() == 400
    expect post_load(operator, panel, "B", []).status() == 400
    expect post_load(operator, panel, "B", List.filled_by(101, i => "b{i}")).status() == 400
    off_route = `{"id":"B","route":"other","sheets":["b1"]}`
    expect outcome(operator.post("/carriers", off_route)) == "409 no_route"
    expect operator.get("/sheets/b1").status() == 404
    expect sheet_totals(operator) == "1 = 1 + 0 + 0"
  })
}

test "carriers are listed in pages" {
  with_server(() => {
    operator = open_factory()
    for id in ["A", "B", "C"] { load_carrier(operator, panel, id, [id]) }
    first = operator.get("/carriers?limit=2")
    expect first.int_at("carriers.size") == 2
    expect operator.get("/carriers?from={first.text_at("next")}").text_at("carriers.0.id") == "C"
  })
}

test "a carrier follows its route, and each limit runs from one step's end to another's start" {
  with_server(() => {
    operator = open_factory()
    load_past_first_step(operator, panel, "A", ["a1", "a2"])
    expect operator.get("/sheets/a1").int_at("clocks.size") == 2
    expect operator.get("/carriers/A").is_time_near("deadline", 30m)

    wait(29m)
    expect start_on(operator, "A", "coat", "coater").text_at("machine") == "coater"
    wait(10m)
    expect finish_at(operator, "A", "coat").is_time_near("deadline", 81m)
    expect operator.get("/sheets/a1").text_at("clocks.0.to") == "굽기"

    run_step(operator, "A", "굽기", "oven")
    expect operator.get("/sheets/a1").text_at("status") == "finished"
    expect sheet_totals(operator) == "2 = 0 + 2 + 0"
    expect outcome(post_load(operator, panel, "A", ["a1"])) == "409 sheet_taken"
    expect outcome(post_load(operator, panel, "A", ["a3"])) == "201"
  })
}

test "expired glass can't start, even if its time ran out while the server was down" {
  with_server(() => {
    operator = open_factory()
    load_past_first_step(operator, panel, "A", ["a1"])
    load_carrier(operator, panel, "B", ["b1"])
    kill()
    wait(31m)
    start([])
    expect outcome(start_on(operator, "A", "coat", "coater")) == "409 expired"
    expect operator.get("/sheets/a1").text_at("rework_at") == "clean"
    expired = operator.get("/carriers?only_expired=true")
    expect expired.int_at("carriers.size") == 1 and expired.text_at("carriers.0.id") == "A"
  })
}

test "a report that doesn't fit the carrier or the machine is refused" {
  with_server(() => {
    operator = open_factory()
    for id in ["A", "B"] { load_carrier(operator, panel, id, [id]) }
    expect start_on(operator, "C", "clean", "washer").status() == 404
    expect outcome(start_on(operator, "A", "coat", "coater")) == "409 wrong_step"
    expect outcome(start_on(operator, "A", "clean", "coater")) == "409 wrong_machine"
    expect outcome(start_on(operator, "A", "clean", "mop")) == "409 no_machine"
    expect outcome(finish_at(operator, "A", "clean")) == "409 not_started"
    expect outcome(start_on(operator, "A", "clean", "washer")) == "200"
    expect outcome(start_on(operator, "A", "clean", "washer")) == "409 in_machine"
    expect outcome(start_on(operator, "B", "clean", "washer")) == "409 machine_busy"
    expect outcome(finish_at(operator, "A", "clean")) == "200"
    expect outcome(finish_at(operator, "A", "clean")) == "409 wrong_step"
  })
}

test "a late report starts the clocks from when the step ended" {
  with_server(() => {
    operator = open_factory()
    load_carrier(operator, panel, "A", ["a1"])
    _ = start_on(operator, "A", "clean", "washer")
    wait(40m)
    for (ago, expected) in [(41m, "409 bad_time"), (-1m, "409 bad_time"), (35m, "200")] {
      report = json.object().put("step", "clean").put("at", time.format(Clock.now() - ago))
      expect outcome(operator.post("/carriers/A/finish", report.finish())) == expected
    }

    expect operator.get("/sheets/a1").text_at("verdict") == "rework"
  })
}

test "when two operators go for one machine, only one gets it" {
  with_server(() => {
    operator = open_factory()
    for id in ["c0", "c1"] { load_carrier(operator, panel, id, [id]) }
    outcomes = simulate(only: [], () => {
      tasks.map_index(2, i => outcome(start_on(operator, "c{i}", "clean", "washer")))
    })

    expect outcomes.sorted() == ["200", "409 machine_busy"]
  })
}

test "each sheet keeps its own clocks through a split and a merge" {
  with_server(() => {
    operator = open_factory()
    load_past_first_step(operator, panel, "A", ["a1", "a2"])
    wait(20m)
    load_past_first_step(operator, panel, "B", ["b1"])
    clocks = ["a1", "a2", "b1"].map(id => operator.get("/sheets/{id}").json_at("clocks"))

    expect move_to(operator, "A", "C", ["a2"]).int_at("sheet_count") == 1
    expect move_to(operator, "C", "B", ["a2"]).is_time_near("deadline", 10m)
    expect operator.get("/carriers/C").status() == 404
    expect operator.get("/sheets/a2").text_at("carrier") == "B"
    expect ["a1", "a2", "b1"].map(id => operator.get("/sheets/{id}").json_at("clocks")) == clocks
    expect sheet_totals(operator) == "3 = 3 + 0 + 0"

    // One expired sheet stops its whole carrier, until it's split off.
    wait(11m)
    expect outcome(start_on(operator, "B", "coat", "coater")) == "409 expired"
    _ = move_to(operator, "B", "A", ["a2"])
    expect outcome(start_on(operator, "B", "coat", "coater")) == "200"
  })
}

test "sheets only move between waiting carriers at one step that have room" {
  with_server(() => {
    operator = open_factory()
    load_past_first_step(operator, panel, "cleaned", ["c1"])
    load_carrier(operator, panel, "full", List.filled_by(100, i => "f{i}"))
    for id in ["A", "B"] { load_carrier(operator, panel, id, [id]) }
    _ = start_on(operator, "B", "clean", "washer")

    expect outcome(move_to(operator, "A", "cleaned", ["A"])) == "409 different_step"
    expect outcome(move_to(operator, "A", "full", ["A"])) == "409 carrier_full"
    expect outcome(move_to(operator, "A", "B", ["A"])) == "409 in_machine"
    expect outcome(move_to(operator, "B", "new", ["B"])) == "409 in_machine"
    expect outcome(move_to(operator, "A", "new", ["A", "f1"])) == "409 not_in_carrier"
    expect outcome(move_to(operator, "A", "A", ["A"])) == "400 same_carrier"
    expect operator.get("/sheets/A").text_at("carrier") == "A"
  })
}

test "when two operators move one sheet, it ends up in one carrier" {
  with_server(() => {
    operator = open_factory()
    load_carrier(operator, panel, "A", ["a1", "a2"])
    outcomes = simulate(only: [], () => {
      tasks.map_index(2, i => outcome(move_to(operator, "A", "c{i}", ["a1"])))
    })

    expect outcomes.sorted() == ["200", "409 not_in_carrier"]
    expect sheet_totals(operator) == "2 = 2 + 0 + 0"
  })
}

test "a sheet is cleaned again twice and then scrapped, whichever carriers it has been in" {
  with_server(() => {
    operator = open_factory()
    load_past_first_step(operator, panel, "c0", ["old"])
    for round in 0..2 {
      expect outcome(rework_at(operator, "c{round}", "clean")) == "409 wrong_verdict"
      wait(31m)
      expect outcome(scrap_as(operator, "c{round}", "expired", ["old"])) == "409 wrong_verdict"
      expect outcome(rework_at(operator, "c{round}", "coat")) == "409 wrong_verdict"
      expect rework_at(operator, "c{round}", "clean").text_at("step") == "clean"
      _ = move_to(operator, "c{round}", "c{round + 1}", ["old"])
      run_step(operator, "c{round + 1}", "clean", "washer")
    }

    // A fresh sheet joins it, and both wait too long.
    load_past_first_step(operator, panel, "A", ["new"])
    _ = move_to(operator, "c2", "A", ["old"])
    wait(31m)
    expect ["new", "old"].map(id => operator.get("/sheets/{id}").text_at("verdict"))
      == ["rework", "scrap"]
    expect outcome(rework_at(operator, "A", "clean")) == "409 wrong_verdict"
    expect outcome(scrap_as(operator, "A", "expired", ["old"])) == "200"
    expect outcome(rework_at(operator, "A", "clean")) == "200"

    old_sheet = operator.get("/sheets/old")
    expect old_sheet.text_at("status") == "scrapped" and old_sheet.int_at("reworks") == 2
    expect operator.get("/sheets/new").int_at("reworks") == 1
    expect sheet_totals(operator) == "2 = 1 + 0 + 1"
  })
}

test "the outer of two overlapping limits scraps glass that kept the inner one" {
  with_server(() => {
    operator = open_factory()
    load_past_first_step(operator, panel, "A", ["a1"])
    run_step(operator, "A", "coat", "coater")
    wait(121m)
    expect outcome(start_on(operator, "A", "굽기", "oven")) == "409 expired"
    expect outcome(rework_at(operator, "A", "clean")) == "409 wrong_verdict"
    expect outcome(scrap_as(operator, "A", "expired", ["a1"])) == "204"
    expect sheet_totals(operator) == "1 = 0 + 0 + 1"
  })
}

test "glass that breaks in a machine is scrapped there, and an emptied carrier frees the machine" {
  with_server(() => {
    operator = open_factory()
    load_carrier(operator, panel, "A", ["a1", "a2"])
    load_carrier(operator, panel, "B", ["b1"])
    _ = start_on(operator, "A", "clean", "washer")
    expect scrap_as(operator, "A", "damaged", ["a1"]).int_at("sheet_count") == 1
    expect outcome(scrap_as(operator, "A", "damaged", ["a1"])) == "409 not_in_carrier"
    expect outcome(scrap_as(operator, "A", "damaged", ["a2"])) == "204"
    expect operator.get("/sheets/a2").text_at("reason") == "damaged"
    expect outcome(start_on(operator, "B", "clean", "washer")) == "200"
    expect sheet_totals(operator) == "3 = 1 + 0 + 2"
  })
}
