// Spoils each kind of report in each way that would give a sheet a false history.
import error
import ./factory/machine { Machine }
import ./factory/route { Route, Step }
import ./floor
import ./state { Ending }
import ./testing/states { broken_rule, change_carrier }
import ./testing/times { noon }

const outer = Limit { from: 0, to: 3, max_wait: 2h, rework_at: 0 }
const inner = Limit { from: 1, to: 2, max_wait: 30m, rework_at: 1 }
const fatal = Limit { from: 2, to: 3, max_wait: 10m, rework_at: none }

// Carriers A and B have done so many starts and finishes by noon, each in a machine of its own.
fn factory(reports: Int) -> State {
  var state = State {}
  steps = List.filled_by(4, at => Step { name: "{at}", group: "g", per_carrier: 1m, per_sheet: 0s })
  state.routes.put("panel", Route { steps, limits: [outer, inner, fatal], max_reworks: 1 })
  for id in ["A", "B"] { state.machines.put(id, Machine { group: "g" }) }

  for id in ["A", "B"] {
    floor.load(edit state, id, "panel", ["{id}1", "{id}2"], noon)
    for at in 0..reports {
      if at % 2 == 0 {
        floor.start(edit state, id, "{at / 2}", id, noon)
      } else {
        floor.finish(edit state, id, "{at / 2}", none, noon)
      }
    }
  }

  state
}

type Slip = drop_outer | restart_outer | stretch_outer | add_clock | miscount | skip_step

fn spoil(edit holder: Carrier, slip: Slip) {
  edit last = holder.sheets[holder.sheets.size - 1]
  match slip {
    :drop_outer => _ = last.clocks.remove(0)
    :restart_outer => last.clocks[0].started += 1s
    :stretch_outer => last.clocks[0].limit.max_wait += 1s
    :add_clock => last.clocks.push(WaitClock { limit: inner, started: noon })
    :miscount => last.reworks = 1 - last.reworks
    :skip_step => holder.step += 1
  }
}

const history_rule =
  "a sheet's clocks and rework count change only as its own step or rework requires"

// The report passes as it is, and is refused with any slip in the carrier `id`.
fn expect_only_exact(before: State, now: Moment, id: Str, report: fn(edit State)) {
  expect broken_rule(before, now, state => report(edit state)) == ""
  for slip in Slip.all {
    expect history_rule == broken_rule(before, now, state => {
      report(edit state)
      change_carrier(edit state, id, found => spoil(edit found, slip))
    })
  }
}

test "a start stops only the clocks that end at its step" {
  expect_only_exact(factory(4), noon, "A", state => floor.start(edit state, "A", "2", "A", noon))
}

fn spoil_sheets_before(edit state: State) {
  change_carrier(edit state, "A", found => {
    if edit found.run is some(run) {
      run.sheets_before.edit_value(sheets => match each(0..3) {
        0 => sheets.truncate(1)
        1 => sheets[1].clocks.truncate(1)
        else => sheets[1].clocks[1].started += 1s
      })
    }
  })
}

test "a start keeps the clocks that it stops, and nothing changes them while the step runs" {
  expect history_rule == broken_rule(factory(4), noon, state => {
    floor.start(edit state, "A", "2", "A", noon)
    spoil_sheets_before(edit state)
  })

  expect broken_rule(factory(5), noon, spoil_sheets_before) == history_rule
}

test "a cancel gives back just the clocks that its start stopped, and keeps the carrier's wait" {
  expect_only_exact(factory(5), noon, "A", state => floor.cancel(edit state, "A", "2"))
  expect broken_rule(factory(5), noon, leave_machine) == history_rule
  expect history_rule == broken_rule(factory(5), noon + 1s, state => {
    floor.cancel(edit state, "A", "2")
    change_carrier(edit state, "A", found => found.waiting_since += 1s)
  })
}

fn leave_machine(edit state: State) { change_carrier(edit state, "A", found => found.run = none) }

// As `factory`, but A's run is as the builds from before cancels saved it.
fn old_factory(reports: Int) -> State {
  var state = factory(reports)
  change_carrier(edit state, "A", found => {
    Run { machine, started, ends, .. } = found.run else panic("A is in a machine")
    found.run = Run { machine, started, ends }
  })

  state
}

test "a start whose clocks weren't kept can be cancelled only if no limit ends at its step" {
  expect_only_exact(old_factory(3), noon, "A", state => floor.cancel(edit state, "A", "1"))

  var stuck = old_factory(5)
  expect floor.cancel(edit stuck, "A", "2") fails error.Error { status: 409, .. }
  expect broken_rule(stuck, noon, leave_machine) == history_rule
  expect_only_exact(stuck, noon, "A", state => floor.finish(edit state, "A", "2", none, noon))
}

test "a finish keeps the running clocks, and adds those of its step" {
  expect_only_exact(factory(5), noon, "A", state => floor.finish(edit state, "A", "2", none, noon))
  expect history_rule == broken_rule(factory(5), noon, state => {
    floor.finish(edit state, "A", "2", none, noon)
    change_carrier(edit state, "A", found => found.sheets[0].clocks.truncate(1))
  })
}

test "a finish can't start its clocks before the step began, or in the future" {
  at = noon + each(-1s, 1s)
  expect history_rule
    == broken_rule(factory(5), noon, state => floor.finish(edit state, "A", "2", none, at))
}

test "a rework counts once, and the outer clock runs on" {
  late = noon + 31m
  expect_only_exact(factory(4), late, "A", state => floor.rework(edit state, "A", "1", late))
}

fn send_back(edit state: State, step: route.StepNumber) {
  change_carrier(edit state, "A", found => {
    found.step = step
    for edit each in found.sheets { each.send_back(step) }
  })
}

test "rework is only for expired glass that it can save, and goes back just far enough" {
  expect broken_rule(factory(4), noon + 31m, state => send_back(edit state, 1)) == ""
  expect broken_rule(factory(4), noon + 30m, state => send_back(edit state, 1)) == history_rule
  expect broken_rule(factory(4), noon + 31m, state => send_back(edit state, 0)) == history_rule
  expect broken_rule(factory(4), noon + 3h, state => send_back(edit state, 1)) == history_rule
  expect broken_rule(factory(6), noon + 3h, state => send_back(edit state, 0)) == history_rule
}

test "a split or a merge changes no sheet, whether it moves or stays" {
  target = each("B", "new")
  expect_only_exact(factory(4), noon, each("A", target), state => {
    floor.move(edit state, "A", target, ["A2"])
  })
}

test "scrapping one sheet changes no other, in a machine or out of it" {
  expect_only_exact(factory(each(4, 5)), noon, "A", state => {
    floor.scrap(edit state, "A", ["A1"], :damaged, noon)
  })
}

test "a sheet doesn't change carriers in a machine" {
  expect history_rule == broken_rule(factory(5), noon, state => {
    moved = state.carriers.get("A")?.sheets[1] else panic("A is loaded")
    change_carrier(edit state, "A", found => found.sheets.truncate(1))
    change_carrier(edit state, "B", found => found.sheets.push(moved))
    state.places.put(moved.id, :in_carrier("B"))
  })
}

test "a new sheet starts at the first step, with no clock and no rework" {
  expect history_rule == broken_rule(factory(0), noon, state => {
    floor.load(edit state, "C", "panel", ["C1"], noon)
    change_carrier(
      edit state,
      "C",
      found => spoil(edit found, each(:add_clock, :miscount, :skip_step)),
    )
  })
}

const ending_rule = "no sheet finishes early, or is scrapped as expired if rework could save it"

// The rule that's broken if sheet A1 is scrapped as damaged, and its place is then rewritten.
fn broken_by_ending(before: State, now: Moment, rewrite: fn(Ending) -> Place) -> Text {
  broken_rule(before, now, state => {
    floor.scrap(edit state, "A", ["A1"], :damaged, now)
    some(:scrapped(ending, _)) = state.places.get("A1") else panic("it has just been scrapped")
    place = rewrite(ending)
    if place is :finished(_) {
      state.totals.scrapped -= 1
      state.totals.finished += 1
    }

    state.places.put("A1", place)
  })
}

test "a sheet finishes only from the machine of its last step" {
  expect broken_by_ending(factory(7), noon, ending => :finished(ending)) == ""
  expect broken_by_ending(factory(each(5, 6)), noon, ending => :finished(ending)) == ending_rule
}

fn as_expired(ending: Ending) -> Place { :scrapped(ending, :expired) }

test "a sheet is scrapped as expired only if its limit or its rework count forbids rework" {
  expect broken_by_ending(factory(6), noon + 10m, as_expired) == ending_rule
  expect broken_by_ending(factory(6), noon + 11m, as_expired) == ""

  var before = factory(4)
  expect broken_by_ending(before, noon + 31m, as_expired) == ending_rule
  change_carrier(edit before, "A", found => found.sheets[0].reworks = 1)
  expect broken_by_ending(before, noon + 31m, as_expired) == ""
}

test "a sheet's ending records its route, its step and its rework count" {
  expect ending_rule == broken_by_ending(factory(4), noon, ending => {
    wrong = each(
      Ending { ..ending, route: "x" },
      Ending { ..ending, step: 1 },
      Ending { ..ending, reworks: 1 },
    )
    :scrapped(wrong, :damaged)
  })
}
