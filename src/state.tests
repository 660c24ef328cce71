// These tests break each rule in `State.rules` on purpose. The routes never do, so nothing else
// would notice if a rule were weakened or removed.
import ./factory/carrier { Run }
import ./factory/route { Limit }
import ./factory/sheet { Sheet, WaitClock }
import ./floor
import ./roles { Role }
import ./testing/states { broken_rule, change_carrier }
import ./testing/times { noon }

const empty_route = Route { steps: [], limits: [], max_reworks: 1 }

const expired_clock = WaitClock {
  limit: Limit { from: 0, to: 1, max_wait: 1h, rework_at: 0 },
  started: noon - 2h,
}

const finished = Place.finished(Ending { route: "panel", step: 0, reworks: 0, at: noon })

fn factory() -> State {
  var state = State {}
  state.machines.put("washer", Machine { group: "clean" })
  state.routes.put("panel", empty_route)
  floor.load(edit state, "A", "panel", ["a1", "a2"], noon)
  floor.load(edit state, "B", "panel", ["b1"], noon)
  change_carrier(edit state, "A", found => found.sheets[1].clocks.push(expired_clock))
  state.places.put("done", finished)
  state
}

// Returns the rule that someone in this role would break by editing `factory()`.
fn broken_as(role: Role, make_edit: fn(edit State)) -> Text {
  broken_rule(factory(), noon, role, state => make_edit(edit state))
}

fn add_machines(edit state: State, count: Int) {
  for i in 0..count { state.machines.put("m{i}", Machine { group: "coat" }) }
}

test "only an engineer adds a machine, and it stays in its group" {
  rule = "only an engineer adds a machine, and it stays in its group"
  expect broken_as(:engineer, state => add_machines(edit state, 1)) == ""
  expect broken_as(:operator, state => add_machines(edit state, 1)) == rule
  expect broken_as(:admin, state => state.machines.remove("washer")) == rule
  expect broken_as(:admin, state => state.machines.put("washer", Machine { group: "x" })) == rule
}

test "there are at most 1,000 machines" {
  expect broken_as(:engineer, state => add_machines(edit state, 999)) == ""
  expect broken_as(:engineer, state => add_machines(edit state, 1_000)).contains("too many")
}

test "only an engineer adds a route, and it never changes" {
  rule = "only an engineer adds a route, and it never changes"
  expect broken_as(:engineer, state => state.routes.put("new", empty_route)) == ""
  expect broken_as(:operator, state => state.routes.put("new", empty_route)) == rule
  expect broken_as(:admin, state => state.routes.remove("panel")) == rule
  expect broken_as(:admin, state => state.routes.put("panel", Route {
    ..empty_route,
    max_reworks: 9,
  })) == rule
}

// Returns the rule that's broken by a margin from step 0, where a limit of an hour ends at step 1.
fn broken_by_margin(role: Role, route_id: Str, to: StepNumber, margin: Duration) -> Text {
  var before = factory(), changed = Margins {}
  before.routes.put("timed", Route { ..empty_route, limits: [expired_clock.limit] })
  changed.set(0, to, margin)
  broken_rule(before, noon, role, state => state.margins.put(route_id, changed))
}

test "only an engineer sets a margin, and it's within its limits" {
  rule = "only an engineer sets a margin, and it's within its limits"
  expect broken_by_margin(:engineer, "timed", 1, each(0s, 1s, 1h)) == ""
  expect broken_by_margin(:operator, "timed", 1, each(0s, 1h)) == rule
  expect broken_by_margin(:admin, "timed", 1, each(-1s, 1h + 1s)) == rule
  expect broken_by_margin(:admin, "timed", 2, 1s) == rule
  expect broken_by_margin(:admin, "nope", 1, 1s) == rule
}

test "sheets started equal those in progress, finished and scrapped" {
  rule = "sheets started equal those in progress, finished and scrapped"
  expect broken_as(:operator, state => state.totals.started += 1) == rule
  expect broken_as(:operator, state => state.totals.finished += 1) == rule
  expect broken_as(:operator, state => state.totals.scrapped += 1) == rule
  expect broken_as(:operator, state => state.carriers.remove("A")) == rule
}

test "each sheet is in exactly one place" {
  rule = "each sheet is in exactly one place"
  expect broken_as(:operator, state => state.places.remove("a1")) == rule
  expect broken_as(:operator, state => state.places.put("a1", :in_carrier("B"))) == rule
  expect broken_as(:operator, state => state.places.put("new", :in_carrier("B"))) == rule
  expect broken_as(:operator, state => state.places.put("a1", finished)) == rule
  expect rule == broken_as(:operator, state => {
    change_carrier(edit state, each("A", "B"), found => found.sheets.push(Sheet { id: "a1" }))
    state.totals.started += 1
  })
}

test "a sheet starts in a carrier, is never forgotten, and ends only once" {
  rule = "a sheet starts in a carrier, is never forgotten, and ends only once"
  expect broken_as(:operator, state => state.places.put("new", finished)) == rule
  expect broken_as(:operator, state => state.places.remove("done")) == rule
  expect rule == broken_as(:operator, state => {
    change_carrier(edit state, "B", found => found.sheets.push(Sheet { id: "done" }))
    state.places.put("done", :in_carrier("B"))
    state.totals.started += 1
  })

  expect rule == broken_as(:operator, state => {
    change_carrier(edit state, "A", found => found.sheets.truncate(1))
    state.places.remove("a2")
    state.totals.started -= 1
  })
}

test "each total counts the sheets that it names" {
  rule = "each total counts the sheets that it names"
  expect broken_as(:operator, state => scrap_damaged(edit state, "A", "a1")) == ""

  // Each of these leaves the sum as it should be.
  expect rule == broken_as(:operator, state => {
    scrap_damaged(edit state, "A", "a1")
    state.totals.scrapped -= 1
    if each(true, false) { state.totals.finished += 1 } else { state.totals.started -= 1 }
  })

  expect rule == broken_as(:operator, state => {
    state.totals.started += 1
    if each(true, false) { state.totals.finished += 1 } else { state.totals.scrapped += 1 }
  })
}

fn scrap_damaged(edit state: State, id: Str, sheet_id: Str) {
  floor.scrap(edit state, id, [sheet_id], :damaged, noon)
}

fn load_carriers(edit state: State, count: Int) {
  for i in 0..count { floor.load(edit state, "c{i}", "panel", ["s{i}"], noon) }
}

test "at most 5,000 carriers hold sheets" {
  expect broken_as(:operator, state => load_carriers(edit state, 4_998)) == ""
  expect broken_as(:operator, state => load_carriers(edit state, 4_999)).contains("Too many")
}

fn put_in_washer(edit state: State, id: Str) {
  run = Run { machine: "washer", started: noon, ends: noon }
  change_carrier(edit state, id, found => found.run = Run {
    ..run,
    sheets_before: Frozen.of(found.sheets),
  })
}

test "no machine holds two carriers" {
  var state = factory()
  put_in_washer(edit state, "A")
  inside = state.carriers.get("A") else panic("A is loaded")
  expect state.carriers.has_conflict("B", inside) and not state.carriers.has_conflict("A", inside)
}

test "expired glass never starts a step" {
  expect broken_as(:operator, state => put_in_washer(edit state, "B")) == ""
  expect broken_as(:admin, state => put_in_washer(edit state, "A"))
    == "expired glass never starts a step"
}

test "a sheet keeps its clocks and rework count when carriers split or merge" {
  rule = "a sheet's clocks and rework count change only as its own step or rework requires"
  target = each("B", "new")
  expect broken_as(:operator, state => floor.move(edit state, "A", target, ["a2"])) == ""
  expect rule == broken_as(:operator, state => {
    floor.move(edit state, "A", target, ["a2"])
    change_carrier(edit state, target, found => match each(0..4) {
      0 => for edit moved in found.sheets { moved.clocks.clear() }
      1 => found.sheets[0].reworks += 1
      2 => found.step += 1
      else => found.route = "other"
    })
  })
}

// Returns the rule that's broken by reworking a sheet that has been reworked so many times before.
fn broken_by_rework(reworks: Size) -> Text {
  var before = factory()
  change_carrier(edit before, "B", found => {
    found.sheets[0] = Sheet { id: "b1", reworks, clocks: [expired_clock] }
  })

  broken_rule(before, noon, :admin, state => {
    change_carrier(edit state, "B", found => found.sheets[0].send_back(0))
  })
}

test "no sheet is reworked more often than its route allows" {
  expect broken_by_rework(0) == ""
  expect broken_by_rework(1) == "no sheet is reworked more often than its route allows"
}
