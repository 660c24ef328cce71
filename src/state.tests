// These tests break each rule in `State.rules` on purpose. The routes never do, so nothing else
// would notice if a rule were weakened or removed.
import ./roles { Role }

const empty_route = Route { steps: [], limits: [], max_reworks: 1 }

fn factory() -> State {
  var state = State {}
  state.machines.put("washer", Machine { group: "clean" })
  state.routes.put("panel", empty_route)
  state
}

// Returns the rule that someone in this role would break by the edit, or "" if there's none.
fn broken_rule(role: Role, make_edit: fn(edit State)) -> Text {
  before = factory()
  var after = copy before, tx = saved_state.fake_tx("ann", Moment.epoch(), role: roles.rank(role))
  make_edit(edit after)
  saved_state.run_rules(before, after, edit tx)
  if tx.broken_rule is some(broken) { "{broken.text()}" } else { "" }
}

fn add_machines(edit state: State, count: Int) {
  for i in 0..count { state.machines.put("m{i}", Machine { group: "coat" }) }
}

test "only an engineer adds a machine, and it stays in its group" {
  rule = "only an engineer adds a machine, and it stays in its group"
  expect broken_rule(:engineer, state => add_machines(edit state, 1)) == ""
  expect broken_rule(:operator, state => add_machines(edit state, 1)) == rule
  expect broken_rule(:admin, state => state.machines.remove("washer")) == rule
  expect broken_rule(:admin, state => state.machines.put("washer", Machine { group: "x" })) == rule
}

test "there are at most 1,000 machines" {
  expect broken_rule(:engineer, state => add_machines(edit state, 999)) == ""
  expect broken_rule(:engineer, state => add_machines(edit state, 1_000)).contains("too many")
}

test "only an engineer adds a route, and it never changes" {
  rule = "only an engineer adds a route, and it never changes"
  expect broken_rule(:engineer, state => state.routes.put("new", empty_route)) == ""
  expect broken_rule(:operator, state => state.routes.put("new", empty_route)) == rule
  expect broken_rule(:admin, state => state.routes.remove("panel")) == rule
  expect broken_rule(:admin, state => state.routes.put("panel", Route {
    ..empty_route,
    max_reworks: 9,
  })) == rule
}
