// Helpers for tests that work on the stored data directly, with no server.
import server/saved_state
import /src/factory/carrier { Carrier }
import /src/floor
import /src/roles { Role }
import /src/state { State }

// Changes a loaded carrier in a way that no report would.
pub fn change_carrier(edit state: State, id: Str, change: fn(edit Carrier)) {
  expect state.carriers.update(id, found => change(edit found))
}

// Returns the rule that someone in this role would break by the edit, or "" if there's none.
pub fn broken_rule(
  before: State,
  now: Moment,
  role: Role = :operator,
  make_edit: fn(edit State),
) -> Text {
  var after = copy before, tx = saved_state.fake_tx("ann", now, role: roles.rank(role))
  make_edit(edit after)
  saved_state.run_rules(before, after, edit tx)
  if tx.broken_rule is some(broken) { "{broken.text()}" } else { "" }
}

// Reports the end of each stoppage and each step that's due now. Steps have to be named as they are
// in a random factory.
pub fn pass_to(edit state: State, now: Moment) {
  for (id, machine) in state.machines.all().to_list() {
    if machine.stoppage?.until == now { floor.resume(edit state, id, now) }
  }

  for (id, each) in state.carriers.all().to_list() {
    if each.run is some(run)
        and run.ends == now
        and state.machines.get(run.machine)?.stoppage is none {
      floor.finish(edit state, id, "step{each.step}", none, now)
    }
  }
}
