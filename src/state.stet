// The stored data, and the rules that every change to it has to pass.
import server/saved_state { Tx }
import server/store
import ./factory/machine { Machine }
import ./factory/route { Route }
import ./roles

pub data MachineIndexes { group: store.Index<Text> }

pub MachineIndexes is store.Indexes<Text, Machine> {
  fn add_keys(edit self, _id: Text, machine: Machine) { @group.add(machine.group) }
}

// Each table's key is the id that the factory gave the thing.
pub type State {
  pub machines: store.Table<Text, Machine, store.InMemory, MachineIndexes> = store.Table(),
  pub routes: store.Table<Text, Route> = store.Table(),
}

pub State is store.Tables

pub const database = saved_state.Database<State>.new()

const max_machines = 1_000

pub State is saved_state.Stored {
  keeps_members = true

  fn rules(before: State, after: State, edit tx: Tx) {
    State { machines, routes } = after  // A new table won't compile until it's listed here.
    is_engineer = tx.role >= roles.rank(:engineer)

    machines_are_defined = machines.all_changes(before.machines, (_, was, now) => {
      if was is some(machine) { now?.group == machine.group } else { is_engineer }
    })

    tx.guard_rule(
      "only an engineer adds a machine, and it stays in its group",
      machines_are_defined,
    )

    routes_are_fixed = routes.all_changes(before.routes, (_, was, _) => was is none and is_engineer)
    tx.guard_rule("only an engineer adds a route, and it never changes", routes_are_fixed)

    tx.guard_rule(
      "there are at most 1,000 machines",
      machines.size() <= max_machines,
      message: "There are too many machines.",
    )
  }
}
