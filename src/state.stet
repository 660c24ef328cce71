// The stored data, and the rules that every change to it has to pass.
import server/saved_state { Tx }
import server/store
import ./factory/carrier { Carrier, ScrapReason }
import ./factory/machine { Machine }
import ./factory/margins { Margins }
import ./factory/route { Route, StepNumber }
import ./factory/sheet { Sheet }
import ./history
import ./planning
import ./roles

pub data MachineIndexes { group: store.Index<Text> }

pub MachineIndexes is store.Indexes<Text, Machine> {
  fn add_keys(edit self, _id: Text, machine: Machine) { @group.add(machine.group) }
}

pub data CarrierIndexes { machine: store.Index<Text> }

pub CarrierIndexes is store.Indexes<Text, Carrier> {
  // The index is unique, so no change can put two carriers in one machine.
  fn add_keys(edit self, _id: Text, loaded: Carrier) {
    if loaded.run is some(run) { @machine.add_unique(run.machine) }
  }
}

// Where a sheet is. Every sheet that was ever started has one, so its id can't be used again.
pub type Place = in_carrier(Text) | finished(Ending) | scrapped(Ending, ScrapReason)

// Where and when a sheet left its route.
pub data Ending { route: Text, step: StepNumber, reworks: Size, at: Moment }

pub data Totals { started: Int = 0, finished: Int = 0, scrapped: Int = 0 }

// Each table's key is the id that the factory gave the thing. An empty carrier isn't stored.
pub type State {
  pub machines: store.Table<Text, Machine, store.InMemory, MachineIndexes> = store.Table(),
  pub routes: store.Table<Text, Route> = store.Table(),
  pub margins: store.Table<Text, Margins> = store.Table(),  // by route
  pub carriers: store.Table<Text, Carrier, store.InMemory, CarrierIndexes> = store.Table(),
  pub places: store.Table<Text, Place> = store.Table(),
  pub totals: Totals = Totals {},
}

pub State is store.Tables

pub const database = saved_state.Database<State>.new()

const max_machines = 1_000
const max_carriers = 5_000

pub fn State.route_of(self, carrier: Carrier) -> Route {
  @routes.get(carrier.route) else panic("a route is never removed")
}

pub fn State.margins_of(self, route_id: Str) -> Margins { @margins.get(route_id) else Margins {} }

pub fn State.carrier_in(self, machine_id: Str) -> (Text, Carrier)? {
  claim if result is none {
    every id: Text { not planning.is_in_machine(self, id, machine_id) }
  }

  @carriers.find(it => it.machine, machine_id)
}

pub State is saved_state.Stored {
  keeps_members = true

  fn rules(before: State, after: State, edit tx: Tx) {
    // A new table won't compile until it's listed here.
    State { machines, routes, margins, carriers, places, totals } = after
    is_engineer = tx.role >= roles.rank(:engineer)

    machines_are_defined = machines.all_changes(before.machines, (_, was, now) => {
      if was is some(machine) { now?.group == machine.group } else { is_engineer }
    })

    tx.guard_rule(
      "only an engineer adds a machine, and it stays in its group",
      machines_are_defined,
    )

    routes_are_fixed = routes.all_changes(before.routes, (_, was, _) => was is none and is_engineer)
    tx.guard_rule("only an engineer adds a route, and it never changes", routes_are_fixed)

    margins_fit = margins.all_changes(before.margins, (id, _, now) => {
      is_engineer and now is some(set) and routes.read(id, its => set.fit(its)) == true
    })

    tx.guard_rule("only an engineer sets a margin, and it's within its limits", margins_fit)

    totals_add_up = carriers.total_change(before.carriers, each => each.sheets.size)
      == totals.outstanding() - before.totals.outstanding()
    kept_totals =
      tx.keeps_rule("sheets started equal those in progress, finished and scrapped", totals_add_up)
    proved require kept_totals

    starts_in_time = carriers.all_changes(before.carriers, (_, was, now) => {
      is_starting = now?.run is not none and was?.run is none
      not is_starting or (was is some(waiting) and is_in_time(waiting, tx.now))
    })

    kept_in_time = tx.keeps_rule("expired glass never starts a step", starts_in_time)
    proved require kept_in_time

    is_in_one_place = places_are_true(before, after)
    tx.guard_rule("each sheet is in exactly one place", is_in_one_place)

    ends_once = places.all_changes(before.places, (_, was, now) => match was {
      none => now is some(:in_carrier(_))
      some(:in_carrier(_)) => now is not none
      some(:finished(_) | :scrapped(_, _)) => false
    })

    tx.guard_rule("a sheet starts in a carrier, is never forgotten, and ends only once", ends_once)

    totals_are_counts = i128(places.size() - before.places.size())
        == i128(totals.started) - i128(before.totals.started)
      and places.total_change(before.places, finished_count)
        == i128(totals.finished) - i128(before.totals.finished)
      and places.total_change(before.places, scrapped_count)
        == i128(totals.scrapped) - i128(before.totals.scrapped)
    tx.guard_rule("each total counts the sheets that it names", totals_are_counts)

    sheets_are_kept = carriers.all_changes(before.carriers, (id, _, now) => {
      holder = now else return true
      holder.sheets.all(each => history.is_kept(before, each, id, holder, tx.now))
    })

    tx.guard_rule(
      "a sheet's clocks and rework count change only as its own step or rework requires",
      sheets_are_kept,
    )

    endings_are_due = places.all_changes(before.places, (id, _, now) => {
      history.may_go_to(before, id, now else return true, tx.now)
    })

    tx.guard_rule(
      "no sheet finishes early, or is scrapped as expired if rework could save it",
      endings_are_due,
    )

    within_allowance = carriers.all_changes(before.carriers, (_, _, now) => {
      holder = now else return true
      allowed = routes.read(holder.route, its => its.max_reworks) else return false
      holder.sheets.all(each => each.reworks <= allowed)
    })

    tx.guard_rule("no sheet is reworked more often than its route allows", within_allowance)

    tx.guard_rule(
      "at most 5,000 carriers hold sheets",
      carriers.size() <= max_carriers,
      message: "Too many carriers are in use.",
    )

    tx.guard_rule(
      "there are at most 1,000 machines",
      machines.size() <= max_machines,
      message: "There are too many machines.",
    )

    // These proofs rest on rows that the change doesn't read, so they start from a valid state.
    if not tx.skips_proof {
      proved require if before.is_valid() {
        after.is_valid() and is_in_one_place and within_allowance
      }

      proved require if before.is_valid() { ends_once }
      proved require if before.is_valid() { totals_are_counts }
      proved require if before.is_valid() { sheets_are_kept }
      proved require if before.is_valid() { endings_are_due }

      proved require every id: Text {
        before.routes.row(id) is none or routes.row(id) == before.routes.row(id)
      }

      // This is only proved, since checking it would take a second forecast.
      proved require every id: Text {
        if before.carriers.row(id)?.run is none and carriers.row(id)?.run is some(run) {
          planning.hold(before, id, run.machine, tx.now) is none
            and before.can_take(run.machine, id)
        }
      }
    }
  }
}

// Whether the machine is running, empty, and in the group that the carrier is waiting for.
spec fn State.can_take(self, machine_id: Text, id: Text) -> Bool {
  @machines.row(machine_id) is some(machine)
    and machine.stoppage is none
    and planning.waits_for(self, id, machine.group)
    and every other: Text { not planning.is_in_machine(self, other, machine_id) }
}

// A new server starts like this, and every change is proved to keep it so.
pub spec fn State.is_valid(self) -> Bool { @has_each_sheet_once() and @is_within_allowances() }

spec fn State.is_within_allowances(self) -> Bool {
  every id: Text {
    if @carriers.row(id) is some(holder) {
      @routes.row(holder.route) is some(its_route)
        and every each in holder.sheets { each.reworks <= its_route.max_reworks }
    }
  }
}

// A carrier holds a sheet exactly when that's the sheet's place, and doesn't hold it twice.
spec fn State.has_each_sheet_once(self) -> Bool {
  every id: Text {
    if @carriers.row(id) is some(holder) {
      has_no_repeats(holder.sheets)
        and every each in holder.sheets { @places.row(each.id) == :in_carrier(id) }
    }
  }
    and every sheet_id: Text {
      if @places.row(sheet_id) is some(:in_carrier(id)) {
        @carriers.row(id) is some(holder) and any each in holder.sheets { each.id == sheet_id }
      }
    }
}

// Whether a change has added so many sheets to `places`, and so many that are finished or scrapped.
pub spec fn State.has_gained(
  self,
  before: State,
  started: Int,
  finished: Int,
  scrapped: Int,
) -> Bool {
  @places.size() == before.places.size() + started
    and @places.sum_change(before.places, finished_count) is some(f)
    and f == finished
    and @places.sum_change(before.places, scrapped_count) is some(s)
    and s == scrapped
}

pub spec fn has_no_repeats(sheets: [Sheet]) -> Bool {
  every j in 0..sheets.size {
    every i in 0..j { sheets[i].id != sheets[j].id }
  }
}

pub proof fn new_state_is_valid() { claim State {}.is_valid() }

fn Totals.outstanding(self) -> i128 { i128(@started) - i128(@finished) - i128(@scrapped) }

pub fn finished_count(place: Place) -> Int {
  if place is :finished(_) { 1 } else { 0 }
}

pub fn scrapped_count(place: Place) -> Int {
  if place is :scrapped(_, _) { 1 } else { 0 }
}

// This doesn't call the code that refuses a start, since a slip there would then be here too.
fn is_in_time(waiting: Carrier, now: Moment) -> Bool {
  waiting.sheets.all(each => each.clocks.all(clock => now <= clock.started + clock.limit.max_wait))
}

// Whether the carriers and the places still agree about every sheet that the change touched.
fn places_are_true(before: State, after: State) -> Bool {
  claim if after.is_valid() { result }

  carriers_agree = after.carriers.all_changes(before.carriers, (id, was, now) => {
    (old_ids, ids) = (sheet_ids(was), sheet_ids(now))
    is_here =
      (old_ids + ids).all(each => (after.places.get(each) == :in_carrier(id)) == ids.has(each))
    is_here and Set.of(ids).size == ids.size
  })

  places_agree = after.places.all_changes(before.places, (id, was, now) => {
    has_left = match was {
      some(:in_carrier(source)) => not sheet_ids(after.carriers.get(source)).has(id)
      else => true
    }

    has_arrived = match now {
      some(:in_carrier(target)) => sheet_ids(after.carriers.get(target)).has(id)
      else => true
    }

    has_left and has_arrived
  })

  carriers_agree and places_agree
}

fn sheet_ids(holder: Carrier?) -> List<Text> {
  if holder is some(found) { found.sheets.map(each => each.id) } else { [] }
}
