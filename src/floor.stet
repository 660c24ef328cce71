// What operators' reports do to the stored data. Each of these runs inside one change, so a report
// that's refused partway saves nothing.
import error
import ./factory/carrier { Carrier, Run, ScrapReason }
import ./factory/names { Id }
import ./factory/sheet { Sheet }
import ./history
import ./planning
import ./state { Ending, State }

// Starts new sheets on a route, in an empty carrier.
pub fn load(edit state: State, id: Id, route: Id, sheet_ids: [Id], now: Moment) {
  claim if succeeds and (old state).is_valid() { state.is_valid() }

  if not state.routes.has(route) {
    fail error.conflict("there's no such route", code: "no_route")
  }

  if state.carriers.has(id) {
    fail error.conflict("that carrier isn't empty", code: "id_taken")
  }

  for done, sheet_id in sheet_ids {
    invariant state.has_gained(old state, done, 0, 0)
    invariant every i in 0..done { (old state).places.row(sheet_ids[i]) is none }
    invariant every j in 0..done {
      every i in 0..j { sheet_ids[i] != sheet_ids[j] }
    }

    invariant every i in 0..done { state.places.row(sheet_ids[i]) == :in_carrier(id) }
    invariant every key: Text {
      state.places.row(key) == (old state).places.row(key)
        or any i in 0..done { sheet_ids[i] == key }
    }

    if state.places.has(sheet_id) {
      fail error.conflict("one of those sheets has already been started", code: "sheet_taken")
    }

    state.places.insert(sheet_id, :in_carrier(id))
  }

  sheets = sheet_ids.map(sheet_id => Sheet { id: sheet_id })
  prove every i in 0..sheet_ids.size { sheets[i].id == sheet_ids[i] }
  state.carriers.insert(id, Carrier { route, step: 0, waiting_since: now, sheets })
  state.totals.started += sheets.size
}

// Fails with a Breach if the carrier is held.
pub fn start(edit state: State, id: Id, step_name: Str, machine_id: Id, now: Moment) {
  claim if succeeds and (old state).is_valid() { state.is_valid() }
  claim if succeeds { history.has_started_sheets(old state, state, id) }
  claim if succeeds {
    planning.hold(id: id, machine_id: machine_id, now: now) returned none
  }

  var starting = carrier_at(state, id, step_name)
  starting.check_waiting()
  step = state.route_of(starting).steps[starting.step]
  machine = state.machines.get(machine_id)
    else fail error.conflict("there's no such machine", code: "no_machine")
  if machine.group != step.group {
    fail error.conflict("that machine can't do this step", code: "wrong_machine")
  }

  if machine.stoppage is not none {
    fail error.conflict("that machine is stopped", code: "machine_stopped")
  }

  if state.carrier_in(machine_id) is not none {
    fail error.conflict("another carrier is in that machine", code: "machine_busy")
  }

  starting.start(Run {
    machine: machine_id,
    started: now,
    ends: now + step.duration(starting.sheets.size),
  })

  if planning.hold(state, id, machine_id, now) is some(breach) { fail breach }
  state.carriers.put(id, starting)
}

pub fn cancel(edit state: State, id: Id, step_name: Str) {
  claim if succeeds and (old state).is_valid() { state.is_valid() }
  claim if succeeds { history.has_cancelled_sheets(old state, state, id) }

  // No total, machine, sheet's place or other carrier changes, and nothing does if it's refused.
  claim identical(state, State { ..old state, carriers: state.carriers })
  claim state.carriers.differs_only_at(old state.carriers, id)
  claim if fails { identical(state, old state) }

  var leaving = carrier_at(state, id, step_name)
  leaving.cancel(state.route_of(leaving))
  state.carriers.put(id, leaving)
}

// `ended` is for a late report, so that the clocks still start when the step really ended.
pub fn finish(edit state: State, id: Id, step_name: Str, ended: Moment?, now: Moment) {
  claim if succeeds and (old state).is_valid() { state.is_valid() }
  claim if succeeds { history.has_finished_sheets(old state, state, id, now) }

  var finishing = carrier_at(state, id, step_name)
  run = finishing.run else fail error.conflict("that step hasn't started", code: "not_started")
  if ended is some(time) and not run.started <= time <= now {
    fail error.conflict("the step can only have ended between its start and now", code: "bad_time")
  }

  at = ended else now
  its_route = state.route_of(finishing)
  if finishing.step + 1 < its_route.steps.size {
    finishing.advance(its_route, at)
    state.carriers.put(id, finishing)
    return
  }

  for done, each in finishing.sheets {
    invariant if (old state).is_valid() { state.has_gained(old state, 0, done, 0) }
    invariant every i in 0..done {
      if (old state).is_valid() {
        state.places.row(finishing.sheets[i].id)
          == :finished(ending(finishing, finishing.sheets[i], at))
      }
    }

    invariant every key: Text {
      state.places.row(key) == (old state).places.row(key)
        or any i in 0..done { finishing.sheets[i].id == key }
    }

    state.places.put(each.id, :finished(ending(finishing, each, at)))
  }

  state.totals.finished += finishing.sheets.size
  state.carriers.remove(id)
}

pub fn move(edit state: State, source_id: Id, target_id: Id, sheet_ids: [Id]) {
  claim if succeeds and (old state).is_valid() { state.is_valid() }

  claim if succeeds and (old state).is_valid() {
    history.has_unchanged_sheets(old state, state, source_id)
      and history.has_unchanged_sheets(old state, state, target_id)
  }

  if source_id == target_id {
    fail error.bad_request("that's the same carrier", code: "same_carrier")
  }

  var source = error.found(state.carriers.get(source_id))
  var target = state.carriers.get(target_id) else Carrier { ..source, sheets: [] }
  carrier.move_sheets(edit source, edit target, sheet_ids)
  for done, sheet_id in sheet_ids {
    invariant if (old state).is_valid() { state.has_gained(old state, 0, 0, 0) }
    invariant every i in 0..done { state.places.row(sheet_ids[i]) == :in_carrier(target_id) }
    invariant every key: Text {
      state.places.row(key) == (old state).places.row(key)
        or any i in 0..done { sheet_ids[i] == key }
    }

    state.places.put(sheet_id, :in_carrier(target_id))
  }

  save(edit state, source_id, source)
  save(edit state, target_id, target)
}

pub fn rework(edit state: State, id: Id, step_name: Str, now: Moment) {
  claim if succeeds and (old state).is_valid() { state.is_valid() }
  claim if succeeds { history.has_reworked_sheets(old state, state, id, now) }

  var returning = error.found(state.carriers.get(id))
  its_route = state.route_of(returning)
  step = returning.rework_step_named(step_name, its_route, now)
    else fail error.conflict("the route has no such step", code: "wrong_step")
  returning.rework(step, its_route.max_reworks, now)
  state.carriers.put(id, returning)
}

pub fn scrap(edit state: State, id: Id, sheet_ids: [Id], reason: ScrapReason, now: Moment) {
  claim if succeeds and (old state).is_valid() { state.is_valid() }
  claim if succeeds and (old state).is_valid() {
    history.has_unchanged_sheets(old state, state, id)
  }

  var holder = error.found(state.carriers.get(id))
  scrapped = holder.scrap(sheet_ids, reason, state.route_of(holder).max_reworks, now)
  for done, each in scrapped {
    invariant if (old state).is_valid() { state.has_gained(old state, 0, 0, done) }
    invariant every i in 0..done {
      if (old state).is_valid() {
        state.places.row(scrapped[i].id) == :scrapped(ending(holder, scrapped[i], now), reason)
      }
    }

    invariant every key: Text {
      state.places.row(key) == (old state).places.row(key)
        or any i in 0..done { scrapped[i].id == key }
    }

    state.places.put(each.id, :scrapped(ending(holder, each, now), reason))
  }

  state.totals.scrapped += scrapped.size
  save(edit state, id, holder)
}

pub fn stop(edit state: State, machine_id: Id, until: Moment?, now: Moment) {
  var machine = error.found(state.machines.get(machine_id))
  if until is some(time) and time <= now {
    fail error.conflict("that time has passed", code: "bad_time")
  }

  machine.stop(until, now)
  state.machines.put(machine_id, machine)
}

pub fn resume(edit state: State, machine_id: Id, now: Moment) {
  claim if succeeds and (old state).is_valid() { state.is_valid() }

  var machine = error.found(state.machines.get(machine_id))
  stoppage = machine.stoppage.take()
    else fail error.conflict("that machine isn't stopped", code: "not_stopped")
  state.machines.put(machine_id, machine)

  (id, _) = state.carrier_in(machine_id) else return
  _ = state.carriers.update(id, inside => {
    if edit inside.run is some(run) { run.ends = stoppage.delayed_end(run, now) }
  })
}

fn save(edit state: State, id: Id, take changed: Carrier) {
  if changed.sheets.is_empty() {
    state.carriers.remove(id)
  } else {
    state.carriers.put(id, changed)
  }
}

// A report names its step, so that one that's stale or sent twice can't be taken for the next step.
fn carrier_at(state: State, id: Id, step_name: Str) -> Carrier {
  found = error.found(state.carriers.get(id))
  if state.route_of(found).steps[found.step].name != step_name {
    fail error.conflict("the carrier is at another step", code: "wrong_step")
  }

  found
}

fn ending(holder: Carrier, ended: Sheet, at: Moment) -> Ending {
  Ending { route: holder.route, step: holder.step, reworks: ended.reworks, at }
}
