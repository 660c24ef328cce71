// Gathers from the stored data what the urgency order and the forecast need.
import ./factory/breaches { Breach }
import ./factory/carrier { Carrier }
import ./factory/find_setbacks { setbacks_on }
import ./factory/holds
import ./factory/job { Job, is_in_time, job_for }
import ./factory/margins { Margins }
import ./factory/route { Route }
import ./factory/snapshots { Snapshot, Station }
import ./factory/urgency { goes_before }
import ./state { State }

// The carriers that are waiting for a group of machines. One that holds an expired sheet can't
// start, so it has no place in the order.
pub data Queue { in_order: List<Job>, expired: List<Text> }

// Whether the job is a true picture of the stored carrier that has its id.
spec fn is_stored(job: Job, state: State, now: Moment) -> Bool {
  state.carriers.row(job.id) is some(holder)
    and state.routes.row(holder.route) is some(its_route)
    and job.stands_for(holder, its_route, now)
    and job.margins == state.margins_of(holder.route)
}

pub spec fn waits_for(state: State, id: Text, group: Str) -> Bool {
  state.carriers.row(id) is some(holder)
    and holder.run is none
    and state.routes.row(holder.route) is some(its_route)
    and its_route.steps.get(holder.step) is some(step)
    and step.group == group
}

spec fn holds_expired(state: State, id: Text, now: Moment) -> Bool {
  state.carriers.row(id) is some(holder) and any each in holder.sheets { not is_in_time(each, now) }
}

pub fn queue(state: State, group: Str, now: Moment) -> Queue {
  // The two lists have just the carriers that wait for this group.
  claim every job in result.in_order {
    is_stored(job, state, now)
      and waits_for(state, job.id, group)
      and not holds_expired(state, job.id, now)
  }

  claim every id in result.expired {
    waits_for(state, id, group) and holds_expired(state, id, now)
  }

  claim every id: Text {
    if waits_for(state, id, group) {
      result.expired.has(id) or any job in result.in_order { job.id == id }
    }
  }

  // Each is strictly ahead of the next, so none is there twice.
  claim every later in 0..result.in_order.size {
    every earlier in 0..later {
      goes_before(result.in_order[earlier], result.in_order[later])
    }
  }

  var routes = RouteCache {}, jobs = List<Job>(), expired = List<Text>()
  for row in state.carriers.all() {
    invariant every job in jobs {
      is_stored(job, state, now)
        and waits_for(state, job.id, group)
        and not holds_expired(state, job.id, now)
    }

    invariant every id: Text {
      if waits_for(state, id, group) {
        expired.has(id) or any job in jobs { job.id == id } or _rest.rows_left().has(id)
      }
    }

    invariant every job in jobs { not _rest.rows_left().has(job.id) }
    invariant has_no_repeats(jobs)

    (id, carrier) = (row.key(), row.value())
    its_route = routes.get(state, carrier)
    if carrier.run is not none or its_route.steps[carrier.step].group != group { continue }
    if carrier.expired_count(now) > 0 {
      expired.push(id)
    } else {
      job = job_for(id, carrier, its_route, routes.margins(state, carrier), now)
      jobs.push(job else panic("no sheet has expired"))
    }
  }

  Queue { in_order: urgency.in_order(jobs), expired }
}

pub spec fn is_in_machine(state: State, id: Text, machine_id: Text) -> Bool {
  state.carriers.row(id) is some(holder) and holder.run is some(run) and run.machine == machine_id
}

// Whether the station is the stored machine with the carrier `id` in it.
spec fn shows_run(station: Station, state: State, machine_id: Text, id: Text, now: Moment) -> Bool {
  state.machines.row(machine_id) is some(machine)
    and state.carriers.row(id) is some(holder)
    and is_in_machine(state, id, machine_id)
    and station.group == machine.group
    and station.free_at == machine.free_at(holder.run, now)
    and if station.job is some(job) {
      job.id == id and is_stored(job, state, now)
    } else {
      every each in holder.sheets { not is_in_time(each, now) }
    }
}

spec fn shows_idle(station: Station, state: State, machine_id: Text, now: Moment) -> Bool {
  state.machines.row(machine_id) is some(machine)
    and station.group == machine.group
    and station.free_at == machine.free_at(none, now)
    and station.job is none
}

spec fn waits_under_a_limit(state: State, id: Text, now: Moment) -> Bool {
  state.carriers.row(id) is some(holder)
    and holder.run is none
    and any each in holder.sheets { is_in_time(each, now) and not each.clocks.is_empty() }
}

// Whether the snapshot has just the stored machines, what's in each, and each carrier that's
// waiting under a limit, once.
spec fn is_true_picture(floor: Snapshot, state: State, now: Moment) -> Bool {
  floor.now == now
    and every machine_id: Text {
      floor.stations.has(machine_id) == (state.machines.row(machine_id) is not none)
    }
    and every machine_id, station in floor.stations {
      any id: Text { shows_run(station, state, machine_id, id, now) }
        or (shows_idle(station, state, machine_id, now)
          and every id: Text { not is_in_machine(state, id, machine_id) })
    }
    and every job in floor.waiting {
      is_stored(job, state, now) and waits_under_a_limit(state, job.id, now)
    }
    and every id: Text {
      if waits_under_a_limit(state, id, now) {
        any job in floor.waiting { job.id == id }
      }
    }
    and has_no_repeats(floor.waiting)
}

spec fn has_no_repeats(jobs: [Job]) -> Bool {
  every j in 0..jobs.size {
    every i in 0..j { jobs[i].id != jobs[j].id }
  }
}

pub fn snapshot(state: State, now: Moment) -> Snapshot {
  claim is_true_picture(result, state, now)

  var routes = RouteCache {}, result = Snapshot { now, stations: Map(), waiting: [] }
  for row in state.machines.all() {
    invariant every machine_id: Text {
      result.stations.has(machine_id)
        == (state.machines.row(machine_id) is not none and not _rest.rows_left().has(machine_id))
    }

    invariant every machine_id, station in result.stations {
      shows_idle(station, state, machine_id, now)
    }

    machine = row.value()
    result.stations[row.key()] = Station {
      group: machine.group,
      free_at: machine.free_at(none, now),
      is_stopped: machine.stoppage is not none,
    }
  }

  for row in state.carriers.all() {
    invariant routes.agrees_with(state)
    invariant every machine_id: Text {
      result.stations.has(machine_id) == (state.machines.row(machine_id) is not none)
    }

    invariant every machine_id, station in result.stations {
      any id: Text { shows_run(station, state, machine_id, id, now) }
        or (shows_idle(station, state, machine_id, now) and every id: Text {
          not is_in_machine(state, id, machine_id) or _rest.rows_left().has(id)
        })
    }

    invariant every job in result.waiting {
      is_stored(job, state, now)
        and waits_under_a_limit(state, job.id, now)
        and not _rest.rows_left().has(job.id)
    }

    invariant every id: Text {
      if waits_under_a_limit(state, id, now) {
        _rest.rows_left().has(id) or any job in result.waiting { job.id == id }
      }
    }

    invariant has_no_repeats(result.waiting)

    carrier = row.value()
    (its_route, its_margins) = (routes.get(state, carrier), routes.margins(state, carrier))
    job = job_for(row.key(), carrier, its_route, its_margins, now)
    if carrier.run is some(run) {
      machine = state.machines.get(run.machine) else panic("a machine is never removed")
      result.stations[run.machine] = Station {
        group: machine.group,
        free_at: machine.free_at(run, now),
        is_stopped: machine.stoppage is not none,
        job,
      }
    } else if job is some(waiting) and not waiting.clocks.is_empty() {
      result.waiting.push(waiting)
    }
  }

  result.setbacks = setbacks_on(result)
  result
}

// Returns why a waiting carrier that's in time may not start on a free machine, if it may not.
pub fn hold(state: State, id: Str, machine_id: Str, now: Moment) -> Breach? {
  claim any holds.hold(floor, job, machine) returned answer {
    answer == result
      and machine == machine_id
      and job.id == id
      and is_stored(job, state, now)
      and is_true_picture(floor, state, now)
  }

  waiting = state.carriers.get(id) else panic("the caller has found the carrier")
  its_margins = Frozen.of(state.margins_of(waiting.route))
  job = job_for(id, waiting, Frozen.of(state.route_of(waiting)), its_margins, now)
    else panic("no sheet has expired")
  holds.hold(snapshot(state, now), job, machine_id)
}

// Lets the jobs on a route share one copy of it, and of its margins.
type RouteCache {
  by_id: Map<Text, Frozen<Route>> = Map(),
  margins_by_id: Map<Text, Frozen<Margins>> = Map(),
}

spec fn RouteCache.agrees_with(self, state: State) -> Bool {
  every id, cached in @by_id { state.routes.row(id) is some(stored) and cached == stored }
    and every id, cached in @margins_by_id { cached == state.margins_of(id) }
}

fn RouteCache.get(edit self, state: State, holder: Carrier) -> Frozen<Route> {
  proved require @agrees_with(state)
  claim @agrees_with(state) and state.routes.row(holder.route) is some(stored) and result == stored

  @by_id.get_or_insert_by(holder.route, () => Frozen.of(state.route_of(holder)))
}

fn RouteCache.margins(edit self, state: State, holder: Carrier) -> Frozen<Margins> {
  proved require @agrees_with(state)
  claim @agrees_with(state) and result == state.margins_of(holder.route)

  @margins_by_id.get_or_insert_by(holder.route, () => Frozen.of(state.margins_of(holder.route)))
}
