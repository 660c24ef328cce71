// Gathers from the stored data what the urgency order and the forecast need.
import ./factory/carrier { Carrier }
import ./factory/forecast { Breach, Snapshot, Station }
import ./factory/holds
import ./factory/route { Route }
import ./factory/urgency { Job, goes_before, is_in_time }
import ./state { State }

// The carriers that are waiting for a group of machines. One that holds an expired sheet can't
// start, so it has no place in the order.
pub data Queue { in_order: List<Job>, expired: List<Text> }

// Whether the job is a true picture of the stored carrier that has its id.
spec fn is_stored(job: Job, state: State, now: Moment) -> Bool {
  state.carriers.row(job.id) is some(holder)
    and state.routes.row(holder.route) is some(its_route)
    and job.stands_for(holder, its_route, now)
}

spec fn waits_for(state: State, id: Text, group: Str) -> Bool {
  state.carriers.row(id) is some(holder)
    and holder.run is none
    and state.routes.row(holder.route) is some(its_route)
    and its_route.steps.get(holder.step) is some(step)
    and step.group == group
}

spec fn holds_expired(state: State, id: Text, now: Moment) -> Bool {
  state.carriers.row(id) is some(holder) and any each in holder.sheets { not is_in_time(each, now) }
}

pub fn queue(state: State, group: Str, now: Moment) -> Queue {
  // The two lists have just the carriers that wait for this group.
  claim every job in result.in_order {
    is_stored(job, state, now)
      and waits_for(state, job.id, group)
      and not holds_expired(state, job.id, now)
  }

  claim every id in result.expired {
    waits_for(state, id, group) and holds_expired(state, id, now)
  }

  claim every id: Text {
    if waits_for(state, id, group) {
      result.expired.has(id) or any job in result.in_order { job.id == id }
    }
  }

  // Each is strictly ahead of the next, so none is there twice.
  claim every later in 0..result.in_order.size {
    every earlier in 0..later {
      goes_before(result.in_order[earlier], result.in_order[later])
    }
  }

  var routes = RouteCache {}, jobs = List<Job>(), expired = List<Text>()
  for row in state.carriers.all() {
    invariant routes.agrees_with(state)
    invariant every job in jobs {
      is_stored(job, state, now)
        and waits_for(state, job.id, group)
        and not holds_expired(state, job.id, now)
    }

    invariant every id in expired {
      waits_for(state, id, group) and holds_expired(state, id, now)
    }

    invariant every id: Text {
      if waits_for(state, id, group) {
        expired.has(id) or any job in jobs { job.id == id } or _rest.rows_left().has(id)
      }
    }

    invariant every job in jobs { not _rest.rows_left().has(job.id) }
    invariant every j in 0..jobs.size {
      every i in 0..j { jobs[i].id != jobs[j].id }
    }

    (id, carrier) = (row.key(), row.value())
    its_route = routes.get(state, carrier)
    if carrier.run is not none or its_route.steps[carrier.step].group != group { continue }
    if carrier.expired_count(now) > 0 {
      expired.push(id)
    } else {
      jobs.push(urgency.job_for(id, carrier, its_route, now) else panic("no sheet has expired"))
    }
  }

  Queue { in_order: urgency.in_order(jobs), expired }
}

pub fn snapshot(state: State, now: Moment) -> Snapshot {
  var routes = RouteCache {}, result = Snapshot { now, stations: Map(), waiting: [] }
  for row in state.machines.all() {
    machine = row.value()
    result.stations[row.key()] = Station {
      group: machine.group,
      free_at: machine.free_at(none, now),
    }
  }

  for row in state.carriers.all() {
    invariant routes.agrees_with(state)

    carrier = row.value()
    job = urgency.job_for(row.key(), carrier, routes.get(state, carrier), now)
    if carrier.run is some(run) {
      machine = state.machines.get(run.machine) else panic("a machine is never removed")
      result.stations[run.machine] = Station {
        group: machine.group,
        free_at: machine.free_at(run, now),
        job,
      }
    } else if job is some(waiting) and not waiting.clocks.is_empty() {
      result.waiting.push(waiting)
    }
  }

  result
}

// Returns why a waiting carrier that's in time may not start on a free machine, if it may not.
pub fn hold(state: State, id: Str, machine_id: Str, now: Moment) -> Breach? {
  waiting = state.carriers.get(id) else panic("the caller has found the carrier")
  job = urgency.job_for(id, waiting, Frozen.of(state.route_of(waiting)), now)
    else panic("no sheet has expired")
  holds.hold(snapshot(state, now), job, machine_id)
}

// Lets the jobs on a route share one copy of it.
type RouteCache { by_id: Map<Text, Frozen<Route>> = Map() }

spec fn RouteCache.agrees_with(self, state: State) -> Bool {
  every id, cached in @by_id { state.routes.row(id) is some(stored) and cached == stored }
}

fn RouteCache.get(edit self, state: State, holder: Carrier) -> Frozen<Route> {
  proved require @agrees_with(state)
  claim @agrees_with(state) and state.routes.row(holder.route) is some(stored) and result == stored

  @by_id.get_or_insert_by(holder.route, () => Frozen.of(state.route_of(holder)))
}
