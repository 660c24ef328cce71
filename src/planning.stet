// Gathers from the stored data what the urgency order and the forecast need.
import ./factory/carrier { Carrier }
import ./factory/forecast { Breach, Snapshot, Station }
import ./factory/holds
import ./factory/route { Route }
import ./factory/urgency { Job }
import ./state { State }

// The carriers that are waiting for a group of machines. One that holds an expired sheet can't
// start, so it has no place in the order.
pub data Queue { in_order: List<Job>, expired: List<Text> }

pub fn queue(state: State, group: Str, now: Moment) -> Queue {
  var routes = RouteCache {}, jobs = List<Job>(), expired = List<Text>()
  for row in state.carriers.all() {
    (id, carrier) = (row.key(), row.value())
    its_route = routes.get(state, carrier)
    if carrier.run is not none or its_route.steps[carrier.step].group != group { continue }
    if carrier.expired_count(now) > 0 {
      expired.push(id)
    } else {
      jobs.push(urgency.job_for(id, carrier, its_route, now) else panic("no sheet has expired"))
    }
  }

  Queue { in_order: urgency.in_order(jobs), expired }
}

pub fn snapshot(state: State, now: Moment) -> Snapshot {
  var routes = RouteCache {}, result = Snapshot { now, stations: Map(), waiting: [] }
  for row in state.machines.all() {
    machine = row.value()
    result.stations[row.key()] = Station {
      group: machine.group,
      free_at: machine.free_at(none, now),
    }
  }

  for row in state.carriers.all() {
    carrier = row.value()
    job = urgency.job_for(row.key(), carrier, routes.get(state, carrier), now)
    if carrier.run is some(run) {
      machine = state.machines.get(run.machine) else panic("a machine is never removed")
      result.stations[run.machine] = Station {
        group: machine.group,
        free_at: machine.free_at(run, now),
        job,
      }
    } else if job is some(waiting) and not waiting.clocks.is_empty() {
      result.waiting.push(waiting)
    }
  }

  result
}

// Returns why a waiting carrier that's in time may not start on a free machine, if it may not.
pub fn hold(state: State, id: Str, machine_id: Str, now: Moment) -> Breach? {
  waiting = state.carriers.get(id) else panic("the caller has found the carrier")
  job = urgency.job_for(id, waiting, Frozen.of(state.route_of(waiting)), now)
    else panic("no sheet has expired")
  holds.hold(snapshot(state, now), job, machine_id)
}

// Lets the jobs on a route share one copy of it.
type RouteCache { by_id: Map<Text, Frozen<Route>> = Map() }

fn RouteCache.get(edit self, state: State, holder: Carrier) -> Frozen<Route> {
  @by_id.get_or_insert_by(holder.route, () => Frozen.of(state.route_of(holder)))
}
