// Gathers from the stored data what the urgency order needs.
import ./factory/carrier { Carrier }
import ./factory/route { Route }
import ./factory/urgency { Job }
import ./state { State }

// The carriers that are waiting for a group of machines. One that holds an expired sheet can't
// start, so it has no place in the order.
pub data Queue { in_order: List<Job>, expired: List<Text> }

pub fn queue(state: State, group: Str, now: Moment) -> Queue {
  var routes = RouteCache {}, jobs = List<Job>(), expired = List<Text>()
  for row in state.carriers.all() {
    (id, carrier) = (row.key(), row.value())
    its_route = routes.get(state, carrier)
    if carrier.run is not none or its_route.steps[carrier.step].group != group { continue }
    if carrier.expired_count(now) > 0 {
      expired.push(id)
    } else {
      jobs.push(urgency.job_for(id, carrier, its_route, now) else panic("no sheet has expired"))
    }
  }

  Queue { in_order: urgency.in_order(jobs), expired }
}

// Lets the jobs on a route share one copy of it.
type RouteCache { by_id: Map<Text, Frozen<Route>> = Map() }

fn RouteCache.get(edit self, state: State, holder: Carrier) -> Frozen<Route> {
  @by_id.get_or_insert_by(holder.route, () => Frozen.of(state.route_of(holder)))
}
