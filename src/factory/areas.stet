// Divides the floor into areas that can't delay each other. Two groups of machines are in one area
// if a route that's in use waits for one and then the other, each under a limit. A carrier doesn't
// use the part of its route that it will never start.
import graph { UnionFind }
import ./job { Job }
import ./route { Route }
import ./snapshots { Snapshot }

pub type Areas { by_group: Map<Text, Size> }

pub fn Areas.of(floor: Snapshot) -> Areas {
  var numbers = Map<Text, Size>(), routes = Map<Text, InUse>()
  for job in floor.waiting { add_use(edit routes, floor, job) }

  for _, station in floor.stations {
    _ = numbers.get_or_insert(station.group, numbers.size)
    if station.job is some(job) { add_use(edit routes, floor, job) }
  }

  var joined = UnionFind.new()
  for _, used in routes {
    each = used.route
    for step in 1..used.step_count {
      if is_under_a_limit(each, step - 1) and is_under_a_limit(each, step) {
        _ = joined.union(numbers[each.steps[step - 1].group], numbers[each.steps[step].group])
      }
    }
  }

  for _, edit number in numbers { number = joined.find(number) }

  Areas { by_group: numbers }
}

// The first so many steps of a route.
type InUse { route: Frozen<Route>, step_count: Int = 0 }

fn add_use(edit routes: Map<Text, InUse>, floor: Snapshot, job: Job) {
  end = floor.never_starts(job) else job.route.steps.size
  if end == job.step { return }
  edit used = routes.get_or_insert_by(job.route_id, () => InUse { route: job.route })
  used.step_count = max(used.step_count, end)
}

// Every area's number is below this.
pub fn Areas.bound(self) -> Size { @by_group.size }

pub fn Areas.number_of(self, group: Str) -> Size {
  @by_group.get(group) else panic("a route is only added if its groups have machines")
}

fn is_under_a_limit(its_route: Route, step: Int) -> Bool {
  its_route.limits.any(limit => limit.from < step <= limit.to)
}
