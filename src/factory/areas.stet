// Divides the floor into areas that can't delay each other. Two groups of machines are in one area
// if a route that's in use waits for one and then the other, each under a limit.
import graph { UnionFind }
import ./forecast { Snapshot }
import ./route { Route }

pub type Areas { by_group: Map<Text, Size> }

pub fn Areas.of(floor: Snapshot) -> Areas {
  var numbers = Map<Text, Size>(), routes = Map<Text, Frozen<Route>>()
  for job in floor.waiting { _ = routes.get_or_insert_by(job.route_id, () => job.route) }

  for _, station in floor.stations {
    _ = numbers.get_or_insert(station.group, numbers.size)
    if station.job is some(job) { _ = routes.get_or_insert_by(job.route_id, () => job.route) }
  }

  var joined = UnionFind.new()
  for _, each in routes {
    for step in 1..each.steps.size {
      if is_under_a_limit(each, step - 1) and is_under_a_limit(each, step) {
        _ = joined.union(numbers[each.steps[step - 1].group], numbers[each.steps[step].group])
      }
    }
  }

  for _, edit number in numbers { number = joined.find(number) }

  Areas { by_group: numbers }
}

// Every area's number is below this.
pub fn Areas.bound(self) -> Size { @by_group.size }

pub fn Areas.number_of(self, group: Str) -> Size {
  @by_group.get(group) else panic("a route is only added if its groups have machines")
}

fn is_under_a_limit(its_route: Route, step: Int) -> Bool {
  its_route.limits.any(limit => limit.from < step <= limit.to)
}
