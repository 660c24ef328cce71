// Small random factories with no glass in them yet, for tests to share.
import random
import ../factory/machine { Machine }
import ../factory/margins { Margins }
import ../factory/route { Limit, Route, Step }
import ../state { State }

pub const step_count = 5

// Groups recur along a route, and limits overlap and follow on from each other.
fn random_route(edit rng: random.Rng, groups: [Int], has_long_limits: Bool) -> Route {
  steps = List.filled_by(step_count, at => Step {
    name: "step{at}",
    group: "g{groups[rng.below(groups.size)]}",
    per_carrier: (1 + rng.below(4)) * 1m,
    per_sheet: rng.below(2) * 1m,
  })

  var result = Route { steps, limits: [], max_reworks: rng.below(3) }
  times = result.timeline(3)
  for _ in 0..1 + rng.below(3) {
    first = rng.below(step_count - 1)
    last = first + 1 + rng.below(step_count - 1 - first)
    spare = rng.below(if has_long_limits and rng.below(2) == 0 { 120 } else { 10 }) * 1m
    result.limits.push(Limit {
      from: first,
      to: last,
      max_wait: times[last] - times[first + 1] + spare,  // enough for three sheets
      rework_at: if rng.below(4) == 0 { none } else { rng.below(first + 1) },
    })
  }

  result
}

// Two routes, which share three groups of machines. Machine mN is in group gN. Long limits give
// carriers the time to give way, but not always.
pub fn random_factory(edit rng: random.Rng, has_long_limits: Bool = false) -> State {
  var state = State {}
  for at in 0..3 + rng.below(3) { state.machines.put("m{at}", Machine { group: "g{at % 3}" }) }

  for id in ["r0", "r1"] {
    state.routes.put(id, random_route(edit rng, [0, 1, 2], has_long_limits))
  }

  state
}

// Two routes that share no machine, and a third that joins their areas while it's in use.
pub fn bridged_factory(edit rng: random.Rng) -> State {
  var state = State {}
  for at in 0..4 + rng.below(2) { state.machines.put("m{at}", Machine { group: "g{at % 4}" }) }

  state.routes.put("r0", random_route(edit rng, [0, 1], true))
  state.routes.put("r1", random_route(edit rng, [2, 3], true))
  state.routes.put("r2", random_route(edit rng, [0, 1, 2, 3], true))
  state
}

// Gives most limits a margin, which may be small, or anything up to the whole limit.
pub fn set_random_margins(edit state: State, edit rng: random.Rng) {
  for (id, its_route) in state.routes.all().to_list() {
    var chosen = Margins {}
    for limit in its_route.limits {
      alike = its_route.limits.filter(other => other.from == limit.from and other.to == limit.to)
      most = alike.map(other => other.max_wait.seconds() / 60).min() else panic("it's like itself")
      minutes = match rng.below(6) {
        0 => 0
        1 => most
        2 | 3 => rng.below(min(most, 5) + 1)
        else => rng.below(most + 1)
      }

      chosen.set(limit.from, limit.to, minutes * 1m)
    }

    state.margins.put(id, chosen)
  }
}
