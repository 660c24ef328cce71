// Small random factories with no glass in them yet, for tests to share.
import random
import ./factory/machine { Machine }
import ./factory/route { Limit, Route, Step }
import ./state { State }

pub const step_count = 5

// Groups recur along a route, and limits overlap and follow on from each other.
fn random_route(edit rng: random.Rng, has_long_limits: Bool) -> Route {
  steps = List.filled_by(step_count, at => Step {
    name: "step{at}",
    group: "g{rng.below(3)}",
    per_carrier: (1 + rng.below(4)) * 1m,
    per_sheet: rng.below(2) * 1m,
  })

  var result = Route { steps, limits: [], max_reworks: rng.below(3) }
  times = result.timeline(3)
  for _ in 0..1 + rng.below(3) {
    first = rng.below(step_count - 1)
    last = first + 1 + rng.below(step_count - 1 - first)
    spare = rng.below(if has_long_limits and rng.below(2) == 0 { 120 } else { 10 }) * 1m
    result.limits.push(Limit {
      from: first,
      to: last,
      max_wait: times[last] - times[first + 1] + spare,  // enough for three sheets
      rework_at: if rng.below(4) == 0 { none } else { rng.below(first + 1) },
    })
  }

  result
}

// Two routes, which share three groups of machines. Machine mN is in group gN. Long limits give
// carriers the time to give way, but not always.
pub fn random_factory(edit rng: random.Rng, has_long_limits: Bool = false) -> State {
  var state = State {}
  for at in 0..3 + rng.below(3) { state.machines.put("m{at}", Machine { group: "g{at % 3}" }) }

  for id in ["r0", "r1"] {
    state.routes.put(id, random_route(edit rng, has_long_limits))
  }

  state
}
