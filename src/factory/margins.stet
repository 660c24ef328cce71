// The time that engineers want kept in hand under a route's limits. Margins can change while glass
// is under way, so they're kept apart from the route and from the sheets' clocks.
import ./route { Limit, Route, StepNumber }

// One route's margins, by the steps that their limits run between. A margin of 0 isn't kept.
pub data Margins { by_steps: Map<(StepNumber, StepNumber), Duration> = Map() }

pub fn Margins.on(self, limit: Limit) -> Duration { @by_steps.get((limit.from, limit.to)) else 0s }

pub fn Margins.is_empty(self) -> Bool {
  claim if result {
    every limit: Limit { @on(limit) == 0s }
  }

  @by_steps.is_empty()
}

pub fn Margins.set(edit self, from: StepNumber, to: StepNumber, margin: Duration) {
  // Each limit between those steps gets the margin, and no other limit's changes.
  claim every limit: Limit {
    @on(limit) == if limit.from == from and limit.to == to { margin } else { (old self).on(limit) }
  }

  if margin == 0s { _ = @by_steps.swap_remove((from, to)) } else { @by_steps[(from, to)] = margin }
}

// Whether each margin is for some limit of the route, and isn't over any limit that it's for.
pub fn Margins.fit(self, its_route: Route) -> Bool {
  @by_steps.all(((from, to), margin) => {
    its_route.limits.any(limit => limit.from == from and limit.to == to) and margin > 0s
  }) and its_route.limits.all(limit => @on(limit) <= limit.max_wait)
}

// What a forecast judges each wait by.
pub type Yardstick = limits | targets

// The wait to aim for, for a carrier whose steps inside the limit take `own_time`.
pub fn target(limit: Limit, margin: Duration, own_time: Duration) -> Duration {
  spec less_margin = limit.max_wait - margin
  claim if own_time <= less_margin <= limit.max_wait { result == less_margin }
  claim if less_margin < own_time <= limit.max_wait { result == own_time }

  // It never allows more than the limit, or takes more than the margin.
  claim result <= limit.max_wait
  claim if margin >= 0s { result >= less_margin }

  // A carrier that never queues keeps its target, unless it would break the limit itself.
  claim own_time <= result or result == limit.max_wait

  min(max(limit.max_wait - margin, own_time), limit.max_wait)
}
