// The time that engineers want kept in hand under a route's limits. Margins can change while glass
// is under way, so they're kept apart from the route and from the sheets' clocks.
import ./route { Limit, Route, StepNumber }

// One route's margins, by the steps that their limits run between. A margin of 0 isn't kept.
pub data Margins { by_steps: Map<(StepNumber, StepNumber), Duration> = Map() }

pub fn Margins.on(self, limit: Limit) -> Duration { @by_steps.get((limit.from, limit.to)) else 0s }

pub fn Margins.set(edit self, from: StepNumber, to: StepNumber, margin: Duration) {
  // Each limit between those steps gets the margin, and no other limit's changes.
  claim every limit: Limit {
    @on(limit) == if limit.from == from and limit.to == to { margin } else { (old self).on(limit) }
  }

  if margin == 0s { _ = @by_steps.swap_remove((from, to)) } else { @by_steps[(from, to)] = margin }
}

// Whether each margin is for some limit of the route, and isn't over any limit that it's for.
pub fn Margins.fit(self, its_route: Route) -> Bool {
  @by_steps.all(((from, to), margin) => {
    its_route.limits.any(limit => limit.from == from and limit.to == to) and margin > 0s
  }) and its_route.limits.all(limit => @on(limit) <= limit.max_wait)
}
