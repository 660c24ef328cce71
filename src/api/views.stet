// How carriers and sheets are shown to clients.
import json { Json }
import /src/factory/breaches { Breach }
import /src/factory/carrier { Carrier }
import /src/factory/route { Route }
import /src/factory/sheet { Sheet }
import /src/state { State }

pub data CarrierSummary is Json {
  id: Text,
  route: Text,
  step: Text,
  machine: Text?,
  sheet_count: Int,
  expired_count: Int,
  deadline: Moment?,
}

pub fn summary(state: State, id: Str, shown: Carrier, now: Moment) -> CarrierSummary {
  CarrierSummary {
    id,
    route: shown.route,
    step: state.route_of(shown).steps[shown.step].name,
    machine: shown.run?.machine,
    sheet_count: shown.sheets.size,
    expired_count: shown.expired_count(now),
    deadline: shown.deadline(),
  }
}

pub data ClockView { from: Text, to: Text, started: Moment, deadline: Moment }

pub data SheetView is Json {
  id: Text,
  reworks: Int,
  verdict: Text,
  rework_at: Text?,
  clocks: List<ClockView>,
}

pub fn sheet_view(shown: Sheet, its_route: Route, now: Moment) -> SheetView {
  steps = its_route.steps
  verdict = shown.verdict(its_route.max_reworks, now)
  SheetView {
    id: shown.id,
    reworks: shown.reworks,
    verdict: match verdict {
      :in_time => "in_time"
      :rework(_) => "rework"
      :scrap => "scrap"
    },
    rework_at: if verdict is :rework(step) { steps[step].name } else { none },
    clocks: shown.clocks.map(clock => ClockView {
      from: steps[clock.limit.from].name,
      to: steps[clock.limit.to].name,
      started: clock.started,
      deadline: clock.deadline(),
    }),
  }
}

// A limit that would break, and the carrier that it runs on.
pub data BreachView {
  carrier: Text,
  from: Text,
  to: Text,
  max_seconds: Int,
  margin_seconds: Int?,
  projected_seconds: Int?,
}

// Why a carrier is held, which may be for another. It shows the margin if it's held for a target.
pub fn hold_view(state: State, breach: Breach) -> BreachView {
  breach_view(state, breach, shows_margin: breach.judged_by is :targets)
}

pub fn breach_view(state: State, breach: Breach, shows_margin: Bool) -> BreachView {
  late = state.carriers.get(breach.carrier) else panic("a forecast only has stored carriers")
  steps = state.route_of(late).steps
  BreachView {
    carrier: breach.carrier,
    from: steps[breach.limit.from].name,
    to: steps[breach.limit.to].name,
    max_seconds: breach.limit.max_wait.seconds(),
    margin_seconds: if shows_margin { breach.margin.seconds() } else { none },
    projected_seconds: breach.wait.map(wait => wait.micros().ceil_div(1_000_000)),
  }
}
