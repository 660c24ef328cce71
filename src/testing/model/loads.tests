// The model's carriers, and the clocks that it finds to run out on them.
import /src/factory/breaches { Breach }
import /src/factory/margins { Margins, Yardstick }
import /src/factory/route { Limit, Route }
import /src/factory/sheet { WaitClock }
import /src/state { State }

// A carrier, with the clocks of each sheet that was in time when the forecast began.
pub data Load {
  id: Text,
  route: Route,
  margins: Margins,
  yardstick: Yardstick,
  step: Int,
  since: Moment,
  sheets: List<List<WaitClock>>,
  setback: Setback? = none,
}

// A carrier won't start `step` until it `resumes`, if ever, even if no other is waiting. Nothing on
// its way that will ever be free is still busy or stopped at `clear`. If it's held there,
// `held_with` has the clocks that are running.
pub data Setback { step: Int, resumes: Moment?, clear: Moment, held_with: List<WaitClock> = [] }

pub fn load_of(state: State, id: Str, now: Moment, yardstick: Yardstick = :limits) -> Load {
  holder = state.carriers.get(id) else panic("the test only asks about loaded carriers")
  sheets = holder.sheets
    .map(each => each.clocks)
    .filter(clocks => clocks.all(clock => now - clock.started <= clock.limit.max_wait))
  Load {
    id,
    route: state.route_of(holder),
    margins: state.margins_of(holder.route),
    yardstick,
    step: holder.step,
    since: holder.waiting_since,
    sheets,
  }
}

pub fn Load.clocks(self) -> List<WaitClock> { @sheets.flat_map(clocks => clocks) }

pub fn Load.never_starts(self, step: Int) -> Bool {
  @setback is some(set) and set.resumes is none and set.step <= step
}

pub fn Load.is_held(self, now: Moment) -> Bool {
  @setback is some(set) and set.step == @step and set.resumes is some(at) and now < at
}

pub fn Load.group(self) -> Str { @route.steps[@step].group }

// The load once its step has stopped the clocks that end there.
pub fn Load.started(self) -> Load {
  Load { ..self, sheets: @sheets.map(clocks => clocks.filter(clock => clock.limit.to != @step)) }
}

pub fn Load.finished(self, now: Moment) -> Load {
  begun = @route.limits
    .filter(limit => limit.from == @step)
    .map(limit => WaitClock { limit, started: now })
  Load { ..self, step: @step + 1, since: now, sheets: @sheets.map(clocks => clocks + begun) }
}

pub fn Load.time_for(self, step: Int) -> Duration {
  @route.steps[step].per_carrier + @route.steps[step].per_sheet * @sheets.size
}

fn Load.margin_on(self, limit: Limit) -> Duration {
  @margins.by_steps.get((limit.from, limit.to)) else 0s
}

// The limit less its margin, or the carrier's own time between the steps, up to the limit.
pub fn Load.allowed(self, limit: Limit) -> Duration {
  if @yardstick is :limits { return limit.max_wait }
  aimed = limit.max_wait - @margin_on(limit)
  var own = 0s
  for step in limit.from + 1..limit.to { own += @time_for(step) }

  if own <= aimed { aimed } else if own <= limit.max_wait { own } else { limit.max_wait }
}

pub fn Load.lapse(self, sheet: Int, clock: WaitClock, wait: Duration?) -> Lapse {
  (due, margin) = (clock.started + @allowed(clock.limit), @margin_on(clock.limit))
  Lapse { carrier: @id, sheet, step: @step, clock, due, margin, yardstick: @yardstick, wait }
}

// The order goes by the real limits, whatever the load is judged by.
pub fn Load.latest_start(self, is_for_order: Bool = false) -> Moment? {
  @clocks()
    .map(clock => {
      var latest = clock.started
        + if is_for_order { clock.limit.max_wait } else { @allowed(clock.limit) }
      for step in @step..clock.limit.to { latest -= @time_for(step) }

      latest
    })
    .min()
}

// The machine time of this step and later ones, for as long as a clock would be running.
pub fn Load.work_from(self, first: Int) -> Duration {
  limits = @clocks().map(clock => clock.limit) + @route.limits.filter(limit => limit.from >= @step)
  var work = 0s, step = first
  while limits.any(limit => limit.from < step <= limit.to) and not @never_starts(step) {
    work += @time_for(step)
    step += 1
  }

  work
}

// A clock that runs out on one of a carrier's sheets, at the first step that the sheet can't reach
// in time. It has no `wait` if the sheet never gets through that step.
pub data Lapse {
  carrier: Text,
  sheet: Int,
  step: Int,
  clock: WaitClock,
  due: Moment,
  margin: Duration,
  yardstick: Yardstick,
  wait: Duration?,
}

pub fn Lapse.is_on_sheet_of(self, other: Lapse) -> Bool {
  @carrier == other.carrier and @sheet == other.sheet
}

// The breaches that it would be right to name for these lapses, as NOTES.md has it.
pub fn nameable(lapses: [Lapse]) -> List<Breach> {
  lapses
    .filter(lapse => lapses.all(other => {
      if other.carrier != lapse.carrier { return true }
      if other.step != lapse.step { return other.step > lapse.step }
      is_rival = lapse.wait is none or other.clock.limit == lapse.clock.limit
      not is_rival or other.due >= lapse.due
    }))
    .map(lapse => Breach {
      carrier: lapse.carrier,
      limit: lapse.clock.limit,
      wait: lapse.wait,
      margin: lapse.margin,
      judged_by: lapse.yardstick,
    })
}
