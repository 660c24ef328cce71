// A carrier holds sheets that are all at the same step of the same route.
import error
import ./names { Id }
import ./route { Route, StepNumber }
import ./sheet { Sheet, clocks_started_by, has_run_out }

pub const max_sheets = 100

pub type ScrapReason = expired | damaged

// A step that's under way. `ends` is an estimate, and only an operator's report finishes the step.
// `sheets_before` has the sheets as they were before the start stopped their clocks. It's empty in
// a run that was saved before starts could be cancelled, and frozen so that forecasts don't copy
// it.
pub data Run {
  machine: Id,
  started: Moment,
  ends: Moment,
  sheets_before: Frozen<List<Sheet>> = Frozen.of([]),
}

// A carrier that has no `run` is waiting for `step`.
pub data Carrier {
  route: Id,
  step: StepNumber,
  waiting_since: Moment,
  run: Run? = none,
  sheets: List<Sheet>,
}

pub fn Carrier.expired_count(self, now: Moment) -> Int {
  claim result == @sheets.count(each => each.clocks.any(clock => has_run_out(clock, now)))

  @sheets.count(each => each.has_expired(now))
}

// The earliest deadline of any of its sheets, or none if no clock is running.
pub fn Carrier.deadline(self) -> Moment? {
  @sheets.flat_map(each => each.clocks.map(clock => clock.deadline())).min()
}

pub fn Carrier.check_waiting(self) {
  if @run is not none {
    fail error.conflict("the carrier is in a machine", code: "in_machine")
  }
}

// Begins the step that the carrier is waiting for.
pub fn Carrier.start(edit self, take run: Run) {
  // A waiting carrier is refused exactly when a clock of one of its sheets has run out.
  claim fails
    == (old @run is not none or any each in old @sheets {
      any clock in each.clocks { has_run_out(clock, (old run).started) }
    })

  // Only the clocks that end at this step stop, so an outer limit runs on.
  claim if succeeds {
    self == Carrier { ..old self, run: @run, sheets: @sheets }
      and @run == Run { ..old run, sheets_before: Frozen.of(old @sheets) }
  }

  claim @sheets.size == old @sheets.size
  claim if succeeds {
    every i, was in old @sheets {
      @sheets[i].id == was.id
        and @sheets[i].reworks == was.reworks
        and @sheets[i].clocks == was.clocks.filter(clock => clock.limit.to != @step)
    }
  }

  @check_waiting()
  if @sheets.any(each => each.has_expired(run.started)) {
    fail error.conflict("the carrier holds expired sheets", code: "expired")
  }

  @run = Run { ..run, sheets_before: Frozen.of(@sheets) }
  for edit each in @sheets { each.start_step(@step) }
}

// Undoes a start. The glass never had its step, so the clocks that the start stopped have been
// running all along.
pub fn Carrier.cancel(edit self, its_route: Route) {
  // The carrier keeps its step and its wait, and each sheet its rework count.
  claim if succeeds { self == Carrier { ..old self, run: none, sheets: @sheets } }
  claim @sheets.size == old @sheets.size
  claim every i, was in old @sheets {
    @sheets[i].id == was.id and @sheets[i].reworks == was.reworks
  }

  // Each sheet has the clocks that it had before the start.
  claim if succeeds and old @run is some(undone) {
    every i, was in old @sheets {
      @sheets[i].clocks == (undone.sheet_before(was.id)?.clocks else was.clocks)
    }
  }

  // It's refused only if there's no start, or the clocks that it may have stopped weren't kept.
  claim succeeds
    == (old @run is some(undone)
      and (every limit in its_route.limits { limit.to != old @step }
        or every was in old @sheets { undone.sheet_before(was.id) is not none }))

  run = @run else fail error.conflict("that step hasn't started", code: "not_started")
  ends_a_limit = its_route.limits.any(limit => limit.to == @step)
  if ends_a_limit and @sheets.any(each => run.sheet_before(each.id) is none) {
    fail error.conflict("the clocks that this start stopped weren't kept", code: "clocks_unknown")
  }

  for edit each in @sheets {
    if run.sheet_before(each.id) is some(was) { each.clocks = was.clocks }
  }

  @run = none
}

fn Run.sheet_before(self, id: Str) -> Sheet? { @sheets_before.first_where(each => each.id == id) }

// A start can always be cancelled, and glass gains no time by it, and loses none.
pub fn cancel_undoes_start(waiting: Carrier, run: Run, its_route: Route) -> Bool {
  proved require every j in 0..waiting.sheets.size {
    every i in 0..j { waiting.sheets[i].id != waiting.sheets[j].id }
  }

  claim succeeds and result

  var changed = copy waiting
  changed.start(run) catch _ { return true }
  changed.cancel(its_route)
  changed == waiting
}

// Ends a step that isn't the route's last, and waits for the next.
pub fn Carrier.advance(edit self, its_route: Route, at: Moment) {
  require @step + 1 < its_route.steps.size <= route.max_steps

  // Each sheet keeps its rework count and its clocks, and gains just those that this step starts.
  claim @sheets.size == old @sheets.size
  claim every i, was in old @sheets {
    @sheets[i].id == was.id
      and @sheets[i].reworks == was.reworks
      and @sheets[i].clocks == was.clocks + clocks_started_by(its_route.limits, old @step, at)
  }

  claim @route == old @route and @step == old @step + 1 and @run is none and @waiting_since == at

  for edit each in @sheets { each.finish_step(its_route.limits, @step, at) }

  @step += 1
  @run = none
  @waiting_since = at
}

// Takes out the sheets that have these ids.
pub fn Carrier.unload(edit self, ids: [Id]) -> List<Sheet> {
  claim fails == any id in ids {
    every each in old @sheets { each.id != id }
  }

  claim if succeeds { result == (old @sheets).filter(each => ids.has(each.id)) }
  claim if succeeds {
    @sheets == (old @sheets).filter(each => not ids.has(each.id))
  }

  claim if succeeds { @sheets.size + result.size == old @sheets.size }

  if not ids.all(id => @sheets.any(each => each.id == id)) {
    fail error.conflict("one of those sheets isn't in the carrier", code: "not_in_carrier")
  }

  taken = @sheets.filter(each => ids.has(each.id))
  @sheets.retain(each => not ids.has(each.id))
  taken
}

// A split is a move into an empty carrier, and a merge is a move into one that holds sheets.
pub fn move_sheets(edit source: Carrier, edit target: Carrier, ids: [Id]) {
  // The named sheets move whole, with their clocks and rework counts, and the others are untouched.
  claim if succeeds {
    source.sheets == (old source.sheets).filter(each => not ids.has(each.id))
      and target.sheets == old target.sheets + (old source.sheets).filter(each => ids.has(each.id))
  }

  // No sheet gets past a step, or off its route, by changing carriers.
  claim if succeeds {
    target.route == old source.route and target.step == old source.step
  }

  // A merged carrier has waited as long as the older of the two.
  claim if succeeds {
    target.waiting_since == min(old target.waiting_since, old source.waiting_since)
      and source.waiting_since == old source.waiting_since
  }

  // It's refused only for one of these reasons.
  claim fails
    == (old source.run is not none
      or old target.run is not none
      or old source.route != old target.route
      or old source.step != old target.step
      or any id in ids {
        every each in old source.sheets { each.id != id }
      }
      or old target.sheets.size + (old source.sheets).count(each => ids.has(each.id)) > max_sheets)

  source.check_waiting()
  target.check_waiting()
  if source.route != target.route or source.step != target.step {
    fail error.conflict("the carriers aren't at the same step of one route", code: "different_step")
  }

  target.sheets += source.unload(ids)
  if target.sheets.size > max_sheets {
    fail error.conflict("a carrier holds at most {max_sheets} sheets", code: "carrier_full")
  }

  target.waiting_since = min(target.waiting_since, source.waiting_since)
}

// If several steps have the name (see `Route.steps_named`), the one that's due for rework is meant.
pub fn Carrier.rework_step_named(self, name: Str, its_route: Route, now: Moment) -> Int? {
  named = its_route.steps_named(name)
  verdict = @sheets.first()?.verdict(its_route.max_reworks, now)
  if verdict is some(:rework(due)) and named.has(due) { due } else { named.first() }
}

// Sends the whole carrier back to `step`, which has to be the verdict on every sheet in it.
pub fn Carrier.rework(edit self, step: StepNumber, max_reworks: Int, now: Moment) {
  claim fails
    == (old @run is not none
      or any each in old @sheets { each.verdict(max_reworks, now) != :rework(step) })

  // Afterward no sheet is over its allowance, or still expired.
  claim if succeeds {
    every each in @sheets { each.reworks <= max_reworks }
  }

  claim if succeeds {
    every each in @sheets {
      every clock in each.clocks { not has_run_out(clock, now) }
    }
  }

  // It counts once for each sheet, and a clock from a step that isn't repeated runs on.
  claim @sheets.size == old @sheets.size
  claim if succeeds {
    every i, was in old @sheets {
      @sheets[i].id == was.id
        and @sheets[i].reworks == was.reworks + 1
        and @sheets[i].clocks == was.clocks.filter(clock => clock.limit.from < step)
    }
  }

  claim if succeeds {
    self == Carrier { ..old self, step, waiting_since: now, sheets: @sheets }
  }

  @check_waiting()
  if @sheets.any(each => each.verdict(max_reworks, now) != :rework(step)) {
    fail error.conflict(
      "not every sheet needs rework at that step, so move or scrap the others first",
      code: "wrong_verdict",
    )
  }

  for edit each in @sheets { each.send_back(step) }

  @step = step
  @waiting_since = now
}

// Takes out sheets to be scrapped. Glass can break anywhere, so the carrier may be in a machine.
pub fn Carrier.scrap(
  edit self,
  ids: [Id],
  reason: ScrapReason,
  max_reworks: Int,
  now: Moment,
) -> List<Sheet> {
  claim if succeeds and reason is :expired {
    every each in result { each.verdict(max_reworks, now) is :scrap }
  }

  // Just the named sheets go, and the others are untouched.
  claim if succeeds {
    result == (old @sheets).filter(each => ids.has(each.id))
      and @sheets == (old @sheets).filter(each => not ids.has(each.id))
      and self == Carrier { ..old self, sheets: @sheets }
  }

  scrapped = @unload(ids)
  if reason is :expired and scrapped.any(each => each.verdict(max_reworks, now) is not :scrap) {
    fail error.conflict("one of those sheets doesn't have to be scrapped", code: "wrong_verdict")
  }

  scrapped
}
