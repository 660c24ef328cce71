// What one change may do to a sheet, for `State.rules`. None of this calls the code that makes the
// changes, since a slip there would then be here too.
import ./factory/carrier { Carrier, Run }
import ./factory/route { Limit, Route }
import ./factory/sheet { Sheet, WaitClock }
import ./state { Place, State }

// Whether `kept`, which is now in the carrier `id`, follows from what that sheet was before.
pub fn is_kept(before: State, kept: Sheet, id: Str, holder: Carrier, now: Moment) -> Bool {
  claim if before.is_valid() and is_unchanged(before, kept, id, holder) { result }
  claim if before.is_valid() and is_just_started(before, kept, id, holder) { result }
  claim if before.is_valid() and is_just_cancelled(before, kept, id, holder) { result }
  claim if before.is_valid() and is_just_finished(before, kept, id, holder, now) { result }
  claim if before.is_valid() and is_just_reworked(before, kept, id, holder, now) { result }

  some(:in_carrier(source_id)) = before.places.get(kept.id) else return is_new(kept, holder)
  some(true) == before.carriers.read(source_id, source => {
    was = source.sheets.first_where(each => each.id == kept.id) else return false
    if source.route != holder.route { return false }
    is_same_step = source.step == holder.step
    if source_id != id {
      return is_same_step and source.run is none and holder.run is none and kept == was
    }

    match (source.run, holder.run) {
      (none, none) => (is_same_step and kept == was) or is_reworked(was, kept, holder.step, now)
      (none, some(run)) =>
        is_same_step and has_started(was, kept, source.step) and before_start(run, kept.id) == was
      (some(run), some(later)) =>
        is_same_step and kept == was and before_start(later, kept.id) == before_start(run, kept.id)
      (some(run), none) if is_same_step => holder.waiting_since == source.waiting_since
        and some(true) == before.routes.read(source.route, its_route => {
          is_cancelled(was, kept, run, its_route.limits, source.step)
        })
      (some(run), none) => holder.step == source.step + 1
        and min(run.started, now) <= holder.waiting_since <= now
        and some(true) == before.routes.read(source.route, its_route => {
          has_finished(was, kept, its_route.limits, source.step, holder.waiting_since)
        })
    }
  })
}

// Whether the sheet is just as it was, and at most has gone from one waiting carrier to another.
spec fn is_unchanged(before: State, kept: Sheet, id: Str, holder: Carrier) -> Bool {
  before.places.row(kept.id) is some(:in_carrier(source_id))
    and before.carriers.row(source_id) is some(source)
    and source.sheets.has(kept)
    and source.route == holder.route
    and source.step == holder.step
    and source.run == holder.run
    and (source_id == id or holder.run is none)
}

// Whether that's so of every sheet that the carrier `id` now holds.
pub spec fn has_unchanged_sheets(before: State, after: State, id: Text) -> Bool {
  if after.carriers.row(id) is some(holder) {
    every each in holder.sheets { is_unchanged(before, each, id, holder) }
  }
}

// Whether the sheet has gone into a machine in its carrier, and lost just the clocks that end
// there.
spec fn is_just_started(before: State, kept: Sheet, id: Text, holder: Carrier) -> Bool {
  before.carriers.row(id) is some(source)
    and source.route == holder.route
    and source.step == holder.step
    and source.run is none
    and holder.run is some(run)
    and run.sheets_before == source.sheets
    and any was in source.sheets { was.id == kept.id and has_started(was, kept, source.step) }
}

// Whether that's so of every sheet that the carrier `id` now holds.
pub spec fn has_started_sheets(before: State, after: State, id: Text) -> Bool {
  if after.carriers.row(id) is some(holder) {
    every each in holder.sheets { is_just_started(before, each, id, holder) }
  }
}

// Whether the sheet has left a machine in its carrier, and is back where it was before the start.
spec fn is_just_cancelled(before: State, kept: Sheet, id: Text, holder: Carrier) -> Bool {
  before.carriers.row(id) is some(source)
    and source.route == holder.route
    and source.step == holder.step
    and source.waiting_since == holder.waiting_since
    and source.run is some(run)
    and holder.run is none
    and before.routes.row(source.route) is some(its_route)
    and any was in source.sheets {
      was.id == kept.id and is_cancelled(was, kept, run, its_route.limits, source.step)
    }
}

// Whether that's so of every sheet that the carrier `id` now holds.
pub spec fn has_cancelled_sheets(before: State, after: State, id: Text) -> Bool {
  if after.carriers.row(id) is some(holder) {
    every each in holder.sheets { is_just_cancelled(before, each, id, holder) }
  }
}

// Whether the sheet has gone on to the next step in its carrier, and gained just the clocks that
// its step starts.
spec fn is_just_finished(
  before: State,
  kept: Sheet,
  id: Text,
  holder: Carrier,
  now: Moment,
) -> Bool {
  before.carriers.row(id) is some(source)
    and source.route == holder.route
    and source.step + 1 == holder.step
    and source.run is some(run)
    and holder.run is none
    and min(run.started, now) <= holder.waiting_since <= now
    and before.routes.row(source.route) is some(its_route)
    and any was in source.sheets {
      was.id == kept.id
        and has_finished(was, kept, its_route.limits, source.step, holder.waiting_since)
    }
}

// Whether that's so of every sheet that the carrier `id` now holds.
pub spec fn has_finished_sheets(before: State, after: State, id: Text, now: Moment) -> Bool {
  if after.carriers.row(id) is some(holder) {
    every each in holder.sheets { is_just_finished(before, each, id, holder, now) }
  }
}

// Whether the sheet has been sent back in its carrier, as its clocks asked.
spec fn is_just_reworked(
  before: State,
  kept: Sheet,
  id: Text,
  holder: Carrier,
  now: Moment,
) -> Bool {
  before.carriers.row(id) is some(source)
    and source.route == holder.route
    and source.run is none
    and holder.run is none
    and any was in source.sheets {
      was.id == kept.id and is_reworked(was, kept, holder.step, now)
    }
}

// Whether that's so of every sheet that the carrier `id` now holds.
pub spec fn has_reworked_sheets(before: State, after: State, id: Text, now: Moment) -> Bool {
  if after.carriers.row(id) is some(holder) {
    every each in holder.sheets { is_just_reworked(before, each, id, holder, now) }
  }
}

fn is_new(sheet: Sheet, holder: Carrier) -> Bool {
  sheet.reworks == 0 and sheet.clocks.is_empty() and holder.step == 0 and holder.run is none
}

fn has_started(was: Sheet, kept: Sheet, step: Int) -> Bool {
  kept.reworks == was.reworks and kept.clocks == was.clocks.filter(clock => clock.limit.to != step)
}

fn before_start(run: Run, id: Str) -> Sheet? {
  run.sheets_before.first_where(each => each.id == id)
}

// A cancel gives back the clocks from before the start. If those weren't kept, the start has to be
// one that can't have stopped any.
fn is_cancelled(was: Sheet, kept: Sheet, run: Run, limits: [Limit], step: Int) -> Bool {
  kept.reworks == was.reworks
    and if before_start(run, kept.id) is some(first) {
      kept.clocks == first.clocks
    } else {
      kept.clocks == was.clocks and limits.all(limit => limit.to != step)
    }
}

fn has_finished(was: Sheet, kept: Sheet, limits: [Limit], step: Int, at: Moment) -> Bool {
  begun = limits.filter(limit => limit.from == step).map(limit => WaitClock { limit, started: at })
  kept.reworks == was.reworks and kept.clocks == was.clocks + begun
}

// Rework is only for expired glass, and goes back to the earliest step that its limits ask for.
fn is_reworked(was: Sheet, kept: Sheet, step: Int, now: Moment) -> Bool {
  was.clocks.any(
    clock => is_over(clock, now) and clock.limit.rework_at is some(needed) and step == needed
  )
    and was.clocks.all(clock => {
      not is_over(clock, now) or (clock.limit.rework_at is some(needed) and step <= needed)
    })
    and kept.reworks - was.reworks == 1
    and kept.clocks == was.clocks.filter(clock => clock.limit.from < step)
}

// Whether the sheet `id` may go to `place`, as far as its route is concerned.
pub fn may_go_to(before: State, id: Str, place: Place, now: Moment) -> Bool {
  if place is :in_carrier(_) { return true }
  some(:in_carrier(source_id)) = before.places.get(id) else return false
  some(true) == before.carriers.read(source_id, source => {
    was = source.sheets.first_where(each => each.id == id) else return false
    some(true)
      == before.routes.read(source.route, its_route => is_due(place, was, source, its_route, now))
  })
}

// Whether `place` is a right ending for a sheet in `holder`, and records it truly.
fn is_due(place: Place, was: Sheet, holder: Carrier, its_route: Route, now: Moment) -> Bool {
  (ending, has_reason) = match place {
    :in_carrier(_) => return false
    :finished(ending) =>
      (ending, holder.run is not none and holder.step + 1 >= its_route.steps.size)
    :scrapped(ending, :damaged) => (ending, true)
    :scrapped(ending, :expired) => (ending, is_past_saving(was, its_route.max_reworks, now))
  }

  has_reason
    and ending.route == holder.route
    and ending.step == holder.step
    and ending.reworks == was.reworks
}

fn is_past_saving(was: Sheet, max_reworks: Int, now: Moment) -> Bool {
  was.clocks.any(
    clock => is_over(clock, now) and (clock.limit.rework_at is none or was.reworks >= max_reworks)
  )
}

fn is_over(clock: WaitClock, now: Moment) -> Bool { now > clock.started + clock.limit.max_wait }
