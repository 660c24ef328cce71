// Works out one job's setback, from when each machine on its way is first free.
import ./breaches { Breach, Miss }
import ./job { Job }
import ./route { Limit, StepNumber }
import ./setbacks { Fate, Setback }
import ./sheet { WaitClock }
import ./snapshots { Snapshot }

// When a machine is first free in each group, and for each step of the routes met so far.
pub type Openings {
  now: Moment,
  by_group: Map<Text, Moment>,
  by_route: Map<Text, List<Moment?>> = Map(),
}

pub fn Openings.of(floor: Snapshot) -> Openings {
  Openings { now: floor.now, by_group: floor.first_free() }
}

// The earliest that a job can start its step, and each later one while a clock is running on it.
// `starts` stops short at a step that it would never get a machine for.
pub type Outlook { pub readonly job: Job, starts: List<Moment>, way_clear_at: Moment }

// `arrives` is when the job comes to its step, or none if it's in a machine that's stopped for
// good.
pub fn Openings.outlook(edit self, job: Job, arrives: Moment?) -> Outlook {
  free = @by_route.get_or_insert_by(job.route_id, () => {
    job.route.steps.map(step => @by_group.get(step.group))
  })

  var outlook = Outlook { job, starts: [], way_clear_at: @now }, ready = arrives
  for step in job.step..=job.last_step {
    outlook.way_clear_at = max(outlook.way_clear_at, free[step] else @now)
    if ready is some(at) and free[step] is some(opens) {
      outlook.starts.push(max(at, opens))
      ready = max(at, opens) + job.time_between(step, step + 1)
    } else {
      ready = none
    }
  }

  outlook
}

// Which limits a hold waits for: all of them, or none that starts after the step that it's at.
pub type HoldScope = every_limit | no_later_limits

pub fn Outlook.setback(self, scope: HoldScope) -> Setback? {
  new_limits = @job.route.limits.filter(limit => @job.step <= limit.from <= @job.last_step)
  hold_step = new_limits.map(limit => limit.from).min()
  if @expires_by(hold_step else @job.last_step) is some(step) {
    return Setback { step, fate: :expires_first, way_clear_at: @way_clear_at }
  }

  point = HoldPoint { outlook: self, step: try hold_step, new_limits }
  Setback { step: point.step, fate: try point.fate(scope), way_clear_at: @way_clear_at }
}

// The step that none of the job's sheets can start, if it's no later than `last`.
fn Outlook.expires_by(self, last: StepNumber) -> StepNumber? {
  // Most jobs are in time even by their tightest clocks.
  if @first_missed(@job.clocks) > last { return none }
  var step = @job.step
  for cohort in 0..@job.cohort_count() {
    missed = @first_missed(@job.clocks_on(cohort))
    if missed > last { return none }
    step = max(step, missed)
  }

  step
}

// The first step that a sheet with these clocks can't start. Any clock that has run out stops it,
// even one that ends at a later step.
fn Outlook.first_missed(self, clocks: [WaitClock]) -> Int {
  var first = @job.step + @starts.size
  for clock in clocks {
    step = @job.step + @starts.partition_point(start => start <= clock.deadline())
    if step <= clock.limit.to { first = min(first, step) }
  }

  first
}

// Whether these limits could be kept at all. They can't if a machine on the way is stopped for
// good, or the carrier has too many sheets.
fn Outlook.can_keep(self, limits: [Limit]) -> Bool {
  @job.step + @starts.size > @job.last_step
    and limits.all(limit => @job.time_between(limit.from + 1, limit.to) <= limit.max_wait)
}

fn Outlook.start_of(self, step: StepNumber) -> Moment { @starts[step - @job.step] }

// The earliest start of `step`, if an `earlier` one doesn't start before that time.
fn Outlook.start_after(self, earlier: StepNumber, at: Moment, step: StepNumber) -> Moment {
  max(@start_of(step), at + @job.time_between(earlier, step))
}

// How a hold's forecast takes a job on. One that goes last waits at that step until its way is
// clear, so the limits that start from there on hold it no longer.
type Pace = straight_on | last_at(StepNumber)

fn Pace.has_gone_last_by(self, step: StepNumber) -> Bool { self is :last_at(at) and at <= step }

fn Outlook.start_at_pace(self, step: StepNumber, pace: Pace) -> Moment {
  match pace {
    :last_at(at) if at <= step => @start_after(at, @way_clear_at, step)
    else => @start_of(step)
  }
}

// Whether the job's running clocks would let it wait at `step` until its way is clear.
fn Outlook.can_go_last_at(self, step: StepNumber) -> Bool {
  @job.clocks.all(clock => {
    clock.limit.to < step or @start_after(step, @way_clear_at, clock.limit.to) <= clock.deadline()
  })
}

// The first step on a job's way that starts a limit. It can only be held there, since a start there
// has to keep all the later limits too. `new_limits` are those that start there or later.
type HoldPoint { outlook: read Outlook, step: StepNumber, new_limits: List<Limit> }

// Returns none if the job isn't held. It's held at least until the new limits can be kept, and then
// for as long as it has sheets that a running limit would make late.
fn HoldPoint.fate(self, scope: HoldScope) -> Fate? {
  if not @outlook.can_keep(@new_limits) { return :held_for_good(@first_loss(none)) }
  keepable_at = @earliest_to_keep(match scope {
    :every_limit => @new_limits
    :no_later_limits => @new_limits.filter(limit => limit.from == @step)
  })

  until = @hold_end(keepable_at) else return :held_for_good(@first_loss(keepable_at))
  if until == @outlook.start_of(@step) { return none }
  if @can_start(until, [@first_running()]) { return :held_for_a_time(until, none) }
  :held_for_a_time(until, @first_loss(keepable_at))
}

// The earliest start that would keep these limits, at whichever pace allows the soonest.
fn HoldPoint.earliest_to_keep(self, limits: [Limit]) -> Moment {
  var earliest = @earliest_at_pace(limits, :straight_on)
  if earliest == @outlook.start_of(@step) { return earliest }
  for later in Set.of(limits.map(limit => limit.from)) {
    if later > @step and @outlook.can_go_last_at(later) {
      earliest = min(earliest, @earliest_at_pace(limits, :last_at(later)))
    }
  }

  earliest
}

fn HoldPoint.earliest_at_pace(self, limits: [Limit], pace: Pace) -> Moment {
  job = @outlook.job
  var earliest = @outlook.start_of(@step)
  for limit in limits {
    if pace.has_gone_last_by(limit.from) { continue }

    // The step that starts the limit mustn't end so soon that the glass then waits too long.
    earliest_end = @outlook.start_at_pace(limit.to, pace) - limit.max_wait
    needed = earliest_end - job.time_between(limit.from, limit.from + 1)
    if @outlook.start_of(limit.from) < needed {
      earliest = max(earliest, needed - job.time_between(@step, limit.from))
    }
  }

  earliest
}

// When the job can start, if ever, given that it can't before `keepable_at`. Sheets that a running
// clock would make late hold the whole carrier until they expire. The rest are then expected to go
// ahead, as they are beside any expired sheets.
fn HoldPoint.hold_end(self, keepable_at: Moment) -> Moment? {
  job = @outlook.job
  if @can_start(keepable_at, job.clocks) { return keepable_at }
  var cohorts = List.filled_by(job.cohort_count(), cohort => job.clocks_on(cohort))
  cohorts.retain(clocks => @outlook.first_missed(clocks) > @step)
  expiries = cohorts.map(clocks => @first_to_run_out(clocks)?.deadline() else keepable_at)
  var turn = keepable_at
  for cohort in List.filled_by(cohorts.size, at => at).sorted_by(at => expiries[at]) {
    if not @can_start(turn, cohorts[cohort]) { turn = max(turn, expiries[cohort]) }
  }

  if cohorts.any(clocks => @can_start(turn, clocks)) { turn } else { none }
}

// Whether a start at that time keeps each of these clocks that's still running then.
fn HoldPoint.can_start(self, at: Moment, clocks: [WaitClock]) -> Bool {
  clocks.all(clock => {
    clock.limit.to < @step or @outlook.start_after(@step, at, clock.limit.to) <= clock.deadline()
  })
}

// The miss of the first running limit to run out. Its wait is what the clock would show if the job
// went on at `keepable_at`, if that's known and over the limit.
fn HoldPoint.first_loss(self, keepable_at: Moment?) -> Miss {
  first = @first_running()
  wait = if keepable_at is some(at) and not @can_start(at, [first]) {
    some(@outlook.start_after(@step, at, first.limit.to) - first.started)
  } else {
    none
  }

  breach = Breach.of(@outlook.job, first.limit, :limits, wait)
  Miss { step: @step, due: first.deadline(), deadline: first.deadline(), breach }
}

// The first to run out of all the job's clocks.
fn HoldPoint.first_running(self) -> WaitClock {
  @first_to_run_out(@outlook.job.clocks) else panic("a clock runs at each step on its way")
}

fn HoldPoint.first_to_run_out(self, clocks: [WaitClock]) -> WaitClock? {
  clocks.filter(clock => clock.limit.to >= @step).min_by(clock => clock.deadline())
}
