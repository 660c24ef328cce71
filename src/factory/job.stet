// A carrier as the urgency order and the forecast see it: its clocks, and the time that its steps
// take.
import ./carrier { Carrier }
import ./margins { Margins, Yardstick, target }
import ./route { Limit, Route, StepNumber, max_steps }
import ./sheet { Sheet, WaitClock, clocks_started_by, has_run_out }

// A carrier, cut down to what planning needs. `timeline` is its route's, for its number of sheets.
// Sheets that have the same clocks are a cohort, and `cohorts` has each one's clocks as they were
// at `stored_step`, before any forecast moved the job on. No clock runs after `last_step`.
// `clocks` and `start_by` go by the real limits, and `aims` is for the clocks that have a margin.
pub type Job {
  pub readonly id: Text,
  pub readonly route_id: Text,
  pub readonly route: Frozen<Route>,
  pub readonly margins: Frozen<Margins>,
  timeline: Frozen<List<Duration>>,
  pub readonly step: StepNumber,
  pub readonly waiting_since: Moment,
  pub readonly clocks: List<WaitClock>,
  pub readonly start_by: Moment?,
  aims: List<Aim>,
  cohorts: Frozen<List<List<WaitClock>>>,
  stored_step: StepNumber,
  pub readonly last_step: StepNumber,
}

// To keep a target, step `to` has to start by `due`.
type Aim { to: StepNumber, due: Moment }

pub spec fn is_in_time(each: Sheet, now: Moment) -> Bool {
  every clock in each.clocks { not has_run_out(clock, now) }
}

// The last moment at which a carrier can start its step and keep this clock: the deadline, less the
// machine time of the steps before the limit ends. Only sheets that are in time take machine time.
pub spec fn start_needed_for(
  clock: WaitClock,
  holder: Carrier,
  its_route: Route,
  now: Moment,
) -> Moment {
  sheets = holder.sheets.count(each => is_in_time(each, now))
  clock.started
    + clock.limit.max_wait
    - (its_route.work_before(clock.limit.to, sheets) - its_route.work_before(holder.step, sheets))
}

// Whether `start_by` is the last start that keeps every clock of every sheet that's still in time.
pub spec fn is_latest_start(
  start_by: Moment?,
  holder: Carrier,
  its_route: Route,
  now: Moment,
) -> Bool {
  every each in holder.sheets {
    every clock in each.clocks {
      if is_in_time(each, now) {
        start_by is some(time) and time <= start_needed_for(clock, holder, its_route, now)
      }
    }
  }
    and (start_by is none or any each in holder.sheets {
      is_in_time(each, now)
        and any clock in each.clocks { start_by == start_needed_for(clock, holder, its_route, now) }
    })
}

// Whether the job is a true picture of the carrier.
pub spec fn Job.stands_for(self, holder: Carrier, its_route: Route, now: Moment) -> Bool {
  @route == its_route
    and @step == holder.step
    and @waiting_since == holder.waiting_since
    and is_latest_start(@start_by, holder, its_route, now)
    and @timeline.size == its_route.steps.size + 1
    and every step, time in @timeline {
      time == its_route.work_before(step, holder.sheets.count(each => is_in_time(each, now)))
    }
    and are_tightest(@clocks, holder.sheets, now)
    and @stored_step == holder.step
    and are_cohorts(@cohorts, holder.sheets, now)
}

// Whether these are just the clocks of each sheet that's in time.
pub spec fn are_cohorts(cohorts: [List<WaitClock>], sheets: [Sheet], now: Moment) -> Bool {
  every clocks in cohorts {
    any each in sheets { is_in_time(each, now) and each.clocks == clocks }
  }
    and every each in sheets {
      if is_in_time(each, now) { cohorts.has(each.clocks) }
    }
}

// Each of these clocks is on a sheet that's in time, and no such sheet has to reach a step sooner
// than they say.
pub spec fn are_tightest(clocks: [WaitClock], sheets: [Sheet], now: Moment) -> Bool {
  every kept in clocks {
    any each in sheets { is_in_time(each, now) and each.clocks.has(kept) }
  }
    and every each in sheets {
      every clock in each.clocks {
        if is_in_time(each, now) {
          any kept in clocks { covers(kept, clock) }
        }
      }
    }
}

spec fn covers(kept: WaitClock, clock: WaitClock) -> Bool {
  kept.limit.to == clock.limit.to
    and kept.started + kept.limit.max_wait <= clock.started + clock.limit.max_wait
}

// Expired sheets are leaving the queue, so they're left out. Returns none if there are no others.
pub fn job_for(
  id: Str,
  from: Carrier,
  its_route: Frozen<Route>,
  its_margins: Frozen<Margins>,
  now: Moment,
) -> Job? {
  claim (result is none) == every each in from.sheets { not is_in_time(each, now) }
  claim if result is some(job) { job.id == id and job.stands_for(from, its_route, now) }
  claim if result is some(job) { job.margins == its_margins }

  // Of the clocks that end at one step, only the first to run out matters.
  var tightest = List<WaitClock?>.filled(max_steps, none), sheet_count = 0
  var cohorts = List<List<WaitClock>>()
  for done, each in from.sheets {
    invariant sheet_count == from.sheets[..done].count(other => is_in_time(other, now))
    invariant are_cohorts(cohorts, from.sheets[..done], now)
    invariant every to, slot in tightest {
      if slot is some(kept) {
        kept.limit.to == to and any i in 0..done {
          is_in_time(from.sheets[i], now) and from.sheets[i].clocks.has(kept)
        }
      }
    }

    invariant every i in 0..done {
      every clock in from.sheets[i].clocks {
        if is_in_time(from.sheets[i], now) {
          tightest[clock.limit.to] is some(kept) and covers(kept, clock)
        }
      }
    }

    if cohorts.has(each.clocks) {
      sheet_count += 1
      continue
    }

    if each.has_expired(now) { continue }
    sheet_count += 1
    cohorts.push(each.clocks)
    for clock in each.clocks {
      if tightest[clock.limit.to] is some(kept) and kept.deadline() <= clock.deadline() { continue }
      tightest[clock.limit.to] = clock
    }
  }

  if sheet_count == 0 { return none }
  clocks = tightest.filter_map(clock => clock)
  timeline = its_route.timeline(sheet_count)
  Job {
    id,
    route_id: from.route,
    route: its_route,
    aims: tightest_aims(cohorts, its_margins, timeline),
    margins: its_margins,
    step: from.step,
    waiting_since: from.waiting_since,
    start_by: latest_start(clocks, timeline, from.step),
    last_step: last_step_under_a_limit(its_route, from.step, clocks),
    timeline: Frozen.of(timeline),
    clocks,
    cohorts: Frozen.of(cohorts),
    stored_step: from.step,
  }
}

// The first target to pass at each step. Its clock needn't be the first to run out there.
fn tightest_aims(
  cohorts: [List<WaitClock>],
  its_margins: Margins,
  timeline: [Duration],
) -> List<Aim> {
  if its_margins.is_empty() { return [] }
  var tightest = List<Aim?>.filled(max_steps, none)
  for clocks in cohorts {
    for clock in clocks {
      aim = aim_for(clock, its_margins, timeline) else continue
      if tightest[aim.to] is some(kept) and kept.due <= aim.due { continue }
      tightest[aim.to] = aim
    }
  }

  tightest.filter_map(aim => aim)
}

fn aim_for(clock: WaitClock, its_margins: Margins, timeline: [Duration]) -> Aim? {
  margin = its_margins.on(clock.limit)
  if margin == 0s { return none }
  wait = target(clock.limit, margin, time_inside(clock.limit, timeline))
  Aim { to: clock.limit.to, due: clock.started + wait }
}

// The machine time between a limit's two steps.
fn time_inside(limit: Limit, timeline: [Duration]) -> Duration {
  timeline[limit.to] - timeline[limit.from + 1]
}

// Where the clocks all stop, through any limits that follow on from them or start at `step`.
fn last_step_under_a_limit(its_route: Route, step: StepNumber, clocks: [WaitClock]) -> StepNumber {
  var last = clocks.map(clock => clock.limit.to).max() else step
  while its_route.limits.first_where(limit => step <= limit.from <= last < limit.to) is some(next) {
    last = next.to
  }

  last
}

pub fn Job.cohort_count(self) -> Size { @cohorts.size }

// The clocks that a cohort hasn't met yet. Those that began in the forecast are on every sheet.
pub fn Job.clocks_on(self, cohort: Size) -> List<WaitClock> {
  @cohorts[cohort].filter(clock => clock.limit.to >= @step)
    + @clocks.filter(clock => clock.limit.from >= @stored_step)
}

// The longest that a clock may run on this carrier.
pub fn Job.allowed_wait(self, limit: Limit, yardstick: Yardstick) -> Duration {
  match yardstick {
    :limits => limit.max_wait
    :targets => target(limit, @margins.on(limit), time_inside(limit, @timeline))
  }
}

// Like `start_by`, but by either yardstick. It has no say in the order.
pub fn Job.last_start(self, yardstick: Yardstick) -> Moment? {
  // A margin never gives a carrier more time.
  claim if @start_by is some(real) { result is some(time) and time <= real }

  var latest = try @start_by
  if yardstick is :limits { return latest }
  for aim in @aims {
    latest = min(latest, aim.due - (@timeline[aim.to] - @timeline[@step]))
  }

  latest
}

// Whether it's too late for a clock that ends at the job's step.
pub fn Job.is_overdue(self, now: Moment, yardstick: Yardstick) -> Bool {
  if yardstick is :targets and @aims.any(aim => aim.to == @step and aim.due < now) { return true }
  is_behind = @start_by is some(latest) and latest < now
  is_behind and @clocks.any(clock => clock.limit.to == @step and clock.deadline() < now)
}

pub fn Job.group(self) -> Str { @route.steps[@step].group }

pub fn Job.duration(self) -> Duration { @timeline[@step + 1] - @timeline[@step] }

// The machine time of the steps from `first` up to, but not including, `end`.
pub fn Job.time_between(self, first: Int, end: Int) -> Duration {
  @timeline[end] - @timeline[first]
}

// The machine time of its step, and of each later one that it will wait for under a limit, up to
// any that it will never start.
pub fn Job.work_left(self, never_starts: StepNumber?) -> Duration {
  @time_between(@step, never_starts else (@last_step + 1))
}

pub proof fn duration_is_planned(job: Job, holder: Carrier, its_route: Route, now: Moment) {
  require job.stands_for(holder, its_route, now) and holder.step < its_route.steps.size

  spec sheets = holder.sheets.count(each => is_in_time(each, now))
  claim job.duration()
    == its_route.work_before(holder.step + 1, sheets) - its_route.work_before(holder.step, sheets)
}

// Whether this is `waiting`, without the clocks that its step stops.
pub spec fn Job.is_started(self, waiting: Job) -> Bool {
  self == Job { ..waiting, clocks: @clocks }
    and @clocks == waiting.clocks.filter(clock => clock.limit.to != waiting.step)
}

pub fn Job.start_step(edit self) {
  claim @is_started(old self)

  @clocks.retain(clock => clock.limit.to != @step)
}

// The job as it waits for its next step, or none if no clock is running by then.
pub fn Job.after_step(take self, ended: Moment) -> Job? {
  spec running =
    (old self).clocks + clocks_started_by((old self).route.limits, (old self).step, ended)
  claim (result is none) == running.is_empty()
  claim if result is some(job) {
    job.clocks == running
      and job.id == (old self).id
      and job.step == (old self).step + 1
      and job.waiting_since == ended
      and job.start_by == latest_start(job.clocks, (old self).timeline, job.step)
  }

  var next = self
  next.aims.retain(aim => aim.to != next.step)
  for limit in next.route.limits {
    if limit.from != next.step { continue }
    clock = WaitClock { limit, started: ended }
    next.clocks.push(clock)
    if aim_for(clock, next.margins, next.timeline) is some(aim) { next.aims.push(aim) }
  }

  if next.clocks.is_empty() { return none }
  next.step += 1
  next.waiting_since = ended
  next.start_by = latest_start(next.clocks, next.timeline, next.step)
  next
}

// The last moment at which `step` can start and every clock still be kept, if no later step has a
// queue. It's none if no clock is running.
fn latest_start(clocks: [WaitClock], timeline: [Duration], step: StepNumber) -> Moment? {
  claim (result is none) == clocks.is_empty()
  claim every clock in clocks {
    result is some(time) and time <= start_for(clock, timeline, step)
  }

  claim result is none or any clock in clocks { result == start_for(clock, timeline, step) }

  var latest: Moment? = none
  for clock in clocks {
    needed = clock.deadline() - (timeline[clock.limit.to] - timeline[step])
    latest = min(latest else needed, needed)
  }

  latest
}

spec fn start_for(clock: WaitClock, timeline: [Duration], step: Int) -> Moment {
  clock.started
    + clock.limit.max_wait
    - ((timeline.get(clock.limit.to) else 0s) - (timeline.get(step) else 0s))
}
