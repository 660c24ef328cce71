// The order in which a machine should take the carriers that are waiting for it.
import ./carrier { Carrier }
import ./route { Route, StepNumber, max_steps }
import ./sheet { WaitClock }

// A carrier, cut down to what planning needs. `timeline` is its route's, for its number of sheets.
pub type Job {
  pub readonly id: Text,
  pub readonly route: Frozen<Route>,
  timeline: Frozen<List<Duration>>,
  pub readonly step: StepNumber,
  pub readonly waiting_since: Moment,
  pub readonly clocks: List<WaitClock>,
  pub readonly start_by: Moment?,
}

// Expired sheets are leaving the queue, so they're left out. Returns none if there are no others.
pub fn job_for(id: Str, from: Carrier, its_route: Frozen<Route>, now: Moment) -> Job? {
  // Of the clocks that end at one step, only the first to run out matters.
  var tightest = List<WaitClock?>.filled(max_steps, none), sheet_count = 0
  for each in from.sheets {
    if each.has_expired(now) { continue }
    sheet_count += 1
    for clock in each.clocks {
      if tightest[clock.limit.to] is some(kept) and kept.deadline() <= clock.deadline() { continue }
      tightest[clock.limit.to] = clock
    }
  }

  if sheet_count == 0 { return none }
  clocks = tightest.filter_map(clock => clock)
  timeline = its_route.timeline(sheet_count)
  Job {
    id,
    route: its_route,
    step: from.step,
    waiting_since: from.waiting_since,
    start_by: latest_start(clocks, timeline, from.step),
    timeline: Frozen.of(timeline),
    clocks,
  }
}

pub fn Job.group(self) -> Str { @route.steps[@step].group }

pub fn Job.duration(self) -> Duration { @timeline[@step + 1] - @timeline[@step] }

pub fn Job.start_step(edit self) { @clocks.retain(clock => clock.limit.to != @step) }

// The job as it waits for its next step, or none if no clock is running by then.
pub fn Job.after_step(take self, ended: Moment) -> Job? {
  var next = self
  for limit in next.route.limits {
    if limit.from == next.step { next.clocks.push(WaitClock { limit, started: ended }) }
  }

  if next.clocks.is_empty() { return none }
  next.step += 1
  next.waiting_since = ended
  next.start_by = latest_start(next.clocks, next.timeline, next.step)
  next
}

// The last moment at which `step` can start and every clock still be kept, if no later step has a
// queue. It's none if no clock is running.
fn latest_start(clocks: [WaitClock], timeline: [Duration], step: StepNumber) -> Moment? {
  var latest: Moment? = none
  for clock in clocks {
    needed = clock.deadline() - (timeline[clock.limit.to] - timeline[step])
    latest = min(latest else needed, needed)
  }

  latest
}

// Carriers with a running clock come first, by their latest start. Then the longest wait wins, and
// the id settles a tie.
pub fn is_ahead(a: Job, b: Job) -> Bool { a.rank() < b.rank() }

fn Job.rank(self) -> (Bool, Moment, Moment, Str) {
  (@start_by is none, @start_by else @waiting_since, @waiting_since, @id)
}

pub fn in_order(jobs: [Job]) -> List<Job> {
  claim is_permutation(result, jobs)

  // Nothing is ahead of a carrier that has less time to spare.
  claim every later in 0..result.size {
    every earlier in 0..later {
      if result[later].start_by is some(its_time) {
        result[earlier].start_by is some(time) and time <= its_time
      }
    }
  }

  jobs.sorted_by(job => job.rank())
}
