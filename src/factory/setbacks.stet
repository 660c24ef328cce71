// Finds the carriers that stoppages and the steps now running are enough to keep from starting a
// step. Each is judged as if no other carrier were waiting. One that only a queue would stop has no
// setback, since the queue may go in another order, and the carrier would then take its machine.
import ./forecast { Snapshot }
import ./route { StepNumber }
import ./sheet { WaitClock }
import ./urgency { Job }

// A job will never start `step`. By `clear_at`, each group on its way has had a machine free, if it
// ever will.
pub data Setback { step: StepNumber, clear_at: Moment }

// Returns each job's setback by its id, if it has one.
pub fn setbacks_on(floor: Snapshot) -> Map<Text, Setback> {
  var found = Map<Text, Setback>()
  var openings = Openings { now: floor.now, by_group: floor.machines_free() }
  for job in floor.waiting {
    if openings.outlook(job, floor.now).setback() is some(setback) { found[job.id] = setback }
  }

  for _, station in floor.stations {
    job = station.job else continue
    next = job.after_step(station.free_at else floor.now) else continue
    if openings.outlook(next, station.free_at).setback() is some(setback) {
      found[job.id] = setback
    }
  }

  found
}

// When a machine is first free in each group, and for each step of the routes met so far.
type Openings {
  now: Moment,
  by_group: Map<Text, Moment>,
  by_route: Map<Text, List<Moment?>> = Map(),
}

// The earliest that a job can start its step, and each later one while a clock is running on it.
// `starts` stops short at a step that it would never get a machine for.
type Outlook { job: Job, starts: List<Moment>, clear_at: Moment }

// `arrives` is when the job comes to its step, or none if it's in a machine that's stopped for
// good.
fn Openings.outlook(edit self, job: Job, arrives: Moment?) -> Outlook {
  free = @by_route.get_or_insert_by(job.route_id, () => {
    job.route.steps.map(step => @by_group.get(step.group))
  })

  var outlook = Outlook { job, starts: [], clear_at: @now }, ready = arrives
  for step in job.step..=job.last_step {
    outlook.clear_at = max(outlook.clear_at, free[step] else @now)
    if ready is some(at) and free[step] is some(opens) {
      outlook.starts.push(max(at, opens))
      ready = max(at, opens) + job.time_between(step, step + 1)
    } else {
      ready = none
    }
  }

  outlook
}

fn Outlook.setback(self) -> Setback? {
  // Most jobs are in time even by their tightest clocks.
  if @first_missed(@job.clocks) > @job.last_step { return none }
  var step = @job.step
  for cohort in 0..@job.cohort_count() {
    missed = @first_missed(@job.clocks_on(cohort))
    if missed > @job.last_step { return none }
    step = max(step, missed)
  }

  Setback { step, clear_at: @clear_at }
}

// The first step that a sheet with these clocks can't start. Any clock that has run out stops it,
// even one that ends at a later step.
fn Outlook.first_missed(self, clocks: [WaitClock]) -> Int {
  var first = @job.step + @starts.size
  for clock in clocks {
    step = @job.step + @starts.partition_point(start => start <= clock.deadline())
    if step <= clock.limit.to { first = min(first, step) }
  }

  first
}
