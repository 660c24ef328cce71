// Finds the carriers that stoppages and the steps now running are enough to keep from starting a
// step, because they'll have expired by then, or will be held for their own sake. Each is judged as
// if no other carrier were waiting. One that only a queue would stop has no setback, since the
// queue may go in another order, and the carrier would then take its machine.
//
// Setbacks go by the real limits. A margin only holds a carrier that gives way anyway.
import ./breaches { Breach, Miss }
import ./forecast { misses }
import ./job { Job }
import ./route { Limit, StepNumber }
import ./setbacks { Fate, Setback }
import ./sheet { WaitClock }
import ./snapshots { Snapshot }

// Returns each job's setback by its id, if it has one. The floor has none yet.
pub fn setbacks_on(floor: Snapshot) -> Map<Text, Setback> {
  var openings = Openings { now: floor.now, by_group: floor.first_free() }
  var found = Findings { has_stoppage: floor.stations.any((_, station) => station.is_stopped) }
  for job in floor.waiting { found.add(openings.outlook(job, floor.now)) }

  for _, station in floor.stations {
    job = station.job else continue
    next = job.after_step(station.free_at else floor.now) else continue
    found.add(openings.outlook(next, station.free_at))
  }

  if found.doubtful.is_empty() { return found.sure }
  late = misses(Snapshot { ..floor, setbacks: found.sure }, :limits)
  if late.any((cohort, _) => found.doubtful.has(cohort.carrier)) {
    for id, setback in found.doubtful { found.sure[id] = setback }
  }

  found.sure
}

// A hold for a limit that starts at a later step is in doubt, since a queue on the way would put
// off that limit's clock, and so lift the hold. Such holds only count if a forecast without them
// has one of their carriers late. So a floor that's going to plan keeps its plan.
type Findings {
  has_stoppage: Bool,
  sure: Map<Text, Setback> = Map(),
  doubtful: Map<Text, Setback> = Map(),
}

fn Findings.add(edit self, outlook: Outlook) {
  job = outlook.job
  whole = outlook.setback(job.last_step) else return

  // That forecast can't show the hold of a job that gives way. It has the time to sit out a
  // stoppage, so it's taken to.
  if @has_stoppage and job.start_by is some(latest) and whole.can_be_sat_out(latest) {
    @sure[job.id] = whole
    return
  }

  sure = outlook.setback(whole.step)
  if sure is some(setback) and setback.held_until() == whole.held_until() {
    @sure[job.id] = whole
    return
  }

  if sure is some(setback) { @sure[job.id] = setback }
  @doubtful[job.id] = whole
}

// When a machine is first free in each group, and for each step of the routes met so far.
type Openings {
  now: Moment,
  by_group: Map<Text, Moment>,
  by_route: Map<Text, List<Moment?>> = Map(),
}

// The earliest that a job can start its step, and each later one while a clock is running on it.
// `starts` stops short at a step that it would never get a machine for.
type Outlook { job: Job, starts: List<Moment>, way_clear_at: Moment }

// `arrives` is when the job comes to its step, or none if it's in a machine that's stopped for
// good.
fn Openings.outlook(edit self, job: Job, arrives: Moment?) -> Outlook {
  free = @by_route.get_or_insert_by(job.route_id, () => {
    job.route.steps.map(step => @by_group.get(step.group))
  })

  var outlook = Outlook { job, starts: [], way_clear_at: @now }, ready = arrives
  for step in job.step..=job.last_step {
    outlook.way_clear_at = max(outlook.way_clear_at, free[step] else @now)
    if ready is some(at) and free[step] is some(opens) {
      outlook.starts.push(max(at, opens))
      ready = max(at, opens) + job.time_between(step, step + 1)
    } else {
      ready = none
    }
  }

  outlook
}

fn Outlook.start_of(self, step: Int) -> Moment { @starts[step - @job.step] }

// A job can only be held at the first step that starts a limit, since a start there has to keep all
// the later ones. Of the waits that are still to start, only those up to `last_from` are judged.
fn Outlook.setback(self, last_from: Int) -> Setback? {
  limits = @job.route.limits.filter(limit => @job.step <= limit.from <= @job.last_step)
  gate = limits.map(limit => limit.from).min()
  if @expires_by(gate else @job.last_step) is some(step) {
    return Setback { step, fate: :expires_first, way_clear_at: @way_clear_at }
  }

  step = try gate
  judged = limits.filter(limit => limit.from <= last_from)
  Setback { step, fate: try @hold_at(step, limits, judged), way_clear_at: @way_clear_at }
}

fn Outlook.hold_at(self, gate: StepNumber, limits: [Limit], judged: [Limit]) -> Fate? {
  first = first_to_run_out(@job.clocks, gate) else panic("a clock runs until a later one starts")
  if not @can_keep(limits) { return :held_for_good(@loss(gate, first, none)) }
  lift = @lift(gate, judged)
  until = @first_start(gate, lift) else return :held_for_good(@loss(gate, first, lift))
  if until == @start_of(gate) { return none }
  if @can_start(gate, until, [first]) { return :held_for_a_time(until, none) }
  :held_for_a_time(until, @loss(gate, first, lift))
}

// Its wait is what the clock would show if the job went on at `lift`, if that's over the limit.
fn Outlook.loss(self, gate: StepNumber, first: WaitClock, lift: Moment?) -> Miss {
  wait = if lift is some(at) and not @can_start(gate, at, [first]) {
    some(@start_after(gate, at, first.limit.to) - first.started)
  } else {
    none
  }

  breach = Breach { carrier: @job.id, limit: first.limit, wait }
  Miss { step: gate, due: first.deadline(), deadline: first.deadline(), breach }
}

// The step that none of the job's sheets can start, if it's no later than `last`.
fn Outlook.expires_by(self, last: Int) -> StepNumber? {
  // Most jobs are in time even by their tightest clocks.
  if @first_missed(@job.clocks) > last { return none }
  var step = @job.step
  for cohort in 0..@job.cohort_count() {
    missed = @first_missed(@job.clocks_on(cohort))
    if missed > last { return none }
    step = max(step, missed)
  }

  step
}

// The first step that a sheet with these clocks can't start. Any clock that has run out stops it,
// even one that ends at a later step.
fn Outlook.first_missed(self, clocks: [WaitClock]) -> Int {
  var first = @job.step + @starts.size
  for clock in clocks {
    step = @job.step + @starts.partition_point(start => start <= clock.deadline())
    if step <= clock.limit.to { first = min(first, step) }
  }

  first
}

// Whether these limits could be kept at all. A hold never lifts if a machine on the way is stopped
// for good, or the carrier has too many sheets.
fn Outlook.can_keep(self, limits: [Limit]) -> Bool {
  @job.step + @starts.size > @job.last_step
    and limits.all(limit => @job.time_between(limit.from + 1, limit.to) <= limit.max_wait)
}

// The earliest start of `gate` that a hold allows, as far as these limits go. A hold's forecast
// takes the job straight on, until it comes to a step at which it has the time to go last.
fn Outlook.lift(self, gate: StepNumber, limits: [Limit]) -> Moment {
  var earliest = @lift_if_last_at(@job.last_step + 1, gate, limits)
  if earliest == @start_of(gate) { return earliest }
  for step in Set.of(limits.map(limit => limit.from)) {
    can_go_last = step > gate and @job.clocks.all(clock => {
      clock.limit.to < step or @reached(clock.limit.to, step) <= clock.deadline()
    })

    if can_go_last {
      earliest = min(earliest, @lift_if_last_at(step, gate, limits))
    }
  }

  earliest
}

fn Outlook.lift_if_last_at(self, last_at: Int, gate: StepNumber, limits: [Limit]) -> Moment {
  var earliest = @start_of(gate)
  for limit in limits {
    if limit.from >= last_at { continue }

    // The step that starts the limit mustn't end so soon that the glass then waits too long.
    needed =
      @reached(limit.to, last_at) - limit.max_wait - @job.time_between(limit.from, limit.from + 1)
    if @start_of(limit.from) < needed {
      earliest = max(earliest, needed - @job.time_between(gate, limit.from))
    }
  }

  earliest
}

// The earliest start of a step, for a job that waits at `last_at` until its way is clear.
fn Outlook.reached(self, step: Int, last_at: Int) -> Moment {
  if step < last_at { return @start_of(step) }
  @start_after(last_at, @way_clear_at, step)
}

// The earliest start of `step`, if an `earlier` one doesn't start before that time.
fn Outlook.start_after(self, earlier: Int, at: Moment, step: Int) -> Moment {
  max(@start_of(step), at + @job.time_between(earlier, step))
}

// When the job can start `gate`, if ever, given that it can't before `lift`. Sheets that a running
// clock would make late hold the whole carrier until they expire. The rest are then expected to go
// ahead, as they are beside any expired sheets.
fn Outlook.first_start(self, gate: StepNumber, lift: Moment) -> Moment? {
  if @can_start(gate, lift, @job.clocks) { return lift }
  var cohorts = List.filled_by(@job.cohort_count(), cohort => @job.clocks_on(cohort))
  cohorts.retain(clocks => @first_missed(clocks) > gate)
  expiries = cohorts.map(clocks => first_to_run_out(clocks, gate)?.deadline() else lift)
  var turn = lift
  for cohort in List.filled_by(cohorts.size, at => at).sorted_by(at => expiries[at]) {
    if not @can_start(gate, turn, cohorts[cohort]) { turn = max(turn, expiries[cohort]) }
  }

  if cohorts.any(clocks => @can_start(gate, turn, clocks)) { turn } else { none }
}

// Whether a start of `gate` at that time keeps each of these clocks that's still running then.
fn Outlook.can_start(self, gate: StepNumber, at: Moment, clocks: [WaitClock]) -> Bool {
  clocks.all(clock => {
    clock.limit.to < gate or @start_after(gate, at, clock.limit.to) <= clock.deadline()
  })
}

fn first_to_run_out(clocks: [WaitClock], step: StepNumber) -> WaitClock? {
  clocks.filter(clock => clock.limit.to >= step).min_by(clock => clock.deadline())
}
