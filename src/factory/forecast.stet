// Estimates the queues by playing the floor forward. Each step takes its planned time, and a
// machine that comes free takes the most urgent carrier that's waiting for its group.
//
// A carrier is followed only until no clock is running on it. It then ranks behind every carrier
// that has one, and can wait for as long as it has to.
//
// A carrier that has the time to go after all the others is expected to give way to them, since
// it would be held if it got in their way. So it takes no machine from them.
//
// A carrier takes no machine while a setback keeps it from starting.
//
// A forecast by targets judges each wait, and who has the time to give way, by targets in place of
// limits. Its machines still choose by the real limits.
import ./areas { Areas }
import ./backlog { Backlog, Ticket, backlogs_of }
import ./breaches { Breach, Cohort, Miss }
import ./job { Job }
import ./margins { Yardstick }
import ./route { StepNumber }
import ./setbacks { Setback }
import ./sheet { WaitClock }
import ./snapshots { Snapshot }
import ./urgency { is_ahead }

// Whether each miss is under its own carrier, and has a wait that's over its limit, less its
// margin if it's judged by targets.
spec fn are_broken(found: Map<Cohort, Miss>, yardstick: Yardstick) -> Bool {
  every cohort, miss in found {
    miss.breach.carrier == cohort.carrier
      and miss.breach.judged_by == yardstick
      and if miss.breach.wait is some(wait) {
        wait > miss.breach.limit.max_wait
          or (yardstick is :targets and wait > miss.breach.limit.max_wait - miss.breach.margin)
      }
  }
}

// Returns a miss for each cohort that would be late.
pub fn misses(snapshot: Snapshot, yardstick: Yardstick) -> Map<Cohort, Miss> {
  claim are_broken(result, yardstick)

  areas = Areas.of(snapshot)
  var play = Play {
    yardstick,
    setbacks: snapshot.setbacks,
    backlogs: backlogs_of(snapshot, areas),
    areas,
  }

  play.set_up(snapshot)
  play.run()
  play.judge_dropouts(snapshot)
  play.found
}

// A machine in `group` comes free and lets out its job, or the hold ends on a job that waits
// there.
type Event { at: Moment, group: Size, kind: EventKind }
type EventKind = release(Job?) | end_hold(Queued)

type Queued { job: Job, ticket: Ticket }

type Group { area: Size, idle: Size = 0, queue: Heap<Queued> = Heap() }

// A job that the play doesn't take to the end of its limits.
type Dropout { job: Job, reason: Reason }
type Reason = gets_no_machine | gives_way | is_set_back

type Play {
  yardstick: Yardstick,
  setbacks: Map<Text, Setback>,
  areas: Areas,
  backlogs: List<Backlog>,
  dropouts: List<Dropout> = [],
  group_numbers: Map<Text, Size> = Map(),
  groups: List<Group> = [],
  events: Heap<Event> = Heap(),
  found: Map<Cohort, Miss> = Map(),
}

fn Play.set_up(edit self, snapshot: Snapshot) {
  for job in snapshot.waiting { _ = @join_queue(job) }

  for _, station in snapshot.stations {
    if station.free_at is some(at) {
      @schedule(Event { at, group: @group_number(station.group), kind: :release(station.job) })
    } else if station.job is some(job) {
      @record(job, none)
    }
  }
}

// Plays until nothing more can happen.
fn Play.run(edit self) {
  while @events.peek()?.at is some(now) {
    // Everything that happens at one moment is taken in before any machine chooses.
    for group in @take_events(now) { @fill_machines(group, now) }
  }

  for group in @groups {
    for queued in group.queue.unordered() {
      @dropouts.push(Dropout { job: queued.job, reason: :gets_no_machine })
    }
  }
}

fn Play.judge_dropouts(edit self, snapshot: Snapshot) {
  free = snapshot.first_free()
  all_idle = Map.of(free.keys(), group => (group, snapshot.now))

  // Of misses that tie, a hold names the first to be found. So this order shows in its replies.
  var dropouts = replace(edit @dropouts, [])
  dropouts.sort_by_int(each => Int(each.reason))
  for Dropout { job, reason } in take dropouts {
    match reason {
      :gets_no_machine => @record(job, none)

      // It has the machines to itself when its turn comes. It can still be late, if one of its
      // groups is stopped for good, or it has too many sheets for a limit that's still to start.
      :gives_way => @run_alone(job, all_idle)

      // It goes on by itself only to find the limit to name, and its wait.
      :is_set_back => {
        @run_alone(copy job, free)
        @record(job, none)  // for any sheets that are only held on account of the others
      }
    }
  }
}

fn is_sooner(a: Event, b: Event) -> Bool { a.at < b.at }

fn is_next(a: Queued, b: Queued) -> Bool { is_ahead(a.job, b.job) }

fn Play.schedule(edit self, take event: Event) { @events.push(event, is_sooner) }

fn Play.group_number(edit self, name: Str) -> Size {
  number = @group_numbers.get_or_insert(name, @groups.size)
  if number == @groups.size { @groups.push(Group { area: @areas.number_of(name) }) }
  number
}

// Returns the group that it has come to.
fn Play.join_queue(edit self, take job: Job) -> Size {
  group = @group_number(job.group())
  setback = @setbacks.get(job.id)
  if setback?.never_starts() == job.step {
    @dropouts.push(Dropout { job, reason: :is_set_back })
    return group
  }

  ticket = @backlogs[@groups[group].area].begin_wait(job, setback, @yardstick)
  if setback?.keeps_waiting(job) is some(at) {
    @schedule(Event { at, group, kind: :end_hold(Queued { job, ticket }) })
  } else {
    @groups[group].queue.push(Queued { job, ticket }, is_next)
  }

  group
}

// Returns the groups that have gained an idle machine or a waiting job.
fn Play.take_events(edit self, now: Moment) -> List<Size> {
  var changed = List<Size>()
  while @events.peek()?.at == now {
    Event { group, kind, .. } = @events.pop(is_sooner) else break
    changed.push(group)
    match take kind {
      :end_hold(queued) => @groups[group].queue.push(queued, is_next)
      :release(job) => {
        @groups[group].idle += 1
        finished = job else continue
        @backlogs[@groups[group].area].end_step(now)
        if finished.after_step(now) is some(next) { changed.push(@join_queue(next)) }
      }
    }
  }

  changed
}

// A job that's late but has no setback stays in the play, since it may go sooner than this forecast
// has it, or some of its sheets may still be in time. That errs toward longer queues.
fn Play.fill_machines(edit self, group: Size, now: Moment) {
  claim if are_broken(old @found, @yardstick) { are_broken(@found, @yardstick) }

  area = @groups[group].area
  @backlogs[area].set_aside(now)
  while @groups[group].idle > 0 {
    var next = @groups[group].queue.pop(is_next) else return
    if not @backlogs[area].start_step(next.ticket) {
      @dropouts.push(Dropout { job: next.job, reason: :gives_way })
      continue
    }

    @start_step(edit next.job, now)
    @groups[group].idle -= 1
    @schedule(Event { at: now + next.job.duration(), group, kind: :release(next.job) })
  }
}

// Plays a job that takes no machine from any other. `free` is when each group can first take it.
fn Play.run_alone(edit self, take waiting: Job, free: Map<Text, Moment>) {
  claim if are_broken(old @found, @yardstick) { are_broken(@found, @yardstick) }

  var job = waiting, at = job.waiting_since
  while free.get(job.group()) is some(opens) {
    at = max(at, opens)
    @start_step(edit job, at)
    at += job.duration()
    job = job.after_step(at) else return
  }

  @record(job, none)
}

fn Play.start_step(edit self, edit job: Job, now: Moment) {
  if job.is_overdue(now, @yardstick) { @record(job, now) }
  job.start_step()
}

// Records the cohorts that are late if the job starts its step at `start`, which is none if it
// can't get any further, so that its running clocks will all run out.
fn Play.record(edit self, job: Job, start: Moment?) {
  claim if are_broken(old @found, @yardstick) { are_broken(@found, @yardstick) }

  for number in 0..job.cohort_count() {
    cohort = Cohort { carrier: job.id, number }
    if @found.has(cohort) { continue }
    var missed = job.clocks_on(number)
    if start is some(at) {
      missed.retain(clock => clock.limit.to == job.step and @due(job, clock) < at)
    }

    first = missed.min_by(clock => (@due(job, clock), clock.deadline())) else continue
    @found[cohort] = Miss {
      step: @step_reached(job),
      due: @due(job, first),
      deadline: first.deadline(),
      breach: Breach.of(job, first.limit, @yardstick, start.map(at => at - first.started)),
    }
  }
}

// A job may be played past the step that it will never start, but it really gets no further.
fn Play.step_reached(self, job: Job) -> StepNumber {
  min(job.step, @setbacks.get(job.id)?.never_starts() else job.step)
}

fn Play.due(self, job: Job, clock: WaitClock) -> Moment {
  clock.started + job.allowed_wait(clock.limit, @yardstick)
}
