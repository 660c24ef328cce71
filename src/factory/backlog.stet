// Works out which jobs have the time to give way to all the others, as a forecast goes on.
//
// A waiting job has, if its latest start would still be ahead after the rest of the work in its
// area had been done one step at a time. Its own work then stops counting, since it will go last.
//
// That moment never gets later while steps take their planned time, and a start doesn't move it.
// So a later forecast lets the same jobs give way, whichever machine is started first. Keeping
// glass in time rests on that, so take care with any less cautious estimate. The one exception is
// that an area comes apart when a route goes out of use, and more jobs may then give way.
import ./areas { Areas }
import ./job { Job }
import ./margins { Yardstick }
import ./setbacks { Setback }
import ./snapshots { Snapshot }

// One job's wait for one step.
pub type Ticket = Size

// `end_by` is when the job's `work` would end if it began at its latest start.
type Wait { ticket: Ticket, end_by: Moment, work: Duration }

// The work in one area. None of it is counted as done before `begins`.
pub type Backlog {
  now: Moment,
  begins: Moment,
  work_micros: i128 = 0,  // The sum for a whole floor may not fit in a Duration.
  running: Int = 0,
  waits: Heap<Wait> = Heap(),
  is_waiting: List<Bool> = [],
}

// Returns each area's backlog, by its number.
pub fn backlogs_of(floor: Snapshot, areas: Areas) -> List<Backlog> {
  var result = List.filled(areas.bound(), Backlog { now: floor.now, begins: floor.now })
  for group, back in floor.first_free_or_working() { result[areas.number_of(group)].put_off(back) }

  for job in floor.waiting {
    result[areas.number_of(job.group())].add(job.work_left(floor.never_starts(job)))
  }

  for _, station in floor.stations {
    (job, ends) = (station.job else continue, station.free_at else continue)
    here = areas.number_of(station.group)
    result[here].add(ends - floor.now)
    result[here].running += 1

    later_work = job.work_left(floor.never_starts(job)) - job.duration()
    if later_work == 0s { continue }
    next = areas.number_of(job.route.steps[job.step + 1].group)
    result[next].add(later_work)
    if next != here { result[next].put_off(ends) }
  }

  result
}

// Whether a job that's waiting under a limit has the time to give way now. It takes no forecast.
pub fn has_time_to_give_way(floor: Snapshot, job: Job, yardstick: Yardstick) -> Bool {
  areas = Areas.of(floor)
  area = areas.number_of(job.group())
  var backlog = copy backlogs_of(floor, areas)[area]
  for other in floor.waiting {
    if other.id != job.id and areas.number_of(other.group()) == area {
      _ = backlog.begin_wait(other, floor.setbacks.get(other.id), yardstick)
    }
  }

  ticket = backlog.begin_wait(job, floor.setbacks.get(job.id), yardstick)
  backlog.set_aside(floor.now)
  not backlog.is_waiting[ticket]
}

fn Backlog.add(edit self, work: Duration) { @work_micros += work.micros() }

fn Backlog.put_off(edit self, until: Moment) { @begins = max(@begins, until) }

// Notes that a job whose work has been counted is now in a queue.
pub fn Backlog.begin_wait(edit self, job: Job, setback: Setback?, yardstick: Yardstick) -> Ticket {
  (ticket, work) = (@is_waiting.size, job.work_left(setback?.never_starts()))
  start_by = job.last_start(yardstick) else panic("a job in a queue has a running clock")

  // Whatever sets a job back may be outside its area, and it has to outlast that too to go last.
  if setback?.can_be_sat_out(start_by) else true {
    @waits.push(Wait { ticket, end_by: start_by + work, work }, has_more_time)
  }

  @is_waiting.push(true)
  ticket
}

// Starts the step that the ticket is for. Returns false if its job gives way instead.
pub fn Backlog.start_step(edit self, ticket: Ticket) -> Bool {
  if not @is_waiting[ticket] { return false }
  @is_waiting[ticket] = false
  @running += 1
  true
}

pub fn Backlog.end_step(edit self, now: Moment) {
  @move_on_to(now)
  @running -= 1
}

fn Backlog.move_on_to(edit self, now: Moment) {
  @work_micros -= i128((now - @now).micros()) * @running
  @now = now
}

// Takes out each waiting job that could go last. This comes before the starts at each moment.
pub fn Backlog.set_aside(edit self, now: Moment) {
  @move_on_to(now)
  while @waits.peek() is some(last) {
    if @is_waiting[last.ticket] {
      if (last.end_by - max(@now, @begins)).micros() < @work_micros { return }
      @is_waiting[last.ticket] = false
      @work_micros -= last.work.micros()
    }

    @waits.pop(has_more_time)
  }
}

fn has_more_time(a: Wait, b: Wait) -> Bool { a.end_by > b.end_by }
