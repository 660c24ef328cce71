// Works out which jobs have the time to give way to all the others, as a forecast goes on.
//
// A waiting job has, if its latest start would still be ahead after the rest of the work had been
// done one step at a time. Its own work then stops counting, since it will go after the rest.
//
// That moment never gets later while steps take their planned time, and a start doesn't move it.
// So a later forecast lets the same jobs give way, whichever machine is started first. Keeping
// glass in time rests on that, so take care with any less cautious estimate.
import ./forecast { Snapshot }
import ./urgency { Job }

// One job's wait for one step.
pub type Ticket = Size

// `end_by` is when the job's `work` would end if it began at its latest start.
type Wait { ticket: Ticket, end_by: Moment, work: Duration }

pub type Backlog {
  now: Moment,
  machines_back: Moment,
  work_micros: i128 = 0,  // The sum for a whole floor may not fit in a Duration.
  running: Int = 0,
  waits: Heap<Wait> = Heap(),
  is_waiting: List<Bool> = [],
}

// Counts all the work on the floor, and none of it as done before every group has a machine back.
pub fn Backlog.of(floor: Snapshot) -> Backlog {
  var result = Backlog {
    now: floor.now,
    machines_back: floor.machines_back().values().max() else floor.now,
  }

  for job in floor.waiting { result.work_micros += job.work_left().micros() }

  for _, station in floor.stations {
    if station.job is some(job) and station.free_at is some(ends) {
      result.work_micros += (job.work_left() - job.duration() + (ends - floor.now)).micros()
      result.running += 1
    }
  }

  result
}

// Whether a job that's waiting under a limit has the time to give way now. It takes no forecast.
pub fn has_time_to_give_way(floor: Snapshot, id: Str) -> Bool {
  var backlog = Backlog.of(floor), ticket: Ticket? = none
  for job in floor.waiting {
    next = backlog.begin_wait(job)
    if job.id == id { ticket = next }
  }

  backlog.set_aside()
  ticket is some(its) and not backlog.is_waiting[its]
}

// Notes that a job whose work has been counted is now in a queue.
pub fn Backlog.begin_wait(edit self, job: Job) -> Ticket {
  (ticket, work) = (@is_waiting.size, job.work_left())
  start_by = job.start_by else panic("a job in a queue has a running clock")
  @waits.push(Wait { ticket, end_by: start_by + work, work }, has_more_time)
  @is_waiting.push(true)
  ticket
}

// Starts the step that the ticket is for. Returns false if its job gives way instead.
pub fn Backlog.start_step(edit self, ticket: Ticket) -> Bool {
  if not @is_waiting[ticket] { return false }
  @is_waiting[ticket] = false
  @running += 1
  true
}

pub fn Backlog.end_step(edit self) { @running -= 1 }

pub fn Backlog.move_on_to(edit self, now: Moment) {
  @work_micros -= i128((now - @now).micros()) * @running
  @now = now
}

// Takes out each waiting job that could go last.
pub fn Backlog.set_aside(edit self) {
  while @waits.peek() is some(last) {
    if @is_waiting[last.ticket] {
      if (last.end_by - max(@now, @machines_back)).micros() < @work_micros { return }
      @is_waiting[last.ticket] = false
      @work_micros -= last.work.micros()
    }

    @waits.pop(has_more_time)
  }
}

fn has_more_time(a: Wait, b: Wait) -> Bool { a.end_by > b.end_by }
