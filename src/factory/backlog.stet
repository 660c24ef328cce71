// Works out which jobs have the time to give way to all the others, as a forecast goes on.
//
// A waiting job has, if its latest start would still be ahead after the rest of the work had been
// done one step at a time. Its own work then stops counting, since it will go after the rest.
//
// That moment never gets later while steps take their planned time, and a start doesn't move it.
// So a later forecast lets the same jobs give way, whichever machine is started first. Keeping
// glass in time rests on that, so take care with any less cautious estimate.
import ./urgency { Job }

// One job's wait for one step.
pub type Ticket = Size

// `end_by` is when the job's `work` would end if it began at its latest start.
type Wait { ticket: Ticket, end_by: Moment, work: Duration }

pub type Backlog {
  now: Moment,
  machines_back: Moment,
  work_micros: i128 = 0,  // The sum for a whole floor may not fit in a Duration.
  running: Int = 0,
  waits: Heap<Wait> = Heap(),
  is_waiting: List<Bool> = [],
}

// No work is counted on before `machines_back`.
pub fn Backlog.new(now: Moment, machines_back: Moment) -> Backlog { Backlog { now, machines_back } }

pub fn Backlog.add_waiting(edit self, job: Job) { @work_micros += job.work_left().micros() }

pub fn Backlog.add_running(edit self, job: Job, ends: Moment) {
  @work_micros += (job.work_left() - job.duration() + (ends - @now)).micros()
  @running += 1
}

// Notes that a job whose work has been added is now in a queue.
pub fn Backlog.begin_wait(edit self, job: Job) -> Ticket {
  (ticket, work) = (@is_waiting.size, job.work_left())
  start_by = job.start_by else panic("a job in a queue has a running clock")
  @waits.push(Wait { ticket, end_by: start_by + work, work }, has_more_time)
  @is_waiting.push(true)
  ticket
}

// Starts the step that the ticket is for. Returns false if its job gives way instead.
pub fn Backlog.start_step(edit self, ticket: Ticket) -> Bool {
  if not @is_waiting[ticket] { return false }
  @is_waiting[ticket] = false
  @running += 1
  true
}

pub fn Backlog.end_step(edit self) { @running -= 1 }

pub fn Backlog.move_on_to(edit self, now: Moment) {
  @work_micros -= i128((now - @now).micros()) * @running
  @now = now
}

// Takes out each waiting job that could go last.
pub fn Backlog.set_aside(edit self) {
  while @waits.peek() is some(last) {
    if @is_waiting[last.ticket] {
      if (last.end_by - max(@now, @machines_back)).micros() < @work_micros { return }
      @is_waiting[last.ticket] = false
      @work_micros -= last.work.micros()
    }

    @waits.pop(has_more_time)
  }
}

fn has_more_time(a: Wait, b: Wait) -> Bool { a.end_by > b.end_by }
