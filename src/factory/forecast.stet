// Estimates the queues by playing the floor forward. Each step takes its planned time, and a
// machine that comes free takes the most urgent carrier that's waiting for its group.
//
// A carrier is followed only until no clock is running on it. It then ranks behind every carrier
// that has one, and can wait for as long as it has to.
import ./route { Limit }
import ./urgency { Job, is_ahead }

// A machine, and the job that's in it. `free_at` is none if nobody can say when it will run again.
pub data Station { group: Text, free_at: Moment?, job: Job? = none }

// The floor at one moment. `waiting` has only the carriers that have a running clock.
pub data Snapshot { now: Moment, stations: Map<Text, Station>, waiting: List<Job> }

// A limit that's projected to break. `wait` is how long its clock would have run by the time that
// its last step starts, or none if a stopped machine keeps that from ever happening.
pub data Breach { carrier: Text, limit: Limit, wait: Duration? }

// Whether each breach is under its carrier's id, and has a wait that's over its limit.
spec fn are_broken(found: Map<Text, Breach>) -> Bool {
  every id, breach in found {
    breach.carrier == id and if breach.wait is some(wait) { wait > breach.limit.max_wait }
  }
}

// Returns a limit that each late carrier would break, under the carrier's id. It's one that ends at
// the first step that the carrier would reach too late.
pub fn breaches(snapshot: Snapshot) -> Map<Text, Breach> {
  claim are_broken(result)

  var play = Play {}
  for job in snapshot.waiting { _ = play.join_queue(job) }

  for _, station in snapshot.stations {
    if station.free_at is some(at) {
      play.schedule(Release { at, group: play.group_number(station.group), job: station.job })
    } else if station.job is some(job) {
      play.strand(job)
    }
  }

  while play.releases.peek()?.at is some(now) {
    // Everything that happens at one moment is taken in before any machine chooses.
    for group in play.release_all(now) { play.fill_machines(group, now) }
  }

  for group in copy play.groups {
    for job in group.queue.unordered() { play.strand(job) }
  }

  play.found
}

// A machine in `group` comes free, and lets out `job`.
type Release { at: Moment, group: Size, job: Job? }

type Group { idle: Size = 0, queue: Heap<Job> = Heap() }

type Play {
  group_numbers: Map<Text, Size> = Map(),
  groups: List<Group> = [],
  releases: Heap<Release> = Heap(),
  found: Map<Text, Breach> = Map(),
}

fn is_sooner(a: Release, b: Release) -> Bool { a.at < b.at }

fn Play.schedule(edit self, take release: Release) { @releases.push(release, is_sooner) }

fn Play.group_number(edit self, name: Str) -> Size {
  number = @group_numbers.get_or_insert(name, @groups.size)
  if number == @groups.size { @groups.push(Group {}) }
  number
}

// Returns the group whose queue it joined.
fn Play.join_queue(edit self, take job: Job) -> Size {
  group = @group_number(job.group())
  @groups[group].queue.push(job, is_ahead)
  group
}

// Returns the groups that have gained an idle machine or a waiting job.
fn Play.release_all(edit self, now: Moment) -> List<Size> {
  var changed = List<Size>()
  while @releases.peek()?.at == now {
    Release { group, job, .. } = @releases.pop(is_sooner) else break
    @groups[group].idle += 1
    changed.push(group)
    finished = job else continue
    if finished.after_step(now) is some(next) { changed.push(@join_queue(next)) }
  }

  changed
}

// A job that's late stays in the play, since some of its sheets may still be in time. That errs
// toward longer queues.
fn Play.fill_machines(edit self, group: Size, now: Moment) {
  while @groups[group].idle > 0 {
    var job = @groups[group].queue.pop(is_ahead) else return
    if job.clocks.first_where(each => each.limit.to == job.step and each.deadline() < now)
        is some(clock) {
      @record(job, clock.limit, now - clock.started)
    }

    job.start_step()
    @groups[group].idle -= 1
    @schedule(Release { at: now + job.duration(), group, job })
  }
}

// Records a job that can't get any further, so that its running clocks will all run out.
fn Play.strand(edit self, job: Job) {
  if job.clocks.min_by(each => each.deadline()) is some(clock) { @record(job, clock.limit, none) }
}

fn Play.record(edit self, job: Job, limit: Limit, wait: Duration?) {
  if not @found.has(job.id) { @found[job.id] = Breach { carrier: job.id, limit, wait } }
}
