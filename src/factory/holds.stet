// Decides whether a carrier has to be held back from a machine that's free for it.
import ./forecast { Breach, Snapshot, Station, breaches }
import ./urgency { Job }

// Returns the limit that would break if the job started now, or none if it may start.
//
// Holding can't stop a clock. So a job that has one is only held from starting another limit, and
// is never held for the sake of other jobs.
pub fn hold(floor: Snapshot, job: Job, machine_id: Str) -> Breach? {
  spec late_if_started = breaches(after_start(floor, job, machine_id))
  spec starts_a_limit = any limit in job.route.limits { limit.from == job.step }

  // A job doesn't start a limit if it's projected to break one.
  claim if starts_a_limit and late_if_started.has(job.id) { result is not none }

  // A job that can safely wait never starts if that's projected to make other glass expire.
  claim if result is none and job.clocks.is_empty() {
    every id, _ in late_if_started { breaches(floor).has(id) }
  }

  // No job is held unless some limit is projected to break, or where holding can only do harm.
  claim if late_if_started.is_empty() { result is none }
  claim if not job.clocks.is_empty() and not (starts_a_limit and late_if_started.has(job.id)) {
    result is none
  }

  // The limit that's named is the job's own, or one that only this start would break.
  claim if result is some(breach) {
    late_if_started.get(breach.carrier) == breach
      and (breach.carrier == job.id or not breaches(floor).has(breach.carrier))
  }

  can_wait = job.clocks.is_empty()
  if not can_wait and job.route.limits.all(limit => limit.from != job.step) { return none }

  late = breaches(after_start(floor, job, machine_id))
  if late.get(job.id) is some(own) { return own }
  if not can_wait or late.is_empty() { return none }

  late_anyway = breaches(floor)
  for id, breach in late {
    if not late_anyway.has(id) { return breach }
  }

  none
}

fn after_start(floor: Snapshot, job: Job, machine_id: Str) -> Snapshot {
  // The job leaves the queue for the machine, for its planned time, and nothing else changes.
  claim result.now == floor.now
  claim result.waiting == floor.waiting.filter(other => other.id != job.id)
  claim every id: Text {
    id == machine_id or result.stations.get(id) == floor.stations.get(id)
  }

  claim result.stations.get(machine_id) is some(station)
    and station.group == job.route.steps[job.step].group
    and station.free_at == floor.now + job.duration()
    and station.job is some(inside)
    and inside.is_started(job)

  var after = copy floor, started = copy job
  started.start_step()
  after.waiting.retain(other => other.id != job.id)
  after.stations[machine_id] = Station {
    group: job.group(),
    free_at: floor.now + job.duration(),
    job: started,
  }

  after
}
