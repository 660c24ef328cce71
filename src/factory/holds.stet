// Decides whether a carrier has to be held back from a machine that's free for it.
import ./forecast { Breach, Cohort, Miss, Snapshot, Station, first_breach, misses }
import ./urgency { Job }

// Returns the limit that would break if the job started now, or none if it may start.
//
// Holding can't stop a clock. So a job that has one is only held from starting another limit, and
// is never held for the sake of other jobs.
pub fn hold(floor: Snapshot, job: Job, machine_id: Str) -> Breach? {
  spec late_if_started = misses(after_start(floor, job, machine_id))
  spec is_late = any cohort, _ in late_if_started { cohort.carrier == job.id }
  spec starts_a_limit = any limit in job.route.limits { limit.from == job.step }

  // A job doesn't start a limit if it's projected to break one.
  claim if starts_a_limit and is_late { result is not none }

  // A job that can safely wait never starts if that's projected to make any sheet late, or to make
  // a late one miss an earlier step.
  claim if result is none and job.clocks.is_empty() {
    every cohort, miss in late_if_started { is_missed_anyway(misses(floor), cohort, miss) }
  }

  // If all the glass would be in time, no start of any job may change that for another carrier.
  claim if result is none and misses(floor).is_empty() {
    every cohort, _ in late_if_started { cohort.carrier == job.id }
  }

  // No job is held unless some limit is projected to break, or where holding can only do harm.
  claim if late_if_started.is_empty() { result is none }
  claim if not job.clocks.is_empty() and not (starts_a_limit and is_late) { result is none }

  // The limit that's named is the job's own, or one that only this start would break.
  claim if result is some(breach) {
    any cohort, miss in late_if_started {
      miss.breach == breach
        and (cohort.carrier == job.id or not is_missed_anyway(misses(floor), cohort, miss))
    }
  }

  can_wait = job.clocks.is_empty()
  if not can_wait and job.route.limits.all(limit => limit.from != job.step) { return none }

  late = misses(after_start(floor, job, machine_id))
  var own = List<Miss>()
  for cohort, miss in late {
    if cohort.carrier == job.id { own.push(miss) }
  }

  if not own.is_empty() { return first_breach(own) }
  if not can_wait or late.is_empty() { return none }

  late_anyway = misses(floor)
  var caused = List<Miss>()
  for cohort, miss in late {
    invariant every each in caused {
      any key, found in late {
        found == each and not is_missed_anyway(late_anyway, key, found)
      }
    }

    if late_anyway.get(cohort) is some(other) and other.step <= miss.step { continue }
    caused.push(miss)
  }

  first_breach(caused)
}

// Whether these sheets would get no further in time if the job didn't start.
spec fn is_missed_anyway(unstarted: Map<Cohort, Miss>, cohort: Cohort, miss: Miss) -> Bool {
  unstarted.get(cohort) is some(other) and other.step <= miss.step
}

fn after_start(floor: Snapshot, job: Job, machine_id: Str) -> Snapshot {
  // The job leaves the queue for the machine, for its planned time, and nothing else changes.
  claim result.now == floor.now
  claim result.waiting == floor.waiting.filter(other => other.id != job.id)
  claim every id: Text {
    id == machine_id or result.stations.get(id) == floor.stations.get(id)
  }

  claim result.stations.get(machine_id) is some(station)
    and station.group == job.route.steps[job.step].group
    and station.free_at == floor.now + job.duration()
    and station.job is some(inside)
    and inside.is_started(job)

  var after = copy floor, started = copy job
  started.start_step()
  after.waiting.retain(other => other.id != job.id)
  after.stations[machine_id] = Station {
    group: job.group(),
    free_at: floor.now + job.duration(),
    job: started,
  }

  after
}
