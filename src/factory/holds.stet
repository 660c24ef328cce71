// Decides whether a carrier has to be held back from a machine that's free for it.
import ./backlog { has_time_to_give_way }
import ./breaches { Breach, Cohort, Miss, first_breach }
import ./forecast { misses }
import ./job { Job }
import ./snapshots { Snapshot, Station }

// Returns the limit or target that would break if the job started now, or none if it may start.
pub fn hold(floor: Snapshot, job: Job, machine_id: Str) -> Breach? {
  spec by_limits = hold_by_limits(floor, job, machine_id)

  // A margin neither lifts a hold nor changes what it names.
  claim if by_limits is not none { result == by_limits }
  claim if by_limits is none { result == hold_by_targets(floor, job, machine_id) }

  hold_by_limits(floor, job, machine_id) else hold_by_targets(floor, job, machine_id)
}

// Holding can't stop a clock. So a job is only held for its own sake from starting a limit, and
// only for the sake of other jobs while it can afford to wait.
fn hold_by_limits(floor: Snapshot, job: Job, machine_id: Str) -> Breach? {
  spec late_if_started = misses(after_start(floor, job, machine_id), :limits)
  spec late_if_held = misses(floor, :limits)
  spec is_late = any cohort, _ in late_if_started { cohort.carrier == job.id }
  spec starts_a_limit = any limit in job.route.limits { limit.from == job.step }

  // Glass that never gets past a stopped machine has no wait, and is lost whenever it starts.
  spec loses_by_waiting = not job.clocks.is_empty() and any cohort, miss in late_if_held {
    cohort.carrier == job.id and miss.breach.wait is not none
  }

  spec can_afford_to_wait =
    job.clocks.is_empty() or (has_time_to_give_way(floor, job, :limits) and not loses_by_waiting)

  // A job doesn't start a limit if it's projected to break one.
  claim if starts_a_limit and is_late { result is not none }

  // A job that can afford to wait never starts if that's projected to make another's sheet late, or
  // to make a late one miss an earlier step.
  claim if result is none and can_afford_to_wait {
    every cohort, miss in late_if_started {
      cohort.carrier == job.id or is_missed_anyway(late_if_held, cohort, miss)
    }
  }

  // No job is held unless some limit is projected to break.
  claim if late_if_started.is_empty() { result is none }
  claim if not can_afford_to_wait and not (starts_a_limit and is_late) { result is none }

  // No glass is given up for another carrier's.
  claim if result is some(breach) and breach.carrier != job.id { not loses_by_waiting }

  // The limit that's named is the job's own, or another's that only this start would break.
  claim if result is some(breach) {
    any cohort, miss in late_if_started {
      miss.breach == breach
        and if cohort.carrier == job.id {
          starts_a_limit
        } else {
          not is_missed_anyway(late_if_held, cohort, miss)
        }
    }
  }

  // A forecast is slow, and most starts on a crowded floor don't need one.
  has_time = job.clocks.is_empty() or has_time_to_give_way(floor, job, :limits)
  is_first_of_a_limit = job.route.limits.any(limit => limit.from == job.step)
  if not has_time and not is_first_of_a_limit { return none }

  late = misses(after_start(floor, job, machine_id), :limits)
  if is_first_of_a_limit and own_breach(job.id, late) is some(breach) { return breach }
  if not has_time or late.is_empty() { return none }

  late_anyway = misses(floor, :limits)
  if is_late_if_held(job, late_anyway) { return none }
  caused_breach(job.id, late, late_anyway)
}

// The same rules, but a target is never worth real glass. So a job that can't afford to wait isn't
// held even for its own sake.
fn hold_by_targets(floor: Snapshot, job: Job, machine_id: Str) -> Breach? {
  spec late_if_started = misses(after_start(floor, job, machine_id), :targets)
  spec late_if_held = misses(floor, :targets)
  spec starts_a_limit = any limit in job.route.limits { limit.from == job.step }
  spec has_margins = not job.margins.is_empty() or floor.has_margins()
  spec can_afford_to_wait = job.clocks.is_empty()
    or (has_time_to_give_way(floor, job, :targets) and every cohort, miss in late_if_held {
      cohort.carrier != job.id or miss.breach.wait is none
    })

  // Only a margin holds a job here, and only if it can afford to wait.
  claim if result is not none { has_margins and can_afford_to_wait }

  // Such a job doesn't start a limit if it would miss a target, or make other glass miss one.
  claim if result is none and has_margins and can_afford_to_wait {
    every cohort, miss in late_if_started {
      if cohort.carrier == job.id {
        not starts_a_limit
      } else {
        is_missed_anyway(late_if_held, cohort, miss)
      }
    }
  }

  // The target that's named is the job's own, or another's that only this start would break.
  claim if result is some(breach) {
    any cohort, miss in late_if_started {
      miss.breach == breach
        and if cohort.carrier == job.id {
          starts_a_limit
        } else {
          not is_missed_anyway(late_if_held, cohort, miss)
        }
    }
  }

  if job.margins.is_empty() and not floor.has_margins() { return none }
  if not job.clocks.is_empty() and not has_time_to_give_way(floor, job, :targets) { return none }

  late = misses(after_start(floor, job, machine_id), :targets)
  if late.is_empty() { return none }
  is_first_of_a_limit = job.route.limits.any(limit => limit.from == job.step)
  own = if is_first_of_a_limit { own_breach(job.id, late) } else { none }
  if own is not none and job.clocks.is_empty() { return own }

  late_anyway = misses(floor, :targets)
  if is_late_if_held(job, late_anyway) { return none }
  own else caused_breach(job.id, late, late_anyway)
}

fn own_breach(id: Text, late: Map<Cohort, Miss>) -> Breach? {
  claim (result is none) == every cohort, _ in late { cohort.carrier != id }
  claim if result is some(breach) {
    any cohort, miss in late { miss.breach == breach and cohort.carrier == id }
  }

  var own = List<Miss>()
  for cohort, miss in late {
    if cohort.carrier == id { own.push(miss) }
  }

  first_breach(own)
}

// The breach to name for the other carriers' sheets that only the start of `id` makes miss a step.
fn caused_breach(id: Text, late: Map<Cohort, Miss>, late_anyway: Map<Cohort, Miss>) -> Breach? {
  claim if result is none {
    every cohort, miss in late {
      cohort.carrier == id or is_missed_anyway(late_anyway, cohort, miss)
    }
  }

  claim if result is some(breach) {
    any cohort, miss in late {
      miss.breach == breach
        and cohort.carrier != id
        and not is_missed_anyway(late_anyway, cohort, miss)
    }
  }

  var caused = List<Miss>()
  for cohort, miss in late {
    if cohort.carrier == id { continue }
    if late_anyway.get(cohort) is some(other) and other.step <= miss.step { continue }
    caused.push(miss)
  }

  first_breach(caused)
}

fn is_late_if_held(job: Job, unstarted: Map<Cohort, Miss>) -> Bool {
  not job.clocks.is_empty()
    and unstarted.any((cohort, miss) => cohort.carrier == job.id and miss.breach.wait is not none)
}

// Whether these sheets would get no further in time if the job didn't start.
spec fn is_missed_anyway(unstarted: Map<Cohort, Miss>, cohort: Cohort, miss: Miss) -> Bool {
  unstarted.get(cohort) is some(other) and other.step <= miss.step
}

fn after_start(floor: Snapshot, job: Job, machine_id: Str) -> Snapshot {
  // The job leaves the queue for the machine, for its planned time, and nothing else changes.
  claim result.now == floor.now
  claim result.waiting == floor.waiting.filter(other => other.id != job.id)
  claim every id: Text {
    id == machine_id or result.stations.get(id) == floor.stations.get(id)
  }

  claim every id: Text {
    id == job.id or result.setbacks.get(id) == floor.setbacks.get(id)
  }

  claim result.stations.get(machine_id) is some(station)
    and station.group == job.route.steps[job.step].group
    and station.free_at == floor.now + job.duration()
    and station.job is some(inside)
    and inside.is_started(job)

  var after = copy floor, started = copy job
  started.start_step()
  after.waiting.retain(other => other.id != job.id)

  // A hold at this step is what's being decided, so the job goes straight on.
  if floor.setbacks.get(job.id) is some(setback) and setback.is_reached_by(job) {
    _ = after.setbacks.swap_remove(job.id)
  }

  after.stations[machine_id] = Station {
    group: job.group(),
    free_at: floor.now + job.duration(),
    job: started,
  }

  after
}
