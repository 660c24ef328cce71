// Finds the carriers that stoppages and the steps now running are enough to keep from starting a
// step, because they'll have expired by then, or will be held for their own sake. Each is judged as
// if no other carrier were waiting. One that only a queue would stop has no setback, since the
// queue may go in another order, and the carrier would then take its machine.
//
// Setbacks go by the real limits. A margin only holds a carrier that gives way anyway.
import ./forecast { misses }
import ./outlook { Openings, Outlook }
import ./setbacks { Setback }
import ./snapshots { Snapshot }

// Returns each job's setback by its id, if it has one. The floor has none yet.
pub fn setbacks_on(floor: Snapshot) -> Map<Text, Setback> {
  var openings = Openings.of(floor)
  var found = Findings { has_stoppage: floor.stations.any((_, station) => station.is_stopped) }
  for job in floor.waiting { found.add(openings.outlook(job, floor.now)) }

  for _, station in floor.stations {
    job = station.job else continue
    next = job.after_step(station.free_at else floor.now) else continue
    found.add(openings.outlook(next, station.free_at))
  }

  if found.do_doubts_count(floor) { found.all() } else { found.sure }
}

// A hold for a limit that starts at a later step is in doubt, since a queue on the way would put
// off that limit's clock, and so end the hold. A job that's in both maps is sure of a shorter hold.
type Findings {
  has_stoppage: Bool,
  sure: Map<Text, Setback> = Map(),
  doubtful: Map<Text, Setback> = Map(),
}

fn Findings.add(edit self, outlook: Outlook) {
  job = outlook.job
  whole = outlook.setback(:every_limit) else return

  // A forecast can't confirm the hold of a job that gives way. It has the time to sit out a
  // stoppage, so it's taken to.
  if @has_stoppage and job.start_by is some(latest) and whole.can_be_sat_out(latest) {
    @sure[job.id] = whole
    return
  }

  sure_part = outlook.setback(:no_later_limits)
  if sure_part is some(part) and part.held_until() == whole.held_until() {
    @sure[job.id] = whole
    return
  }

  if sure_part is some(part) { @sure[job.id] = part }
  @doubtful[job.id] = whole
}

// The doubtful holds only count if a forecast without them has one of their carriers late. So a
// floor that's going to plan keeps its plan.
fn Findings.do_doubts_count(self, floor: Snapshot) -> Bool {
  if @doubtful.is_empty() { return false }
  late = misses(Snapshot { ..floor, setbacks: @sure }, :limits)
  late.any((cohort, _) => @doubtful.has(cohort.carrier))
}

fn Findings.all(take self) -> Map<Text, Setback> {
  var all = @sure
  for id, setback in @doubtful { all[id] = setback }

  all
}
