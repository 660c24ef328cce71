// The picture of the floor that a forecast starts from.
import ./job { Job }
import ./route { Limit, StepNumber }
import ./setbacks { Setback }

// A machine, and the job that's in it. `free_at` is none if nobody can say when it will run again.
pub data Station { group: Text, free_at: Moment?, is_stopped: Bool = false, job: Job? = none }

// The floor at one moment. `waiting` has only the carriers that have a running clock.
// `setbacks` is by carrier. A start that's only being tried adds none, so it can't excuse itself.
pub data Snapshot {
  now: Moment,
  stations: Map<Text, Station>,
  waiting: List<Job>,
  setbacks: Map<Text, Setback> = Map(),
}

// The step at which a setback stops the job for good.
pub fn Snapshot.never_starts(self, job: Job) -> StepNumber? {
  @setbacks.get(job.id)?.never_starts()
}

// Whether any of its jobs is on a route that has a margin. If not, each target is its limit.
pub fn Snapshot.has_margins(self) -> Bool {
  claim if not result {
    every limit: Limit {
      every job in @waiting { job.margins.on(limit) == 0s } and every _, station in @stations {
        if station.job is some(job) { job.margins.on(limit) == 0s }
      }
    }
  }

  @waiting.any(job => not job.margins.is_empty())
    or @stations.any((_, station) => station.job is some(job) and not job.margins.is_empty())
}

// When each group will first have a machine free.
pub fn Snapshot.first_free(self) -> Map<Text, Moment> { @earliest_in_each_group((_, free) => free) }

// The same, but a machine that has a job to finish counts from now, since that job's time is
// counted as work.
pub fn Snapshot.first_free_or_working(self) -> Map<Text, Moment> {
  @earliest_in_each_group((station, free) => if station.job is none { free } else { @now })
}

// `time_of` is given each station and when it's free. A machine that will never be free is left
// out, and so is a group that has no other.
fn Snapshot.earliest_in_each_group(
  self,
  time_of: fn(Station, Moment) -> Moment,
) -> Map<Text, Moment> {
  var earliest = Map<Text, Moment>()
  for _, station in @stations {
    at = time_of(station, station.free_at else continue)
    earliest[station.group] = min(earliest.get(station.group) else at, at)
  }

  earliest
}
