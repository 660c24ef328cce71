// A process route: the steps that glass goes through, and how long it may wait between them.
import ./names { Name }

pub const max_steps = 100

// A step's position in its route, counting from 0.
pub type StepNumber = Int where 0 <= it < max_steps

// A step is done by any one machine in `group`.
pub data Step { name: Name, group: Name, per_carrier: Duration, per_sheet: Duration }
  where per_carrier + per_sheet > 0s, "a step has to take some time"

// Step `to` has to start within `max_wait` of the end of step `from`. A sheet that misses it goes
// back to `rework_at`, or is scrapped if that's none. Rework always repeats `from`, which is what
// gives the sheet a fresh clock.
pub data Limit { from: StepNumber, to: StepNumber, max_wait: Duration, rework_at: StepNumber? }
  where from < to and (rework_at else from) <= from

// Limits may overlap in any way. `max_reworks` is for each sheet, over the whole route.
pub data Route { steps: List<Step>, limits: List<Limit>, max_reworks: Size }

pub fn Step.duration(self, sheets: Int) -> Duration { @per_carrier + @per_sheet * sheets }

// How long a carrier of so many sheets spends in machines, from the start of step `first` to the
// start of step `end`.
pub fn Route.work(self, first: Int, end: Int, sheets: Int) -> Duration {
  var total = 0s
  for step in @steps[first..end] { total += step.duration(sheets) }

  total
}

// Whether a single sheet that never had to queue would keep the limit.
pub fn Route.can_keep(self, limit: Limit) -> Bool {
  @work(limit.from + 1, limit.to, 1) <= limit.max_wait
}
