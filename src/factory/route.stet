// A process route: the steps that glass goes through, and how long it may wait between them.
import unicode
import server/store
import ./names { Name }

pub const max_steps = 100

// A step's position in its route, counting from 0.
pub type StepNumber = Int where 0 <= it < max_steps

// A step is done by any one machine in `group`.
pub data Step { name: Name, group: Name, per_carrier: Duration, per_sheet: Duration }
  where per_carrier + per_sheet > 0s, "a step has to take some time"

pub Step is store.Row {
  version = 2
  fn upgrade(take old: StepV1) -> Step {
    Step {
      name: unicode.nfc(old.name),
      group: unicode.nfc(old.group),
      per_carrier: old.per_carrier,
      per_sheet: old.per_sheet,
    }
  }
}

// A step as it was saved while names were kept as they were spelled.
data StepV1 { name: Text, group: Text, per_carrier: Duration, per_sheet: Duration }
  where per_carrier + per_sheet > 0s

pub StepV1 is store.Row

// Step `to` has to start within `max_wait` of the end of step `from`. A sheet that misses it goes
// back to `rework_at`, or is scrapped if that's none. Rework always repeats `from`, which is what
// gives the sheet a fresh clock.
pub data Limit { from: StepNumber, to: StepNumber, max_wait: Duration, rework_at: StepNumber? }
  where from < to and (rework_at else from) <= from

// Limits may overlap in any way. `max_reworks` is for each sheet, over the whole route.
pub data Route { steps: List<Step>, limits: List<Limit>, max_reworks: Size }

pub fn Step.duration(self, sheets: Int) -> Duration { @per_carrier + @per_sheet * sheets }

// A route that's added now has at most one step of each name. But one that was saved before names
// were composed may have a step in each spelling, and those now have the same name.
pub fn Route.steps_named(self, name: Str) -> List<Int> {
  List.filled_by(@steps.size, at => at).filter(at => @steps[at].name == name)
}

// The limits from any step of the first name to any of the second.
pub fn Route.limits_between(self, from: Str, to: Str) -> List<Limit> {
  (firsts, lasts) = (@steps_named(from), @steps_named(to))
  @limits.filter(limit => firsts.has(limit.from) and lasts.has(limit.to))
}

// The machine time of all the steps before `step`. It's for claims, so it doesn't call `duration`.
pub spec fn Route.work_before(self, step: Int, sheets: Int) -> Duration {
  last = @steps.get(step - 1) else return 0s
  @work_before(step - 1, sheets) + (last.per_carrier + last.per_sheet * sheets)
}

// When each step would start, and lastly when the route would end, for a carrier of so many sheets
// that never had to queue.
pub fn Route.timeline(self, sheets: Int) -> List<Duration> {
  claim result.size == @steps.size + 1
  claim every step, time in result { time == @work_before(step, sheets) }

  var times: List<Duration> = [0s]
  for at, step in @steps { times.push(times[at] + step.duration(sheets)) }

  times
}

// Whether a single sheet that never had to queue would keep the limit.
pub fn Route.can_keep(self, limit: Limit) -> Bool {
  times = @timeline(1)
  times[limit.to] - times[limit.from + 1] <= limit.max_wait
}

test "a step that was saved with decomposed names is read with them composed" {
  (name, group) = (unicode.nfd("세정"), unicode.nfd("세정기"))
  expect Step.upgrade(StepV1 { name, group, per_carrier: 1m, per_sheet: 2s })
    == Step { name: "세정", group: "세정기", per_carrier: 1m, per_sheet: 2s }
}
