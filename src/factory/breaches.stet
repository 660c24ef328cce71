// What a forecast finds: the sheets that would be late, and the limits that they would break.
import ./job { Job }
import ./margins { Yardstick }
import ./route { Limit, StepNumber }

// A limit that's projected to break, or whose target is, if it's `judged_by` targets. `wait` is how
// long its clock would have run by the time that its last step starts, or none if a stopped machine
// keeps that from ever happening.
pub data Breach {
  carrier: Text,
  limit: Limit,
  margin: Duration,
  judged_by: Yardstick,
  wait: Duration?,
}

pub fn Breach.of(job: Job, limit: Limit, judged_by: Yardstick, wait: Duration?) -> Breach {
  Breach { carrier: job.id, limit, margin: job.margins.on(limit), judged_by, wait }
}

// The sheets in a carrier that have the same clocks. `number` is which of its job's they are.
pub data Cohort { carrier: Text, number: Size }

// The first step that a cohort can't get through in time, and the first clock to run out there.
// That's at `due` by the forecast's yardstick, and really at `deadline`.
pub data Miss { step: StepNumber, due: Moment, deadline: Moment, breach: Breach }

// The breach to name for these misses: the first to run out, at the earliest step.
pub fn first_breach(found: [Miss]) -> Breach? {
  claim (result is none) == found.is_empty()
  claim if result is some(breach) {
    any miss in found { miss.breach == breach }
  }

  first_miss(found)?.breach
}

pub fn first_miss(found: [Miss]) -> Miss? {
  found.min_by(miss => (miss.step, miss.due, miss.deadline))
}
