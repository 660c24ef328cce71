// What keeps a carrier from starting a step. find_setbacks.stet works out who has a setback, and
// the rest of the program asks about one through the methods here.
import ./breaches { Miss }
import ./job { Job }
import ./route { StepNumber }

// A job can't start `step` when it comes to it, even if no other carrier is waiting. By
// `way_clear_at`, each group on its way has had a machine free, if it ever will.
pub data Setback { step: StepNumber, fate: Fate, way_clear_at: Moment }

// `lost` is the first of the job's running limits to run out while it's held. A hold that ends can
// still cost some of its sheets.
pub type Fate =
  | expires_first
  | held_for_a_time(until: Moment, lost: Miss?)
  | held_for_good(lost: Miss)

// The step at which the job is stopped for good, if it is.
pub fn Setback.never_starts(self) -> StepNumber? {
  match @fate {
    :expires_first | :held_for_good(_) => @step
    :held_for_a_time(_, _) => none
  }
}

pub fn Setback.held_until(self) -> Moment? {
  match @fate {
    :held_for_a_time(until, _) => until
    :expires_first | :held_for_good(_) => none
  }
}

pub fn Setback.lost_while_held(self) -> Miss? {
  match @fate {
    :expires_first => none
    :held_for_a_time(_, lost) => lost
    :held_for_good(lost) => lost
  }
}

// Whether the job has come to the step that it's set back at.
pub fn Setback.is_reached_by(self, job: Job) -> Bool { job.step == @step }

// When the hold ends, if the job has come to it before then.
pub fn Setback.keeps_waiting(self, job: Job) -> Moment? {
  until = try @held_until()
  if @is_reached_by(job) and until > job.waiting_since { until } else { none }
}

// Whether a job with this latest start has the time to wait until its way is clear.
pub fn Setback.can_be_sat_out(self, start_by: Moment) -> Bool { start_by >= @way_clear_at }
