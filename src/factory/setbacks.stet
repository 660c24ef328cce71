// What keeps a carrier from starting a step. find_setbacks.stet works out who has a setback.
import ./breaches { Miss }
import ./route { StepNumber }

// A job can't start `step` before `resumes`, or ever if that's none. By `clear_at`, each group on
// its way has had a machine free, if it ever will. `while_held` is the first of its running limits
// to run out, if that happens while it's held there.
pub data Setback { step: StepNumber, resumes: Moment?, clear_at: Moment, while_held: Miss? = none }

pub fn Setback.never_starts(self) -> StepNumber? {
  if @resumes is none { @step } else { none }
}
