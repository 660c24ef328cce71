// A machine works on one carrier at a time. Any machine in a group can do that group's steps.
import ./carrier { Run }
import ./names { Name }

// `until` is when the operator expects the machine back, if they know.
pub data Stoppage { since: Moment, until: Moment? }

pub data Machine { group: Name, stoppage: Stoppage? = none }

// Stopping a machine that's already stopped only changes the estimate.
pub fn Machine.stop(edit self, until: Moment?, now: Moment) {
  @stoppage = Stoppage { since: @stoppage?.since else now, until }
}

// When a run will end if its machine is back at `back`. It makes no progress while it's stopped.
pub fn Stoppage.delayed_end(self, run: Run, back: Moment) -> Moment {
  back + max(run.ends - @since, 0s)
}

// When the machine is expected to be running and done with `run`, the step that's in it. That's
// none if it's stopped with no estimate, or with one that it has already missed.
pub fn Machine.free_at(self, run: Run?, now: Moment) -> Moment? {
  claim if result is some(free) { free >= now }

  stoppage = @stoppage else return max(run?.ends else now, now)
  back = try stoppage.until
  if back < now { return none }
  if run is some(paused) { stoppage.delayed_end(paused, back) } else { back }
}
