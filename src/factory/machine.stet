// A machine works on one carrier at a time. Any machine in a group can do that group's steps.
import unicode
import server/store
import ./carrier { Run }
import ./names { Name }

// `until` is when the operator expects the machine back, if they know.
pub data Stoppage { since: Moment, until: Moment? }

pub data Machine { group: Name, stoppage: Stoppage? = none }

pub Machine is store.Row {
  version = 2
  fn upgrade(take old: MachineV1) -> Machine {
    Machine { group: unicode.nfc(old.group), stoppage: old.stoppage }
  }
}

// A machine as it was saved while names were kept as they were spelled.
data MachineV1 { group: Text, stoppage: Stoppage? = none }
pub MachineV1 is store.Row

// Stopping a machine that's already stopped only changes the estimate.
pub fn Machine.stop(edit self, until: Moment?, now: Moment) {
  @stoppage = Stoppage { since: @stoppage?.since else now, until }
}

// When a run will end if its machine is back at `back`. It makes no progress while it's stopped.
pub fn Stoppage.delayed_end(self, run: Run, back: Moment) -> Moment {
  back + max(run.ends - @since, 0s)
}

// When the machine is expected to be running and done with `run`, the step that's in it. That's
// none if it's stopped with no estimate, or with one that it has already missed.
pub fn Machine.free_at(self, run: Run?, now: Moment) -> Moment? {
  claim if result is some(free) { free >= now }
  claim (result is none)
    == (@stoppage is some(stopped)
      and (stopped.until is none or (stopped.until is some(back) and back < now)))

  // A step that's overdue is taken to end now.
  claim if @stoppage is none {
    result == if run is some(busy) and busy.ends > now { busy.ends } else { now }
  }

  // What was left of the step when the machine stopped is still to do when it's back.
  claim if result is some(free) and @stoppage is some(stopped) and stopped.until is some(back) {
    free
      == if run is some(paused) and paused.ends > stopped.since {
        back + (paused.ends - stopped.since)
      } else {
        back
      }
  }

  stoppage = @stoppage else return max(run?.ends else now, now)
  back = try stoppage.until
  if back < now { return none }
  if run is some(paused) { stoppage.delayed_end(paused, back) } else { back }
}
