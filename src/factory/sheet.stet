// One sheet of glass, its clocks, and what has to happen to it when one runs out.
import ./names { Id }
import ./route { Limit, StepNumber }

// A limit that's running.
pub data WaitClock { limit: Limit, started: Moment }

pub data Sheet { id: Id, reworks: Size = 0, clocks: List<WaitClock> = [] }

pub type Verdict = in_time | rework(StepNumber) | scrap

// The last moment at which the step that ends the limit may start.
pub fn WaitClock.deadline(self) -> Moment { @started + @limit.max_wait }

// Claims use this in place of `deadline`, so that a slip in either one fails the proof.
pub spec fn has_run_out(clock: WaitClock, now: Moment) -> Bool {
  now > clock.started + clock.limit.max_wait
}

pub fn Sheet.has_expired(self, now: Moment) -> Bool {
  claim result == any clock in @clocks { has_run_out(clock, now) }

  @clocks.any(clock => now > clock.deadline())
}

// If several limits have run out, scrap wins over rework, and an earlier step over a later one.
pub fn Sheet.verdict(self, max_reworks: Int, now: Moment) -> Verdict {
  claim (result is :in_time) == every clock in @clocks { not has_run_out(clock, now) }

  // Glass is scrapped exactly when it has expired and rework isn't allowed.
  claim (result is :scrap) == any clock in @clocks {
    has_run_out(clock, now) and (clock.limit.rework_at is none or @reworks >= max_reworks)
  }

  // Rework goes back far enough for every limit that has run out, and no further.
  claim if result is :rework(step) {
    every clock in @clocks {
      if has_run_out(clock, now) { clock.limit.rework_at is some(needed) and step <= needed }
    }
  }

  claim if result is :rework(step) {
    any clock in @clocks { has_run_out(clock, now) and clock.limit.rework_at == step }
  }

  expired = @clocks.filter(clock => now > clock.deadline())
  earliest = expired.filter_map(clock => clock.limit.rework_at).min()
  if expired.is_empty() { return :in_time }
  if @reworks >= max_reworks or expired.any(clock => clock.limit.rework_at is none) {
    return :scrap
  }

  :rework(earliest else panic("each expired limit has a rework step"))
}

// Stops the clocks that were waiting for this step.
pub fn Sheet.start_step(edit self, step: StepNumber) {
  claim @id == old @id and @reworks == old @reworks
  claim @clocks == (old @clocks).filter(clock => clock.limit.to != step)

  @clocks.retain(clock => clock.limit.to != step)
}

pub spec fn clocks_started_by(limits: [Limit], step: Int, at: Moment) -> [WaitClock] {
  limits.filter(limit => limit.from == step).map(limit => WaitClock { limit, started: at })
}

// Starts a clock for each of the route's limits that begins with this step.
pub fn Sheet.finish_step(edit self, limits: [Limit], step: StepNumber, at: Moment) {
  claim @id == old @id and @reworks == old @reworks

  // It keeps every clock that it had, and gains no others but those.
  claim @clocks == old @clocks + clocks_started_by(limits, step, at)

  @clocks += limits
    .filter(limit => limit.from == step)
    .map(limit => WaitClock { limit, started: at })
}

// Sends the sheet back to `step`. A clock that began before that step keeps running, since the
// rework doesn't repeat what started it.
pub fn Sheet.send_back(edit self, step: StepNumber) {
  claim @id == old @id and @reworks == old @reworks + 1
  claim @clocks == (old @clocks).filter(clock => clock.limit.from < step)

  @reworks += 1
  @clocks.retain(clock => clock.limit.from < step)
}

// Following a verdict never takes a sheet over its allowance, or leaves it still expired.
pub proof fn rework_is_safe(sheet: Sheet, max_reworks: Int, now: Moment) {
  claim if sheet.verdict(max_reworks, now) is :rework(step) {
    sheet.reworks < max_reworks and every clock in sheet.clocks {
      if clock.limit.from < step { not has_run_out(clock, now) }
    }
  }
}
