// A carrier holds sheets that are all at the same step of the same route.
import ./names { Id }
import ./route { StepNumber }
import ./sheet { Sheet }

pub const max_sheets = 100

pub data Carrier { route: Id, step: StepNumber, waiting_since: Moment, sheets: List<Sheet> }

pub fn Carrier.expired_count(self, now: Moment) -> Int {
  @sheets.count(each => each.has_expired(now))
}

// The earliest deadline of any of its sheets, or none if no clock is running.
pub fn Carrier.deadline(self) -> Moment? {
  @sheets.flat_map(each => each.clocks.map(clock => clock.deadline())).min()
}
