import ./carrier { Carrier }
import ./job { job_for }
import ./margins { Margins }
import ./route { Limit, Route, Step }
import ./sheet { Sheet, WaitClock }
import /src/testing/times { noon }

const next_step = Limit { from: 0, to: 1, max_wait: 1h, rework_at: 0 }
const step_after = Limit { from: 0, to: 2, max_wait: 90m, rework_at: 0 }

// A carrier that's waiting for step 1, which takes 10 minutes a sheet.
fn waiting_job(id: Str, waited: Duration, sheets: [Sheet]) -> Job? {
  step = Step { name: "s", group: "g", per_carrier: 0s, per_sheet: 10m }
  three_steps = Route { steps: [step, step, step], limits: [next_step, step_after], max_reworks: 1 }
  waiting = Carrier { route: "r", step: 1, waiting_since: noon - waited, sheets }
  job_for(id, waiting, Frozen.of(three_steps), Frozen.of(Margins {}), noon)
}

fn sheet_under(limit: Limit, age: Duration) -> Sheet {
  Sheet { id: "s", clocks: [WaitClock { limit, started: noon - age }] }
}

test "the latest start allows for the steps before a limit ends" {
  expect waiting_job("a", 0s, [sheet_under(next_step, 0s)])?.start_by == noon + 1h
  expect waiting_job("a", 0s, List.filled(5, sheet_under(step_after, 0s)))?.start_by == noon + 40m
}

test "a carrier is as urgent as its oldest sheet that hasn't expired" {
  sheets = [10m, 61m, 45m].map(age => sheet_under(next_step, age))
  expect waiting_job("a", 0s, sheets)?.start_by == noon + 15m
  expect waiting_job("a", 0s, sheets[1..2]) is none
}

test "the order is by time to spare, then by time waited, then by id" {
  jobs = [
    waiting_job("no clock", 1h, [Sheet { id: "s" }]),
    waiting_job("no clock, waited long", 9h, [Sheet { id: "s" }]),
    waiting_job("tie 2", 0s, [sheet_under(next_step, 0s)]),
    waiting_job("tie 1", 0s, [sheet_under(next_step, 0s)]),
    waiting_job("tie, waited long", 1m, [sheet_under(next_step, 0s)]),
    waiting_job("late deadline, much work", 0s, List.filled(5, sheet_under(step_after, 0s))),
  ]

  expect in_order(jobs.filter_map(each => each)).map(each => each.id) == [
    "late deadline, much work",
    "tie, waited long",
    "tie 1",
    "tie 2",
    "no clock, waited long",
    "no clock",
  ]
  expect in_order([]).is_empty()
}
