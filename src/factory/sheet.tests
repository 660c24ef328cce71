import /src/testing/times { noon }

const long_wait = Limit { from: 0, to: 3, max_wait: 2h, rework_at: 0 }
const short_wait = Limit { from: 1, to: 2, max_wait: 30m, rework_at: 1 }
const fatal_wait = Limit { from: 1, to: 3, max_wait: 3h, rework_at: none }

// A sheet that finished steps 0 and 1 at noon.
fn waiting_sheet() -> Sheet {
  limits = [long_wait, short_wait, fatal_wait]
  var sheet = Sheet { id: "s" }
  sheet.finish_step(limits, 0, noon)
  sheet.start_step(1)
  sheet.finish_step(limits, 1, noon)
  sheet
}

test "a sheet is in time up to its deadline, and the worst expired limit decides after that" {
  sheet = waiting_sheet()
  expect sheet.verdict(1, noon - 1h) == :in_time
  expect sheet.verdict(1, noon + 30m) == :in_time
  expect sheet.verdict(1, noon + 30m + 1ms) == :rework(1)
  expect sheet.verdict(1, noon + 2h + 1ms) == :rework(0)
  expect sheet.verdict(1, noon + 3h + 1ms) == :scrap
  expect sheet.verdict(1, noon + 24h * 365 * 5_000) == :scrap
}

test "starting a step stops only the clocks that end there" {
  var sheet = waiting_sheet()
  sheet.start_step(2)
  expect sheet.clocks.map(clock => clock.limit) == [long_wait, fatal_wait]
  expect sheet.verdict(1, noon + 1h) == :in_time
}

test "rework uses up the allowance, and an outer clock runs on through it" {
  var sheet = waiting_sheet()
  sheet.send_back(1)
  expect sheet.clocks == [WaitClock { limit: long_wait, started: noon }]
  expect sheet.verdict(1, noon + 1h) == :in_time
  expect sheet.verdict(1, noon + 3h) == :scrap
  expect sheet.verdict(2, noon + 3h) == :rework(0)
}
