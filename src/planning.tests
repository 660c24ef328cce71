// Compares forecasts and holds with the model in testing/model, on floors that random reports have
// led to. The model keeps every sheet's clocks apart, goes a minute at a time, and shares no code
// with the forecast. It reads the carriers from the state, whose history is proved.
import random
import ./testing/model/cases { Case, expect_to_have_met }
import ./testing/model/driver { run_trial }

test "forecasts and holds match a minute-by-minute model, in who is late and for how long" {
  set_time_limit(120s)
  var rng = random.new(4), seen = Map<Case, Int>()
  for number in 0..350 {
    for case, count in run_trial(edit rng, number >= 250) { seen.get_or_insert(case, 0) += count }
  }

  expect_to_have_met(seen, :limits)
}

test "they and the risks match the model with margins, which change while the glass is under way" {
  set_time_limit(120s)
  var rng = random.new(7), seen = Map<Case, Int>()
  for number in 0..150 {
    for case, count in run_trial(edit rng, number >= 50, has_margins: true) {
      seen.get_or_insert(case, 0) += count
    }
  }

  expect_to_have_met(seen, :margins)
  expect_to_have_met(seen, :risks)
}

// `stet test --for` gives this new seeds.
test "forecasts and holds match the model in any factory" (
  seed: u32,
  has_long_limits: Bool,
  has_margins: Bool,
) {
  var rng = random.new(seed)
  _ = run_trial(edit rng, has_long_limits, has_margins)
}
