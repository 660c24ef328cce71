import /src/testing/times { noon }

fn run() -> Run { Run { machine: "m", started: noon, ends: noon + 30m } }

test "a running machine is free when its step should end, or now if that's overdue" {
  machine = Machine { group: "g" }
  expect machine.free_at(none, noon) == noon
  expect machine.free_at(run(), noon) == noon + 30m
  expect machine.free_at(run(), noon + 1h) == noon + 1h
}

test "a stoppage pauses the step, and can't be counted on to end once it's overdue" {
  var machine = Machine { group: "g" }
  machine.stop(none, noon + 10m)
  expect machine.free_at(none, noon + 10m) is none

  machine.stop(noon + 1h, noon + 25m)
  expect machine.free_at(none, noon + 25m) == noon + 1h
  expect machine.free_at(run(), noon + 25m) == noon + 80m
  expect machine.free_at(none, noon + 61m) is none
}

test "a machine that was saved with a decomposed group is read with it composed" {
  stoppage = Stoppage { since: noon, until: none }
  saved = MachineV1 { group: unicode.nfd("세정"), stoppage }
  expect Machine.upgrade(saved) == Machine { group: "세정", stoppage }
}
