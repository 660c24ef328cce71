// Draws floors on which stoppages and running steps keep carriers from starting. What would become
// of a carrier is found by letting time pass, and not from the forecast.
import random
import ./factory/breaches { Breach }
import ./factory/carrier { Run }
import ./factory/names { Id }
import ./factory/risks { Risk }
import ./factory/route { Route, Step }
import ./floor
import ./planning
import ./testing/random_factories { random_factory, set_random_margins, step_count }
import ./state { State }
import ./testing/states { pass_to }
import ./testing/times { noon }

// Adds a carrier that has come to some step, with no queue on the way.
fn add_waiting(edit state: State, id: Id, edit rng: random.Rng) {
  route_id = "r{rng.below(2)}"
  its_route = state.routes.get(route_id) else panic("the factory has two routes")
  floor.load(edit state, id, route_id, List<Id>.filled_by(2, at => "{id}-{at}"), noon)
  (step, times) = (rng.below(step_count), its_route.timeline(2))
  _ = state.carriers.update(id, loaded => {
    for done in 0..step {
      for edit each in loaded.sheets { each.start_step(done) }

      loaded.advance(its_route, noon - (times[step] - times[done + 1]))
    }
  })
}

// Fills a machine with a carrier that needs nothing else.
fn add_running(edit state: State, machine_id: Id, group: Str, length: Duration) {
  step = Step { name: "step0", group, per_carrier: length, per_sheet: 0s }
  state.routes.put(machine_id, Route { steps: [step], limits: [], max_reworks: 0 })
  floor.load(edit state, machine_id, machine_id, [machine_id], noon)
  _ = state.carriers.update(machine_id, inside => {
    inside.run = Run { machine: machine_id, started: noon, ends: noon + length }
  })
}

fn random_floor(edit rng: random.Rng) -> State {
  var state = random_factory(edit rng, has_long_limits: rng.below(2) == 0)
  if rng.below(3) == 0 { set_random_margins(edit state, edit rng) }
  for (id, machine) in state.machines.all().to_list() {
    if rng.below(6) == 0 {
      add_running(edit state, id, machine.group, (1 + rng.below(30)) * 1m)
    }

    if rng.below(3) > 0 { continue }
    until = if rng.below(8) == 0 { none } else { some(noon + (1 + rng.below(40)) * 1m) }
    floor.stop(edit state, id, until, noon)
  }

  for number in 0..2 + rng.below(5) { add_waiting(edit state, "c{number}", edit rng) }

  state
}

fn waiting_ids(state: State) -> List<Text> {
  state.carriers.all().to_list().filter(((_, each)) => each.run is none).map(((id, _)) => id)
}

// The machines that could take the carrier now.
fn free_machines(state: State, id: Str) -> List<Text> {
  holder = state.carriers.get(id) else panic("the test only asks about loaded carriers")
  group = state.route_of(holder).steps[holder.step].group
  state.machines.all()
    .to_list()
    .filter(((machine_id, machine)) => {
      machine.group == group and machine.stoppage is none and state.carrier_in(machine_id) is none
    })
    .map(((machine_id, _)) => machine_id)
}

// The floor without the other waiting carriers.
fn alone(floor_with_all: State, id: Text) -> State {
  var state = copy floor_with_all
  for other in waiting_ids(floor_with_all) {
    if other != id { state.carriers.remove(other) }
  }

  state
}

// What became of a carrier. `was_held` is for the step that it last waited for.
data Fate { has_started: Bool = false, was_held: Bool = false, expires: Moment? = none }

// Tries to start a lone carrier every minute, until no clock is running on it or one has run out.
fn fate_of(lone: State, id: Id) -> Fate {
  var state = copy lone, fate = Fate {}, now = noon
  loop {
    pass_to(edit state, now)
    holder = state.carriers.get(id) else return fate
    if holder.run is none {
      deadline = holder.deadline() else return fate
      if deadline < now { return Fate { ..fate, expires: deadline } }
      if free_machines(state, id).first() is some(machine_id) {
        fate.was_held = planning.hold(state, id, machine_id, now) is not none
        if not fate.was_held {
          floor.start(edit state, id, "step{holder.step}", machine_id, now)
          fate.has_started = true
        }
      }
    }

    now += 1m
  }
}

fn is_listed_late(state: State, id: Text) -> Bool {
  risks.at_risk(planning.snapshot(state, noon))
    .any(risk => risk.miss.breach.carrier == id and risk.level is :late)
}

// All that the service says of the carriers other than `id`.
fn answers_besides(state: State, id: Text) -> (List<Breach?>, List<Risk>) {
  var holds = List<Breach?>()
  for other in waiting_ids(state) {
    if other == id { continue }
    for machine_id in free_machines(state, other) {
      holds.push(planning.hold(state, other, machine_id, noon))
    }
  }

  listed = risks.at_risk(planning.snapshot(state, noon))
  (holds, listed.filter(risk => risk.miss.breach.carrier != id))
}

test "a carrier that will never start is late, and changes no answer about any other" {
  var rng = random.new(10), held = 0, without_a_machine = 0
  for _ in 0..2_000 {
    state = random_floor(edit rng)
    for id in waiting_ids(state) {
      fate = fate_of(alone(state, id), id)
      if fate.has_started or fate.expires is none { continue }
      if fate.was_held { held += 1 } else { without_a_machine += 1 }
      expect is_listed_late(state, id)
      var without = copy state
      without.carriers.remove(id)
      expect answers_besides(state, id) == answers_besides(without, id)
    }
  }

  expect held > 100 and without_a_machine > 300
}

test "a lone carrier is listed as late just if it goes on to expire, even if it's held for a time" {
  var rng = random.new(11), late = 0
  for _ in 0..2_000 {
    state = random_floor(edit rng)
    for id in waiting_ids(state) {
      lone = alone(state, id)
      expect is_listed_late(lone, id) == (fate_of(lone, id).expires is not none)
      if is_listed_late(lone, id) { late += 1 }
    }
  }

  expect late > 500
}

test "a lone carrier that's held until it expires is listed with the moment that it does" {
  var rng = random.new(12), held = 0
  for _ in 0..2_000 {
    state = random_floor(edit rng)
    for id in waiting_ids(state) {
      lone = alone(state, id)
      fate = fate_of(lone, id)
      if not fate.was_held or fate.expires is none { continue }
      held += 1
      listed = risks.at_risk(planning.snapshot(lone, noon))
      expect listed.map(risk => some(risk.miss.deadline)) == [fate.expires]
    }
  }

  expect held > 100
}
