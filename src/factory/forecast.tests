// Compares the forecast with a model that steps through a small factory a minute at a time. No
// carrier is given a setback here, so this is about the queues alone. planning.tests has both.
import random
import ./carrier { Carrier }
import ./job { job_for }
import ./margins { Margins }
import ./route { Limit, Route, Step }
import ./sheet { Sheet, WaitClock }
import /src/testing/times { noon }
import ./snapshots { Station }

const step_count = 5

// The model's times are minutes after noon. A machine that's never free is free at `horizon`.
const horizon = 600

data ModelStep { group: Text, per_carrier: Int, per_sheet: Int }
data ModelLimit { from: Int, to: Int, minutes: Int }
data ModelMachine { group: Text, free_at: Int, holds: Int? = none }

// `ended` has the time at which each earlier step ended, so its size is the carrier's step.
data ModelCarrier {
  sheets: Int,
  ended: List<Int>,
  is_running: Bool = false,
  is_late: Bool = false,
  gives_way: Bool = false,
}

data World {
  steps: List<ModelStep>,
  limits: List<ModelLimit>,
  machines: List<ModelMachine>,
  carriers: List<ModelCarrier>,
}

fn World.running_limits(self, carrier: ModelCarrier) -> List<ModelLimit> {
  if carrier.gives_way { return [] }
  step = carrier.ended.size
  @limits.filter(
    limit => limit.from < step
      and (step < limit.to or (step == limit.to and not carrier.is_running))
  )
}

fn World.minutes_for(self, carrier: ModelCarrier, step: Int) -> Int {
  @steps[step].per_carrier + @steps[step].per_sheet * carrier.sheets
}

// Returns none if the carrier isn't waiting under a limit.
fn World.latest_start(self, carrier: ModelCarrier) -> Int? {
  if carrier.is_running { return none }
  @running_limits(carrier)
    .map(limit => {
      var latest = carrier.ended[limit.from] + limit.minutes
      for step in carrier.ended.size..limit.to { latest -= @minutes_for(carrier, step) }

      latest
    })
    .min()
}

fn World.most_urgent(self, group: Str) -> Int? {
  var ranks = List<(Int, Int, Int)>()
  for number, carrier in @carriers {
    latest = @latest_start(carrier) else continue
    if @steps[carrier.ended.size].group == group {
      ranks.push((latest, carrier.ended[carrier.ended.size - 1], number))
    }
  }

  ranks.min()?.2
}

fn World.is_under_a_limit(self, step: Int) -> Bool {
  @limits.any(limit => limit.from < step <= limit.to)
}

// The minutes that a carrier's steps take, from `first` until no clock is running on it.
fn World.work_from(self, carrier: ModelCarrier, first: Int) -> Int {
  var work = 0, step = first
  while @is_under_a_limit(step) {
    work += @minutes_for(carrier, step)
    step += 1
  }

  work
}

// Groups whose queues can delay each other. No work there is counted on before `open_at`.
data Area { groups: Set<Text>, open_at: Int = 0 }

fn World.area_of(self, group: Text) -> Area {
  var area = Area { groups: Set.of([group]) }
  for _ in 0..step_count {
    for step in 1..step_count {
      pair = [@steps[step - 1].group, @steps[step].group]
      if @is_under_a_limit(step - 1)
          and @is_under_a_limit(step)
          and pair.any(each => area.groups.has(each)) {
        for each in pair { area.groups.add(each) }
      }
    }
  }

  for name, machines in @machines
      .filter(each => each.free_at < horizon)
      .group_by(each => each.group) {
    times = if area.groups.has(name) {
      machines.map(each => if each.holds is none { each.free_at } else { 0 }).min()
    } else {
      machines.filter(each => @later_work_in(area, each) > 0).map(each => each.free_at).max()
    }

    area.open_at = max(area.open_at, times else 0)
  }

  area
}

// What the carrier in a machine will need from an area once it's out.
fn World.later_work_in(self, area: Area, machine: ModelMachine) -> Int {
  carrier = @carriers[machine.holds else return 0]
  next = carrier.ended.size + 1
  if next < step_count and area.groups.has(@steps[next].group) {
    @work_from(carrier, next)
  } else {
    0
  }
}

fn World.waits_in(self, area: Area, carrier: ModelCarrier) -> Bool {
  @latest_start(carrier) is not none and area.groups.has(@steps[carrier.ended.size].group)
}

// Marks a carrier that could go after all the rest in its area. Returns false if there's none.
fn World.give_way(edit self, now: Int, area: Area) -> Bool {
  var done_at = max(now, area.open_at)
  for machine in @machines {
    if machine.holds is none or machine.free_at == horizon { continue }
    if area.groups.has(machine.group) { done_at += machine.free_at - now }
    done_at += @later_work_in(area, machine)
  }

  for carrier in @carriers {
    if @waits_in(area, carrier) { done_at += @work_from(carrier, carrier.ended.size) }
  }

  last = @carriers.find_where(carrier => {
    @waits_in(area, carrier)
      and @latest_start(carrier) is some(latest)
      and latest >= done_at - @work_from(carrier, carrier.ended.size)
  })

  @carriers[last else return false].gives_way = true
  true
}

// Whether a carrier that gave way is late even though it has the machines to itself.
fn World.is_late_alone(self, carrier: ModelCarrier) -> Bool {
  var alone = ModelCarrier { ..carrier, gives_way: false }, now = 0
  while not @running_limits(alone).is_empty() {
    step = alone.ended.size
    if @machines.all(each => each.group != @steps[step].group or each.free_at == horizon)
        or @running_limits(alone).any(limit => {
          limit.from >= carrier.ended.size and now > alone.ended[limit.from] + limit.minutes
        }) {
      return true
    }

    now += @minutes_for(alone, step)
    alone.ended.push(now)
  }

  false
}

fn World.pass_minute(edit self, now: Int, areas: [Area]) {
  for number in 0..@carriers.size {
    carrier = copy @carriers[number]
    if @running_limits(carrier).any(limit => now > carrier.ended[limit.from] + limit.minutes) {
      @carriers[number].is_late = true
    }
  }

  for edit machine in @machines {
    if machine.free_at == now and machine.holds.take() is some(number) {
      @carriers[number].ended.push(now)
      @carriers[number].is_running = false
    }
  }

  for area in areas {
    while @give_way(now, area) {}
  }

  for at in 0..@machines.size {
    if @machines[at].free_at > now { continue }
    number = @most_urgent(@machines[at].group) else continue
    @machines[at].free_at = now + @minutes_for(@carriers[number], @carriers[number].ended.size)
    @machines[at].holds = number
    @carriers[number].is_running = true
  }
}

fn random_world(edit rng: random.Rng) -> World {
  var world = World { steps: [], limits: [], machines: [], carriers: [] }
  for _ in 0..step_count {
    world.steps.push(ModelStep {
      group: "g{rng.below(3)}",
      per_carrier: 1 + rng.below(3),
      per_sheet: rng.below(2),
    })
  }

  for _ in 0..1 + rng.below(3) {
    first = rng.below(step_count - 1)
    last = first + 1 + rng.below(step_count - 1 - first)
    world.limits.push(ModelLimit { from: first, to: last, minutes: 4 + rng.below(16) })
  }

  for at in 0..3 + rng.below(3) {
    free_at = if rng.below(12) == 0 { horizon } else { rng.below(4) }
    world.machines.push(ModelMachine { group: "g{at % 3}", free_at })
  }

  for number in 0..rng.below(9) {
    step = rng.below(step_count)
    var carrier = ModelCarrier { sheets: 1 + rng.below(3), ended: List.filled(step, -rng.below(5)) }
    edit machine = world.machines[rng.below(world.machines.size)]
    if machine.group == world.steps[step].group and machine.holds is none {
      machine.holds = number
      carrier.is_running = true
    }

    world.carriers.push(carrier)
  }

  world
}

fn ModelLimit.to_limit(self) -> Limit {
  Limit { from: @from, to: @to, max_wait: @minutes * 1m, rework_at: none }
}

fn World.job(self, number: Int) -> Job {
  model = @carriers[number]
  steps = @steps.map(step => Step {
    name: "s",
    group: step.group,
    per_carrier: step.per_carrier * 1m,
    per_sheet: step.per_sheet * 1m,
  })

  route = Route { steps, limits: @limits.map(limit => limit.to_limit()), max_reworks: 0 }
  clocks = @running_limits(model).map(limit => WaitClock {
    limit: limit.to_limit(),
    started: noon + model.ended[limit.from] * 1m,
  })

  carrier = Carrier {
    route: "r",
    step: model.ended.size,
    waiting_since: noon + (model.ended.last() else 0) * 1m,
    sheets: List.filled(model.sheets, Sheet { id: "s", clocks }),
  }

  job_for("c{number}", carrier, Frozen.of(route), Frozen.of(Margins {}), noon)
    else panic("nothing has expired yet")
}

fn World.snapshot(self) -> Snapshot {
  var snapshot = Snapshot { now: noon, stations: Map(), waiting: [] }
  for at, machine in @machines {
    snapshot.stations["m{at}"] = Station {
      group: machine.group,
      free_at: if machine.free_at == horizon { none } else { noon + machine.free_at * 1m },
      job: machine.holds.map(number => @job(number)),
    }
  }

  for number, carrier in @carriers {
    if @latest_start(carrier) is not none { snapshot.waiting.push(@job(number)) }
  }

  snapshot
}

test "the forecast names the same late carriers as a minute-by-minute model" {
  var rng = random.new(1), late_count = 0, in_time_count = 0, gave_way_count = 0
  for _ in 0..1_000 {
    var world = random_world(edit rng)
    late = misses(world.snapshot(), :limits).keys().map(cohort => cohort.carrier)
    areas = ["g0", "g1", "g2"].map(group => world.area_of(group))
    for now in 0..horizon { world.pass_minute(now, areas) }

    for number, carrier in world.carriers {
      is_late = carrier.is_late or (carrier.gives_way and world.is_late_alone(carrier))
      expect late.has("c{number}") == is_late
      if is_late { late_count += 1 } else { in_time_count += 1 }
      if carrier.gives_way { gave_way_count += 1 }
    }
  }

  expect late_count > 500 and in_time_count > 500  // The worlds aren't all alike.
  expect gave_way_count > 500
}
