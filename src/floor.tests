// Runs small random factories through the same functions that the endpoints call.
import random
import server/saved_state
import ./factory/breaches { Breach }
import ./factory/machine { Machine }
import ./factory/route { Limit, Route, Step }
import ./testing/random_factories {
  bridged_factory, random_factory, set_random_margins, step_count,
}
import ./testing/states { pass_to }
import ./testing/times { noon }

// Reports each step that's due, and gives each free machine the first carrier in its order that
// isn't held. A start can lift a hold at another machine, so it goes round until nothing is ready.
// Returns how many were held.
fn follow_the_order(edit state: State, now: Moment) -> Int {
  pass_to(edit state, now)
  var held = 0
  loop {
    var has_started = false
    for (machine_id, free) in state.machines.all().to_list() {
      if state.carrier_in(machine_id) is not none { continue }
      for job in planning.queue(state, free.group, now).in_order {
        start(edit state, job.id, "step{job.step}", machine_id, now) catch Breach(_) {
          held += 1
          continue
        }

        has_started = true
        break
      }
    }

    if not has_started { return held }
  }
}

type FactoryKind = short_limits | long_limits | bridged
type MarginKind = unset | steady | changing

test "if steps take their planned time and operators follow the order, all glass gets through" {
  set_time_limit(120s)
  var rng = random.new(2), held = 0
  (kind, margins) = (each(FactoryKind.all), each(MarginKind.all))
  for _ in 0..100 {
    var state = match kind {
      :short_limits => random_factory(edit rng)
      :long_limits => random_factory(edit rng, has_long_limits: true)
      :bridged => bridged_factory(edit rng)
    }

    if margins is :steady { set_random_margins(edit state, edit rng) }
    for minute in 0..500 {
      now = noon + minute * 1m
      if margins is :changing and minute % 7 == 0 { set_random_margins(edit state, edit rng) }
      if minute < 12 {
        sheet_ids = List<Id>.filled_by(1 + rng.below(3), at => "s{minute}-{at}")
        load(edit state, "c{minute}", "r{rng.below(state.routes.size())}", sheet_ids, now)
      }

      held += follow_the_order(edit state, now)
      expect state.carriers.all().values().all(each => each.expired_count(now) == 0)
    }

    expect state.totals.finished == state.totals.started
  }

  expect held > 1_000  // It was the holds that kept it in time.
}

// A random factory in which no limit but a long one starts at the first step.
fn factory_with_time_to_spare(edit rng: random.Rng) -> State {
  var state = random_factory(edit rng)
  for (id, max_wait) in [("r0", 10h), ("r1", 168h)] {
    var changed = state.routes.get(id) else panic("the factory has two routes")
    changed.limits.retain(limit => limit.from > 0)
    changed.limits.push(Limit { from: 0, to: step_count - 1, max_wait, rework_at: none })
    state.routes.put(id, changed)
  }

  state
}

// Adds a carrier that has just finished its first step, and perhaps splits it.
fn load_and_split(edit state: State, id: Id, edit rng: random.Rng) {
  (route_id, sheet_ids) = ("r{rng.below(2)}", List<Id>.filled_by(3, at => "{id}-{at}"))
  load(edit state, id, route_id, sheet_ids, noon)
  its_route = state.routes.get(route_id) else panic("the factory has two routes")
  _ = state.carriers.update(id, loaded => loaded.advance(its_route, noon))
  for each in sheet_ids[..rng.below(3)] { move(edit state, id, each, [each]) }
}

test "carriers that have time to go one after another never leave every machine idle" {
  var rng = random.new(5), held = 0
  has_margins = each(false, true)
  for _ in 0..100 {
    var state = factory_with_time_to_spare(edit rng), now = noon
    if has_margins { set_random_margins(edit state, edit rng) }
    for number in 0..1 + rng.below(5) { load_and_split(edit state, "c{number}", edit rng) }

    while state.totals.finished < state.totals.started {
      held += follow_the_order(edit state, now)
      carriers = state.carriers.all().values()
      expect carriers.is_empty() or carriers.any(each => each.run is not none)
      expect carriers.all(each => each.expired_count(now) == 0)
      now += 1m
    }
  }

  expect held > 1_000  // They did have to give way to each other.
}

test "carriers that have time to spare cost no glass, whichever of them an operator starts" {
  var rng = random.new(6), held = 0
  has_margins = each(false, true)
  for _ in 0..100 {
    var state = factory_with_time_to_spare(edit rng), now = noon
    if has_margins { set_random_margins(edit state, edit rng) }
    for number in 0..1 + rng.below(5) { load_and_split(edit state, "c{number}", edit rng) }

    while state.totals.finished < state.totals.started {
      pass_to(edit state, now)

      // Any carrier that has over two hours to spare is tried out of its turn.
      for (machine_id, free) in state.machines.all().to_list() {
        if state.carrier_in(machine_id) is not none { continue }
        in_order = planning.queue(state, free.group, now).in_order
        job = rng.choice(in_order.filter(each => (each.start_by else now) > now + 2h)) else continue
        start(edit state, job.id, "step{job.step}", machine_id, now) catch Breach(_) { held += 1 }
      }

      _ = follow_the_order(edit state, now)
      expect state.carriers.all().values().all(each => each.expired_count(now) == 0)
      now += 1m
    }
  }

  expect held > 500  // Many of those starts would have done harm.
}

test "no margin holds a carrier that has the floor to itself, however large or slow it is" {
  var rng = random.new(8), started = 0
  for _ in 0..1_000 {
    var state = random_factory(edit rng, has_long_limits: true), now = noon
    set_random_margins(edit state, edit rng)
    load(edit state, "c", "r0", List<Id>.filled_by(1 + rng.below(6), at => "s{at}"), now)
    while state.carriers.get("c") is some(alone) and alone.expired_count(now) == 0 {
      step = state.route_of(alone).steps[alone.step]
      start(edit state, "c", step.name, step.group.replace("g", "m"), now) catch Breach(breach) {
        expect breach.judged_by is :limits  // It would break a real limit.
        break
      }

      started += 1
      now += step.duration(alone.sheets.size)
      finish(edit state, "c", step.name, none, now)
      now += rng.below(3) * 1m
    }
  }

  expect started > 3_000
}

test "margins change no place in an order, and no latest start" {
  var rng = random.new(9)
  for _ in 0..30 {
    var state = factory_with_time_to_spare(edit rng)
    for number in 0..5 { load_and_split(edit state, "c{number}", edit rng) }

    for minute in 0..30 {
      now = noon + minute * 1m
      _ = follow_the_order(edit state, now)
      before = orders(state, now)
      set_random_margins(edit state, edit rng)
      expect orders(state, now) == before
    }
  }
}

fn orders(state: State, now: Moment) -> List<(Text, Moment?)> {
  ["g0", "g1", "g2"].flat_map(
    group => planning.queue(state, group, now).in_order.map(job => (job.id, job.start_by))
  )
}

// A sheet as the spec describes it. It has no clocks, but only the time at which each step so far
// ended, and the limits that it has met since the steps that started them. Those that it's
// `meeting` in a machine are only met for good when that step is finished.
data ModelSheet {
  carrier: Text,
  route: Route,
  ended: List<Moment> = [],
  met: List<Limit> = [],
  meeting: List<Limit> = [],
  reworks: Int = 0,
}

fn ModelSheet.running(self) -> List<Limit> {
  @route.limits.filter(limit => limit.from < @ended.size and not (@met + @meeting).has(limit))
}

fn ModelSheet.verdict(self, now: Moment) -> sheet.Verdict {
  var back_to = step_count
  for limit in @running() {
    if now - @ended[limit.from] <= limit.max_wait { continue }
    if @reworks == @route.max_reworks { return :scrap }
    back_to = min(back_to, limit.rework_at else return :scrap)
  }

  if back_to == step_count { :in_time } else { :rework(back_to) }
}

data Model {
  sheets: Map<Text, ModelSheet> = Map(),
  finished: Int = 0,
  scrapped: Int = 0,
  reworks: Int = 0,
  expired_by_cancels: Int = 0,
}

// Makes one random report about the carrier `id`, to both the state and the model. It fails if the
// report is refused, and then leaves the model alone.
fn report(edit state: State, edit model: Model, edit rng: random.Rng, id: Id, now: Moment) {
  chosen = state.carriers.get(id) else {
    route_id = "r{rng.below(2)}"
    its_route = state.routes.get(route_id) else panic("the factory has two routes")
    new_ids = List<Id>.filled_by(1 + rng.below(3), at => "s{state.totals.started + at}")
    load(edit state, id, route_id, new_ids, now)
    for new in new_ids {
      model.sheets[new] = ModelSheet { carrier: id, route: its_route }
    }

    return
  }

  ids = chosen.sheets.map(each => each.id)
  one = ids[rng.below(ids.size)]
  verdict = model.sheets.get(one)?.verdict(now)
  match rng.below(6) {
    0 | 1 => {
      target: Id = "c{rng.below(5)}"
      move(edit state, id, target, [one])
      for sheet_id, edit each in model.sheets {
        if sheet_id == one { each.carrier = target }
      }
    }
    2 if verdict is some(:rework(step)) => {
      rework(edit state, id, "step{step}", now)
      for _, edit each in model.sheets {
        if each.carrier != id { continue }
        expect each.verdict(now) == :rework(step)
        each.ended.truncate(step)
        each.met.retain(limit => limit.from < step)
        each.reworks += 1
        model.reworks += 1
      }
    }
    2 => {
      scrap(edit state, id, [one], :expired, now)
      expect verdict == :scrap
      _ = model.sheets.swap_remove(one)
      model.scrapped += 1
    }
    _ if chosen.run is none => {
      start(edit state, id, "step{chosen.step}", "m{rng.below(3)}", now)
      for _, edit each in model.sheets {
        if each.carrier != id { continue }
        expect each.verdict(now) == :in_time
        each.meeting = each.route.limits.filter(limit => limit.to == chosen.step)
      }
    }
    3 if model.sheets.get(one)?.meeting.is_empty() == false or rng.below(3) == 0 => {
      cancel(edit state, id, "step{chosen.step}")
      for _, edit each in model.sheets {
        if each.carrier == id { each.meeting.clear() }
      }

      if model.sheets.get(one)?.verdict(now) != verdict { model.expired_by_cancels += 1 }
    }
    else => {
      finish(edit state, id, "step{chosen.step}", none, now)
      for _, edit each in model.sheets {
        if each.carrier != id { continue }
        each.ended.push(now)
        each.met += replace(edit each.meeting, [])
      }

      model.finished += model.sheets.count((_, each) => each.ended.size == step_count)
      model.sheets.retain((_, each) => each.ended.size < step_count)
    }
  }
}

fn expect_same(state: State, model: Model, now: Moment) {
  stored = state.carriers.all().to_list()
  expect stored.sum(((_, holder)) => holder.sheets.size) == model.sheets.size
  expect state.totals.finished == model.finished and state.totals.scrapped == model.scrapped
  for (id, holder) in stored {
    for real in holder.sheets {
      expected = model.sheets.get(real.id) else panic("the model has lost a sheet")
      expect id == expected.carrier and holder.step == expected.ended.size
      expect real.reworks == expected.reworks
      expect real.verdict(expected.route.max_reworks, now) == expected.verdict(now)
      expect real.clocks.map(clock => clock.deadline()).sorted()
        == expected.running().map(limit => expected.ended[limit.from] + limit.max_wait).sorted()
    }
  }
}

test "through any mix of reports, each sheet has the clocks and reworks of a plain model" {
  var rng = random.new(3), finished = 0, scrapped = 0, reworks = 0, expired_by_cancels = 0
  for _ in 0..120 {
    var state = random_factory(edit rng), model = Model {}, now = noon
    for _ in 0..400 {
      now += rng.below(3) * 15s
      var after = copy state, tx = saved_state.fake_tx("oh", now)
      id: Id = "c{rng.below(5)}"
      report(edit after, edit model, edit rng, id, now) catch _ { continue }
      saved_state.run_rules(state, after, edit tx)
      expect tx.broken_rule is none
      state = after
      expect_same(state, model, now)
    }

    finished += model.finished
    scrapped += model.scrapped
    reworks += model.reworks
    expired_by_cancels += model.expired_by_cancels
  }

  expect finished > 100 and scrapped > 100 and reworks > 100  // Every ending was tried.
  expect expired_by_cancels > 10
}

test "glass is reworked on an old route whose steps were one name in two spellings" {
  var state = State {}
  state.machines.put("m", Machine { group: "g" })
  steps = List.filled(3, Step { name: "세정", group: "g", per_carrier: 1m, per_sheet: 0s })
  limit = Limit { from: 1, to: 2, max_wait: 1m, rework_at: 1 }
  state.routes.put("r", Route { steps, limits: [limit], max_reworks: 1 })
  load(edit state, "A", "r", ["a"], noon)
  for _ in 0..2 {
    start(edit state, "A", "세정", "m", noon)
    finish(edit state, "A", "세정", none, noon)
  }

  rework(edit state, "A", "세정", noon + 2m)
  expect state.carriers.get("A")?.step == 1
}
