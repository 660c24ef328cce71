// The model of who can't start, and until when. It tries each start once a minute.
import /src/factory/margins { Yardstick }
import /src/factory/sheet { WaitClock }
import /src/state { State }
import ./loads { Load, Setback, load_of }
import ./world { Tool, World, lapses_in }

// `tools` has what the model has kept track of, which is everything but their loads.
pub fn world_of(
  state: State,
  tools: Map<Text, Tool>,
  now: Moment,
  yardstick: Yardstick = :limits,
) -> World {
  var world = World { now, tools }
  for (id, holder) in state.carriers.all().to_list() {
    load = load_of(state, id, now, yardstick)
    if holder.run is some(run) {
      world.tools[run.machine].load = load
    } else if not load.clocks().is_empty() {
      world.waiting.push(load)
    }
  }

  // A hold for a limit that starts at a later step only counts if one of those would be late.
  (whole, sure) = (with_setbacks(world, is_sure: false), with_setbacks(world, is_sure: true))
  doubtful = whole.loads().filter(load => not sure.loads().has(load)).map(load => load.id)
  if doubtful.is_empty() { return whole }
  is_confirmed = if yardstick is :limits {
    lapses_in(copy sure).any(lapse => doubtful.has(lapse.carrier))
  } else {
    not world_of(state, tools, now).has_unconfirmed_holds
  }

  if is_confirmed { whole } else { World { ..sure, has_unconfirmed_holds: true } }
}

fn with_setbacks(without: World, is_sure: Bool) -> World {
  now = without.now
  var world = copy without
  prospect = Prospect {
    now,
    free: without.first_free(),
    has_stoppage: without.tools.any((_, tool) => tool.is_stopped),
    is_sure,
  }

  for edit load in world.waiting { load.setback = prospect.setback_of(load, now) }

  for _, edit tool in world.tools {
    ends = tool.back_in(now).map(delay => now + delay + tool.work_left)
    if edit tool.load is some(load) {
      load.setback = prospect.setback_of(load.finished(ends else now), ends)
    }
  }

  world
}

fn has_run_out(clocks: [WaitClock], now: Moment) -> Bool {
  clocks.any(clock => now - clock.started > clock.limit.max_wait)
}

// Whether a clock has run out, or is at its deadline and so runs out at any later moment.
fn is_out_of_time(clocks: [WaitClock], now: Moment) -> Bool {
  clocks.any(clock => now - clock.started >= clock.limit.max_wait)
}

fn can_wait_until(load: Load, at: Moment) -> Bool {
  load.latest_start(is_for_order: true) is some(latest) and latest >= at
}

// What a load would meet if no other were waiting. If it `is_sure`, it leaves out holds that a
// queue could lift.
data Prospect { now: Moment, free: Map<Text, Moment>, has_stoppage: Bool, is_sure: Bool }

// When each group on the load's way has had a tool free, leaving out those that never will.
fn Prospect.way_clear_at(self, load: Load) -> Moment {
  var ahead = copy load, clear = @now
  while not ahead.clocks().is_empty() {
    if @free.get(ahead.group()) is some(at) { clear = max(clear, at) }
    ahead = ahead.started().finished(clear)
  }

  clear
}

// Takes a load through its steps, until none of its sheets can start one or it could be held.
fn Prospect.setback_of(self, waiting: Load, arrives: Moment?) -> Setback? {
  clear = @way_clear_at(waiting)
  var load = copy waiting, ready = arrives, is_alive = waiting.sheets.map(_ => true)
  while not load.clocks().is_empty() {
    stopped = Setback { step: load.step, resumes: none, clear }
    turn = max(ready else return stopped, @free.get(load.group()) else return stopped)
    for sheet, clocks in load.sheets {
      if has_run_out(clocks, turn) { is_alive[sheet] = false }
    }

    if not is_alive.has(true) { return stopped }
    if load.route.limits.any(limit => limit.from == load.step) {
      has_time = @has_stoppage and can_wait_until(waiting, clear)
      resumes = @hold_lifts(load, is_alive, turn, clear, not @is_sure or has_time)
      return if resumes == turn {
        none
      } else {
        Setback { ..stopped, resumes, held_with: load.clocks() }
      }
    }

    ends = turn + load.time_for(load.step)
    (load, ready) = (load.started().finished(ends), ends)
  }

  none
}

// Tries the load's start each minute. A sheet that would be late holds the rest until it expires,
// which is taken to be at its deadline.
fn Prospect.hold_lifts(
  self,
  load: Load,
  is_alive: [Bool],
  turn: Moment,
  clear: Moment,
  counts_later_limits: Bool,
) -> Moment? {
  var at = turn
  while at <= clear or load.clocks().any(clock => at <= clock.started + clock.limit.max_wait) {
    late = try @late_sheets(load, at, clear, counts_later_limits)
    var is_held = false, has_sheets = false
    for sheet, clocks in load.sheets {
      if not is_alive[sheet] { continue }
      if not late.has(sheet) { has_sheets = true }
      if late.has(sheet) and not is_out_of_time(clocks, at) { is_held = true }
    }

    if has_sheets and not is_held { return at }
    at += 1m
  }

  none
}

// The sheets that would be late if the load started at that time, and went straight on until it had
// the time to go last. It's none if they would be late however long it waited.
fn Prospect.late_sheets(
  self,
  waiting: Load,
  start: Moment,
  clear: Moment,
  counts_later_limits: Bool,
) -> Set<Int>? {
  var load = copy waiting, at = start, late = Set<Int>(), last_from = waiting.step
  var has_gone_last = false
  while not load.clocks().is_empty() {
    at = max(at, try @free.get(load.group()))
    if load.step > waiting.step and can_wait_until(load, clear) { has_gone_last = true }
    if counts_later_limits and not has_gone_last { last_from = load.step }
    for sheet, clocks in load.sheets {
      for clock in clocks.filter(each => each.limit.to == load.step) {
        var own = 0s
        for step in clock.limit.from + 1..load.step { own += load.time_for(step) }

        if clock.limit.from >= waiting.step and own > clock.limit.max_wait { return none }
        if clock.limit.from <= last_from and has_run_out([clock], at) { late.add(sheet) }
      }
    }

    at += load.time_for(load.step)
    load = load.started().finished(at)
  }

  late
}

// The clocks that would be the first to run out while a load is held.
pub fn first_out_while_held(load: Load) -> List<WaitClock> {
  set = load.setback else return []
  first = set.held_with.map(clock => clock.deadline()).min() else return []
  firsts = set.held_with.filter(clock => clock.deadline() == first)
  resumes = set.resumes else return firsts

  // A start at the deadline itself is in time, but only for a limit that ends at that step.
  firsts.filter(clock => first < resumes or (first == resumes and clock.limit.to > set.step))
}
