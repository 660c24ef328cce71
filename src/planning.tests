// Compares forecasts and holds with a model, on floors that random reports have led to. The model
// keeps every sheet's clocks apart, counts down each machine's work a minute at a time, and shares
// no code with the forecast. It reads the carriers from the state, whose history is proved.
import error
import random
import ./factory/forecast
import ./factory/margins { Yardstick }
import ./factory/names { Id }
import ./factory/risks
import ./factory/route { Limit }
import ./factory/sheet { WaitClock }
import ./floor
import ./testing/random_factories { random_factory, set_random_margins }
import ./testing/times { noon }

// A carrier, with the clocks of each sheet that was in time when the forecast began.
data Load {
  id: Text,
  route: Route,
  margins: Margins,
  yardstick: Yardstick,
  step: Int,
  since: Moment,
  sheets: List<List<WaitClock>>,
  setback: Setback? = none,
}

// A carrier won't start `step` until it `resumes`, if ever, even if no other is waiting. Nothing on
// its way that will ever be free is still busy or stopped at `clear`. If it's held there,
// `held_with` has the clocks that are running.
data Setback { step: Int, resumes: Moment?, clear: Moment, held_with: List<WaitClock> = [] }

fn load_of(state: State, id: Str, now: Moment, yardstick: Yardstick = :limits) -> Load {
  holder = state.carriers.get(id) else panic("the test only asks about loaded carriers")
  sheets = holder.sheets
    .map(each => each.clocks)
    .filter(clocks => clocks.all(clock => now - clock.started <= clock.limit.max_wait))
  Load {
    id,
    route: state.route_of(holder),
    margins: state.margins_of(holder.route),
    yardstick,
    step: holder.step,
    since: holder.waiting_since,
    sheets,
  }
}

fn Load.clocks(self) -> List<WaitClock> { @sheets.flat_map(clocks => clocks) }

fn Load.never_starts(self, step: Int) -> Bool {
  @setback is some(set) and set.resumes is none and set.step <= step
}

fn Load.is_held(self, now: Moment) -> Bool {
  @setback is some(set) and set.step == @step and set.resumes is some(at) and now < at
}

fn Load.group(self) -> Str { @route.steps[@step].group }

// The load once its step has stopped the clocks that end there.
fn Load.started(self) -> Load {
  Load { ..self, sheets: @sheets.map(clocks => clocks.filter(clock => clock.limit.to != @step)) }
}

fn Load.finished(self, now: Moment) -> Load {
  begun = @route.limits
    .filter(limit => limit.from == @step)
    .map(limit => WaitClock { limit, started: now })
  Load { ..self, step: @step + 1, since: now, sheets: @sheets.map(clocks => clocks + begun) }
}

fn Load.time_for(self, step: Int) -> Duration {
  @route.steps[step].per_carrier + @route.steps[step].per_sheet * @sheets.size
}

fn Load.margin_on(self, limit: Limit) -> Duration {
  @margins.by_steps.get((limit.from, limit.to)) else 0s
}

// The limit less its margin, or the carrier's own time between the steps, up to the limit.
fn Load.allowed(self, limit: Limit) -> Duration {
  if @yardstick is :limits { return limit.max_wait }
  aimed = limit.max_wait - @margin_on(limit)
  var own = 0s
  for step in limit.from + 1..limit.to { own += @time_for(step) }

  if own <= aimed { aimed } else if own <= limit.max_wait { own } else { limit.max_wait }
}

fn Load.lapse(self, sheet: Int, clock: WaitClock, wait: Duration?) -> Lapse {
  (due, margin) = (clock.started + @allowed(clock.limit), @margin_on(clock.limit))
  Lapse { carrier: @id, sheet, step: @step, clock, due, margin, yardstick: @yardstick, wait }
}

// The order goes by the real limits, whatever the load is judged by.
fn Load.latest_start(self, is_for_order: Bool = false) -> Moment? {
  @clocks()
    .map(clock => {
      var latest = clock.started
        + if is_for_order { clock.limit.max_wait } else { @allowed(clock.limit) }
      for step in @step..clock.limit.to { latest -= @time_for(step) }

      latest
    })
    .min()
}

// The machine time of this step and later ones, for as long as a clock would be running.
fn Load.work_from(self, first: Int) -> Duration {
  limits = @clocks().map(clock => clock.limit) + @route.limits.filter(limit => limit.from >= @step)
  var work = 0s, step = first
  while limits.any(limit => limit.from < step <= limit.to) and not @never_starts(step) {
    work += @time_for(step)
    step += 1
  }

  work
}

data Tool {
  group: Text,
  is_stopped: Bool = false,
  until: Moment? = none,
  work_left: Duration = 0s,
  load: Load? = none,
}

fn Tool.work_a_minute(edit self) {
  if not @is_stopped { @work_left = max(@work_left - 1m, 0s) }
}

// A clock that runs out on one of a carrier's sheets, at the first step that the sheet can't reach
// in time. It has no `wait` if the sheet never gets through that step.
data Lapse {
  carrier: Text,
  sheet: Int,
  step: Int,
  clock: WaitClock,
  due: Moment,
  margin: Duration,
  yardstick: Yardstick,
  wait: Duration?,
}

fn Lapse.is_on_sheet_of(self, other: Lapse) -> Bool {
  @carrier == other.carrier and @sheet == other.sheet
}

// The breaches that it would be right to name for these lapses, as NOTES.md has it.
fn nameable(lapses: [Lapse]) -> List<Breach> {
  lapses
    .filter(lapse => lapses.all(other => {
      if other.carrier != lapse.carrier { return true }
      if other.step != lapse.step { return other.step > lapse.step }
      is_rival = lapse.wait is none or other.clock.limit == lapse.clock.limit
      not is_rival or other.due >= lapse.due
    }))
    .map(lapse => Breach {
      carrier: lapse.carrier,
      limit: lapse.clock.limit,
      wait: lapse.wait,
      margin: lapse.margin,
      judged_by: lapse.yardstick,
    })
}

data World {
  now: Moment,
  tools: Map<Text, Tool>,
  waiting: List<Load> = [],
  giving_way: List<Load> = [],
  stopped: List<Load> = [],
  lapses: List<Lapse> = [],
  has_unconfirmed_holds: Bool = false,
}

fn World.note(edit self, take lapse: Lapse) {
  if @lapses.any(earlier => earlier.is_on_sheet_of(lapse) and earlier.step < lapse.step) { return }
  @lapses.push(lapse)
}

// `tools` has what the model has kept track of, which is everything but their loads.
fn world_of(
  state: State,
  tools: Map<Text, Tool>,
  now: Moment,
  yardstick: Yardstick = :limits,
) -> World {
  var world = World { now, tools }
  for (id, holder) in state.carriers.all().to_list() {
    load = load_of(state, id, now, yardstick)
    if holder.run is some(run) {
      world.tools[run.machine].load = load
    } else if not load.clocks().is_empty() {
      world.waiting.push(load)
    }
  }

  // A hold for a limit that starts at a later step only counts if one of those would be late.
  (whole, sure) = (world.with_setbacks(is_sure: false), world.with_setbacks(is_sure: true))
  doubtful = whole.loads().filter(load => not sure.loads().has(load)).map(load => load.id)
  if doubtful.is_empty() { return whole }
  is_confirmed = if yardstick is :limits {
    lapses_in(copy sure).any(lapse => doubtful.has(lapse.carrier))
  } else {
    not world_of(state, tools, now).has_unconfirmed_holds
  }

  if is_confirmed { whole } else { World { ..sure, has_unconfirmed_holds: true } }
}

fn World.loads(self) -> List<Load> { @waiting + @tools.values().filter_map(tool => tool.load) }

fn World.with_setbacks(self, is_sure: Bool) -> World {
  var world = copy self
  prospect = Prospect {
    free: @first_free(),
    has_stoppage: @tools.any((_, tool) => tool.is_stopped),
    is_sure,
  }

  for edit load in world.waiting { load.setback = prospect.setback_of(load, @now) }

  for _, edit tool in world.tools {
    ends = tool.back_in(@now).map(delay => @now + delay + tool.work_left)
    if edit tool.load is some(load) {
      load.setback = prospect.setback_of(load.finished(ends else @now), ends)
    }
  }

  world
}

// The load with its setback, if it has one.
fn World.waiting_load(self, load: Load) -> Load {
  @waiting.first_where(each => each.id == load.id) else load
}

// When each group first has a tool that's running and done with what's in it.
fn World.first_free(self) -> Map<Text, Moment> {
  var free = Map<Text, Moment>()
  for _, tool in @tools {
    at = @now + (tool.back_in(@now) else continue) + tool.work_left
    if at <= (free.get(tool.group) else at) { free[tool.group] = at }
  }

  free
}

fn has_run_out(clocks: [WaitClock], now: Moment) -> Bool {
  clocks.any(clock => now - clock.started > clock.limit.max_wait)
}

// What a load would meet if no other were waiting. If it `is_sure`, it leaves out holds that a
// queue could lift.
data Prospect { free: Map<Text, Moment>, has_stoppage: Bool, is_sure: Bool }

// Takes a load through its steps, until none of its sheets can start one or it could be held.
fn Prospect.setback_of(self, waiting: Load, arrives: Moment?) -> Setback? {
  var ahead = copy waiting, clear = noon
  while not ahead.clocks().is_empty() {
    clear = max(clear, @free.get(ahead.group()) else noon)
    ahead = ahead.started().finished(noon)
  }

  var load = copy waiting, ready = arrives, is_alive = waiting.sheets.map(_ => true)
  while not load.clocks().is_empty() {
    stopped = Setback { step: load.step, resumes: none, clear }
    turn = max(ready else return stopped, @free.get(load.group()) else return stopped)
    for sheet, clocks in load.sheets {
      if has_run_out(clocks, turn) { is_alive[sheet] = false }
    }

    if not is_alive.has(true) { return stopped }
    if load.route.limits.any(limit => limit.from == load.step) {
      has_time = @has_stoppage and (waiting.latest_start(is_for_order: true) else noon) >= clear
      resumes = @hold_lifts(load, is_alive, turn, clear, not @is_sure or has_time)
      return if resumes == turn {
        none
      } else {
        Setback { ..stopped, resumes, held_with: load.clocks() }
      }
    }

    ends = turn + load.time_for(load.step)
    (load, ready) = (load.started().finished(ends), ends)
  }

  none
}

// Tries the load's start each minute. A sheet that would be late holds the rest until it expires.
fn Prospect.hold_lifts(
  self,
  load: Load,
  is_alive: [Bool],
  turn: Moment,
  clear: Moment,
  counts_later_limits: Bool,
) -> Moment? {
  var at = turn
  while at <= clear or load.clocks().any(clock => at <= clock.started + clock.limit.max_wait) {
    late = try @late_sheets(load, at, clear, counts_later_limits)
    var is_held = false, has_sheets = false
    for sheet, clocks in load.sheets {
      if not is_alive[sheet] { continue }
      if not late.has(sheet) { has_sheets = true }
      if late.has(sheet) and not has_run_out(clocks, at + 1s) { is_held = true }
    }

    if has_sheets and not is_held { return at }
    at += 1m
  }

  none
}

// The sheets that would be late if the load started at that time, and went straight on until it had
// the time to go last. It's none if they would be late however long it waited.
fn Prospect.late_sheets(
  self,
  waiting: Load,
  start: Moment,
  clear: Moment,
  counts_later_limits: Bool,
) -> Set<Int>? {
  var load = copy waiting, at = start, late = Set<Int>(), last_from = waiting.step
  var has_gone_last = false
  while not load.clocks().is_empty() {
    at = max(at, try @free.get(load.group()))
    if load.step > waiting.step and (load.latest_start(is_for_order: true) else noon) >= clear {
      has_gone_last = true
    }

    if counts_later_limits and not has_gone_last { last_from = load.step }
    for sheet, clocks in load.sheets {
      for clock in clocks.filter(each => each.limit.to == load.step) {
        var own = 0s
        for step in clock.limit.from + 1..load.step { own += load.time_for(step) }

        if clock.limit.from >= waiting.step and own > clock.limit.max_wait { return none }
        if clock.limit.from <= last_from and has_run_out([clock], at) { late.add(sheet) }
      }
    }

    at += load.time_for(load.step)
    load = load.started().finished(at)
  }

  late
}

fn World.start(edit self, take load: Load, tool_id: Str) {
  for sheet, clocks in load.sheets {
    for clock in clocks {
      wait = @now - clock.started
      if clock.limit.to == load.step and wait > load.allowed(clock.limit) {
        @note(load.lapse(sheet, clock, wait))
      }
    }
  }

  @waiting.retain(other => other.id != load.id)
  @tools[tool_id].work_left = load.time_for(load.step)
  @tools[tool_id].load = load.started()
}

// How long it is until a tool is running, if anyone knows.
fn Tool.back_in(self, now: Moment) -> Duration? {
  if not @is_stopped { return 0s }
  if @until is some(back) and back >= now { back - now } else { none }
}

// What's in a tool, unless all of it has expired.
fn Tool.live_load(self) -> Load? {
  if @load is some(load) and not load.sheets.is_empty() { load } else { none }
}

// Groups of tools whose queues can delay each other. No work there is counted on before `open`.
data Area { groups: Set<Text>, open: Moment }

fn World.area_of(self, group: Text) -> Area {
  var area = Area { groups: Set.of([group]), open: @now }
  for _ in 0..@tools.size {
    for load in @waiting + @tools.values().filter_map(tool => tool.live_load()) {
      for step in 1..load.route.steps.size {
        if load.never_starts(max(step, load.step)) { break }
        pair = [step - 1, step]
        groups = pair.map(at => load.route.steps[at].group)
        if pair.all(at => load.route.limits.any(limit => limit.from < at <= limit.to))
            and groups.any(each => area.groups.has(each)) {
          for each in groups { area.groups.add(each) }
        }
      }
    }
  }

  // It's open once each of its groups has a tool at work or free, and its work has all arrived.
  for name, tools in @tools.values().group_by(tool => tool.group) {
    var firsts = List<Moment>()
    for tool in tools {
      free = @now + (tool.back_in(@now) else continue) + tool.work_left
      firsts.push(if tool.live_load() is none { free } else { @now })
      if not area.groups.has(name) and tool.later_work_in(area) > 0s {
        area.open = max(area.open, free)
      }
    }

    if area.groups.has(name) { area.open = max(area.open, firsts.min() else @now) }
  }

  area
}

fn Tool.later_work_in(self, area: Area) -> Duration {
  load = @live_load() else return 0s
  next = load.route.steps.get(load.step + 1) else return 0s
  if area.groups.has(next.group) { load.work_from(load.step + 1) } else { 0s }
}

fn Load.is_in(self, area: Area) -> Bool { area.groups.has(@route.steps[@step].group) }

// How long it would take to do all of an area's work but this carrier's, one step at a time.
fn World.work_besides(self, id: Str, area: Area) -> Duration {
  var work = 0s
  for load in @waiting {
    if load.id != id and load.is_in(area) { work += load.work_from(load.step) }
  }

  for _, tool in @tools {
    delay = tool.back_in(@now) else continue
    if tool.live_load() is some(load) and load.is_in(area) { work += delay + tool.work_left }
    work += tool.later_work_in(area)
  }

  work
}

// Sets aside each carrier in the area that could go after all the rest.
fn World.give_way(edit self, area: Area) {
  while @waiting.find_where(load => {
    load.is_in(area)
      and load.latest_start() is some(latest)
      and latest >= max(@now, area.open) + @work_besides(load.id, area)
      and latest >= (load.setback?.clear else latest)
  }) is some(at) {
    @giving_way.push(@waiting.remove(at))
  }
}

fn World.end_steps(edit self) {
  for _, edit tool in @tools {
    if tool.until == @now { (tool.is_stopped, tool.until) = (false, none) }
    if tool.is_stopped or tool.work_left > 0s { continue }
    done = tool.load.take() else continue
    next = done.finished(@now)
    if not next.clocks().is_empty() { @waiting.push(next) }
  }

  @stopped += @waiting.filter(load => load.never_starts(load.step))
  @waiting.retain(load => not load.never_starts(load.step))
}

fn World.work_a_minute(edit self) {
  for id in @tools.keys() {
    if @tools[id].is_stopped or @tools[id].load is not none { continue }
    line = @waiting.filter(load => load.group() == @tools[id].group and not load.is_held(@now))
    first = line.min_by(
      load => (load.latest_start(is_for_order: true) else @now, load.since, load.id[..])
    )
    @start(first else continue, id)
  }

  for _, edit tool in @tools { tool.work_a_minute() }

  @now += 1m
}

fn World.is_moving(self) -> Bool {
  @waiting.any(load => load.is_held(@now - 1m)) or @tools.any((_, tool) => {
    if tool.is_stopped { tool.until is some(back) and back >= @now } else { tool.load is not none }
  })
}

// Notes what would run out on a carrier that had the floor to itself, with each group free from
// the given time. Sheets that get no further than its setback are late there.
fn World.note_alone(edit self, load: Load, now: Moment, free: Map<Text, Moment>) {
  var alone = World { now: max(now, load.since), tools: Map(), waiting: [] }
  alone.waiting.push(Load { ..load, setback: none })
  for group, at in free {
    alone.tools[group] = Tool { group, is_stopped: at >= alone.now, until: at }
  }

  play_out(edit alone, _ => {})
  for lapse in alone.lapses {
    step = if load.never_starts(lapse.step) {
      load.setback?.step else lapse.step
    } else {
      lapse.step
    }

    @note(Lapse { ..lapse, step })
  }
}

fn lapses_in(take start: World) -> List<Lapse> {
  var world = start
  (began, free) = (world.now, world.first_free())
  areas =
    Set.of(world.tools.values().map(tool => tool.group)).keys().map(each => world.area_of(each))
  play_out(edit world, each => {
    for area in areas { each.give_way(area) }
  })

  all_idle = Map.of(free.keys(), group => (group, began))
  for load in copy world.giving_way { world.note_alone(load, began, all_idle) }

  for load in copy world.stopped {
    world.note_alone(load, began, free)
    for sheet, clocks in load.sheets {
      if world.lapses.any(lapse => lapse.carrier == load.id and lapse.sheet == sheet) { continue }
      for clock in clocks { world.note(load.lapse(sheet, clock, none)) }
    }
  }

  world.lapses
}

// Plays on until nothing more can happen. Any clock that's still running then will run out.
fn play_out(edit world: World, before_starts: fn(edit World)) {
  loop {
    world.end_steps()
    before_starts(edit world)
    world.work_a_minute()
    if not world.is_moving() { break }
  }

  for load in world.waiting + world.tools.values().filter_map(tool => tool.load) {
    for sheet, clocks in load.sheets {
      for clock in clocks { world.note(load.lapse(sheet, clock, none)) }
    }
  }
}

// The breaches that a hold may name. There are none if the carrier may start.
fn reasons_to_hold(world: World, load: Load, tool_id: Str) -> List<Breach> {
  var started = copy world
  started.start(
    if load.setback?.step == load.step { Load { ..load, setback: none } } else { load },
    tool_id,
  )
  lapses = lapses_in(started)
  own = lapses.filter(lapse => lapse.carrier == load.id)
  starts_a_limit = load.route.limits.any(limit => limit.from == load.step)
  if starts_a_limit and not own.is_empty() { return nameable(own) }
  var sorted = copy world
  sorted.give_way(world.area_of(load.route.steps[load.step].group))
  if sorted.waiting.any(other => other.id == load.id) { return [] }
  anyway = lapses_in(world)
  if anyway.any(lapse => lapse.carrier == load.id and lapse.wait is not none) { return [] }

  // A carrier that can wait mustn't cost other glass a step that it would have reached in time.
  nameable(lapses.filter(lapse => {
    lapse.carrier != load.id
      and not anyway.any(other => other.is_on_sheet_of(lapse) and other.step <= lapse.step)
  }))
}

// Whether the carrier could go last, and would lose nothing by it.
fn can_afford_to_wait(world: World, load: Load) -> Bool {
  if load.clocks().is_empty() { return true }
  var sorted = copy world
  sorted.give_way(world.area_of(load.route.steps[load.step].group))
  not sorted.waiting.any(other => other.id == load.id)
    and not lapses_in(world).any(lapse => lapse.carrier == load.id and lapse.wait is not none)
}

// What the comparisons have met, so that the test can tell that it reaches the hard cases.
type Case =
  | started
  | held_for_itself
  | held_for_another
  | held_with_a_clock
  | gave_way_with_a_clock
  | held_beside_a_late_sheet
  | held_for_a_sheet_late_further_on
  | started_beside_late_glass
  | late_with_mixed_clocks
  | late_and_partly_expired
  | late_after_a_pause
  | stranded
  | never_starts
  | never_starts_a_later_step
  | held_for_a_time
  | held_until_a_sheet_expires
  | past_a_target_only
  | held_for_its_own_margin
  | held_for_another_margin
  | held_for_a_margin_with_a_clock
  | too_urgent_for_its_margin
  | listed_while_held
  | over_a_limit_by_targets_only

const margin_cases: List<Case> = [
  :past_a_target_only,
  :held_for_its_own_margin,
  :held_for_another_margin,
  :held_for_a_margin_with_a_clock,
  :too_urgent_for_its_margin,
  :listed_while_held,
  :over_a_limit_by_targets_only,
]

data Trial {
  state: State,
  tools: Map<Text, Tool>,
  now: Moment = noon,
  seen: Map<Case, Int> = Map(),
}

fn Trial.compare_forecasts(edit self, yardstick: Yardstick) {
  picture = snapshot(@state, @now)
  found = forecast.misses(picture, yardstick).values()
  expected = nameable(lapses_in(world_of(@state, @tools, @now, yardstick)))
  late = Set.of(found.map(miss => miss.breach.carrier))
  expect late == Set.of(expected.map(breach => breach.carrier))
  for id, setback in picture.setbacks {
    until = setback.held_until() else continue
    is_expiry = load_of(@state, id, @now).clocks().any(clock => clock.deadline() == until)
    @seen.increment(if is_expiry { :held_until_a_sheet_expires } else { :held_for_a_time })
  }

  for id in late {
    breach = breaches.first_breach(found.filter(miss => miss.breach.carrier == id))
      else panic("a late carrier has a miss")
    expect expected.has(breach)
    if yardstick is :targets {
      if breach.wait is some(wait) and wait <= breach.limit.max_wait {
        @seen.increment(:past_a_target_only)
      }

      continue
    }

    holder = @state.carriers.get(id) else panic("only a loaded carrier can be late")
    sheets = load_of(@state, id, @now).sheets
    if breach.wait is none {
      @seen.increment(:stranded)
      continue
    }

    if picture.setbacks.get(id)?.never_starts() is some(step) {
      is_next = step == holder.step
      @seen.increment(if is_next { :never_starts } else { :never_starts_a_later_step })
    }

    if sheets.any(clocks => clocks != sheets[0]) { @seen.increment(:late_with_mixed_clocks) }
    if sheets.size < holder.sheets.size { @seen.increment(:late_and_partly_expired) }
    if holder.run is some(run)
        and @tools[run.machine].is_stopped
        and @tools[run.machine].work_left > 0s {
      @seen.increment(:late_after_a_pause)
    }
  }
}

// The clocks that would be the first to run out while a load is held.
fn Load.first_out_while_held(self) -> List<WaitClock> {
  set = @setback else return []
  first = set.held_with.map(clock => clock.deadline()).min() else return []
  set.held_with.filter(clock => {
    needed = set.resumes.map(at => at + if clock.limit.to > set.step { 1s } else { 0s })
    clock.deadline() == first and if needed is some(at) { first < at } else { true }
  })
}

fn Trial.compare_risks(edit self) {
  world = world_of(@state, @tools, @now)
  late = lapses_in(copy world)
  in_margin = lapses_in(world_of(@state, @tools, @now, :targets))
    .filter(lapse => late.all(other => other.carrier != lapse.carrier))
  listed = risks.at_risk(snapshot(@state, @now))
  ids = Set.of(listed.map(risk => risk.miss.breach.carrier))
  expect ids.size == listed.size and late.all(lapse => ids.has(lapse.carrier))

  // A carrier that's past a target is left out just if its entry would be over the limit itself.
  for id, own in in_margin.group_by(lapse => lapse.carrier) {
    if ids.has(id) { continue }
    expect nameable(own).any(breach => (breach.wait else forever) > breach.limit.max_wait)
    @seen.increment(:over_a_limit_by_targets_only)
  }

  for risk in listed {
    breach = risk.miss.breach
    var own = (if risk.level is :late { late } else { in_margin }).filter(
      lapse => lapse.carrier == breach.carrier
    )
    load = world.loads().first_where(each => each.id == breach.carrier) else panic("it's listed")
    first_out = load.first_out_while_held()
    if risk.level is :late and first_out.first() is some(first) {
      // It's named unless an earlier step is missed, and no later than that.
      if risk.miss.step == load.setback?.step {
        expect first_out.any(clock => clock.limit == breach.limit)
        expect risk.miss.deadline == first.deadline()
        expect (breach.wait else forever) > breach.limit.max_wait
        @seen.increment(:listed_while_held)
        continue
      }

      expect risk.miss.deadline <= first.deadline()
      own.retain(lapse => lapse.clock.deadline() <= first.deadline())
    }

    expect nameable(own).has(breach)
    expect ((breach.wait else forever) > breach.limit.max_wait) == (risk.level is :late)
    expect own.any(lapse => {
      lapse.clock.limit == breach.limit
        and lapse.clock.started + breach.limit.max_wait == risk.miss.deadline
    })
  }

  expect listed
    .map(risk => (Int(risk.level), risk.miss.deadline, risk.miss.breach.carrier))
    .is_sorted()
}

// The targets that a hold may name, for a start that the limits allow.
fn Trial.margin_reasons(edit self, id: Id, tool_id: Id) -> List<Breach> {
  if @state.margins.size() == 0 { return [] }
  world = world_of(@state, @tools, @now, :targets)
  load = world.waiting_load(load_of(@state, id, @now, :targets))
  reasons = reasons_to_hold(world, load, tool_id)
  if reasons.is_empty() or can_afford_to_wait(world, load) { return reasons }
  @seen.increment(:too_urgent_for_its_margin)
  []
}

// A start has to be accepted, unless the carrier holds expired glass or the model would hold it.
fn Trial.compare_starts(edit self, id: Id, holder: Carrier, tool_id: Id) {
  stored = load_of(@state, id, @now)
  if stored.sheets.size < holder.sheets.size {
    expect floor.start(edit @state, id, "step{holder.step}", tool_id, @now) fails error.Error { .. }
    return
  }

  world = world_of(@state, @tools, @now)
  load = world.waiting_load(stored)
  (reasons, anyway) = (reasons_to_hold(world, load, tool_id), lapses_in(world))
  margin_reasons = if reasons.is_empty() { @margin_reasons(id, tool_id) } else { [] }
  floor.start(edit @state, id, "step{holder.step}", tool_id, @now) catch Breach(breach) {
    if reasons.is_empty() {
      expect margin_reasons.has(breach)
      expect can_afford_to_wait(world, load)  // by the real limits too
      @seen.increment(
        if breach.carrier == id { :held_for_its_own_margin } else { :held_for_another_margin }
      )
      if not load.clocks().is_empty() { @seen.increment(:held_for_a_margin_with_a_clock) }
      return
    }

    expect reasons.has(breach)
    @seen.increment(if breach.carrier == id { :held_for_itself } else { :held_for_another })
    if not load.clocks().is_empty() {
      @seen.increment(
        if breach.carrier == id { :held_with_a_clock } else { :gave_way_with_a_clock }
      )
    }

    late_sheets =
      Set.of(anyway.filter(each => each.carrier == breach.carrier).map(each => each.sheet))
    if breach.carrier != id and not late_sheets.is_empty() {
      are_all_late = late_sheets.size == load_of(@state, breach.carrier, @now).sheets.size
      @seen.increment(
        if are_all_late { :held_for_a_sheet_late_further_on } else { :held_beside_a_late_sheet }
      )
    }

    return
  }

  expect reasons.is_empty() and margin_reasons.is_empty()
  @tools[tool_id].work_left = load.time_for(load.step)
  @seen.increment(:started)
  if load.clocks().is_empty() and not anyway.is_empty() {
    @seen.increment(:started_beside_late_glass)
  }
}

fn Trial.stop_or_resume(edit self, edit rng: random.Rng) {
  id: Id = "m{rng.below(@tools.size)}"
  edit tool = @tools[id]
  if tool.is_stopped and rng.below(4) > 0 {
    floor.resume(edit @state, id, @now)
    (tool.is_stopped, tool.until) = (false, none)
  } else if rng.below(3) == 0 {
    until = if rng.below(5) == 0 { none } else { some(@now + (1 + rng.below(12)) * 1m) }
    floor.stop(edit @state, id, until, @now)
    (tool.is_stopped, tool.until) = (true, until)
  }
}

// Makes a report that suits the carrier. Steps end early or late, or are cancelled, and nobody
// follows the order.
fn Trial.report_on(edit self, id: Id, edit rng: random.Rng) {
  holder = @state.carriers.get(id) else {
    sheet_ids = List<Id>.filled_by(1 + rng.below(3), at => "s{@state.totals.started + at}")
    return floor.load(edit @state, id, "r{rng.below(4) / 3}", sheet_ids, @now)
  }

  its_route = @state.route_of(holder)
  one = holder.sheets[rng.below(holder.sheets.size)]
  verdict = one.verdict(its_route.max_reworks, @now)
  if holder.run is some(run) {
    if @tools[run.machine].work_left > 0s and rng.below(3) > 0 { return }
    @tools[run.machine].work_left = 0s
    if rng.below(10) == 0 { return floor.cancel(edit @state, id, "step{holder.step}") }
    floor.finish(edit @state, id, "step{holder.step}", none, @now)
  } else if verdict is :rework(step)
      and holder.sheets.all(each => each.verdict(its_route.max_reworks, @now) == verdict) {
    floor.rework(edit @state, id, "step{step}", @now)
  } else if verdict is not :in_time and rng.below(2) == 0 {
    floor.scrap(edit @state, id, [one.id], :damaged, @now)
  } else if rng.below(2) == 0 {
    peers = @state.carriers.all().to_list().filter(((peer_id, peer)) => {
      peer_id != id and peer.run is none and peer.route == holder.route and peer.step == holder.step
    })

    (target, _) = rng.choice(peers) else return
    floor.move(edit @state, id, target, [one.id])
  } else {
    free = @tools.keys().filter(tool_id => {
      @tools[tool_id].group == its_route.steps[holder.step].group
        and not @tools[tool_id].is_stopped
        and @state.carrier_in(tool_id) is none
    })

    @compare_starts(id, holder, rng.choice(free) else return)
  }
}

fn run_trial(
  edit rng: random.Rng,
  has_long_limits: Bool,
  has_margins: Bool = false,
) -> Map<Case, Int> {
  state = random_factory(edit rng, has_long_limits)
  tools = Map.of(state.machines.all().to_list(), ((id, each)) => (id, Tool { group: each.group }))
  var trial = Trial { state, tools }
  for minute in 0..80 {
    if has_margins and minute % 20 == 5 { set_random_margins(edit trial.state, edit rng) }
    trial.stop_or_resume(edit rng)
    for _ in 0..8 { trial.report_on("c{rng.below(8)}", edit rng) }

    trial.compare_forecasts(:limits)
    if has_margins {
      trial.compare_forecasts(:targets)
      trial.compare_risks()
    }

    for _, edit tool in trial.tools { tool.work_a_minute() }

    trial.now += 1m
  }

  trial.seen
}

test "forecasts and holds match a minute-by-minute model, in who is late and for how long" {
  set_time_limit(120s)
  var rng = random.new(4), seen = Map<Case, Int>()
  for number in 0..350 {
    for case, count in run_trial(edit rng, number >= 250) { seen.get_or_insert(case, 0) += count }
  }

  for case in Case.all {
    if not margin_cases.has(case) { expect (seen.get(case) else 0) >= 30 }
  }
}

test "they match the model with margins too, which change while the glass is under way" {
  set_time_limit(120s)
  var rng = random.new(7), seen = Map<Case, Int>()
  for number in 0..150 {
    for case, count in run_trial(edit rng, number >= 50, has_margins: true) {
      seen.get_or_insert(case, 0) += count
    }
  }

  for case in margin_cases { expect (seen.get(case) else 0) >= 30 }
}

// `stet test --for` gives this new seeds.
test "forecasts and holds match the model in any factory" (
  seed: u32,
  has_long_limits: Bool,
  has_margins: Bool,
) {
  var rng = random.new(seed)
  _ = run_trial(edit rng, has_long_limits, has_margins)
}
