// The model of the forecast. It counts down each machine's work a minute at a time.
import ./loads { Lapse, Load }

pub data Tool {
  group: Text,
  is_stopped: Bool = false,
  until: Moment? = none,
  work_left: Duration = 0s,
  load: Load? = none,
}

pub fn Tool.work_a_minute(edit self) {
  if not @is_stopped { @work_left = max(@work_left - 1m, 0s) }
}

// How long it is until a tool is running, if anyone knows.
pub fn Tool.back_in(self, now: Moment) -> Duration? {
  if not @is_stopped { return 0s }
  if @until is some(back) and back >= now { back - now } else { none }
}

// What's in a tool, unless all of it has expired.
fn Tool.live_load(self) -> Load? {
  if @load is some(load) and not load.sheets.is_empty() { load } else { none }
}

pub data World {
  now: Moment,
  tools: Map<Text, Tool>,
  waiting: List<Load> = [],
  giving_way: List<Load> = [],
  stopped: List<Load> = [],
  lapses: List<Lapse> = [],
  has_unconfirmed_holds: Bool = false,
}

pub fn World.loads(self) -> List<Load> { @waiting + @tools.values().filter_map(tool => tool.load) }

// The load with its setback, if it has one.
pub fn World.waiting_load(self, load: Load) -> Load {
  @waiting.first_where(each => each.id == load.id) else load
}

// When each group first has a tool that's running and done with what's in it.
pub fn World.first_free(self) -> Map<Text, Moment> {
  var free = Map<Text, Moment>()
  for _, tool in @tools {
    at = @now + (tool.back_in(@now) else continue) + tool.work_left
    if at <= (free.get(tool.group) else at) { free[tool.group] = at }
  }

  free
}

fn World.note(edit self, take lapse: Lapse) {
  if @lapses.any(earlier => earlier.is_on_sheet_of(lapse) and earlier.step < lapse.step) { return }
  @lapses.push(lapse)
}

pub fn World.start(edit self, take load: Load, tool_id: Str) {
  for sheet, clocks in load.sheets {
    for clock in clocks {
      wait = @now - clock.started
      if clock.limit.to == load.step and wait > load.allowed(clock.limit) {
        @note(load.lapse(sheet, clock, wait))
      }
    }
  }

  @waiting.retain(other => other.id != load.id)
  @tools[tool_id].work_left = load.time_for(load.step)
  @tools[tool_id].load = load.started()
}

// Groups of tools whose queues can delay each other. No work there is counted on before `open`.
pub data Area { groups: Set<Text>, open: Moment }

pub fn World.area_of(self, group: Text) -> Area {
  var area = Area { groups: Set.of([group]), open: @now }
  for _ in 0..@tools.size {
    for load in @waiting + @tools.values().filter_map(tool => tool.live_load()) {
      for step in 1..load.route.steps.size {
        if load.never_starts(max(step, load.step)) { break }
        pair = [step - 1, step]
        groups = pair.map(at => load.route.steps[at].group)
        if pair.all(at => load.route.limits.any(limit => limit.from < at <= limit.to))
            and groups.any(each => area.groups.has(each)) {
          for each in groups { area.groups.add(each) }
        }
      }
    }
  }

  // It's open once each of its groups has a tool at work or free, and its work has all arrived.
  for name, tools in @tools.values().group_by(tool => tool.group) {
    var firsts = List<Moment>()
    for tool in tools {
      free = @now + (tool.back_in(@now) else continue) + tool.work_left
      firsts.push(if tool.live_load() is none { free } else { @now })
      if not area.groups.has(name) and tool.later_work_in(area) > 0s {
        area.open = max(area.open, free)
      }
    }

    if area.groups.has(name) { area.open = max(area.open, firsts.min() else @now) }
  }

  area
}

fn Tool.later_work_in(self, area: Area) -> Duration {
  load = @live_load() else return 0s
  next = load.route.steps.get(load.step + 1) else return 0s
  if area.groups.has(next.group) { load.work_from(load.step + 1) } else { 0s }
}

fn Area.has(self, load: Load) -> Bool { @groups.has(load.group()) }

// How long it would take to do all of an area's work but this carrier's, one step at a time.
fn World.work_besides(self, id: Str, area: Area) -> Duration {
  var work = 0s
  for load in @waiting {
    if load.id != id and area.has(load) { work += load.work_from(load.step) }
  }

  for _, tool in @tools {
    delay = tool.back_in(@now) else continue
    if tool.live_load() is some(load) and area.has(load) { work += delay + tool.work_left }
    work += tool.later_work_in(area)
  }

  work
}

// Sets aside each carrier in the area that could go after all the rest.
pub fn World.give_way(edit self, area: Area) {
  while @waiting.find_where(load => {
    area.has(load)
      and load.latest_start() is some(latest)
      and latest >= max(@now, area.open) + @work_besides(load.id, area)
      and latest >= (load.setback?.clear else latest)
  }) is some(at) {
    @giving_way.push(@waiting.remove(at))
  }
}

fn World.end_steps(edit self) {
  for _, edit tool in @tools {
    if tool.until == @now { (tool.is_stopped, tool.until) = (false, none) }
    if tool.is_stopped or tool.work_left > 0s { continue }
    done = tool.load.take() else continue
    next = done.finished(@now)
    if not next.clocks().is_empty() { @waiting.push(next) }
  }

  @stopped += @waiting.filter(load => load.never_starts(load.step))
  @waiting.retain(load => not load.never_starts(load.step))
}

fn World.work_a_minute(edit self) {
  for id in @tools.keys() {
    if @tools[id].is_stopped or @tools[id].load is not none { continue }
    line = @waiting.filter(load => load.group() == @tools[id].group and not load.is_held(@now))
    first = line.min_by(
      load => (load.latest_start(is_for_order: true) else @now, load.since, load.id[..])
    )
    @start(first else continue, id)
  }

  for _, edit tool in @tools { tool.work_a_minute() }

  @now += 1m
}

fn World.is_moving(self) -> Bool {
  @waiting.any(load => load.is_held(@now - 1m)) or @tools.any((_, tool) => {
    if tool.is_stopped { tool.until is some(back) and back >= @now } else { tool.load is not none }
  })
}

// Notes what would run out on a carrier that had the floor to itself, with each group free from
// the given time. Sheets that get no further than its setback are late there.
fn World.note_alone(edit self, load: Load, now: Moment, free: Map<Text, Moment>) {
  var alone = World { now: max(now, load.since), tools: Map(), waiting: [] }
  alone.waiting.push(Load { ..load, setback: none })
  for group, at in free {
    alone.tools[group] = Tool { group, is_stopped: at >= alone.now, until: at }
  }

  play_out(edit alone, _ => {})
  for lapse in alone.lapses {
    step = if load.never_starts(lapse.step) {
      load.setback?.step else lapse.step
    } else {
      lapse.step
    }

    @note(Lapse { ..lapse, step })
  }
}

pub fn lapses_in(take start: World) -> List<Lapse> {
  var world = start
  (began, free) = (world.now, world.first_free())
  areas =
    Set.of(world.tools.values().map(tool => tool.group)).keys().map(each => world.area_of(each))
  play_out(edit world, each => {
    for area in areas { each.give_way(area) }
  })

  all_idle = Map.of(free.keys(), group => (group, began))
  for load in copy world.giving_way { world.note_alone(load, began, all_idle) }

  for load in copy world.stopped {
    world.note_alone(load, began, free)
    for sheet, clocks in load.sheets {
      if world.lapses.any(lapse => lapse.carrier == load.id and lapse.sheet == sheet) { continue }
      for clock in clocks { world.note(load.lapse(sheet, clock, none)) }
    }
  }

  world.lapses
}

// Plays on until nothing more can happen. Any clock that's still running then will run out.
fn play_out(edit world: World, before_starts: fn(edit World)) {
  loop {
    world.end_steps()
    before_starts(edit world)
    world.work_a_minute()
    if not world.is_moving() { break }
  }

  for load in world.waiting + world.tools.values().filter_map(tool => tool.load) {
    for sheet, clocks in load.sheets {
      for clock in clocks { world.note(load.lapse(sheet, clock, none)) }
    }
  }
}
