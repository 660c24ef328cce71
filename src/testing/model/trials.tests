// Compares what the program says of one floor with what the model does.
import error
import /src/factory/breaches { Breach, first_breach }
import /src/factory/carrier { Carrier }
import /src/factory/forecast
import /src/factory/margins { Yardstick }
import /src/factory/names { Id }
import /src/factory/risks
import /src/factory/snapshots { Snapshot }
import /src/floor
import /src/planning { snapshot }
import /src/state { State }
import /src/testing/times { noon }
import ./cases { Case }
import ./holds { can_afford_to_wait, reasons_to_hold }
import ./loads { Lapse, Load, load_of, nameable }
import ./setbacks { first_out_while_held, world_of }
import ./world { Tool, lapses_in }

// The stored floor, and the model's own account of its machines. The `count_` methods only note
// which cases have come up.
pub data Trial {
  state: State,
  tools: Map<Text, Tool>,
  now: Moment = noon,
  seen: Map<Case, Int> = Map(),
}

pub fn Trial.compare_forecasts(edit self, yardstick: Yardstick) {
  picture = snapshot(@state, @now)
  found = forecast.misses(picture, yardstick).values()
  expected = nameable(lapses_in(world_of(@state, @tools, @now, yardstick)))
  late = Set.of(found.map(miss => miss.breach.carrier))
  expect late == Set.of(expected.map(breach => breach.carrier))
  for id in late {
    breach = first_breach(found.filter(miss => miss.breach.carrier == id))
      else panic("a late carrier has a miss")
    expect expected.has(breach)
    @count_late(breach, picture)
  }

  @count_setbacks(picture)
}

pub fn Trial.compare_risks(edit self) {
  world = world_of(@state, @tools, @now)
  late = lapses_in(copy world)
  in_margin = lapses_in(world_of(@state, @tools, @now, :targets))
    .filter(lapse => late.all(other => other.carrier != lapse.carrier))
  listed = risks.at_risk(snapshot(@state, @now))
  ids = Set.of(listed.map(risk => risk.miss.breach.carrier))
  expect ids.size == listed.size and late.all(lapse => ids.has(lapse.carrier))

  // A carrier that's past a target is left out just if its entry would be over the limit itself.
  for id, own in in_margin.group_by(lapse => lapse.carrier) {
    if ids.has(id) { continue }
    expect nameable(own).any(breach => (breach.wait else forever) > breach.limit.max_wait)
    @seen.increment(:over_a_limit_by_targets_only)
  }

  for risk in listed {
    breach = risk.miss.breach
    var own = (if risk.level is :late { late } else { in_margin }).filter(
      lapse => lapse.carrier == breach.carrier
    )
    load = world.loads().first_where(each => each.id == breach.carrier) else panic("it's listed")
    first_out = first_out_while_held(load)
    if risk.level is :late and first_out.first() is some(first) {
      // It's named unless an earlier step is missed, and no later than that.
      if risk.miss.step == load.setback?.step {
        expect first_out.any(clock => clock.limit == breach.limit)
        expect risk.miss.deadline == first.deadline()
        expect (breach.wait else forever) > breach.limit.max_wait
        @seen.increment(:listed_while_held)
        continue
      }

      expect risk.miss.deadline <= first.deadline()
      own.retain(lapse => lapse.clock.deadline() <= first.deadline())
    }

    expect nameable(own).has(breach)
    expect ((breach.wait else forever) > breach.limit.max_wait) == (risk.level is :late)
    expect own.any(lapse => {
      lapse.clock.limit == breach.limit
        and lapse.clock.started + breach.limit.max_wait == risk.miss.deadline
    })
  }

  expect listed
    .map(risk => (Int(risk.level), risk.miss.deadline, risk.miss.breach.carrier))
    .is_sorted()
}

// The targets that a hold may name, for a start that the limits allow.
fn Trial.margin_reasons(edit self, id: Id, tool_id: Id) -> List<Breach> {
  if @state.margins.size() == 0 { return [] }
  world = world_of(@state, @tools, @now, :targets)
  load = world.waiting_load(load_of(@state, id, @now, :targets))
  reasons = reasons_to_hold(world, load, tool_id)
  if reasons.is_empty() or can_afford_to_wait(world, load) { return reasons }
  @seen.increment(:too_urgent_for_its_margin)
  []
}

// A start has to be accepted, unless the carrier holds expired glass or the model would hold it.
pub fn Trial.compare_starts(edit self, id: Id, holder: Carrier, tool_id: Id) {
  stored = load_of(@state, id, @now)
  if stored.sheets.size < holder.sheets.size {
    expect floor.start(edit @state, id, "step{holder.step}", tool_id, @now) fails error.Error { .. }
    return
  }

  world = world_of(@state, @tools, @now)
  load = world.waiting_load(stored)
  (reasons, anyway) = (reasons_to_hold(world, load, tool_id), lapses_in(world))
  margin_reasons = if reasons.is_empty() { @margin_reasons(id, tool_id) } else { [] }
  floor.start(edit @state, id, "step{holder.step}", tool_id, @now) catch Breach(breach) {
    if reasons.is_empty() {
      expect margin_reasons.has(breach)
      expect can_afford_to_wait(world, load)  // by the real limits too
      @count_margin_hold(breach, load)
    } else {
      expect reasons.has(breach)
      @count_hold(breach, load, anyway)
    }

    return
  }

  expect reasons.is_empty() and margin_reasons.is_empty()
  @tools[tool_id].work_left = load.time_for(load.step)
  @seen.increment(:started)
  if load.clocks().is_empty() and not anyway.is_empty() {
    @seen.increment(:started_beside_late_glass)
  }
}

fn Trial.count_setbacks(edit self, picture: Snapshot) {
  for id, setback in picture.setbacks {
    until = setback.held_until() else continue
    is_expiry = load_of(@state, id, @now).clocks().any(clock => clock.deadline() == until)
    @seen.increment(if is_expiry { :held_until_a_sheet_expires } else { :held_for_a_time })
  }
}

fn Trial.count_late(edit self, breach: Breach, picture: Snapshot) {
  if breach.judged_by is :targets {
    if breach.wait is some(wait) and wait <= breach.limit.max_wait {
      @seen.increment(:past_a_target_only)
    }

    return
  }

  if breach.wait is none {
    @seen.increment(:stranded)
    return
  }

  holder = @state.carriers.get(breach.carrier) else panic("only a loaded carrier can be late")
  if picture.setbacks.get(breach.carrier)?.never_starts() is some(step) {
    @seen.increment(if step == holder.step { :never_starts } else { :never_starts_a_later_step })
  }

  sheets = load_of(@state, breach.carrier, @now).sheets
  if sheets.any(clocks => clocks != sheets[0]) { @seen.increment(:late_with_mixed_clocks) }
  if sheets.size < holder.sheets.size { @seen.increment(:late_and_partly_expired) }
  if holder.run is some(run)
      and @tools[run.machine].is_stopped
      and @tools[run.machine].work_left > 0s {
    @seen.increment(:late_after_a_pause)
  }
}

fn Trial.count_margin_hold(edit self, breach: Breach, held: Load) {
  is_own = breach.carrier == held.id
  @seen.increment(if is_own { :held_for_its_own_margin } else { :held_for_another_margin })
  if not held.clocks().is_empty() { @seen.increment(:held_for_a_margin_with_a_clock) }
}

// `anyway` is what would lapse without the start.
fn Trial.count_hold(edit self, breach: Breach, held: Load, anyway: [Lapse]) {
  is_own = breach.carrier == held.id
  @seen.increment(if is_own { :held_for_itself } else { :held_for_another })
  if not held.clocks().is_empty() {
    @seen.increment(if is_own { :held_with_a_clock } else { :gave_way_with_a_clock })
  }

  late_sheets =
    Set.of(anyway.filter(each => each.carrier == breach.carrier).map(each => each.sheet))
  if is_own or late_sheets.is_empty() { return }
  are_all_late = late_sheets.size == load_of(@state, breach.carrier, @now).sheets.size
  @seen.increment(
    if are_all_late { :held_for_a_sheet_late_further_on } else { :held_beside_a_late_sheet }
  )
}
