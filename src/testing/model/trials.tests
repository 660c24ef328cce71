// Compares what the program says of one floor with what the model does.
import error
import /src/factory/breaches { Breach }
import /src/factory/carrier { Carrier }
import /src/factory/forecast
import /src/factory/margins { Yardstick }
import /src/factory/names { Id }
import /src/factory/risks
import /src/floor
import /src/planning { snapshot }
import /src/state { State }
import /src/testing/times { noon }
import ./cases { Case }
import ./holds { can_afford_to_wait, reasons_to_hold }
import ./loads { load_of, nameable }
import ./setbacks { first_out_while_held, world_of }
import ./world { Tool, lapses_in }

pub data Trial {
  state: State,
  tools: Map<Text, Tool>,
  now: Moment = noon,
  seen: Map<Case, Int> = Map(),
}

pub fn Trial.compare_forecasts(edit self, yardstick: Yardstick) {
  picture = snapshot(@state, @now)
  found = forecast.misses(picture, yardstick).values()
  expected = nameable(lapses_in(world_of(@state, @tools, @now, yardstick)))
  late = Set.of(found.map(miss => miss.breach.carrier))
  expect late == Set.of(expected.map(breach => breach.carrier))
  for id, setback in picture.setbacks {
    until = setback.held_until() else continue
    is_expiry = load_of(@state, id, @now).clocks().any(clock => clock.deadline() == until)
    @seen.increment(if is_expiry { :held_until_a_sheet_expires } else { :held_for_a_time })
  }

  for id in late {
    breach = breaches.first_breach(found.filter(miss => miss.breach.carrier == id))
      else panic("a late carrier has a miss")
    expect expected.has(breach)
    if yardstick is :targets {
      if breach.wait is some(wait) and wait <= breach.limit.max_wait {
        @seen.increment(:past_a_target_only)
      }

      continue
    }

    holder = @state.carriers.get(id) else panic("only a loaded carrier can be late")
    sheets = load_of(@state, id, @now).sheets
    if breach.wait is none {
      @seen.increment(:stranded)
      continue
    }

    if picture.setbacks.get(id)?.never_starts() is some(step) {
      is_next = step == holder.step
      @seen.increment(if is_next { :never_starts } else { :never_starts_a_later_step })
    }

    if sheets.any(clocks => clocks != sheets[0]) { @seen.increment(:late_with_mixed_clocks) }
    if sheets.size < holder.sheets.size { @seen.increment(:late_and_partly_expired) }
    if holder.run is some(run)
        and @tools[run.machine].is_stopped
        and @tools[run.machine].work_left > 0s {
      @seen.increment(:late_after_a_pause)
    }
  }
}

pub fn Trial.compare_risks(edit self) {
  world = world_of(@state, @tools, @now)
  late = lapses_in(copy world)
  in_margin = lapses_in(world_of(@state, @tools, @now, :targets))
    .filter(lapse => late.all(other => other.carrier != lapse.carrier))
  listed = risks.at_risk(snapshot(@state, @now))
  ids = Set.of(listed.map(risk => risk.miss.breach.carrier))
  expect ids.size == listed.size and late.all(lapse => ids.has(lapse.carrier))

  // A carrier that's past a target is left out just if its entry would be over the limit itself.
  for id, own in in_margin.group_by(lapse => lapse.carrier) {
    if ids.has(id) { continue }
    expect nameable(own).any(breach => (breach.wait else forever) > breach.limit.max_wait)
    @seen.increment(:over_a_limit_by_targets_only)
  }

  for risk in listed {
    breach = risk.miss.breach
    var own = (if risk.level is :late { late } else { in_margin }).filter(
      lapse => lapse.carrier == breach.carrier
    )
    load = world.loads().first_where(each => each.id == breach.carrier) else panic("it's listed")
    first_out = first_out_while_held(load)
    if risk.level is :late and first_out.first() is some(first) {
      // It's named unless an earlier step is missed, and no later than that.
      if risk.miss.step == load.setback?.step {
        expect first_out.any(clock => clock.limit == breach.limit)
        expect risk.miss.deadline == first.deadline()
        expect (breach.wait else forever) > breach.limit.max_wait
        @seen.increment(:listed_while_held)
        continue
      }

      expect risk.miss.deadline <= first.deadline()
      own.retain(lapse => lapse.clock.deadline() <= first.deadline())
    }

    expect nameable(own).has(breach)
    expect ((breach.wait else forever) > breach.limit.max_wait) == (risk.level is :late)
    expect own.any(lapse => {
      lapse.clock.limit == breach.limit
        and lapse.clock.started + breach.limit.max_wait == risk.miss.deadline
    })
  }

  expect listed
    .map(risk => (Int(risk.level), risk.miss.deadline, risk.miss.breach.carrier))
    .is_sorted()
}

// The targets that a hold may name, for a start that the limits allow.
fn Trial.margin_reasons(edit self, id: Id, tool_id: Id) -> List<Breach> {
  if @state.margins.size() == 0 { return [] }
  world = world_of(@state, @tools, @now, :targets)
  load = world.waiting_load(load_of(@state, id, @now, :targets))
  reasons = reasons_to_hold(world, load, tool_id)
  if reasons.is_empty() or can_afford_to_wait(world, load) { return reasons }
  @seen.increment(:too_urgent_for_its_margin)
  []
}

// A start has to be accepted, unless the carrier holds expired glass or the model would hold it.
pub fn Trial.compare_starts(edit self, id: Id, holder: Carrier, tool_id: Id) {
  stored = load_of(@state, id, @now)
  if stored.sheets.size < holder.sheets.size {
    expect floor.start(edit @state, id, "step{holder.step}", tool_id, @now) fails error.Error { .. }
    return
  }

  world = world_of(@state, @tools, @now)
  load = world.waiting_load(stored)
  (reasons, anyway) = (reasons_to_hold(world, load, tool_id), lapses_in(world))
  margin_reasons = if reasons.is_empty() { @margin_reasons(id, tool_id) } else { [] }
  floor.start(edit @state, id, "step{holder.step}", tool_id, @now) catch Breach(breach) {
    if reasons.is_empty() {
      expect margin_reasons.has(breach)
      expect can_afford_to_wait(world, load)  // by the real limits too
      @seen.increment(
        if breach.carrier == id { :held_for_its_own_margin } else { :held_for_another_margin }
      )
      if not load.clocks().is_empty() { @seen.increment(:held_for_a_margin_with_a_clock) }
      return
    }

    expect reasons.has(breach)
    @seen.increment(if breach.carrier == id { :held_for_itself } else { :held_for_another })
    if not load.clocks().is_empty() {
      @seen.increment(
        if breach.carrier == id { :held_with_a_clock } else { :gave_way_with_a_clock }
      )
    }

    late_sheets =
      Set.of(anyway.filter(each => each.carrier == breach.carrier).map(each => each.sheet))
    if breach.carrier != id and not late_sheets.is_empty() {
      are_all_late = late_sheets.size == load_of(@state, breach.carrier, @now).sheets.size
      @seen.increment(
        if are_all_late { :held_for_a_sheet_late_further_on } else { :held_beside_a_late_sheet }
      )
    }

    return
  }

  expect reasons.is_empty() and margin_reasons.is_empty()
  @tools[tool_id].work_left = load.time_for(load.step)
  @seen.increment(:started)
  if load.clocks().is_empty() and not anyway.is_empty() {
    @seen.increment(:started_beside_late_glass)
  }
}
