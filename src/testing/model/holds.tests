// The model of the hold decision.
import /src/factory/breaches { Breach }
import ./loads { Load, nameable }
import ./world { World, lapses_in }

// The breaches that a hold may name. There are none if the carrier may start.
pub fn reasons_to_hold(world: World, load: Load, tool_id: Str) -> List<Breach> {
  var started = copy world
  started.start(
    if load.setback?.step == load.step { Load { ..load, setback: none } } else { load },
    tool_id,
  )
  lapses = lapses_in(started)
  own = lapses.filter(lapse => lapse.carrier == load.id)
  starts_a_limit = load.route.limits.any(limit => limit.from == load.step)
  if starts_a_limit and not own.is_empty() { return nameable(own) }
  others = lapses.filter(lapse => lapse.carrier != load.id)
  if others.is_empty() or not can_afford_to_wait(world, load) { return [] }

  // A carrier that can wait mustn't cost other glass a step that it would have reached in time.
  anyway = lapses_in(world)
  nameable(others.filter(lapse => {
    not anyway.any(other => other.is_on_sheet_of(lapse) and other.step <= lapse.step)
  }))
}

// Whether the carrier could go last, and would lose nothing by it.
pub fn can_afford_to_wait(world: World, load: Load) -> Bool {
  if load.clocks().is_empty() { return true }
  var sorted = copy world
  sorted.give_way(world.area_of(load.group()))
  not sorted.waiting.any(other => other.id == load.id)
    and not lapses_in(world).any(lapse => lapse.carrier == load.id and lapse.wait is not none)
}
