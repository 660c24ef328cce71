// Drives a random factory with random reports, and has each answer compared with the model's.
import random
import /src/factory/names { Id }
import /src/floor
import /src/testing/random_factories { random_factory, set_random_margins }
import ./cases { Case }
import ./trials { Trial }
import ./world { Tool }

// Returns the cases that it met. Only a trial with margins compares the list of risks.
pub fn run_trial(
  edit rng: random.Rng,
  has_long_limits: Bool,
  has_margins: Bool = false,
) -> Map<Case, Int> {
  state = random_factory(edit rng, has_long_limits)
  tools = Map.of(state.machines.all().to_list(), ((id, each)) => (id, Tool { group: each.group }))
  var trial = Trial { state, tools }
  for minute in 0..80 {
    if has_margins and minute % 20 == 5 { set_random_margins(edit trial.state, edit rng) }
    stop_or_resume(edit trial, edit rng)
    for _ in 0..8 { report_on(edit trial, "c{rng.below(8)}", edit rng) }

    trial.compare_forecasts(:limits)
    if has_margins {
      trial.compare_forecasts(:targets)
      trial.compare_risks()
    }

    for _, edit tool in trial.tools { tool.work_a_minute() }

    trial.now += 1m
  }

  trial.seen
}

fn stop_or_resume(edit trial: Trial, edit rng: random.Rng) {
  id: Id = "m{rng.below(trial.tools.size)}"
  edit tool = trial.tools[id]
  if tool.is_stopped and rng.below(4) > 0 {
    floor.resume(edit trial.state, id, trial.now)
    (tool.is_stopped, tool.until) = (false, none)
  } else if rng.below(3) == 0 {
    until = if rng.below(5) == 0 { none } else { some(trial.now + (1 + rng.below(12)) * 1m) }
    floor.stop(edit trial.state, id, until, trial.now)
    (tool.is_stopped, tool.until) = (true, until)
  }
}

// Makes a report that suits the carrier. Steps end early or late, or are cancelled, and nobody
// follows the order.
fn report_on(edit trial: Trial, id: Id, edit rng: random.Rng) {
  holder = trial.state.carriers.get(id) else {
    sheet_ids = List<Id>.filled_by(1 + rng.below(3), at => "s{trial.state.totals.started + at}")
    return floor.load(edit trial.state, id, "r{rng.below(4) / 3}", sheet_ids, trial.now)
  }

  its_route = trial.state.route_of(holder)
  one = holder.sheets[rng.below(holder.sheets.size)]
  verdict = one.verdict(its_route.max_reworks, trial.now)
  if holder.run is some(run) {
    if trial.tools[run.machine].work_left > 0s and rng.below(3) > 0 { return }
    trial.tools[run.machine].work_left = 0s
    if rng.below(10) == 0 {
      return floor.cancel(edit trial.state, id, "step{holder.step}")
    }

    floor.finish(edit trial.state, id, "step{holder.step}", none, trial.now)
  } else if verdict is :rework(step)
      and holder.sheets.all(each => each.verdict(its_route.max_reworks, trial.now) == verdict) {
    floor.rework(edit trial.state, id, "step{step}", trial.now)
  } else if verdict is not :in_time and rng.below(2) == 0 {
    floor.scrap(edit trial.state, id, [one.id], :damaged, trial.now)
  } else if rng.below(2) == 0 {
    peers = trial.state.carriers.all().to_list().filter(((peer_id, peer)) => {
      peer_id != id and peer.run is none and peer.route == holder.route and peer.step == holder.step
    })

    (target, _) = rng.choice(peers) else return
    floor.move(edit trial.state, id, target, [one.id])
  } else {
    free = trial.tools.keys().filter(tool_id => {
      trial.tools[tool_id].group == its_route.steps[holder.step].group
        and not trial.tools[tool_id].is_stopped
        and trial.state.carrier_in(tool_id) is none
    })

    trial.compare_starts(id, holder, rng.choice(free) else return)
  }
}
