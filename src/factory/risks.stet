// Lists the carriers whose glass is forecast to be late, or to use up some of its margin.
import json { Json }
import ./forecast { Miss, Snapshot, first_miss, misses }

pub type Level = late | in_margin
pub Level is Json

// `miss` is from the forecast by limits if the carrier is late, and otherwise from that by targets.
pub data Risk { level: Level, miss: Miss }

// Returns each carrier that's at risk once, with the most pressing first.
pub fn at_risk(floor: Snapshot) -> List<Risk> {
  // Glass that's only in its margin is never shown with a wait that would lose it.
  claim every risk in result {
    if risk.level is :in_margin {
      risk.miss.breach.wait is some(wait) and wait <= risk.miss.breach.limit.max_wait
    }
  }

  var found = Map<Text, Risk>()
  add_new(edit found, :late, late_misses(floor))
  if floor.has_margins() {
    add_new(edit found, :in_margin, misses(floor, :targets).values())
  }

  found.values().sorted_by(risk => risk.rank())
}

// A carrier that stays held never starts the limit that it's held for. So from that step on, what
// it misses is the running limit that runs out first.
fn late_misses(floor: Snapshot) -> List<Miss> {
  misses(floor, :limits).values().map(miss => {
    held = floor.setbacks.get(miss.breach.carrier)?.while_held else return miss
    if miss.step < held.step and miss.deadline <= held.deadline { miss } else { held }
  })
}

// Adds each carrier that has one of these misses, unless it's listed already.
fn add_new(edit found: Map<Text, Risk>, level: Level, missed: [Miss]) {
  for id, own in missed.group_by(miss => miss.breach.carrier) {
    if found.has(id) { continue }
    found[id] = Risk { level, miss: first_miss(own) else panic("a group is never empty") }
  }
}

fn Risk.rank(self) -> (Bool, Moment, Str) {
  (@level is not :late, @miss.deadline, @miss.breach.carrier)
}
