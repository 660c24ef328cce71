// Lists the carriers whose glass is forecast to be late, or to use up some of its margin.
import json { Json }
import ./breaches { Miss, first_miss }
import ./forecast { misses }
import ./snapshots { Snapshot }

pub type Level = late | in_margin
pub Level is Json

// `miss` is from the forecast by limits if the carrier is late, and otherwise from that by targets.
pub data Risk { level: Level, miss: Miss }

// Returns each carrier that's at risk once, with the most pressing first.
pub fn at_risk(floor: Snapshot) -> List<Risk> {
  // Glass that's only in its margin is never shown with a wait that would lose it.
  claim every risk in result {
    if risk.level is :in_margin {
      risk.miss.breach.wait is some(wait) and wait <= risk.miss.breach.limit.max_wait
    }
  }

  late = first_of_each(late_misses(floor))
  var found = late.values().map(miss => Risk { level: :late, miss })
  if floor.has_margins() {
    for id, miss in first_of_each(misses(floor, :targets).values()) {
      // Fewer carriers give way by targets than really will. A wait that's over the limit itself is
      // one that the forecast by limits has ruled out, since that doesn't have this carrier late.
      is_within_limit = miss.breach.wait is some(wait) and wait <= miss.breach.limit.max_wait
      if is_within_limit and not late.has(id) { found.push(Risk { level: :in_margin, miss }) }
    }
  }

  found.sorted_by(risk => risk.rank())
}

// A carrier that stays held never starts the limit that it's held for. So from that step on, what
// it misses is the running limit that runs out first.
fn late_misses(floor: Snapshot) -> List<Miss> {
  misses(floor, :limits).values().map(miss => {
    held = floor.setbacks.get(miss.breach.carrier)?.lost_while_held() else return miss
    if miss.step < held.step and miss.deadline <= held.deadline { miss } else { held }
  })
}

// The miss to name for each carrier that has any of these.
fn first_of_each(missed: [Miss]) -> Map<Text, Miss> {
  var firsts = Map<Text, Miss>()
  for id, own in missed.group_by(miss => miss.breach.carrier) {
    firsts[id] = first_miss(own) else panic("a group is never empty")
  }

  firsts
}

fn Risk.rank(self) -> (Bool, Moment, Str) {
  (@level is not :late, @miss.deadline, @miss.breach.carrier)
}
