// Checks a finished plan against every limit, from scratch.
//
// The planner follows paths and keeps running totals. This shares none of that, and uses the tour's
// ranges instead, so a slip in the planner can't lead to an unsafe plan being printed.
import ./grid { Baseline }
import ./network { Cable }
import ./plan { Decision }

// The watts of the accepted chargers at the positions in `from..to`.
spec fn watts_between(decisions: [Decision], from: Int, to: Int) -> Int {
  decisions.sum(each => if each.is_accepted and from <= each.site.cable < to {
    each.site.watts
  } else {
    0
  })
}

// What the accepted chargers lose between the substation and a cable's far end.
spec fn chargers_drop(cables: [Cable], decisions: [Decision], position: Int) -> Int {
  decreases max(position, 0)

  cable = cables.get(position) else return 0
  own = watts_between(decisions, position, cable.end) * cable.resistance
  if cable.parent is some(parent) and parent < position {
    chargers_drop(cables, decisions, parent) + own
  } else {
    own
  }
}

pub spec fn is_within_limits(base: Baseline, decisions: [Decision], position: Int) -> Bool {
  cable = base.cables.get(position) else return false
  peaks = base.peaks.get(position) else return false
  load = watts_between(decisions, position, cable.end)
  drop = chargers_drop(base.cables, decisions, position)
  (peaks.load.value + load <= cable.limit or (base.plan_around and load == 0))
    and (peaks.export.value <= cable.limit or base.plan_around)
    and (peaks.drop.value + drop <= base.allowed_drop or (base.plan_around and drop == 0))
}

// Says whether every limit holds at the households' peaks, with the accepted chargers on or off.
// With `plan_around`, a limit needn't hold if the chargers add nothing to it.
pub fn limits_hold(base: Baseline, decisions: [Decision]) -> Bool {
  claim result
    == every position in 0..base.cables.size { is_within_limits(base, decisions, position) }

  sums = prefix_sums(decisions, base.cables.size)
  var drops = List<Int>()
  for position, cable in base.cables {
    invariant drops.size == position
    invariant every done in 0..position {
      drops[done] == chargers_drop(base.cables, decisions, done)
    }

    if cable.end < position { panic("a range ends after it starts") }
    load = sums[cable.end] - sums[position]
    proof ranges_add_up(decisions, position, cable.end)
    upstream = if cable.parent is some(parent) { drops[parent] } else { 0 }
    drop = upstream + load * cable.resistance
    drops.push(drop)

    peaks = base.peaks[position]
    holds = (peaks.load.value + load <= cable.limit or (base.plan_around and load == 0))
      and (peaks.export.value <= cable.limit or base.plan_around)
      and (peaks.drop.value + drop <= base.allowed_drop or (base.plan_around and drop == 0))
    if not holds { return false }
  }

  true
}

// Returns the accepted watts that come before each position, and then their total.
fn prefix_sums(decisions: [Decision], cable_count: Size) -> List<Int> {
  claim result.size == cable_count + 1
  claim every position in 0..=cable_count {
    result[position] == watts_between(decisions, 0, position)
  }

  var placed = List.filled(cable_count, 0)
  for at, decision in decisions {
    invariant every position in 0..cable_count {
      placed[position] == watts_between(decisions[..at], position, position + 1)
    }

    if decision.is_accepted { placed[decision.site.cable] += decision.site.watts }
  }

  var sums: List<Int> = [0]
  for position, watts in placed {
    // Each sum so far covers exactly the positions before it.
    invariant every done in 0..=position { sums[done] == watts_between(decisions, 0, done) }

    sums.push(sums[position] + watts)
  }

  sums
}

proof fn ranges_add_up(decisions: [Decision], from: Int, to: Int) {
  require from <= to
  claim watts_between(decisions, 0, from) + watts_between(decisions, from, to)
    == watts_between(decisions, 0, to)

  if decisions.size > 0 { ranges_add_up(decisions[..decisions.size - 1], from, to) }
}
