// Checks a finished plan against every limit, from scratch.
//
// The planner follows paths and keeps running totals. This shares none of that, and uses the tour's
// ranges instead, so a slip in the planner can't lead to an unsafe plan being printed.
import ./day { Day }
import ./hours { Slot }
import ./network { Cable }
import ./peaks { Period }
import ./plan { Decision }

// What the granted chargers at the positions in `from..to` draw at a time of day.
spec fn watts_between(decisions: [Decision], slot: Slot, from: Int, to: Int) -> Int {
  decisions.sum(each => if each.site.hours.has(slot) and from <= each.site.cable < to {
    each.granted
  } else {
    0
  })
}

// What the granted chargers lose between the substation and a cable's far end.
spec fn chargers_drop(cables: [Cable], decisions: [Decision], slot: Slot, position: Int) -> Int {
  decreases max(position, 0)

  cable = cables.get(position) else return 0
  own = watts_between(decisions, slot, position, cable.end) * cable.resistance
  if cable.parent is some(parent) and parent < position {
    chargers_drop(cables, decisions, slot, parent) + own
  } else {
    own
  }
}

pub spec fn is_within_limits(
  day: Day,
  period: Period,
  decisions: [Decision],
  position: Int,
) -> Bool {
  cable = day.cables.get(position) else return false
  peaks = period.peaks.get(position) else return false
  load = watts_between(decisions, period.slot, position, cable.end)
  drop = chargers_drop(day.cables, decisions, period.slot, position)
  (peaks.load.value + load <= cable.limit or (day.plan_around and load == 0))
    and (peaks.export.value <= cable.limit or day.plan_around)
    and (peaks.drop.value + drop <= day.allowed_drop or (day.plan_around and drop == 0))
}

// Says whether every limit holds at a period's peaks, with its granted chargers on or off.
// With `plan_around`, a limit needn't hold if the chargers add nothing to it.
pub fn limits_hold(day: Day, period: Period, decisions: [Decision]) -> Bool {
  claim result
    == every position in 0..day.cables.size { is_within_limits(day, period, decisions, position) }

  sums = prefix_sums(decisions, period.slot, day.cables.size)
  var drops = List<Int>()
  for position, cable in day.cables {
    invariant drops.size == position
    invariant every done in 0..position {
      drops[done] == chargers_drop(day.cables, decisions, period.slot, done)
    }

    if cable.end < position { panic("a range ends after it starts") }
    load = sums[cable.end] - sums[position]
    proof ranges_add_up(decisions, period.slot, position, cable.end)
    upstream = if cable.parent is some(parent) { drops[parent] } else { 0 }
    drop = upstream + load * cable.resistance
    drops.push(drop)

    peaks = period.peaks[position]
    holds = (peaks.load.value + load <= cable.limit or (day.plan_around and load == 0))
      and (peaks.export.value <= cable.limit or day.plan_around)
      and (peaks.drop.value + drop <= day.allowed_drop or (day.plan_around and drop == 0))
    if not holds { return false }
  }

  true
}

// Returns the granted watts that come before each position, and then their total.
fn prefix_sums(decisions: [Decision], slot: Slot, cable_count: Size) -> List<Int> {
  claim result.size == cable_count + 1
  claim every position in 0..=cable_count {
    result[position] == watts_between(decisions, slot, 0, position)
  }

  var placed = List.filled(cable_count, 0)
  for at, decision in decisions {
    invariant every position in 0..cable_count {
      placed[position] == watts_between(decisions[..at], slot, position, position + 1)
    }

    if decision.is_granted() and decision.site.hours.has(slot) {
      placed[decision.site.cable] += decision.granted
    }
  }

  var sums: List<Int> = [0]
  for position, watts in placed {
    // Each sum so far covers exactly the positions before it.
    invariant every done in 0..=position { sums[done] == watts_between(decisions, slot, 0, done) }

    sums.push(sums[position] + watts)
  }

  sums
}

proof fn ranges_add_up(decisions: [Decision], slot: Slot, from: Int, to: Int) {
  require from <= to
  claim watts_between(decisions, slot, 0, from) + watts_between(decisions, slot, from, to)
    == watts_between(decisions, slot, 0, to)

  if decisions.size > 0 {
    ranges_add_up(decisions[..decisions.size - 1], slot, from, to)
  }
}
