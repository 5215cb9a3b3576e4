// The same terms as in period_terms.stet, over a whole day and for chargers that have hours. These
// are only for claims.
import ./day { Day }
import ./flow { Draw }
import ./grid { Kind, Limit }
import ./hours { Hours, Slot }
import ./peaks { Period }
import ./period_terms { bears_on, bears_on_broken, breaks, harms, level, peak_quarter }
import ./timetable { Spare }
import ./tour { is_tour }

pub spec data Charger { cable: Int, watts: Int, hours: Hours }

pub spec fn Charger.draw(self) -> Draw { Draw { cable: @cable, watts: @watts } }

// What the chargers draw at a time of day.
pub spec fn on_at(chargers: [Charger], slot: Slot) -> [Draw] {
  opaque

  claim if chargers.is_empty() { result == [] }

  chargers.filter(each => each.hours.has(slot)).map(each => each.draw())
}

pub spec fn all_hold(day: Day, chargers: [Charger]) -> Bool {
  every period in day.periods {
    period_terms.all_hold(day.baseline(period), on_at(chargers, period.slot))
  }
}

pub spec fn are_harmless(day: Day, chargers: [Charger]) -> Bool {
  every period in day.periods {
    period_terms.are_harmless(day.baseline(period), on_at(chargers, period.slot))
  }
}

// The households break a limit, and it isn't being planned around.
pub spec fn is_blocked(day: Day) -> Bool { not day.plan_around and not all_hold(day, []) }

pub spec fn is_broken(day: Day, position: Int, kind: Kind) -> Bool {
  any period in day.periods { breaks(day.baseline(period), [], position, kind) }
}

// It has just the limits that the households break, on the cables before `end`.
pub spec fn lists_broken(broken: [Limit], day: Day, end: Int) -> Bool {
  (every limit in broken { is_broken(day, limit.cable, limit.kind) }) and every position in 0..end {
    every kind: Kind {
      if is_broken(day, position, kind) {
        any limit in broken { limit.cable == position and limit.kind == kind }
      }
    }
  }
}

// Within `hours`, a limit's load or drop is greatest at this period's peak, which is in `quarter`.
// No other period's peak reaches as much any sooner.
pub spec fn is_worst(
  period: Period,
  quarter: Int,
  limit: Limit,
  day: Day,
  chargers: [Charger],
  hours: Hours,
) -> Bool {
  greatest = level(day.baseline(period), on_at(chargers, period.slot), limit)
  hours.has(period.slot)
    and peak_quarter(day.baseline(period), limit) == quarter
    and every other in day.periods {
      reached = level(day.baseline(other), on_at(chargers, other.slot), limit)
      not hours.has(other.slot)
        or reached < greatest
        or (reached == greatest and peak_quarter(day.baseline(other), limit) >= quarter)
    }
}

// The households break the limit, and `quarter` has its peak over the whole day.
pub spec fn is_broken_at(day: Day, limit: Limit, quarter: Int) -> Bool {
  opaque

  any period in day.periods {
    is_worst(period, quarter, limit, day, [], Hours.all_day())
      and breaks(day.baseline(period), [], limit.cable, limit.kind)
  }
}

// Within its hours, a site bears on a limit that the households break.
pub spec fn is_stopped(day: Day, cable: Int, hours: Hours) -> Bool {
  any period in day.periods {
    hours.has(period.slot) and bears_on_broken(day.baseline(period), cable)
  }
}

// That many watts fit beside `chargers` throughout `hours`, and one more breaks or worsens the
// limit that's named, at the time that's given. If a limit that the households break stops the
// site, there's nothing to spare, and such a limit is named.
pub spec fn is_exact(
  spare: Spare,
  day: Day,
  chargers: [Charger],
  cable: Int,
  hours: Hours,
) -> Bool {
  opaque

  limit = spare.limit
  if is_blocked(day) {
    return spare.watts == 0 and is_broken_at(day, limit, spare.quarter)
  }

  too_many = chargers + [Charger { cable, watts: spare.watts + 1, hours }]
  spare.watts >= 0
    and are_harmless(day, chargers + [Charger { cable, watts: spare.watts, hours }])
    and any period in day.periods {
      base = day.baseline(period)
      is_worst(period, spare.quarter, limit, day, chargers, hours)
        and harms(base, on_at(too_many, period.slot), limit.cable, limit.kind)
        and bears_on(base, cable, limit.cable, limit.kind)
        and (not is_stopped(day, cable, hours)
          or (spare.watts == 0 and breaks(base, [], limit.cable, limit.kind)))
    }
}

// A charger fits just if it's within the spare capacity.
pub proof fn fits_within_spare(spare: Spare, day: Day, chargers: [Charger], charger: Charger) {
  require is_tour(day.cables), not is_blocked(day), are_harmless(day, chargers)
  require charger.watts >= 0, is_exact(spare, day, chargers, charger.cable, charger.hours)
  claim are_harmless(day, chargers + [charger]) == (charger.watts <= spare.watts)

  // If more than the spare capacity did no harm, then nor would just one watt more.
  if charger.watts > spare.watts {
    less_is_harmless(day, chargers, Charger { ..charger, watts: spare.watts + 1 }, charger.watts)
  }
}

proof fn less_is_harmless(day: Day, chargers: [Charger], charger: Charger, watts: Int) {
  require is_tour(day.cables), are_harmless(day, chargers), 0 <= charger.watts <= watts
  claim if are_harmless(day, chargers + [Charger { ..charger, watts }]) {
    are_harmless(day, chargers + [charger])
  }

  one_more_charger(chargers, charger)
  one_more_charger(chargers, Charger { ..charger, watts })
  if are_harmless(day, chargers + [Charger { ..charger, watts }]) {
    prove every period in day.periods {
      period_terms.are_harmless(day.baseline(period), on_at(chargers + [charger], period.slot))
    } by {
      period_terms.less_is_harmless(
        day.baseline(period),
        on_at(chargers, period.slot),
        charger.draw(),
        watts,
      )
    }
  }
}

pub proof fn one_more_charger(chargers: [Charger], charger: Charger) {
  claim every slot: Slot {
    on_at(chargers + [charger], slot)
      == if charger.hours.has(slot) {
        on_at(chargers, slot) + [charger.draw()]
      } else {
        on_at(chargers, slot)
      }
  }
}

pub proof fn same_are_on(chargers: [Charger], one: Slot, other: Slot) {
  require every charger in chargers { charger.hours.has(one) == charger.hours.has(other) }
  claim on_at(chargers, one) == on_at(chargers, other)

  if chargers.last() is some(last) {
    same_are_on(chargers[..chargers.size - 1], one, other)
    one_more_charger(chargers[..chargers.size - 1], last)
  }
}

// Where the households break no limit, to do no harm is to keep them all.
pub proof fn harmless_is_holding(day: Day, chargers: [Charger]) {
  require all_hold(day, [])
  claim are_harmless(day, chargers) == all_hold(day, chargers)
}
