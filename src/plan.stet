// Decides the proposed sites, one at a time.
import ./audit
import ./day { Day }
import ./day_terms { Charger, all_hold, are_harmless, is_blocked, is_exact, on_at }
import ./flow
import ./hours { Hours, Slot }
import ./network { Watts }
import ./peaks { Period, Row }
import ./period_terms
import ./timetable { Spare, Timetable }
import ./tour { is_tour }

// A charger at the far end of the cable at position `cable`. The lowest `priority` goes first.
// `min_watts` is the least that's of use to it, and is the same as `watts` if it's all or nothing.
pub data Site {
  name: Text,
  cable: Size,
  watts: Watts,
  min_watts: Watts,
  priority: Int,
  hours: Hours,
}

// Returns the watts that a site is granted out of `spare`, or 0 if it's refused.
fn Site.grant(self, spare: Int) -> Watts {
  if @watts <= spare { return @watts }
  if spare < @min_watts { return 0 }

  // Round down even if the kilowatt above is nearer, since one watt over `spare` breaks a limit.
  max(spare / 1000 * 1000, @min_watts)
}

// `spare` is what the site had room for when its turn came. `granted` is 0 if it was refused.
pub data Decision { site: Site, spare: Spare, granted: Watts }

// Says whether the site gets a charger, either in full or reduced.
pub fn Decision.is_granted(self) -> Bool { @granted > 0 }

pub type Outcome = accepted | reduced | refused

pub fn Decision.outcome(self) -> Outcome {
  if not @is_granted() { :refused } else if @granted < @site.watts { :reduced } else { :accepted }
}

// One period's rows of demand, and a time of day that some of them may have.
spec data PeriodDemand { homes: List<u32>, rows: List<Row>, slot: Slot }

// The period has these rows' peaks, and no site's hours tell its time of day from theirs.
spec fn PeriodDemand.is_in(self, period: Period, day: Day, sites: [Site]) -> Bool {
  flow.are_peaks(period.peaks, day.cables, @homes, @rows)
    and every site in sites { site.hours.has(@slot) == site.hours.has(period.slot) }
}

spec fn Site.charger(self, watts: Int) -> Charger {
  Charger { cable: @cable, watts, hours: @hours }
}

pub spec fn granted_chargers(decisions: [Decision]) -> [Charger] {
  decisions
    .filter(decision => decision.is_granted())
    .map(decision => decision.site.charger(decision.granted))
}

// Every limit holds, both with no chargers and with this one beside `earlier`. When planning
// around, they only have to break or worsen none.
spec fn fits(day: Day, earlier: [Charger], charger: Charger) -> Bool {
  both = earlier + [charger]
  if day.plan_around { are_harmless(day, both) } else { all_hold(day, []) and all_hold(day, both) }
}

// Its spare capacity is exact. It's accepted in full just if that fits, and is refused just if even
// its minimum doesn't.
spec fn Decision.is_right(self, day: Day, earlier: [Charger]) -> Bool {
  is_exact(@spare, day, earlier, @site.cable, @site.hours)
    and (@granted == @site.watts) == fits(day, earlier, @site.charger(@site.watts))
    and @is_granted() == fits(day, earlier, @site.charger(@site.min_watts))
}

// The outcome follows from the spare capacity. A reduced site gets its minimum or whole kilowatts,
// and the next whole kilowatt wouldn't fit.
spec fn Decision.follows_spare(self) -> Bool {
  match @outcome() {
    :accepted => @site.watts <= @spare.watts and @granted == @site.watts
    :reduced => {
      @site.min_watts <= @spare.watts < @site.watts
        and (@granted == @site.min_watts or @granted % 1000 == 0)
        and @granted - @granted % 1000 + 1000 > @spare.watts
    }
    :refused => @spare.watts < @site.min_watts and @granted == 0
  }
}

// Returns the decisions in the order they were made, and connects the granted chargers to
// `timetable`. Sites of equal priority go in the order in which they're listed.
pub fn decide(day: Day, sites: [Site], edit timetable: Timetable) -> List<Decision> {
  proved require timetable.is_for(day) and timetable.chargers == []
  proved require every site in sites { 1 <= site.min_watts <= site.watts }

  // Every site is decided once, in priority order, by the room that it has.
  claim is_permutation(result.map(decision => decision.site), sites)
  claim every turn in 1..result.size {
    result[turn - 1].site.priority <= result[turn].site.priority
  }

  claim every decision in result { decision.follows_spare() }

  // No site is granted less than it can use, more than it asked for or more than there's room for.
  claim every decision in result {
    if decision.is_granted() {
      decision.site.min_watts <= decision.granted <= min(decision.site.watts, decision.spare.watts)
    }
  }

  // Sites of equal priority keep their order.
  claim every later in 0..result.size {
    every earlier in 0..later {
      (one, other) = (result[earlier].site, result[later].site)
      one.priority != other.priority or appears_before(sites, one, other)
    }
  }

  // Each site is judged exactly, with all earlier grants included.
  claim every turn, decision in result { decision.is_right(day, granted_chargers(result[..turn])) }
  claim timetable.is_for(day) and timetable.chargers == granted_chargers(result)

  // What's granted, each on in its hours, breaks no limit that held, and makes no broken one
  // worse, in any of the quarter hours that a period's peaks came from.
  claim every period in day.periods {
    every demand: PeriodDemand {
      if demand.is_in(period, day, sites) {
        drawn = on_at(granted_chargers(result), demand.slot)
        period_terms.harm_no_row(demand.rows, demand.homes, day.baseline(period), drawn)
      }
    }
  }

  // Unless it's planning around, a grant means that every limit holds in all of them.
  claim every period in day.periods {
    every demand: PeriodDemand {
      if demand.is_in(period, day, sites)
          and not day.plan_around
          and result.any(decision => decision.is_granted()) {
        drawn = on_at(granted_chargers(result), demand.slot)
        period_terms.hold_in_every_row(demand.rows, demand.homes, day.baseline(period), drawn)
      }
    }
  }

  // Nothing is granted unless all that was granted passes the audit.
  claim if result.any(decision => decision.is_granted()) {
    every period in day.periods {
      every position in 0..day.cables.size { audit.is_within_limits(day, period, result, position) }
    }
  }

  queue = sites.sorted_by(site => site.priority)
  prove every later in 0..queue.size {
    every earlier in 0..later {
      queue[earlier].priority != queue[later].priority
        or appears_before(sites, queue[earlier], queue[later])
    }
  }

  var decisions = List<Decision>()
  for turn, site in queue {
    invariant decisions.map(decision => decision.site) == queue[..turn]
    invariant timetable.is_for(day) and timetable.chargers == granted_chargers(decisions)

    spare = timetable.spare_at(day, site.cable, site.hours)
    granted = site.grant(spare.watts)
    proof fits_just_if_spare(spare, day, timetable.chargers, site.charger(site.watts))
    proof fits_just_if_spare(spare, day, timetable.chargers, site.charger(site.min_watts))
    proof fits_just_if_spare(spare, day, timetable.chargers, site.charger(granted))
    if granted > 0 { timetable.connect(day, site.cable, granted, site.hours) }
    decisions.push(Decision { site, spare, granted })
  }

  prove every period in day.periods {
    every demand: PeriodDemand {
      if demand.is_in(period, day, sites) {
        demand.is_safe(period, day, granted_chargers(decisions))
      }
    }
  } by {
    safe_in_every_row(demand, period, day, sites, decisions)
  }

  if decisions.any(decision => decision.is_granted())
      and not day.periods.all(period => audit.limits_hold(day, period, decisions)) {
    panic("the accepted sites break or worsen a limit")
  }

  decisions
}

proof fn fits_just_if_spare(spare: Spare, day: Day, earlier: [Charger], charger: Charger) {
  require is_tour(day.cables), are_harmless(day, earlier)
  require is_exact(spare, day, earlier, charger.cable, charger.hours)
  claim if charger.watts > 0 {
    fits(day, earlier, charger) == (charger.watts <= spare.watts)
  }

  claim if 0 < charger.watts <= spare.watts { are_harmless(day, earlier + [charger]) }

  if charger.watts > 0 and not is_blocked(day) {
    day_terms.fits_within_spare(spare, day, earlier, charger)
  }
}

spec fn PeriodDemand.is_safe(self, period: Period, day: Day, chargers: [Charger]) -> Bool {
  (base, drawn) = (day.baseline(period), on_at(chargers, @slot))
  period_terms.harm_no_row(@rows, @homes, base, drawn)
    and (not all_hold(day, []) or period_terms.hold_in_every_row(@rows, @homes, base, drawn))
}

// The same chargers are on throughout a period, so its peaks stand for each of its rows.
proof fn safe_in_every_row(
  demand: PeriodDemand,
  period: Period,
  day: Day,
  sites: [Site],
  decisions: [Decision],
) {
  require day.periods.has(period),
    demand.is_in(period, day, sites),
    are_harmless(day, granted_chargers(decisions))
  require every decision in decisions { sites.has(decision.site) }
  claim demand.is_safe(period, day, granted_chargers(decisions))

  chargers = granted_chargers(decisions)
  prove every charger in chargers {
    charger.watts >= 0 and charger.hours.has(demand.slot) == charger.hours.has(period.slot)
  }

  drawn = on_at(chargers, period.slot)
  day_terms.same_are_on(chargers, demand.slot, period.slot)
  period_terms.harmless_in_every_row(demand.rows, demand.homes, day.baseline(period), drawn)
  period_terms.peaks_stand_for_every_row(demand.rows, demand.homes, day.baseline(period), drawn)
  if all_hold(day, []) { day_terms.harmless_is_holding(day, chargers) }
}
