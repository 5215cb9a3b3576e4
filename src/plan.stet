// Decides the proposed sites, one at a time.
import ./audit
import ./flow { Draw }
import ./grid { Baseline, Grid, Spare }
import ./limits { all_hold, are_harmless, is_blocked, is_exact }
import ./network { Watts }
import ./peaks { Row }

// A charger at the far end of the cable at position `cable`. The lowest `priority` goes first.
pub data Site { name: Text, cable: Size, watts: Watts, priority: Int }

// `spare` is what the site had room for when its turn came.
pub data Decision { site: Site, spare: Spare, is_accepted: Bool }

spec data Year { homes: List<u32>, rows: List<Row> }

spec fn Site.charger(self) -> Draw { Draw { cable: @cable, watts: @watts } }

pub spec fn accepted(decisions: [Decision]) -> [Draw] {
  decisions.filter(decision => decision.is_accepted).map(decision => decision.site.charger())
}

// Its spare capacity is exact, and it's accepted just if every limit holds, both with no chargers
// and with this one beside `earlier`. When planning around, it's just if they break or worsen none.
spec fn Decision.is_right(self, base: Baseline, earlier: [Draw]) -> Bool {
  both = earlier + [@site.charger()]
  fits = if base.plan_around {
    are_harmless(base, both)
  } else {
    all_hold(base, []) and all_hold(base, both)
  }

  is_exact(@spare, base, earlier, @site.cable) and @is_accepted == fits
}

// Returns the decisions in the order they were made, and connects the accepted sites to `grid`.
// Sites of equal priority go in the order in which they're listed.
pub fn decide(base: Baseline, sites: [Site], edit grid: Grid) -> List<Decision> {
  proved require grid.is_for(base) and grid.chargers == []
  proved require every site in sites { site.watts > 0 }

  // Every site is decided once, in priority order, and is accepted just if it has room.
  claim is_permutation(result.map(decision => decision.site), sites)
  claim every turn in 1..result.size {
    result[turn - 1].site.priority <= result[turn].site.priority
  }

  claim every decision in result {
    decision.is_accepted == (decision.site.watts <= decision.spare.watts)
  }

  // Sites of equal priority keep their order.
  claim every later in 0..result.size {
    every earlier in 0..later {
      (one, other) = (result[earlier].site, result[later].site)
      one.priority != other.priority or appears_before(sites, one, other)
    }
  }

  // Each site is judged exactly, with all earlier acceptances included.
  claim every turn, decision in result { decision.is_right(base, accepted(result[..turn])) }
  claim grid.is_for(base) and grid.chargers == accepted(result)

  // If these are the peaks of some year, then what's accepted breaks no limit that held, and makes
  // no broken one worse, in any of its quarter hours.
  claim every year: Year {
    if flow.are_peaks(base.peaks, base.cables, year.homes, year.rows) {
      limits.harm_no_row(year.rows, year.homes, base, accepted(result))
    }
  }

  // Unless it's planning around, an acceptance means that every limit holds in all of them.
  claim every year: Year {
    if flow.are_peaks(base.peaks, base.cables, year.homes, year.rows)
        and not base.plan_around
        and result.any(decision => decision.is_accepted) {
      limits.hold_in_every_row(year.rows, year.homes, base, accepted(result))
    }
  }

  // Nothing is accepted unless all that was accepted passes the audit.
  claim if result.any(decision => decision.is_accepted) {
    every position in 0..base.cables.size { audit.is_within_limits(base, result, position) }
  }

  queue = sites.sorted_by(site => site.priority)
  prove every later in 0..queue.size {
    every earlier in 0..later {
      queue[earlier].priority != queue[later].priority
        or appears_before(sites, queue[earlier], queue[later])
    }
  }

  var decisions = List<Decision>()
  for turn, site in queue {
    invariant decisions.map(decision => decision.site) == queue[..turn]
    invariant grid.is_for(base) and grid.chargers == accepted(decisions)

    spare = grid.spare_at(base, site.cable)
    proof if not is_blocked(base) {
      limits.fits_within_spare(spare, base, grid.chargers, site.charger())
    }

    is_accepted = site.watts <= spare.watts
    if is_accepted { grid.connect(base, site.cable, site.watts) }
    decisions.push(Decision { site, spare, is_accepted })
  }

  prove every year: Year {
    if flow.are_peaks(base.peaks, base.cables, year.homes, year.rows) and all_hold(base, []) {
      limits.hold_in_every_row(year.rows, year.homes, base, accepted(decisions))
    }
  } by {
    limits.peaks_stand_for_every_row(year.rows, year.homes, base, accepted(decisions))
  }

  prove every year: Year {
    if flow.are_peaks(base.peaks, base.cables, year.homes, year.rows) {
      limits.harm_no_row(year.rows, year.homes, base, accepted(decisions))
    }
  } by {
    limits.harmless_in_every_row(year.rows, year.homes, base, accepted(decisions))
  }

  if decisions.any(decision => decision.is_accepted) and not audit.limits_hold(base, decisions) {
    panic("the accepted sites break or worsen a limit")
  }

  decisions
}
