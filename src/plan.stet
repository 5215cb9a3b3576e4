// Decides the proposed sites, one at a time.
import ./audit
import ./grid { Baseline, Grid, Spare }
import ./network { Watts }

// A charger at the far end of the cable at position `cable`. The lowest `priority` goes first.
pub data Site { name: Text, cable: Size, watts: Watts, priority: Int }

// `spare` is what the site had room for when its turn came.
pub data Decision { site: Site, spare: Spare, is_accepted: Bool }

// Returns the decisions in the order they were made, and connects the accepted sites to `grid`.
// Sites of equal priority go in the order in which they're listed.
pub fn decide(base: Baseline, sites: [Site], edit grid: Grid) -> List<Decision> {
  // Every site is decided once, in priority order, and is accepted just if it has room.
  claim is_permutation(result.map(decision => decision.site), sites)
  claim every turn in 1..result.size {
    result[turn - 1].site.priority <= result[turn].site.priority
  }

  claim every decision in result {
    decision.is_accepted == (decision.site.watts <= decision.spare.watts)
  }

  // Nothing is accepted unless every limit holds with all that was accepted.
  claim if result.any(decision => decision.is_accepted) {
    every position in 0..base.cables.size { audit.is_within_limits(base, result, position) }
  }

  queue = sites.sorted_by(site => site.priority)
  var decisions = List<Decision>()
  for turn, site in queue {
    invariant decisions.map(decision => decision.site) == queue[..turn]

    spare = grid.spare_at(base, site.cable)
    is_accepted = site.watts <= spare.watts
    if is_accepted { grid.connect(base, site.cable, site.watts) }
    decisions.push(Decision { site, spare, is_accepted })
  }

  if decisions.any(decision => decision.is_accepted) and not audit.limits_hold(base, decisions) {
    panic("the accepted sites break a limit")
  }

  decisions
}
