// Decides the proposed sites, one at a time.
import ./grid { Baseline, Grid, Spare }
import ./network { Watts }

// A charger at the far end of the cable at position `cable`. The lowest `priority` goes first.
pub data Site { name: Text, cable: Size, watts: Watts, priority: Int }

// `spare` is what the site had room for when its turn came.
pub data Decision { site: Site, spare: Spare, is_accepted: Bool }

// Returns the decisions in the order they were made, and connects the accepted sites to `grid`.
// Sites of equal priority go in the order in which they're listed.
pub fn decide(base: Baseline, sites: [Site], edit grid: Grid) -> List<Decision> {
  var decisions = List<Decision>()
  for site in sites.sorted_by(site => site.priority) {
    spare = grid.spare_at(base, site.cable)
    is_accepted = site.watts <= spare.watts
    if is_accepted { grid.connect(base, site.cable, site.watts) }
    decisions.push(Decision { site, spare, is_accepted })
  }

  decisions
}
