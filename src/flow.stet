// What the spec means by a load and a drop, for claims to use. These follow parents, and know
// nothing of the tour's ranges.
import ./network { Cable }
import ./peaks { Row }
import ./tour { is_beneath, parent_of }

// A household or a charger, at the far end of the cable at this position.
pub spec data Draw { cable: Int, watts: Int }

// The sum of what's drawn beneath a cable.
pub spec fn load(cables: [Cable], draws: [Draw], position: Int) -> Int {
  opaque

  draws.sum(draw => if is_beneath(cables, draw.cable, position) { draw.watts } else { 0 })
}

// What's lost between the substation and a cable's far end, in watts times microohms.
pub spec fn drop(cables: [Cable], draws: [Draw], position: Int) -> Int {
  opaque

  decreases max(position + 1, 0)

  cable = cables.get(position) else return 0
  parent = parent_of(cables, position)
  upstream = if parent < position { drop(cables, draws, parent) } else { 0 }
  upstream + load(cables, draws, position) * cable.resistance
}

// `homes` has the position of each household's cable.
pub spec fn households_in(row: Row, homes: [u32]) -> [Draw] {
  opaque

  claim result.size == homes.size

  range_list(0, homes.size)
    .map(column => Draw { cable: homes[column], watts: row.watts.get(column) else 0 })
}
