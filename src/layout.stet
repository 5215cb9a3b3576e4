// The tour as a sweep needs it, which every thread shares.
//
// Most cables are services: each hangs from another cable, and has nothing beneath it but one
// household. A service's load is that household's demand, so it needs no prefix sum of its own. The
// other cables are called trunks here, and each household is listed with the nearest one.
import ./block { Place, place_of }
import ./network { Cable }

// A trunk's load is the difference between the prefix sums in the slots `from` and `to`.
pub data Trunk { from: u32, to: u32, depth: u32, resistance: i32 }

// The running sum is saved in `slot`, which all of a trunk's households share.
pub data Household { place: Place, slot: u32 }

// How a household is joined to its trunk. With no service between them, there's no resistance.
// `cable` is the position of the one that it's on.
pub data Link { trunk: u32, resistance: i32, cable: u32 }

pub type Layout {
  pub readonly cables: [Cable],
  pub readonly homes: [u32],  // The position of each column's cable.

  // These two are in the tour's order.
  pub readonly trunks: List<Trunk> = [],
  pub readonly trunk_positions: List<u32> = [],

  // A tree is a trunk that starts at the substation, with all beneath it. Each is summed by itself,
  // and numbers its slots from 0, so that they stay in the cache. It ends where the next starts.
  pub readonly tree_starts: List<u32> = [],

  // A trunk's households come together, from its item of `household_starts` up to the next.
  pub readonly household_starts: List<u32>,
  pub readonly households: List<Household> = [],
  pub readonly links: List<Link> = [],
}

pub fn Layout.new(cables: [Cable], homes: [u32]) -> Layout {
  trunks_before = count_trunks(cables, homes)
  var household_starts = List.filled(trunks_before[cables.size] + 1, u32(0))
  for position in homes {
    household_starts[link(cables, trunks_before, position).trunk + 1] += 1
  }

  for trunk in 1..household_starts.size { household_starts[trunk] += household_starts[trunk - 1] }

  var layout = Layout { cables, homes, household_starts }
  layout.list_trunks(trunks_before)
  layout.list_households(trunks_before)
  layout
}

// It's what `new` makes, from cables whose ranges each hold just what's beneath them.
pub spec fn Layout.is_of_a_tour(self) -> Bool {
  (every position in 0..@cables.size { is_in_place(@cables, position) })
    and @homes.all(position => position < @cables.size)
    and self == Layout.new(@cables, @homes)
}

spec fn is_in_place(cables: [Cable], position: Int) -> Bool {
  cable = cables.get(position) else return false
  nearest = cables[..position].find_last_where(above => position < above.end)
  position < cable.end <= (if nearest is some(parent) { cables[parent].end } else { cables.size })
    and nearest == cable.parent.map(parent => Int(parent))
}

// Returns how many trunks come before each position, and then their total.
fn count_trunks(cables: [Cable], homes: [u32]) -> List<u32> {
  var households = List.filled(cables.size, u32(0)), counts = List.filled(cables.size + 1, u32(0))
  for position in homes { households[position] += 1 }
  for position, cable in cables {
    is_service =
      cable.parent is not none and cable.end == position + 1 and households[position] == 1
    counts[position + 1] = counts[position] + if is_service { 0 } else { 1 }
  }

  counts
}

fn is_trunk(trunks_before: [u32], position: Size) -> Bool {
  trunks_before[position + 1] > trunks_before[position]
}

// Returns the link for a household on the cable at `position`.
fn link(cables: [Cable], trunks_before: [u32], position: u32) -> Link {
  cable = cables[position]
  if cable.parent is some(parent) and not is_trunk(trunks_before, position) {
    Link { trunk: trunks_before[parent], resistance: cable.resistance, cable: position }
  } else {
    Link { trunk: trunks_before[position], resistance: 0, cable: position }
  }
}

fn Layout.list_trunks(edit self, trunks_before: [u32]) {
  // Only a trunk that has households takes a slot.
  var slots_before = List.filled(@household_starts.size, u32(0))
  for next in 1..slots_before.size {
    has_households = @household_starts[next] > @household_starts[next - 1]
    slots_before[next] = slots_before[next - 1] + if has_households { 1 } else { 0 }
  }

  var first_slot: u32 = 0
  for position, cable in @cables {
    if not is_trunk(trunks_before, position) { continue }
    trunk = trunks_before[position]
    if cable.parent is none {
      @tree_starts.push(trunk)
      first_slot = slots_before[trunk]
    }

    @trunk_positions.push(u32(position))
    @trunks.push(Trunk {
      from: slots_before[trunk] - first_slot,
      to: slots_before[trunks_before[cable.end]] - first_slot,
      depth: cable.depth,
      resistance: cable.resistance,
    })
  }

  @tree_starts.push(u32(@trunks.size))
}

fn Layout.list_households(edit self, trunks_before: [u32]) {
  @households.grow_to(@homes.size, Household { place: 0, slot: 0 })
  @links.grow_to(@homes.size, Link { trunk: 0, resistance: 0, cable: 0 })
  var next_indexes = copy @household_starts
  for column, position in @homes {
    found = link(@cables, trunks_before, position)
    edit index = next_indexes[found.trunk]
    @households[index] = Household {
      place: place_of(column, @homes.size),
      slot: @trunks[found.trunk].from + 1,
    }

    @links[index] = found
    index += 1
  }
}
