// The tour as a sweep needs it, which every thread shares.
//
// Most cables are services: each hangs from another cable, and has nothing beneath it but one
// household. A service's load is that household's demand, so it needs no prefix sum of its own. The
// other cables are called trunks here, and each household is listed with the nearest one.
//
// A sweep keeps a running sum of the households, and saves it after each trunk's. The place where
// it saves one of those prefix sums is a checkpoint.
part layout_proofs

import ./block { Place, place_for, place_of }
import ./flow { drop, households_in, load }
import ./network { Cable }
import ./peaks { Row }
import ./tour { is_beneath, is_tour, parent_of }

// A trunk's load is the difference between the prefix sums in the checkpoints `from` and `to`.
pub data Trunk { from: u32, to: u32, depth: u32, resistance: i32 }

// The running sum is saved in `checkpoint`, which all of a trunk's households share.
pub data Household { place: Place, checkpoint: u32 }

// How a household is joined to its trunk. With no service between them, there's no resistance.
// `cable` is the position of the one that it's on.
pub data Link { trunk: u32, resistance: i32, cable: u32 }

pub type Layout {
  pub readonly cables: [Cable],
  pub readonly homes: [u32],  // The position of each column's cable.

  // These two are in the tour's order.
  pub readonly trunks: List<Trunk>,
  pub readonly trunk_positions: List<u32>,

  // A tree is a trunk that starts at the substation, with all beneath it. Each is summed by itself,
  // and numbers its checkpoints from 0, so that they stay in the cache. It ends where the next
  // starts.
  pub readonly tree_starts: List<u32>,

  // A trunk's households come together, from its item of `household_starts` up to the next.
  pub readonly household_starts: List<u32>,
  pub readonly households: List<Household>,
  pub readonly links: List<Link>,

  // What `new` worked from. `columns` has each household's column in the file.
  pub readonly columns: ProofOnly<List<u32>>,
  pub readonly trunks_before: ProofOnly<List<u32>>,
  pub readonly checkpoints_before: ProofOnly<List<u32>>,
}
  // Each list is what its stage in `new` makes. layout_proofs.stet draws the conclusions.
  claim is_tour(@cables)
  claim counts_trunks(@trunks_before, @cables, @homes)
  claim lists_trunks(@trunk_positions, @trunks_before)
  claim lists_links(@links, @columns, @cables, @homes, @trunks_before)
  claim @household_starts.size == @trunk_positions.size + 1 and groups(@household_starts, @links)
  claim counts_checkpoints(@checkpoints_before, @household_starts)
  claim splits_trees(@tree_starts, @cables, @trunks_before, @trunk_positions)
  claim @trunks.size == @trunk_positions.size
  claim every next in 1..@tree_starts.size {
    every index in @tree_starts[next - 1]..@tree_starts[next] {
      is_trunk_of(
        @trunks[index],
        @cables[@trunk_positions[index]],
        index,
        @tree_starts[next - 1],
        @trunks_before,
        @checkpoints_before,
      )
    }
  }
  claim @households.size == @links.size and every link in @links { link.trunk < @trunks.size }
  claim every index, household in @households {
    household.place == place_for(@columns[index], @homes.size)
      and household.checkpoint == @trunks[@links[index].trunk].from + 1
  }

pub fn Layout.new(cables: [Cable], homes: [u32]) -> Layout {
  proved require is_tour(cables)
  claim result.cables == cables and result.homes == homes

  trunks_before = count_trunks(cables, homes)
  trunk_positions = find_trunks(trunks_before)
  (columns, links) = sort_by_trunk(cables, homes, trunks_before)
  household_starts = find_starts(links, trunk_positions.size)
  checkpoints_before = count_checkpoints(household_starts)
  tree_starts = find_trees(cables, trunk_positions, proof_only(trunks_before))
  trunks = list_trunks(cables, trunks_before, trunk_positions, checkpoints_before, tree_starts)
  households = List.filled_by(homes.size, index => Household {
    place: place_of(columns[index], homes.size),
    checkpoint: trunks[links[index].trunk].from + 1,
  })

  Layout {
    cables,
    homes,
    trunks,
    tree_starts,
    household_starts,
    households,
    links,
    trunk_positions,
    columns: proof_only(columns),
    trunks_before: proof_only(trunks_before),
    checkpoints_before: proof_only(checkpoints_before),
  }
}

// Returns how many trunks come before each position, and then their total.
fn count_trunks(cables: [Cable], homes: [u32]) -> List<u32> {
  claim counts_trunks(result, cables, homes)

  var households = List.filled(cables.size, u32(0)), counts = List.filled(cables.size + 1, u32(0))
  for column, home in homes {
    invariant every position in 0..cables.size {
      households[position] == homes[..column].count(each => each == position)
    }

    invariant every done in 0..column { homes[done] < cables.size }

    households[home] += 1
  }

  for position, cable in cables {
    invariant counts[0] == 0
    invariant every done in 0..position {
      counts[done + 1] == counts[done] + Int(not is_service(cables, homes, done))
    }

    invariant never_falls(counts[..=position])

    feeds_one_home =
      cable.parent is not none and cable.end == position + 1 and households[position] == 1
    counts[position + 1] = counts[position] + if feeds_one_home { 0 } else { 1 }
  }

  counts
}

fn is_trunk(trunks_before: [u32], position: Size) -> Bool {
  trunks_before[position + 1] > trunks_before[position]
}

// Returns the position of each trunk.
fn find_trunks(trunks_before: [u32]) -> List<u32> {
  proved require counts_by_ones(trunks_before)
  claim lists_trunks(result, trunks_before)

  var positions = List<u32>()
  for position in 0..trunks_before.size - 1 {
    if is_trunk(trunks_before, position) { positions.push(u32(position)) }
  }

  positions
}

// Returns each household's column and its link, with a trunk's households together.
fn sort_by_trunk(cables: [Cable], homes: [u32], trunks_before: [u32]) -> (List<u32>, List<Link>) {
  claim lists_links(result.1, result.0, cables, homes, trunks_before)

  by_column = homes.map(position => link(cables, trunks_before, position))
  var columns = List.filled_by(homes.size, column => u32(column))
  columns.sort_by_int(column => by_column[column].trunk)
  links = columns.map(column => by_column[column])
  (columns, links)
}

// Returns the link for a household on the cable at `position`.
fn link(cables: [Cable], trunks_before: [u32], position: u32) -> Link {
  claim result.cable == position and is_link(result, cables, trunks_before)

  cable = cables[position]
  if cable.parent is some(parent) and not is_trunk(trunks_before, position) {
    Link { trunk: trunks_before[parent], resistance: cable.resistance, cable: position }
  } else {
    Link { trunk: trunks_before[position], resistance: 0, cable: position }
  }
}

// Returns where each trunk's households start, and then where the last one's end.
fn find_starts(links: [Link], trunk_count: Size) -> List<u32> {
  proved require is_by_trunk(links)
  claim result.size == trunk_count + 1 and groups(result, links)

  var starts = List<u32>(), next: Size = 0
  for trunk in 0..=trunk_count {
    invariant starts.size == trunk and groups(starts, links) and next <= links.size

    while next < links.size and links[next].trunk < trunk { next += 1 }

    starts.push(u32(next))
  }

  starts
}

// Returns how many checkpoints come before each trunk. Only a trunk that has households takes one.
fn count_checkpoints(household_starts: [u32]) -> List<u32> {
  proved require household_starts.size > 0 and never_falls(household_starts)
  claim counts_checkpoints(result, household_starts)

  var checkpoints_before = List.filled(household_starts.size, u32(0))
  for next in 1..checkpoints_before.size {
    has_households = household_starts[next] > household_starts[next - 1]
    checkpoints_before[next] = checkpoints_before[next - 1] + if has_households { 1 } else { 0 }
  }

  checkpoints_before
}

fn find_trees(
  cables: [Cable],
  trunk_positions: [u32],
  trunks_before: ProofOnly<List<u32>>,
) -> List<u32> {
  proved require is_tour(cables) and trunks_before.size == cables.size + 1
  proved require counts_by_ones(trunks_before) and lists_trunks(trunk_positions, trunks_before)
  proved require cables.size == 0 or trunks_before[1] == 1
  claim splits_trees(result, cables, trunks_before, trunk_positions)

  var starts = List<u32>()
  for trunk, position in trunk_positions {
    invariant every start in starts {
      start < trunk and is_between_trees(start, cables, trunks_before, trunk_positions)
    }

    if cables[position].parent is none { starts.push(u32(trunk)) }
  }

  starts.push(u32(trunk_positions.size))
  starts
}

fn list_trunks(
  cables: [Cable],
  trunks_before: [u32],
  positions: [u32],
  checkpoints_before: [u32],
  tree_starts: [u32],
) -> List<Trunk> {
  proved require never_falls(tree_starts)
    and tree_starts.first() == 0
    and tree_starts.last() is some(last)
    and last == positions.size
  proved require every position in positions { position < cables.size }
  claim result.size == positions.size
  claim every next in 1..tree_starts.size {
    every index in tree_starts[next - 1]..tree_starts[next] {
      is_trunk_of(
        result[index],
        cables[positions[index]],
        index,
        tree_starts[next - 1],
        trunks_before,
        checkpoints_before,
      )
    }
  }

  var trunks = List<Trunk>()
  for next in 1..tree_starts.size {
    invariant trunks.size == tree_starts[next - 1]

    first = tree_starts[next - 1]
    trunks.append(List.filled_by(tree_starts[next] - first, offset => {
      cable = cables[positions[first + offset]]
      Trunk {
        from: checkpoints_before[first + offset] - checkpoints_before[first],
        to: checkpoints_before[trunks_before[cable.end]] - checkpoints_before[first],
        depth: cable.depth,
        resistance: cable.resistance,
      }
    }))
  }

  trunks
}
