// The terms for the claims on a Layout, and what follows from those claims.
part of layout

spec fn never_falls(counts: [u32]) -> Bool {
  every later in 0..counts.size {
    every earlier in 0..later { counts[earlier] <= counts[later] }
  }
}

spec fn counts_by_ones(counts: [u32]) -> Bool {
  counts.first() == 0
    and never_falls(counts)
    and every next in 1..counts.size { counts[next] <= counts[next - 1] + 1 }
}

pub spec fn is_service(cables: [Cable], homes: [u32], position: Int) -> Bool {
  cable = cables.get(position) else return false
  cable.parent is not none
    and cable.end == position + 1
    and homes.count(home => home == position) == 1
}

spec fn counts_trunks(trunks_before: [u32], cables: [Cable], homes: [u32]) -> Bool {
  trunks_before.size == cables.size + 1
    and counts_by_ones(trunks_before)
    and (every home in homes { home < cables.size })
    and every position in 0..cables.size {
      (trunks_before[position + 1] == trunks_before[position])
        == is_service(cables, homes, position)
    }
}

// `positions` has each position at which the count goes up.
spec fn lists_trunks(positions: [u32], trunks_before: [u32]) -> Bool {
  trunks_before.last() is some(total)
    and total == positions.size
    and (every trunk, position in positions {
      position + 1 < trunks_before.size
        and trunks_before[position] == trunk
        and trunks_before[position + 1] == trunk + 1
    })
    and every position in 0..trunks_before.size - 1 {
      trunks_before[position + 1] == trunks_before[position]
        or (positions.get(trunks_before[position]) is some(found) and found == position)
    }
}

spec fn is_link(link: Link, cables: [Cable], trunks_before: [u32]) -> Bool {
  cable = cables.get(link.cable) else return false
  own = trunks_before.get(link.cable) else return false
  if cable.parent is some(parent)
      and not (trunks_before.get(link.cable + 1) is some(next) and next > own) {
    trunks_before.get(parent) == link.trunk and link.resistance == cable.resistance
  } else {
    link.trunk == own and link.resistance == 0
  }
}

spec fn is_by_trunk(links: [Link]) -> Bool {
  every later in 0..links.size {
    every earlier in 0..later { links[earlier].trunk <= links[later].trunk }
  }
}

// Each column of the file is listed once, with its link.
spec fn lists_links(
  links: [Link],
  columns: [u32],
  cables: [Cable],
  homes: [u32],
  trunks_before: [u32],
) -> Bool {
  links.size == columns.size == homes.size
    and is_permutation(columns.map(column => Int(column)), range_list(0, homes.size))
    and is_by_trunk(links)
    and every index, link in links {
      homes.get(columns[index]) == link.cable and is_link(link, cables, trunks_before)
    }
}

// Each trunk's start comes after just the links to earlier trunks.
spec fn groups(starts: [u32], links: [Link]) -> Bool {
  never_falls(starts) and every trunk, start in starts {
    start <= links.size and every index, link in links { (index < start) == (link.trunk < trunk) }
  }
}

spec fn counts_checkpoints(checkpoints_before: [u32], starts: [u32]) -> Bool {
  checkpoints_before.size == starts.size
    and never_falls(checkpoints_before)
    and (every next in 1..starts.size {
      checkpoints_before[next] <= checkpoints_before[next - 1] + 1
    })
    and every later in 0..starts.size {
      every earlier in 0..later {
        (checkpoints_before[earlier] == checkpoints_before[later])
          == (starts[earlier] == starts[later])
      }
    }
}

// The trunk that comes after the last one beneath this one.
spec fn end_of(trunk: Int, cables: [Cable], trunks_before: [u32], positions: [u32]) -> Int {
  position = positions.get(trunk) else return 0
  cable = cables.get(position) else return 0
  trunks_before.get(cable.end) else 0
}

spec fn is_between_trees(
  start: Int,
  cables: [Cable],
  trunks_before: [u32],
  positions: [u32],
) -> Bool {
  every trunk in 0..start { end_of(trunk, cables, trunks_before, positions) <= start }
}

spec fn splits_trees(
  starts: [u32],
  cables: [Cable],
  trunks_before: [u32],
  positions: [u32],
) -> Bool {
  starts.first() == 0
    and starts[starts.size - 1] == positions.size
    and never_falls(starts)
    and every start in starts { is_between_trees(start, cables, trunks_before, positions) }
}

// It stands for `cable`, at this index, in the tree whose first trunk is `first`.
spec fn is_trunk_of(
  trunk: Trunk,
  cable: Cable,
  index: Int,
  first: Int,
  trunks_before: [u32],
  checkpoints_before: [u32],
) -> Bool {
  first_checkpoint = checkpoints_before.get(first) else return false
  end = trunks_before.get(cable.end) else return false
  trunk.depth == cable.depth
    and trunk.resistance == cable.resistance
    and trunk.from + first_checkpoint == (checkpoints_before.get(index) else -1)
    and trunk.to + first_checkpoint == (checkpoints_before.get(end) else -1)
}

// The rest is what a sweep needs to know, so that it needn't look at how a layout is made.

pub spec fn Layout.position_of(self, trunk: Int) -> Int { @trunk_positions.get(trunk) else 0 }

pub spec fn Layout.start_of(self, trunk: Int) -> Int { @household_starts.get(trunk) else 0 }

pub spec fn Layout.end_of(self, trunk: Int) -> Int {
  end_of(trunk, @cables, @trunks_before, @trunk_positions)
}

pub spec fn Layout.has_service(self, household: Int) -> Bool {
  @links.get(household) is some(link) and link.cable != @position_of(link.trunk)
}

pub spec fn Layout.load_in(self, row: Row, position: Int) -> Int {
  load(@cables, households_in(row, @homes), position)
}

pub spec fn Layout.drop_in(self, row: Row, position: Int) -> Int {
  drop(@cables, households_in(row, @homes), position)
}

pub spec fn Layout.demand_in(self, row: Row, household: Int) -> Int {
  column = @columns.get(household) else return 0
  row.watts.get(column) else 0
}

// The prefix sum of the first `count` households.
pub spec fn Layout.demand_before(self, row: Row, count: Int) -> Int {
  decreases max(count, 0)

  if count <= 0 { 0 } else { @demand_before(row, count - 1) + @demand_in(row, count - 1) }
}

// A trunk's load is the difference of two prefix sums.
pub proof fn trunk_load(layout: Layout, row: Row, trunk: Int) {
  require 0 <= trunk < layout.trunks.size
  claim layout.load_in(row, layout.position_of(trunk))
    == layout.demand_before(row, layout.start_of(layout.end_of(trunk)))
      - layout.demand_before(row, layout.start_of(trunk))

  (from, to) = (layout.start_of(trunk), layout.start_of(layout.end_of(trunk)))
  prove every household, link in layout.links {
    is_beneath(layout.cables, link.cable, layout.position_of(trunk)) == (from <= household < to)
  } by {
    link_is_in_range(layout, trunk, household)
  }

  load_of_run(layout, row, layout.position_of(trunk), from, to)
}

proof fn link_is_in_range(layout: Layout, trunk: Int, household: Int) {
  require 0 <= trunk < layout.trunks.size, 0 <= household < layout.links.size

  spec link = layout.links[household]
  claim is_beneath(layout.cables, link.cable, layout.position_of(trunk))
    == (trunk <= link.trunk < layout.end_of(trunk))

  link_leads_to_trunk(layout, household)
}

pub proof fn link_leads_to_trunk(layout: Layout, household: Int) {
  require 0 <= household < layout.links.size

  spec link = layout.links[household]
  claim link.cable < layout.cables.size and link.resistance >= 0
  claim layout.has_service(household) == is_service(layout.cables, layout.homes, link.cable)
  claim if layout.has_service(household) {
    parent_of(layout.cables, link.cable) == layout.position_of(link.trunk) < link.cable
      and link.resistance == layout.cables[link.cable].resistance
  }

  parent_is_a_trunk(layout, link.cable)
}

proof fn parent_is_a_trunk(layout: Layout, position: Int) {
  require 0 <= position < layout.cables.size

  spec parent = parent_of(layout.cables, position)
  claim tour.follows_parent(layout.cables, position)
  claim if parent >= 0 {
    is_beneath(layout.cables, position, parent)
      and not is_service(layout.cables, layout.homes, parent)
  }
}

// If the households beneath a cable are those in `from..to`, they make up its load.
proof fn load_of_run(layout: Layout, row: Row, position: Int, from: Int, to: Int) {
  require 0 <= from <= to <= layout.links.size
  require every household, link in layout.links {
    is_beneath(layout.cables, link.cable, position) == (from <= household < to)
  }

  claim layout.load_in(row, position)
    == layout.demand_before(row, to) - layout.demand_before(row, from)

  columns = layout.columns.map(column => Int(column))
  load_by_columns(layout, row, position)
  permutation_sum(
    columns,
    range_list(0, layout.homes.size),
    column => share(layout, row, position, column),
  )
  prove every count in 0..=columns.size {
    columns[..count].sum(column => share(layout, row, position, column))
      == layout.demand_before(row, min(count, to)) - layout.demand_before(row, min(count, from))
  }
}

// What one of the file's columns adds to a cable's load.
spec fn share(layout: Layout, row: Row, position: Int, column: Int) -> Int {
  home = layout.homes.get(column) else return 0
  if is_beneath(layout.cables, home, position) { row.watts.get(column) else 0 } else { 0 }
}

proof fn load_by_columns(layout: Layout, row: Row, position: Int) {
  claim layout.load_in(row, position)
    == range_list(0, layout.homes.size).sum(column => share(layout, row, position, column))
}

// A service's load is its household's demand, and its drop goes on from its trunk's.
pub proof fn service_flow(layout: Layout, row: Row, household: Int) {
  require layout.has_service(household)

  spec link = layout.links[household]
  claim link.resistance >= 0
  claim layout.load_in(row, link.cable) == layout.demand_in(row, household)
  claim layout.drop_in(row, link.cable)
    == layout.drop_in(row, layout.position_of(link.trunk))
      + layout.demand_in(row, household) * link.resistance

  link_leads_to_trunk(layout, household)
  prove every other, each in layout.links {
    is_beneath(layout.cables, each.cable, link.cable) == (other == household)
  } by {
    service_has_one_link(layout, household, other)
  }

  load_of_run(layout, row, link.cable, household, household + 1)
}

pub proof fn service_has_one_link(layout: Layout, household: Int, other: Int) {
  require layout.has_service(household), 0 <= other < layout.links.size
  claim if layout.links[other].cable == layout.links[household].cable { other == household }

  links_match_homes(layout, layout.links[household].cable)
}

proof fn links_match_homes(layout: Layout, position: Int) {
  claim layout.links.count(link => link.cable == position)
    == layout.homes.count(home => home == position)

  (homes, columns) = (layout.homes, layout.columns.map(column => Int(column)))
  permutation_sum(columns, range_list(0, homes.size), column => is_on(homes, column, position))

  prove every count in 0..=homes.size {
    range_list(0, count).sum(column => is_on(homes, column, position))
      == homes[..count].count(home => home == position)
  }
}

spec fn is_on(homes: [u32], column: Int, position: Int) -> Int {
  Int(homes.get(column) is some(home) and home == position)
}

// No cable is left out: it's a trunk, or some household's service.
pub proof fn cable_is_listed(layout: Layout, position: Int) {
  require 0 <= position < layout.cables.size
  claim (any each in layout.trunk_positions { each == position })
    or any household, link in layout.links {
      link.cable == position and layout.has_service(household)
    }

  links_match_homes(layout, position)
}

// A trunk's drop goes on from that of the last trunk above it, which is one level up.
pub proof fn trunk_drop(layout: Layout, row: Row, index: Int) {
  require 0 <= index < layout.trunks.size

  spec trunk = layout.trunks[index]
  spec above = layout.trunk_above(index)
  claim if trunk.depth > 0 {
    0 <= above < index < layout.end_of(above) and layout.trunks[above].depth + 1 == trunk.depth
  }

  claim layout.drop_in(row, layout.position_of(index))
    == (if trunk.depth > 0 { layout.drop_in(row, layout.position_of(above)) } else { 0 })
      + layout.load_in(row, layout.position_of(index)) * trunk.resistance

  position = layout.position_of(index)
  parent_is_a_trunk(layout, position)
  if parent_of(layout.cables, position) >= 0 { trunk_is_its_cable(layout, above) }
}

pub spec fn Layout.trunk_above(self, trunk: Int) -> Int {
  @trunks_before.get(parent_of(@cables, @position_of(trunk))) else 0
}

pub proof fn depth_grows(layout: Layout, top: Int, trunk: Int) {
  require 0 <= top < trunk < layout.end_of(top), trunk < layout.trunks.size
  claim layout.trunks[top].depth < layout.trunks[trunk].depth

  trunk_is_its_cable(layout, top)
  tour.depth_grows(layout.cables, layout.position_of(trunk), layout.position_of(top))
}

proof fn trunk_is_its_cable(layout: Layout, trunk: Int) {
  require 0 <= trunk < layout.trunks.size

  spec cable = layout.cables[layout.position_of(trunk)]
  claim layout.trunks[trunk].depth == cable.depth
    and layout.trunks[trunk].resistance == cable.resistance

  starts = layout.tree_starts
  if starts.find_where(start => start > trunk) is some(next) {
    prove next > 0 and starts[next - 1] <= trunk < starts[next]
  }
}

// Of the households in `first..last`, `checkpoint` is saved last by the one just before `end`. If
// there are none before `end`, it's the checkpoint that stays 0.
pub spec fn Layout.checkpoint_ends_at(
  self,
  checkpoint: Int,
  end: Int,
  first: Int,
  last: Int,
) -> Bool {
  first <= end <= last <= @households.size
    and first >= 0
    and (if end == first { checkpoint == 0 } else { @households[end - 1].checkpoint == checkpoint })
    and every later in end..last { @households[later].checkpoint > checkpoint }
}

// A trunk's two checkpoints get the prefix sums at the two ends of its households.
pub proof fn trunk_checkpoints(layout: Layout, next: Int, index: Int) {
  require 1 <= next < layout.tree_starts.size
  require layout.tree_starts[next - 1] <= index < layout.tree_starts[next]

  spec first = layout.start_of(layout.tree_starts[next - 1])
  spec last = layout.start_of(layout.tree_starts[next])
  claim layout.checkpoint_ends_at(layout.trunks[index].from, layout.start_of(index), first, last)
  claim layout.checkpoint_ends_at(
    layout.trunks[index].to,
    layout.start_of(layout.end_of(index)),
    first,
    last,
  )

  checkpoint_before(layout, next, index)
  checkpoint_before(layout, next, layout.end_of(index))
}

proof fn checkpoint_before(layout: Layout, next: Int, trunk: Int) {
  require 1 <= next < layout.tree_starts.size
  require layout.tree_starts[next - 1] <= trunk <= layout.tree_starts[next]

  spec root = layout.tree_starts[next - 1]
  claim layout.checkpoint_ends_at(
    layout.checkpoints_before[trunk] - layout.checkpoints_before[root],
    layout.start_of(trunk),
    layout.start_of(root),
    layout.start_of(layout.tree_starts[next]),
  )

  prove every household in layout.start_of(root)..layout.start_of(layout.tree_starts[next]) {
    layout.households[household].checkpoint + layout.checkpoints_before[root]
      == layout.checkpoints_before[layout.links[household].trunk + 1]
  }
}
