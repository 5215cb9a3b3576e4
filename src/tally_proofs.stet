// The terms and lemmas for the claims on a Tally's steps.
part of tally

// It has the layout's shape, the first sums and drops are 0, and each safe drop really is safe.
spec fn Tally.is_for(self, layout: Layout) -> Bool {
  @trunks.ranges.size == @safe_drops.size == layout.trunks.size
    and @households.ranges.size == layout.households.size
    and @sums.size > 0
    and @sums[0] == [0; lanes]
    and @drops.size > 0
    and @drops[0] == [0; lanes]
    and (every trunk, safe in @safe_drops { safe <= @trunks.peak(trunk, :drop).value })
    and every household, link in layout.links {
      @safe_drops[link.trunk] == no_peak or @safe_drops[link.trunk] <= @room(layout, household)
    }
}

// What `safe_drop` works out.
spec fn Tally.room(self, layout: Layout, household: Int) -> Int {
  link = layout.links.get(household) else return 0
  @households.peak(household, :drop).value
    - @households.peak(household, :load).value * link.resistance
}

pub spec fn is_block_of(layout: Layout, columns: Columns) -> Bool {
  columns.has_readings(layout.homes.size)
    and every row in columns.rows { flow.is_in_range(row.watts) }
}

spec fn takes_in(
  after: Peak,
  before: Peak,
  measure: Measure,
  layout: Layout,
  rows: [Row],
  position: Int,
) -> Bool {
  flow.takes_in(after, before, measure, layout.cables, layout.homes, rows, position)
}

spec fn Tally.trunk_takes_in(
  self,
  before: Tally,
  layout: Layout,
  rows: [Row],
  trunk: Int,
  measure: Measure,
) -> Bool {
  (now, was) = (@trunks.peak(trunk, measure), before.trunks.peak(trunk, measure))
  takes_in(now, was, measure, layout, rows, layout.position_of(trunk))
}

// A household that has no service isn't asked for anything.
spec fn Tally.service_takes_in(
  self,
  before: Tally,
  layout: Layout,
  rows: [Row],
  household: Int,
  measure: Measure,
) -> Bool {
  (now, was) = (@households.peak(household, measure), before.households.peak(household, measure))
  not layout.has_service(household)
    or takes_in(now, was, measure, layout, rows, layout.links[household].cable)
}

spec fn Tally.has_noted(self, before: Tally, layout: Layout, rows: [Row], household: Int) -> Bool {
  @service_takes_in(before, layout, rows, household, :load)
    and @service_takes_in(before, layout, rows, household, :export)
}

spec fn Tally.keeps_loads(self, before: Tally, household: Int) -> Bool {
  @households.peak(household, :load) == before.households.peak(household, :load)
    and @households.peak(household, :export) == before.households.peak(household, :export)
}

// The loads of the households in `from..to` have taken in the rows, and the others' are as they
// were.
spec fn Tally.has_summed(
  self,
  before: Tally,
  layout: Layout,
  rows: [Row],
  from: Int,
  to: Int,
) -> Bool {
  every household in 0..layout.links.size {
    if from <= household < to {
      @has_noted(before, layout, rows, household)
    } else {
      @keeps_loads(before, household)
    }
  }
}

spec fn Tally.has_noted_drops(
  self,
  before: Tally,
  layout: Layout,
  rows: [Row],
  trunk: Int,
) -> Bool {
  @trunk_takes_in(before, layout, rows, trunk, :drop) and every household, link in layout.links {
    link.trunk != trunk or @service_takes_in(before, layout, rows, household, :drop)
  }
}

spec fn Tally.has_noted_trunk(
  self,
  before: Tally,
  layout: Layout,
  rows: [Row],
  trunk: Int,
) -> Bool {
  @trunk_takes_in(before, layout, rows, trunk, :load)
    and @trunk_takes_in(before, layout, rows, trunk, :export)
    and @has_noted_drops(before, layout, rows, trunk)
}

// As `has_summed`, for the trunks in `from..to` and their services' drops.
spec fn Tally.has_walked(
  self,
  before: Tally,
  layout: Layout,
  rows: [Row],
  from: Int,
  to: Int,
) -> Bool {
  (every trunk in 0..layout.trunks.size {
    every measure: Measure {
      if from <= trunk < to {
        @trunk_takes_in(before, layout, rows, trunk, measure)
      } else {
        @trunks.peak(trunk, measure) == before.trunks.peak(trunk, measure)
      }
    }
  })
    and every household, link in layout.links {
      if from <= link.trunk < to {
        @service_takes_in(before, layout, rows, household, :drop)
      } else {
        @households.peak(household, :drop) == before.households.peak(household, :drop)
      }
    }
}

// It has added the cables of this many trunks and households, and left the others alone.
spec fn Tally.has_added(
  self,
  after: [Peaks],
  before: [Peaks],
  layout: Layout,
  trunks: Int,
  households: Int,
) -> Bool {
  after.size == before.size and every position, peaks in after {
    is_done = layout.trunk_positions.first_items(max(trunks, 0)).any(each => each == position)
      or layout.links.first_items(max(households, 0)).any(link => link.cable == position)
    if is_done {
      @is_added(peaks, before[position], layout, position)
    } else {
      peaks == before[position]
    }
  }
}

// A service's peak load is already at least its load in each row.
spec fn Tally.covers_demand(self, layout: Layout, rows: [Row], household: Int) -> Bool {
  not layout.has_service(household) or every row in rows {
    layout.load_in(row, layout.links[household].cable) <= @households.peak(household, :load).value
  }
}

// The demand of the first `count` households, in one of a block's quarter hours.
spec fn running_sum(columns: Columns, households: [Household], count: Int, lane: Int) -> Int {
  decreases max(count, 0)

  last = households.get(count - 1) else return 0
  running_sum(columns, households, count - 1, lane) + columns.reading(last.place, lane)
}

// Says whether none of the first `count` households that come after this one has its checkpoint.
spec fn keeps_checkpoint(households: [Household], index: Int, count: Int) -> Bool {
  every later in index + 1..count {
    households.get(later)?.checkpoint != households.get(index)?.checkpoint
  }
}

// A checkpoint has the running sum up to the last of the first `count` households that shares it.
spec fn has_sums(sums: [Loads], columns: Columns, households: [Household], count: Int) -> Bool {
  count <= households.size and every at in 0..count {
    if keeps_checkpoint(households, at, count) {
      households[at].checkpoint < sums.size and every lane in 0..lanes {
        sums[households[at].checkpoint][lane] == running_sum(columns, households, at + 1, lane)
      }
    }
  }
}

spec fn passes_range(
  columns: Columns,
  households: [Household],
  ranges: [Range],
  index: Int,
) -> Bool {
  household = households.get(index) else return false
  range = ranges.get(index) else return false
  not (every lane in 0..lanes {
    range.low <= columns.reading(household.place, lane) <= range.high
  })
}

// The first `count` items of `news` are just those of the first `end` households that pass their
// ranges, in order.
spec fn lists_news(
  news: [u32],
  count: Int,
  columns: Columns,
  households: [Household],
  ranges: [Range],
  end: Int,
) -> Bool {
  0 <= count <= min(end, news.size)
    and (every k in 0..count {
      news[k] < end
        and passes_range(columns, households, ranges, news[k])
        and every earlier in 0..k { news[earlier] < news[k] }
    })
    and every index in 0..end {
      if passes_range(columns, households, ranges, index) {
        any k in 0..count { news[k] == index }
      }
    }
}

// The sums in a trunk's two checkpoints differ by its load, in each row.
spec fn has_load(sums: [Loads], layout: Layout, rows: [Row], index: Int) -> Bool {
  trunk = layout.trunks.get(index) else return false
  rows.size == lanes
    and trunk.from < sums.size
    and trunk.to < sums.size
    and every lane in 0..lanes {
      sums[trunk.to][lane] - sums[trunk.from][lane]
        == layout.load_in(rows[lane], layout.position_of(index))
    }
}

// The drops for a trunk's depth are its own.
spec fn has_drop(drops: [Drops], layout: Layout, rows: [Row], index: Int) -> Bool {
  trunk = layout.trunks.get(index) else return false
  rows.size == lanes and trunk.depth + 1 < drops.size and every lane in 0..lanes {
    drops[trunk.depth + 1][lane] == layout.drop_in(rows[lane], layout.position_of(index))
  }
}

// It has the drops of the substation and of each trunk that's above `next`.
spec fn has_drops_above(drops: [Drops], layout: Layout, rows: [Row], next: Int) -> Bool {
  drops.size > 0 and drops[0] == [0; lanes] and every trunk in 0..next {
    layout.end_of(trunk) <= next or has_drop(drops, layout, rows, trunk)
  }
}

// No row takes a trunk past its range of loads, or past its safe drop.
spec fn is_quiet(range: Range, safe_drop: Int, layout: Layout, rows: [Row], trunk: Int) -> Bool {
  every row in rows {
    range.low <= layout.load_in(row, layout.position_of(trunk)) <= range.high
      and layout.drop_in(row, layout.position_of(trunk)) <= safe_drop
  }
}

proof fn running_sum_is_demand(
  layout: Layout,
  columns: Columns,
  first: Int,
  count: Int,
  lane: Int,
) {
  require is_block_of(layout, columns), 0 <= lane < lanes
  require 0 <= first <= first + count <= layout.households.size
  decreases count

  spec row = columns.rows[lane]
  claim running_sum(columns, layout.households[first..], count, lane)
    == layout.demand_before(row, first + count) - layout.demand_before(row, first)

  if count > 0 {
    running_sum_is_demand(layout, columns, first, count - 1, lane)
  }
}

proof fn checkpoint_has_demand(
  sums: [Loads],
  layout: Layout,
  columns: Columns,
  checkpoint: Int,
  end: Int,
  first: Int,
  last: Int,
  lane: Int,
) {
  require is_block_of(layout, columns), 0 <= lane < lanes, sums.size > 0, sums[0] == [0; lanes]
  require layout.checkpoint_ends_at(checkpoint, end, first, last)
  require has_sums(sums, columns, layout.households[first..], last - first)

  spec row = columns.rows[lane]
  claim 0 <= checkpoint < sums.size
    and sums[checkpoint][lane] == layout.demand_before(row, end) - layout.demand_before(row, first)

  running_sum_is_demand(layout, columns, first, end - first, lane)
}

proof fn sums_give_load(sums: [Loads], layout: Layout, columns: Columns, next: Int, index: Int) {
  require is_block_of(layout, columns), sums.size > 0, sums[0] == [0; lanes]
  require 1 <= next < layout.tree_starts.size
  require layout.tree_starts[next - 1] <= index < layout.tree_starts[next]

  spec first = layout.start_of(layout.tree_starts[next - 1])
  spec last = layout.start_of(layout.tree_starts[next])

  require has_sums(sums, columns, layout.households[first..], last - first)

  claim has_load(sums, layout, columns.rows, index)

  trunk = layout.trunks[index]
  layouts.trunk_checkpoints(layout, next, index)
  prove every lane in 0..lanes {
    trunk.from < sums.size
      and trunk.to < sums.size
      and sums[trunk.to][lane] - sums[trunk.from][lane]
        == layout.load_in(columns.rows[lane], layout.position_of(index))
  } by {
    checkpoint_has_demand(
      sums,
      layout,
      columns,
      trunk.from,
      layout.start_of(index),
      first,
      last,
      lane,
    )
    checkpoint_has_demand(
      sums,
      layout,
      columns,
      trunk.to,
      layout.start_of(layout.end_of(index)),
      first,
      last,
      lane,
    )
    layouts.trunk_load(layout, columns.rows[lane], index)
  }
}

// Saving a trunk's drops leaves those of the trunks above it alone, as they're at lesser depths.
proof fn drops_go_on(before: [Drops], after: [Drops], layout: Layout, rows: [Row], index: Int) {
  require has_drops_above(before, layout, rows, index), has_drop(after, layout, rows, index)
  require after.size == before.size
  require every depth in 0..=Int(layout.trunks[index].depth) { after[depth] == before[depth] }
  claim has_drops_above(after, layout, rows, index + 1)

  prove every top in 0..index {
    layout.end_of(top) <= index or has_drop(after, layout, rows, top)
  } by {
    if layout.end_of(top) > index { layouts.depth_grows(layout, top, index) }
  }
}

proof fn noted_is_taken_in(
  after: Peak,
  before: Peak,
  measure: Measure,
  values: [Int],
  layout: Layout,
  columns: Columns,
  position: Int,
) {
  require is_block_of(layout, columns), is_noted(after, before, values, columns.quarters)
  require every lane in 0..lanes {
    values[lane] == flow.amount(
      measure,
      layout.cables,
      flow.households_in(columns.rows[lane], layout.homes),
      position,
    )
  }

  claim takes_in(after, before, measure, layout, columns.rows, position)
}

proof fn service_drop_is_taken_in(
  after: Peak,
  before: Peak,
  own: Drops,
  layout: Layout,
  columns: Columns,
  household: Int,
) {
  require is_block_of(layout, columns), is_noted(after, before, own, columns.quarters)
  require 0 <= household < layout.links.size

  spec link = layout.links[household]

  require every lane in 0..lanes {
    own[lane]
      == layout.drop_in(columns.rows[lane], layout.position_of(link.trunk))
        + columns.reading(layout.households[household].place, lane) * link.resistance
  }

  claim if layout.has_service(household) {
    takes_in(after, before, :drop, layout, columns.rows, link.cable)
  }

  if layout.has_service(household) {
    prove every lane in 0..lanes {
      own[lane] == layout.drop_in(columns.rows[lane], link.cable)
    } by {
      layouts.service_flow(layout, columns.rows[lane], household)
    }

    noted_is_taken_in(after, before, :drop, own, layout, columns, link.cable)
  }
}

// This is why services can be skipped: while a trunk's drop is safe, none has a new peak drop.
proof fn safe_drop_has_no_news(tally: Tally, layout: Layout, columns: Columns, trunk: Int) {
  spec rows = columns.rows

  require tally.is_for(layout), is_block_of(layout, columns), 0 <= trunk < layout.trunks.size
  require every row in rows {
    layout.drop_in(row, layout.position_of(trunk)) <= tally.safe_drops[trunk]
  }

  require every household in layout.start_of(trunk)..layout.start_of(trunk + 1) {
    tally.covers_demand(layout, rows, household)
  }

  claim tally.has_noted_drops(tally, layout, rows, trunk)

  flow.drop_is_in_range(layout.cables, layout.homes, rows[0], layout.position_of(trunk))

  // No real drop is as low as `no_peak`, so that mark never skips a service.
  prove tally.safe_drops[trunk] > no_peak
  prove every household, link in layout.links {
    if link.trunk == trunk and layout.has_service(household) {
      every row in rows {
        layout.drop_in(row, link.cable) <= tally.households.peak(household, :drop).value
      }
    }
  } by {
    if link.trunk == trunk and layout.has_service(household) {
      prove every row in rows {
        layout.drop_in(row, link.cable) <= tally.households.peak(household, :drop).value
      } by {
        layouts.service_flow(layout, row, household)
      }
    }
  }
}

proof fn quiet_trunk_has_no_news(tally: Tally, layout: Layout, columns: Columns, trunk: Int) {
  spec rows = columns.rows

  require tally.is_for(layout), is_block_of(layout, columns), 0 <= trunk < layout.trunks.size
  require is_quiet(tally.trunks.ranges[trunk], tally.safe_drops[trunk], layout, rows, trunk)
  require every household in layout.start_of(trunk)..layout.start_of(trunk + 1) {
    tally.covers_demand(layout, rows, household)
  }

  claim tally.has_noted_trunk(tally, layout, rows, trunk)

  safe_drop_has_no_news(tally, layout, columns, trunk)
}

proof fn service_load_is_taken_in(
  after: Tally,
  before: Tally,
  layout: Layout,
  columns: Columns,
  household: Int,
) {
  require is_block_of(layout, columns), 0 <= household < layout.links.size

  spec loads =
    range_list(0, lanes).map(lane => columns.reading(layout.households[household].place, lane))
  spec (now, was) = (after.households, before.households)

  require is_noted(now.peak(household, :load), was.peak(household, :load), loads, columns.quarters)
  require is_noted(
    now.peak(household, :export),
    was.peak(household, :export),
    loads.map(load => -load),
    columns.quarters,
  )

  claim after.has_noted(before, layout, columns.rows, household)

  if layout.has_service(household) {
    cable = layout.links[household].cable
    prove every lane in 0..lanes { loads[lane] == layout.load_in(columns.rows[lane], cable) } by {
      layouts.service_flow(layout, columns.rows[lane], household)
    }

    noted_is_taken_in(
      now.peak(household, :load),
      was.peak(household, :load),
      :load,
      loads,
      layout,
      columns,
      cable,
    )
    noted_is_taken_in(
      now.peak(household, :export),
      was.peak(household, :export),
      :export,
      loads.map(load => -load),
      layout,
      columns,
      cable,
    )
  }
}

proof fn service_has_its_peaks(tally: Tally, layout: Layout, household: Int) {
  require 0 <= household < layout.links.size

  spec cable = layout.links[household].cable
  claim layout.has_service(household) == not layout.trunk_positions.any(each => each == cable)
  claim if layout.has_service(household) {
    not layout.links[..household].any(link => link.cable == cable) and every measure: Measure {
      tally.peak(layout, cable, measure) == tally.households.peak(household, measure)
    }
  }

  if layout.has_service(household) {
    prove every other in 0..household { layout.links[other].cable != cable } by {
      layouts.service_has_one_link(layout, household, other)
    }
  }
}

proof fn every_cable_takes_in(after: Tally, before: Tally, layout: Layout, columns: Columns) {
  spec rows = columns.rows

  require before.is_exact_for(layout), after.is_for(layout), is_block_of(layout, columns)
  require after.rows == before.rows + rows
  require after.has_summed(before, layout, rows, 0, layout.households.size)
  require after.has_walked(before, layout, rows, 0, layout.trunks.size)

  claim after.has_taken_in(before, layout, rows) and after.is_exact_for(layout)

  prove every position in 0..layout.cables.size {
    every measure: Measure {
      (now, was) = (after.peak(layout, position, measure), before.peak(layout, position, measure))
      takes_in(now, was, measure, layout, rows, position)
        and flow.is_peak_so_far(now, measure, layout.cables, layout.homes, after.rows, position)
    }
  } by {
    cable_takes_in(after, before, layout, rows, position, measure)
    (now, was) = (after.peak(layout, position, measure), before.peak(layout, position, measure))
    flow.peak_goes_on(now, was, measure, layout.cables, layout.homes, before.rows, rows, position)
  }
}

proof fn cable_takes_in(
  after: Tally,
  before: Tally,
  layout: Layout,
  rows: [Row],
  position: Int,
  measure: Measure,
) {
  require 0 <= position < layout.cables.size
  require after.has_summed(before, layout, rows, 0, layout.households.size)
  require after.has_walked(before, layout, rows, 0, layout.trunks.size)
  claim takes_in(
    after.peak(layout, position, measure),
    before.peak(layout, position, measure),
    measure,
    layout,
    rows,
    position,
  )

  layouts.cable_is_listed(layout, position)
}
