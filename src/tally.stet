// Sums blocks of demand along the Euler tour, and keeps each cable's peaks over all of them.
//
// A block's prefix sums run side by side, with one quarter hour in each vector lane. All the
// arithmetic is on whole numbers. The two hot loops only look for new peaks, which are rare, and
// are kept apart from the code that notes them so that their values stay in registers.
part tally_proofs

import cpu/simd512
import ./block { Columns, Loads, lanes }
import ./flow
import ./layout as layouts { Household, Layout, Trunk }
import ./peaks { Measure, Peak, Peaks, Row, no_peak }
import ./records { Drops, Range, Records, is_any_above, is_noted }

// How many households ahead a column is fetched, since they're scattered over the block.
const lookahead = 32

pub type Tally {
  trunks: Records,
  households: Records,  // These are also the peaks of their services.

  // While the drop at a trunk's far end is no more than this, neither it nor its services can have
  // a new peak drop, so the services are left alone.
  safe_drops: List<Int>,

  // These three are scratch space.
  sums: List<Loads>,
  drops: List<Drops>,
  news: List<u32>,

  pub readonly rows: ProofOnly<List<Row>> = proof_only([]),  // All that it has taken in.
}

pub fn Tally.new(layout: Layout) -> Tally {
  claim result.is_exact_for(layout) and result.rows == []

  deepest = layout.trunks.max_by(trunk => trunk.depth)?.depth else 0
  last_checkpoint = layout.trunks.max_by(trunk => trunk.to)?.to else 0
  Tally {
    trunks: Records.new(layout.trunks.size),
    households: Records.new(layout.households.size),
    safe_drops: List.filled(layout.trunks.size, no_peak),
    sums: List.filled(last_checkpoint + 1, [i32(0); lanes]),
    drops: List.filled(deepest + 2, [0; lanes]),
    news: [],
  }
}

// What it has found for the cable at `position`.
pub spec fn Tally.peak(self, layout: Layout, position: Int, measure: Measure) -> Peak {
  if layout.trunk_positions.find_where(each => each == position) is some(trunk) {
    return @trunks.peak(trunk, measure)
  }

  @households.peak(layout.links.find_where(link => link.cable == position) else -1, measure)
}

// It has each cable's peaks, over all of its rows.
pub spec fn Tally.is_exact_for(self, layout: Layout) -> Bool {
  @is_for(layout)
    and flow.are_valid(@rows, layout.homes)
    and every position in 0..layout.cables.size {
      every measure: Measure {
        flow.is_peak_so_far(
          @peak(layout, position, measure),
          measure,
          layout.cables,
          layout.homes,
          @rows,
          position,
        )
      }
    }
}

pub spec fn Tally.is_added(
  self,
  after: Peaks,
  before: Peaks,
  layout: Layout,
  position: Int,
) -> Bool {
  every measure: Measure {
    after.of(measure) == before.of(measure).including(@peak(layout, position, measure))
  }
}

// Adds what it has found to `peaks`, which has an item for each cable.
pub fn Tally.add_to(self, layout: Layout, edit peaks: [Peaks]) {
  claim every position in 0..min(peaks.size, layout.cables.size) {
    @is_added(peaks[position], (old peaks)[position], layout, position)
  }

  for trunk, position in layout.trunk_positions {
    invariant @has_added(peaks, old peaks, layout, trunk, 0)

    peaks[position].include(@trunks.peaks(trunk))
  }

  for household, link in layout.links {
    invariant @has_added(peaks, old peaks, layout, layout.trunks.size, household)

    proof service_has_its_peaks(self, layout, household)
    is_service = link.cable != layout.trunk_positions[link.trunk]
    if is_service { peaks[link.cable].include(@households.peaks(household)) }
  }

  // Between them, the two loops have reached every cable.
  prove every position in 0..layout.cables.size {
    layout.trunk_positions.any(each => each == position)
      or layout.links.any(link => link.cable == position)
  } by {
    layouts.cable_is_listed(layout, position)
  }
}

// Each cable's peaks are the greatest of those that it had before, and its amounts in `rows`.
pub spec fn Tally.has_taken_in(self, before: Tally, layout: Layout, rows: [Row]) -> Bool {
  every position in 0..layout.cables.size {
    every measure: Measure {
      (now, was) = (@peak(layout, position, measure), before.peak(layout, position, measure))
      takes_in(now, was, measure, layout, rows, position)
    }
  }
}

// Takes in a block, whose quarter hours have to be later than any before.
pub simd fn Tally.add(edit self, layout: Layout, columns: Columns) {
  proved require @is_exact_for(layout) and is_block_of(layout, columns)
  claim @is_exact_for(layout) and @rows == old @rows + columns.rows
  claim @has_taken_in(old self, layout, columns.rows)

  simd512.enable()
  for next in 1..layout.tree_starts.size {
    spec done = layout.tree_starts[next - 1]

    invariant @is_for(layout) and has_drops_above(@drops, layout, columns.rows, done)
    invariant @has_summed(old self, layout, columns.rows, 0, layout.start_of(done))
    invariant @has_walked(old self, layout, columns.rows, 0, done)

    (from, to) = (layout.tree_starts[next - 1], layout.tree_starts[next])
    @sum_households(layout, columns, layout.household_starts[from], layout.household_starts[to])
    prove every trunk in from..to { has_load(@sums, layout, columns.rows, trunk) } by {
      sums_give_load(@sums, layout, columns, next, trunk)
    }

    @walk(layout, columns, from, to)
  }

  @rows = proof_only(@rows + columns.rows)
  proof every_cable_takes_in(self, old self, layout, columns)
}

// Makes the prefix sums of a tree's households, and notes their own peak loads.
inline fn Tally.sum_households(edit self, layout: Layout, columns: Columns, from: Size, to: Size) {
  proved require @is_for(layout) and is_block_of(layout, columns)
  claim @is_for(layout)
  claim has_sums(@sums, columns, layout.households[from..], to - from)
  claim @has_summed(old self, layout, columns.rows, from, to)
  claim @has_walked(old self, layout, columns.rows, 0, 0) and @drops == old @drops

  @news.grow_to(to - from, 0)
  ranges = @households.ranges[from..to]
  count = prefix_sums(columns, layout.households[from..], ranges, edit @sums, edit @news)
  for k in 0..count {
    invariant @is_for(layout) and @has_walked(old self, layout, columns.rows, 0, 0)
    invariant every household in 0..layout.households.size {
      every measure in [Measure.load, :export] {
        @households.peak(household, measure) == (old @households).peak(household, measure)
          or (from <= household < to and @has_noted(old self, layout, columns.rows, household))
      }
    }

    invariant every done in 0..k {
      @has_noted(old self, layout, columns.rows, from + @news[done])
    }

    @note_household(layout, columns, from + @news[k])
  }

  prove every household in from..to { @has_noted(old self, layout, columns.rows, household) } by {
    if passes_range(
      columns,
      layout.households[from..],
      (old @households).ranges[from..to],
      household - from,
    ) {
      prove any k in 0..count { @news[k] == household - from }
    } else {
      service_load_is_taken_in(old self, old self, layout, columns, household)
    }
  }
}

inline fn Tally.note_household(edit self, layout: Layout, columns: Columns, household: Size) {
  proved require @is_for(layout) and is_block_of(layout, columns)
  claim @is_for(layout)
  claim @has_summed(old self, layout, columns.rows, household, household + 1)
  claim @has_walked(old self, layout, columns.rows, 0, 0)

  demand = columns.loads(layout.households[household].place)
  if @households.note_loads(household, demand, columns.quarters) {
    @allow_for_new_peak(layout, household)
  }

  proof service_load_is_taken_in(self, old self, layout, columns, household)
}

// Saves the running sum of the first `ranges.size` households in their checkpoints. It also lists
// in `news` those whose demand passes their range, and returns how many there are.
simd fn prefix_sums(
  columns: Columns,
  households: [Household],
  ranges: [Range],
  edit sums: [Loads],
  edit news: [u32],
) -> Size {
  require ranges.size <= households.size, ranges.size <= news.size <= u32.max_value()
  claim has_sums(sums, columns, households, ranges.size)
  claim sums.size == old sums.size
  claim if households.all(household => household.checkpoint > 0) {
    sums.first() == (old sums).first()
  }

  // It lists every household that passes its range, and each just once.
  claim lists_news(news, result, columns, households, ranges, ranges.size)

  simd512.enable()
  var total = [i32(0); lanes], count: Size = 0
  for index, range in ranges {
    invariant every lane in 0..lanes {
      total[lane] == running_sum(columns, households, index, lane)
    }

    // Each index is written after the last that was listed, and stays only if `count` moves on.
    invariant lists_news(news, count, columns, households, ranges, index)

    if households.get(index + lookahead) is some(later) { columns.prefetch(later.place) }

    household = households[index]
    demand = columns.loads(household.place)
    for lane in 0..lanes { total[lane] += demand[lane] }
    sums[household.checkpoint] = total
    news[count] = u32(index)
    count += Int(range.is_passed_by(demand))
  }

  count
}

// A household that draws more than ever can reach a new peak drop with less help from its trunk.
inline fn Tally.allow_for_new_peak(edit self, layout: Layout, household: Size) {
  trunk = layout.links[household].trunk
  if @safe_drops[trunk] == no_peak { return }

  @safe_drops[trunk] = min(@safe_drops[trunk], @safe_drop(layout, household))
}

// The greatest drop at a household's trunk that can't take its own past its peak.
inline fn Tally.safe_drop(self, layout: Layout, household: Size) -> Int {
  @households.peak_drop(household)
    - @households.peak_load(household) * layout.links[household].resistance
}

// Works out the loads and drops of a tree's trunks, and notes any new peaks.
inline fn Tally.walk(edit self, layout: Layout, columns: Columns, from: Size, to: Size) {
  spec rows = columns.rows
  proved require @is_for(layout)
    and is_block_of(layout, columns)
    and from <= to <= layout.trunks.size
  proved require has_drops_above(@drops, layout, rows, from)
  proved require every trunk in from..to { has_load(@sums, layout, rows, trunk) }
  proved require every household in layout.start_of(from)..layout.start_of(to) {
    @covers_demand(layout, rows, household)
  }

  claim @is_for(layout) and has_drops_above(@drops, layout, rows, to)
  claim @has_walked(old self, layout, rows, from, to) and @has_summed(old self, layout, rows, 0, 0)

  var index = from
  while index < to {
    invariant from <= index <= to
      and @is_for(layout)
      and has_drops_above(@drops, layout, rows, index)
    invariant @has_walked(old self, layout, rows, from, index)
      and @has_summed(old self, layout, rows, 0, 0)

    spec before = self
    found = walk_to_news(
      layout,
      proof_only(rows),
      index,
      to,
      @trunks.ranges,
      @safe_drops,
      @sums,
      edit @drops,
    )
    prove every quiet in index..(found else to) {
      before.has_noted_trunk(before, layout, rows, quiet)
    } by {
      quiet_trunk_has_no_news(before, layout, columns, quiet)
    }

    index = found else return
    @note_trunk(layout, columns, index)
    index += 1
  }
}

inline fn Tally.note_trunk(edit self, layout: Layout, columns: Columns, index: Size) {
  spec rows = columns.rows
  proved require @is_for(layout) and is_block_of(layout, columns) and index < layout.trunks.size
  proved require has_load(@sums, layout, rows, index) and has_drop(@drops, layout, rows, index)
  proved require every household in layout.start_of(index)..layout.start_of(index + 1) {
    @covers_demand(layout, rows, household)
  }

  claim @is_for(layout)
  claim @has_walked(old self, layout, rows, index, index + 1)
    and @has_summed(old self, layout, rows, 0, 0)

  trunk = layout.trunks[index]
  _ = @trunks.note_loads(index, load_of(trunk, @sums), columns.quarters)
  drops = @drops[Int(trunk.depth) + 1]
  if is_any_above(drops, @safe_drops[index]) {
    @note_drops(layout, columns, index, drops)
  } else {
    proof safe_drop_has_no_news(self, layout, columns, index)
  }
}

// Works out loads and drops, and stops at the first trunk that may have a new peak.
//
// A load is the difference of the prefix sums at the two ends of the cable's range. The drop is a
// second prefix sum, which adds a cable's own drop as the tour enters it, and takes that out as the
// tour leaves. Leaving only restores an earlier value, so `drops` keeps one for each depth instead.
// `drops[0]` is the substation's, and stays 0.
simd fn walk_to_news(
  layout: Layout,
  rows: ProofOnly<List<Row>>,
  from: Size,
  to: Size,
  ranges: [Range],
  safe_drops: [Int],
  sums: [Loads],
  edit drops: [Drops],
) -> Size? {
  require from <= to <= layout.trunks.size, layout.trunks.size == ranges.size == safe_drops.size
  proved require rows.size == lanes and has_drops_above(drops, layout, rows, from)
  proved require every trunk in from..to { has_load(sums, layout, rows, trunk) }
  claim if result is some(found) {
    from <= found < to
      and has_drops_above(drops, layout, rows, found + 1)
      and has_drop(drops, layout, rows, found)
  } else {
    has_drops_above(drops, layout, rows, to)
  }

  claim every trunk in from..(result else to) {
    is_quiet(ranges[trunk], safe_drops[trunk], layout, rows, trunk)
  }

  simd512.enable()
  trunks = layout.trunks[..]
  for index in from..to {
    invariant has_drops_above(drops, layout, rows, index)
    invariant every done in from..index {
      is_quiet(ranges[done], safe_drops[done], layout, rows, done)
    }

    spec before = drops
    trunk = trunks[index]
    load = load_of(trunk, sums)
    drop = drops_beyond(drops[trunk.depth], load, trunk.resistance)
    prove every lane in 0..lanes {
      drop[lane] == layout.drop_in(rows[lane], layout.position_of(index))
    } by {
      layouts.trunk_drop(layout, rows[lane], index)
    }

    edit below = drops[Int(trunk.depth) + 1]
    for lane in 0..lanes { below[lane] = drop[lane] }
    proof drops_go_on(before, drops, layout, rows, index)
    if ranges[index].is_passed_by(load) or is_any_above(drop, safe_drops[index]) { return index }
  }

  none
}

inline fn load_of(trunk: Trunk, sums: [Loads]) -> Loads {
  claim every lane in 0..lanes {
    result[lane] == sums[trunk.to][lane] - sums[trunk.from][lane]
  }

  (before, after) = (sums[trunk.from], sums[trunk.to])
  var load = [i32(0); lanes]
  for lane in 0..lanes { load[lane] = after[lane] - before[lane] }
  load
}

// Returns the drops at a cable's far end, given those at its near end.
inline fn drops_beyond(near: Drops, load: Loads, resistance: i32) -> Drops {
  claim every lane in 0..lanes { result[lane] == near[lane] + load[lane] * resistance }

  var far = [0; lanes]
  for lane in 0..lanes { far[lane] = near[lane] + Int(load[lane]) * resistance }
  far
}

// Notes the drops at a trunk, and those that follow from them at its households.
inline fn Tally.note_drops(edit self, layout: Layout, columns: Columns, trunk: Size, drops: Drops) {
  spec rows = columns.rows
  proved require @is_for(layout) and is_block_of(layout, columns) and trunk < layout.trunks.size
  proved require every lane in 0..lanes {
    drops[lane] == layout.drop_in(rows[lane], layout.position_of(trunk))
  }

  claim @is_for(layout) and @has_summed(old self, layout, rows, 0, 0)
  claim @has_noted_drops(old self, layout, rows, trunk)
  claim every other in 0..layout.trunks.size {
    every measure: Measure {
      (other == trunk and measure is :drop)
        or @trunks.peak(other, measure) == (old @trunks).peak(other, measure)
    }
  }

  claim every household, link in layout.links {
    link.trunk == trunk
      or @households.peak(household, :drop) == (old @households).peak(household, :drop)
  }

  @trunks.note_drops(trunk, drops, columns.quarters)
  proof noted_is_taken_in(
    @trunks.peak(trunk, :drop),
    (old @trunks).peak(trunk, :drop),
    :drop,
    drops,
    layout,
    columns,
    layout.position_of(trunk),
  )
  var safe = @trunks.peak_drop(trunk)
  for household in layout.household_starts[trunk]..layout.household_starts[trunk + 1] {
    invariant every other in 0..layout.links.size {
      if layout.start_of(trunk) <= other < household {
        safe <= @room(layout, other) and @service_takes_in(old self, layout, rows, other, :drop)
      } else {
        @households.peak(other, :drop) == (old @households).peak(other, :drop)
      }
    }

    demand = columns.loads(layout.households[household].place)
    own = drops_beyond(drops, demand, layout.links[household].resistance)
    @households.note_drops(household, own, columns.quarters)
    proof service_drop_is_taken_in(
      @households.peak(household, :drop),
      (old @households).peak(household, :drop),
      own,
      layout,
      columns,
      household,
    )
    safe = min(safe, @safe_drop(layout, household))
  }

  @safe_drops[trunk] = safe
}
