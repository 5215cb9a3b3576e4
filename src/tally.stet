// Sums blocks of demand along the Euler tour, and keeps each cable's peaks over all of them.
//
// A block's prefix sums run side by side, with one quarter hour in each vector lane. All the
// arithmetic is on whole numbers. The two hot loops only look for new peaks, which are rare, and
// are kept apart from the code that notes them so that their values stay in registers.
import cpu/simd512
import ./block { Columns, Loads, lanes }
import ./layout { Household, Layout, Trunk }
import ./peaks { Peaks }
import ./records { Drops, Range, Records, is_any_above }

// How many households ahead a column is fetched, since they're scattered over the block.
const lookahead = 32

pub type Tally {
  trunks: Records,
  households: Records,  // These are also the peaks of their services.

  // While the drop at a trunk's far end is no more than this, neither it nor its services can have
  // a new peak drop, so the services are left alone.
  safe_drops: List<Int>,

  // The rest is scratch space.
  sums: List<Loads>,
  drops: List<Drops>,
  news: List<u32>,
}

pub fn Tally.new(layout: Layout) -> Tally {
  deepest = layout.trunks.max_by(trunk => trunk.depth)?.depth else 0
  last_slot = layout.trunks.max_by(trunk => trunk.to)?.to else 0
  Tally {
    trunks: Records.new(layout.trunks.size),
    households: Records.new(layout.households.size),
    safe_drops: List.filled(layout.trunks.size, Int.min_value()),
    sums: List.filled(last_slot + 1, [i32(0); lanes]),
    drops: List.filled(deepest + 2, [0; lanes]),
    news: [],
  }
}

// No household has the first slot, which is where every tree's prefix sums start.
pub spec fn Tally.sums_from_zero(self) -> Bool { @sums.size > 0 and @sums[0] == [0; lanes] }

// Adds what it has found to `peaks`, which has an item for each cable.
pub fn Tally.add_to(self, layout: Layout, edit peaks: [Peaks]) {
  for trunk, position in layout.trunk_positions { peaks[position].include(@trunks.peaks(trunk)) }
  for household, link in layout.links {
    is_service = link.cable != layout.trunk_positions[link.trunk]
    if is_service { peaks[link.cable].include(@households.peaks(household)) }
  }
}

// Takes in a block, whose quarter hours have to be later than any before.
pub simd fn Tally.add(edit self, layout: Layout, columns: Columns) {
  simd512.enable()
  for next in 1..layout.tree_starts.size {
    (from, to) = (layout.tree_starts[next - 1], layout.tree_starts[next])
    @sum_households(layout, columns, layout.household_starts[from], layout.household_starts[to])
    @walk(layout, columns, from, to)
  }
}

// Makes the prefix sums of a tree's households, and notes their own peak loads.
inline fn Tally.sum_households(edit self, layout: Layout, columns: Columns, from: Size, to: Size) {
  @news.grow_to(to - from, 0)
  ranges = @households.ranges[from..to]
  count = prefix_sums(columns, layout.households[from..], ranges, edit @sums, edit @news)
  for k in 0..count {
    household = from + @news[k]
    demand = columns.loads(layout.households[household].place)
    if @households.note_loads(household, demand, columns.quarters) {
      @allow_for_new_peak(layout, household)
    }
  }
}

// The demand of the first `count` households, in one of a block's quarter hours.
spec fn running_sum(columns: Columns, households: [Household], count: Int, lane: Int) -> Int {
  decreases max(count, 0)

  last = households.get(count - 1) else return 0
  running_sum(columns, households, count - 1, lane) + columns.reading(last.place, lane)
}

// Says whether none of the first `count` households that come after this one has its slot.
spec fn keeps_slot(households: [Household], index: Int, count: Int) -> Bool {
  every later in index + 1..count { households.get(later)?.slot != households.get(index)?.slot }
}

// Saves the running sum of the first `ranges.size` households in their slots. It also lists in
// `news` those whose demand passes their range, and returns how many there are.
simd fn prefix_sums(
  columns: Columns,
  households: [Household],
  ranges: [Range],
  edit sums: [Loads],
  edit news: [u32],
) -> Size {
  require ranges.size <= households.size, ranges.size <= news.size <= u32.max_value()
  claim every at in 0..ranges.size {
    if keeps_slot(households, at, ranges.size) {
      every lane in 0..lanes {
        sums[households[at].slot][lane] == running_sum(columns, households, at + 1, lane)
      }
    }
  }

  simd512.enable()
  var total = [i32(0); lanes], count: Size = 0
  for index, range in ranges {
    invariant every lane in 0..lanes {
      total[lane] == running_sum(columns, households, index, lane)
    }

    if households.get(index + lookahead) is some(later) { columns.prefetch(later.place) }

    household = households[index]
    demand = columns.loads(household.place)
    for lane in 0..lanes { total[lane] += demand[lane] }
    sums[household.slot] = total
    news[count] = u32(index)
    count += Int(range.is_passed_by(demand))
  }

  count
}

// A household that draws more than ever can reach a new peak drop with less help from its trunk.
inline fn Tally.allow_for_new_peak(edit self, layout: Layout, household: Size) {
  trunk = layout.links[household].trunk
  if @safe_drops[trunk] == Int.min_value() { return }  // There are no peak drops yet.

  @safe_drops[trunk] = min(@safe_drops[trunk], @safe_drop(layout, household))
}

// The greatest drop at a household's trunk that can't take its own past its peak.
inline fn Tally.safe_drop(self, layout: Layout, household: Size) -> Int {
  @households.peak_drop(household)
    - @households.peak_load(household) * layout.links[household].resistance
}

// Works out the loads and drops of a tree's trunks, and notes any new peaks.
inline fn Tally.walk(edit self, layout: Layout, columns: Columns, from: Size, to: Size) {
  var index = from
  while index < to {
    (trunks, ranges) = (layout.trunks[index..to], @trunks.ranges[index..to])
    index += walk_to_news(trunks, ranges, @safe_drops[index..to], @sums, edit @drops) else return

    trunk = layout.trunks[index]
    _ = @trunks.note_loads(index, load_of(trunk, @sums), columns.quarters)
    drops = @drops[Int(trunk.depth) + 1]
    if is_any_above(drops, @safe_drops[index]) { @note_drops(layout, columns, index, drops) }
    index += 1
  }
}

// Works out loads and drops, and stops at the first trunk that may have a new peak.
//
// A load is the difference of the prefix sums at the two ends of the cable's range. The drop is a
// second prefix sum, which adds a cable's own drop as the tour enters it, and takes that out as the
// tour leaves. Leaving only restores an earlier value, so `drops` keeps one for each depth instead.
// `drops[0]` is the substation's, and stays 0.
simd fn walk_to_news(
  trunks: [Trunk],
  ranges: [Range],
  safe_drops: [Int],
  sums: [Loads],
  edit drops: [Drops],
) -> Size? {
  require trunks.size == ranges.size == safe_drops.size

  simd512.enable()
  for index, trunk in trunks {
    load = load_of(trunk, sums)
    drop = drops_beyond(drops[trunk.depth], load, trunk.resistance)
    edit below = drops[Int(trunk.depth) + 1]
    for lane in 0..lanes { below[lane] = drop[lane] }
    if ranges[index].is_passed_by(load) or is_any_above(drop, safe_drops[index]) { return index }
  }

  none
}

inline fn load_of(trunk: Trunk, sums: [Loads]) -> Loads {
  (before, after) = (sums[trunk.from], sums[trunk.to])
  var load = [i32(0); lanes]
  for lane in 0..lanes { load[lane] = after[lane] - before[lane] }
  load
}

// Returns the drops at a cable's far end, given those at its near end.
inline fn drops_beyond(near: Drops, load: Loads, resistance: i32) -> Drops {
  var far = [0; lanes]
  for lane in 0..lanes { far[lane] = near[lane] + Int(load[lane]) * resistance }
  far
}

// Notes the drops at a trunk, and those that follow from them at its households.
inline fn Tally.note_drops(edit self, layout: Layout, columns: Columns, trunk: Size, drops: Drops) {
  @trunks.note_drops(trunk, drops, columns.quarters)
  var safe = @trunks.peak_drop(trunk)
  for household in layout.household_starts[trunk]..layout.household_starts[trunk + 1] {
    demand = columns.loads(layout.households[household].place)
    own = drops_beyond(drops, demand, layout.links[household].resistance)
    @households.note_drops(household, own, columns.quarters)
    safe = min(safe, @safe_drop(layout, household))
  }

  @safe_drops[trunk] = safe
}
