// Lemmas about loads, drops and their peaks.
part of flow

// Taking in a block gives the peak of the rows before it and the block's together.
pub proof fn peak_goes_on(
  after: Peak,
  before: Peak,
  measure: Measure,
  cables: [Cable],
  homes: [u32],
  earlier: [Row],
  rows: [Row],
  position: Int,
) {
  require is_tour(cables), are_valid(rows, homes), rows.size > 0
  require is_peak_so_far(before, measure, cables, homes, earlier, position)
  require takes_in(after, before, measure, cables, homes, rows, position)
  claim is_peak_so_far(after, measure, cables, homes, earlier + rows, position)

  load_is_in_range(cables, homes, rows[0], position)
  drop_is_in_range(cables, homes, rows[0], position)
}

// Joining two peaks gives the peak of both their rows.
pub proof fn peaks_join(
  one: Peak,
  other: Peak,
  measure: Measure,
  cables: [Cable],
  homes: [u32],
  ones: [Row],
  others: [Row],
  position: Int,
) {
  require is_tour(cables), are_valid(ones, homes), are_valid(others, homes)
  require is_peak_so_far(one, measure, cables, homes, ones, position)
  require is_peak_so_far(other, measure, cables, homes, others, position)
  claim is_peak_so_far(one.including(other), measure, cables, homes, ones + others, position)

  if (ones + others).first() is some(row) {
    load_is_in_range(cables, homes, row, position)
    drop_is_in_range(cables, homes, row, position)
  }
}

pub proof fn load_is_in_range(cables: [Cable], homes: [u32], row: Row, position: Int) {
  require is_in_range(row.watts), row.watts.size == homes.size
  claim -max_watts <= load(cables, households_in(row, homes), position) <= max_watts

  draws = households_in(row, homes)
  prove every count in 0..=draws.size {
    draws[..count]
        .sum(draw => if is_beneath(cables, draw.cable, position) { draw.watts } else { 0 })
        .abs()
      <= row.watts[..count].sum(each => Int(each).abs())
  }
}

pub proof fn drop_is_in_range(cables: [Cable], homes: [u32], row: Row, position: Int) {
  require is_tour(cables), is_in_range(row.watts), row.watts.size == homes.size
  decreases max(position + 1, 0)

  spec path = tour.path_resistance(cables, position)
  claim path <= network.max_microohms
  claim drop(cables, households_in(row, homes), position) >= -max_watts * path

  if 0 <= position < cables.size {
    load_is_in_range(cables, homes, row, position)
    drop_is_in_range(cables, homes, row, parent_of(cables, position))
  }
}

// No real drop is as low as `no_peak`.
pub proof fn drop_is_set(peak: Peak, cables: [Cable], homes: [u32], rows: [Row], position: Int) {
  require is_tour(cables), are_valid(rows, homes)
  require is_peak_so_far(peak, :drop, cables, homes, rows, position)
  claim (peak.value > no_peak) == (rows.size > 0)

  if rows.first() is some(row) { drop_is_in_range(cables, homes, row, position) }
}

pub proof fn nothing_drawn(cables: [Cable]) {
  claim every position: Int {
    load(cables, [], position) == 0 and drop(cables, [], position) == 0
  }

  prove every position: Int { drop(cables, [], position) == 0 } by {
    nothing_dropped(cables, position)
  }
}

proof fn nothing_dropped(cables: [Cable], position: Int) {
  decreases max(position + 1, 0)
  claim drop(cables, [], position) == 0

  if parent_of(cables, position) < position { nothing_dropped(cables, parent_of(cables, position)) }
}

pub proof fn draws_add_up(cables: [Cable], ones: [Draw], others: [Draw], position: Int) {
  decreases max(position + 1, 0)
  claim load(cables, ones + others, position)
    == load(cables, ones, position) + load(cables, others, position)
  claim drop(cables, ones + others, position)
    == drop(cables, ones, position) + drop(cables, others, position)

  parent = parent_of(cables, position)
  if parent < position { draws_add_up(cables, ones, others, parent) }
}

// The lowest cable that's above both of these, or -1 for the substation.
pub spec fn fork(cables: [Cable], one: Int, other: Int) -> Int {
  decreases max(other + 1, 0)
  claim result == -1
    or (0 <= result < cables.size
      and is_beneath(cables, one, result)
      and is_beneath(cables, other, result))

  if other < 0 or other >= cables.size { return -1 }
  if is_beneath(cables, one, other) { return other }
  parent = parent_of(cables, other)
  if parent < other { fork(cables, one, parent) } else { -1 }
}

// The resistance that two cables' paths share.
pub spec fn shared_resistance(cables: [Cable], one: Int, other: Int) -> Int {
  tour.path_resistance(cables, fork(cables, one, other))
}

// A draw adds its watts to each load above it, and to each drop, its watts times what they share.
pub proof fn one_more_draw(cables: [Cable], draws: [Draw], draw: Draw, position: Int) {
  require is_tour(cables)
  decreases max(position + 1, 0)
  claim load(cables, draws + [draw], position)
    == load(cables, draws, position)
      + if is_beneath(cables, draw.cable, position) { draw.watts } else { 0 }
  claim drop(cables, draws + [draw], position)
    == drop(cables, draws, position) + draw.watts * shared_resistance(cables, draw.cable, position)
  claim shared_resistance(cables, draw.cable, position) >= 0

  if 0 <= position < cables.size {
    parent = parent_of(cables, position)
    tour.parent_comes_first(cables, position)
    tour.beneath_is_transitive(cables, draw.cable, position, parent)
    one_more_draw(cables, draws, draw, parent)
  }
}

// Two cables in one branch share at least the path to its top.
pub proof fn shared_within_branch(cables: [Cable], one: Int, other: Int, top: Int) {
  require is_tour(cables), other < cables.size
  decreases max(other + 1, 0)
  claim if is_beneath(cables, one, top) and is_beneath(cables, other, top) {
    shared_resistance(cables, one, other) >= tour.path_resistance(cables, top)
  }

  if other >= 0 {
    parent = parent_of(cables, other)
    tour.parent_comes_first(cables, other)
    shared_within_branch(cables, one, parent, top)
  }
}

// A cable shares at least as much with another as its parent does.
pub proof fn shared_grows(cables: [Cable], one: Int, other: Int) {
  require is_tour(cables), 0 <= one < cables.size

  spec parent = parent_of(cables, one)
  claim shared_resistance(cables, one, other) >= shared_resistance(cables, parent, other)
}

// A cable that's outside a branch shares the same with all of it.
pub proof fn shared_outside_branch(cables: [Cable], one: Int, other: Int, top: Int) {
  require is_tour(cables), 0 <= top, other < cables.size
  decreases max(other + 1, 0)
  claim if is_beneath(cables, other, top) and not is_beneath(cables, one, top) {
    fork(cables, one, other) == fork(cables, one, parent_of(cables, top))
  }

  if other >= 0 {
    tour.parent_comes_first(cables, other)
    shared_outside_branch(cables, one, parent_of(cables, other), top)
  }
}

// The path to `one` ends at `top`, or leaves it by `child`. What's beside that forks at `top`.
pub proof fn shared_beside_path(cables: [Cable], one: Int, other: Int, child: Int, top: Int) {
  require is_tour(cables), 0 <= top < cables.size, 0 <= one < cables.size, other < cables.size
  require is_beneath(cables, other, top), is_beneath(cables, one, child)
  require (child == top and one == top)
    or (0 <= child < cables.size and parent_of(cables, child) == top)
  claim (child != top and is_beneath(cables, other, child)) or fork(cables, one, other) == top

  found = fork(cables, one, other)
  tour.parent_comes_first(cables, child)
  tour.one_is_above(cables, one, found, child)
}
