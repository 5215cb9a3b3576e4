// What the spec means by a load and a drop, for claims to use. These follow parents, and know
// nothing of the tour's ranges.
import ./network { Cable, max_watts }
import ./peaks { Measure, Peak, Peaks, Row }
import ./tour { is_beneath, is_tour, parent_of }

// A household or a charger, at the far end of the cable at this position.
pub spec data Draw { cable: Int, watts: Int }

// The sum of what's drawn beneath a cable.
pub spec fn load(cables: [Cable], draws: [Draw], position: Int) -> Int {
  opaque

  draws.sum(draw => if is_beneath(cables, draw.cable, position) { draw.watts } else { 0 })
}

// What's lost between the substation and a cable's far end, in watts times microohms.
pub spec fn drop(cables: [Cable], draws: [Draw], position: Int) -> Int {
  opaque

  decreases max(position + 1, 0)

  cable = cables.get(position) else return 0
  parent = parent_of(cables, position)
  upstream = if parent < position { drop(cables, draws, parent) } else { 0 }
  upstream + load(cables, draws, position) * cable.resistance
}

// `homes` has the position of each household's cable.
pub spec fn households_in(row: Row, homes: [u32]) -> [Draw] {
  opaque

  claim result.size == homes.size

  range_list(0, homes.size)
    .map(column => Draw { cable: homes[column], watts: row.watts.get(column) else 0 })
}

pub spec fn amount(measure: Measure, cables: [Cable], draws: [Draw], position: Int) -> Int {
  match measure {
    :load => load(cables, draws, position)
    :export => -load(cables, draws, position)
    :drop => drop(cables, draws, position)
  }
}

// No row takes the cable past this peak, and a row of the peak's quarter hour reaches it.
pub spec fn is_peak(
  peak: Peak,
  measure: Measure,
  cables: [Cable],
  homes: [u32],
  rows: [Row],
  position: Int,
) -> Bool {
  (every row in rows {
    amount(measure, cables, households_in(row, homes), position) <= peak.value
  })
    and any row in rows {
      amount(measure, cables, households_in(row, homes), position) == peak.value
        and row.quarter == peak.quarter
    }
}

// They're each cable's peak load, export and drop.
pub spec fn are_peaks(peaks: [Peaks], cables: [Cable], homes: [u32], rows: [Row]) -> Bool {
  peaks.size == cables.size and every position, each in peaks {
    every measure: Measure {
      is_peak(each.of(measure), measure, cables, homes, rows, position)
    }
  }
}

// As `is_peak`, where there may be no rows yet.
pub spec fn is_peak_so_far(
  peak: Peak,
  measure: Measure,
  cables: [Cable],
  homes: [u32],
  rows: [Row],
  position: Int,
) -> Bool {
  opaque

  if rows.is_empty() {
    is_unset(peak, measure)
  } else {
    is_peak(peak, measure, cables, homes, rows, position)
  }
}

// It's below anything that a valid row can have.
pub spec fn is_unset(peak: Peak, measure: Measure) -> Bool {
  if measure is :drop { peak.value == Int.min_value() } else { peak.value < -max_watts }
}

// `after` is the greatest of `before` and a cable's amount in each row. If it's new, its quarter
// hour is that of a row which has it.
pub spec fn takes_in(
  after: Peak,
  before: Peak,
  measure: Measure,
  cables: [Cable],
  homes: [u32],
  rows: [Row],
  position: Int,
) -> Bool {
  opaque

  after.value >= before.value
    and (every row in rows {
      amount(measure, cables, households_in(row, homes), position) <= after.value
    })
    and (after == before or any row in rows {
      amount(measure, cables, households_in(row, homes), position) == after.value
        and row.quarter == after.quarter
    })
}

// A quarter hour's demand and export add up to no more than the greatest load.
pub spec fn is_in_range(watts: [i32]) -> Bool { watts.sum(each => Int(each).abs()) <= max_watts }

pub spec fn are_valid(rows: [Row], homes: [u32]) -> Bool {
  every row in rows { row.watts.size == homes.size and is_in_range(row.watts) }
}

// Taking in a block gives the peak of the rows before it and the block's together.
pub proof fn peak_goes_on(
  after: Peak,
  before: Peak,
  measure: Measure,
  cables: [Cable],
  homes: [u32],
  earlier: [Row],
  rows: [Row],
  position: Int,
) {
  require is_tour(cables), are_valid(rows, homes), rows.size > 0
  require is_peak_so_far(before, measure, cables, homes, earlier, position)
  require takes_in(after, before, measure, cables, homes, rows, position)
  claim is_peak_so_far(after, measure, cables, homes, earlier + rows, position)

  load_is_in_range(cables, homes, rows[0], position)
  drop_is_in_range(cables, homes, rows[0], position)
}

// Joining two peaks gives the peak of both their rows.
pub proof fn peaks_join(
  one: Peak,
  other: Peak,
  measure: Measure,
  cables: [Cable],
  homes: [u32],
  ones: [Row],
  others: [Row],
  position: Int,
) {
  require is_tour(cables), are_valid(ones, homes), are_valid(others, homes)
  require is_peak_so_far(one, measure, cables, homes, ones, position)
  require is_peak_so_far(other, measure, cables, homes, others, position)
  claim is_peak_so_far(one.including(other), measure, cables, homes, ones + others, position)

  if (ones + others).first() is some(row) {
    load_is_in_range(cables, homes, row, position)
    drop_is_in_range(cables, homes, row, position)
  }
}

pub proof fn load_is_in_range(cables: [Cable], homes: [u32], row: Row, position: Int) {
  require is_in_range(row.watts), row.watts.size == homes.size
  claim -max_watts <= load(cables, households_in(row, homes), position) <= max_watts

  draws = households_in(row, homes)
  prove every count in 0..=draws.size {
    draws[..count]
        .sum(draw => if is_beneath(cables, draw.cable, position) { draw.watts } else { 0 })
        .abs()
      <= row.watts[..count].sum(each => Int(each).abs())
  }
}

pub proof fn drop_is_in_range(cables: [Cable], homes: [u32], row: Row, position: Int) {
  require is_tour(cables), is_in_range(row.watts), row.watts.size == homes.size
  decreases max(position + 1, 0)

  spec path = tour.path_resistance(cables, position)
  claim path <= network.max_microohms
  claim drop(cables, households_in(row, homes), position) >= -max_watts * path

  if 0 <= position < cables.size {
    load_is_in_range(cables, homes, row, position)
    drop_is_in_range(cables, homes, row, parent_of(cables, position))
  }
}

pub proof fn nothing_drawn(cables: [Cable]) {
  claim every position: Int {
    load(cables, [], position) == 0 and drop(cables, [], position) == 0
  }

  prove every position: Int { drop(cables, [], position) == 0 } by {
    nothing_dropped(cables, position)
  }
}

proof fn nothing_dropped(cables: [Cable], position: Int) {
  decreases max(position + 1, 0)
  claim drop(cables, [], position) == 0

  if parent_of(cables, position) < position { nothing_dropped(cables, parent_of(cables, position)) }
}

pub proof fn draws_add_up(cables: [Cable], ones: [Draw], others: [Draw], position: Int) {
  decreases max(position + 1, 0)
  claim load(cables, ones + others, position)
    == load(cables, ones, position) + load(cables, others, position)
  claim drop(cables, ones + others, position)
    == drop(cables, ones, position) + drop(cables, others, position)

  parent = parent_of(cables, position)
  if parent < position { draws_add_up(cables, ones, others, parent) }
}

// The lowest cable that's above both of these, or -1 for the substation.
pub spec fn fork(cables: [Cable], one: Int, other: Int) -> Int {
  decreases max(other + 1, 0)
  claim result == -1
    or (0 <= result < cables.size
      and is_beneath(cables, one, result)
      and is_beneath(cables, other, result))

  if other < 0 or other >= cables.size { return -1 }
  if is_beneath(cables, one, other) { return other }
  parent = parent_of(cables, other)
  if parent < other { fork(cables, one, parent) } else { -1 }
}

// The resistance that two cables' paths share.
pub spec fn shared_resistance(cables: [Cable], one: Int, other: Int) -> Int {
  tour.path_resistance(cables, fork(cables, one, other))
}

// A draw adds its watts to each load above it, and to each drop, its watts times what they share.
pub proof fn one_more_draw(cables: [Cable], draws: [Draw], draw: Draw, position: Int) {
  require is_tour(cables)
  decreases max(position + 1, 0)
  claim load(cables, draws + [draw], position)
    == load(cables, draws, position)
      + if is_beneath(cables, draw.cable, position) { draw.watts } else { 0 }
  claim drop(cables, draws + [draw], position)
    == drop(cables, draws, position) + draw.watts * shared_resistance(cables, draw.cable, position)
  claim shared_resistance(cables, draw.cable, position) >= 0

  if 0 <= position < cables.size {
    parent = parent_of(cables, position)
    tour.parent_comes_first(cables, position)
    tour.beneath_is_transitive(cables, draw.cable, position, parent)
    one_more_draw(cables, draws, draw, parent)
  }
}

// Two cables in one branch share at least the path to its top.
pub proof fn shared_within_branch(cables: [Cable], one: Int, other: Int, top: Int) {
  require is_tour(cables), other < cables.size
  decreases max(other + 1, 0)
  claim if is_beneath(cables, one, top) and is_beneath(cables, other, top) {
    shared_resistance(cables, one, other) >= tour.path_resistance(cables, top)
  }

  if other >= 0 {
    parent = parent_of(cables, other)
    tour.parent_comes_first(cables, other)
    shared_within_branch(cables, one, parent, top)
  }
}

// A cable shares at least as much with another as its parent does.
pub proof fn shared_grows(cables: [Cable], one: Int, other: Int) {
  require is_tour(cables), 0 <= one < cables.size

  spec parent = parent_of(cables, one)
  claim shared_resistance(cables, one, other) >= shared_resistance(cables, parent, other)
}

// A cable that's outside a branch shares the same with all of it.
pub proof fn shared_outside_branch(cables: [Cable], one: Int, other: Int, top: Int) {
  require is_tour(cables), 0 <= top, other < cables.size
  decreases max(other + 1, 0)
  claim if is_beneath(cables, other, top) and not is_beneath(cables, one, top) {
    fork(cables, one, other) == fork(cables, one, parent_of(cables, top))
  }

  if other >= 0 {
    tour.parent_comes_first(cables, other)
    shared_outside_branch(cables, one, parent_of(cables, other), top)
  }
}

// The path to `one` ends at `top`, or leaves it by `child`. What's beside that forks at `top`.
pub proof fn shared_beside_path(cables: [Cable], one: Int, other: Int, child: Int, top: Int) {
  require is_tour(cables), 0 <= top < cables.size, 0 <= one < cables.size, other < cables.size
  require is_beneath(cables, other, top), is_beneath(cables, one, child)
  require (child == top and one == top)
    or (0 <= child < cables.size and parent_of(cables, child) == top)
  claim (child != top and is_beneath(cables, other, child)) or fork(cables, one, other) == top

  found = fork(cables, one, other)
  tour.parent_comes_first(cables, child)
  tour.one_is_above(cables, one, found, child)
}
