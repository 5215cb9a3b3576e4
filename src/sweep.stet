// Turns household demand into each cable's peaks, by prefix sums along the Euler tour.
//
// Quarter hours are gathered into blocks, and a block's prefix sums run side by side, with one
// quarter hour in each vector lane. All the arithmetic is on whole numbers.
part sweep_proofs

import ./network { Cable, max_watts }
import ./peaks { Peaks, Quarter }

const lanes = 16

type Loads = [i32; lanes]
type Drops = [Int; lanes]

pub type Sweep {
  block: List<i32>,  // A row of every household's watts for each lane.
  filled: Size = 0,  // How many of the block's rows are waiting to be summed.
  quarters: [Quarter; lanes] = [0; lanes],
  sums: List<Loads>,
  drops: List<Drops>,
  peaks: List<Peaks>,
}

// What is being swept: the cables, and the position of the cable that feeds each household.
pub data Layout { cables: [Cable], homes: [Size] }

pub fn Sweep.new(layout: Layout) -> Sweep {
  deepest = layout.cables.max_by(cable => cable.depth)?.depth else 0
  Sweep {
    block: List.filled(lanes * layout.homes.size, i32(0)),
    sums: List.filled(layout.cables.size + 1, [i32(0); lanes]),
    drops: List.filled(deepest + 2, [0; lanes]),
    peaks: List.filled(layout.cables.size, Peaks {}),
  }
}

// Says whether a quarter hour is small enough that no sum of its households can overflow.
pub simd fn is_in_range(watts: [i32]) -> Bool {
  var total = 0
  for each in watts { total += Int(each).abs() }
  total <= max_watts
}

// Adds a later quarter hour, given as each household's watts. It has to be `is_in_range`.
pub fn Sweep.add(edit self, layout: Layout, quarter: Quarter, watts: [i32]) {
  require watts.size == layout.homes.size

  @block[@filled * watts.size..(@filled + 1) * watts.size].copy_from(watts)
  @quarters[@filled] = quarter
  @filled += 1
  if @filled == lanes { @sum_block(layout) }
}

// Returns the peaks of each cable, in the tour's order.
pub fn Sweep.finish(take self, layout: Layout) -> List<Peaks> {
  if @filled > 0 { @sum_block(layout) }
  take @peaks
}

fn Sweep.sum_block(edit self, layout: Layout) {
  // Each cable's peak load takes in exactly the demand in its range, in each waiting quarter hour.
  claim every position, cable in layout.cables {
    if position <= cable.end <= layout.cables.size {
      @peaks[position].load.value == greatest_demand(
        (old @peaks)[position].load.value,
        old @filled,
        old @block,
        layout.homes,
        position,
        cable.end,
      )
    }
  }

  prefix_sums(@block, layout.homes, edit @sums)
  walk(layout.cables, @sums, edit @drops, edit @peaks, @quarters, @filled)

  prove every position, cable in layout.cables {
    if position <= cable.end <= layout.cables.size {
      @peaks[position].load.value == greatest_demand(
        (old @peaks)[position].load.value,
        @filled,
        @block,
        layout.homes,
        position,
        cable.end,
      )
    }
  } by {
    greatest_agree(
      (old @peaks)[position].load.value,
      @filled,
      @block,
      layout.homes,
      @sums,
      position,
      cable.end,
    )
  }

  @filled = 0
}

// Fills `sums` so that the difference between two items is the demand between those positions.
fn prefix_sums(block: [i32], homes: [Size], edit sums: [Loads]) {
  claim are_prefix_sums(block, homes, sums)

  place_households(block, homes, edit sums)
  accumulate(edit sums)

  prove every lane in 0..lanes {
    every from in 0..sums.size {
      every to in from..sums.size {
        sums[to][lane] - sums[from][lane] == demand_between(block, homes, lane, from, to)
      }
    }
  } by {
    telescope(block, homes, sums, lane, from, to)
  }
}

// Sets `sums[position + 1]` to the demand at the far end of the cable at that position.
simd fn place_households(block: [i32], homes: [Size], edit sums: [Loads]) {
  require block.size == lanes * homes.size
  claim every at in 0..sums.size {
    every lane in 0..lanes {
      sums[at][lane] == demand_between(block, homes, lane, at - 1, at)
    }
  }

  sums.fill([0; lanes])
  for household, position in homes {
    invariant every at in 0..sums.size {
      every lane in 0..lanes {
        sums[at][lane] == demand_of_first(household, block, homes, lane, at - 1, at)
      }
    }

    var demand = [i32(0); lanes]
    for lane in 0..lanes { demand[lane] = block[lane * homes.size + household] }
    edit sum = sums[position + 1]
    for lane in 0..lanes { sum[lane] += demand[lane] }
  }
}

// Replaces each item with its prefix sum.
simd fn accumulate(edit sums: [Loads]) {
  claim every at in 1..sums.size {
    every lane in 0..lanes { sums[at][lane] == sums[at - 1][lane] + (old sums)[at][lane] }
  }

  for position in 1..sums.size {
    var total = sums[position - 1]
    for lane in 0..lanes { total[lane] += sums[position][lane] }
    sums[position] = total
  }
}

// Works out every load and drop, and notes those of the first `filled` lanes in `peaks`.
//
// A load is the difference of the prefix sums at the two ends of the cable's range. The drop is a
// second prefix sum, which adds a cable's own drop as the tour enters it, and takes that out as the
// tour leaves. Leaving only restores an earlier value, so `drops` keeps one for each depth instead.
// `drops[0]` is the substation's, and stays 0.
simd fn walk(
  cables: [Cable],
  sums: [Loads],
  edit drops: [Drops],
  edit peaks: [Peaks],
  quarters: [Quarter; lanes],
  filled: Size,
) {
  require sums.size == cables.size + 1, peaks.size == cables.size
  require filled <= lanes
  claim every at in 0..cables.size {
    peaks[at].load.value
      == greatest_difference((old peaks)[at].load.value, sums, at, cables[at].end, filled)
  }

  for position, cable in cables {
    invariant every at in position..cables.size { peaks[at] == (old peaks)[at] }

    var load = [i32(0); lanes], drop = drops[cable.depth]
    for lane in 0..lanes { load[lane] = sums[cable.end][lane] - sums[position][lane] }
    for lane in 0..lanes { drop[lane] += Int(load[lane]) * cable.resistance }
    drops[cable.depth + 1] = drop

    edit peak = peaks[position]
    for lane in 0..filled {
      invariant peak.load.value
        == greatest_difference((old peaks)[position].load.value, sums, position, cable.end, lane)

      peak.load.note(load[lane], quarters[lane])
      peak.export.note(-Int(load[lane]), quarters[lane])
      peak.drop.note(drop[lane], quarters[lane])
    }
  }
}
