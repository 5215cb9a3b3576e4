// Turns household demand into each cable's peaks, by prefix sums along the Euler tour.
//
// Quarter hours are gathered into blocks, and a block's prefix sums run side by side, with one
// quarter hour in each vector lane. All the arithmetic is on whole numbers.
part sweep_proofs

import masks
import cpu/simd512
import ./block { Block, Lane, Loads, lanes, tile_columns }
import ./network { Cable, max_watts }
import ./peaks { Peak, Peaks, Quarter }

type Drops = [Int; lanes]

pub type Sweep { block: Block, sums: List<Loads>, drops: List<Drops>, peaks: List<Peaks> }

// What is being swept: the cables, and the position of the cable that feeds each household.
pub data Layout { cables: [Cable], homes: [Size] }

pub fn Sweep.new(layout: Layout) -> Sweep {
  deepest = layout.cables.max_by(cable => cable.depth)?.depth else 0
  Sweep {
    block: Block.new(layout.homes.size),
    sums: List.filled(layout.cables.size + 1, [i32(0); lanes]),
    drops: List.filled(deepest + 2, [0; lanes]),
    peaks: List.filled(layout.cables.size, Peaks {}),
  }
}

// Says whether a quarter hour is small enough that no sum of its households can overflow.
pub simd fn is_in_range(watts: [i32]) -> Bool {
  var total = 0
  for each in watts { total += Int(each).abs() }
  total <= max_watts
}

// Adds a later quarter hour, given as each household's watts. It has to be `is_in_range`.
pub fn Sweep.add(edit self, layout: Layout, quarter: Quarter, watts: [i32]) {
  @block.add(quarter, watts)
  if @block.filled == lanes { @sum_block(layout) }
}

// Returns the peaks of each cable, in the tour's order.
pub fn Sweep.finish(take self, layout: Layout) -> List<Peaks> {
  if @block.filled > 0 {
    @block.pad()
    @sum_block(layout)
  }

  take @peaks
}

fn Sweep.sum_block(edit self, layout: Layout) {
  // Each cable's peak load takes in exactly the demand in its range, in each waiting quarter hour.
  tested claim every position, cable in layout.cables {
    if position <= cable.end <= layout.cables.size {
      @peaks[position].load.value == greatest_demand(
        (old @peaks)[position].load.value,
        lanes,
        old @block,
        layout.homes,
        position,
        cable.end,
      )
    }
  }

  place_households(@block, layout.homes, edit @sums)
  accumulate(edit @sums)
  walk(layout.cables, @sums, edit @drops, edit @peaks, @block.quarters)
  @block.clear()
}

// Sets `sums[position + 1]` to the demand at the far end of the cable at that position.
simd fn place_households(block: Block, homes: [Size], edit sums: [Loads]) {
  simd512.enable()
  sums.fill([0; lanes])
  for tile in 0..block.has_long.size {
    block.each_column(tile, (k, demand) => {
      position = homes.get(tile * tile_columns + k) else return
      edit sum = sums[position + 1]
      for lane in 0..lanes { sum[lane] += demand[lane] }
    })
  }
}

// Replaces each item with its prefix sum.
simd fn accumulate(edit sums: [Loads]) {
  claim every at in 1..sums.size {
    every lane in 0..lanes { sums[at][lane] == sums[at - 1][lane] + (old sums)[at][lane] }
  }

  for position in 1..sums.size {
    var total = sums[position - 1]
    for lane in 0..lanes { total[lane] += sums[position][lane] }
    sums[position] = total
  }
}

// Works out every load and drop, and notes them in `peaks`.
//
// A load is the difference of the prefix sums at the two ends of the cable's range. The drop is a
// second prefix sum, which adds a cable's own drop as the tour enters it, and takes that out as the
// tour leaves. Leaving only restores an earlier value, so `drops` keeps one for each depth instead.
// `drops[0]` is the substation's, and stays 0.
simd fn walk(
  cables: [Cable],
  sums: [Loads],
  edit drops: [Drops],
  edit peaks: [Peaks],
  quarters: [Quarter; lanes],
) {
  require sums.size == cables.size + 1, peaks.size == cables.size
  claim every at in 0..cables.size {
    peaks[at].load.value
      == greatest_difference((old peaks)[at].load.value, sums, at, cables[at].end, lanes)
  }

  for position, cable in cables {
    invariant every at in position..cables.size { peaks[at] == (old peaks)[at] }

    var load = [i32(0); lanes], drop = drops[cable.depth]
    for lane in 0..lanes { load[lane] = sums[cable.end][lane] - sums[position][lane] }
    for lane in 0..lanes { drop[lane] += Int(load[lane]) * cable.resistance }
    drops[cable.depth + 1] = drop

    edit peak = peaks[position]
    note_lanes(edit peak.load, quarters, lane => load[lane])
    note_lanes(edit peak.export, quarters, lane => -Int(load[lane]))
    note_lanes(edit peak.drop, quarters, lane => drop[lane])
  }
}

// A new peak is rare, so all the lanes are first compared with the old one at once.
inline fn note_lanes(edit peak: Peak, quarters: [Quarter; lanes], value: fn(Lane) -> Int) {
  if masks.bitmask_x16(lane => value(lane) > peak.value) == 0 { return }
  for lane in 0..lanes { peak.note(value(lane), quarters[lane]) }
}
