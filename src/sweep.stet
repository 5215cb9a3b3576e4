// Turns household demand into each cable's peaks, by prefix sums along the Euler tour.
//
// Quarter hours are gathered into blocks, and a block's prefix sums run side by side, with one
// quarter hour in each vector lane. All the arithmetic is on whole numbers.
part sweep_proofs

import masks
import cpu/simd512
import ./block { Block, Loads, Long, lanes, tile_columns }
import ./extremes { Extremes }
import ./layout { Layout, Service }
import ./network { max_watts }
import ./peaks { Peak, Peaks, Quarter }

type Drops = [Int; lanes]

// What a trunk has met so far.
data Watch {
  high: i32 = i32.min_value(),
  low: i32 = i32.max_value(),
  high_quarter: Quarter = 0,
  low_quarter: Quarter = 0,

  // While the drop at its far end is no more than this, neither it nor its services can have a new
  // peak drop, so the services are left alone.
  safe_drop: Int = Int.min_value(),
}

pub type Sweep {
  block: Block,
  sums: List<Loads>,  // All 0 between blocks.
  drops: List<Drops>,
  extremes: List<Extremes>,  // For each tile.
  watches: List<Watch>,
  trunk_drops: List<Peak>,
  service_drops: List<Peak>,
}

pub fn Sweep.new(layout: Layout) -> Sweep {
  deepest = layout.trunks.max_by(trunk => trunk.depth)?.depth else 0
  Sweep {
    block: Block.new(layout.homes.size),
    sums: List.filled(layout.trunks.size + 1, [i32(0); lanes]),
    drops: List.filled(deepest + 2, [0; lanes]),
    extremes: List.filled(layout.feeders.size, Extremes.new()),
    watches: List.filled(layout.trunks.size, Watch {}),
    trunk_drops: List.filled(layout.trunks.size, Peak {}),
    service_drops: List.filled(layout.services.size, Peak {}),
  }
}

// Says whether a quarter hour is small enough that no sum of its households can overflow.
pub simd fn is_in_range(watts: [i32]) -> Bool {
  var total = 0
  for each in watts { total += Int(each).abs() }
  total <= max_watts
}

// The same, for a row that's in a block's form.
pub simd fn is_short_row_in_range(short: [i16], longs: [Long]) -> Bool {
  var total = longs.sum(long => Int(long.watts).abs())
  if total - short.size * i16.min_value() <= max_watts { return true }

  for each in short { total += Int(each).abs() }
  total <= max_watts
}

// Adds a later quarter hour, given as each household's watts. It has to be `is_in_range`.
pub fn Sweep.add(edit self, layout: Layout, quarter: Quarter, watts: [i32]) {
  @block.add(quarter, watts)
  if @block.filled == lanes { @sum_block(layout) }
}

// These two do the same without a copy, as `Block.next_row` describes.
pub fn Sweep.next_row(edit self) -> edit [i16] { @block.next_row() }

pub fn Sweep.add_in_place(edit self, layout: Layout, quarter: Quarter, longs: [Long]) {
  @block.add_in_place(quarter, longs)
  if @block.filled == lanes { @sum_block(layout) }
}

// Sums any quarter hours that are still waiting for a full block.
pub fn Sweep.finish(edit self, layout: Layout) {
  if @block.filled == 0 { return }
  @block.pad()
  @sum_block(layout)
}

// Returns the peaks of each cable over all that `sweeps` have summed, in the tour's order.
pub fn peaks_of(layout: Layout, sweeps: [Sweep]) -> List<Peaks> {
  var peaks = List.filled(layout.cables.size, Peaks {})
  for sweep in sweeps {
    for trunk, watch in sweep.watches {
      peaks[layout.trunk_positions[trunk]].include(Peaks {
        load: Peak { value: watch.high, quarter: watch.high_quarter },
        export: Peak { value: -Int(watch.low), quarter: watch.low_quarter },
        drop: sweep.trunk_drops[trunk],
      })
    }

    for index, service in layout.services {
      extremes = sweep.extremes[service.column / tile_columns]
      peaks[service.position].include(Peaks {
        load: extremes.load(service.column % tile_columns),
        export: extremes.export(service.column % tile_columns),
        drop: sweep.service_drops[index],
      })
    }
  }

  peaks
}

fn Sweep.sum_block(edit self, layout: Layout) {
  // Each cable's peak load takes in exactly the demand in its range, in each waiting quarter hour.
  tested claim every position, cable in layout.cables {
    peaks_of(layout, [self])[position].load.value == greatest_demand(
      peaks_of(layout, [old self])[position].load.value,
      lanes,
      old @block,
      layout.homes,
      position,
      cable.end,
    )
  }

  @place_households(layout)
  accumulate(edit @sums)
  @walk(layout)
  @block.clear()
}

// Sets `sums[trunk + 1]` to the demand at that trunk's far end, and on its services.
simd fn Sweep.place_households(edit self, layout: Layout) {
  simd512.enable()
  for tile, feeders in layout.feeders {
    var risen: u64 = @extremes[tile].note(@block, tile)
    while risen != 0 {
      @allow_for_new_high(layout, tile, masks.first_set_bit(risen))
      risen = masks.clear_first_set_bit(risen)
    }

    edit sums = @sums[1..]
    @block.each_column(tile, (k, demand) => {
      edit sum = sums[feeders[k]]
      for lane in 0..lanes { sum[lane] += demand[lane] }
    })
  }
}

// A household that draws more than ever can reach a new peak drop with less help from its trunk.
inline fn Sweep.allow_for_new_high(edit self, layout: Layout, tile: Size, k: Size) {
  index = layout.service_of(tile * tile_columns + k) else return
  edit watch = @watches[layout.feeders[tile][k]]
  if watch.safe_drop == Int.min_value() { return }  // There are no peaks yet.

  safe = safe_drop(layout.services[index], @service_drops[index], @extremes)
  watch.safe_drop = min(watch.safe_drop, safe)
}

// The greatest drop at a service's near end that can't take its far end past `peak`.
inline fn safe_drop(service: Service, peak: Peak, extremes: [Extremes]) -> Int {
  high = extremes[service.column / tile_columns].highs[service.column % tile_columns]
  peak.value - Int(high) * service.resistance
}

// Replaces each item with its prefix sum.
simd fn accumulate(edit sums: [Loads]) {
  claim every at in 1..sums.size {
    every lane in 0..lanes { sums[at][lane] == sums[at - 1][lane] + (old sums)[at][lane] }
  }

  for position in 1..sums.size {
    var total = sums[position - 1]
    for lane in 0..lanes { total[lane] += sums[position][lane] }
    sums[position] = total
  }
}

// Works out every trunk's load and drop, notes any new peaks, and clears the sums behind it.
//
// A load is the difference of the prefix sums at the two ends of the cable's range. The drop is a
// second prefix sum, which adds a cable's own drop as the tour enters it, and takes that out as the
// tour leaves. Leaving only restores an earlier value, so `drops` keeps one for each depth instead.
// `drops[0]` is the substation's, and stays 0.
simd fn Sweep.walk(edit self, layout: Layout) {
  simd512.enable()
  for index, trunk in layout.trunks {
    var load = [i32(0); lanes], drop = @drops[trunk.depth]
    for lane in 0..lanes { load[lane] = @sums[trunk.end][lane] - @sums[index][lane] }
    for lane in 0..lanes { drop[lane] += Int(load[lane]) * trunk.resistance }
    @drops[trunk.depth + 1] = drop
    @sums[index] = [0; lanes]

    edit watch = @watches[index]
    watch.note(load, @block.quarters)
    deep_lanes = masks.bitmask_x16(lane => drop[lane] > watch.safe_drop)
    if deep_lanes != 0 { @note_drops(layout, index, deep_lanes) }
  }

  @sums[layout.trunks.size] = [0; lanes]
}

inline fn Watch.note(edit self, load: Loads, quarters: [Quarter; lanes]) {
  if masks.bitmask_x16(lane => load[lane] > @high) != 0 {
    var high = load[0]
    for lane in 0..lanes { high = max(high, load[lane]) }
    @high = high
    @high_quarter = quarters[masks.first_set_bit(masks.bitmask_x16(lane => load[lane] == high))]
  }

  if masks.bitmask_x16(lane => load[lane] < @low) != 0 {
    var low = load[0]
    for lane in 0..lanes { low = min(low, load[lane]) }
    @low = low
    @low_quarter = quarters[masks.first_set_bit(masks.bitmask_x16(lane => load[lane] == low))]
  }
}

// Notes the drops of a trunk and its services, in the lanes where the trunk's is past the safe one.
inline fn Sweep.note_drops(edit self, layout: Layout, trunk: Size, deep_lanes: u64) {
  drops = @drops[layout.trunks[trunk].depth + 1]
  var waiting = deep_lanes
  while waiting != 0 {
    lane = masks.first_set_bit(waiting)
    quarter = @block.quarters[lane]
    @trunk_drops[trunk].note(drops[lane], quarter)
    var safe = @trunk_drops[trunk].value
    for index in layout.service_starts[trunk]..layout.service_starts[trunk + 1] {
      service = layout.services[index]
      edit peak = @service_drops[index]
      peak.note(drops[lane] + Int(@block.watts(lane, service.column)) * service.resistance, quarter)
      safe = min(safe, safe_drop(service, peak, @extremes))
    }

    @watches[trunk].safe_drop = safe
    waiting = masks.clear_first_set_bit(waiting)
  }
}
