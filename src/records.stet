// The peaks of many cables, while a sweep is still finding them.
//
// A new peak is rare, so what every block is compared with is kept apart from the rest.
import masks
import ./block { Loads, lanes }
import ./flow { is_unset }
import ./peaks { Measure, Peak, Peaks, Quarter, no_peak }

// A drop in each of a block's quarter hours, in watts times microohms.
pub type Drops = [Int; lanes]

// A cable's highest and lowest loads. They're in 32 bits to match a block's lanes, which leaves no
// room for `no_peak`, so `Range {}` starts each at the nearest thing. Any load passes both.
pub data Range { high: i32 = i32.min_value(), low: i32 = i32.max_value() }

pub inline fn Range.is_passed_by(self, loads: Loads) -> Bool {
  claim result == not (every lane in 0..lanes { @low <= loads[lane] <= @high })

  masks.bitmask_x16(lane => (loads[lane] > @high) | (loads[lane] < @low)) != 0
}

data Times { high: Quarter = 0, low: Quarter = 0, drop: Quarter = 0 }

pub type Records { pub readonly ranges: List<Range>, drops: List<Int>, times: List<Times> }
  claim @ranges.size == @drops.size == @times.size

pub spec fn Records.peak(self, index: Int, measure: Measure) -> Peak {
  if index < 0 or index >= @ranges.size { return Peak {} }
  match measure {
    :load => Peak { value: @ranges[index].high, quarter: @times[index].high }
    :export => Peak { value: -Int(@ranges[index].low), quarter: @times[index].low }
    :drop => Peak { value: @drops[index], quarter: @times[index].drop }
  }
}

// `after` is the greatest of `before` and a block's values, with a quarter hour that has it.
pub spec fn is_noted(after: Peak, before: Peak, values: [Int], quarters: [Quarter; lanes]) -> Bool {
  values.size == lanes
    and after.value >= before.value
    and (every lane in 0..lanes { values[lane] <= after.value })
    and (after == before or any lane in 0..lanes {
      values[lane] == after.value and quarters[lane] == after.quarter
    })
}

pub fn Records.new(count: Size) -> Records {
  claim result.ranges.size == count
  claim every index in 0..count {
    every measure: Measure { is_unset(result.peak(index, measure), measure) }
  }

  Records {
    ranges: List.filled(count, Range {}),
    drops: List.filled(count, no_peak),
    times: List.filled(count, Times {}),
  }
}

pub fn Records.peak_load(self, index: Size) -> Int { @ranges[index].high }
pub fn Records.peak_drop(self, index: Size) -> Int { @drops[index] }

pub fn Records.peaks(self, index: Size) -> Peaks {
  claim every measure: Measure { result.of(measure) == @peak(index, measure) }

  (range, times) = (@ranges[index], @times[index])
  Peaks {
    load: Peak { value: range.high, quarter: times.high },
    export: Peak { value: -Int(range.low), quarter: times.low },
    drop: Peak { value: @drops[index], quarter: times.drop },
  }
}

// Returns true if there's a new peak load. Quarter hours have to be noted in order.
pub inline fn Records.note_loads(
  edit self,
  index: Size,
  loads: Loads,
  quarters: [Quarter; lanes],
) -> Bool {
  claim every lane in 0..lanes { @ranges[index].low <= loads[lane] <= @ranges[index].high }
  claim result == (@ranges[index].high > (old @ranges)[index].high)
  claim if result {
    loads.has(@ranges[index].high)
  } else {
    @ranges[index].high == (old @ranges)[index].high
  }

  claim is_noted(@peak(index, :load), old @peak(index, :load), loads, quarters)
  claim is_noted(
    @peak(index, :export),
    old @peak(index, :export),
    loads.map(load => -Int(load)),
    quarters,
  )
  claim @ranges.size == old @ranges.size
  claim every other: Int {
    every measure: Measure {
      (other == index and measure is not :drop)
        or @peak(other, measure) == old @peak(other, measure)
    }
  }

  range = @ranges[index]
  higher = masks.bitmask_x16(lane => loads[lane] > range.high)
  lower = masks.bitmask_x16(lane => loads[lane] < range.low)
  if higher != 0 {
    var high = i32.min_value()
    for lane in 0..lanes { high = max(high, loads[lane]) }
    (@ranges[index].high, @times[index].high) = (high, quarters[first_lane(loads, high)])
  }

  if lower != 0 {
    var low = i32.max_value()
    for lane in 0..lanes { low = min(low, loads[lane]) }
    (@ranges[index].low, @times[index].low) = (low, quarters[first_lane(loads, low)])
  }

  higher != 0
}

inline fn first_lane(loads: Loads, wanted: i32) -> Int {
  claim if 0 <= result < lanes { loads[result] == wanted }

  masks.first_set_bit(masks.bitmask_x16(lane => loads[lane] == wanted))
}

pub inline fn Records.note_drops(edit self, index: Size, drops: Drops, quarters: [Quarter; lanes]) {
  claim is_noted(@peak(index, :drop), old @peak(index, :drop), drops, quarters)
  claim @ranges == old @ranges
  claim every other: Int {
    every measure: Measure {
      (other == index and measure is :drop) or @peak(other, measure) == old @peak(other, measure)
    }
  }

  if not is_any_above(drops, @drops[index]) { return }

  var deepest = no_peak
  for lane in 0..lanes { deepest = max(deepest, drops[lane]) }
  first = masks.first_set_bit(masks.bitmask_x16(lane => drops[lane] == deepest))
  (@drops[index], @times[index].drop) = (deepest, quarters[first])
}

pub inline fn is_any_above(drops: Drops, bound: Int) -> Bool {
  claim result == not (every lane in 0..lanes { drops[lane] <= bound })

  masks.bitmask_x16(lane => drops[lane] > bound) != 0
}
