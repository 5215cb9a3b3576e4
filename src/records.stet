// The peaks of many cables, while a sweep is still finding them.
//
// A new peak is rare, so what every block is compared with is kept apart from the rest.
import masks
import ./block { Loads, lanes }
import ./peaks { Peak, Peaks, Quarter }

pub data Range { high: i32 = i32.min_value(), low: i32 = i32.max_value() }

pub inline fn Range.is_passed_by(self, loads: Loads) -> Bool {
  masks.bitmask_x16(lane => (loads[lane] > @high) | (loads[lane] < @low)) != 0
}

data Times { high: Quarter = 0, low: Quarter = 0, drop: Quarter = 0 }

pub type Records { pub readonly ranges: List<Range>, drops: List<Int>, times: List<Times> }

pub fn Records.new(count: Size) -> Records {
  Records {
    ranges: List.filled(count, Range {}),
    drops: List.filled(count, Int.min_value()),
    times: List.filled(count, Times {}),
  }
}

pub fn Records.peak_load(self, index: Size) -> Int { @ranges[index].high }
pub fn Records.peak_drop(self, index: Size) -> Int { @drops[index] }

pub fn Records.peaks(self, index: Size) -> Peaks {
  (range, times) = (@ranges[index], @times[index])
  Peaks {
    load: Peak { value: range.high, quarter: times.high },
    export: Peak { value: -Int(range.low), quarter: times.low },
    drop: Peak { value: @drops[index], quarter: times.drop },
  }
}

// Returns true if there's a new peak load. Quarter hours have to be noted in order.
pub inline fn Records.note_loads(
  edit self,
  index: Size,
  loads: Loads,
  quarters: [Quarter; lanes],
) -> Bool {
  range = @ranges[index]
  higher = masks.bitmask_x16(lane => loads[lane] > range.high)
  lower = masks.bitmask_x16(lane => loads[lane] < range.low)
  if higher != 0 {
    var high = i32.min_value()
    for lane in 0..lanes { high = max(high, loads[lane]) }
    (@ranges[index].high, @times[index].high) = (high, quarters[first_lane(loads, high)])
  }

  if lower != 0 {
    var low = i32.max_value()
    for lane in 0..lanes { low = min(low, loads[lane]) }
    (@ranges[index].low, @times[index].low) = (low, quarters[first_lane(loads, low)])
  }

  higher != 0
}

inline fn first_lane(loads: Loads, wanted: i32) -> Int {
  masks.first_set_bit(masks.bitmask_x16(lane => loads[lane] == wanted))
}

// It's called when a new peak is about as likely as not, so it's written with no branch.
pub inline fn Records.note_drop(edit self, index: Size, drop: Int, quarter: Quarter) {
  edit time = @times[index].drop
  time = if drop > @drops[index] { quarter } else { time }
  @drops[index] = max(@drops[index], drop)
}
