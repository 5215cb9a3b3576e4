// The worst that each cable meets over a run of quarter hours.
//
// Within a period of the day, a charger adds the same load and drop to every quarter hour, so each
// period's peaks are all that planning needs.
import ./hours { Slot }

// The number of a quarter hour. There are 350 million in the years that a time can have, 0 to 9999.
pub type Quarter = i32

// A quarter hour of demand, with each household's watts in the order of the file's columns.
pub spec data Row { quarter: Int, watts: List<i32> }

// The value of a peak before any quarter hour has been noted. No real load or drop is this low.
pub const no_peak = Int.min_value()

// The greatest value of something, and the first quarter hour that has it. `Peak {}` is no peak
// yet. It's the lowest and the latest that there can be, so any other takes its place.
pub data Peak { value: Int = no_peak, quarter: Quarter = Quarter.max_value() }

pub data Peaks {
  load: Peak = Peak {},    // In watts.
  export: Peak = Peak {},  // In watts, flowing back toward the substation.
  drop: Peak = Peak {},    // At the far end, in watts times microohms.
}

// Each cable's peaks, in the tour's order, over the period of the day that `slot` stands for.
pub data Period { slot: Slot, peaks: List<Peaks> }

// Says whether any quarter hour has been noted. Only the drop can tell, since a sweep keeps loads
// and exports in a 32-bit `Range`, whose unset ends are above `no_peak`.
pub fn Peaks.are_set(self) -> Bool { @drop.value > no_peak }

pub spec type Measure = load | export | drop

pub spec fn Peaks.of(self, measure: Measure) -> Peak {
  match measure {
    :load => @load
    :export => @export
    :drop => @drop
  }
}

// Takes account of other quarter hours, which may be earlier or later.
pub fn Peak.include(edit self, other: Peak) {
  claim self == (old self).including(other)

  if other.value > @value or (other.value == @value and other.quarter < @quarter) { self = other }
}

// The greater of two peaks, or if they tie, the earlier.
pub spec fn Peak.including(self, other: Peak) -> Peak {
  if other.value > @value or (other.value == @value and other.quarter < @quarter) {
    other
  } else {
    self
  }
}

pub fn Peaks.include(edit self, other: Peaks) {
  claim every measure: Measure {
    @of(measure) == (old self).of(measure).including(other.of(measure))
  }

  @load.include(other.load)
  @export.include(other.export)
  @drop.include(other.drop)
}

// Renumbers the quarter hours, so that `first` is 0.
pub fn Peaks.count_from(edit self, first: Quarter) {
  claim every measure: Measure {
    @of(measure).value == old @of(measure).value
      and @of(measure).quarter == old @of(measure).quarter - first
  }

  @load.quarter -= first
  @export.quarter -= first
  @drop.quarter -= first
}
