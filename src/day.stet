// The network with its households alone, in every period of the day.
import ./day_terms
import ./flow
import ./grid { Baseline, Limit }
import ./hours { Hours }
import ./network { Cable }
import ./peaks { Measure, Peak, Peaks, Period, Quarter }
import ./period_terms

// A limit that the households break stops every charger, or with `plan_around`, just those that
// would make it worse.
pub data Day { cables: [Cable], periods: [Period], allowed_drop: Int, plan_around: Bool = false }

pub fn Day.baseline(self, period: Period) -> Baseline {
  Baseline { cables: @cables, peaks: period.peaks, allowed_drop: @allowed_drop }
}

// Returns the peaks of the cable at `position`, within `hours`.
pub fn Day.peaks_in(self, hours: Hours, position: Size) -> Peaks {
  claim every measure: Measure {
    is_greatest(result.of(measure), @periods, hours, position, measure)
  }

  var greatest = Peaks {}
  for done, period in @periods {
    invariant every measure: Measure {
      is_greatest(greatest.of(measure), @periods[..done], hours, position, measure)
    }

    if hours.has(period.slot) { greatest.include(period.peaks[position]) }
  }

  greatest
}

// No period within `hours` has a greater peak or an earlier tie, and unless it's unset, one has it.
pub spec fn is_greatest(
  peak: Peak,
  periods: [Period],
  hours: Hours,
  position: Int,
  measure: Measure,
) -> Bool {
  (every period in periods {
    if hours.has(period.slot) {
      period.peaks.get(position) is some(own) and peak.including(own.of(measure)) == peak
    }
  })
    and (peak == Peak {} or any period in periods {
      hours.has(period.slot) and period.peaks.get(position) is some(own) and own.of(measure) == peak
    })
}

// Returns the first quarter hour in which the households press hardest on a limit.
pub fn Day.peak_quarter(self, limit: Limit) -> Quarter {
  claim if day_terms.is_broken(self, limit.cable, limit.kind) {
    day_terms.is_broken_at(self, limit, result)
  }

  peaks = @peaks_in(Hours.all_day(), limit.cable)

  // A limit that's broken in any period is broken in the one that has the day's peak.
  proof peak_is_broken(self, peaks, limit)
  limit.peak(peaks).quarter
}

// Returns the limits that the households break at any hour, in the tour's order.
pub fn Day.broken_limits(self) -> List<Limit> {
  claim day_terms.lists_broken(result, self, @cables.size)

  var broken = List<Limit>()
  for position, cable in @cables {
    peaks = @peaks_in(Hours.all_day(), position)
    proof peaks_show_broken(self, peaks, position)
    if peaks.load.value > cable.limit { broken.push(Limit { cable: u32(position), kind: :load }) }
    if peaks.export.value > cable.limit {
      broken.push(Limit { cable: u32(position), kind: :export })
    }

    if peaks.drop.value > @allowed_drop {
      broken.push(Limit { cable: u32(position), kind: :voltage })
    }
  }

  broken
}

spec fn Day.has_peaks(self, peaks: Peaks, position: Int) -> Bool {
  every measure: Measure {
    is_greatest(peaks.of(measure), @periods, Hours.all_day(), position, measure)
  }
}

proof fn peaks_show_broken(day: Day, peaks: Peaks, position: Int) {
  require 0 <= position < day.cables.size, day.has_peaks(peaks, position)
  claim day_terms.is_broken(day, position, :load) == (peaks.load.value > day.cables[position].limit)
  claim day_terms.is_broken(day, position, :export)
    == (peaks.export.value > day.cables[position].limit)
  claim day_terms.is_broken(day, position, :voltage) == (peaks.drop.value > day.allowed_drop)

  flow.nothing_drawn(day.cables)
}

proof fn peak_is_broken(day: Day, peaks: Peaks, limit: Limit) {
  spec peak = peaks.of(period_terms.measure_of(limit.kind))

  require day.has_peaks(peaks, limit.cable)

  claim if day_terms.is_broken(day, limit.cable, limit.kind) {
    day_terms.is_broken_at(day, limit, peak.quarter)
  }

  flow.nothing_drawn(day.cables)
}
