// What the spec means by a load and a drop, for claims to use. These follow parents, and know
// nothing of the tour's ranges.
part flow_proofs

import ./network { Cable, max_watts }
import ./peaks { Measure, Peak, Peaks, Row, no_peak }
import ./tour { is_beneath, is_tour, parent_of }

// A household or a charger, at the far end of the cable at this position.
pub spec data Draw { cable: Int, watts: Int }

// The sum of what's drawn beneath a cable.
pub spec fn load(cables: [Cable], draws: [Draw], position: Int) -> Int {
  opaque

  draws.sum(draw => if is_beneath(cables, draw.cable, position) { draw.watts } else { 0 })
}

// What's lost between the substation and a cable's far end, in watts times microohms.
pub spec fn drop(cables: [Cable], draws: [Draw], position: Int) -> Int {
  opaque

  decreases max(position + 1, 0)

  cable = cables.get(position) else return 0
  parent = parent_of(cables, position)
  upstream = if parent < position { drop(cables, draws, parent) } else { 0 }
  upstream + load(cables, draws, position) * cable.resistance
}

// `homes` has the position of each household's cable.
pub spec fn households_in(row: Row, homes: [u32]) -> [Draw] {
  opaque

  claim result.size == homes.size

  range_list(0, homes.size)
    .map(column => Draw { cable: homes[column], watts: row.watts.get(column) else 0 })
}

pub spec fn amount(measure: Measure, cables: [Cable], draws: [Draw], position: Int) -> Int {
  match measure {
    :load => load(cables, draws, position)
    :export => -load(cables, draws, position)
    :drop => drop(cables, draws, position)
  }
}

// No row takes the cable past this peak, and a row of the peak's quarter hour reaches it.
pub spec fn is_peak(
  peak: Peak,
  measure: Measure,
  cables: [Cable],
  homes: [u32],
  rows: [Row],
  position: Int,
) -> Bool {
  (every row in rows {
    amount(measure, cables, households_in(row, homes), position) <= peak.value
  })
    and any row in rows {
      amount(measure, cables, households_in(row, homes), position) == peak.value
        and row.quarter == peak.quarter
    }
}

// They're each cable's peak load, export and drop.
pub spec fn are_peaks(peaks: [Peaks], cables: [Cable], homes: [u32], rows: [Row]) -> Bool {
  peaks.size == cables.size and every position, each in peaks {
    every measure: Measure {
      is_peak(each.of(measure), measure, cables, homes, rows, position)
    }
  }
}

// As `is_peak`, where there may be no rows yet.
pub spec fn is_peak_so_far(
  peak: Peak,
  measure: Measure,
  cables: [Cable],
  homes: [u32],
  rows: [Row],
  position: Int,
) -> Bool {
  opaque

  if rows.is_empty() {
    is_unset(peak, measure)
  } else {
    is_peak(peak, measure, cables, homes, rows, position)
  }
}

// It's below anything that a valid row can have.
pub spec fn is_unset(peak: Peak, measure: Measure) -> Bool {
  if measure is :drop { peak.value == no_peak } else { peak.value < -max_watts }
}

// `after` is the greatest of `before` and a cable's amount in each row. If it's new, its quarter
// hour is that of a row which has it.
pub spec fn takes_in(
  after: Peak,
  before: Peak,
  measure: Measure,
  cables: [Cable],
  homes: [u32],
  rows: [Row],
  position: Int,
) -> Bool {
  opaque

  after.value >= before.value
    and (every row in rows {
      amount(measure, cables, households_in(row, homes), position) <= after.value
    })
    and (after == before or any row in rows {
      amount(measure, cables, households_in(row, homes), position) == after.value
        and row.quarter == after.quarter
    })
}

// A quarter hour's demand and export add up to no more than the greatest load.
pub spec fn is_in_range(watts: [i32]) -> Bool { watts.sum(each => Int(each).abs()) <= max_watts }

pub spec fn are_valid(rows: [Row], homes: [u32]) -> Bool {
  every row in rows { row.watts.size == homes.size and is_in_range(row.watts) }
}
