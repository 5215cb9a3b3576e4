// The worst that each cable meets over a run of quarter hours.
//
// A charger adds the same load and drop to every quarter hour, so these are all that planning
// needs.

// The greatest value of something, and the first quarter hour that has it, counted from 0.
pub data Peak { value: Int = Int.min_value(), quarter: Size = 0 }

pub data Peaks {
  load: Peak = Peak {},    // In watts.
  export: Peak = Peak {},  // In watts, flowing back toward the substation.
  drop: Peak = Peak {},    // At the far end, in watts times microohms.
}

// Quarter hours have to be noted in order, so that a tie goes to the earlier one.
pub fn Peak.note(edit self, value: Int, quarter: Size) {
  if value > @value { self = Peak { value, quarter } }
}

// Takes account of a later run, which starts `offset` quarter hours after this one does.
pub fn Peaks.include(edit self, later: Peaks, offset: Size) {
  @load.note(later.load.value, offset + later.load.quarter)
  @export.note(later.export.value, offset + later.export.quarter)
  @drop.note(later.drop.value, offset + later.drop.quarter)
}
