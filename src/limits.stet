// What it means for limits to hold with some chargers on, and for a spare capacity to be exact.
// These are only for claims, and share nothing with the planner.
import ./flow { Draw, drop, households_in, load }
import ./grid { Baseline, Kind, Spare }
import ./peaks { Measure, Row }
import ./tour { is_tour }

// Says whether the chargers, on top of the households' peaks, break a limit.
pub spec fn breaks(base: Baseline, chargers: [Draw], position: Int, kind: Kind) -> Bool {
  cable = base.cables.get(position) else return false
  peaks = base.peaks.get(position) else return false
  match kind {
    :load => peaks.load.value + load(base.cables, chargers, position) > cable.limit
    :export => peaks.export.value > cable.limit
    :voltage => peaks.drop.value + drop(base.cables, chargers, position) > base.allowed_drop
  }
}

pub spec fn all_hold(base: Baseline, chargers: [Draw]) -> Bool {
  every position in 0..base.cables.size {
    every kind: Kind { not breaks(base, chargers, position, kind) }
  }
}

// That many watts fit beside `chargers`, and one more breaks the limit that's named. If the
// households break a limit by themselves, there's nothing to spare, and such a limit is named.
pub spec fn is_exact(spare: Spare, base: Baseline, chargers: [Draw], cable: Int) -> Bool {
  if not all_hold(base, []) {
    return spare.watts == 0 and breaks(base, [], spare.limit.cable, spare.limit.kind)
  }

  spare.watts >= 0
    and all_hold(base, chargers + [Draw { cable, watts: spare.watts }])
    and breaks(
      base,
      chargers + [Draw { cable, watts: spare.watts + 1 }],
      spare.limit.cable,
      spare.limit.kind,
    )
}

// Says whether a limit is broken in one quarter hour, with no thought of peaks. Export is with the
// chargers off.
pub spec fn breaks_in(
  row: Row,
  homes: [u32],
  base: Baseline,
  chargers: [Draw],
  position: Int,
  kind: Kind,
) -> Bool {
  cable = base.cables.get(position) else return false
  households = households_in(row, homes)
  match kind {
    :load => load(base.cables, households + chargers, position) > cable.limit
    :export => load(base.cables, households, position) < -cable.limit
    :voltage => drop(base.cables, households + chargers, position) > base.allowed_drop
  }
}

pub spec fn hold_in_every_row(rows: [Row], homes: [u32], base: Baseline, chargers: [Draw]) -> Bool {
  every row in rows {
    every position in 0..base.cables.size {
      every kind: Kind { not breaks_in(row, homes, base, chargers, position, kind) }
    }
  }
}

// Planning on the peaks is the same as planning on every quarter hour.
pub proof fn peaks_stand_for_every_row(
  rows: [Row],
  homes: [u32],
  base: Baseline,
  chargers: [Draw],
) {
  require flow.are_peaks(base.peaks, base.cables, homes, rows)
  claim all_hold(base, chargers) == hold_in_every_row(rows, homes, base, chargers)

  prove every position in 0..base.cables.size {
    every kind: Kind {
      breaks(base, chargers, position, kind)
        == any row in rows { breaks_in(row, homes, base, chargers, position, kind) }
    }
  } by {
    peak_stands_for_every_row(rows, homes, base, chargers, position, kind)
  }
}

// A limit that's broken at its peak is really broken, in that peak's quarter hour.
pub proof fn peak_stands_for_every_row(
  rows: [Row],
  homes: [u32],
  base: Baseline,
  chargers: [Draw],
  position: Int,
  kind: Kind,
) {
  require flow.are_peaks(base.peaks, base.cables, homes, rows), 0 <= position < base.cables.size

  spec peak = base.peaks[position].of(measure_of(kind))
  claim if breaks(base, chargers, position, kind) {
    any row in rows {
      row.quarter == peak.quarter and breaks_in(row, homes, base, chargers, position, kind)
    }
  } else {
    every row in rows { not breaks_in(row, homes, base, chargers, position, kind) }
  }

  prove every row in rows {
    households = households_in(row, homes)
    load(base.cables, households + chargers, position)
        == load(base.cables, households, position) + load(base.cables, chargers, position)
      and drop(base.cables, households + chargers, position)
        == drop(base.cables, households, position) + drop(base.cables, chargers, position)
  } by {
    flow.draws_add_up(base.cables, households_in(row, homes), chargers, position)
  }
}

spec fn measure_of(kind: Kind) -> Measure {
  match kind {
    :load => :load
    :export => :export
    :voltage => :drop
  }
}

// So a charger fits just if it's within the spare capacity.
pub proof fn fits_within_spare(spare: Spare, base: Baseline, chargers: [Draw], charger: Draw) {
  require is_tour(base.cables), all_hold(base, []), is_exact(spare, base, chargers, charger.cable)
  claim all_hold(base, chargers + [charger]) == (charger.watts <= spare.watts)

  if charger.watts <= spare.watts {
    prove every position in 0..base.cables.size {
      every kind: Kind { not breaks(base, chargers + [charger], position, kind) }
    } by {
      more_still_breaks(base, chargers, charger, spare.watts, position, kind)
    }
  } else {
    least = Draw { ..charger, watts: spare.watts + 1 }
    more_still_breaks(base, chargers, least, charger.watts, spare.limit.cable, spare.limit.kind)
  }
}

proof fn more_still_breaks(
  base: Baseline,
  chargers: [Draw],
  charger: Draw,
  watts: Int,
  position: Int,
  kind: Kind,
) {
  require is_tour(base.cables), charger.watts <= watts
  claim if breaks(base, chargers + [charger], position, kind) {
    breaks(base, chargers + [Draw { ..charger, watts }], position, kind)
  }

  flow.one_more_draw(base.cables, chargers, charger, position)
  flow.one_more_draw(base.cables, chargers, Draw { ..charger, watts }, position)
}
