// What it means for limits to hold with some chargers on, and for a spare capacity to be exact, in
// one period of the day. These are only for claims, and share nothing with the planner.
import ./flow { Draw, amount, drop, households_in, load, shared_resistance }
import ./grid { Baseline, Kind, Limit, Room }
import ./peaks { Measure, Row }
import ./tour { is_beneath, is_tour }

// Says whether the chargers, on top of the households' peaks, break a limit.
pub spec fn breaks(base: Baseline, chargers: [Draw], position: Int, kind: Kind) -> Bool {
  cable = base.cables.get(position) else return false
  peaks = base.peaks.get(position) else return false
  match kind {
    :load => peaks.load.value + load(base.cables, chargers, position) > cable.limit
    :export => peaks.export.value > cable.limit
    :voltage => peaks.drop.value + drop(base.cables, chargers, position) > base.allowed_drop
  }
}

pub spec fn all_hold(base: Baseline, chargers: [Draw]) -> Bool {
  every position in 0..base.cables.size {
    every kind: Kind { not breaks(base, chargers, position, kind) }
  }
}

// Says whether the chargers break a limit that held, or add to one that the households break.
pub spec fn harms(base: Baseline, chargers: [Draw], position: Int, kind: Kind) -> Bool {
  if not breaks(base, [], position, kind) { return breaks(base, chargers, position, kind) }

  match kind {
    :load => load(base.cables, chargers, position) != 0
    :export => false
    :voltage => drop(base.cables, chargers, position) != 0
  }
}

pub spec fn are_harmless(base: Baseline, chargers: [Draw]) -> Bool {
  every position in 0..base.cables.size {
    every kind: Kind { not harms(base, chargers, position, kind) }
  }
}

// Says whether a site on `cable` bears on a limit of the cable at `position`.
pub spec fn bears_on(base: Baseline, cable: Int, position: Int, kind: Kind) -> Bool {
  match kind {
    :load => is_beneath(base.cables, cable, position)
    :export => false
    :voltage => shared_resistance(base.cables, cable, position) > 0
  }
}

pub spec fn bears_on_broken(base: Baseline, cable: Int) -> Bool {
  any position in 0..base.cables.size {
    any kind: Kind {
      bears_on(base, cable, position, kind) and breaks(base, [], position, kind)
    }
  }
}

// The greatest load, export or drop that a limit applies to. Export is with the chargers off.
pub spec fn level(base: Baseline, chargers: [Draw], limit: Limit) -> Int {
  peaks = base.peaks.get(limit.cable) else return 0
  match limit.kind {
    :load => peaks.load.value + load(base.cables, chargers, limit.cable)
    :export => peaks.export.value
    :voltage => peaks.drop.value + drop(base.cables, chargers, limit.cable)
  }
}

// When that level is reached.
pub spec fn peak_quarter(base: Baseline, limit: Limit) -> Int {
  peaks = base.peaks.get(limit.cable) else return 0
  peaks.of(measure_of(limit.kind)).quarter
}

// That many watts fit beside `chargers`, and one more breaks or worsens the limit that's named.
// It's below zero just if a limit that the households break stops the site, and then it names one.
pub spec fn is_exact(room: Room, base: Baseline, chargers: [Draw], cable: Int) -> Bool {
  (watts, limit) = (max(room.watts, 0), room.limit)
  are_harmless(base, chargers + [Draw { cable, watts }])
    and harms(base, chargers + [Draw { cable, watts: watts + 1 }], limit.cable, limit.kind)
    and bears_on(base, cable, limit.cable, limit.kind)
    and if room.watts < 0 {
      breaks(base, [], limit.cable, limit.kind)
    } else {
      not bears_on_broken(base, cable)
    }
}

// Says whether a limit is broken in one quarter hour, with no thought of peaks. Export is with the
// chargers off.
pub spec fn breaks_in(
  row: Row,
  homes: [u32],
  base: Baseline,
  chargers: [Draw],
  position: Int,
  kind: Kind,
) -> Bool {
  cable = base.cables.get(position) else return false
  households = households_in(row, homes)
  match kind {
    :load => load(base.cables, households + chargers, position) > cable.limit
    :export => load(base.cables, households, position) < -cable.limit
    :voltage => drop(base.cables, households + chargers, position) > base.allowed_drop
  }
}

pub spec fn hold_in_every_row(rows: [Row], homes: [u32], base: Baseline, chargers: [Draw]) -> Bool {
  every row in rows {
    every position in 0..base.cables.size {
      every kind: Kind { not breaks_in(row, homes, base, chargers, position, kind) }
    }
  }
}

// Planning on the peaks is the same as planning on every quarter hour.
pub proof fn peaks_stand_for_every_row(
  rows: [Row],
  homes: [u32],
  base: Baseline,
  chargers: [Draw],
) {
  require flow.are_peaks(base.peaks, base.cables, homes, rows)
  claim all_hold(base, chargers) == hold_in_every_row(rows, homes, base, chargers)

  prove every position in 0..base.cables.size {
    every kind: Kind {
      breaks(base, chargers, position, kind)
        == any row in rows { breaks_in(row, homes, base, chargers, position, kind) }
    }
  } by {
    peak_stands_for_every_row(rows, homes, base, chargers, position, kind)
  }
}

// A limit that's broken at its peak is really broken, in that peak's quarter hour.
pub proof fn peak_stands_for_every_row(
  rows: [Row],
  homes: [u32],
  base: Baseline,
  chargers: [Draw],
  position: Int,
  kind: Kind,
) {
  require flow.are_peaks(base.peaks, base.cables, homes, rows), 0 <= position < base.cables.size

  spec peak = base.peaks[position].of(measure_of(kind))
  claim if breaks(base, chargers, position, kind) {
    any row in rows {
      row.quarter == peak.quarter and breaks_in(row, homes, base, chargers, position, kind)
    }
  } else {
    every row in rows { not breaks_in(row, homes, base, chargers, position, kind) }
  }

  prove every row in rows {
    households = households_in(row, homes)
    load(base.cables, households + chargers, position)
        == load(base.cables, households, position) + load(base.cables, chargers, position)
      and drop(base.cables, households + chargers, position)
        == drop(base.cables, households, position) + drop(base.cables, chargers, position)
  } by {
    flow.draws_add_up(base.cables, households_in(row, homes), chargers, position)
  }
}

pub spec fn measure_of(kind: Kind) -> Measure {
  match kind {
    :load => :load
    :export => :export
    :voltage => :drop
  }
}

// With the chargers on, a load, an export or a drop is within its limit, or no greater than it is
// with them off.
spec fn is_no_worse_in(
  row: Row,
  homes: [u32],
  base: Baseline,
  chargers: [Draw],
  position: Int,
  measure: Measure,
) -> Bool {
  cable = base.cables.get(position) else return false
  households = households_in(row, homes)
  allowed = if measure is :drop { base.allowed_drop } else { Int(cable.limit) }
  amount(measure, base.cables, households + chargers, position)
    <= max(allowed, amount(measure, base.cables, households, position))
}

pub spec fn harm_no_row(rows: [Row], homes: [u32], base: Baseline, chargers: [Draw]) -> Bool {
  every row in rows {
    every position in 0..base.cables.size {
      every measure: Measure {
        is_no_worse_in(row, homes, base, chargers, position, measure)
      }
    }
  }
}

// What's harmless at the peaks is harmless in every quarter hour.
pub proof fn harmless_in_every_row(rows: [Row], homes: [u32], base: Baseline, chargers: [Draw]) {
  require flow.are_peaks(base.peaks, base.cables, homes, rows), are_harmless(base, chargers)
  require every charger in chargers { charger.watts >= 0 }
  claim harm_no_row(rows, homes, base, chargers)

  prove every row in rows {
    every position in 0..base.cables.size {
      every measure: Measure {
        is_no_worse_in(row, homes, base, chargers, position, measure)
      }
    }
  } by {
    flow.draws_add_up(base.cables, households_in(row, homes), chargers, position)
    prove load(base.cables, chargers, position) >= 0
  }
}

// If a charger would be harmless with more watts, it's harmless as it is.
pub proof fn less_is_harmless(base: Baseline, chargers: [Draw], charger: Draw, watts: Int) {
  require is_tour(base.cables), are_harmless(base, chargers), 0 <= charger.watts <= watts
  claim if are_harmless(base, chargers + [Draw { ..charger, watts }]) {
    are_harmless(base, chargers + [charger])
  }

  if are_harmless(base, chargers + [Draw { ..charger, watts }]) {
    prove every position in 0..base.cables.size {
      every kind: Kind { not harms(base, chargers + [charger], position, kind) }
    } by {
      more_still_harms(base, chargers, charger, watts, position, kind)
    }
  }
}

proof fn more_still_harms(
  base: Baseline,
  chargers: [Draw],
  charger: Draw,
  watts: Int,
  position: Int,
  kind: Kind,
) {
  require is_tour(base.cables), 0 <= charger.watts <= watts
  require not harms(base, chargers, position, kind)
  claim if harms(base, chargers + [charger], position, kind) {
    harms(base, chargers + [Draw { ..charger, watts }], position, kind)
  }

  flow.one_more_draw(base.cables, chargers, charger, position)
  flow.one_more_draw(base.cables, chargers, Draw { ..charger, watts }, position)
}

// A watt that's too many in one period is too many in another, where the limit is at least as
// tight.
pub proof fn harm_carries_over(
  room: Room,
  base: Baseline,
  chargers: [Draw],
  other: Baseline,
  others: [Draw],
  cable: Int,
) {
  spec limit = room.limit
  spec charger = Draw { cable, watts: max(room.watts, 0) + 1 }

  require is_tour(base.cables), is_exact(room, base, chargers, cable)
  require other.cables == base.cables, other.allowed_drop == base.allowed_drop
  require other.cables.size <= other.peaks.size
  require are_harmless(base, chargers), are_harmless(other, others)
  require level(base, chargers, limit) <= level(other, others, limit)

  claim harms(other, others + [charger], limit.cable, limit.kind)
  claim bears_on(other, cable, limit.cable, limit.kind)
  claim room.watts >= 0 or breaks(other, [], limit.cable, limit.kind)

  flow.nothing_drawn(base.cables)
  flow.one_more_draw(base.cables, chargers, charger, limit.cable)
  flow.one_more_draw(base.cables, others, charger, limit.cable)
}
