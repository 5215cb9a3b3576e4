// The terms and lemmas for the claims on a Timetable.
part of timetable

// Each period's grid has just the chargers that are on in it, and the broken limits are listed.
pub spec fn Timetable.is_for(self, day: Day) -> Bool {
  is_tour(day.cables)
    and @grids.size == day.periods.size
    and (every index, period in day.periods {
      @grids[index].is_for(day.baseline(period))
        and @grids[index].chargers == on_at(@chargers, period.slot)
    })
    and day_terms.lists_broken(@broken, day, day.cables.size)
}

// It's the chargers' greatest load on a cable in the periods within `hours`, if there are any.
pub spec fn Timetable.is_most(
  self,
  most: Int?,
  day: Day,
  periods: [Period],
  cable: Int,
  hours: Hours,
) -> Bool {
  watts = most else return every period in periods { not hours.has(period.slot) }
  (every period in periods {
    not hours.has(period.slot) or load(day.cables, on_at(@chargers, period.slot), cable) <= watts
  })
    and any period in periods {
      hours.has(period.slot) and load(day.cables, on_at(@chargers, period.slot), cable) == watts
    }
}

// It has the index of each period that's within `hours`, and no other.
spec fn lists_periods(within: [Size], periods: [Period], hours: Hours) -> Bool {
  (every index in within { index < periods.size and hours.has(periods[index].slot) })
    and every index, period in periods {
      if hours.has(period.slot) {
        any listed in within { listed == index }
      }
    }
}

// They lead to `cable`, in each of the periods `within`.
spec fn Timetable.are_descents(
  self,
  day: Day,
  within: [Size],
  descents: [Descent],
  cable: Int,
) -> Bool {
  descents.size == within.size and every at, index in within {
    day.periods.get(index) is some(period)
      and descents[at].is_right(day.baseline(period), on_at(@chargers, period.slot), cable)
  }
}

// If it has passes, they lead to every cable, in each of the periods `within`.
spec fn Timetable.is_source(self, day: Day, within: [Size], source: Source) -> Bool {
  :passes(passes) = source else return true
  passes.size == within.size and every at, index in within {
    day.periods.get(index) is some(period) and every cable, descent in passes[at] {
      descent.is_right(day.baseline(period), on_at(@chargers, period.slot), cable)
    }
  }
}

spec fn is_least(room: Room, descents: [Descent]) -> Bool {
  (any descent in descents { descent.room == room })
    and every descent in descents { room.watts <= descent.room.watts }
}

spec fn Timetable.level_in(self, day: Day, index: Int, limit: Limit) -> Int {
  opaque

  period = day.periods.get(index) else return 0
  period_terms.level(day.baseline(period), on_at(@chargers, period.slot), limit)
}

spec fn quarter_in(day: Day, index: Int, limit: Limit) -> Int {
  opaque

  period = day.periods.get(index) else return 0
  period_terms.peak_quarter(day.baseline(period), limit)
}

// One of the periods `within` reaches `level` in `quarter`, and none passes it or gets there
// sooner.
spec fn Timetable.is_greatest(
  self,
  day: Day,
  within: [Size],
  limit: Limit,
  level: Int,
  quarter: Int,
) -> Bool {
  (any index in within {
    @level_in(day, index, limit) == level and quarter_in(day, index, limit) == quarter
  })
    and every index in within {
      reached = @level_in(day, index, limit)
      reached < level or (reached == level and quarter_in(day, index, limit) >= quarter)
    }
}

spec fn Timetable.is_tightest(self, day: Day, within: [Size], limit: Limit, quarter: Int) -> Bool {
  any index in within {
    @is_greatest(day, within, limit, @level_in(day, index, limit), quarter)
  }
}

// The room fits in every period within `hours`, and is exact in one of them.
spec fn Timetable.is_room(self, day: Day, room: Room, cable: Int, hours: Hours) -> Bool {
  opaque

  are_harmless(day, @chargers + [Charger { cable, watts: max(room.watts, 0), hours }])
    and (room.watts < 0 or not day_terms.is_stopped(day, cable, hours))
    and any period in day.periods {
      hours.has(period.slot)
        and period_terms.is_exact(room, day.baseline(period), on_at(@chargers, period.slot), cable)
    }
}

proof fn least_room_is_exact(
  timetable: Timetable,
  day: Day,
  within: [Size],
  hours: Hours,
  descents: [Descent],
  room: Room,
  cable: Int,
) {
  require timetable.is_for(day), lists_periods(within, day.periods, hours)
  require timetable.are_descents(day, within, descents, cable), is_least(room, descents)
  claim timetable.is_room(day, room, cable, hours)

  charger = Charger { cable, watts: max(room.watts, 0), hours }
  day_terms.one_more_charger(timetable.chargers, charger)
  prove every at, index in within {
    period = day.periods[index]
    period_terms.are_harmless(
      day.baseline(period),
      on_at(timetable.chargers, period.slot) + [charger.draw()],
    )
  } by {
    period = day.periods[index]
    period_terms.less_is_harmless(
      day.baseline(period),
      on_at(timetable.chargers, period.slot),
      charger.draw(),
      max(descents[at].room.watts, 0),
    )
  }
}

// The period with the least room needn't be the one in which its limit is tightest, since rooms are
// rounded down. But a watt that's too many in the first is too many in the second.
proof fn spare_is_exact(
  timetable: Timetable,
  day: Day,
  within: [Size],
  hours: Hours,
  room: Room,
  spare: Spare,
  cable: Int,
) {
  require timetable.is_for(day),
    not day_terms.is_blocked(day),
    lists_periods(within, day.periods, hours)
  require timetable.is_room(day, room, cable, hours)
  require timetable.is_tightest(day, within, room.limit, spare.quarter)
  require spare.watts == max(room.watts, 0), spare.limit == room.limit
  claim is_exact(spare, day, timetable.chargers, cable, hours)

  chargers = timetable.chargers
  day_terms.one_more_charger(chargers, Charger { cable, watts: spare.watts + 1, hours })
  prove any period in day.periods {
    day_terms.is_worst(period, spare.quarter, room.limit, day, chargers, hours)
  }

  least = day.periods.first_where(
    period => hours.has(period.slot)
      and period_terms.is_exact(room, day.baseline(period), on_at(chargers, period.slot), cable)
  ) else return
  worst = day.periods.first_where(
    period => day_terms.is_worst(period, spare.quarter, room.limit, day, chargers, hours)
  ) else return
  period_terms.harm_carries_over(
    room,
    day.baseline(least),
    on_at(chargers, least.slot),
    day.baseline(worst),
    on_at(chargers, worst.slot),
    cable,
  )
}
