// The terms and lemmas for the claims on a Timetable.
part of timetable

// Each period's grid has just the chargers that are on in it, and the broken limits are listed.
pub spec fn Timetable.is_for(self, day: Day) -> Bool {
  is_tour(day.cables)
    and @grids.size == day.periods.size
    and (every index, period in day.periods {
      @grids[index].is_for(day.baseline(period))
        and @grids[index].chargers == on_at(@chargers, period.slot)
    })
    and timed.lists_broken(@broken, day, day.cables.size)
}
