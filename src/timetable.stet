// The room that's left in every period of the day, as chargers are connected for their hours.
part timetable_proofs

import ./day { Day }
import ./flow { load }
import ./grid { Descent, Grid, Limit, Room }
import ./hours { Hours }
import ./peaks { Peak, Quarter }
import ./timed { Charger, are_harmless, is_exact, on_at }
import ./tour { is_tour }

// The most that one more charger could draw throughout its hours, a limit that another watt would
// break or worsen, and the first quarter hour in which that limit is at its tightest.
pub data Spare { watts: Int, limit: Limit, quarter: Quarter }

pub type Timetable {
  grids: List<Grid>,                 // One for each period.
  pub readonly broken: List<Limit>,  // The limits that the households break by themselves.
  pub readonly chargers: ProofOnly<List<Charger>> = proof_only([]),
}

pub fn Timetable.new(day: Day) -> Timetable {
  proved require is_tour(day.cables)
  claim result.is_for(day) and result.chargers == []

  grids = day.periods.map(period => Grid.new(day.baseline(period)))
  Timetable { grids, broken: day.broken_limits() }
}

// Returns what every site gets, if a broken limit leaves no spare capacity anywhere.
fn Timetable.blocked(self, day: Day) -> Spare? {
  if day.plan_around { return none }

  limit = try @broken.first()
  Spare { watts: 0, limit, quarter: day.peak_quarter(limit, Hours.all_day()) }
}

// Returns the spare capacity at the far end of the cable at `position`.
pub fn Timetable.spare_at(self, day: Day, position: Size, hours: Hours) -> Spare {
  proved require @is_for(day)
  claim is_exact(result, day, @chargers, position, hours)

  if @blocked(day) is some(spare) { return spare }

  within = periods_within(day, hours)
  room = least_room(@descend_to(day, within, position))

  // In a single period, the chargers can't move the peak, so there's no need for a second walk.
  quarter = if within.size == 1 {
    day.peak_quarter(room.limit, hours)
  } else {
    @tightest_quarter(day, within, room.limit, @descend_to(day, within, room.limit.cable))
  }

  Spare { watts: room.spare_watts(), limit: room.limit, quarter }
}

// Returns `spare_at` for every cable, with one pass for each period.
pub fn Timetable.spare_everywhere(self, day: Day, hours: Hours) -> List<Spare> {
  proved require @is_for(day)
  claim result.size == day.cables.size
  claim every position, spare in result { is_exact(spare, day, @chargers, position, hours) }

  if @blocked(day) is some(spare) { return List.filled(day.cables.size, spare) }

  within = periods_within(day, hours)
  passes = within.map(index => @grids[index].descend_everywhere(day.baseline(day.periods[index])))
  List.filled_by(day.cables.size, position => {
    room = least_room(passes.map(pass => pass[position]))
    quarter = @tightest_quarter(day, within, room.limit, passes.map(pass => pass[room.limit.cable]))
    Spare { watts: room.spare_watts(), limit: room.limit, quarter }
  })
}

// Returns the index of each period in which a charger with these hours is on.
fn periods_within(day: Day, hours: Hours) -> List<Size> {
  var within = List<Size>()
  for index, period in day.periods {
    if hours.has(period.slot) { within.push(index) }
  }

  within
}

fn Timetable.descend_to(self, day: Day, within: [Size], position: Size) -> List<Descent> {
  proved require @is_for(day)

  within.map(index => @grids[index].descend_to(day.baseline(day.periods[index]), position))
}

fn least_room(descents: [Descent]) -> Room {
  require not descents.is_empty()

  var least = descents[0].room
  for descent in descents {
    if descent.room.is_less_than(least) { least = descent.room }
  }

  least
}

// `descents` lead to the limit's cable, in each of the periods `within`.
fn Timetable.tightest_quarter(
  self,
  day: Day,
  within: [Size],
  limit: Limit,
  descents: [Descent],
) -> Quarter {
  var greatest = Peak {}
  for at, index in within {
    peaks = day.periods[index].peaks[limit.cable]
    chargers_load = @grids[index].chargers_on(limit.cable)
    greatest.include(limit.peak(peaks, chargers_load, descents[at].chargers_drop))
  }

  greatest.quarter
}

// Returns the most that the chargers beneath the cable at `position` draw at once, within `hours`.
pub fn Timetable.chargers_on(self, day: Day, position: Size, hours: Hours) -> Int {
  proved require @is_for(day)
  claim every period in day.periods {
    if hours.has(period.slot) {
      load(day.cables, on_at(@chargers, period.slot), position) <= result
    }
  }

  claim any period in day.periods {
    hours.has(period.slot) and load(day.cables, on_at(@chargers, period.slot), position) == result
  }

  periods_within(day, hours).map(index => @grids[index].chargers_on(position)).max()
    else panic("the demand covers the hours")
}

// Adds a charger at the far end of the cable at `position`.
pub fn Timetable.connect(edit self, day: Day, position: Size, watts: Int, hours: Hours) {
  spec both = old @chargers + [Charger { cable: position, watts, hours }]
  proved require @is_for(day) and watts >= 0 and are_harmless(day, both)
  claim @is_for(day) and @chargers == both

  for index, period in day.periods {
    if hours.has(period.slot) { @grids[index].connect(day.baseline(period), position, watts) }
  }

  @chargers = proof_only(both)
}
