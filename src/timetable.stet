// The room that's left in every period of the day, as chargers are connected for their hours.
part timetable_proofs

import ./day { Day }
import ./day_terms { Charger, are_harmless, is_exact, on_at }
import ./flow { Draw, load }
import ./grid { Descent, Grid, Limit, Room }
import ./hours { Hours }
import ./peaks { Peak, Period, Quarter }
import ./period_terms
import ./tour { is_tour }

// The most that one more charger could draw throughout its hours, a limit that another watt would
// break or worsen, and the first quarter hour in which that limit is at its tightest.
pub data Spare { watts: Int, limit: Limit, quarter: Quarter }

pub type Timetable {
  grids: List<Grid>,                 // One for each period.
  pub readonly broken: List<Limit>,  // The limits that the households break by themselves.
  pub readonly chargers: ProofOnly<List<Charger>> = proof_only([]),
}

// Where descents come from. For one site it's quicker to walk down its path. For every cable, it's
// quicker to make one pass over the network in each period, and look them up there.
type Source = walk | passes(List<List<Descent>>)

pub fn Timetable.new(day: Day) -> Timetable {
  proved require is_tour(day.cables)
  claim result.is_for(day) and result.chargers == []

  grids = day.periods.map(period => Grid.new(day.baseline(period)))
  Timetable { grids, broken: day.broken_limits() }
}

// Returns what every site gets, if a broken limit leaves no spare capacity anywhere.
fn Timetable.blocked(self, day: Day) -> Spare? {
  proved require @is_for(day)
  claim (result is not none) == day_terms.is_blocked(day)
  claim if result is some(spare) {
    spare.watts == 0 and day_terms.is_broken_at(day, spare.limit, spare.quarter)
  }

  if day.plan_around { return none }

  limit = try @broken.first()
  Spare { watts: 0, limit, quarter: day.peak_quarter(limit) }
}

// Returns the spare capacity at the far end of the cable at `position`.
pub fn Timetable.spare_at(self, day: Day, position: Size, hours: Hours) -> Spare {
  proved require @is_for(day)
  claim is_exact(result, day, @chargers, position, hours)

  if @blocked(day) is some(spare) { return spare }

  @spare_from(day, hours, periods_within(day, hours), :walk, position)
}

// Returns `spare_at` for every cable, with one pass for each period.
pub fn Timetable.spare_everywhere(self, day: Day, hours: Hours) -> List<Spare> {
  proved require @is_for(day)
  claim result.size == day.cables.size
  claim every position, spare in result { is_exact(spare, day, @chargers, position, hours) }

  if @blocked(day) is some(spare) { return List.filled(day.cables.size, spare) }

  within = periods_within(day, hours)
  passes = within.map(index => @grids[index].descend_everywhere(day.baseline(day.periods[index])))
  source = Source.passes(passes)
  var spares = List<Spare>()
  spares.reserve(day.cables.size)
  for position in 0..day.cables.size {
    spares.push(@spare_from(day, hours, within, source, position))
  }

  spares
}

// Returns the spare capacity at `position`, when no broken limit blocks every site.
fn Timetable.spare_from(
  self,
  day: Day,
  hours: Hours,
  within: [Size],
  source: Source,
  position: Size,
) -> Spare {
  proved require @is_for(day) and not day_terms.is_blocked(day)
  proved require lists_periods(within, day.periods, hours) and @is_source(day, within, source)
  claim is_exact(result, day, @chargers, position, hours)

  descents = @descend_to(day, within, source, position)
  room = least_room(descents)
  proof least_room_is_exact(self, day, within, hours, descents, room, position)

  // Chargers can change which period has a limit's peak, but not when a period's own peak comes.
  limit = room.limit
  quarter = match within {
    [only] => limit.peak(day.periods[only].peaks[limit.cable]).quarter
    else => @tightest_quarter(day, within, limit, @descend_to(day, within, source, limit.cable))
  }

  spare = Spare { watts: room.spare_watts(), limit, quarter }
  proof spare_is_exact(self, day, within, hours, room, spare, position)
  spare
}

// Returns the index of each period in which a charger with these hours is on.
fn periods_within(day: Day, hours: Hours) -> List<Size> {
  claim lists_periods(result, day.periods, hours)

  var within = List<Size>()
  for index, period in day.periods {
    if hours.has(period.slot) { within.push(index) }
  }

  within
}

// Returns the descent to the cable at `position`, in each of the periods `within`.
fn Timetable.descend_to(
  self,
  day: Day,
  within: [Size],
  source: Source,
  position: Size,
) -> List<Descent> {
  proved require @is_for(day) and @is_source(day, within, source)
  claim @are_descents(day, within, result, position)

  match source {
    :walk =>
      within.map(index => @grids[index].descend_to(day.baseline(day.periods[index]), position))
    :passes(passes) => passes.map(pass => pass[position])
  }
}

fn least_room(descents: [Descent]) -> Room {
  require not descents.is_empty()
  claim is_least(result, descents)

  var least = descents[0].room
  for descent in descents {
    if descent.room.is_tighter_than(least) { least = descent.room }
  }

  least
}

// `descents` lead to the limit's cable, in each of the periods `within`.
fn Timetable.tightest_quarter(
  self,
  day: Day,
  within: [Size],
  limit: Limit,
  descents: [Descent],
) -> Quarter {
  proved require @is_for(day) and @are_descents(day, within, descents, limit.cable)
  claim within.is_empty() or @is_tightest(day, within, limit, result)

  var greatest = Peak {}
  for at, index in within {
    invariant if at == 0 {
      greatest == Peak {}
    } else {
      @is_greatest(day, within[..at], limit, greatest.value, greatest.quarter)
    }

    peaks = day.periods[index].peaks[limit.cable]
    chargers_load = @grids[index].chargers_on(limit.cable)
    peak = limit.peak(peaks, chargers_load, descents[at].chargers_drop)
    prove peak.value == @level_in(day, index, limit)
      and peak.quarter == quarter_in(day, index, limit)
    greatest.include(peak)
  }

  greatest.quarter
}

// Returns the most that the chargers beneath the cable at `position` draw at once, within `hours`.
pub fn Timetable.chargers_on(self, day: Day, position: Size, hours: Hours) -> Int {
  proved require @is_for(day)
  claim @is_most(result, day, day.periods, position, hours)

  var most: Int? = none
  for index, period in day.periods {
    invariant @is_most(most, day, day.periods[..index], position, hours)

    if not hours.has(period.slot) { continue }

    watts = @grids[index].chargers_on(position)
    most = max(most else watts, watts)
  }

  most else panic("the demand covers the hours")
}

// Adds a charger at the far end of the cable at `position`.
pub fn Timetable.connect(edit self, day: Day, position: Size, watts: Int, hours: Hours) {
  spec both = old @chargers + [Charger { cable: position, watts, hours }]
  proved require @is_for(day) and watts >= 0 and are_harmless(day, both)
  claim @is_for(day) and @chargers == both

  proof day_terms.one_more_charger(@chargers, Charger { cable: position, watts, hours })
  for index, period in day.periods {
    invariant every at, each in day.periods {
      @grids[at].is_for(day.baseline(each))
        and @grids[at].chargers == on_at(if at < index { both } else { old @chargers }, each.slot)
    }

    if hours.has(period.slot) { @grids[index].connect(day.baseline(period), position, watts) }
  }

  @chargers = proof_only(both)
}
