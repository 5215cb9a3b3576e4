// Writes the results as CSV, and passes them on a piece at a time.
import csv
import ./day { Day }
import ./demand { Demand }
import ./hours { Hours }
import ./network { Network }
import ./plan { Decision }
import ./supply { Supply }
import ./tables { Proposals }
import ./timetable { Spare, Timetable }

const spare_columns: List<Text> = ["spare_w", "limiting_cable", "limit", "limit_time"]

const piece_bytes = 60_000

pub fn sites<E>(
  network: Network,
  demand: Demand,
  decisions: [Decision],
  proposals: Proposals,
  write: fn(Str) fails E,
) {
  var out = csv.Writer.for_programs(',', line_ending: :lf)
  own_columns: List<Text> = ["site", "cable", "watts", "decision"]
  var last_columns = List<Text>()
  if proposals.has_hours_column { last_columns.push("hours") }
  if proposals.has_min_watts_column { last_columns.push("granted_w") }
  out.write_row(own_columns + spare_columns + last_columns)
  for decision in decisions {
    out.write_cell(decision.site.name)
    out.write_cell(network.name_at(decision.site.cable))
    out.write_cell("{decision.site.watts}")
    out.write_cell(decision.outcome().name)
    write_spare(network, demand, decision.spare, edit out)
    if proposals.has_hours_column { out.write_cell(decision.site.hours.as_written()) }
    if proposals.has_min_watts_column { out.write_cell("{decision.granted}") }
    out.end_row()
    if out.pending_bytes() >= piece_bytes { write(out.take_text()) }
  }

  write(out.take_text())
}

// The peaks are the households' alone. The spare capacity is what the granted chargers have left.
// Everything is within `hours`.
pub fn cables<E>(
  network: Network,
  demand: Demand,
  supply: Supply,
  day: Day,
  timetable: Timetable,
  hours: Hours,
  write: fn(Str) fails E,
) {
  proved require timetable.is_for(day)

  var out = csv.Writer.for_programs(',', line_ending: :lf)
  own_columns: List<Text> = ["cable", "limit_w", "peak_w", "peak_time", "peak_drop_v", "chargers_w"]
  out.write_row(own_columns + spare_columns)
  for position, spare in timetable.spare_everywhere(day, hours) {
    peaks = day.peaks_in(hours, position)
    out.write_cell(network.name_at(position))
    out.write_cell("{network.cables[position].limit}")
    out.write_cell("{peaks.load.value}")
    out.write_cell(demand.time_text(peaks.load.quarter))
    out.write_cell("{supply.drop_in_volts(peaks.drop.value)}")
    out.write_cell("{timetable.chargers_on(day, position, hours)}")
    write_spare(network, demand, spare, edit out)
    out.end_row()
    if out.pending_bytes() >= piece_bytes { write(out.take_text()) }
  }

  write(out.take_text())
}

fn write_spare(network: Network, demand: Demand, spare: Spare, edit out: csv.Writer) {
  out.write_cell("{spare.watts}")
  out.write_cell(network.name_at(spare.limit.cable))
  out.write_cell(spare.limit.kind.name)
  out.write_cell(demand.time_text(spare.quarter))
}
