// Writes the results as CSV.
import csv
import time
import ./demand { Demand }
import ./grid { Baseline, Grid, Limit, Spare }
import ./network { Network }
import ./peaks { Quarter }
import ./plan { Decision }
import ./supply { Supply }

const spare_columns: List<Text> = ["spare_w", "limiting_cable", "limit", "limit_time"]

pub fn sites(network: Network, demand: Demand, decisions: [Decision]) -> Text {
  var out = csv.Writer.for_programs(',', line_ending: :lf)
  own_columns: List<Text> = ["site", "cable", "watts", "decision"]
  out.write_row(own_columns + spare_columns)
  for decision in decisions {
    own_cells: List<Text> = [
      decision.site.name,
      network.name_at(decision.site.cable),
      "{decision.site.watts}",
      if decision.is_accepted { "accepted" } else { "refused" },
    ]

    out.write_row(own_cells + spare_cells(network, demand, decision.spare))
  }

  out.take_text()
}

// The peaks are the households' alone. The spare capacity is what the accepted sites have left.
pub fn cables(
  network: Network,
  demand: Demand,
  supply: Supply,
  base: Baseline,
  grid: Grid,
) -> Text {
  var out = csv.Writer.for_programs(',', line_ending: :lf)
  own_columns: List<Text> = ["cable", "limit_w", "peak_w", "peak_time", "peak_drop_v", "chargers_w"]
  out.write_row(own_columns + spare_columns)
  for position, spare in grid.spare_everywhere(base) {
    cable = network.cables[position]
    peaks = demand.peaks[position]
    own_cells: List<Text> = [
      network.name_at(position),
      "{cable.limit}",
      "{peaks.load.value}",
      time_text(demand, peaks.load.quarter),
      "{supply.drop_in_volts(peaks.drop.value)}",
      "{grid.chargers_on(position)}",
    ]

    out.write_row(own_cells + spare_cells(network, demand, spare))
  }

  out.take_text()
}

// Returns the lines for standard error. The span shows at a glance if the demand file was cut
// short.
pub fn summary(
  network: Network,
  demand: Demand,
  decisions: [Decision],
  broken: [Limit],
) -> List<Text> {
  var lines = broken.map(limit => {
    place = "the {limit.kind.name} limit of \"{network.name_at(limit.cable)}\""
    "no site can be accepted: households alone break {place} at {limit_time(demand, limit)}"
  })

  accepted = decisions.count(decision => decision.is_accepted).with_commas()
  span = "{demand.quarters.with_noun("quarter hour", "quarter hours")} from {time_text(demand, 0)}"
  lines.push("accepted {accepted} of {decisions.size.with_noun("site", "sites")}, against {span}")
  lines
}

fn spare_cells(network: Network, demand: Demand, spare: Spare) -> List<Text> {
  limit = spare.limit
  ["{spare.watts}", network.name_at(limit.cable), limit.kind.name, limit_time(demand, limit)]
}

// The first quarter hour in which the limit is at its tightest.
fn limit_time(demand: Demand, limit: Limit) -> Text {
  peaks = demand.peaks[limit.cable]
  time_text(demand, match limit.kind {
    :load => peaks.load.quarter
    :export => peaks.export.quarter
    :voltage => peaks.drop.quarter
  })
}

fn time_text(demand: Demand, quarter: Quarter) -> Text {
  "{time.Timestamp.of(demand.time_of(quarter))}"
}
