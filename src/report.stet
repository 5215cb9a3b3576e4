// Writes the results as CSV.
import csv
import time
import ./demand { Demand }
import ./network { Network }

pub fn cables(network: Network, demand: Demand) -> Text {
  var out = csv.Writer.for_programs(',', line_ending: :lf)
  out.write_row(["cable", "limit_w", "peak_w", "peak_time"])
  for position, cable in network.cables {
    peak = demand.peaks[position].load
    out.write_row([
      cable.name,
      "{cable.limit}",
      "{peak.value}",
      "{time.Timestamp.of(demand.time_of(peak.quarter))}",
    ])
  }

  out.take_text()
}
