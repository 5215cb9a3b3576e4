// Reads the demand file, and keeps only each cable's peaks.
import io
import ./network { Network }
import ./peaks { Peaks }
import ./rows { BadRow }
import ./sweep { Layout, Sweep }
import ./tables { BadInput }

const quarter_hour = 15m

// `peaks` is in the tour's order.
pub data Demand { start: Moment, quarters: Size, peaks: List<Peaks> }

pub fn Demand.time_of(self, quarter: Size) -> Moment { @start + quarter_hour * quarter }

pub fn read_file(path: Path, network: Network) -> Demand {
  var reader = io.reader(path), line_number = 1
  header = reader.read_line() else fail BadInput { message: "the file is empty" }
  homes = rows.parse_header(header, network) catch e { fail on_line(e, 1) }
  layout = Layout { cables: network.cables, homes }

  var sweeper = Sweep.new(layout), watts = List.filled(homes.size, i32(0))
  var first: Moment? = none, quarters = 0
  while reader.read_line() is some(line) {
    line_number += 1
    if line.is_empty() { continue }
    start = rows.parse_row(line, edit watts) catch e { fail on_line(e, line_number) }
    if not sweep.is_in_range(watts) { fail on_line(too_much(), line_number) }
    if start != (first else start) + quarter_hour * quarters {
      fail on_line(out_of_step(), line_number)
    }

    first = first else start
    sweeper.add(layout, watts)
    quarters += 1
  }

  start = first else fail BadInput { message: "there are no quarter hours" }
  Demand { start, quarters, peaks: sweeper.finish(layout) }
}

fn too_much() -> BadRow {
  BadRow { message: "the households' demand and export add up to more than 2 GW" }
}

fn out_of_step() -> BadRow {
  BadRow { message: "the time isn't 15 minutes after the previous row's" }
}

fn on_line(bad: BadRow, line_number: Int) -> BadInput {
  BadInput { message: "{bad.message}, on line {line_number}" }
}
