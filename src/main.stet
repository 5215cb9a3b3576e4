// The command: reads the files that it's given, and prints a report.
import cli
import io
import system
import ./demand
import ./report
import ./tables { BadInput }

// Tests proposed car chargers against a year of cable loads.
data Options {
  cables: cli.File,  // CSV with the columns cable, parent, limit_w and milliohms
  demand: cli.File,  // CSV with a row for each quarter hour, and a column for each household
}

Options is cli.Cli { cables as "CABLES", demand as "DEMAND" }

data Failure { exit_code: u8, message: Text }

// Calls `work`, and reports its failure as a problem with `file`.
fn reading<T: Owned>(file: cli.File, work: fn(Path) -> T fails BadInput | io.Error) -> T {
  work(file.path()) catch e {
    match e {
      BadInput(bad) => fail Failure { exit_code: 1, message: "{file.path()}: {bad.message}" }
      io.Error(error) => fail Failure { exit_code: 2, message: error.unquoted() }
    }
  }
}

fn run(options: Options) {
  network = reading(options.cables, path => tables.read_network(io.read_text(path)))
  year = reading(options.demand, path => demand.read_file(path, network))
  io.write_stdout(report.cables(network, year)) catch e {
    fail Failure { exit_code: 3, message: "the report is incomplete: {e.unquoted()}" }
  }
}

fn main() -> u8 {
  options = cli.read<Options>("chargers") catch e { return cli.report(e) }
  run(options) catch failure {
    return io.report(failure.exit_code, "chargers: {system.unquoted_line(failure.message)}")
  }

  0
}
