// The command: reads the files that it's given, and prints a report.
import cli
import cores
import io
import system
import ./bad_input { BadInput }
import ./day { Day }
import ./demand { Cutting, NotRegularFile }
import ./hours { Division, Hours, Slot, Slots, clock_text }
import ./notices
import ./plan { Site }
import ./report
import ./supply { Percent, Supply, Volts }
import ./tables { text_of }
import ./timetable { Timetable }

// Tests proposed car chargers against a year of cable loads.
data Options {
  cables: cli.File,       // CSV with the columns cable, parent, limit_w and milliohms
  demand: cli.File,       // CSV with a row for each quarter hour, and a column for each household
  sites: cli.File,        // CSV with site, cable, watts, priority, and perhaps hours and min_watts
  volts: Volts = 400,     // the nominal voltage
  max_drop: Percent = 6,  // the greatest voltage drop, in percent
  by_cable: Bool,         // report on each cable instead of each site
  hours: Hours?,          // confine --by-cable to these hours, such as 23:30-06:00
  plan_around: Bool,      // let a broken limit stop only the sites that would make it worse
  threads: Threads?,      // use at most N threads
} where by_cable or hours is none, "--hours needs --by-cable"

type Threads = Int where it >= 1, "must be at least 1"

Options is cli.Cli {
  cables as "CABLES",
  demand as "DEMAND",
  sites as "SITES",
  volts as "--volts V",
  max_drop as "--max-drop PERCENT",
  hours as "--hours RANGES"
}

data Failure { exit_code: u8, message: Text }

// Calls `work`, and reports its failure as a problem with `file`.
fn reading<T: Owned>(
  file: cli.File,
  work: fn(Path) -> T fails BadInput | NotRegularFile | io.Error,
) -> T {
  work(file.path()) catch e {
    match e {
      BadInput(bad) => fail Failure { exit_code: 1, message: "{file.path()}: {bad.message}" }
      io.Error(error) => fail Failure { exit_code: 2, message: error.unquoted() }
      NotRegularFile(_) => {
        reason = "the demand must be a regular file, so that threads can read it in parts"
        fail Failure { exit_code: 2, message: "{file.path()}: {reason}" }
      }
    }
  }
}

fn run(options: Options) {
  network = reading(options.cables, path => tables.read_network(text_of(io.read(path))))
  proposals = reading(options.sites, path => tables.read_sites(text_of(io.read(path)), network))
  sites = proposals.sites
  shown = options.hours else Hours.all_day()
  division = Division.new(sites.map(site => site.hours) + [shown])

  if options.threads is some(threads) { cores.at_most(threads) }
  cutting = Cutting.for_cores(cores.count(), division)
  year = reading(options.demand, path => demand.read_file(path, network, division, cutting))
  check_hours_are_covered(year.slots, options.sites, sites, shown)

  supply = Supply { volts: options.volts, max_drop: options.max_drop }
  day = Day {
    cables: network.cables,
    periods: year.periods,
    allowed_drop: supply.allowed_drop(),
    plan_around: options.plan_around,
  }

  var timetable = Timetable.new(day)
  decisions = plan.decide(day, sites, edit timetable)

  if options.by_cable {
    report.cables(network, year, supply, day, timetable, shown, print)
  } else {
    report.sites(network, year, decisions, proposals, print)
  }

  lines = notices.after_report(
    network, year, proposals, division.has_given_hours, day, timetable.broken, decisions,
  )
  for line in lines { tell(line) }
}

// Fails unless the demand has a row at each time of day in the sites' hours, and then in --hours.
fn check_hours_are_covered(covered: Slots, sites_file: cli.File, sites: [Site], shown: Hours) {
  for site in sites {
    if site.hours.first_missing(covered) is some(slot) {
      fail uncovered("{sites_file.path()}: the hours of the site \"{site.name}\"", slot)
    }
  }

  if shown.first_missing(covered) is some(slot) { fail uncovered("the ranges of --hours", slot) }
}

fn uncovered(hours: Str, slot: Slot) -> Failure {
  Failure {
    exit_code: 1,
    message: "{hours} include {clock_text(slot)}, but the demand has no row at that time",
  }
}

fn print(piece: Str) {
  io.write_stdout(piece) catch e {
    fail Failure { exit_code: 3, message: "the report is incomplete: {e.unquoted()}" }
  }
}

fn tell(message: Str) { Log.line("chargers: {system.unquoted_line(message)}") }

fn main() -> u8 {
  options = cli.read<Options>("chargers", reject_repeats: true) catch e { return cli.report(e) }
  run(options) catch failure {
    tell(failure.message)
    return failure.exit_code
  }

  0
}
