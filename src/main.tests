// These tests run the real main on a simulated machine.
import random
import server/scenarios { CommandResult, run_command, start_command, write_file }
import ./command/harness { Files, usual }
import ./model { Tariff, Town }

// Runs `scene` on a machine that has the command and these files.
pub fn with_machine(files: [(Str, [u8])], scene: fn()) {
  scenarios.run(main, autostart: false, files: files, scene)
}

const cables_csv = """
  cable,parent,limit_w,milliohms
  main,,100000,10
  elm,main,30000,50
  oak,main,60000,200

  """

// The clocks go back between the first two rows.
const demand_csv = """
  time,elm,oak,elm
  2026-10-25T01:45:00+01:00,5000,1000,3000
  2026-10-25T01:00:00+00:00,2000,9000,1000
  2026-10-25T01:15:00+00:00,-4000,9000,500

  """

const sites_csv = """
  site,cable,watts,priority
  late,elm,1,9
  school,elm,22000,2
  depot,oak,50000,1
  shop,oak,11000,2

  """

fn with_tool(scene: fn()) {
  files = [("cables", cables_csv.bytes), ("demand", demand_csv.bytes), ("sites", sites_csv.bytes)]
  scenarios.run(main, autostart: false, files: files, scene)
}

const short_year = "chargers: warning: the demand covers less than a year, so it may miss the peak"

// Worked by hand. 6% of 400 V allows 9,600,000 W·mΩ. At 01:00 oak's households use 1,920,000 of
// that, and each watt there adds 210. The school then adds 220,000 more, in the main cable.
const usual_result = CommandResult {
  stdout: """
    site,cable,watts,decision,spare_w,limiting_cable,limit,limit_time
    depot,oak,50000,refused,36571,oak,voltage,2026-10-25T01:00:00Z
    school,elm,22000,accepted,22000,elm,load,2026-10-25T00:45:00Z
    shop,oak,11000,accepted,35523,oak,voltage,2026-10-25T01:00:00Z
    late,elm,1,refused,0,elm,load,2026-10-25T00:45:00Z

    """,
  stderr: """
    {short_year}
    chargers: accepted 2 of 4 sites, against 3 quarter hours from 2026-10-25T00:45:00Z

    """,
}

fn number(cell: Str) -> Int { cell.to_int() else panic("the cell is a number") }

// Writes the town's files with random sites, and returns each one's priority, index, cable and
// watts.
fn write_with_sites(town: Town, edit rng: random.Rng) -> List<(Int, Int, Int, Int)> {
  var sites = "site,cable,watts,priority\n", proposed = List<(Int, Int, Int, Int)>()
  for index in 0..rng.below(8) {
    (priority, cable, watts) =
      (rng.below(4) - 1, rng.below(town.lines.size), 500 * (1 + rng.below(20)))
    sites.add("s{index},c{cable},{watts},{priority}\n")
    proposed.push((priority, index, cable, watts))
  }

  write_file("cables", town.cables_csv())
  write_file("demand", town.demand_csv())
  write_file("sites", sites)
  proposed
}

// Runs the tool on a random town, and replays its decisions in the model.
fn expect_model_decisions(seed: u32) {
  var rng = random.new(seed)
  var town = model.random_town(edit rng, 3)
  percent = rng.below(11)
  allowed_drop = 400 * 400 * percent * 1_000_000 / 100
  proposed = write_with_sites(town, edit rng)
  result = run_command("cables demand sites --max-drop {percent}")
  rows = result.stdout.lines()
  expect result.exit_code == 0 and rows.size == 1 + proposed.size

  for turn, (_, index, cable, watts) in proposed.sorted() {
    fits = town.broken(allowed_drop).is_empty()
      and town.with_charger(cable, watts).broken(allowed_drop).is_empty()
    row = rows[1 + turn]
    expect row.starts_with("s{index},c{cable},{watts},{if fits { "accepted" } else { "refused" }},")
    cells = row.split(',').list()
    town.expect_spare(allowed_drop, cable, number(cells[4]), "{cells[5]} {cells[6]}")
    if fits { town = town.with_charger(cable, watts) }
  }
}

test "the decisions are the plain model's" (seed: u32) with scenarios {
  with_tool(() => expect_model_decisions(seed))
}

fn expect_model_decisions_around(seed: u32) {
  var rng = random.new(seed)
  town = model.crowded_town(edit rng)
  tenths = rng.below(10)
  allowed_drop = 400 * 400 * tenths * 1_000_000 / 1000
  proposed = write_with_sites(town, edit rng)
  command = "cables demand sites --max-drop 0.{tenths}"
  result = run_command("{command} --plan-around")
  rows = result.stdout.lines()
  expect result.exit_code == 0 and rows.size == 1 + proposed.size

  broken = town.broken(allowed_drop)
  expect result.stderr.count("chargers: households alone break") == broken.size
  if broken.is_empty() { expect result == run_command(command) }

  var planned = town
  for turn, (_, index, cable, watts) in proposed.sorted() {
    fits = town.harmed(planned.with_charger(cable, watts), allowed_drop).is_empty()
    row = rows[1 + turn]
    expect row.starts_with("s{index},c{cable},{watts},{if fits { "accepted" } else { "refused" }},")
    cells = row.split(',').list()
    (spare, limit) = (number(cells[4]), "{cells[5]} {cells[6]}")
    town.expect_spare_around(planned, allowed_drop, cable, spare, limit)
    if fits { planned = planned.with_charger(cable, watts) }
  }
}

test "with --plan-around, the decisions are the plain model's" (seed: u32) with scenarios {
  with_tool(() => expect_model_decisions_around(seed))
}

test "an option that's out of range exits with 2" with scenarios {
  option = each("--volts 0", "--volts 1000001", "--max-drop 100.01", "--max-drop -1", "--threads 0")
  result = usual.run(option)
  expect result.exit_code == 2 and result.stdout == ""
}

test "an option that's given twice exits with 2, and is named" with scenarios {
  (name, options) = each(
    ("--hours", "--by-cable --hours 00:30-00:45 --hours 00:45-01:00"),
    ("--hours", "--hours= --by-cable --hours="),
    ("--volts", "--volts 230 --volts=230"),
    ("--max-drop", "--max-drop=6 --max-drop 5"),
    ("--threads", "--threads 1 --volts 230 --threads 1"),
  )

  files = Files {
    ..usual,
    demand: "time,elm\n2026-01-15T00:30:00Z,9000\n2026-01-15T00:45:00Z,1000\n",
  }

  files.on_disk(() => {
    result = run_command("{options} cables demand sites")
    expect result.exit_code == 2 and result.stdout == ""
    expect result.stderr.starts_with("chargers: {name} was given twice")
  })
}

test "a report that can't be written exits with 3" with scenarios {
  usual.on_disk(() => {
    process = start_command("cables demand sites")
    process.close_output()
    expect process.wait_for_exit(1m) == 3
  })
}

// Returns the report of a run that succeeds.
fn report_with(options: Str) -> Text {
  result = run_command("cables demand sites {options}")
  expect result.exit_code == 0
  result.stdout
}

const hours_header = "site,cable,watts,priority,hours\n"

fn time_at(quarter: Int) -> Text { "{Moment.epoch() + 15m * quarter}".replace(".000", "") }

// The model's side of a run. `planned` is the town with the chargers that have been accepted.
data Replay { town: Town, planned: Town, allowed_drop: Int, is_blocked: Bool }

fn Replay.fits(self, cable: Int, watts: Int, hours: Tariff) -> Bool {
  tried = @planned.with_charger(cable, watts, hours)
  not @is_blocked and @town.harmed(tried, @allowed_drop).is_empty()
}

// Tries a site in full, then at each lower kilowatt, and last at its minimum.
fn Replay.decide(self, cable: Int, watts: Int, min_watts: Int?, hours: Tariff) -> (Text, Int) {
  if @fits(cable, watts, hours) { return ("accepted", watts) }

  least = min_watts else return ("refused", 0)
  for kilowatts in reverse least.ceil_div(1000)..watts.ceil_div(1000) {
    if @fits(cable, 1000 * kilowatts, hours) { return ("reduced", 1000 * kilowatts) }
  }

  if @fits(cable, least, hours) { ("reduced", least) } else { ("refused", 0) }
}

// Checks a row's spare capacity, limit and time.
fn Replay.expect_spare(self, cable: Int, hours: Tariff, cells: [Str]) {
  (watts, limit) = (number(cells[0]), "{cells[1]} {cells[2]}")
  if @is_blocked {
    @town.expect_spare(@allowed_drop, cable, watts, limit)
    expect cells[3] == time_at(@town.tightest(limit, Tariff {}))
  } else {
    @town.expect_spare_around(@planned, @allowed_drop, cable, watts, limit, hours)
    expect cells[3] == time_at(@planned.tightest(limit, hours))
  }
}

fn Replay.expect_cables(self, hours: Tariff, rows: [Str]) {
  expect rows.size == @town.lines.size
  within = @town.quarters_within(hours)
  for row in rows {
    cells = row.split(',').list()
    cable = number(cells[0][1..])
    peak = @town.tightest("c{cable} load", hours)
    deepest = @town.drop(cable, @town.tightest("c{cable} voltage", hours))
    chargers = within.map(quarter => @planned.load(cable, quarter) - @town.load(cable, quarter))
    expect number(cells[2]) == @town.load(cable, peak) and cells[3] == time_at(peak)
    expect cells[4] == "{Supply { volts: 400, max_drop: 0 }.drop_in_volts(deepest)}"
    expect chargers.max() == number(cells[5])
    @expect_spare(cable, hours, cells[6..])
  }
}

fn expect_model_reports_with_hours(seed: u32, has_minimums: Bool = false) {
  var rng = random.new(seed)
  is_around = rng.below(2) == 0
  plain = if is_around { model.crowded_town(edit rng, 20) } else { model.random_town(edit rng, 20) }
  town = plain.with_random_clock(edit rng)
  var sites = copy hours_header, proposed = List<(Int, Int, Int?, Tariff)>()
  if has_minimums { sites = sites.replace("hours", "hours,min_watts") }

  // Sites with minimums ask for more, so that many are reduced.
  unit = if has_minimums { 3700 } else { 500 }
  for turn in 0..rng.below(8) {
    (cable, watts) = (rng.below(town.lines.size), unit * (1 + rng.below(12)))
    hours = town.random_hours(edit rng)
    minimums: List<Int?> = [none, 1, 500, 1000, 1400, 3700, watts]
    min_watts = if has_minimums { minimums[rng.below(minimums.size)] } else { none }
    last_cell = if has_minimums { min_watts.map(least => ",{least}") else "," } else { "" }
    sites.add("s{turn},c{cable},{watts},{turn},{hours.written()}{last_cell}\n")
    proposed.push((cable, watts, min_watts, hours))
  }

  write_file("cables", town.cables_csv())
  write_file("demand", town.demand_csv())
  write_file("sites", sites)

  percent = rng.below(6)
  allowed_drop = 400 * 400 * percent * 1_000_000 / 100
  options = "--max-drop {percent} {if is_around { "--plan-around" } else { "" }}"
  is_blocked = not is_around and not town.broken(allowed_drop).is_empty()
  var replay = Replay { town, planned: town, allowed_drop, is_blocked }
  text = report_with(options)
  rows = text.lines()[1..]
  expect rows.size == proposed.size
  for turn, (cable, watts, min_watts, hours) in proposed {
    (outcome, granted) = replay.decide(cable, watts, min_watts, hours)
    cells = rows[turn].split(',').list()
    expect cells[3] == outcome and cells[8] == hours.written()
    if has_minimums {
      expect number(cells[2]) == watts and number(cells[9]) == granted
    }

    replay.expect_spare(cable, hours, cells[4..])
    if granted > 0 {
      replay.planned = replay.planned.with_charger(cable, granted, hours)
    }
  }

  shown = town.random_hours(edit rng)
  by_cable = report_with("{options} --by-cable --hours '{shown.written()}'")
  replay.expect_cables(shown, by_cable.lines()[1..])
}

test "with hours, both reports are the plain model's" (seed: u32) with scenarios {
  with_tool(() => expect_model_reports_with_hours(seed))
}

test "with minimums too, both reports are the plain model's" (seed: u32) with scenarios {
  with_tool(() => expect_model_reports_with_hours(seed, has_minimums: true))
}

const all_in_utc = "warning: the demand's times are all in UTC, so hours are taken as UTC too"

const example = embed "../example/"

test "the README's example" with scenarios {
  with_tool(() => {
    for (name, contents) in example { write_file(name, contents) }
    expect run_command("cables.csv demand.csv sites.csv") == CommandResult {
      stdout: """
        site,cable,watts,decision,spare_w,limiting_cable,limit,limit_time
        surgery,elm-close,22000,accepted,24800,elm-close,load,2026-01-15T17:45:00Z
        flats,elm-close,7400,refused,2800,elm-close,load,2026-01-15T17:45:00Z
        farm-shop,farm-lane,22000,refused,7925,farm-lane,voltage,2026-01-15T18:00:00Z
        station,station-road,50000,accepted,59200,transformer,load,2026-01-15T18:00:00Z
        library,high-street,11000,refused,9200,transformer,load,2026-01-15T18:00:00Z

        """,
      stderr: """
        {short_year}
        chargers: accepted 2 of 5 sites, against 4 quarter hours from 2026-01-15T17:30:00Z

        """,
    }
  })
}

test "the README's example with hours" with scenarios {
  with_tool(() => {
    for (name, contents) in example { write_file(name, contents) }
    result = run_command("cables.csv demand.csv sites-with-hours.csv")
    expect result.stderr == """
      chargers: {all_in_utc}
      {short_year}
      chargers: accepted 4 of 5 sites, against 4 quarter hours from 2026-01-15T17:30:00Z

      """
    expect result.stdout == """
      site,cable,watts,decision,spare_w,limiting_cable,limit,limit_time,hours
      surgery,elm-close,22000,accepted,24800,elm-close,load,2026-01-15T17:45:00Z,17:30-18:00
      flats,elm-close,7400,accepted,28000,elm-close,load,2026-01-15T18:15:00Z,18:00-18:30
      farm-shop,farm-lane,22000,refused,9330,farm-lane,voltage,2026-01-15T18:00:00Z,
      station,station-road,50000,accepted,66300,station-road,load,2026-01-15T18:15:00Z,
      library,high-street,11000,accepted,24800,transformer,load,2026-01-15T18:15:00Z,17:30-17:45 18:15-18:30

      """
  })
}

test "the README's example with minimums" with scenarios {
  with_tool(() => {
    for (name, contents) in example { write_file(name, contents) }
    expect run_command("cables.csv demand.csv sites-with-minimums.csv") == CommandResult {
      stdout: """
        site,cable,watts,decision,spare_w,limiting_cable,limit,limit_time,granted_w
        surgery,elm-close,22000,accepted,24800,elm-close,load,2026-01-15T17:45:00Z,22000
        flats,elm-close,7400,reduced,2800,elm-close,load,2026-01-15T17:45:00Z,2000
        farm-shop,farm-lane,22000,reduced,7733,farm-lane,voltage,2026-01-15T18:00:00Z,7400
        station,station-road,50000,refused,14300,farm-lane,voltage,2026-01-15T18:00:00Z,0
        library,high-street,11000,refused,3466,farm-lane,voltage,2026-01-15T18:00:00Z,0

        """,
      stderr: """
        {short_year}
        chargers: accepted 3 of 5 sites (2 reduced), against 4 quarter hours from 2026-01-15T17:30:00Z

        """,
    }
  })
}
