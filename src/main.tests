// These tests run the real main on a simulated machine.
import server/scenarios { CommandResult, run_command, start_command, write_file }
import ./command/harness { Files, usual }

// Runs `scene` on a machine that has the command and these files.
pub fn with_machine(files: [(Str, [u8])], scene: fn()) {
  scenarios.run(main, autostart: false, files: files, scene)
}

const cables_csv = """
  cable,parent,limit_w,milliohms
  main,,100000,10
  elm,main,30000,50
  oak,main,60000,200

  """

// The clocks go back between the first two rows.
const demand_csv = """
  time,elm,oak,elm
  2026-10-25T01:45:00+01:00,5000,1000,3000
  2026-10-25T01:00:00+00:00,2000,9000,1000
  2026-10-25T01:15:00+00:00,-4000,9000,500

  """

const sites_csv = """
  site,cable,watts,priority
  late,elm,1,9
  school,elm,22000,2
  depot,oak,50000,1
  shop,oak,11000,2

  """

fn with_tool(scene: fn()) {
  files = [("cables", cables_csv.bytes), ("demand", demand_csv.bytes), ("sites", sites_csv.bytes)]
  scenarios.run(main, autostart: false, files: files, scene)
}

const short_year = "chargers: warning: the demand covers less than a year, so it may miss the peak"

// Worked by hand. 6% of 400 V allows 9,600,000 W·mΩ. At 01:00 oak's households use 1,920,000 of
// that, and each watt there adds 210. The school then adds 220,000 more, in the main cable.
const usual_result = CommandResult {
  stdout: """
    site,cable,watts,decision,spare_w,limiting_cable,limit,limit_time
    depot,oak,50000,refused,36571,oak,voltage,2026-10-25T01:00:00Z
    school,elm,22000,accepted,22000,elm,load,2026-10-25T00:45:00Z
    shop,oak,11000,accepted,35523,oak,voltage,2026-10-25T01:00:00Z
    late,elm,1,refused,0,elm,load,2026-10-25T00:45:00Z

    """,
  stderr: """
    {short_year}
    chargers: accepted 2 of 4 sites, against 3 quarter hours from 2026-10-25T00:45:00Z

    """,
}

test "an option that's out of range exits with 2" with scenarios {
  option = each("--volts 0", "--volts 1000001", "--max-drop 100.01", "--max-drop -1", "--threads 0")
  result = usual.run(option)
  expect result.exit_code == 2 and result.stdout == ""
}

test "an option that's given twice exits with 2, and is named" with scenarios {
  (name, options) = each(
    ("--hours", "--by-cable --hours 00:30-00:45 --hours 00:45-01:00"),
    ("--hours", "--hours= --by-cable --hours="),
    ("--volts", "--volts 230 --volts=230"),
    ("--max-drop", "--max-drop=6 --max-drop 5"),
    ("--threads", "--threads 1 --volts 230 --threads 1"),
  )

  files = Files {
    ..usual,
    demand: "time,elm\n2026-01-15T00:30:00Z,9000\n2026-01-15T00:45:00Z,1000\n",
  }

  files.on_disk(() => {
    result = run_command("{options} cables demand sites")
    expect result.exit_code == 2 and result.stdout == ""
    expect result.stderr.starts_with("chargers: {name} was given twice")
  })
}

test "a report that can't be written exits with 3" with scenarios {
  usual.on_disk(() => {
    process = start_command("cables demand sites")
    process.close_output()
    expect process.wait_for_exit(1m) == 3
  })
}

const all_in_utc = "warning: the demand's times are all in UTC, so hours are taken as UTC too"

const example = embed "../example/"

test "the README's example" with scenarios {
  with_tool(() => {
    for (name, contents) in example { write_file(name, contents) }
    expect run_command("cables.csv demand.csv sites.csv") == CommandResult {
      stdout: """
        site,cable,watts,decision,spare_w,limiting_cable,limit,limit_time
        surgery,elm-close,22000,accepted,24800,elm-close,load,2026-01-15T17:45:00Z
        flats,elm-close,7400,refused,2800,elm-close,load,2026-01-15T17:45:00Z
        farm-shop,farm-lane,22000,refused,7925,farm-lane,voltage,2026-01-15T18:00:00Z
        station,station-road,50000,accepted,59200,transformer,load,2026-01-15T18:00:00Z
        library,high-street,11000,refused,9200,transformer,load,2026-01-15T18:00:00Z

        """,
      stderr: """
        {short_year}
        chargers: accepted 2 of 5 sites, against 4 quarter hours from 2026-01-15T17:30:00Z

        """,
    }
  })
}

test "the README's example with hours" with scenarios {
  with_tool(() => {
    for (name, contents) in example { write_file(name, contents) }
    result = run_command("cables.csv demand.csv sites-with-hours.csv")
    expect result.stderr == """
      chargers: {all_in_utc}
      {short_year}
      chargers: accepted 4 of 5 sites, against 4 quarter hours from 2026-01-15T17:30:00Z

      """
    expect result.stdout == """
      site,cable,watts,decision,spare_w,limiting_cable,limit,limit_time,hours
      surgery,elm-close,22000,accepted,24800,elm-close,load,2026-01-15T17:45:00Z,17:30-18:00
      flats,elm-close,7400,accepted,28000,elm-close,load,2026-01-15T18:15:00Z,18:00-18:30
      farm-shop,farm-lane,22000,refused,9330,farm-lane,voltage,2026-01-15T18:00:00Z,
      station,station-road,50000,accepted,66300,station-road,load,2026-01-15T18:15:00Z,
      library,high-street,11000,accepted,24800,transformer,load,2026-01-15T18:15:00Z,17:30-17:45 18:15-18:30

      """
  })
}

test "the README's example with minimums" with scenarios {
  with_tool(() => {
    for (name, contents) in example { write_file(name, contents) }
    expect run_command("cables.csv demand.csv sites-with-minimums.csv") == CommandResult {
      stdout: """
        site,cable,watts,decision,spare_w,limiting_cable,limit,limit_time,granted_w
        surgery,elm-close,22000,accepted,24800,elm-close,load,2026-01-15T17:45:00Z,22000
        flats,elm-close,7400,reduced,2800,elm-close,load,2026-01-15T17:45:00Z,2000
        farm-shop,farm-lane,22000,reduced,7733,farm-lane,voltage,2026-01-15T18:00:00Z,7400
        station,station-road,50000,refused,14300,farm-lane,voltage,2026-01-15T18:00:00Z,0
        library,high-street,11000,refused,3466,farm-lane,voltage,2026-01-15T18:00:00Z,0

        """,
      stderr: """
        {short_year}
        chargers: accepted 3 of 5 sites (2 reduced), against 4 quarter hours from 2026-01-15T17:30:00Z

        """,
    }
  })
}
