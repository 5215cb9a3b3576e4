// What the tests of the whole command share. Each run gets a new simulated machine.
import server/scenarios { CommandResult, run_command, write_file }
import ../main { with_machine }

pub const cables_header = "cable,parent,limit_w,milliohms\n"
pub const sites_header = "site,cable,watts,priority\n"
pub const hours_header = "site,cable,watts,priority,hours\n"

pub const short_year =
  "chargers: warning: the demand covers less than a year, so it may miss the peak"

// The text of the three input files. Each has the same name on disk as here.
pub data Files { cables: Text, demand: Text, sites: Text }

// The clocks go back between the first two rows of the demand.
pub const usual = Files {
  cables: """
    cable,parent,limit_w,milliohms
    main,,100000,10
    elm,main,30000,50
    oak,main,60000,200

    """,
  demand: """
    time,elm,oak,elm
    2026-10-25T01:45:00+01:00,5000,1000,3000
    2026-10-25T01:00:00+00:00,2000,9000,1000
    2026-10-25T01:15:00+00:00,-4000,9000,500

    """,
  sites: """
    site,cable,watts,priority
    late,elm,1,9
    school,elm,22000,2
    depot,oak,50000,1
    shop,oak,11000,2

    """,
}

// Worked by hand. 6% of 400 V allows 9,600,000 W·mΩ. At 01:00 oak's households use 1,920,000 of
// that, and each watt there adds 210. The school then adds 220,000 more, in the main cable.
pub const usual_result = CommandResult {
  stdout: """
    site,cable,watts,decision,spare_w,limiting_cable,limit,limit_time
    depot,oak,50000,refused,36571,oak,voltage,2026-10-25T01:00:00Z
    school,elm,22000,accepted,22000,elm,load,2026-10-25T00:45:00Z
    shop,oak,11000,accepted,35523,oak,voltage,2026-10-25T01:00:00Z
    late,elm,1,refused,0,elm,load,2026-10-25T00:45:00Z

    """,
  stderr: """
    {short_year}
    chargers: accepted 2 of 4 sites, against 3 quarter hours from 2026-10-25T00:45:00Z

    """,
}

// Runs `scene` on a machine that has these files.
pub fn Files.on_disk(self, scene: fn()) {
  with_machine(
    [("cables", @cables.bytes), ("demand", @demand.bytes), ("sites", @sites.bytes)],
    scene,
  )
}

pub fn Files.run(self, options: Str = "") -> CommandResult {
  var result: CommandResult? = none
  @on_disk(() => { result = run_command("cables demand sites {options}") })
  result else panic("the scene has run")
}

// Returns the report of a run that succeeds.
pub fn Files.report(self, options: Str = "") -> Text {
  result = @run(options)
  expect result.exit_code == 0
  result.stdout
}

// Returns that report's lines, without its header.
pub fn Files.rows(self, options: Str = "") -> List<Text> {
  @report(options).lines()[1..].map(row => "{row}")
}

// With `contents` in place of one file, a run gives this message and no report.
pub fn Files.expect_refused(self, file: Str, contents: [u8], message: Str) {
  @on_disk(() => {
    write_file(file, contents)
    expect run_command("cables demand sites")
      == CommandResult { exit_code: 1, stderr: "chargers: {file}: {message}\n" }
  })
}

pub fn number(cell: Str) -> Int { cell.to_int() else panic("the cell is a number") }
