// These tests run the real main on a simulated machine.
import server/scenarios { CommandResult, run_command, write_file }

const cables_csv = """
  cable,parent,limit_w,milliohms
  main,,100000,10
  elm,main,30000,50
  oak,main,60000,200
  """

// The clocks go back between the first two rows.
const demand_csv = """
  time,elm,oak,elm
  2026-10-25T01:45:00+01:00,5000,1000,3000
  2026-10-25T01:00:00+00:00,2000,9000,1000
  2026-10-25T01:15:00+00:00,-4000,9000,500
  """

fn with_tool(scene: fn()) {
  files = [("cables", cables_csv), ("demand", demand_csv)]
  scenarios.run(main, autostart: false, files: files.map(x => (x.0, x.1.bytes)), scene)
}

const peaks_csv = """
  cable,limit_w,peak_w,peak_time
  main,100000,12000,2026-10-25T01:00:00Z
  elm,30000,8000,2026-10-25T00:45:00Z
  oak,60000,9000,2026-10-25T01:00:00Z

  """

test "it reports each cable's peak" with scenarios {
  with_tool(() => {
    expect run_command("cables demand") == CommandResult { stdout: peaks_csv }
  })
}

test "a byte-order mark, CR LF and blank lines change nothing" with scenarios {
  with_tool(() => {
    write_file("demand", "\u{feff}" + demand_csv.replace("\n", "\r\n\r\n") + "\r\n")
    expect run_command("cables demand") == CommandResult { stdout: peaks_csv }
  })
}

fn expect_refused(file: Str, contents: Str, message: Str) {
  write_file(file, contents)
  expect run_command("cables demand")
    == CommandResult { exit_code: 1, stderr: "chargers: {file}: {message}\n" }
}

test "damaged demand gives an error and no report" with scenarios {
  with_tool(() => {
    expect_refused("demand", "", "the file is empty")
    expect_refused("demand", "time,elm\n", "there are no quarter hours")
    expect_refused("demand", "time,ash\n", `there's no cable "ash", on line 1`)
    expect_refused(
      "demand",
      demand_csv.trim_suffix(",500"),
      "expected 4 cells, but found 3, on line 4",
    )
    expect_refused(
      "demand",
      demand_csv.replace("2000,9000", "2000000000,9000"),
      "the households' demand and export add up to more than 2 GW, on line 3",
    )

    for wrong in ["01:30:00+00", "01:00:00+00", "01:15:00+01"] {
      expect_refused(
        "demand",
        demand_csv.replace("01:15:00+00", wrong),
        "the time isn't 15 minutes after the previous row's, on line 4",
      )
    }
  })
}

test "a bad file exits with 1, and a missing one with 2" with scenarios {
  with_tool(() => {
    expect run_command("cables x")
      == CommandResult { exit_code: 2, stderr: "chargers: x: no such file or folder\n" }
    expect_refused("cables", "cable,parent,limit_w,milliohms\n", "there are no cables")
  })
}
