// These tests run the real main on a simulated machine. The rest are in command/, by topic, and
// their helpers are in command/harness.tests.
import server/scenarios { run_command, start_command }
import ./command/harness { Files, usual }

with scenarios

// Runs `scene` on a machine that has the command and these files. Only this file can name `main`.
pub fn with_machine(files: [(Str, [u8])], scene: fn()) {
  scenarios.run(main, autostart: false, files: files, scene)
}

test "an option that's out of range exits with 2" {
  option = each("--volts 0", "--volts 1000001", "--max-drop 100.01", "--max-drop -1", "--threads 0")
  result = usual.run(option)
  expect result.exit_code == 2 and result.stdout == ""
}

test "an option that's given twice exits with 2, and is named" {
  (name, options) = each(
    ("--hours", "--by-cable --hours 00:30-00:45 --hours 00:45-01:00"),
    ("--hours", "--hours= --by-cable --hours="),
    ("--volts", "--volts 230 --volts=230"),
    ("--max-drop", "--max-drop=6 --max-drop 5"),
    ("--threads", "--threads 1 --volts 230 --threads 1"),
  )

  files = Files {
    ..usual,
    demand: "time,elm\n2026-01-15T00:30:00Z,9000\n2026-01-15T00:45:00Z,1000\n",
  }

  files.on_disk(() => {
    result = run_command("{options} cables demand sites")
    expect result.exit_code == 2 and result.stdout == ""
    expect result.stderr.starts_with("chargers: {name} was given twice")
  })
}

test "a report that can't be written exits with 3" {
  usual.on_disk(() => {
    process = start_command("cables demand sites")
    process.close_output()
    expect process.wait_for_exit(1m) == 3
  })
}
