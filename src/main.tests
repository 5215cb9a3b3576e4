// These tests run the real main on a simulated machine.
import server/scenarios { CommandResult, run_command, write_file }

const cables = """
  cable,parent,limit_w,milliohms
  main,,100000,10
  elm,main,30000,50
  oak,main,60000,200
  """

fn with_tool(scene: fn()) {
  scenarios.run(main, autostart: false, files: [("cables", cables)], scene)
}

test "it lists the cables in the tour's order" with scenarios {
  with_tool(() => {
    expect run_command("cables") == CommandResult { stdout: "main\nelm\noak\n" }
  })
}

test "a bad file exits with 1, and a missing one with 2" with scenarios {
  with_tool(() => {
    write_file("cables", "cable,parent,limit_w,milliohms\n")
    expect run_command("cables")
      == CommandResult { exit_code: 1, stderr: "chargers: cables: there are no cables\n" }
    expect run_command("x")
      == CommandResult { exit_code: 2, stderr: "chargers: x: no such file or folder\n" }
  })
}
