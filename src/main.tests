// These tests run the real main on a simulated machine.
import server/scenarios { CommandResult, run_command, start_command }
import ./season { Season }

fn with_tool(scene: fn()) { scenarios.run(main, autostart: false, scene) }

test "invent prints a season that can be read back" with scenarios {
  with_tool(() => {
    printed = run_command("invent --seed 5")
    expect printed.exit_code == 0 and Season.read(printed.stdout) == invent(5)
  })
}

test "a wrong command line is refused" with scenarios {
  with_tool(() => {
    expect run_command(each("", "invent --seed x", "trade")).exit_code == 2
    expect run_command("--help").stdout.contains("usage")
  })
}

test "a reader that goes away ends the tool with 141" with scenarios {
  with_tool(() => {
    process = start_command("invent")
    process.close_output()
    expect process.wait_for_exit(1m) == 141
  })
}
