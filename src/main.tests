// These tests run the real main on a simulated machine.
import server/scenarios { CommandResult, run_command, start_command }

fn with_tool(scene: fn()) { scenarios.run(main, autostart: false, scene) }

test "make-up prints the fleet that its options describe" with scenarios {
  with_tool(() => {
    expect run_command("make-up --seed 7 --batches 2 --years 1 --shocks 1")
      == CommandResult { stdout: make_up.make_up(7, 2, 1, 1).file_text() }
  })
}

test "a wrong command line exits with 2" with scenarios {
  with_tool(() => {
    for line in ["", "make-up --batches 0", "make-up --batches 2 --shocks 3"] {
      result = run_command(line)
      expect result.exit_code == 2 and result.stdout == "" and result.stderr != ""
    }
  })
}

test "a reader that goes away ends the tool with 141" with scenarios {
  with_tool(() => {
    process = start_command("make-up --batches 1")
    process.close_output()
    expect process.wait_for_exit(1m) == 141
  })
}
