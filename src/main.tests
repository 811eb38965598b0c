// These tests run the real main on a simulated machine. What each command prints is tested in
// replay_command.tests and plan_command.tests.
import server/scenarios { CommandResult, run_command, start_command, write_file }
import ./helpers { batch_lines }

pub fn with_tool(scene: fn()) { scenarios.run(main, autostart: false, scene) }

const reports = embed "golden/"

// Checks all that a command prints against a file in golden/.
pub fn expect_output(name: Str, command: Str, lines: [Text]) {
  (_, bytes) = reports.first_where(((file, _)) => file == name) else panic("there's such a file")
  with_tool(() => {
    write_file("fleet.txt", lines.join("\n"))
    expect run_command(command) == CommandResult { stdout: bytes.utf8_lossy() }
  })
}

// 60 TB whose failure rate jumps from 0.5% to 10% at the age of 120 days, and a tiny batch.
pub fn shocked_fleet() -> Text {
  """
    allowance 23TB
    batch ash 2020-01-01 365000 60TB
    rates 119:0.5 120:10
    failures{" 5".repeat(120)}
    failures{" 400".repeat(30)}
    batch fir 2020-02-01 9 6TB  # It has no drive to spare.
    failures 0 1 0 0
    """
}

// --- The command line ---

test "make-up prints the fleet that its options describe" with scenarios {
  with_tool(() => {
    expect run_command("make-up --seed 7 --batches 2 --years 1 --shocks 1")
      == CommandResult { stdout: fleet_writer.file_text(make_up.make_up(7, 2, 1, 1)) }
  })
}

test "a wrong command line exits with 2" with scenarios {
  with_tool(() => {
    for line in ["", "make-up --batches 0", "make-up --batches 2 --shocks 3"] {
      result = run_command(line)
      expect result.exit_code == 2 and result.stdout == "" and result.stderr != ""
    }
  })
}

test "a wrong option for a replay is named" with scenarios {
  with_tool(() => {
    for option in [
      "--widths 6,,7", "--widths 251", "--allowance 0", "--parity 7", "--target 101",
      "--surprise=-1",
    ] {
      result = run_command("replay {option}", input: shocked_fleet())
      expect result.exit_code == 2 and result.stderr.contains(option.first_bytes(8))
    }
  })
}

test "an allowance in bits exits with 2" with scenarios {
  with_tool(() => {
    ash = batch_lines("ash", "3PB", [0, 1, 0], drives: 5000, stripe: "6")
    write_file("fleet.txt", "allowance 2PB\n{ash}")
    result = run_command("plan --allowance 10Gb fleet.txt")
    expect result.exit_code == 2 and result.stdout == "" and result.stderr.contains("bits")
  })
}

test "a reader that goes away ends the tool with 141" with scenarios {
  with_tool(() => {
    process = start_command("make-up --batches 1")
    process.close_output()
    expect process.wait_for_exit(1m) == 141
  })
}

// --- Fleet files that are refused ---

test "a bad fleet exits with 1, and a missing one with 2" with scenarios {
  with_tool(() => {
    expect run_command("replay", input: "allowance 1\nbatch a 2020-01-01 5 1\nfailures 6")
      == CommandResult {
        exit_code: 1,
        stderr: "parity: line 3: more drives fail than the batch has\n",
      }

    expect run_command("replay x")
      == CommandResult { exit_code: 2, stderr: "parity: \"x\": no such file or folder\n" }
  })
}

test "a freeze that's backward or has one date exits with 1, and names the line" with scenarios {
  backward =
    "allowance 2PB\nbatch ash 2020-01-01 5000 10PB\nfreeze 2020-01-03 2020-01-02\nfailures 0 1 0"
  short =
    "allowance 2PB\nfreeze 2020-01-04\nbatch ash 2020-01-01 5000 10PB\nstripe 6\nfailures 0 1 0"
  command = each("replay", "plan")
  with_tool(() => {
    expect run_command(command, input: backward) == CommandResult {
      exit_code: 1,
      stderr: "parity: line 3: this freeze ends before it begins\n",
    }

    expect run_command(command, input: short) == CommandResult {
      exit_code: 1,
      stderr: "parity: line 2: expected a first and a last day, as in: freeze 2024-12-20 2025-01-05\n",
    }
  })
}

test "a rate above 36,500% exits with 1, and names the line" with scenarios {
  fleet = "allowance 2PB\nbatch ash 2020-01-01 5000 3PB\nrates 0:1e308\nfailures 0 1 0"
  with_tool(() => {
    expect run_command("replay", input: fleet) == CommandResult {
      exit_code: 1,
      stderr: "parity: line 3: a rate is at most 36,500%, which is every drive failing in a day\n",
    }
  })
}

test "a size in bits exits with 1, even on a stripe line that a replay ignores" with scenarios {
  fleet = "allowance 2PB\nbatch ash 2025-02-26 5000 3PB\nstripe 6 to 10 done 1Pb\nfailures 0 1 0"
  with_tool(() => {
    expect run_command("replay", input: fleet) == CommandResult {
      exit_code: 1,
      stderr: "parity: line 3: a small b means bits, so give this size in bytes, as in 2PB\n",
    }
  })
}

test "for a batch with no counts, replay names the line and plan names the batch" with scenarios {
  (command, place) = each(("replay", "line 5"), ("plan", "batch birch"))
  fleet = """
    allowance 2PB
    batch ash 2025-02-26 5000 3PB
    stripe 6
    failures 0 1 0
    batch birch 2025-03-01 5000 3PB
    stripe 6
    """
  with_tool(() => {
    expect run_command(command, input: fleet) == CommandResult {
      exit_code: 1,
      stderr: "parity: {place}: this batch has no failure counts\n",
    }
  })
}
