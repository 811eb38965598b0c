// These tests run the real main on a simulated machine.
import server/scenarios { CommandResult, run_command, start_command, write_file }
import ./helpers { batch_lines, days_of, smooth_failures }
import ./history { Drives }

fn with_tool(scene: fn()) { scenarios.run(main, autostart: false, scene) }

test "make-up prints the fleet that its options describe" with scenarios {
  with_tool(() => {
    expect run_command("make-up --seed 7 --batches 2 --years 1 --shocks 1")
      == CommandResult { stdout: make_up.make_up(7, 2, 1, 1).file_text() }
  })
}

test "a wrong command line exits with 2" with scenarios {
  with_tool(() => {
    for line in ["", "make-up --batches 0", "make-up --batches 2 --shocks 3"] {
      result = run_command(line)
      expect result.exit_code == 2 and result.stdout == "" and result.stderr != ""
    }
  })
}

test "a reader that goes away ends the tool with 141" with scenarios {
  with_tool(() => {
    process = start_command("make-up --batches 1")
    process.close_output()
    expect process.wait_for_exit(1m) == 141
  })
}

// 60 TB whose failure rate jumps from 0.5% to 10% at the age of 120 days, and a tiny batch.
fn shocked_fleet() -> Text {
  """
    allowance 23TB
    batch ash 2020-01-01 365000 60TB
    rates 119:0.5 120:10
    failures{" 5".repeat(120)}
    failures{" 400".repeat(30)}
    batch fir 2020-02-01 9 6TB  # It has no drive to spare.
    failures 0 1 0 0
    """
}

const shocked_report: [u8] = embed "golden/shocked.txt"

test "the whole report, from standard input or a file" with scenarios {
  with_tool(() => {
    expected = CommandResult { stdout: shocked_report.utf8_lossy() }
    expect run_command("replay --widths 6,10,20", input: shocked_fleet()) == expected
    write_file("fleet", shocked_fleet())
    expect run_command("replay fleet --widths 20,6,10") == expected
  })
}

test "the daily rows, with another allowance and parity" with scenarios {
  with_tool(() => {
    rows = run_command(
      "replay - --daily --allowance 11TB --widths 6,20 --parity 2",
      input: shocked_fleet(),
    ).stdout.lines()
    expect rows.size == 151
    expect rows[0] == "date,read,written,stored,baseline,batches_below_target"
    expect rows[90] == "2020-03-30,0,0,80000000000000,80000000000000,0"
    expect rows[91] == "2020-03-31,10000000000000,1000000000000,81000000000000,80000000000000,0"
  })
}

test "a stricter target, or a greater surprise, leaves the batch on narrow stripes" with scenarios {
  with_tool(() => {
    for option in ["--target 1", "--surprise 50"] {
      expect run_command("replay {option}", input: shocked_fleet()).stdout
        .contains("calendar\nnone\n")
    }
  })
}

test "a bad fleet exits with 1, and a missing one with 2" with scenarios {
  with_tool(() => {
    expect run_command("replay", input: "allowance 1\nbatch a 2020-01-01 5 1\nfailures 6")
      == CommandResult {
        exit_code: 1,
        stderr: "parity: line 3: more drives fail than the batch has\n",
      }

    expect run_command("replay x")
      == CommandResult { exit_code: 2, stderr: "parity: \"x\": no such file or folder\n" }
  })
}

test "a wrong option for a replay is named" with scenarios {
  with_tool(() => {
    for option in [
      "--widths 6,,7", "--widths 251", "--allowance 0", "--parity 7", "--target 101",
      "--surprise=-1",
    ] {
      result = run_command("replay {option}", input: shocked_fleet())
      expect result.exit_code == 2 and result.stderr.contains(option.first_bytes(8))
    }
  })
}

const reports = embed "golden/"

// Checks all that a command prints against a file in golden/.
fn expect_output(name: Str, command: Str, lines: [Text]) {
  (_, bytes) = reports.first_where(((file, _)) => file == name) else panic("there's such a file")
  with_tool(() => {
    write_file("fleet.txt", lines.join("\n"))
    expect run_command(command) == CommandResult { stdout: bytes.utf8_lossy() }
  })
}

fn expect_report(name: Str, options: Str, lines: [Text]) {
  expect_output(name, "replay fleet.txt {options}", lines)
}

// The jumps below come after 110 days at 1% a year.
const calm = days_of(110, 1)
const jump_rates = "0:1 109:1 110:12"
const new_year = "2020-01-01"

// Twenty days of counts that go back and forth.
fn in_turn(first: Drives, second: Drives) -> List<Drives> {
  List.filled_by(20, day => if day % 2 == 0 { first } else { second })
}

test "equal batches that jump together retreat one at a time" with scenarios {
  ash = calm + [30, 30] + in_turn(10, 14)
  birch = calm + [29, 29] + in_turn(14, 10)
  expect_report("equal_batches.txt", "--widths 6,14", [
    "allowance 2PB",
    batch_lines("ash", "10PB", ash, rates: jump_rates, arrives: new_year),
    batch_lines("birch", "10PB", birch, rates: jump_rates, arrives: new_year),
  ])
}

test "a small batch doesn't wait behind a large one in much the same danger" with scenarios {
  ash = calm + [40] + days_of(14, 12)
  birch = calm + [39] + days_of(14, 12)
  expect_report("small_batch_first.txt", "--widths 6,14", [
    "allowance 2PB",
    batch_lines("ash", "10PB", ash, rates: jump_rates, arrives: new_year),
    batch_lines("birch", "2PB", birch, rates: jump_rates, arrives: new_year),
  ])
}

test "a batch in far greater danger interrupts another, which keeps its progress" with scenarios {
  ash = calm + [30] + days_of(19, 6)
  birch = calm + [1, 1, 120] + days_of(17, 15)
  expect_report("interrupted.txt", "--widths 6,14", [
    "allowance 2PB",
    batch_lines("ash", "8PB", ash, rates: "0:1 109:1 110:6", arrives: new_year),
    batch_lines("birch", "10PB", birch, rates: "0:1 111:1 112:15", arrives: new_year),
  ])
}

test "after a jump, a batch retreats once" with scenarios {
  expect_report("one_retreat.txt", "", [
    "allowance 2PB",
    batch_lines("ash", "10PB", calm + days_of(30, 12), rates: jump_rates, arrives: new_year),
  ])
}

test "a batch with no drives left takes none of the allowance" with scenarios {
  ash = calm + [36_390] + days_of(19, 0)
  birch = calm + [40] + days_of(19, 12)
  expect_report("no_drives_left.txt", "--widths 6,14", [
    "allowance 2PB",
    batch_lines("ash", "10PB", ash, rates: "0:1", arrives: new_year),
    batch_lines("birch", "10PB", birch, rates: jump_rates, arrives: new_year),
  ])
}

test "a retreat to 6+3 is dropped with 8 drives left, and finished with 9" with scenarios {
  (name, failures) = each(("too_few_drives.txt", 36_318), ("just_enough_drives.txt", 36_317))
  ash = calm + [40, 12, 12, failures] + days_of(10, 0)
  expect_report(name, "--widths 6,14", [
    "allowance 2PB",
    batch_lines("ash", "10PB", ash, rates: jump_rates, arrives: new_year),
  ])
}

test "the summary says when a clean record is an estimate" with scenarios {
  expect_report("estimated.txt", "", [
    "allowance 1PB",
    batch_lines("ash", "1PB", [0, 0, 0], drives: 500, arrives: new_year),
    batch_lines("birch", "1PB", [0, 0, 0], drives: 500, rates: "0:1", arrives: new_year),
  ])
}

test "a replay ignores what the stripe lines say" with scenarios {
  fleet = """
    allowance 2PB
    batch ash 2025-02-26 5000 3PB
    stripe 12 to 10 done 1PB
    rates 0:1
    failures 0 1 0
    batch birch 2025-02-26 5000 3PB
    stripe retired
    rates 0:1
    failures 0 1
    """
  rows = """
    date,read,written,stored,baseline,batches_below_target
    2025-02-26,0,0,9000000000000000,9000000000000000,0
    2025-02-27,0,0,9000000000000000,9000000000000000,0
    2025-02-28,0,0,4500000000000000,4500000000000000,0

    """
  with_tool(() => {
    expect run_command("replay --daily", input: fleet) == CommandResult { stdout: rows }
  })
}

fn expect_plan(name: Str, options: Str, lines: [Text]) {
  expect_output(name, "plan fleet.txt {options}", lines)
}

test "a plan starts the retreat that can't wait, and gives the others their dates" with scenarios {
  expect_plan("plan_first_morning.txt", "", [
    "allowance 4PB",
    batch_lines("ash", "14PB", days_of(200, 1), stripe: "6"),
    batch_lines("birch", "6PB", days_of(100, 7), drives: 76_000, stripe: "14"),
    batch_lines("cedar", "30PB", days_of(300, 1), stripe: "14 since 2024-09-20"),
    batch_lines("fir", "1PB", days_of(150, 0), drives: 120, stripe: "6"),
    batch_lines("oak", "3PB", [0, 1, 0], drives: 5000, stripe: "retired", arrives: "2020-12-29"),
  ])
}

test "the next morning, it finishes that and widens with what's left" with scenarios {
  birch = days_of(100, 7)
  expect_plan("plan_next_morning.txt", "", [
    "allowance 4PB",
    batch_lines("ash", "14PB", days_of(200, 1), stripe: "6") + "failures 1",
    batch_lines("birch", "6PB", birch, drives: 76_000, stripe: "14 to 10 done 4000000000000000")
      + "failures 7",
    batch_lines("cedar", "30PB", days_of(300, 1), stripe: "14 since 2024-09-20") + "failures 1",
    batch_lines("fir", "1PB", days_of(150, 0), drives: 120, stripe: "6") + "failures 0",
    batch_lines("oak", "3PB", [0, 1, 0], drives: 5000, stripe: "retired", arrives: "2020-12-29"),
  ])
}

test "after a shock, a plan pauses a retreat and says how late the others are" with scenarios {
  expect_plan("plan_after_shock.txt", "", [
    "allowance 2PB",
    batch_lines("ash", "10PB", days_of(196, 1) + days_of(4, 12), stripe: "14 to 10 done 4PB"),
    batch_lines("birch", "1PB", days_of(196, 1) + days_of(4, 12), stripe: "14"),
    batch_lines("cedar", "6PB", days_of(196, 1) + days_of(4, 9), stripe: "14"),
    batch_lines("elm", "12PB", days_of(200, 2), stripe: "14 to 10 done 1PB"),
    batch_lines("hazel", "60PB", days_of(100, 6), drives: 76_000, stripe: "14"),
  ])
}

test "a plan says why each conversion is dropped" with scenarios {
  birch = days_of(196, 1) + days_of(4, 9)
  expect_plan("plan_dropped.txt", "", [
    "allowance 3PB",
    batch_lines("ash", "6PB", days_of(89, 10), drives: 365_000, stripe: "6 to 14 done 5PB"),
    batch_lines("birch", "6PB", birch, stripe: "6 since 2024-09-01 to 14 done 2PB"),
    batch_lines("cedar", "600TB", days_of(9, 0) + [2], drives: 14, stripe: "14 to 10 done 100TB"),
    batch_lines("elm", "2PB", days_of(9, 0) + [12], drives: 20, stripe: "10 to 6 done 1PB"),
    batch_lines("hazel", "12PB", days_of(90, 10), drives: 365_000, stripe: "6 to 14 done 1PB"),
    batch_lines("larch", "3PB", days_of(30, 10), drives: 365_000, stripe: "14"),
  ])
}

test "a plan takes replay's options, and ignores the true rates" with scenarios {
  expect_plan(
    "plan_with_options.txt",
    "--allowance 20PB --widths 4,8 --parity 2 --target 12 --surprise 2",
    [
      "allowance 1TB",
      batch_lines("ash", "8PB", days_of(250, 1), stripe: "4 since 2024-09-03"),
      batch_lines("birch", "8PB", days_of(250, 1), stripe: "4 since 2024-09-02", rates: "0:50"),
    ],
  )
}

test "a plan that would have to guess exits with 1, and names the batch" with scenarios {
  (birch, message) = each(
    ("3PB\nstripe 14\nfailures 0 1", "this batch's counts stop before another's in service"),
    (
      "6PB\nstripe 14 to 6 done 9PB\nfailures 0 1 0",
      "`done` has to be more than 0, and less than the conversion's price",
    ),
    ("3PB\nfailures 0 1 0", "this batch has no stripe line"),
    ("3PB\nstripe 6", "this batch has no failure counts"),
  )

  ash = batch_lines("ash", "3PB", days_of(3, 0), drives: 5000, stripe: "6")
  with_tool(() => {
    expect run_command("plan", input: "allowance 2PB\n{ash}batch birch 2025-02-26 5000 {birch}")
      == CommandResult { exit_code: 1, stderr: "parity: batch birch: {message}\n" }
  })
}

test "a plan needs a batch in service, and has no daily rows" with scenarios {
  fleet = "allowance 2PB\n" + batch_lines("ash", "3PB", [0, 0, 0], drives: 5000, stripe: "retired")
  with_tool(() => {
    expect run_command("plan -", input: fleet)
      == CommandResult { exit_code: 1, stderr: "parity: no batch is in service\n" }
    expect run_command("plan --daily", input: fleet).exit_code == 2
  })
}

test "a freeze that's backward or has one date exits with 1, and names the line" with scenarios {
  backward =
    "allowance 2PB\nbatch ash 2020-01-01 5000 10PB\nfreeze 2020-01-03 2020-01-02\nfailures 0 1 0"
  short =
    "allowance 2PB\nfreeze 2020-01-04\nbatch ash 2020-01-01 5000 10PB\nstripe 6\nfailures 0 1 0"
  command = each("replay", "plan")
  with_tool(() => {
    expect run_command(command, input: backward) == CommandResult {
      exit_code: 1,
      stderr: "parity: line 3: this freeze ends before it begins\n",
    }

    expect run_command(command, input: short) == CommandResult {
      exit_code: 1,
      stderr: "parity: line 2: expected a first and a last day, as in: freeze 2024-12-20 2025-01-05\n",
    }
  })
}

test "a conversion waits through a freeze, and keeps its progress" with scenarios {
  expect_report("freeze_pauses.txt", "", [
    "allowance 2PB",
    "freeze 2020-04-03 2020-04-07",
    batch_lines("ash", "10PB", days_of(120, 1), rates: "0:1", arrives: new_year),
  ])
}

test "frozen days have no traffic whatever the allowance, and none is carried over" with scenarios {
  expect_report("freeze_daily.csv", "--daily --allowance 5PB", [
    "freeze 2020-04-04 2020-04-04",
    "allowance 2PB",
    batch_lines("ash", "10PB", days_of(50, 1), rates: "0:1", arrives: new_year),
    "freeze 2020-03-30 2020-04-02  # overlaps the next",
    "failures{" 1".repeat(50)}",
    "freeze 2020-03-25 2020-03-31",
    "freeze 2019-01-01 2019-02-01",
  ])
}

test "even a retreat that's due at once waits, and its days are below the target" with scenarios {
  expect_report("freeze_after_shock.txt", "", [
    "allowance 2PB",
    "freeze 2020-04-18 2020-04-27",
    batch_lines("ash", "10PB", calm + days_of(30, 12), rates: jump_rates, arrives: new_year),
  ])
}

test "a frozen plan pauses or abandons, and says when the freeze ends" with scenarios {
  expect_plan("plan_frozen.txt", "", [
    "allowance 2PB",
    "freeze 2024-12-27 2025-01-05",
    "freeze 2025-01-07 2025-01-08",
    "freeze 2024-12-20 2024-12-26",
    batch_lines("ash", "10PB", days_of(112, 1), stripe: "6 to 14 done 4PB", arrives: "2024-09-01"),
    batch_lines(
      "birch",
      "3PB",
      days_of(20, 0),
      drives: 5000,
      stripe: "6 to 10 done 1PB",
      arrives: "2024-12-02",
    ),
  ])
}

test "the morning after a freeze, a plan carries on" with scenarios {
  counts = days_of(127, 1)
  expect_plan("plan_thawed.txt", "", [
    "allowance 2PB",
    "freeze 2024-12-20 2025-01-05",
    batch_lines("ash", "10PB", counts, stripe: "6 to 14 done 4PB", arrives: "2024-09-01"),
    batch_lines("cedar", "5PB", counts, stripe: "14 since 2024-12-05", arrives: "2024-09-01"),
  ])
}

test "a plan begins nothing in a freeze of one day" with scenarios {
  expect_plan("plan_one_frozen_day.txt", "", [
    "allowance 2PB",
    batch_lines("ash", "10PB", days_of(90, 1), stripe: "6", arrives: "2024-09-01"),
    "freeze 2024-11-30 2024-11-30",
  ])
}

// Birch needs three working days, and is due on 2025-03-11.
test "the retreats ahead count only on days that aren't frozen" with scenarios {
  (name, freeze) = each(
    ("plan_before_freeze.txt", "2025-03-02 2025-03-20"),
    ("plan_in_freeze.txt", "2025-03-01 2025-03-20"),
  )

  expect_plan(name, "", [
    "allowance 4PB",
    "freeze {freeze}",
    "freeze 2025-12-01 2026-01-05",
    batch_lines("birch", "6PB", days_of(100, 7), drives: 76_000, stripe: "14"),
    batch_lines("cedar", "30PB", days_of(300, 1), stripe: "14 since 2024-09-20"),
  ])
}

// The rate is level until the age of `knee`, and then climbs 3% a year.
fn wearing(age: Int, level: F64, knee: Int) -> F64 {
  level + 0.03 * F64(max(age - knee, 0)) / 365.0
}

test "wear-out that falls due in a long freeze is dealt with before it" with scenarios {
  ash = smooth_failures(100_000, 1131, age => wearing(age, 0.007, 631), carried: 0.5)
  birch = smooth_failures(100_000, 1131, age => wearing(age, 0.019, 671), carried: 0.5)
  expect_report("long_freeze.txt", "", [
    "allowance 2PB",
    "freeze 2022-01-01 2022-08-28",
    batch_lines("ash", "20PB", ash, drives: 100_000, rates: "631:0.7 1361:6.7", arrives: new_year),
    batch_lines(
      "birch",
      "40PB",
      birch,
      drives: 100_000,
      rates: "671:1.9 1401:7.9",
      arrives: new_year,
    ),
  ])
}

test "start by leaves five days' work and a week to spare before a freeze" with scenarios {
  counts = smooth_failures(100_000, 680, _ => 0.06, carried: 0.5)
  expect_plan("plan_long_freeze.txt", "", [
    "allowance 2PB",
    "freeze 2021-12-06 2022-05-31",
    batch_lines("ash", "6660TB", counts, drives: 100_000, stripe: "10", arrives: new_year),
  ])
}

test "a widening doesn't finish after a plain jump" with scenarios {
  counts = smooth_failures(100_000, 120, age => if age < 94 { 0.01 } else { 0.09 }, carried: 0.5)
  expect_report("jump_in_widening.txt", "", [
    "allowance 2PB",
    batch_lines("ash", "10PB", counts, drives: 100_000, rates: "93:1 94:9", arrives: new_year),
  ])
}

test "a plan pauses a widening after a plain jump, and gives the allowance to another"
    with scenarios {
  ash = smooth_failures(100_000, 402, age => if age < 400 { 0.01 } else { 0.09 }, carried: 0.5)
  birch = smooth_failures(100_000, 401, _ => 0.01, carried: 0.5) + [6]
  expect_plan("plan_jump_in_widening.txt", "", [
    "allowance 2PB",
    batch_lines("ash", "10PB", ash, drives: 100_000, stripe: "6 to 14 done 11PB"),
    batch_lines("birch", "5PB", birch, drives: 100_000, stripe: "6 to 14 done 1PB"),
  ])
}

test "a plan lists the batches that even the narrowest stripe doesn't protect" with scenarios {
  ash = smooth_failures(10_000, 120, age => if age < 90 { 0.01 } else { 0.6 }, carried: 0.5)
  fir = smooth_failures(100_000, 60, _ => 0.22, carried: 0.5)
  expect_plan("plan_worst_batches.txt", "", [
    "allowance 2PB",
    batch_lines("ash", "10PB", ash, drives: 10_000, stripe: "6"),
    batch_lines("birch", "1PB", days_of(20, 0) + [500] + days_of(40, 0), drives: 500, stripe: "6"),
    batch_lines("cedar", "5PB", days_of(130, 1), stripe: "14 since 2025-02-01"),
    batch_lines("elm", "1PB", [0, 0, 2], drives: 100, stripe: "6"),
    batch_lines("fir", "10PB", fir, drives: 100_000, stripe: "6"),
  ])
}

test "hindsight counts a burst that lasts one day" with scenarios {
  counts = smooth_failures(10_000, 740, age => if age == 709 { 0.45 } else { 0.02 }, carried: 0.5)
  expect_report("one_day_burst.txt", "", [
    "allowance 2PB",
    batch_lines("ash", "10PB", counts, drives: 10_000, arrives: new_year),
  ])
}

test "an allowance in bits exits with 2" with scenarios {
  with_tool(() => {
    ash = batch_lines("ash", "3PB", [0, 1, 0], drives: 5000, stripe: "6")
    write_file("fleet.txt", "allowance 2PB\n{ash}")
    result = run_command("plan --allowance 10Gb fleet.txt")
    expect result.exit_code == 2 and result.stdout == "" and result.stderr.contains("bits")
  })
}

test "sizes may be in EB, as a report prints them" with scenarios {
  expect_report("exabytes.txt", "", [
    "allowance 1EB",
    batch_lines("ash", "0.5EB", [0, 1, 0], drives: 5000, rates: "0:1"),
  ])
}

test "a rate above 36,500% exits with 1, and names the line" with scenarios {
  fleet = "allowance 2PB\nbatch ash 2020-01-01 5000 3PB\nrates 0:1e308\nfailures 0 1 0"
  with_tool(() => {
    expect run_command("replay", input: fleet) == CommandResult {
      exit_code: 1,
      stderr: "parity: line 3: a rate is at most 36,500%, which is every drive failing in a day\n",
    }
  })
}

test "a conversion is left unfinished when its batch's counts end" with scenarios {
  expect_report("counts_end.txt", "", [
    "allowance 2PB",
    batch_lines("ash", "10PB", days_of(93, 1), rates: "0:1"),
  ])
}

// The way there takes 77.5 days and the way back 220.5, and there's only time for 298.
test "a widening is kept if its way there and its way back only fit by sharing a day"
    with scenarios {
  expect_plan("plan_shared_day.txt", "", [
    "allowance 2PB",
    batch_lines("ash", "294PB", days_of(200, 1), stripe: "6 to 14 done 202PB"),
  ])
}

test "a plan abandons a widening that a freeze would trap, unless today is frozen" with scenarios {
  (name, first_day) = each(
    ("plan_trapped_by_freeze.txt", "2025-03-02"),
    ("plan_trapped_but_frozen.txt", "2025-03-01"),
  )

  expect_plan(name, "", [
    "allowance 2PB",
    "freeze {first_day} 2026-03-01",
    batch_lines("ash", "14PB", days_of(200, 1), stripe: "6 to 14 done 4PB"),
  ])
}

test "a retreat may fall due after the year 9999" with scenarios {
  expect_plan("plan_after_9999.txt", "", [
    "allowance 2PB",
    batch_lines("ash", "14PB", days_of(200, 1), stripe: "14", arrives: "9999-05-15"),
  ])
}

test "for a batch with no counts, replay names the line and plan names the batch" with scenarios {
  (command, place) = each(("replay", "line 5"), ("plan", "batch birch"))
  fleet = """
    allowance 2PB
    batch ash 2025-02-26 5000 3PB
    stripe 6
    failures 0 1 0
    batch birch 2025-03-01 5000 3PB
    stripe 6
    """
  with_tool(() => {
    expect run_command(command, input: fleet) == CommandResult {
      exit_code: 1,
      stderr: "parity: {place}: this batch has no failure counts\n",
    }
  })
}

test "a size in bits exits with 1, even on a stripe line that a replay ignores" with scenarios {
  fleet = "allowance 2PB\nbatch ash 2025-02-26 5000 3PB\nstripe 6 to 10 done 1Pb\nfailures 0 1 0"
  with_tool(() => {
    expect run_command("replay", input: fleet) == CommandResult {
      exit_code: 1,
      stderr: "parity: line 3: a small b means bits, so give this size in bytes, as in 2PB\n",
    }
  })
}
