// All that `parity replay` prints for a fleet file.
import server/scenarios { CommandResult, run_command, write_file }
import ./helpers { batch_lines, days_of, smooth_failures }
import ./history { Drives }
import ./main { expect_output, shocked_fleet, with_tool }

fn expect_report(name: Str, options: Str, lines: [Text]) {
  expect_output(name, "replay fleet.txt {options}", lines)
}

// The jumps below come after 110 days at 1% a year.
const calm = days_of(110, 1)
const jump_rates = "0:1 109:1 110:12"
const new_year = "2020-01-01"

// Twenty days of counts that go back and forth.
fn in_turn(first: Drives, second: Drives) -> List<Drives> {
  List.filled_by(20, day => if day % 2 == 0 { first } else { second })
}

// --- The report and its options ---

const shocked_report: [u8] = embed "golden/shocked.txt"

test "the whole report, from standard input or a file" with scenarios {
  with_tool(() => {
    expected = CommandResult { stdout: shocked_report.utf8_lossy() }
    expect run_command("replay --widths 6,10,20", input: shocked_fleet()) == expected
    write_file("fleet", shocked_fleet())
    expect run_command("replay fleet --widths 20,6,10") == expected
  })
}

test "the daily rows, with another allowance and parity" with scenarios {
  with_tool(() => {
    rows = run_command(
      "replay - --daily --allowance 11TB --widths 6,20 --parity 2",
      input: shocked_fleet(),
    ).stdout.lines()
    expect rows.size == 151
    expect rows[0] == "date,read,written,stored,baseline,batches_below_target"
    expect rows[90] == "2020-03-30,0,0,80000000000000,80000000000000,0"
    expect rows[91] == "2020-03-31,10000000000000,1000000000000,81000000000000,80000000000000,0"
  })
}

test "a stricter target, or a greater surprise, leaves the batch on narrow stripes" with scenarios {
  with_tool(() => {
    for option in ["--target 1", "--surprise 50"] {
      expect run_command("replay {option}", input: shocked_fleet()).stdout
        .contains("calendar\nnone\n")
    }
  })
}

test "a replay ignores what the stripe lines say" with scenarios {
  fleet = """
    allowance 2PB
    batch ash 2025-02-26 5000 3PB
    stripe 12 to 10 done 1PB
    rates 0:1
    failures 0 1 0
    batch birch 2025-02-26 5000 3PB
    stripe retired
    rates 0:1
    failures 0 1
    """
  rows = """
    date,read,written,stored,baseline,batches_below_target
    2025-02-26,0,0,9000000000000000,9000000000000000,0
    2025-02-27,0,0,9000000000000000,9000000000000000,0
    2025-02-28,0,0,4500000000000000,4500000000000000,0

    """
  with_tool(() => {
    expect run_command("replay --daily", input: fleet) == CommandResult { stdout: rows }
  })
}

test "sizes may be in EB, as a report prints them" with scenarios {
  expect_report("exabytes.txt", "", [
    "allowance 1EB",
    batch_lines("ash", "0.5EB", [0, 1, 0], drives: 5000, rates: "0:1"),
  ])
}

test "a conversion is left unfinished when its batch's counts end" with scenarios {
  expect_report("counts_end.txt", "", [
    "allowance 2PB",
    batch_lines("ash", "10PB", days_of(93, 1), rates: "0:1"),
  ])
}

// --- Sudden failures ---

test "after a jump, a batch retreats once" with scenarios {
  expect_report("one_retreat.txt", "", [
    "allowance 2PB",
    batch_lines("ash", "10PB", calm + days_of(30, 12), rates: jump_rates, arrives: new_year),
  ])
}

test "equal batches that jump together retreat one at a time" with scenarios {
  ash = calm + [30, 30] + in_turn(10, 14)
  birch = calm + [29, 29] + in_turn(14, 10)
  expect_report("equal_batches.txt", "--widths 6,14", [
    "allowance 2PB",
    batch_lines("ash", "10PB", ash, rates: jump_rates, arrives: new_year),
    batch_lines("birch", "10PB", birch, rates: jump_rates, arrives: new_year),
  ])
}

test "a small batch doesn't wait behind a large one in much the same danger" with scenarios {
  ash = calm + [40] + days_of(14, 12)
  birch = calm + [39] + days_of(14, 12)
  expect_report("small_batch_first.txt", "--widths 6,14", [
    "allowance 2PB",
    batch_lines("ash", "10PB", ash, rates: jump_rates, arrives: new_year),
    batch_lines("birch", "2PB", birch, rates: jump_rates, arrives: new_year),
  ])
}

test "a batch in far greater danger interrupts another, which keeps its progress" with scenarios {
  ash = calm + [30] + days_of(19, 6)
  birch = calm + [1, 1, 120] + days_of(17, 15)
  expect_report("interrupted.txt", "--widths 6,14", [
    "allowance 2PB",
    batch_lines("ash", "8PB", ash, rates: "0:1 109:1 110:6", arrives: new_year),
    batch_lines("birch", "10PB", birch, rates: "0:1 111:1 112:15", arrives: new_year),
  ])
}

test "a widening doesn't finish after a plain jump" with scenarios {
  counts = smooth_failures(100_000, 120, age => if age < 94 { 0.01 } else { 0.09 }, carried: 0.5)
  expect_report("jump_in_widening.txt", "", [
    "allowance 2PB",
    batch_lines("ash", "10PB", counts, drives: 100_000, rates: "93:1 94:9", arrives: new_year),
  ])
}

// --- Too few drives ---

test "a batch with no drives left takes none of the allowance" with scenarios {
  ash = calm + [36_390] + days_of(19, 0)
  birch = calm + [40] + days_of(19, 12)
  expect_report("no_drives_left.txt", "--widths 6,14", [
    "allowance 2PB",
    batch_lines("ash", "10PB", ash, rates: "0:1", arrives: new_year),
    batch_lines("birch", "10PB", birch, rates: jump_rates, arrives: new_year),
  ])
}

test "a retreat to 6+3 is dropped with 8 drives left, and finished with 9" with scenarios {
  (name, failures) = each(("too_few_drives.txt", 36_318), ("just_enough_drives.txt", 36_317))
  ash = calm + [40, 12, 12, failures] + days_of(10, 0)
  expect_report(name, "--widths 6,14", [
    "allowance 2PB",
    batch_lines("ash", "10PB", ash, rates: jump_rates, arrives: new_year),
  ])
}

// --- Freezes ---

test "a conversion waits through a freeze, and keeps its progress" with scenarios {
  expect_report("freeze_pauses.txt", "", [
    "allowance 2PB",
    "freeze 2020-04-03 2020-04-07",
    batch_lines("ash", "10PB", days_of(120, 1), rates: "0:1", arrives: new_year),
  ])
}

test "frozen days have no traffic whatever the allowance, and none is carried over" with scenarios {
  expect_report("freeze_daily.csv", "--daily --allowance 5PB", [
    "freeze 2020-04-04 2020-04-04",
    "allowance 2PB",
    batch_lines("ash", "10PB", days_of(50, 1), rates: "0:1", arrives: new_year),
    "freeze 2020-03-30 2020-04-02  # overlaps the next",
    "failures{" 1".repeat(50)}",
    "freeze 2020-03-25 2020-03-31",
    "freeze 2019-01-01 2019-02-01",
  ])
}

test "even a retreat that's due at once waits, and its days are below the target" with scenarios {
  expect_report("freeze_after_shock.txt", "", [
    "allowance 2PB",
    "freeze 2020-04-18 2020-04-27",
    batch_lines("ash", "10PB", calm + days_of(30, 12), rates: jump_rates, arrives: new_year),
  ])
}

// The rate is level until the age of `knee`, and then climbs 3% a year.
fn wearing(age: Int, level: F64, knee: Int) -> F64 {
  level + 0.03 * F64(max(age - knee, 0)) / 365.0
}

test "wear-out that falls due in a long freeze is dealt with before it" with scenarios {
  ash = smooth_failures(100_000, 1131, age => wearing(age, 0.007, 631), carried: 0.5)
  birch = smooth_failures(100_000, 1131, age => wearing(age, 0.019, 671), carried: 0.5)
  expect_report("long_freeze.txt", "", [
    "allowance 2PB",
    "freeze 2022-01-01 2022-08-28",
    batch_lines("ash", "20PB", ash, drives: 100_000, rates: "631:0.7 1361:6.7", arrives: new_year),
    batch_lines(
      "birch",
      "40PB",
      birch,
      drives: 100_000,
      rates: "671:1.9 1401:7.9",
      arrives: new_year,
    ),
  ])
}

// --- Hindsight ---

test "the summary says when a clean record is an estimate" with scenarios {
  expect_report("estimated.txt", "", [
    "allowance 1PB",
    batch_lines("ash", "1PB", [0, 0, 0], drives: 500, arrives: new_year),
    batch_lines("birch", "1PB", [0, 0, 0], drives: 500, rates: "0:1", arrives: new_year),
  ])
}

test "hindsight counts a burst that lasts one day" with scenarios {
  counts = smooth_failures(10_000, 740, age => if age == 709 { 0.45 } else { 0.02 }, carried: 0.5)
  expect_report("one_day_burst.txt", "", [
    "allowance 2PB",
    batch_lines("ash", "10PB", counts, drives: 10_000, arrives: new_year),
  ])
}
