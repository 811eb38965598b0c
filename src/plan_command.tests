// All that `parity plan` prints for a fleet file.
import server/scenarios { CommandResult, run_command }
import ./helpers { batch_lines, days_of, smooth_failures }
import ./main { expect_output, with_tool }

fn expect_plan(name: Str, options: Str, lines: [Text]) {
  expect_output(name, "plan fleet.txt {options}", lines)
}

// --- Orders ---

test "a plan starts the retreat that can't wait, and gives the others their dates" with scenarios {
  expect_plan("plan_first_morning.txt", "", [
    "allowance 4PB",
    batch_lines("ash", "14PB", days_of(200, 1), stripe: "6"),
    batch_lines("birch", "6PB", days_of(100, 7), drives: 76_000, stripe: "14"),
    batch_lines("cedar", "30PB", days_of(300, 1), stripe: "14 since 2024-09-20"),
    batch_lines("fir", "1PB", days_of(150, 0), drives: 120, stripe: "6"),
    batch_lines("oak", "3PB", [0, 1, 0], drives: 5000, stripe: "retired", arrives: "2020-12-29"),
  ])
}

test "a plan finishes yesterday's retreat, and widens with what's left" with scenarios {
  birch = days_of(100, 7)
  expect_plan("plan_next_morning.txt", "", [
    "allowance 4PB",
    batch_lines("ash", "14PB", days_of(200, 1), stripe: "6") + "failures 1",
    batch_lines("birch", "6PB", birch, drives: 76_000, stripe: "14 to 10 done 4000000000000000")
      + "failures 7",
    batch_lines("cedar", "30PB", days_of(300, 1), stripe: "14 since 2024-09-20") + "failures 1",
    batch_lines("fir", "1PB", days_of(150, 0), drives: 120, stripe: "6") + "failures 0",
    batch_lines("oak", "3PB", [0, 1, 0], drives: 5000, stripe: "retired", arrives: "2020-12-29"),
  ])
}

test "a plan takes replay's options, and ignores the true rates" with scenarios {
  expect_plan(
    "plan_with_options.txt",
    "--allowance 20PB --widths 4,8 --parity 2 --target 12 --surprise 2",
    [
      "allowance 1TB",
      batch_lines("ash", "8PB", days_of(250, 1), stripe: "4 since 2024-09-03"),
      batch_lines("birch", "8PB", days_of(250, 1), stripe: "4 since 2024-09-02", rates: "0:50"),
    ],
  )
}

// The way there takes 77.5 days and the way back 220.5, and there's only time for 298.
test "a widening is kept if its way there and its way back only fit by sharing a day"
    with scenarios {
  expect_plan("plan_shared_day.txt", "", [
    "allowance 2PB",
    batch_lines("ash", "294PB", days_of(200, 1), stripe: "6 to 14 done 202PB"),
  ])
}

test "a plan pauses a widening after a plain jump, and gives the allowance to another"
    with scenarios {
  ash = smooth_failures(100_000, 402, age => if age < 400 { 0.01 } else { 0.09 }, carried: 0.5)
  birch = smooth_failures(100_000, 401, _ => 0.01, carried: 0.5) + [6]
  expect_plan("plan_jump_in_widening.txt", "", [
    "allowance 2PB",
    batch_lines("ash", "10PB", ash, drives: 100_000, stripe: "6 to 14 done 11PB"),
    batch_lines("birch", "5PB", birch, drives: 100_000, stripe: "6 to 14 done 1PB"),
  ])
}

test "a plan says why each conversion is dropped" with scenarios {
  birch = days_of(196, 1) + days_of(4, 9)
  expect_plan("plan_dropped.txt", "", [
    "allowance 3PB",
    batch_lines("ash", "6PB", days_of(89, 10), drives: 365_000, stripe: "6 to 14 done 5PB"),
    batch_lines("birch", "6PB", birch, stripe: "6 since 2024-09-01 to 14 done 2PB"),
    batch_lines("cedar", "600TB", days_of(9, 0) + [2], drives: 14, stripe: "14 to 10 done 100TB"),
    batch_lines("elm", "2PB", days_of(9, 0) + [12], drives: 20, stripe: "10 to 6 done 1PB"),
    batch_lines("hazel", "12PB", days_of(90, 10), drives: 365_000, stripe: "6 to 14 done 1PB"),
    batch_lines("larch", "3PB", days_of(30, 10), drives: 365_000, stripe: "14"),
  ])
}

// --- Retreats ahead ---

test "after a shock, a plan pauses a retreat and says how late the others are" with scenarios {
  expect_plan("plan_after_shock.txt", "", [
    "allowance 2PB",
    batch_lines("ash", "10PB", days_of(196, 1) + days_of(4, 12), stripe: "14 to 10 done 4PB"),
    batch_lines("birch", "1PB", days_of(196, 1) + days_of(4, 12), stripe: "14"),
    batch_lines("cedar", "6PB", days_of(196, 1) + days_of(4, 9), stripe: "14"),
    batch_lines("elm", "12PB", days_of(200, 2), stripe: "14 to 10 done 1PB"),
    batch_lines("hazel", "60PB", days_of(100, 6), drives: 76_000, stripe: "14"),
  ])
}

test "a plan lists the batches that even the narrowest stripe doesn't protect" with scenarios {
  ash = smooth_failures(10_000, 120, age => if age < 90 { 0.01 } else { 0.6 }, carried: 0.5)
  fir = smooth_failures(100_000, 60, _ => 0.22, carried: 0.5)
  expect_plan("plan_worst_batches.txt", "", [
    "allowance 2PB",
    batch_lines("ash", "10PB", ash, drives: 10_000, stripe: "6"),
    batch_lines("birch", "1PB", days_of(20, 0) + [500] + days_of(40, 0), drives: 500, stripe: "6"),
    batch_lines("cedar", "5PB", days_of(130, 1), stripe: "14 since 2025-02-01"),
    batch_lines("elm", "1PB", [0, 0, 2], drives: 100, stripe: "6"),
    batch_lines("fir", "10PB", fir, drives: 100_000, stripe: "6"),
  ])
}

test "a retreat may fall due after the year 9999" with scenarios {
  expect_plan("plan_after_9999.txt", "", [
    "allowance 2PB",
    batch_lines("ash", "14PB", days_of(200, 1), stripe: "14", arrives: "9999-05-15"),
  ])
}

// --- Freezes ---

test "a plan begins nothing in a freeze of one day" with scenarios {
  expect_plan("plan_one_frozen_day.txt", "", [
    "allowance 2PB",
    batch_lines("ash", "10PB", days_of(90, 1), stripe: "6", arrives: "2024-09-01"),
    "freeze 2024-11-30 2024-11-30",
  ])
}

test "a frozen plan pauses or abandons, and says when the freeze ends" with scenarios {
  expect_plan("plan_frozen.txt", "", [
    "allowance 2PB",
    "freeze 2024-12-27 2025-01-05",
    "freeze 2025-01-07 2025-01-08",
    "freeze 2024-12-20 2024-12-26",
    batch_lines("ash", "10PB", days_of(112, 1), stripe: "6 to 14 done 4PB", arrives: "2024-09-01"),
    batch_lines(
      "birch",
      "3PB",
      days_of(20, 0),
      drives: 5000,
      stripe: "6 to 10 done 1PB",
      arrives: "2024-12-02",
    ),
  ])
}

test "the morning after a freeze, a plan carries on" with scenarios {
  counts = days_of(127, 1)
  expect_plan("plan_thawed.txt", "", [
    "allowance 2PB",
    "freeze 2024-12-20 2025-01-05",
    batch_lines("ash", "10PB", counts, stripe: "6 to 14 done 4PB", arrives: "2024-09-01"),
    batch_lines("cedar", "5PB", counts, stripe: "14 since 2024-12-05", arrives: "2024-09-01"),
  ])
}

test "a plan abandons a widening that a freeze would trap, unless today is frozen" with scenarios {
  (name, first_day) = each(
    ("plan_trapped_by_freeze.txt", "2025-03-02"),
    ("plan_trapped_but_frozen.txt", "2025-03-01"),
  )

  expect_plan(name, "", [
    "allowance 2PB",
    "freeze {first_day} 2026-03-01",
    batch_lines("ash", "14PB", days_of(200, 1), stripe: "6 to 14 done 4PB"),
  ])
}

// Birch needs three working days, and is due on 2025-03-11.
test "the retreats ahead count only on days that aren't frozen" with scenarios {
  (name, freeze) = each(
    ("plan_before_freeze.txt", "2025-03-02 2025-03-20"),
    ("plan_in_freeze.txt", "2025-03-01 2025-03-20"),
  )

  expect_plan(name, "", [
    "allowance 4PB",
    "freeze {freeze}",
    "freeze 2025-12-01 2026-01-05",
    batch_lines("birch", "6PB", days_of(100, 7), drives: 76_000, stripe: "14"),
    batch_lines("cedar", "30PB", days_of(300, 1), stripe: "14 since 2024-09-20"),
  ])
}

test "start by leaves five days' work and a week to spare before a freeze" with scenarios {
  counts = smooth_failures(100_000, 680, _ => 0.06, carried: 0.5)
  expect_plan("plan_long_freeze.txt", "", [
    "allowance 2PB",
    "freeze 2021-12-06 2022-05-31",
    batch_lines("ash", "6660TB", counts, drives: 100_000, stripe: "10", arrives: "2020-01-01"),
  ])
}

// --- Refusals ---

test "a plan that would have to guess exits with 1, and names the batch" with scenarios {
  (birch, message) = each(
    ("3PB\nstripe 14\nfailures 0 1", "this batch's counts stop before another's in service"),
    (
      "6PB\nstripe 14 to 6 done 9PB\nfailures 0 1 0",
      "`done` has to be more than 0, and less than the conversion's price",
    ),
    ("3PB\nfailures 0 1 0", "this batch has no stripe line"),
    ("3PB\nstripe 6", "this batch has no failure counts"),
  )

  ash = batch_lines("ash", "3PB", days_of(3, 0), drives: 5000, stripe: "6")
  with_tool(() => {
    expect run_command("plan", input: "allowance 2PB\n{ash}batch birch 2025-02-26 5000 {birch}")
      == CommandResult { exit_code: 1, stderr: "parity: batch birch: {message}\n" }
  })
}

test "a plan needs a batch in service, and has no daily rows" with scenarios {
  fleet = "allowance 2PB\n" + batch_lines("ash", "3PB", [0, 0, 0], drives: 5000, stripe: "retired")
  with_tool(() => {
    expect run_command("plan -", input: fleet)
      == CommandResult { exit_code: 1, stderr: "parity: no batch is in service\n" }
    expect run_command("plan --daily", input: fleet).exit_code == 2
  })
}
