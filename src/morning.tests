import ./fleet_reader
import ./fleet_writer { stripe_line }
import ./freezes { Freezes }
import ./helpers { batch_lines, days_of, petabyte }
import ./stripes { Ladder }

fn steps_for(batches: [Text]) -> List<Step> {
  file = fleet_reader.parse("allowance 1\n{batches.join("")}")
  freezes = Freezes.new(file.freezes)
  ladder = Ladder.new([6, 10, 14], 3, 0.16)
  plan(file.batches, Policy { ladder, allowance: petabyte, surprise: 0.03, freezes }).steps
}

test "a batch is widened once it has rested for 180 days, or if it gives no date" {
  (line, goal) = each(("6 since 2024-09-03", 6), ("6 since 2024-09-02", 14), ("6", 14))
  expect steps_for([batch_lines("ash", "6PB", days_of(200, 1), stripe: line)])[0].goal == goal
}

test "only finishing a conversion changes a stripe line's since" {
  (done, after) = each(
    ("7999999999999999", "stripe 14 since 2024-09-01 to 6 done 8999999999999999"),
    ("8PB", "stripe 6 since 2025-03-01"),
  )

  line = "14 since 2024-09-01 to 6 done {done}"
  step = steps_for([batch_lines("ash", "6PB", days_of(200, 1), stripe: line)])[0]
  expect step.bytes == petabyte and stripe_line(:in_service(step.after)) == after
}

// The batch loses this many of its 36,500 drives on the last of its days.
fn drop_after(days: Int, failures: Int) -> Drop? {
  counts = days_of(days - 1, 1) + [failures]
  steps_for([batch_lines("ash", "6PB", counts, stripe: "6 to 14 done 1PB")])[0].dropped
}

test drop_after {
  90, 1      => none
  89, 1      => :too_little_history
  90, 500    => :forecast_worsened
  89, 500    => :too_little_history
  90, 36_395 => :too_few_drives
  89, 36_396 => :too_few_drives
  89, 36_395 => :too_little_history
}

test "a widening on too little history takes nothing from the others" {
  others = batch_lines("birch", "6PB", days_of(200, 1), stripe: "6")
  steps = steps_for([
    batch_lines("ash", "900PB", days_of(89, 10), drives: 365_000, stripe: "6 to 14 done 1"),
    others,
  ])
  expect steps[0].bytes == 0 and steps[0].after == Stripe { width: 6 }
  expect steps[1] == Step { ..steps_for([others])[0], batch: 1 } and steps[1].bytes == petabyte
}

test "a wide batch with too little history stays until its forecast says" {
  (failures, goal) = each((10, 14), (100, 6))
  expect steps_for([
    batch_lines("ash", "3PB", days_of(30, failures), drives: 365_000, stripe: "14"),
  ])[0].goal == goal
}

test "a tie goes to the earlier arrival, though the steps are in the file's order" {
  steps = steps_for([
    batch_lines("ash", "6PB", days_of(200, 1), stripe: "6"),
    batch_lines("birch", "6PB", days_of(201, 1), stripe: "6"),
  ])

  expect steps.map(step => (step.batch, step.bytes)) == [(0, 0), (1, petabyte)]
}

test "frozen days count toward a batch's history and its rest" {
  ash = batch_lines("ash", "6PB", days_of(200, 1), stripe: "6 since 2024-09-02")
  expect steps_for(["freeze 2024-01-01 2025-02-28\n", ash])[0].bytes == petabyte
}

// As `drop_after`, on a frozen day. Returns any reason for a drop, and tomorrow's line.
fn frozen_after(line: Str, failures: Int) -> (Drop?, Text) {
  ash = batch_lines("ash", "6PB", days_of(89, 1) + [failures], stripe: line)
  step = steps_for(["freeze 2025-03-01 9999-12-31\n", ash])[0]
  (step.dropped, stripe_line(:in_service(step.after)))
}

test frozen_after {
  "6 to 14 done 1", 1       => (none, "stripe 6 to 14 done 1")
  "6 to 14 done 1", 500     => (:forecast_worsened, "stripe 6")
  "14 to 10 done 1", 500    => (none, "stripe 14 to 10 done 1")
  "14 to 10 done 1", 36_400 => (:too_few_drives, "stripe 14")
  "14", 500                 => (none, "stripe 14")
}
