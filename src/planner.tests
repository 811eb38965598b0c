import random
import ./curve { Curve, Point }
import ./fleet { BatchLog }
import ./helpers { smooth_failures }
import ./history { Drives }
import ./make_up
import ./model
import ./replay

const petabyte = 1_000_000_000_000_000

// These widths can stand 16%, 7.07% and 2.24% a year.
fn policy_with(allowance: Allowance) -> Policy {
  Policy { ladder: Ladder.new([6, 10, 20], 3, 0.16), allowance, surprise: 0.02 }
}

// Runs batches of 10 PB on 200,000 drives through the same failure rates, and returns all of their
// widths on each day.
fn widths_by_day(
  count: Size,
  policy: Policy,
  days: Size,
  rate_at: fn(Int) -> F64,
) -> List<List<Width>> {
  var batches = List.filled_by(count, id => Batch.new(id, 200_000, 10 * petabyte, 6, 3))
  var widths = List<List<Width>>()
  for failures in smooth_failures(200_000, days, rate_at) {
    widths.push(batches.map(batch => batch.width))
    orders = plan(batches, policy)
    expect orders.sum(order => order.bytes) <= policy.allowance
    _ = pool.run_day(edit batches, orders, policy.allowance)
    for edit batch in batches { batch.record(failures) }
  }

  widths
}

// Half a percent for 500 days, and then a climb of 4% a year.
fn wearing(age: Int) -> F64 { 0.005 + 0.04 * F64(max(age - 500, 0)) / 365.0 }

test "a dependable batch is widened as soon as it has enough history, and then left alone" {
  widths = widths_by_day(1, policy_with(petabyte), 600, _ => 0.005)

  // The 11.5 PB take days 90 to 101.
  expect widths[..102].all(day => day == [6]) and widths[102..].all(day => day == [20])
}

test "a batch that fails often is never widened" {
  expect widths_by_day(1, policy_with(petabyte), 600, _ => 0.07).all(day => day == [6])
}

test "batches that wear out together all retreat in time" {
  policy = policy_with(each(petabyte / 2, petabyte, 10 * petabyte))
  widths = widths_by_day(4, policy, 1300, wearing)
  expect widths[499].all(width => width > 6) and widths[1299].all(width => width == 6)
  for age, day in widths {
    expect day.all(width => wearing(age) <= policy.ladder.tolerance(width))
  }
}

test "a smaller allowance starts the retreat sooner" {
  slow = widths_by_day(4, policy_with(petabyte), 1300, wearing)
  fast = widths_by_day(4, policy_with(10 * petabyte), 1300, wearing)
  expect slow.count(day => day.all(width => width == 20)) > 0
  expect (slow.find_last_where(day => day.all(width => width == 20)) else 0)
    < (fast.find_last_where(day => day.all(width => width == 20)) else 0)
}

test "nothing is widened if there wouldn't be time to come back" {
  expect widths_by_day(1, policy_with(petabyte / 50), 1000, _ => 0.005).all(day => day == [6])
}

test "a widening is abandoned when failures jump" {
  widths = widths_by_day(1, policy_with(petabyte), 200, age => if age < 93 { 0.005 } else { 0.1 })
  expect widths.all(day => day == [6])
}

test "a small gain isn't worth a conversion" {
  policy = Policy { ..policy_with(petabyte), ladder: Ladder.new([6, 19, 20], 3, 0.16) }
  var batches: List<Batch> = [Batch.new(0, 200_000, petabyte, each(6, 19), 3)]
  for _ in 0..200 { batches[0].record(0) }
  expect plan(batches, policy)[0].goal == if batches[0].width == 6 { 20 } else { 19 }
}

test "an empty pool needs no orders" { expect plan([], policy_with(1)).is_empty() }

test "a batch whose rate is climbing isn't widened, even while it's low" {
  var batches: List<Batch> = [Batch.new(0, 2_000_000, petabyte, 6, 3)]
  for failures in smooth_failures(2_000_000, 200, age => 0.005 + 0.00002 * F64(age)) {
    batches[0].record(failures)
  }

  expect plan(batches, policy_with(petabyte)) == [Order { goal: 6, bytes: 0 }]
}

test "a batch rests between one widening and the next" {
  widths =
    widths_by_day(1, policy_with(20 * petabyte), 400, age => if age < 90 { 0.03 } else { 0.005 })
  expect widths[91..271].all(day => day == [10]) and widths[271] == [20]
}

test "a few quiet weeks don't get a worn batch widened" {
  // After years at 8%, 64 days that average 2% are enough to bring today's ceiling under 7.07%.
  var batches: List<Batch> = [Batch.new(0, 2000, petabyte, 6, 3)]
  for failures in smooth_failures(2000, 1064, age => if age < 1000 { 0.08 } else { 0.02 }) {
    batches[0].record(failures)
  }

  expect forecast.outlook(batches[0].history, 0.02).ceiling < 0.06
  expect plan(batches, policy_with(petabyte)) == [Order { goal: 6, bytes: 0 }]
}

// Four batches of 10 PB that fail by chance at 1% a year for 500 days, and then all climb by
// `climb` percent a year until they reach 9%.
fn wearing_together(seed: Int, drives: Drives, climb: F64) -> List<BatchLog> {
  days = 500 + (8.0 / climb * 365.0).to_int_clamped(1, 36_500)
  rates = Curve.of_points([Point { age: 500, percent: 1.0 }, Point { age: days, percent: 9.0 }])
    else panic("it's valid")
  List.filled_by(4, id => {
    var rng = random.stream(seed, id)
    failures = make_up.draw_failures(edit rng, drives, days, rates)
    BatchLog { name: "a", arrives: 0, drives, data: 10 * petabyte, rates, failures }
  })
}

// The policy allows for a climb of 2% a year, so neither of these is a surprise. All four retreats
// together take 6, 60 or 240 days. test/wear.sh tries many more fleets, and smaller batches.
test "on noisy counts, batches that wear out together all retreat in time" {
  set_time_limit(120s)
  logs = wearing_together(each(1, 2), each(10_000, 50_000), each(1.0, 2.0))
  for allowance in [10 * petabyte, petabyte, petabyte / 4] {
    outcome = replay.replay(logs, policy_with(allowance))
    expect outcome.scores.all(score => score.lapses.is_empty())

    // It's no good being safe by never widening.
    expect outcome.scores.all(score => score.space.stored * 100 < score.space.baseline * 97)
  }
}

test "a batch retreats before it has too few drives for its stripes" {
  // 5% a year is far less than either width can stand, but it leaves under 123 drives in 18 years.
  rates = Curve.of_points([Point { age: 0, percent: 5.0 }]) else panic("it's valid")
  var rng = random.new(each(1, 2, 3))
  failures = make_up.draw_failures(edit rng, 300, 8200, rates)
  log = BatchLog { name: "a", arrives: 0, drives: 300, data: petabyte, rates, failures }
  policy = Policy { ..policy_with(petabyte / 10), ladder: Ladder.new([80, 120], 3, 0.6) }
  outcome = replay.replay([log], policy)

  expect 83 <= 300 - failures.sum(count => Int(count)) < 123
  expect outcome.calendar.map(entry => (entry.from, entry.to)) == [(80, 120), (120, 80)]
  expect outcome.scores[0].lapses.is_empty()
}

test "on any fleet, conversions keep to the ladder and to the rules in NOTES.md" (seed: Int) {
  (logs, policy) = model.any_fleet(seed)
  calendar = replay.replay(logs, policy).calendar
  for at, entry in calendar {
    expect policy.ladder.rungs.any(rung => rung.width == entry.to)
    if entry.to < entry.from {
      expect entry.ending != :abandoned
      continue
    }

    before = stripes.parity_bytes(logs[entry.batch].data, entry.from, policy.ladder.parity)
    after = stripes.parity_bytes(logs[entry.batch].data, entry.to, policy.ladder.parity)
    expect 10 * after <= 9 * before
    for earlier in calendar[..at] {
      if earlier.batch == entry.batch and earlier.ending == :finished {
        expect entry.first_day - earlier.last_day >= 180
      }
    }
  }
}
