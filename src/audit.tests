import ./curve { Curve, Point }
import ./helpers { smooth_failures }

fn log_of(drives: Int, failures: List<history.Drives>) -> BatchLog {
  BatchLog { name: "a", arrives: 0, drives, data: 1, failures }
}

test "true rates are used when the file has them" {
  rates = Curve.of_points([Point { age: 0, percent: 50.0 }, Point { age: 2, percent: 0.0 }])
  expect actual_rates(BatchLog { ..log_of(9, [0, 0, 9]), rates }) == [0.5, 0.25, 0.0]
}

test "hindsight follows a climb without lag" {
  rates = actual_rates(log_of(50_000, smooth_failures(50_000, 600, age => F64(age) / 10_000.0)))
  for age in 100..550 { expect rates[age].is_near(F64(age) / 10_000.0, 0.001) }
}

test "hindsight doesn't take a small batch's one failure for a crisis" {
  var failures = List.filled(730, history.Drives(0))
  failures[400] = 1
  expect actual_rates(log_of(100, failures)).all(rate => rate.is_near(0.005, 0.0001))
}

test "hindsight has a rate for the days after every drive has failed" {
  expect actual_rates(log_of(200, [200] + List.filled(50, 0))).all(rate => rate == 365.0)
}

test "the target is met at a width's tolerance, with a drive for each piece" {
  ladder = Ladder.new([6, 10], 3, 0.16)
  expect not is_below_target(ladder, 6, 0.16, 9)
  expect is_below_target(ladder, 6, 0.1601, 9) and is_below_target(ladder, 6, 0.0, 8)
  expect is_below_target(ladder, 10, 0.071, 99) and not is_below_target(ladder, 10, 0.07, 99)
}

// The ages at which hindsight puts the rate above what 10+3 can stand, which is 7.07% a year.
fn ages_above_tolerance(drives: Int, days: Size, rate_at: fn(Int) -> F64) -> List<Int> {
  rates = actual_rates(log_of(drives, smooth_failures(drives, days, rate_at)))
  List.filled_by(days, age => Int(age)).filter(age => rates[age] > 0.0707)
}

test "hindsight finds a jump in a batch's last months" {
  ages = ages_above_tolerance(3650, 1500, age => if age < 1420 { 0.01 } else { 0.12 })
  expect ages == List.filled_by(80, day => 1420 + day)
}

test "hindsight doesn't spread a burst over the quiet days around it" {
  expect ages_above_tolerance(5000, 1500, age => if age == 900 { 4.4 } else { 0.01 }) == [900]
  expect ages_above_tolerance(1_000_000, 500, age => if 400 <= age < 403 { 0.4 } else { 0.02 })
    == [400, 401, 402]
}

test "hindsight doesn't blame the days before a batch was lost" {
  rates = actual_rates(log_of(20_000, List.filled(200, history.Drives(0)) + [20_000, 0]))
  expect rates == List.filled(200, 0.0) + [365.0, 365.0]
}

table Level | rate: F64 {
  low       | 0.005
  middling  | 0.03
  high      | 0.1
  dire      | 0.3
}

type Days = Int where 1 <= it <= 200
type Stretches = List<(Level, Days)> where 1 <= it.size <= 6

// The yearly rate on each day of a life that jumps from one level to another.
fn rates_of(stretches: Stretches, days_at: fn(Level, Days) -> Size) -> List<F64> {
  stretches.flat_map(((level, days)) => List.filled(days_at(level, days), level.rate))
}

test "in a large batch, hindsight is good to a tenth on every day, however the rate jumps" (
  stretches: Stretches,
) {
  truth = rates_of(stretches, (_, days) => days)
  rates = actual_rates(log_of(5_000_000, smooth_failures(5_000_000, truth.size, age => truth[age])))
  for age, rate in rates { expect rate.is_near(truth[age], truth[age] / 10.0) }
}

// The counts can't place a jump more exactly than the gaps between failures.
test "in a small batch, hindsight is good to a tenth if a rate lasts 100 failures, except near a jump" (
  stretches: Stretches,
) {
  truth = rates_of(stretches, (level, days) => days + (4.0 / level.rate).to_int_clamped(0, 800))
  rates = actual_rates(log_of(10_000, smooth_failures(10_000, truth.size, age => truth[age])))
  for age, rate in rates {
    is_near_jump = truth[max(age - 8, 0)..min(age + 9, truth.size)].any(near => near != truth[age])
    expect is_near_jump or rate.is_near(truth[age], truth[age] / 10.0)
  }
}
