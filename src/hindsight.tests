import ./helpers { history_of, smooth_failures }

test "hindsight follows a climb without lag" {
  rates = estimates(history_of(50_000, smooth_failures(50_000, 600, age => F64(age) / 10_000.0)))
  for age in 100..550 { expect rates[age].is_near(F64(age) / 10_000.0, 0.001) }
}

test "hindsight doesn't take a small batch's one failure for a crisis" {
  var failures = List.filled(730, history.Drives(0))
  failures[400] = 1
  expect estimates(history_of(100, failures)).all(rate => rate.is_near(0.005, 0.0001))
}

test "hindsight has a rate for the days after every drive has failed" {
  expect estimates(history_of(200, [200] + List.filled(50, 0))).all(rate => rate == 365.0)
}

// The ages at which hindsight puts the rate above what 10+3 can stand, which is 7.07% a year.
fn ages_above_tolerance(drives: Int, days: Size, rate_at: fn(Int) -> F64) -> List<Int> {
  rates = estimates(history_of(drives, smooth_failures(drives, days, rate_at)))
  List.filled_by(days, age => Int(age)).filter(age => rates[age] > 0.0707)
}

test "hindsight finds a jump in a batch's last months" {
  ages = ages_above_tolerance(3650, 1500, age => if age < 1420 { 0.01 } else { 0.12 })
  expect ages == List.filled_by(80, day => 1420 + day)
}

test "hindsight doesn't spread a burst over the quiet days around it" {
  expect ages_above_tolerance(5000, 1500, age => if age == 900 { 4.4 } else { 0.01 }) == [900]
  expect ages_above_tolerance(1_000_000, 500, age => if 400 <= age < 403 { 0.4 } else { 0.02 })
    == [400, 401, 402]
}

test "hindsight doesn't blame the days before a batch was lost" {
  rates = estimates(history_of(20_000, List.filled(200, history.Drives(0)) + [20_000, 0]))
  expect rates == List.filled(200, 0.0) + [365.0, 365.0]
}

table Level | rate: F64 {
  low       | 0.005
  middling  | 0.03
  high      | 0.1
  dire      | 0.3
}

type Days = Int where 1 <= it <= 200
type Stretches = List<(Level, Days)> where 1 <= it.size <= 6

// The yearly rate on each day of a life that jumps from one level to another.
fn rates_of(stretches: Stretches, days_at: fn(Level, Days) -> Size) -> List<F64> {
  stretches.flat_map(((level, days)) => List.filled(days_at(level, days), level.rate))
}

test "in a large batch, hindsight is good to a tenth on every day, however the rate jumps" (
  stretches: Stretches,
) {
  truth = rates_of(stretches, (_, days) => days)
  rates =
    estimates(history_of(5_000_000, smooth_failures(5_000_000, truth.size, age => truth[age])))
  for age, rate in rates { expect rate.is_near(truth[age], truth[age] / 10.0) }
}

// The counts can't place a jump more exactly than the gaps between failures.
test "in a small batch, hindsight is good to a tenth if a rate lasts 100 failures, except near a jump" (
  stretches: Stretches,
) {
  truth = rates_of(stretches, (level, days) => days + (4.0 / level.rate).to_int_clamped(0, 800))
  rates = estimates(history_of(10_000, smooth_failures(10_000, truth.size, age => truth[age])))
  for age, rate in rates {
    is_near_jump = truth[max(age - 8, 0)..min(age + 9, truth.size)].any(near => near != truth[age])
    expect is_near_jump or rate.is_near(truth[age], truth[age] / 10.0)
  }
}
