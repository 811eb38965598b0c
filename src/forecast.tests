import ./helpers { history_of, smooth_failures }

fn outlook_after(drives: Int, days: Size, rate_at: fn(Int) -> F64) -> Outlook {
  outlook(history_of(drives, smooth_failures(drives, days, rate_at)), 0.02)
}

test "days until a tolerance is passed" {
  steady = Outlook { ceiling: 0.25, climb: 0.125 }
  expect steady.days_until(0.5) == 730
  expect steady.days_until(0.25) == 0 and steady.days_until(0.125) == 0
  expect Outlook { ceiling: 0.25, climb: 0.0 }.days_until(0.5) == horizon_days
}

test "nothing is safe for a batch with no history, or with no drives left" {
  expect outlook(History.new(1000), 0.02).days_until(1.0) == 0
  expect outlook(history_of(3, [3] + List.filled(600, 0)), 0.02).days_until(1.0) == 0
}

test "a steady rate shows no trend, and more drives give a tighter ceiling" {
  small = outlook_after(2000, 600, _ => 0.01)
  large = outlook_after(200_000, 600, _ => 0.01)
  expect small.climb == 0.02 and large.climb == 0.02
  expect 0.01 < large.ceiling < 0.014
  expect large.ceiling < small.ceiling < 0.03
}

test "a batch that has had no failures isn't taken to be perfect" {
  expect outlook_after(1000, 365, _ => 0.0).ceiling > 0.004
}

test "a rising rate is followed, and its climb is found" {
  // The rate climbs by 6% a year, and has reached 7%.
  rising = outlook_after(50_000, 730, age => 0.01 + 0.06 * F64(max(age - 365, 0)) / 365.0)
  expect 0.07 < rising.ceiling < 0.09
  expect 0.06 < rising.climb <= 0.08
}

test "a falling rate isn't expected to go on falling" {
  falling = outlook_after(50_000, 200, age => 0.05 - 0.0002 * F64(age))
  expect falling.climb == 0.02 and falling.ceiling > 0.01
}

test "early failures aren't held against a batch that has settled" {
  expect outlook_after(50_000, 200, age => if age < 60 { 0.08 } else { 0.01 }).ceiling < 0.02
}

test "a week of many failures outweighs years of few" {
  expect outlook_after(20_000, 1008, age => if age < 1000 { 0.01 } else { 0.1 }).ceiling > 0.1
}

test "the bound on a count is close to the exact one" {
  // These are the exact upper limits of a Poisson mean, at 97.7% confidence.
  for (failures, exact) in [(0, 3.78), (5, 11.82), (100, 122.08)] {
    expect exact < highest_rate(Tally { failures, drive_days: 365 }) < exact + 0.3
  }
}

// With 100 to spare, 81 failures are allowed for, and ln(200 / 119) / 0.5 years is 379 days.
test days_until_too_few {
  200, 100, 0.5, 1000 => 379
  200, 100, 0.5, 300  => 300
  200, 100, 0.0, 1000 => 1000
  101, 100, 0.0, 1000 => 0
  0, 100, 0.5, 1000   => 0
}

test "the limit on days until too few drives only caps the answer" (
  working: u16,
  needed: u8,
  limit: u16,
) {
  expect days_until_too_few(working, needed, 0.5, limit)
    == min(days_until_too_few(working, needed, 0.5, 100_000), limit)
}
