import ./helpers { history_of }

test "a span's tally agrees with adding up its days" (counts: List<u8>, a: u8, b: u8) {
  drives = counts.sum(count => Int(count)) + 5
  history = history_of(drives, counts.map(count => Drives(count)))
  from = Int(min(a, b)) * counts.size / 255
  to = Int(max(a, b)) * counts.size / 255

  var expected = Tally {}
  for age in from..to {
    expected.failures += counts[age]
    expected.drive_days += drives - counts[..age].sum(count => Int(count))
  }

  expect history.between(from, to) == expected
  expect history.working == 5 and history.age() == counts.size
}

fn is_enough_after(drives: Drives, days: Size) -> Bool {
  history_of(drives, List.filled(days, Drives(0))).is_enough()
}

test is_enough_after {
  1_000_000, 0  => false
  1_000_000, 89 => false
  1_000_000, 90 => true
  1000, 364     => false
  1000, 365     => true
}

fn is_too_high(failures: Int, drive_days: Int, tolerance: F64) -> Bool {
  Tally { failures, drive_days }.is_plainly_too_high(tolerance)
}

// (√16 - 1.5)² is 6.25.
test is_too_high {
  16, 36_500, 0.0624 => true
  16, 36_500, 0.0625 => false
  3, 3, 1.0          => true
  2, 2, 0.0          => false
  0, 1, 0.0          => false
  0, 0, 0.0          => false
}

// 36,500 drives lose `failures` on each of `days`, and then have `quiet_days` with none. A stripe
// that stands 4% a year allows for 4 a day.
fn is_too_fast_after(failures: Drives, days: Size, quiet_days: Size) -> Bool {
  counts = List.filled(days, failures) + List.filled(quiet_days, Drives(0))
  history_of(36_500, counts).is_failing_too_fast(0.04)
}

test is_too_fast_after {
  0, 0, 0     => false
  12, 1, 0    => false
  13, 1, 0    => true
  13, 1, 1    => false
  8, 3, 0     => false
  7, 6, 0     => true
  1000, 1, 31 => true
  1000, 1, 32 => false
}
