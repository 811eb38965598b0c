import ./helpers { history_of }

test "a span's tally agrees with adding up its days" (counts: List<u8>, a: u8, b: u8) {
  drives = counts.sum(count => Int(count)) + 5
  history = history_of(drives, counts.map(count => Drives(count)))
  from = Int(min(a, b)) * counts.size / 255
  to = Int(max(a, b)) * counts.size / 255

  var expected = Tally {}
  for age in from..to {
    expected.failures += counts[age]
    expected.drive_days += drives - counts[..age].sum(count => Int(count))
  }

  expect history.between(from, to) == expected
  expect history.working == 5 and history.age() == counts.size
}

fn is_enough_after(drives: Drives, days: Size) -> Bool {
  history_of(drives, List.filled(days, Drives(0))).is_enough()
}

test is_enough_after {
  1_000_000, 0  => false
  1_000_000, 89 => false
  1_000_000, 90 => true
  1000, 364     => false
  1000, 365     => true
}
