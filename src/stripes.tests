test parity_bytes {
  6_000_000, 6, 3      => 3_000_000
  6_000_001, 6, 3      => 6_000_000
  1, 30, 3             => 3_000_000
  max_data_bytes, 1, 6 => 6_000_000_000_000_000_000
}

test "a conversion reads the data and writes the new parity" {
  expect price(60_000_000, 20, 3) == Traffic { read: 60_000_000, written: 9_000_000 }
  expect price(max_data_bytes, 1, 6).total() == 7_000_000_000_000_000_000
}

test "the parity covers the data, with less than a stripe to spare" (
  data: DataBytes,
  width: Width,
  parity: ParityPieces,
) {
  covered = i128(parity_bytes(data, width, parity)) / parity * width
  expect data <= covered < data + width * 1_000_000
}

test "tolerances, worked by hand" {
  // 10+3 is (13·12·11·10 · 10³) / (9·8·7·6 · 6³) = 26.27 times as fragile as 6+3, and the fourth
  // root of that is 2.264.
  ladder = Ladder.new([10, 6, 10], 3, 0.16)
  expect ladder.rungs.map(rung => rung.width) == [6, 10]
  expect ladder.tolerance(6) == 0.16
  expect ladder.tolerance(10).is_near(0.16 / 2.264, 0.0001)
}

// The textbook mean time to data loss, in years, if a repair takes an hour for each piece read.
fn years_to_loss(width: Int, parity: Int, rate: F64) -> F64 {
  repairs_per_year = 365.0 * 24.0 / F64(width)
  var years = 1.0 / (F64(width + parity) * rate)
  for failed in 1..=parity {
    years *= F64(failed) * repairs_per_year / (F64(width + parity - failed) * rate)
  }

  years
}

test "at its tolerance, each width keeps data as long as the narrowest" (
  a: Width,
  b: Width,
  parity: ParityPieces,
) {
  ladder = Ladder.new([a, b], parity, 0.16)
  goal = years_to_loss(min(a, b), parity, 0.16)
  for rung in ladder.rungs {
    expect (years_to_loss(rung.width, parity, rung.tolerance) / goal).is_near(1.0, 1e-9)
  }
}
