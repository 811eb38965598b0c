// 60 MB at 6+3. It takes 69 MB of traffic to get to 20+3, and 90 MB to get back.
fn batch_aged(days: Int) -> Batch {
  var batch = Batch.new(0, 10_000, 60_000_000, 6, 3)
  for _ in 0..days { batch.record(0) }
  batch
}

test "both parities are stored until the last byte of the new one is written" {
  var batch = batch_aged(90)
  expect batch.stored() == 90_000_000

  batch.work(20, 23_000_000)
  expect batch.traffic == Traffic { read: 20_000_000, written: 3_000_000 }
  expect batch.width == 6 and batch.stored() == 93_000_000

  batch.work(20, 45_999_999)
  expect batch.width == 6 and batch.stored() == 98_999_999

  batch.work(20, 1000)
  expect batch.traffic == Traffic { read: 0, written: 1 }
  expect batch.width == 20 and batch.stored() == 69_000_000 and batch.conversion is none
}

test "abandoning a conversion is free, and its work doesn't count toward another" {
  var batch = batch_aged(90)
  batch.work(20, 68_000_000)
  batch.work(10, 5)
  expect batch.conversion == Conversion { to: 10, done: 5 }

  batch.work(6, 1000)
  expect batch.conversion is none and batch.traffic.total() == 0 and batch.stored() == 90_000_000
}

test "an order to widen a batch with too little history is refused" {
  var batch = batch_aged(89)
  batch.work(20, 1_000_000_000)
  expect batch.width == 6 and batch.conversion is none and batch.traffic.total() == 0

  batch.work(3, 1_000_000_000)
  expect batch.width == 3
}

test "orders that ask for too much are cut to the allowance" {
  var batches: List<Batch> = [batch_aged(90), batch_aged(90), batch_aged(90)]
  orders = List.filled(3, Order { goal: 20, bytes: 1_000_000_000 })
  expect run_day(edit batches, orders, 100_000_000).total() == 100_000_000
  expect batches.map(batch => batch.traffic.total()) == [69_000_000, 31_000_000, 0]
  expect batches.map(batch => batch.width) == [20, 6, 6]
}

test "however it's spread over days, a conversion moves exactly its price" (
  data: DataBytes,
  goal: Width,
  budgets: List<Bytes>,
) {
  var batch = Batch.new(0, 1000, data, 250, 6), read = 0, written = 0
  for budget in budgets + [Int.max_value()] {
    batch.work(goal, budget)
    read += batch.traffic.read
    written += batch.traffic.written
  }

  expect batch.width == goal
  expect Traffic { read, written }
    == if goal == 250 { Traffic {} } else { stripes.price(data, goal, 6) }
}
