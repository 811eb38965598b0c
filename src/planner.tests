import random
import ./calendar { Entry }
import ./curve { Curve, Point }
import ./drawn_fleets
import ./fleet { BatchLog }
import ./freezes { Freeze, Freezes }
import ./helpers { petabyte, policy_with, smooth_failures }
import ./history { Drives }
import ./make_up
import ./pool { Conversion }
import ./replay
import ./stripes { ParityPieces }

// Runs batches of 10 PB on 200,000 drives through the same failure rates, and returns all of their
// widths on each day.
fn widths_by_day(
  count: Size,
  policy: Policy,
  days: Size,
  rate_at: fn(Int) -> F64,
) -> List<List<Width>> {
  var batches = List.filled_by(count, id => Batch.new(id, 200_000, 10 * petabyte, 6, 3))
  var widths = List<List<Width>>()
  for today, failures in smooth_failures(200_000, days, rate_at) {
    widths.push(batches.map(batch => batch.width))
    orders = plan(batches, policy, today)
    expect orders.sum(order => order.bytes) <= policy.allowance
    _ = pool.run_day(edit batches, orders, policy.allowance)
    for edit batch in batches { batch.record(failures) }
  }

  widths
}

// --- Any fleet ---

test "an empty pool needs no orders" { expect plan([], policy_with(1), 0).is_empty() }

test "on any fleet, widenings rest and save a tenth, and retreats are kept and go far enough" (
  seed: Int,
) {
  (logs, policy) = match each(0..3) {
    0 => drawn_fleets.any_fleet(seed)
    1 => drawn_fleets.wrecked_fleet(seed)
    else => drawn_fleets.frozen_fleet(seed)
  }

  calendar = replay.replay(logs, policy).calendar
  for at, entry in calendar {
    expect policy.ladder.rungs.any(rung => rung.width == entry.to)
    if entry.to < entry.from {
      expect entry.ending != :dropped(:forecast_worsened)
      expect entry.days_in_hand > 0 or entry.to == policy.ladder.rungs[0].width
      continue
    }

    before = stripes.parity_bytes(logs[entry.batch].data, entry.from, policy.ladder.parity)
    after = stripes.parity_bytes(logs[entry.batch].data, entry.to, policy.ladder.parity)
    expect 10 * after <= 9 * before
    for earlier in calendar[..at] {
      if earlier.batch == entry.batch and earlier.ending == :finished {
        expect entry.first_day - earlier.last_day >= 180
      }
    }
  }
}

// --- Widening ---

test "a dependable batch is widened as soon as it has enough history, and then left alone" {
  widths = widths_by_day(1, policy_with(petabyte), 600, _ => 0.005)

  // The 11.5 PB take days 90 to 101.
  expect widths[..102].all(day => day == [6]) and widths[102..].all(day => day == [20])
}

test "a batch that fails often is never widened" {
  expect widths_by_day(1, policy_with(petabyte), 600, _ => 0.07).all(day => day == [6])
}

test "nothing is widened if there wouldn't be time to come back" {
  expect widths_by_day(1, policy_with(petabyte / 50), 1000, _ => 0.005).all(day => day == [6])
}

test "a widening is abandoned when failures jump" {
  widths = widths_by_day(1, policy_with(petabyte), 200, age => if age < 93 { 0.005 } else { 0.1 })
  expect widths.all(day => day == [6])
}

test "a small gain isn't worth a conversion" {
  policy = Policy { ..policy_with(petabyte), ladder: Ladder.new([6, 19, 20], 3, 0.16) }
  var batches: List<Batch> = [Batch.new(0, 200_000, petabyte, each(6, 19), 3)]
  for _ in 0..200 { batches[0].record(0) }
  expect plan(batches, policy, 0)[0].goal == if batches[0].width == 6 { 20 } else { 19 }
}

test "a batch whose rate is climbing isn't widened, even while it's low" {
  var batches: List<Batch> = [Batch.new(0, 2_000_000, petabyte, 6, 3)]
  for failures in smooth_failures(2_000_000, 200, age => 0.005 + 0.00002 * F64(age)) {
    batches[0].record(failures)
  }

  expect plan(batches, policy_with(petabyte), 0) == [Order { goal: 6, bytes: 0 }]
}

test "a batch rests between one widening and the next" {
  widths =
    widths_by_day(1, policy_with(20 * petabyte), 400, age => if age < 90 { 0.03 } else { 0.005 })
  expect widths[91..271].all(day => day == [10]) and widths[271] == [20]
}

test "a few quiet weeks don't get a worn batch widened" {
  // After years at 8%, 64 days that average 2% are enough to bring today's ceiling under 7.07%.
  var batches: List<Batch> = [Batch.new(0, 2000, petabyte, 6, 3)]
  for failures in smooth_failures(2000, 1064, age => if age < 1000 { 0.08 } else { 0.02 }) {
    batches[0].record(failures)
  }

  expect forecast.outlook(batches[0].history, 0.02).ceiling < 0.06
  expect plan(batches, policy_with(petabyte), 0) == [Order { goal: 6, bytes: 0 }]
}

// --- Wear-out ---

// Half a percent for 500 days, and then a climb of 4% a year.
fn wearing(age: Int) -> F64 { 0.005 + 0.04 * F64(max(age - 500, 0)) / 365.0 }

test "batches that wear out together all retreat in time" {
  policy = policy_with(each(petabyte / 2, petabyte, 10 * petabyte))
  widths = widths_by_day(4, policy, 1300, wearing)
  expect widths[499].all(width => width > 6) and widths[1299].all(width => width == 6)
  for age, day in widths {
    expect day.all(width => wearing(age) <= policy.ladder.tolerance(width))
  }
}

test "a smaller allowance starts the retreat sooner" {
  slow = widths_by_day(4, policy_with(petabyte), 1300, wearing)
  fast = widths_by_day(4, policy_with(10 * petabyte), 1300, wearing)
  expect slow.count(day => day.all(width => width == 20)) > 0
  expect (slow.find_last_where(day => day.all(width => width == 20)) else 0)
    < (fast.find_last_where(day => day.all(width => width == 20)) else 0)
}

test "a retreat that's foreseen still stops at a width that will last" {
  var widths = widths_by_day(1, policy_with(petabyte), 1300, wearing)
  widths.dedup()
  expect widths == [[6], [20], [10], [6]]
}

// Four batches of 10 PB that fail by chance at 1% a year for 500 days, and then all climb by
// `climb` percent a year until they reach 9%.
fn wearing_together(seed: Int, drives: Drives, climb: F64) -> List<BatchLog> {
  days = 500 + (8.0 / climb * 365.0).to_int_clamped(1, 36_500)
  rates = Curve.of_points([Point { age: 500, percent: 1.0 }, Point { age: days, percent: 9.0 }])
    else panic("it's valid")
  List.filled_by(4, id => {
    var rng = random.stream(seed, id)
    failures = make_up.draw_failures(edit rng, drives, days, rates)
    BatchLog { name: "a", arrives: 0, drives, data: 10 * petabyte, rates, failures }
  })
}

// The policy allows for a climb of 2% a year, so neither of these is a surprise. All four retreats
// together take 6, 60 or 240 days. test/wear.sh tries many more fleets, and smaller batches.
test "on noisy counts, batches that wear out together all retreat in time" {
  set_time_limit(120s)
  logs = wearing_together(each(1, 2), each(10_000, 50_000), each(1.0, 2.0))
  for allowance in [10 * petabyte, petabyte, petabyte / 4] {
    outcome = replay.replay(logs, policy_with(allowance))
    expect outcome.scores.all(score => score.lapses.is_empty())

    // It's no good being safe by never widening.
    expect outcome.scores.all(score => score.space.stored * 100 < score.space.baseline * 97)
  }
}

// --- Retreats that are due at once ---

// Yesterday's failures among 200,000 drives. A jump makes the last 8 days average 12% a year or
// more.
table Yesterday | failures: Drives {
  calm          | 3
  jump          | 520
  higher_jump   | 560
  disaster      | 1500
}

type Units = Int where 1 <= it <= 6

// A batch on wide stripes, as the planner finds it one morning. There are few choices, so that ties
// are common. A unit of data is 6 MB, and takes 9 MB of traffic to get to 6+3.
data Plight { is_widest: Bool, units: Units, yesterday: Yesterday, begun: Begun? }
data Begun { is_one_step: Bool, megabytes: Units }

fn Plight.batch(self, parity: ParityPieces) -> Batch {
  width: Width = if @is_widest { 20 } else { 10 }
  var batches: List<Batch> = [Batch.new(0, 200_000, @units * 6_000_000, width, parity)]
  for _ in 0..100 { batches[0].record(3) }
  if @begun is some(begun) {
    goal: Width = if @is_widest and begun.is_one_step { 10 } else { 6 }
    _ = pool.run_day(edit batches, [Order { goal, bytes: begun.megabytes * 1_000_000 }], petabyte)
  }

  batches[0].record(@yesterday.failures)
  batches[0]
}

fn strain_of(batch: Batch, policy: Policy) -> F64 {
  forecast.outlook(batch.history, policy.surprise).ceiling / policy.ladder.tolerance(batch.width)
}

fn danger_of(batch: Batch, policy: Policy) -> F64 {
  var danger = 1.0
  for _ in 0..=batch.parity { danger *= strain_of(batch, policy) }
  danger
}

test "retreats that are due at once come first, by danger for each byte left" (
  plights: [Plight; 4],
  parity: ParityPieces,
  units: Units,
) {
  policy = Policy {
    ..policy_with(units * 9_000_000),
    ladder: Ladder.new([6, 10, 20], parity, 0.16),
  }

  batches = plights[..].map(plight => plight.batch(parity))
  orders = plan(batches, policy, 0)

  goals = batches.map(batch => if batch.conversion is some(work) { work.to } else { Width(6) })
  needs = List.filled_by(4, at => batches[at].remaining(goals[at]))
  var queue = List.filled_by(4, at => at).filter(at => plights[at].yesterday != :calm)
  queue.sort_by(at => -strain_of(batches[at], policy))
  queue.sort_by(at => -danger_of(batches[at], policy) / F64(needs[at]))

  var left: Int = policy.allowance
  for at in queue {
    expect orders[at].bytes == min(left, needs[at])
    left -= orders[at].bytes
  }

  expect orders.sum(order => order.bytes) <= policy.allowance
}

// A batch runs its danger on each day until its retreat is finished. No failures are recorded here,
// so the dangers stay as they are.
test "no other order of overdue retreats would run less risk in all" (plights: [Plight; 3]) {
  policy = policy_with(9_000_000)
  var batches = plights[..].map(plight => {
    yesterday = if plight.yesterday == :calm { Yesterday.jump } else { plight.yesterday }
    Plight { ..plight, yesterday, begun: none }.batch(3)
  })

  dangers = batches.map(batch => danger_of(batch, policy))
  var risk = 0.0
  for _ in 0..plights[..].sum(plight => plight.units) {
    for at, batch in batches {
      if batch.width != 6 { risk += dangers[at] }
    }

    orders = plan(batches, policy, 0)
    _ = pool.run_day(edit batches, orders, policy.allowance)
  }

  expect batches.all(batch => batch.width == 6)
  for order in [[0, 1, 2], [0, 2, 1], [1, 0, 2], [1, 2, 0], [2, 0, 1], [2, 1, 0]] {
    var days = 0, other_risk = 0.0
    for at in order {
      days += plights[at].units
      other_risk += dangers[at] * F64(days)
    }

    expect risk <= other_risk * 1.000_000_001
  }
}

type Jump = Int where 5 <= it <= 15

// However high the rate goes, the first days of it are averaged with the quiet ones before them.
test "one jump never costs a batch two retreats" (percent: Jump, days_to_convert: Units) {
  policy = Policy {
    ..policy_with(15 * petabyte / days_to_convert),
    ladder: Ladder.new([6, 10, 14, 20], 3, 0.16),
  }

  var widths =
    widths_by_day(1, policy, 160, age => if age < 110 { 0.005 } else { F64(percent) / 100.0 })
  widths.dedup()
  expect widths == [[6], [20], [6]]
}

// --- Too few drives ---

test "a batch retreats before it has too few drives for its stripes" {
  // 5% a year is far less than either width can stand, but it leaves under 123 drives in 18 years.
  rates = Curve.of_points([Point { age: 0, percent: 5.0 }]) else panic("it's valid")
  var rng = random.new(each(1, 2, 3))
  failures = make_up.draw_failures(edit rng, 300, 8200, rates)
  log = BatchLog { name: "a", arrives: 0, drives: 300, data: petabyte, rates, failures }
  policy = Policy { ..policy_with(petabyte / 10), ladder: Ladder.new([80, 120], 3, 0.6) }
  outcome = replay.replay([log], policy)

  expect 83 <= 300 - failures.sum(count => Int(count)) < 123
  expect outcome.calendar.map(entry => (entry.from, entry.to)) == [(80, 120), (120, 80)]
  expect outcome.scores[0].lapses.is_empty()
}

fn with_survivors(take batch: Batch, survivors: Drives) -> Batch {
  batch.record(batch.history.working - survivors)
  batch
}

test "a batch with few drives left only retreats to a stripe that fits them" (plight: Plight) {
  before = plight.batch(3)
  for survivors in 0..13 {
    var batches: List<Batch> = [with_survivors(before, survivors)]
    orders = plan(batches, policy_with(petabyte), 0)
    moved = pool.run_day(edit batches, orders, petabyte).total()
    expect batches[0].conversion is none
    if survivors >= 9 {
      expect batches[0].width == 6 and moved == before.remaining(6)
    } else {
      expect batches[0].width == before.width and moved == 0
    }
  }
}

type TooFew = Int where 0 <= it <= 8

test "a batch that no stripe fits makes no difference to the others" (
  plights: [Plight; 3],
  wreck: Plight,
  survivors: TooFew,
) {
  policy = policy_with(9_000_000)
  others = plights[..].map(plight => plight.batch(3))
  huge = with_survivors(Batch.new(0, 200_000, petabyte, 20, 3), survivors)
  orders = plan(others + [huge, with_survivors(wreck.batch(3), survivors)], policy, 0)
  expect orders[..3] == plan(others, policy, 0)
  expect orders[3..].all(order => order.bytes == 0)
}

// A batch whose retreat from 20+3 to 10+3 is two days old on the morning that it has only
// `survivors`. Returns that day, and the retreats in the calendar.
fn wrecked_in_retreat(survivors: Drives) -> (Int, List<Entry>) {
  failures = smooth_failures(200_000, 700, wearing)
  var log = BatchLog { name: "a", arrives: 0, drives: 200_000, data: 10 * petabyte, failures }
  day = replay.replay([log], policy_with(petabyte)).calendar[1].first_day + 2
  log.failures.truncate(day - 1)
  log.failures.push(200_000 - log.failures.sum(count => Int(count)) - survivors)
  log.failures.grow_by(40, 0)
  (day, copy replay.replay([log], policy_with(petabyte)).calendar[1..])
}

test "a retreat keeps its goal while that fits, and otherwise starts again the same day" {
  survivors = each(8, 9, 12, 13)
  (day, retreats) = wrecked_in_retreat(survivors)
  expect retreats[0].to == 10
  if survivors == 13 {
    expect retreats[0].ending == :finished
    return
  }

  expect retreats[0].ending == :dropped(:too_few_drives)
    and retreats[0].traffic.total() == 2 * petabyte
  expect retreats[1..].map(entry => (entry.first_day, entry.from, entry.to, entry.traffic.read))
    == if survivors == 8 { [] } else { [(day, 20, 6, 10 * petabyte)] }
}

// --- Freezes ---

fn frozen(policy: Policy, first: Int, days: Int) -> Policy {
  Policy { ..policy, freezes: Freezes.new([Freeze { first, last: first + days - 1 }]) }
}

type Age = Int where 80 <= it <= 1200
type Length = Int where 1 <= it <= 500

test "wherever the freezes fall, batches that wear out together all retreat in time" (
  spans: [(Age, Length); 2],
) {
  set_time_limit(120s)
  stated = spans[..].map(((first, days)) => Freeze { first, last: first + days - 1 })
  policy = Policy { ..policy_with(each(petabyte, 100 * petabyte)), freezes: Freezes.new(stated) }

  // This climbs as fast as the policy allows for.
  rate_at = List.filled_by(1800, age => 0.005 + 0.02 * F64(max(age - 500, 0)) / 365.0)
  for age, day in widths_by_day(3, policy, 1800, age => rate_at[age]) {
    expect day.all(width => rate_at[age] <= policy.ladder.tolerance(width))
  }
}

// The batch is on 14+3, and is due to leave it in 72 days. That takes 9 days of the allowance.
fn is_retreat_begun(first: Int, days: Int) -> Bool {
  history = helpers.history_of(76_000, List.filled(100, 6))
  batch = Batch.resume(0, history, 6 * petabyte, 14, 3, none, none)
  policy = Policy { ladder: Ladder.new([6, 14], 3, 0.16), allowance: petabyte, surprise: 0.03 }
  expect policy.days_safe(batch, forecast.outlook(history, 0.03), 14) == 72
  plan([batch], frozen(policy, first, days), 0)[0].bytes > 0
}

test is_retreat_begun {
  17, 1000    => false
  16, 1000    => true
  1, 55       => false
  1, 56       => true
  0, 1000     => false
  -1000, 1000 => false
}

// A batch whose widening from 6+3 would take a day, and whose 20+3 would last 269 days.
fn widening_order(begun: Conversion?, first: Int, days: Int) -> Order {
  history = helpers.history_of(200_000, List.filled(200, 3))
  batch = Batch.resume(0, history, petabyte, 6, 3, none, begun)
  policy = Policy { ..policy_with(10 * petabyte), ladder: Ladder.new([6, 20], 3, 0.16) }
  expect policy.days_safe(batch, forecast.outlook(history, 0.02), 20) == 269
  plan([batch], frozen(policy, first, days), 0)[0]
}

test "a batch is only widened if it can stay for 120 days, and leave with a week to spare" {
  expect widening_order(none, 129, 1000).goal == 20
  expect widening_order(none, 128, 1000).goal == 6

  // Frozen days count toward the 120.
  expect widening_order(none, 1, 200).goal == 20
}

test "a widening that a freeze would trap is abandoned, but not on a frozen day" {
  begun = Conversion { to: 20, done: 1 }
  expect widening_order(begun, 9, 1000).goal == 20
  expect widening_order(begun, each(1, 8), 1000) == Order { goal: 6, bytes: 0 }
  expect widening_order(begun, 0, 1000) == Order { goal: 20, bytes: 0 }
}

// The morning after a job that may start on `start`, and takes this many working days.
fn day_after(start: Int, working_days: Int, stated: [Freeze]) -> Int {
  var day = start, left = working_days
  while left > 0 {
    if not stated.any(freeze => freeze.first <= day <= freeze.last) { left -= 1 }
    day += 1
  }

  day
}

type Start = Int where 1 <= it <= 270
type DaysDone = Int where 0 <= it <= 22

// The widening takes 23 days of the allowance, and the way back takes 30.
test "a width is chosen or kept just when its way back leaves seven working days to spare" (
  length: Length,
  other: (Start, Units),
  days_done: DaysDone,
) {
  history = helpers.history_of(200_000, List.filled(200, 3))
  done = each(0, days_done)
  begun = if done == 0 { none } else { Conversion { to: 20, done: done * 3 * petabyte } }
  batch = Batch.resume(0, history, 60 * petabyte, 6, 3, none, begun)
  policy = Policy { ..policy_with(3 * petabyte), ladder: Ladder.new([6, 20], 3, 0.16) }
  outlook = forecast.outlook(history, policy.surprise)
  due = policy.days_safe(batch, if done == 0 { outlook.for_widening(history) } else { outlook }, 20)
  expect 200 < due < 270
  days = each(length, 300)
  for start in 1..270 {
    stated = [
      Freeze { first: start, last: start + days - 1 },
      Freeze { first: other.0, last: other.0 + other.1 },
    ]

    leaves = day_after(0, 23 - done, stated) + if done == 0 { 120 } else { 0 }
    expect plan([batch], Policy { ..policy, freezes: Freezes.new(stated) }, 0)[0].goal
      == if day_after(leaves, 30 + 7, stated) <= due { 20 } else { 6 }
  }
}

// --- Failing too fast ---

// A batch on 6+3 that has lost 3 of its 200,000 drives a day, until yesterday. From 25 in a day
// it's failing too fast for 20+3, and from 60 for 10+3.
fn jolted(yesterday: Drives, data: Int, begun: Conversion?) -> Batch {
  history = helpers.history_of(200_000, List.filled(200, Drives(3)) + [yesterday])
  Batch.resume(0, history, data, 6, 3, none, begun)
}

// Returns the order's goal, and whether it has any bytes.
fn order_after(yesterday: Drives, is_begun: Bool) -> (Width, Bool) {
  begun = if is_begun { Conversion { to: 20, done: 1 } } else { none }
  order = plan([jolted(yesterday, petabyte, begun)], policy_with(petabyte), 0)[0]
  (order.goal, order.bytes > 0)
}

// It doesn't try 10+3 instead, and only the forecast abandons a widening.
test order_after {
  24, false => (20, true)
  25, false => (6, false)
  24, true  => (20, true)
  25, true  => (20, false)
  200, true => (6, false)
}

// The large batch's way back takes 150 days, which leaves the other no time for 20+3.
test "time is kept for a paused widening's way back, but not for one that hasn't begun" {
  other = jolted(3, petabyte, none)
  paused = jolted(25, 100 * petabyte, Conversion { to: 20, done: 114 * petabyte })
  expect plan([paused, other], policy_with(petabyte), 0)
    == [Order { goal: 20, bytes: 0 }, Order { goal: 10, bytes: petabyte }]

  unbegun = jolted(25, 100 * petabyte, none)
  expect plan([unbegun, other], policy_with(petabyte), 0)
    == [Order { goal: 6, bytes: 0 }, Order { goal: 20, bytes: petabyte }]
}
