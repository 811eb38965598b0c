import ./calendar { Ending }
import ./curve { Curve, Point }
import ./helpers { policy_with, smooth_failures, terabyte }
import ./history { Drives }
import ./make_up

// 60 TB on 365,000 drives, so that 10 failures in a day are about 1% a year.
fn log_of(arrives: DayNumber, failures: List<Drives>) -> BatchLog {
  BatchLog { name: "a", arrives, drives: 365_000, data: 60 * terabyte, failures }
}

test "a widening and a shock, worked by hand" {
  // The rate jumps from 0.5% to 10% at the age of 120, which is first seen on the next morning.
  rates = Curve.of_points([Point { age: 119, percent: 0.5 }, Point { age: 120, percent: 10.0 }])
  log = BatchLog { ..log_of(1000, List.filled(120, 5) + List.filled(30, 400)), rates }
  outcome = replay([log], policy_with(23 * terabyte))

  expect outcome.calendar.map(entry => (entry.from, entry.to, entry.first_day, entry.last_day))
    == [(6, 20, 1090, 1092), (20, 6, 1121, 1124)]
  expect outcome.calendar[0].traffic == Traffic { read: 60 * terabyte, written: 9 * terabyte }
  expect outcome.calendar[1].traffic == Traffic { read: 60 * terabyte, written: 30 * terabyte }
  expect outcome.calendar.all(entry => entry.ending == :finished)
  expect outcome.days[89..94].map(day => day.space.stored / terabyte) == [90, 93, 96, 69, 69]
  expect outcome.scores[0].lapses
    == [Lapse { first_day: 1120, days: 5, width: 20, worst_rate: 0.1, cause: :true_rate }]
  expect outcome.days.count(day => day.batches_below_target == 1) == 5
  expect outcome.scores[0].space.baseline == 150 * 90 * terabyte
}

test "a conversion that's cut short is listed with what it had moved" {
  retiring = log_of(0, List.filled(92, 5))
  failing = log_of(0, List.filled(91, 5) + [900, 900])
  for (log, ending) in [(retiring, Ending.retired), (failing, Ending.dropped(:forecast_worsened))] {
    [entry] = replay([log], policy_with(23 * terabyte)).calendar else panic("there's one")
    expect entry.ending == ending
      and entry.last_day == 91
      and entry.traffic.total() == 46 * terabyte
  }
}

test "batches may come in any order, with centuries between them" {
  outcome = replay([log_of(2_932_896, [0]), log_of(-719_528, [0, 0])], policy_with(1))
  expect outcome.days.map(day => day.number) == [-719_528, -719_527, 2_932_896]
}

// Small fleets for generated tests. Each batch's failure rate changes once, and it lives long
// enough to be widened, to retreat, and to compete with the others for the allowance.
type Span = Int where 0 <= it <= 120
type Terabytes = Int where 1 <= it <= 100

table Level | percent: F64 {
  low       | 0.5
  middling  | 3.0
  high      | 10.0
  dire      | 30.0
}

table Crowd   | drives: Drives {
  many        | 365_000
  some_drives | 3000
  few         | 9
}

data Sketch {
  arrives: Span,
  crowd: Crowd,
  data: Terabytes,
  before: Level,
  calm_days: Span,
  after: Level,
}

fn Sketch.log(self) -> BatchLog {
  change = 80 + @calm_days
  points: List<Point> = [
    Point { age: change, percent: @before.percent },
    Point { age: change + 1, percent: @after.percent },
  ]
  rates = Curve.of_points(points) else panic("it's valid")
  BatchLog {
    name: "a",
    arrives: @arrives / 8,
    drives: @crowd.drives,
    data: @data * terabyte,
    failures: smooth_failures(@crowd.drives, change + 30, age => rates.rate_at(age)),
    rates,
  }
}

// What had been decided and done by the end of a day.
fn decisions_through(outcome: Outcome, last: Int) -> Text {
  days = outcome.days.filter(day => day.number <= last).map(day => (day.traffic, day.space))
  entries = outcome.calendar.filter(entry => entry.first_day <= last)
  "{days} {entries.map(entry => (entry.batch, entry.from, entry.to, entry.first_day, entry.days_in_hand))}"
}

// Changes everything that isn't known on the morning of `today`: the failures from then on, when
// the batch retires, and its true rates.
fn with_other_future(log: BatchLog, today: Int, is_dire: Bool) -> BatchLog {
  seen = max(today - log.arrives, 0)
  if seen >= log.failures.size { return log }
  past = copy log.failures[..seen]
  working = log.drives - past.sum(count => Int(count))
  BatchLog { ..log, failures: past + [if is_dire { working } else { 0 }], rates: none }
}

test "what's decided for a day doesn't depend on that day's failures, or any later" (
  sketches: [Sketch; 3],
  allowance: Terabytes,
  day: Span,
  is_dire: Bool,
) {
  logs = sketches[..].map(sketch => sketch.log())
  policy = policy_with(allowance * terabyte)
  today = 88 + day
  others = logs.map(log => with_other_future(log, today, is_dire))
  expect decisions_through(replay(others, policy), today)
    == decisions_through(replay(logs, policy), today)
}

test "a made-up fleet starts each conversion without seeing that day's failures" {
  set_time_limit(120s)
  made = make_up.make_up(1, 2, 0, 1)
  policy = policy_with(20 * made.allowance)
  outcome = replay(made.batches, policy)
  expect outcome.calendar.any(entry => entry.to < entry.from)
  for entry in outcome.calendar {
    others = made.batches.map(log => with_other_future(log, entry.first_day, entry.to > entry.from))
    expect decisions_through(replay(others, policy), entry.first_day)
      == decisions_through(outcome, entry.first_day)
  }
}

// The width that protects a batch on the morning of a day, going only by the calendar.
fn width_on(outcome: Outcome, batch: Int, day: Int) -> Int {
  latest = outcome.calendar.last_where(
    entry => entry.batch == batch and entry.ending == :finished and entry.last_day < day
  )
  latest?.to else 6
}

fn plain_parity(data: Int, width: Int) -> Int { (data / 1_000_000 + width - 1) / width * 3_000_000 }

test "the outcome agrees with a plain reading of its calendar" (
  sketches: [Sketch; 3],
  allowance: Terabytes,
) {
  logs = sketches[..].map(sketch => sketch.log())
  outcome = replay(logs, policy_with(allowance * terabyte))

  expect outcome.days.sum(day => day.traffic.read)
    == outcome.calendar.sum(entry => entry.traffic.read)
  expect outcome.days.sum(day => day.traffic.written)
    == outcome.calendar.sum(entry => entry.traffic.written)
  for entry in outcome.calendar {
    log = logs[entry.batch]
    price = Traffic { read: log.data, written: plain_parity(log.data, entry.to) }
    expect entry.ending is not none and (entry.ending == :finished) == (entry.traffic == price)
    expect entry.from == width_on(outcome, entry.batch, entry.first_day)

    age = entry.first_day - log.arrives
    drive_days =
      List.filled_by(age, day => log.drives - log.failures[..day].sum(count => Int(count))).sum()
    expect entry.to < entry.from or (age >= 90 and drive_days >= 365_000)
  }

  var working = logs.map(log => Int(log.drives)), days_below = [0, 0, 0]
  for day in outcome.days {
    var below = 0, baseline = 0, settled = 0, unfinished = 0
    for id, log in logs {
      age = day.number - log.arrives
      if age < 0 or age >= log.failures.size { continue }
      width = width_on(outcome, id, day.number)
      tolerance = if width == 6 { 0.16 } else if width == 10 { 0.0707 } else { 0.0224 }
      if (log.rates?.rate_at(age) else 0.0) > tolerance or working[id] < width + 3 {
        below += 1
        days_below[id] += 1
      }

      working[id] -= log.failures[age]
      baseline += log.data + plain_parity(log.data, 6)
      settled += log.data + plain_parity(log.data, width_on(outcome, id, day.number + 1))
      latest =
        outcome.calendar.last_where(entry => entry.batch == id and entry.first_day <= day.number)
      if latest is some(entry) and (entry.ending != :finished or entry.last_day > day.number) {
        unfinished += entry.traffic.written
      }
    }

    expect day.traffic.total() <= allowance * terabyte
    expect day.batches_below_target == below and day.space.baseline == baseline

    // The calendar doesn't say how much of a conversion's parity had been written by each day.
    expect settled <= day.space.stored <= settled + unfinished
  }

  for id, score in outcome.scores {
    expect score.lapses.sum(lapse => lapse.days) == days_below[id]
  }
}
