// Compares the whole of a replay's outcome with a plain version's, to the byte. The plain version
// asks the real planner what to do, and hindsight for its estimates, but works out the rest by
// itself, so keep it apart from the code.
import ./audit { Cause, Lapse }
import ./calendar { Ending, Entry }
import ./drawn_fleets { any_fleet, bursty_fleet, frozen_fleet, jolted_fleet, wrecked_fleet }
import ./fleet { BatchLog }
import ./forecast
import ./helpers { history_of, replay_endings }
import ./hindsight
import ./planner { Policy }
import ./pool { Batch, Order }
import ./replay { Day, Outcome, Score }
import ./schedule { Space }
import ./stripes { Traffic }

fn plain_parity(log: BatchLog, width: Int, policy: Policy) -> Int {
  stripe_count = (log.data + width * 1_000_000 - 1) / (width * 1_000_000)
  stripe_count * policy.ladder.parity * 1_000_000
}

fn plain_width(calendar: [Entry], id: Size, policy: Policy) -> Int {
  latest = calendar.last_where(entry => entry.batch == id and entry.ending == :finished)
  latest?.to else policy.ladder.rungs[0].width
}

// Whether the counts from age `from`, up to but not including `to`, are plainly too high.
fn plain_is_too_high(log: BatchLog, from: Int, to: Int, width: Int, policy: Policy) -> Bool {
  var working = log.drives - log.failures[..from].sum(count => Int(count))
  var failures = 0, drive_days = 0
  for count in log.failures[from..to] {
    failures += count
    drive_days += working
    working -= count
  }

  failures >= 3
    and (F64(failures).sqrt() - 1.5).powi(2) / (F64(drive_days) / 365.0)
      > policy.ladder.tolerance(width)
}

pub fn plain_is_too_fast(log: BatchLog, today: Int, width: Int, policy: Policy) -> Bool {
  age = today - log.arrives
  [1, 2, 4, 8, 16, 32].any(days => plain_is_too_high(log, age - min(days, age), age, width, policy))
}

// Carries out an order on the calendar, and returns what it moved.
fn plain_work(
  edit calendar: List<Entry>,
  log: BatchLog,
  batch: Batch,
  order: Order,
  today: Int,
  policy: Policy,
) -> Traffic {
  working = log.drives - log.failures[..today - log.arrives].sum(count => Int(count))
  for edit entry in calendar {
    if entry.batch != batch.id or entry.ending is not none { continue }
    if working < entry.to + policy.ladder.parity {
      entry.ending = :dropped(:too_few_drives)
    } else if entry.to != order.goal {
      entry.ending = :dropped(:forecast_worsened)
    }
  }

  from = plain_width(calendar, batch.id, policy)
  if order.goal == from or order.bytes == 0 { return Traffic {} }
  if working < order.goal + policy.ladder.parity { return Traffic {} }
  if order.goal > from and plain_is_too_fast(log, today, order.goal, policy) { return Traffic {} }
  if policy.freezes.runs.any(run => run.first <= today <= run.last) { return Traffic {} }
  if not calendar.any(entry => entry.batch == batch.id and entry.ending is none) {
    outlook = forecast.outlook(batch.history, policy.surprise)
    calendar.push(Entry {
      batch: batch.id,
      from,
      to: order.goal,
      first_day: today,
      last_day: today,
      days_in_hand: policy.days_safe(batch, outlook, from),
    })
  }

  edit entry = calendar.last_where(each => each.batch == batch.id) else panic("it has one")
  before = entry.traffic
  parity = plain_parity(log, entry.to, policy)
  done = before.read + before.written + order.bytes
  written = Int(i128(done) * parity / (log.data + parity))
  entry.traffic = Traffic { read: done - written, written }
  entry.last_day = today
  if done == log.data + parity { entry.ending = :finished }
  Traffic { read: entry.traffic.read - before.read, written: written - before.written }
}

fn plain_space(calendar: [Entry], id: Size, log: BatchLog, policy: Policy) -> Space {
  unfinished = calendar.filter(entry => entry.batch == id and entry.ending is none)
  Space {
    stored: log.data
      + plain_parity(log, plain_width(calendar, id, policy), policy)
      + unfinished.sum(entry => entry.traffic.written),
    baseline: log.data + plain_parity(log, policy.ladder.rungs[0].width, policy),
  }
}

// Joins single days below the target into runs. Drives are only blamed if no day's rate is.
fn joined(days: [Lapse]) -> List<Lapse> {
  var runs = List<Lapse>()
  for at, day in days {
    if at == 0 or days[at - 1].first_day != day.first_day - 1 or days[at - 1].width != day.width {
      runs.push(Lapse { ..day, days: 0 })
    }

    edit run = runs[runs.size - 1]
    run.days += 1
    run.worst_rate = max(run.worst_rate, day.worst_rate)
    if day.cause != :too_few_drives { run.cause = day.cause }
  }

  runs
}

// The rate that a day is judged at.
fn plain_rate(log: BatchLog, age: Size, estimate: F64, width: Int, policy: Policy) -> F64 {
  if log.rates is some(rates) { return rates.rate_at(age) }
  would_pass = estimate <= policy.ladder.tolerance(width)
  if not (would_pass and plain_is_too_high(log, age, age + 1, width, policy)) { return estimate }
  working = log.drives - log.failures[..age].sum(count => Int(count))
  F64(log.failures[age]) / (F64(working) / 365.0)
}

// Why a day was below the target, given that it was.
fn plain_cause(log: BatchLog, rate: F64, width: Int, policy: Policy) -> Cause {
  if rate <= policy.ladder.tolerance(width) { return :too_few_drives }
  if log.rates is none { :estimated_rate } else { :true_rate }
}

// Every batch has to be in service only between days 0 and 999.
fn plain_replay(logs: [BatchLog], policy: Policy) -> Outcome {
  estimates = logs.map(log => hindsight.estimates(history_of(log.drives, log.failures)))
  var outcome = Outcome { scores: List.filled(logs.size, Score {}) }
  var batches = List<Batch>()  // These are only for the planner to look at.
  for today in 0..1000 {
    for id, log in logs {
      if log.arrives != today { continue }
      narrowest = policy.ladder.rungs[0].width
      batches.push(Batch.new(id, log.drives, log.data, narrowest, policy.ladder.parity))
    }

    batches.retain(batch => today < logs[batch.id].retires())
    if batches.is_empty() { continue }

    orders = planner.plan(batches, policy, today)
    var day = Day { number: today, traffic: Traffic {}, space: Space {}, batches_below_target: 0 }
    for at, batch in batches {
      log = logs[batch.id]
      age = today - log.arrives
      width = plain_width(outcome.calendar, batch.id, policy)
      rate = plain_rate(log, age, estimates[batch.id][age], width, policy)
      working = log.drives - log.failures[..age].sum(count => Int(count))
      edit score = outcome.scores[batch.id]
      if rate > policy.ladder.tolerance(width) or working < width + policy.ladder.parity {
        cause = plain_cause(log, rate, width, policy)
        score.lapses.push(Lapse { first_day: today, days: 1, width, worst_rate: rate, cause })
        day.batches_below_target += 1
      }

      moved = plain_work(edit outcome.calendar, log, batch, orders[at], today, policy)
      day.traffic.read += moved.read
      day.traffic.written += moved.written

      space = plain_space(outcome.calendar, batch.id, log, policy)
      day.space.stored += space.stored
      day.space.baseline += space.baseline
      score.space.stored += space.stored
      score.space.baseline += space.baseline
    }

    outcome.days.push(day)
    for edit entry in outcome.calendar {
      if entry.ending is none and logs[entry.batch].retires() == today + 1 {
        entry.ending = :retired
      }
    }

    _ = pool.run_day(edit batches, orders, policy.allowance)
    for edit batch in batches {
      batch.record(logs[batch.id].failures[today - logs[batch.id].arrives])
    }
  }

  for edit score in outcome.scores { score.lapses = joined(score.lapses) }
  outcome
}

// Checks one fleet, and returns its outcome.
fn compare(fleet: (List<BatchLog>, Policy)) -> Outcome {
  (logs, policy) = fleet
  outcome = replay.replay(logs, policy)
  plain = plain_replay(logs, policy)
  expect outcome.calendar == plain.calendar
  expect outcome.days == plain.days
  expect outcome.scores == plain.scores
  outcome
}

test "a replay agrees with the plain version, for any widths, parity and target" (seed: Int) {
  _ = compare(any_fleet(seed))
}

test "a replay agrees with the plain version when a conversion loses its drives" (seed: Int) {
  _ = compare(wrecked_fleet(seed))
}

test "a replay agrees with the plain version when failures jump during a widening" (seed: Int) {
  _ = compare(jolted_fleet(seed))
}

test "a replay agrees with the plain version around freezes" (seed: Int) {
  _ = compare(frozen_fleet(seed))
}

test "a replay agrees with the plain version on every kind of conversion and lapse" {
  set_time_limit(120s)
  outcomes = List.filled_by(60, seed => compare(any_fleet(seed)))
    + List.filled_by(60, seed => compare(wrecked_fleet(seed)))
  entries = outcomes.flat_map(outcome => outcome.calendar)
  for ending in replay_endings {
    expect entries.any(entry => entry.ending == ending and entry.to > entry.from)
    expect entries.any(entry => entry.ending == ending and entry.to < entry.from)
      == (ending != :dropped(:forecast_worsened))
  }

  expect outcomes.any(outcome => outcome.days.any(day => day.batches_below_target > 1))
  expect outcomes.any(outcome => outcome.scores.any(score => score.lapses.size > 1))
}

test "a replay agrees with the plain version however a conversion ends after a freeze" {
  set_time_limit(120s)
  paused = List.filled_by(100, seed => frozen_fleet(seed)).flat_map(fleet => {
    compare(fleet).calendar.filter(entry => fleet.1.freezes.is_frozen(entry.last_day + 1))
  })

  for ending in replay_endings { expect paused.any(entry => entry.ending == ending) }
}

test "a replay agrees with the plain version whether a paused widening finishes or is abandoned" {
  set_time_limit(120s)
  paused = List.filled_by(60, seed => jolted_fleet(seed)).flat_map(fleet => {
    (logs, policy) = fleet
    compare(fleet).calendar.filter(entry => {
      log = logs[entry.batch]
      days = List.filled_by(entry.last_day - entry.first_day, day => entry.first_day + day)
      entry.to > entry.from and days.any(day => plain_is_too_fast(log, day, entry.to, policy))
    })
  })

  for ending in [Ending.finished, :dropped(:forecast_worsened)] {
    expect paused.any(entry => entry.ending == ending)
  }
}

test "a replay agrees with the plain version on bursts that are judged in hindsight" (seed: Int) {
  _ = compare(bursty_fleet(seed))
}

test "without true rates, every day whose own count is plainly too high is below the target" {
  set_time_limit(120s)
  var bursts = 0
  for seed in 0..100 {
    (logs, policy) = bursty_fleet(seed)
    outcome = replay.replay(logs, policy)
    for id, log in logs {
      if log.rates is not none { continue }
      for today in log.arrives..log.retires() {
        age = today - log.arrives
        width = plain_width(outcome.calendar.filter(entry => entry.last_day < today), id, policy)
        if not plain_is_too_high(log, age, age + 1, width, policy) { continue }
        bursts += 1
        expect outcome.scores[id].lapses.any(lapse => 0 <= today - lapse.first_day < lapse.days)
      }
    }
  }

  expect bursts > 100
}
