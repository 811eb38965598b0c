// Replays a fleet one day at a time, and records what happens.
import time { DayNumber }
import ./audit
import ./fleet { BatchLog }
import ./forecast
import ./planner { Policy }
import ./pool { Batch }
import ./stripes { Traffic, Width }

pub type Ending = finished | abandoned | retired

// One conversion in the calendar. `batch` is a position in the fleet.
pub data Entry {
  batch: Size,
  from: Width,
  to: Width,
  first_day: DayNumber,
  last_day: DayNumber,  // The last on which it moved any bytes.
  days_in_hand: Int,    // When it began, how long the old width was expected to stay safe.
  traffic: Traffic = Traffic {},
  ending: Ending? = none,
}

// The space used, and the space that would have been if no batch had left the narrowest width.
// Over several days, these are in byte-days.
pub data Space { stored: i128 = 0, baseline: i128 = 0 }

pub fn Space.add(edit self, other: Space) {
  @stored += other.stored
  @baseline += other.baseline
}

// Days in a row that a batch spent below the target, on one width.
pub data Lapse { first_day: DayNumber, days: Int, width: Width, worst_rate: F64 }

pub data Score { space: Space = Space {}, lapses: List<Lapse> = [] }

// A day on which any batch was in service. Its space is measured as it ends.
pub data Day { number: DayNumber, traffic: Traffic, space: Space, batches_below_target: Int }

// There's a score for each batch in the fleet. The calendar is in the order that entries began.
pub data Outcome { days: List<Day> = [], calendar: List<Entry> = [], scores: List<Score> }

pub fn replay(logs: [BatchLog], policy: Policy) -> Outcome {
  claim every day in result.days { day.traffic.read + day.traffic.written <= policy.allowance }

  var arrivals = List.filled_by(logs.size, id => id)
  arrivals.sort_by_int(id => logs[id].arrives)
  var run = Run {
    outcome: Outcome { scores: List.filled(logs.size, Score {}) },
    open_entries: List.filled(logs.size, none),
    rates: List.filled(logs.size, []),
  }

  var arrived = 0, today = 0
  while arrived < logs.size or not run.batches.is_empty() {
    today = if run.batches.is_empty() { logs[arrivals[arrived]].arrives } else { today + 1 }
    while arrived < logs.size and logs[arrivals[arrived]].arrives == today {
      run.admit(arrivals[arrived], logs[arrivals[arrived]], policy)
      arrived += 1
    }

    run.work(today, policy)
    run.end_day(logs)
  }

  take run.outcome
}

// `batches` are those in service. The other two lists have an item for each batch in the fleet.
type Run {
  outcome: Outcome,
  batches: List<Batch> = [],
  open_entries: List<Size?>,  // Where its unfinished conversion is in the calendar.
  rates: List<List<F64>>,     // Its actual failure rate at each age, which is only for scoring.
}

fn Run.admit(edit self, id: Size, log: BatchLog, policy: Policy) {
  @batches.push(
    Batch.new(id, log.drives, log.data, policy.ladder.narrowest(), policy.ladder.parity)
  )
  @rates[id] = audit.actual_rates(log)
}

// Plans and carries out a day's conversions. Today's failures haven't been recorded yet.
fn Run.work(edit self, today: DayNumber, policy: Policy) {
  // New parity that's completed today doesn't count as protection until tomorrow.
  widths = @batches.map(batch => batch.width)
  orders = planner.plan(@batches, policy)
  traffic = pool.run_day(edit @batches, orders, policy.allowance)

  var day = Day { number: today, traffic, space: Space {}, batches_below_target: 0 }
  for at, batch in @batches {
    update_calendar(
      edit @outcome.calendar,
      edit @open_entries[batch.id],
      batch,
      widths[at],
      today,
      policy,
    )

    edit score = @outcome.scores[batch.id]
    space = Space { stored: batch.stored(), baseline: batch.first_stored() }
    score.space.add(space)
    day.space.add(space)

    rate = @rates[batch.id][batch.history.age()]
    if audit.is_below_target(policy.ladder, widths[at], rate, batch.history.working) {
      score.add_lapse(today, widths[at], rate)
      day.batches_below_target += 1
    }
  }

  @outcome.days.push(day)
}

// Shows each batch the day's failures, and retires those that have come to the end of their counts.
fn Run.end_day(edit self, logs: [BatchLog]) {
  for edit batch in @batches {
    failures = logs[batch.id].failures
    batch.record(failures[batch.history.age()])
    if batch.history.age() == failures.size {
      @rates[batch.id] = []
      if @open_entries[batch.id] is some(open) { @outcome.calendar[open].ending = :retired }
    }
  }

  @batches.retain(batch => batch.history.age() < logs[batch.id].failures.size)
}

// Writes down what the pool did today with a batch that began the day at the width `from`.
fn update_calendar(
  edit calendar: List<Entry>,
  edit open: Size?,
  batch: Batch,
  from: Width,
  today: DayNumber,
  policy: Policy,
) {
  to = batch.goal()
  if open is some(at) and calendar[at].to != to {
    calendar[at].ending = :abandoned
    open = none
  }

  if batch.traffic.total() == 0 { return }
  at = open else calendar.size
  if open is none {
    outlook = forecast.outlook(batch.history, policy.surprise)
    days_in_hand = policy.days_safe(batch, outlook, from)
    calendar.push(Entry {
      batch: batch.id,
      from,
      to,
      first_day: today,
      last_day: today,
      days_in_hand,
    })
  }

  edit entry = calendar[at]
  entry.last_day = today
  entry.traffic.add(batch.traffic)
  if batch.width == to { entry.ending = :finished }
  open = if batch.width == to { none } else { at }
}

fn Score.add_lapse(edit self, today: DayNumber, width: Width, rate: F64) {
  if edit @lapses.last() is some(last)
      and last.first_day + last.days == today
      and last.width == width {
    last.days += 1
    last.worst_rate = max(last.worst_rate, rate)
    return
  }

  @lapses.push(Lapse { first_day: today, days: 1, width, worst_rate: rate })
}
