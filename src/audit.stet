// Judges each day of a replay: whether each batch was below the protection target, and why. Unlike
// the planner, this may look at a batch's whole life.
import time { DayNumber }
import ./fleet { BatchLog }
import ./hindsight
import ./history { History, Tally }
import ./schedule { Schedule }
import ./stripes { Ladder, Width }

// Why a batch was below the target. Either its failure rate was too high for its stripe, by the
// file's true rates or in hindsight, or it had too few drives to give each piece its own.
pub type Cause = true_rate | estimated_rate | too_few_drives

// Days in a row that a batch spent below the target, on one width. The cause is that of the day
// with the worst rate.
pub data Lapse { first_day: DayNumber, days: Int, width: Width, worst_rate: F64, cause: Cause }

// Each list has an item for each batch in the fleet.
pub type Audit {
  pub readonly lapses: List<List<Lapse>>,
  // These are only kept while a batch with no true rates is in service.
  estimates: List<List<F64>>,
}

pub fn Audit.new(batch_count: Size) -> Audit {
  Audit { lapses: List.filled(batch_count, []), estimates: List.filled(batch_count, []) }
}

// Notes each batch that's below the target today, and returns how many there are.
pub fn Audit.judge_day(edit self, schedule: Schedule, logs: [BatchLog]) -> Int {
  ladder = schedule.policy.ladder
  var count = 0
  for at, batch in schedule.batches {
    log = logs[batch.id]
    age = batch.history.age()
    edit estimates = @estimates[batch.id]
    if age == 0 and log.rates is none { estimates = hindsight.estimates(log.history()) }

    width = schedule.work.widths[at]
    rate = judged_rate(log, batch.history, estimates, ladder.tolerance(width))
    if cause_of_lapse(log, ladder, width, rate, batch.history.working) is some(cause) {
      day = Lapse { first_day: schedule.today, days: 1, width, worst_rate: rate, cause }
      add_day(edit @lapses[batch.id], day)
      count += 1
    }

    if age + 1 == estimates.size { estimates = [] }
  }

  count
}

// The yearly failure rate that the day after `past` is judged at. That's the true rate, if the file
// has it. Otherwise it's the estimate, unless that would pass a day whose own count is plainly too
// high, since an estimate can spread a burst over the days around it.
fn judged_rate(log: BatchLog, past: History, estimates: [F64], tolerance: F64) -> F64 {
  age = past.age()
  if log.rates is some(rates) { return rates.rate_at(age) }

  day = Tally { failures: log.failures[age], drive_days: past.working }
  is_hidden_burst = estimates[age] <= tolerance and day.is_plainly_too_high(tolerance)
  if is_hidden_burst { day.rate() } else { estimates[age] }
}

// Returns none if a day at this rate, with this many working drives, meets the target.
fn cause_of_lapse(log: BatchLog, ladder: Ladder, width: Width, rate: F64, working: Int) -> Cause? {
  if rate > ladder.tolerance(width) {
    if log.rates is none { :estimated_rate } else { :true_rate }
  } else if working < width + ladder.parity {
    :too_few_drives
  } else {
    none
  }
}

// Joins a lapse of one day to the one before it, if it carries that on.
fn add_day(edit lapses: List<Lapse>, day: Lapse) {
  if edit lapses.last() is some(last)
      and last.first_day + last.days == day.first_day
      and last.width == day.width {
    last.days += 1
    if day.worst_rate > last.worst_rate {
      (last.worst_rate, last.cause) = (day.worst_rate, day.cause)
    }

    return
  }

  lapses.push(day)
}
