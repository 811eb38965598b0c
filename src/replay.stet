// Replays a fleet one day at a time: tells the schedule each day's failures once that day is over,
// and has the audit judge how well the batches were protected.
part no_foresight

import time { DayNumber }
import ./audit { Audit, Lapse }
import ./calendar { Entry }
import ./fleet { BatchLog }
import ./planner { Policy }
import ./pool { Batch }
import ./schedule { Arrival, News, Schedule, Space }
import ./stripes { Traffic }

pub data Score { space: Space = Space {}, lapses: List<Lapse> = [] }

// A day on which any batch was in service. Its space is measured as it ends.
pub data Day { number: DayNumber, traffic: Traffic, space: Space, batches_below_target: Int }

// There's a score for each batch in the fleet. The calendar is in the order that entries began.
pub data Outcome { days: List<Day> = [], calendar: List<Entry> = [], scores: List<Score> }

pub fn replay(logs: [BatchLog], policy: Policy) -> Outcome {
  // No day passes the allowance, and the days count every byte that the calendar does.
  claim every day in result.days { day.traffic.read + day.traffic.written <= policy.allowance }
  claim calendar.bytes_moved(result.calendar)
    == result.days.sum(day => day.traffic.read + day.traffic.written)

  // Nothing is read or written on a frozen day, and no conversion begins or ends its work on one.
  claim every day in result.days { is_still_if_frozen(day, policy) }
  claim every entry in result.calendar { calendar.avoids(entry, policy.freezes) }

  // A batch only leaves a width by a finished conversion, and that has read all of its data and
  // written parity for all of it.
  claim calendar.is_unbroken(result.calendar, policy.ladder.rungs[0].width)
  claim every entry in result.calendar {
    entry.batch < logs.size
      and calendar.is_paid_for(entry, logs[entry.batch].data, policy.ladder.parity)
  }

  // No conversion to wider stripes begins without 90 days and 1,000 drive-years in the batch's log.
  claim every entry in result.calendar { has_history_for(entry, logs) }

  // On the last morning that a conversion moves any bytes, and so on all of the earlier ones, the
  // batch's log leaves it a working drive for each piece of the new stripe.
  claim every entry in result.calendar { has_drives_for(entry, logs, policy.ladder.parity) }

  // A retreat that begins due at once is to the narrowest stripe.
  claim every entry in result.calendar {
    calendar.goes_far_enough(entry, policy.ladder.rungs[0].width)
  }

  // The days are in order, and each is what the schedule did. no_foresight.stet goes on from here.
  claim is_rising(result.days)
  claim is_replay(result, logs, policy)

  var schedule = Schedule.new(arrivals_in(logs), policy), days = List<Day>()
  var audit = Audit.new(logs.size)
  while not schedule.batches.is_empty() {
    invariant identical(schedule.policy, policy)
    invariant schedule_after(logs, policy, days.size) is some(now) and identical(now, schedule)
    invariant follows(days, schedule.calendar.entries, logs, policy)
    invariant is_rising(days)
    invariant schedule.has_moved_since(days.sum(day => day.traffic.read + day.traffic.written))
    invariant every batch in schedule.batches { has_history_of(batch, logs) }
    invariant every entry in schedule.calendar.entries { has_history_for(entry, logs) }
    invariant every entry in schedule.calendar.entries {
      has_drives_for(entry, logs, policy.ladder.parity)
    }

    invariant schedule.is_still_if_frozen()
    invariant every day in days { is_still_if_frozen(day, policy) }
    invariant every day in days { day.number < schedule.today or schedule.batches.is_empty() }
    invariant every day in days { day.traffic.read + day.traffic.written <= policy.allowance }

    days.push(Day {
      number: schedule.today,
      traffic: schedule.work.traffic,
      space: schedule.work.space,
      batches_below_target: audit.judge_day(schedule, logs),
    })

    schedule.next_day(news_of(schedule.batches, logs))
  }

  scores =
    List.filled_by(logs.size, id => Score { space: schedule.spaces[id], lapses: audit.lapses[id] })
  Outcome { days, calendar: schedule.calendar.entries, scores }
}

spec fn is_still_if_frozen(day: Day, policy: Policy) -> Bool {
  if policy.freezes.covers(day.number) { day.traffic.read == 0 and day.traffic.written == 0 }
}

spec fn has_history_for(entry: Entry, logs: [BatchLog]) -> Bool {
  log = logs.get(entry.batch) else return false
  age = entry.first_day - log.arrives
  entry.to < entry.from or (age >= 90 and fleet.drive_days(log, age) >= 1000 * 365)
}

spec fn has_drives_for(entry: Entry, logs: [BatchLog], parity: Int) -> Bool {
  log = logs.get(entry.batch) else return false
  fleet.working(log, entry.last_day - log.arrives) >= entry.to + parity
}

spec fn has_history_of(batch: Batch, logs: [BatchLog]) -> Bool {
  log = logs.get(batch.id) else return false
  batch.history.working == fleet.working(log, batch.history.age())
    and batch.history.drive_days() == fleet.drive_days(log, batch.history.age())
}

spec fn is_rising(days: [Day]) -> Bool {
  every later in 0..days.size {
    every earlier in 0..later { days[earlier].number < days[later].number }
  }
}

spec fn has_arrivals(arrivals: [Arrival], logs: [BatchLog]) -> Bool {
  arrivals.size == logs.size and every id, log in logs {
    arrivals[id].day == log.arrives
      and arrivals[id].drives == log.drives
      and arrivals[id].data == log.data
  }
}

// This and `news_of` are all that the schedule learns from the logs.
fn arrivals_in(logs: [BatchLog]) -> List<Arrival> {
  logs.map(log => Arrival { day: log.arrives, drives: log.drives, data: log.data })
}

fn news_of(batches: [Batch], logs: [BatchLog]) -> List<News> {
  batches.map(batch => {
    failures = logs[batch.id].failures
    age = batch.history.age()
    News { failures: failures[age], is_last_day: age + 1 == failures.size }
  })
}
