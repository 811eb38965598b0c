// Proves that decisions use only failures already seen. Nothing here is built into the program.
part of replay

// Take any day of a replay, and any other fleet that looked the same on that morning. Whatever its
// later failures, retirements and true rates, it has the same traffic and space on each day up to
// and including that one, and begins the same conversions on them.
pub proof fn later_failures_change_nothing(
  logs: [BatchLog],
  others: [BatchLog],
  policy: Policy,
  at: Size,
) {
  claim if replay(logs, policy) returns ours {
    if replay(others, policy) returns theirs {
      if at < ours.days.size and look_the_same(logs, others, ours.days[at].number) {
        decide_the_same(ours, theirs, at)
      }
    }
  }

  if replay(logs, policy) returns ours {
    if replay(others, policy) returns theirs {
      if at < ours.days.size and look_the_same(logs, others, ours.days[at].number) {
        outcomes_agree(logs, others, policy, ours, theirs, at)
      }
    }
  }
}

// The same batches arrive, and each has had the same failures before `today`, and is still to
// retire in both fleets or in neither.
spec fn look_the_same(logs: [BatchLog], others: [BatchLog], today: Int) -> Bool {
  logs.size == others.size
    and every id in 0..logs.size { has_same_past(logs[id], others[id], today) }
}

spec fn has_same_past(a: BatchLog, b: BatchLog, today: Int) -> Bool {
  age = today - a.arrives
  a.arrives == b.arrives
    and a.drives == b.drives
    and a.data == b.data
    and min(a.failures.size, age + 1) == min(b.failures.size, age + 1)
    and every day in 0..min(a.failures.size, age) { a.failures[day] == b.failures[day] }
}

spec fn decide_the_same(ours: Outcome, theirs: Outcome, at: Int) -> Bool {
  0 <= at < min(ours.days.size, theirs.days.size)
    and (every day in 0..=at {
      ours.days[day].number == theirs.days[day].number
        and ours.days[day].traffic == theirs.days[day].traffic
        and ours.days[day].space == theirs.days[day].space
    })
    and begins_all_of(ours.calendar, theirs.calendar, ours.days[at].number)
    and begins_all_of(theirs.calendar, ours.calendar, ours.days[at].number)
}

// Each entry of `b` that began by `today` is in the same place in `a`.
spec fn begins_all_of(a: [Entry], b: [Entry], today: Int) -> Bool {
  every at, entry in b {
    if entry.first_day <= today { at < a.size and calendar.has_same_start(a[at], entry) }
  }
}

// The proof follows the schedule from day to day. Each of these three is none if its call panics.
fn first_schedule(logs: [BatchLog], policy: Policy) -> Schedule? {
  Schedule.new(arrivals_in(logs), policy)
}

fn news_for(now: Schedule, logs: [BatchLog]) -> List<News>? { news_of(now.batches, logs) }

fn told(now: Schedule, news: [News]) -> Schedule? {
  var next = copy now
  next.next_day(news)
  next
}

// The schedule after `days` days have ended.
spec fn schedule_after(logs: [BatchLog], policy: Policy, days: Int) -> Schedule? {
  claim if result is some(now) { has_arrivals(now.arrivals, logs) }

  if days <= 0 { return first_schedule(logs, policy) }
  now = try schedule_after(logs, policy, days - 1)
  told(now, try news_for(now, logs))
}

// Each day's row is that day's schedule, and the calendar carries on from that day's.
spec fn follows(days: [Day], entries: [Entry], logs: [BatchLog], policy: Policy) -> Bool {
  every at, day in days {
    schedule_after(logs, policy, at) is some(then)
      and not then.batches.is_empty()
      and day.number == then.today
      and day.traffic == then.work.traffic
      and day.space == then.work.space
      and calendar.continues(then.calendar.entries, entries, then.today)
  }
}

spec fn is_replay(outcome: Outcome, logs: [BatchLog], policy: Policy) -> Bool {
  follows(outcome.days, outcome.calendar, logs, policy)
    and schedule_after(logs, policy, outcome.days.size) is some(last)
    and last.batches.is_empty()
}

// A schedule that's over stays on its last day, though it has had that day's news.
spec fn has_no_news_of(now: Schedule, day: Int) -> Bool {
  now.today < day or (now.today == day and not now.batches.is_empty())
}

proof fn news_agrees(logs: [BatchLog], others: [BatchLog], now: Schedule, today: Int) {
  require look_the_same(logs, others, today) and has_arrivals(now.arrivals, logs)
  require now.today < today
  claim if news_for(now, logs) is some(ours) and news_for(now, others) is some(theirs) {
    identical(ours, theirs)
  }
}

proof fn arrivals_agree(logs: [BatchLog], others: [BatchLog], policy: Policy, today: Int) {
  require look_the_same(logs, others, today)
  claim if first_schedule(logs, policy) is some(ours)
      and first_schedule(others, policy) is some(theirs) {
    identical(ours, theirs)
  }

  if arrivals_in(logs) returns ours {
    if arrivals_in(others) returns theirs { prove identical(ours, theirs) }
  }
}

proof fn schedules_agree(
  logs: [BatchLog],
  others: [BatchLog],
  policy: Policy,
  days: Int,
  today: Int,
) {
  require look_the_same(logs, others, today)
  claim if schedule_after(logs, policy, days) is some(ours)
      and schedule_after(others, policy, days) is some(theirs)
      and has_no_news_of(ours, today) {
    identical(ours, theirs)
  }

  if days <= 0 {
    arrivals_agree(logs, others, policy, today)
  } else if schedule_after(logs, policy, days - 1) is some(before) and before.today < today {
    schedules_agree(logs, others, policy, days - 1, today)
    news_agrees(logs, others, before, today)
  }
}

proof fn outcomes_agree(
  logs: [BatchLog],
  others: [BatchLog],
  policy: Policy,
  ours: Outcome,
  theirs: Outcome,
  at: Int,
) {
  require is_replay(ours, logs, policy), is_replay(theirs, others, policy), is_rising(ours.days)
  require 0 <= at < ours.days.size and look_the_same(logs, others, ours.days[at].number)
  claim decide_the_same(ours, theirs, at)

  today = ours.days[at].number
  prove every day in 0..=min(at, theirs.days.size) {
    identical(schedule_after(logs, policy, day), schedule_after(others, policy, day))
  } by {
    schedules_agree(logs, others, policy, day, today)
  }

  prove at < theirs.days.size
}
