// Runs a fleet's conversions from one day to the next. All that's decided is decided in here, and
// this module is never given a batch's log: it's told each day's failures once that day is over.
import time { DayNumber }
import ./calendar { Calendar, Entry, continues, has_same_start }
import ./history { Drives }
import ./planner { Policy }
import ./pool { Batch }
import ./stripes { DataBytes, Traffic, Width }

// What's known of a batch before it has had any failures.
pub data Arrival { day: DayNumber, drives: Drives, data: DataBytes }

// What's learned about a batch as a day ends.
pub data News { failures: Drives, is_last_day: Bool }

// The space used, and the space that would have been if no batch had left the narrowest width.
// Over several days, these are in byte-days.
pub data Space { stored: i128 = 0, baseline: i128 = 0 }

pub fn Space.add(edit self, other: Space) {
  @stored += other.stored
  @baseline += other.baseline
}

// A fleet once today's conversions have been done, and before today's failures are known. A batch's
// id is its position in `arrivals` and in `spaces`.
pub type Schedule {
  pub readonly policy: Policy,
  pub readonly arrivals: List<Arrival>,
  queue: List<Size>,  // The ids, in the order that they arrive.
  arrived: Size,      // How many of those have.
  pub readonly today: DayNumber,
  pub readonly batches: List<Batch>,  // Those in service. When there are none, it's all over.
  pub readonly calendar: Calendar,
  pub readonly spaces: List<Space>,  // Each batch's total so far.
  pub readonly work: Work = Work {},
}
  claim @work.traffic.read + @work.traffic.written <= @policy.allowance
  claim is_queue(@queue, @arrivals) and @arrived <= @queue.size
  claim every at in @arrived..@queue.size { day_of(@arrivals, @queue[at]) > @today }
  claim every entry in @calendar.entries { entry.first_day <= @today }

  // A batch's history ends yesterday.
  claim every batch in @batches { is_up_to_date(batch, @arrivals, @today) }

spec fn day_of(arrivals: [Arrival], id: Int) -> Int { arrivals.get(id)?.day else 0 }

spec fn is_queue(queue: [Size], arrivals: [Arrival]) -> Bool {
  every later in 0..queue.size {
    every earlier in 0..later {
      day_of(arrivals, queue[earlier]) <= day_of(arrivals, queue[later])
    }
  }
}

spec fn is_up_to_date(batch: Batch, arrivals: [Arrival], today: Int) -> Bool {
  batch.id < arrivals.size and arrivals[batch.id].day + batch.history.age() == today
}

// What was done today. `widths` are those that the batches began the day with, since new parity
// doesn't count as protection until the day after it's finished.
pub data Work { widths: List<Width> = [], traffic: Traffic = Traffic {}, space: Space = Space {} }

// Starts on the day that the first batch arrives.
pub fn Schedule.new(take arrivals: List<Arrival>, take policy: Policy) -> Schedule {
  claim result.arrivals == old arrivals and identical(result.policy, old policy)

  var queue = List.filled_by(arrivals.size, id => Size(id))
  queue.sort_by_int(id => arrivals[id].day)
  today = if queue.first() is some(id) { arrivals[id].day } else { 0 }
  var batches = List<Batch>()
  arrived = admit(edit batches, arrivals, queue, 0, today, policy)
  calendar = Calendar.new(arrivals.size)
  spaces = List.filled(arrivals.size, Space {})
  var schedule = Schedule { policy, arrivals, queue, arrived, today, batches, calendar, spaces }
  schedule.convert()
  schedule
}

// Ends today with an item of news for each batch, and does the work of the next day on which any
// batch is in service.
pub fn Schedule.next_day(edit self, news: [News]) {
  require news.size == @batches.size
  claim @arrivals == old @arrivals and identical(@policy, old @policy)
  claim @today > old @today or (@today == old @today and @batches.is_empty())
  claim continues(old @calendar.entries, @calendar.entries, old @today)

  @turn_day(news)
  @convert()
}

fn Schedule.turn_day(edit self, news: [News]) {
  require news.size == @batches.size
  claim @today > old @today or (@today == old @today and @batches.is_empty())
  claim has_same_starts(old @calendar.entries, @calendar.entries)

  record(edit @batches, edit @calendar, news)
  if not @batches.is_empty() {
    @today += 1
  } else if @arrived < @queue.size {
    @today = @arrivals[@queue[@arrived]].day
  }

  @arrived = admit(edit @batches, @arrivals, @queue, @arrived, @today, @policy)
}

spec fn has_same_starts(a: [Entry], b: [Entry]) -> Bool {
  a.size == b.size and every at, entry in a { has_same_start(entry, b[at]) }
}

spec fn is_day_older(before: Batch, after: Batch) -> Bool {
  after.id == before.id and after.history.age() == before.history.age() + 1
}

// Shows each batch its failures, and retires those that have had their last day.
fn record(edit batches: List<Batch>, edit calendar: Calendar, news: [News]) {
  require news.size == batches.size
  claim has_same_starts(old calendar.entries, calendar.entries)
  claim every batch in batches {
    any at in 0..news.size { is_day_older((old batches)[at], batch) }
  }

  var kept = 0
  for at, item in news {
    invariant 0 <= kept <= at and batches.size == news.size
    invariant every later in at..news.size { identical(batches[later], (old batches)[later]) }
    invariant every place in 0..kept {
      any was in 0..at { is_day_older((old batches)[was], batches[place]) }
    }

    invariant has_same_starts(old calendar.entries, calendar.entries)

    batches[at].record(item.failures)
    if item.is_last_day {
      calendar.retire(batches[at].id)
    } else {
      if kept < at { batches.swap(kept, at) }
      kept += 1
    }
  }

  batches.truncate(kept)
}

// Puts today's arrivals into service, and returns how many of the queue have now arrived.
fn admit(
  edit batches: List<Batch>,
  arrivals: [Arrival],
  queue: [Size],
  arrived: Size,
  today: DayNumber,
  policy: Policy,
) -> Size {
  proved require is_queue(queue, arrivals) and arrived <= queue.size
  proved require every at in arrived..queue.size { day_of(arrivals, queue[at]) >= today }
  proved require every batch in batches { is_up_to_date(batch, arrivals, today) }
  claim arrived <= result <= queue.size
  claim every at in result..queue.size { day_of(arrivals, queue[at]) > today }
  claim every batch in batches { is_up_to_date(batch, arrivals, today) }
  claim if result == arrived { identical(batches, old batches) }

  var next = arrived
  while next < queue.size and arrivals[queue[next]].day == today {
    arrival = arrivals[queue[next]]
    ladder = policy.ladder
    batches.push(
      Batch.new(queue[next], arrival.drives, arrival.data, ladder.narrowest(), ladder.parity)
    )
    next += 1
  }

  next
}

// Plans and carries out today's conversions.
fn Schedule.convert(edit self) {
  claim continues(old @calendar.entries, @calendar.entries, @today - 1)
  claim @batches.size == old @batches.size
  claim if @batches.is_empty() { @calendar.entries == old @calendar.entries }

  widths = @batches.map(batch => batch.width)
  orders = planner.plan(@batches, @policy)
  traffic = pool.run_day(edit @batches, orders, @policy.allowance)
  for at, batch in @batches {
    invariant continues(old @calendar.entries, @calendar.entries, @today - 1)
    invariant every entry in @calendar.entries { entry.first_day <= @today }
    invariant if at == 0 { @calendar.entries == old @calendar.entries }

    @calendar.note(batch, widths[at], @today, @policy)
  }

  space = measure(@batches, edit @spaces)
  @work = Work { widths, traffic, space }
}

// Adds the space that each batch takes today to its total, and returns the fleet's.
fn measure(batches: [Batch], edit spaces: [Space]) -> Space {
  var total = Space {}
  for batch in batches {
    space = Space { stored: batch.stored(), baseline: batch.first_stored() }
    spaces[batch.id].add(space)
    total.add(space)
  }

  total
}
