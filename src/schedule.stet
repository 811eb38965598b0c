// Runs a fleet's conversions from one day to the next. All that's decided is decided in here, and
// this module is never given a batch's log: it's told each day's failures once that day is over.
part proofs/schedule

import time { DayNumber }
import ./calendar {
  Calendar, Entry, avoids, bytes_moved, continues, is_begun_by, is_paid_for, is_untouched,
  is_worked_by,
}
import ./history { Drives }
import ./planner { Policy }
import ./pool { Batch }
import ./stripes { DataBytes, Traffic, Width }

// What's known of a batch before it has had any failures.
pub data Arrival { day: DayNumber, drives: Drives, data: DataBytes }

// What's learned about a batch as a day ends.
pub data News { failures: Drives, is_last_day: Bool }

// The space used, and the space that would have been if no batch had left the narrowest width.
// Over several days, these are in byte-days.
pub data Space { stored: i128 = 0, baseline: i128 = 0 }

pub fn Space.add(edit self, other: Space) {
  @stored += other.stored
  @baseline += other.baseline
}

// A fleet once today's conversions have been done, and before today's failures are known. A batch's
// id is its position in `arrivals` and in `spaces`.
pub type Schedule {
  pub readonly policy: Policy,
  pub readonly arrivals: List<Arrival>,
  queue: List<Size>,  // The ids, in the order that they arrive.
  arrived: Size,      // How many of those have.
  pub readonly today: DayNumber,
  pub readonly batches: List<Batch>,  // Those in service. When there are none, it's all over.
  pub readonly calendar: Calendar,
  pub readonly spaces: List<Space>,  // Each batch's total so far.
  pub readonly work: Work = Work {},
}
  claim @work.traffic.read + @work.traffic.written <= @policy.allowance
  claim is_queue(@queue, @arrivals) and @arrived <= @queue.size
  claim every at in @arrived..@queue.size { day_of(@arrivals, @queue[at]) > @today }
  claim every entry in @calendar.entries {
    entry.last_day <= @today and is_paid(entry, @arrivals, @policy)
  }

  claim every entry in @calendar.entries { avoids(entry, @policy.freezes) }

  // A batch's history ends yesterday.
  claim every batch in @batches { is_up_to_date(batch, @arrivals, @today, @policy) }

  // The calendar agrees with each batch in service, and has nothing on those that are yet to come.
  claim @calendar.first_width == @policy.ladder.rungs[0].width
  claim every batch in @batches { @calendar.shows(batch) }
  claim every at in @arrived..@queue.size { is_waiting(@queue[at], @batches, @calendar) }
  claim has_no_repeats(@batches)

// What was done today. `widths` are those that the batches began the day with, since new parity
// doesn't count as protection until the day after it's finished.
pub data Work { widths: List<Width> = [], traffic: Traffic = Traffic {}, space: Space = Space {} }

// The batch has only just arrived.
pub spec fn is_new(batch: Batch, arrivals: [Arrival]) -> Bool {
  batch.history.age() == 0
    and batch.history.drive_days() == 0
    and arrivals.get(batch.id)?.drives == batch.history.working
}

// The batch is one of yesterday's, with its own item of the news added to its history.
pub spec fn has_had_news(batch: Batch, yesterday: [Batch], news: [News]) -> Bool {
  any at in 0..min(news.size, yesterday.size) {
    is_day_older(yesterday[at], batch, news[at].failures)
  }
}

// The calendar's entries from `first` on were begun today, by batches that were allowed to.
pub spec fn Schedule.began_entries_from(self, first: Size) -> Bool {
  every at in first..@calendar.entries.size {
    any batch in @batches { is_begun_by(@calendar.entries[at], batch, @today) }
  }
}

// Since the calendar was `earlier`, it has only been worked on today, by batches with enough
// drives.
pub spec fn Schedule.had_drives_since(self, earlier: [Entry]) -> Bool {
  every at, entry in @calendar.entries {
    is_untouched(entry, earlier.get(at))
      or any batch in @batches { is_worked_by(entry, batch, @today) }
  }
}

// Today's traffic is what the calendar has gained since it added up to `bytes`.
pub spec fn Schedule.has_moved_since(self, bytes: Int) -> Bool {
  moved = @work.traffic.read + @work.traffic.written
  bytes_moved(@calendar.entries) == bytes + moved and (moved == 0 or not @batches.is_empty())
}

pub spec fn Schedule.is_still_if_frozen(self) -> Bool {
  if @policy.freezes.covers(@today) { @work.traffic.read == 0 and @work.traffic.written == 0 }
}

// No byte went today toward a wider stripe that its batch is failing too fast for.
pub spec fn Schedule.has_waited_if_too_fast(self) -> Bool {
  @work.widths.size == @batches.size and every at, batch in @batches {
    if batch.traffic.read + batch.traffic.written > 0 and batch.goal() > @work.widths[at] {
      @policy.is_not_too_fast_for(batch.history, batch.goal())
    }
  }
}

// Starts on the day that the first batch arrives.
pub fn Schedule.new(take arrivals: List<Arrival>, take policy: Policy) -> Schedule {
  claim result.arrivals == old arrivals and identical(result.policy, old policy)
  claim every batch in result.batches { is_new(batch, result.arrivals) }
  claim result.began_entries_from(0)
  claim result.had_drives_since([])
  claim result.has_moved_since(0)
  claim result.is_still_if_frozen()
  claim result.has_waited_if_too_fast()

  var queue = List.filled_by(arrivals.size, id => Size(id))
  queue.sort_by_int(id => arrivals[id].day)
  today = if queue.first() is some(id) { arrivals[id].day } else { 0 }
  var batches = List<Batch>()
  calendar = Calendar.new(arrivals.size, policy.ladder.narrowest())
  arrived = admit(edit batches, arrivals, queue, 0, today, policy, proof_only(calendar))
  spaces = List.filled(arrivals.size, Space {})
  var schedule = Schedule { policy, arrivals, queue, arrived, today, batches, calendar, spaces }
  schedule.convert()
  schedule
}

// Ends today with an item of news for each batch, and does the work of the next day on which any
// batch is in service.
pub fn Schedule.next_day(edit self, news: [News]) {
  require news.size == @batches.size
  claim @arrivals == old @arrivals and identical(@policy, old @policy)
  claim @today > old @today or (@today == old @today and @batches.is_empty())
  claim continues(old @calendar.entries, @calendar.entries, old @today)
  claim every batch in @batches {
    is_new(batch, @arrivals) or has_had_news(batch, old @batches, news)
  }

  claim @began_entries_from(old @calendar.entries.size)
  claim @had_drives_since(old @calendar.entries)
  claim @has_moved_since(bytes_moved(old @calendar.entries))
  claim @is_still_if_frozen()
  claim @has_waited_if_too_fast()

  @turn_day(news)
  @convert()
}

fn Schedule.turn_day(edit self, news: [News]) {
  require news.size == @batches.size
  claim @today > old @today or (@today == old @today and @batches.is_empty())
  claim is_at_most_retired(old @calendar.entries, @calendar.entries)
  claim bytes_moved(@calendar.entries) == bytes_moved(old @calendar.entries)
  claim every batch in @batches {
    is_new(batch, @arrivals) or has_had_news(batch, old @batches, news)
  }

  claim @batches.is_empty() or every entry in @calendar.entries { entry.last_day < @today }

  record(edit @batches, edit @calendar, news)
  if not @batches.is_empty() {
    @today += 1
  } else if @arrived < @queue.size {
    @today = @arrivals[@queue[@arrived]].day
  }

  @arrived =
    admit(edit @batches, @arrivals, @queue, @arrived, @today, @policy, proof_only(@calendar))
}

// Shows each batch its failures, and retires those that have had their last day.
fn record(edit batches: List<Batch>, edit calendar: Calendar, news: [News]) {
  require news.size == batches.size
  proved require has_no_repeats(batches) and every batch in batches { calendar.shows(batch) }
  claim has_no_repeats(batches) and every batch in batches { calendar.shows(batch) }
  claim is_at_most_retired(old calendar.entries, calendar.entries)
  claim bytes_moved(calendar.entries) == bytes_moved(old calendar.entries)
  claim keeps_waiting(old batches, old calendar, calendar)
  claim every batch in batches { has_had_news(batch, old batches, news) }

  var kept = 0
  for at, item in news {
    invariant 0 <= kept <= at and batches.size == news.size
    invariant every later in at..news.size {
      identical(batches[later], (old batches)[later]) and calendar.shows(batches[later])
    }

    invariant every place in 0..kept {
      any was in 0..at {
        is_day_older((old batches)[was], batches[place], news[was].failures)
      }
    }

    invariant every place in 0..kept {
      calendar.shows(batches[place])
        and (every earlier in 0..place { batches[earlier].id != batches[place].id })
        and every later in at..news.size { (old batches)[later].id != batches[place].id }
    }

    invariant is_at_most_retired(old calendar.entries, calendar.entries)

    batches[at].record(item.failures)
    if item.is_last_day {
      calendar.retire(batches[at].id)
    } else {
      if kept < at { batches.swap(kept, at) }
      kept += 1
    }
  }

  batches.truncate(kept)
}

// Puts today's arrivals into service, and returns how many of the queue have now arrived.
fn admit(
  edit batches: List<Batch>,
  arrivals: [Arrival],
  queue: [Size],
  arrived: Size,
  today: DayNumber,
  policy: Policy,
  calendar: ProofOnly<Calendar>,
) -> Size {
  proved require is_queue(queue, arrivals) and arrived <= queue.size
  proved require calendar.first_width == policy.ladder.rungs[0].width and has_no_repeats(batches)
  proved require every at in arrived..queue.size {
    day_of(arrivals, queue[at]) >= today and is_waiting(queue[at], batches, calendar)
  }

  proved require every batch in batches {
    is_up_to_date(batch, arrivals, today, policy) and calendar.shows(batch)
  }

  claim arrived <= result <= queue.size and has_no_repeats(batches)
  claim every at in result..queue.size {
    day_of(arrivals, queue[at]) > today and is_waiting(queue[at], batches, calendar)
  }

  claim every batch in batches {
    is_up_to_date(batch, arrivals, today, policy) and calendar.shows(batch)
  }

  claim if result == arrived { identical(batches, old batches) }
  claim batches.size >= old batches.size
  claim every at, batch in batches {
    if at < old batches.size {
      identical(batch, (old batches)[at])
    } else {
      is_new(batch, arrivals)
    }
  }

  var next = arrived
  while next < queue.size and arrivals[queue[next]].day == today {
    invariant has_no_repeats(batches)

    arrival = arrivals[queue[next]]
    ladder = policy.ladder
    batches.push(
      Batch.new(queue[next], arrival.drives, arrival.data, ladder.narrowest(), ladder.parity)
    )
    next += 1
  }

  next
}

// Plans and carries out today's conversions.
fn Schedule.convert(edit self) {
  proved require @batches.is_empty() or every entry in @calendar.entries { entry.last_day < @today }
  claim continues(old @calendar.entries, @calendar.entries, @today - 1)
  claim @batches.size == old @batches.size
  claim every at, batch in @batches { pool.is_safe_day((old @batches)[at], batch) }
  claim @began_entries_from(old @calendar.entries.size)
  claim @had_drives_since(old @calendar.entries)
  claim @has_moved_since(bytes_moved(old @calendar.entries))
  claim @is_still_if_frozen()
  claim @has_waited_if_too_fast()
  claim if @batches.is_empty() { @calendar.entries == old @calendar.entries }

  widths = @batches.map(batch => batch.width)
  orders = planner.plan(@batches, @policy, @today)
  traffic = pool.run_day(edit @batches, orders, @policy.allowance_on(@today))

  // The pool leaves each batch's id and history alone. The calendar then catches up with it, one
  // batch at a time.
  prove has_no_repeats(@batches)
  prove every batch in @batches { is_up_to_date(batch, @arrivals, @today, @policy) }
  for at, batch in @batches {
    invariant continues(old @calendar.entries, @calendar.entries, @today - 1)
    invariant every entry in @calendar.entries {
      entry.last_day <= @today and is_paid(entry, @arrivals, @policy)
    }

    invariant every entry in @calendar.entries { avoids(entry, @policy.freezes) }
    invariant if at == 0 { @calendar.entries == old @calendar.entries }
    invariant keeps_waiting(old @batches, old @calendar, @calendar)
    invariant bytes_moved(@calendar.entries)
      == bytes_moved(old @calendar.entries)
        + @batches[..at].sum(each => each.traffic.read)
        + @batches[..at].sum(each => each.traffic.written)
    invariant every place in old @calendar.entries.size..@calendar.entries.size {
      any done in 0..at {
        is_begun_by(@calendar.entries[place], @batches[done], @today)
      }
    }

    invariant every done in 0..at { @calendar.shows(@batches[done]) }
    invariant every later in at..@batches.size { @calendar.shows((old @batches)[later]) }
    invariant every later in at..@batches.size {
      every entry in @calendar.entries {
        entry.batch != @batches[later].id or entry.last_day < @today
      }
    }

    @calendar.note(batch, widths[at], @today, @policy, proof_only((old @batches)[at]))
  }

  space = measure(@batches, edit @spaces)
  @work = Work { widths, traffic, space }
}

// Adds the space that each batch takes today to its total, and returns the fleet's.
fn measure(batches: [Batch], edit spaces: [Space]) -> Space {
  var total = Space {}
  for batch in batches {
    space = Space { stored: batch.stored(), baseline: batch.stored_at_start() }
    spaces[batch.id].add(space)
    total.add(space)
  }

  total
}
