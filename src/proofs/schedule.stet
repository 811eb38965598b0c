// The terms that the proofs in schedule.stet use.
part of schedule

spec fn day_of(arrivals: [Arrival], id: Int) -> Int { arrivals.get(id)?.day else 0 }

// The ids are in the order that they arrive, and none is there twice.
spec fn is_queue(queue: [Size], arrivals: [Arrival]) -> Bool {
  every later in 0..queue.size {
    every earlier in 0..later {
      day_of(arrivals, queue[earlier]) <= day_of(arrivals, queue[later])
        and queue[earlier] != queue[later]
    }
  }
}

// The batch is the one that arrived, and its history ends yesterday.
spec fn is_up_to_date(batch: Batch, arrivals: [Arrival], today: Int, policy: Policy) -> Bool {
  batch.id < arrivals.size
    and arrivals[batch.id].day + batch.history.age() == today
    and batch.data == arrivals[batch.id].data
    and batch.parity == policy.ladder.parity
}

spec fn is_paid(entry: Entry, arrivals: [Arrival], policy: Policy) -> Bool {
  entry.batch < arrivals.size
    and is_paid_for(entry, arrivals[entry.batch].data, policy.ladder.parity)
}

// The batch isn't in service, and the calendar has it as it would be on arriving.
spec fn is_waiting(id: Size, batches: [Batch], calendar: Calendar) -> Bool {
  calendar.width_of(id) == calendar.first_width
    and calendar.open_entry(id) is none
    and every batch in batches { batch.id != id }
}

// What was true of the calendar for each batch that was waiting still is.
spec fn keeps_waiting(batches: [Batch], before: Calendar, after: Calendar) -> Bool {
  after.first_width == before.first_width and every id: Size {
    if is_waiting(id, batches, before) {
      after.width_of(id) == after.first_width and after.open_entry(id) is none
    }
  }
}

spec fn has_no_repeats(batches: [Batch]) -> Bool {
  every later in 0..batches.size {
    every earlier in 0..later { batches[earlier].id != batches[later].id }
  }
}

// The entries are the same, except that some may have ended because their batch retired.
spec fn is_at_most_retired(a: [Entry], b: [Entry]) -> Bool {
  a.size == b.size and every at, entry in a {
    b[at] == entry or b[at] == Entry { ..entry, ending: :retired }
  }
}

spec fn is_day_older(before: Batch, after: Batch, failures: Int) -> Bool {
  after.id == before.id
    and after.history.drive_days() == before.history.drive_days() + before.history.working
    and after.history.working == before.history.working - failures
    and after.history.age() == before.history.age() + 1
    and after.data == before.data
    and after.parity == before.parity
}
