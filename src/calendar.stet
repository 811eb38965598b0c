// The record of every conversion: when it ran, what it moved and how it ended.
part proofs/calendar

import time { DayNumber }
import ./forecast
import ./freezes { Freezes }
import ./planner { Policy }
import ./pool { Batch, Drop }
import ./stripes { Traffic, Width }

// A conversion ends as `retired` if its batch leaves service first.
pub type Ending = finished | dropped(Drop) | retired

// One conversion. `batch` is a position in the fleet.
pub data Entry {
  batch: Size,
  from: Width,
  to: Width,
  first_day: DayNumber,
  last_day: DayNumber,  // The last on which it moved any bytes.
  days_in_hand: Int,    // When it began, how long the old width was expected to stay safe.
  traffic: Traffic = Traffic {},
  ending: Ending? = none,
}

// These are the parts of an entry that are settled on its first day.
pub spec fn has_same_start(a: Entry, b: Entry) -> Bool {
  a.batch == b.batch
    and a.from == b.from
    and a.to == b.to
    and a.first_day == b.first_day
    and a.days_in_hand == b.days_in_hand
}

// `later` has all of the entries of `earlier`, and any others began after `day`.
pub spec fn continues(earlier: [Entry], later: [Entry], day: Int) -> Bool {
  earlier.size <= later.size
    and (every at, entry in earlier { has_same_start(entry, later[at]) })
    and every at in earlier.size..later.size { later[at].first_day > day }
}

// The width that a batch is left on by the first `count` entries: only a finished one changes it.
pub spec fn width_after(entries: [Entry], count: Int, id: Int, first_width: Int) -> Int {
  if count <= 0 or count > entries.size { return first_width }
  last = entries[count - 1]
  if last.batch == id and last.ending is some(:finished) { return last.to }
  width_after(entries, count - 1, id, first_width)
}

// Each conversion starts from the width that the batch's last finished one left, on a later day
// than any of its others was worked on.
pub spec fn is_unbroken(entries: [Entry], first_width: Int) -> Bool {
  every at, entry in entries {
    entry.from == width_after(entries, at, entry.batch, first_width)
      and entry.first_day <= entry.last_day
      and every earlier in 0..at {
        entries[earlier].batch != entry.batch or entries[earlier].last_day < entry.first_day
      }
  }
}

// A conversion is only finished once it has read all of the data, and written parity for all of it.
pub spec fn is_paid_for(entry: Entry, data: Int, parity: Int) -> Bool {
  if entry.ending is some(:finished) {
    entry.traffic.read == data and entry.traffic.written * entry.to >= data * parity
  }
}

// The entry is this batch's, and it's only for wider stripes if the batch has enough history.
pub spec fn is_begun_by(entry: Entry, batch: Batch, today: Int) -> Bool {
  entry.batch == batch.id
    and entry.first_day == today
    and (entry.to < entry.from
      or (batch.history.age() >= 90 and batch.history.drive_days() >= 365_000))
}

// The entry hasn't been worked on since the calendar was `earlier`.
pub spec fn is_untouched(entry: Entry, earlier: Entry?) -> Bool {
  earlier is some(was)
    and was.batch == entry.batch
    and was.to == entry.to
    and was.last_day == entry.last_day
}

// The entry is this batch's, which worked on it today with a drive for each piece of the new
// stripe.
pub spec fn is_worked_by(entry: Entry, batch: Batch, today: Int) -> Bool {
  entry.batch == batch.id
    and entry.last_day == today
    and batch.history.working >= entry.to + batch.parity
}

// A retreat that began due at once is to the narrowest width.
pub spec fn goes_far_enough(entry: Entry, narrowest: Int) -> Bool {
  if entry.to < entry.from and entry.days_in_hand == 0 { entry.to == narrowest }
}

pub spec fn avoids(entry: Entry, freezes: Freezes) -> Bool {
  not freezes.covers(entry.first_day) and not freezes.covers(entry.last_day)
}

pub spec fn bytes_moved(entries: [Entry]) -> Int {
  entries.sum(entry => entry.traffic.read + entry.traffic.written)
}

pub type Calendar {
  pub readonly first_width: Width,    // The one that every batch arrives on.
  pub readonly entries: List<Entry>,  // In the order that they began.
  open: List<Size?>,                  // For each batch in the fleet, where its unfinished entry is.
}
  claim is_unbroken(@entries, @first_width)
  claim every entry in @entries { goes_far_enough(entry, @first_width) }

  // An unfinished entry is its batch's latest.
  claim every id, place in @open {
    if place is some(at) {
      at < @entries.size
        and @entries[at].batch == id
        and @entries[at].ending is none
        and every later in at + 1..@entries.size { @entries[later].batch != id }
    }
  }

pub spec fn Calendar.width_of(self, id: Int) -> Int {
  width_after(@entries, @entries.size, id, @first_width)
}

pub spec fn Calendar.open_entry(self, id: Int) -> Entry? { @entries.get(try try @open.get(id)) }

// The calendar has the batch on the width that it's really on, and as far along as it really is.
pub spec fn Calendar.shows(self, batch: Batch) -> Bool {
  @width_of(batch.id) == batch.width and match @open_entry(batch.id) {
    some(entry) =>
      batch.conversion is some(work) and work.to == entry.to and entry.traffic == batch.unfinished()
    none => batch.conversion is none
  }
}

// Nothing has changed about any batch but `id`.
pub spec fn Calendar.differs_only_in(self, before: Calendar, id: Int) -> Bool {
  @first_width == before.first_width
    and (every other: Size {
      other == id
        or (@width_of(other) == before.width_of(other)
          and @open_entry(other) == before.open_entry(other))
    })
    and every at, entry in @entries { entry.batch == id or before.entries.get(at) == entry }
}

pub fn Calendar.new(batch_count: Size, first_width: Width) -> Calendar {
  Calendar { first_width, entries: [], open: List.filled(batch_count, none) }
}

// Writes down what the pool did today with a batch that began the day as `morning`, at the width
// `from`.
pub fn Calendar.note(
  edit self,
  batch: Batch,
  from: Width,
  today: DayNumber,
  policy: Policy,
  morning: ProofOnly<Batch>,
) {
  proved require @shows(morning) and morning.id == batch.id and morning.width == from
  proved require pool.is_safe_day(morning, batch) and pool.is_accounted_for(morning, batch)
  proved require every entry in @entries { entry.batch != batch.id or entry.last_day < today }
  proved require @first_width == policy.ladder.rungs[0].width
  proved require policy.goes_far_enough(morning, batch.goal())
  claim @shows(batch) and @differs_only_in(old self, batch.id)
  claim continues(old @entries, @entries, today - 1)
  claim bytes_moved(@entries)
    == bytes_moved(old @entries) + batch.traffic.read + batch.traffic.written
  claim every at in old @entries.size..@entries.size { is_begun_by(@entries[at], batch, today) }
  claim every at, entry in @entries {
    is_untouched(entry, (old @entries).get(at)) or is_worked_by(entry, batch, today)
  }

  claim every at, entry in @entries {
    (old @entries).get(at) == entry
      or (entry.last_day <= today and is_paid_for(entry, batch.data, batch.parity))
  }

  claim if batch.traffic.total() == 0 or not policy.freezes.covers(today) {
    if every entry in old @entries { avoids(entry, policy.freezes) } {
      every entry in @entries { avoids(entry, policy.freezes) }
    }
  }

  to = batch.goal()
  if @open[batch.id] is some(at) and batch.drop_of(@entries[at].to) is some(reason) {
    @end(batch.id, :dropped(reason))
  }

  if batch.traffic.total() == 0 { return }

  if @open[batch.id] is none {
    days_in_hand = policy.days_safe(batch, forecast.outlook(batch.history, policy.surprise), from)
    @begin(Entry { batch: batch.id, from, to, first_day: today, last_day: today, days_in_hand })
  }

  @add(batch.id, batch.traffic, today)

  // If the pool has changed the width, the entry now holds the whole price.
  prove if batch.width == to {
    @open_entry(batch.id) is some(entry)
      and entry.to == batch.width
      and entry.traffic.read == batch.data
      and entry.traffic.written * batch.width >= batch.data * batch.parity
  }

  if batch.width == to { @end(batch.id, :finished) }
}

// Cuts short any conversion of a batch that has left service.
pub fn Calendar.retire(edit self, id: Size) {
  claim @differs_only_in(old self, id)
  claim bytes_moved(@entries) == bytes_moved(old @entries)

  @end(id, :retired)
}

fn Calendar.begin(edit self, entry: Entry) {
  proved require entry.ending is none and entry.first_day <= entry.last_day
  proved require entry.from == @width_of(entry.batch) and goes_far_enough(entry, @first_width)
  proved require every other in @entries {
    other.batch != entry.batch or other.last_day < entry.first_day
  }

  claim @differs_only_in(old self, entry.batch) and @width_of(entry.batch) == entry.from
  claim bytes_moved(@entries)
    == bytes_moved(old @entries) + entry.traffic.read + entry.traffic.written

  @open[entry.batch] = @entries.size
  @entries.push(entry)
  prove every id: Size {
    keeps_widths(old @entries, @entries, old @entries.size, id, @first_width)
  }
}

fn Calendar.add(edit self, id: Size, traffic: Traffic, today: DayNumber) {
  proved require every entry in @entries { entry.batch != id or entry.first_day <= today }
  claim @differs_only_in(old self, id) and @width_of(id) == (old self).width_of(id)
  claim bytes_moved(@entries) == bytes_moved(old @entries) + traffic.read + traffic.written

  at = @open[id] else panic("the batch has an unfinished entry")
  @entries[at].last_day = today
  @entries[at].traffic.add(traffic)
}

fn Calendar.end(edit self, id: Size, ending: Ending) {
  claim every at, entry in @entries {
    (old @entries).get(at) == entry
      or ((old self).open_entry(id) is some(was) and entry == Entry { ..was, ending })
  }

  claim @differs_only_in(old self, id)
  claim bytes_moved(@entries) == bytes_moved(old @entries)
  claim @width_of(id)
    == if ending is :finished and (old self).open_entry(id) is some(entry) {
      entry.to
    } else {
      (old self).width_of(id)
    }

  at = @open[id] else return
  @entries[at].ending = ending
  @open[id] = none

  // The earlier entries give the same widths as before.
  proof same_widths(old @entries, @entries, at, id, @first_width)

  // No later entry is this batch's, so this one settles its width.
  proof width_lasts(@entries, at + 1, @entries.size, id, @first_width)
}
