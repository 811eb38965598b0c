// The record of every conversion: when it ran, what it moved and how it ended.
import time { DayNumber }
import ./forecast
import ./planner { Policy }
import ./pool { Batch }
import ./stripes { Traffic, Width }

pub type Ending = finished | abandoned | retired

// One conversion. `batch` is a position in the fleet.
pub data Entry {
  batch: Size,
  from: Width,
  to: Width,
  first_day: DayNumber,
  last_day: DayNumber,  // The last on which it moved any bytes.
  days_in_hand: Int,    // When it began, how long the old width was expected to stay safe.
  traffic: Traffic = Traffic {},
  ending: Ending? = none,
}

pub spec fn has_same_start(a: Entry, b: Entry) -> Bool {
  a.batch == b.batch
    and a.from == b.from
    and a.to == b.to
    and a.first_day == b.first_day
    and a.days_in_hand == b.days_in_hand
}

// `later` has all of the entries of `earlier`, and any others began after `day`.
pub spec fn continues(earlier: [Entry], later: [Entry], day: Int) -> Bool {
  earlier.size <= later.size
    and (every at, entry in earlier { has_same_start(entry, later[at]) })
    and every at in earlier.size..later.size { later[at].first_day > day }
}

pub type Calendar {
  pub readonly entries: List<Entry>,  // In the order that they began.
  open: List<Size?>,                  // For each batch in the fleet, where its unfinished entry is.
}

pub fn Calendar.new(batch_count: Size) -> Calendar {
  Calendar { entries: [], open: List.filled(batch_count, none) }
}

// Writes down what the pool did today with a batch that began the day at the width `from`.
pub fn Calendar.note(edit self, batch: Batch, from: Width, today: DayNumber, policy: Policy) {
  claim continues(old @entries, @entries, today - 1)
  claim every at in old @entries.size..@entries.size { @entries[at].first_day == today }

  to = batch.goal()
  if @open[batch.id] is some(at) and @entries[at].to != to { @end(batch.id, :abandoned) }
  if batch.traffic.total() == 0 { return }

  if @open[batch.id] is none {
    days_in_hand = policy.days_safe(batch, forecast.outlook(batch.history, policy.surprise), from)
    @begin(Entry { batch: batch.id, from, to, first_day: today, last_day: today, days_in_hand })
  }

  @add(batch.id, batch.traffic, today)
  if batch.width == to { @end(batch.id, :finished) }
}

// Cuts short any conversion of a batch that has left service.
pub fn Calendar.retire(edit self, id: Size) { @end(id, :retired) }

fn Calendar.begin(edit self, entry: Entry) {
  @open[entry.batch] = @entries.size
  @entries.push(entry)
}

fn Calendar.add(edit self, id: Size, traffic: Traffic, today: DayNumber) {
  at = @open[id] else panic("the batch has an unfinished entry")
  @entries[at].last_day = today
  @entries[at].traffic.add(traffic)
}

fn Calendar.end(edit self, id: Size, ending: Ending) {
  at = @open[id] else return
  @entries[at].ending = ending
  @open[id] = none
}
