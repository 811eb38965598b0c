// Decides each morning which conversions to work on. It's given only the batches as they stand, so
// it can't see a failure that hasn't happened yet, or know when a batch will retire.
//
// Every batch on wide stripes has a retreat ahead of it: a conversion to narrower ones, which is
// due on the day that its forecast passes what its width can stand, or leaves it too few drives.
// Retreats get the allowance first, and start when waiting would make one of them late. What's left
// goes to widening, but only as far as leaves time for every retreat. Freezes are known in advance,
// so neither counts on any allowance from a frozen day.
part proofs/planner

import ./forecast { Outlook }
import ./freezes { Freezes }
import ./history { History }
import ./pace { Allowance, Pace, margin_days }
import ./pool { Batch, Order }
import ./stripes { Bytes, Ladder, Width }

// A new width has to be expected to last this many days, so that noise doesn't undo it at once.
const hold_days = 120

// After a conversion, a batch waits this many days before it's widened. A retreat never waits.
const rest_days = 180

const no_freezes = Freezes.new([])

// `surprise` is the yearly climb in failure rate that could begin unseen.
pub data Policy {
  ladder: Ladder,
  allowance: Allowance,
  surprise: F64,
  freezes: Freezes = no_freezes,
}

pub fn Policy.allowance_on(self, day: Int) -> Bytes {
  if @freezes.is_frozen(day) { 0 } else { @allowance }
}

pub fn Policy.pace(self) -> Pace { Pace { allowance: @allowance, freezes: @freezes } }

// `at` is a position among the batches, and `due` is in days from today.
pub data Retreat { at: Size, due: Int, strain: F64, bytes: Bytes, is_started: Bool }

// A day's plan as it's being made. `backlog` is the bytes that every retreat still has to move.
data Draft { today: Int, orders: List<Order>, left: Bytes, backlog: i128 = 0 }

// Returns one order for each batch.
pub fn plan(batches: [Batch], policy: Policy, today: Int) -> List<Order> {
  claim result.size == batches.size
  claim every at, batch in batches { policy.goes_far_enough(batch, result[at].goal) }
  claim every at, batch in batches {
    policy.waits_if_too_fast(batch, result[at].goal, result[at].bytes)
  }

  outlooks = batches.map(batch => forecast.outlook(batch.history, policy.surprise))
  var draft = Draft {
    today,
    orders: batches.map(batch => Order { goal: batch.goal(), bytes: 0 }),
    left: policy.allowance_on(today),
  }

  policy.plan_retreats(batches, outlooks, edit draft)
  policy.continue_widenings(batches, outlooks, edit draft)
  if draft.left > 0 { policy.start_widenings(batches, outlooks, edit draft) }
  take draft.orders
}

// How many days the batch is expected to meet the target at this width.
pub fn Policy.days_safe(self, batch: Batch, outlook: Outlook, width: Width) -> Int {
  tolerance = @ladder.tolerance(width)
  days = outlook.days_until(tolerance)
  forecast.days_until_too_few(batch.history.working, width + batch.parity, tolerance, days)
}

pub fn Policy.is_failing_too_fast(self, batch: Batch, width: Width) -> Bool {
  batch.history.is_failing_too_fast(@ladder.tolerance(width))
}

// Gives a conversion as much of what's left of the allowance as it can use.
fn Draft.fund(edit self, at: Size, batch: Batch, goal: Width) {
  bytes = min(@left, batch.remaining(goal))
  @left -= bytes
  @orders[at] = Order { goal, bytes }
}

fn Policy.plan_retreats(self, batches: [Batch], outlooks: [Outlook], edit draft: Draft) {
  claim if @all_go_far_enough_and_wait(batches, outlooks, old draft.orders) {
    @all_go_far_enough_and_wait(batches, outlooks, draft.orders)
  }

  retreats = @retreats(batches, outlooks)
  for retreat in retreats { draft.backlog += retreat.bytes }

  for retreat in @pressing(retreats, draft) {
    if draft.left == 0 { break }
    batch = batches[retreat.at]
    goal = if retreat.is_started {
      batch.goal()
    } else if retreat.due == 0 {
      // A day or two of counts can't tell how high a jump went.
      @ladder.narrowest()
    } else {
      @lasting_width(batch, outlooks[retreat.at], draft, at_most: batch.width - 1)
    }

    draft.fund(retreat.at, batch, goal)
  }
}

// A retreat that hasn't started is priced at the dearest that it could be. One whose goal no longer
// fits has to start again, and a batch that no stripe fits has none.
fn Policy.retreats(self, batches: [Batch], outlooks: [Outlook]) -> List<Retreat> {
  claim every retreat in result { @agrees_with_its_batch(retreat, batches, outlooks) }

  var retreats = List<Retreat>()
  for at, batch in batches {
    if batch.width <= @ladder.narrowest() or not batch.fits(@ladder.narrowest()) { continue }
    is_started = batch.goal() < batch.width and batch.fits(batch.goal())
    retreats.push(Retreat {
      at,
      due: @days_safe(batch, outlooks[at], batch.width),
      strain: outlooks[at].ceiling / @ladder.tolerance(batch.width),
      bytes: batch.remaining(if is_started { batch.goal() } else { @ladder.narrowest() }),
      is_started,
    })
  }

  retreats
}

// Among retreats that are due at once, the one that ends the most danger for each byte goes first.
// Progress raises a retreat's priority, so it's only interrupted for a clearly better one.
fn Policy.priority(self, retreat: Retreat) -> F64 {
  if retreat.due > 0 { return 0.0 }
  danger = retreat.strain.powi(@ladder.parity + 1)
  danger / F64(retreat.bytes)
}

// The lowest rank gets the allowance first.
fn Policy.rank(self, retreat: Retreat) -> (Int, F64, F64) {
  (retreat.due, -@priority(retreat), -retreat.strain)
}

// Every retreat that lies ahead, in the order that they get the allowance.
pub fn Policy.retreats_ahead(self, batches: [Batch], outlooks: [Outlook]) -> List<Retreat> {
  @retreats(batches, outlooks).sorted_by(retreat => @rank(retreat))
}

// The retreats to work on today, earliest due first. If one can't wait another day, nor can those
// that are ahead of it in the queue. One that has started is always carried on.
fn Policy.pressing(self, retreats: [Retreat], draft: Draft) -> List<Retreat> {
  claim every retreat in result {
    any each in retreats { identical(each, retreat) }
  }

  // Most are due so late that they could wait for all of the others, and those needn't be sorted.
  (pace, tomorrow) = (@pace(), draft.today + 1)
  last_day = pace.days_to_finish(draft.backlog, tomorrow, spare: margin_days)
  var queue = retreats.filter(retreat => retreat.is_started or retreat.due <= last_day)
  queue.sort_by(retreat => @rank(retreat))

  var bytes = i128(0), urgent = 0
  for place, retreat in queue {
    bytes += retreat.bytes
    if retreat.due <= pace.days_to_finish(bytes, tomorrow, spare: margin_days) {
      urgent = place + 1
    }
  }

  copy queue[..urgent] + queue[urgent..].filter(retreat => retreat.is_started)
}

// A widening that has begun comes before any new one, unless the forecast has turned against it.
// It's paused while the batch is failing too fast, and time is still kept for its way back.
fn Policy.continue_widenings(self, batches: [Batch], outlooks: [Outlook], edit draft: Draft) {
  claim if @all_go_far_enough_and_wait(batches, outlooks, old draft.orders) {
    @all_go_far_enough_and_wait(batches, outlooks, draft.orders)
  }

  for at, batch in batches {
    goal = draft.orders[at].goal
    if goal <= batch.width { continue }
    if @days_safe(batch, outlooks[at], goal) >= @days_needed(batch, goal, draft, hold: 0) {
      if not @is_failing_too_fast(batch, goal) { draft.fund(at, batch, goal) }
      draft.backlog += @added_retreat(batch)
    } else {
      draft.orders[at].goal = batch.width
    }
  }
}

// Those that free the most space for each byte that they move go first.
fn Policy.start_widenings(self, batches: [Batch], outlooks: [Outlook], edit draft: Draft) {
  claim if @all_go_far_enough_and_wait(batches, outlooks, old draft.orders) {
    @all_go_far_enough_and_wait(batches, outlooks, draft.orders)
  }

  var queue = List<(Size, F64)>()
  for at, batch in batches {
    is_idle = batch.conversion is none and draft.orders[at].goal == batch.width
    if is_idle and @widening(batch, outlooks[at], draft) is some(goal) {
      queue.push(
        (at, F64(batch.parity_size(batch.width) - batch.parity_size(goal)) / F64(batch.cost(goal)))
      )
    }
  }

  queue.sort_by(((_, yield)) => -yield)
  for (at, _) in queue {
    if draft.left == 0 { break }

    // The widenings ahead of this one have added to the backlog, so it may no longer go as far.
    goal = @widening(batches[at], outlooks[at], draft) else continue
    if @is_failing_too_fast(batches[at], goal) { continue }
    draft.fund(at, batches[at], goal)
    draft.backlog += @added_retreat(batches[at])
  }
}

// The wider width that a batch should move to, if there is one.
fn Policy.widening(self, batch: Batch, outlook: Outlook, draft: Draft) -> Width? {
  claim if result is some(goal) { goal > batch.width }

  is_resting = batch.converted_at is some(age) and batch.history.age() - age < rest_days
  is_wearing = outlook.climb > @surprise
  if is_resting or is_wearing or not batch.history.is_enough() { return none }

  // Reading all of the data isn't worth it for less than a tenth of the parity.
  goal =
    @lasting_width(batch, outlook.for_widening(batch.history), draft, at_most: @ladder.widest())
  parity = batch.parity_size(batch.width)
  if parity - batch.parity_size(goal) >= parity / 10 { goal } else { none }
}

// The widest width, up to `at_most`, that the batch can reach, hold and leave again in time. If
// there's none, it's the narrowest.
fn Policy.lasting_width(self, batch: Batch, outlook: Outlook, draft: Draft, at_most: Int) -> Width {
  for rung in reverse @ladder.rungs {
    if rung.width > at_most { continue }

    // This is only for speed. A width that wouldn't outlast the hold would fail the full test too,
    // which costs much more, and is made for each batch on most days.
    if outlook.days_until(rung.tolerance) <= hold_days { continue }

    days = @days_safe(batch, outlook, rung.width)
    if days >= @days_needed(batch, rung.width, draft, hold: hold_days) { return rung.width }
  }

  @ladder.narrowest()
}

// How long `goal` has to stay safe, for the batch to reach it, hold it for `hold` days and then
// retreat behind every other retreat.
fn Policy.days_needed(self, batch: Batch, goal: Width, draft: Draft, hold: Int) -> i128 {
  // Nothing moves on a frozen day, so whether freezes rule out a widening can wait for a later
  // forecast.
  freezes = if @freezes.is_frozen(draft.today) { no_freezes } else { @freezes }
  (there, back) = (batch.remaining(goal), draft.backlog + @added_retreat(batch))
  Pace { allowance: @allowance, freezes }.days_for_round_trip(draft.today, there, hold, back)
}

// What a widening adds to the backlog, which already counts a batch that isn't at the narrowest.
fn Policy.added_retreat(self, batch: Batch) -> Bytes {
  if batch.width == @ladder.narrowest() { batch.cost(batch.width) } else { 0 }
}
