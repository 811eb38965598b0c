// Decides each morning which conversions to work on. It's given only the batches as they stand, so
// it can't see a failure that hasn't happened yet, or know when a batch will retire.
//
// Every batch on wide stripes has a retreat ahead of it: a conversion to narrower ones, which is
// due on the day that its forecast passes what its width can stand. Retreats get the allowance
// first, and start when waiting would make one of them late. What's left goes to widening, but only
// as far as leaves time for every retreat.
import ./forecast { Outlook }
import ./pool { Batch, Order }
import ./stripes { Bytes, Ladder, Width }

// A retreat aims to finish this many days before it's due.
const margin_days = 7

// A new width has to be expected to last this many days, so that noise doesn't undo it at once.
const hold_days = 120

// After a conversion, a batch waits this many days before it's widened. A retreat never waits.
const rest_days = 180

pub type Allowance = Int where 1 <= it

// `surprise` is the yearly climb in failure rate that could begin unseen.
pub data Policy { ladder: Ladder, allowance: Allowance, surprise: F64 }

data Retreat { at: Size, due: Int, strain: F64, bytes: Bytes, is_started: Bool }

// Returns one order for each batch.
pub fn plan(batches: [Batch], policy: Policy) -> List<Order> {
  outlooks = batches.map(batch => forecast.outlook(batch.history, policy.surprise))
  var orders = batches.map(batch => Order { goal: batch.conversion?.to else batch.width, bytes: 0 })
  var left: Bytes = policy.allowance

  retreats = policy.retreats(batches, outlooks)
  var backlog = i128(0)
  for retreat in retreats { backlog += retreat.bytes }

  for retreat in policy.pressing(retreats, backlog) {
    if left == 0 { break }
    batch = batches[retreat.at]
    goal = if retreat.is_started {
      orders[retreat.at].goal
    } else {
      policy.lasting_width(batch, outlooks[retreat.at], backlog, below: batch.width)
    }

    orders[retreat.at] = fund(batch, goal, edit left)
  }

  // A widening that has begun comes before any new one, unless the forecast has turned against it.
  for at, batch in batches {
    if orders[at].goal <= batch.width { continue }
    goal = orders[at].goal
    is_safe =
      outlooks[at].days_until(policy.ladder.tolerance(goal)) >= policy.lead(batch, goal, backlog)
    orders[at] = if is_safe {
      fund(batch, goal, edit left)
    } else {
      Order { goal: batch.width, bytes: 0 }
    }

    if is_safe { backlog += policy.added_retreat(batch) }
  }

  while left > 0 {
    (at, goal) = policy.best_widening(batches, outlooks, orders, backlog) else break
    orders[at] = fund(batches[at], goal, edit left)
    backlog += policy.added_retreat(batches[at])
  }

  orders
}

// Gives a conversion as much of what's left of the allowance as it can use.
fn fund(batch: Batch, goal: Width, edit left: Bytes) -> Order {
  bytes = min(left, batch.cost(goal) - batch.progress(goal))
  left -= bytes
  Order { goal, bytes }
}

// A retreat that hasn't started is priced at the dearest that it could be.
fn Policy.retreats(self, batches: [Batch], outlooks: [Outlook]) -> List<Retreat> {
  var retreats = List<Retreat>()
  for at, batch in batches {
    if batch.width == @ladder.narrowest() { continue }
    is_started = batch.conversion is some(work) and work.to < batch.width
    goal = if is_started { batch.conversion?.to else batch.width } else { @ladder.narrowest() }
    tolerance = @ladder.tolerance(batch.width)
    retreats.push(Retreat {
      at,
      due: outlooks[at].days_until(tolerance),
      strain: outlooks[at].ceiling / tolerance,
      bytes: batch.cost(goal) - batch.progress(goal),
      is_started,
    })
  }

  retreats
}

// The retreats to work on today, earliest due first. If one can't wait another day, nor can those
// that are ahead of it in the queue. One that has started is always finished.
fn Policy.pressing(self, retreats: [Retreat], backlog: i128) -> List<Retreat> {
  // Most are due so late that they could wait for all of the others, and those needn't be sorted.
  last_day = @days_to_move(backlog) + margin_days
  var queue = retreats.filter(retreat => retreat.is_started or retreat.due <= last_day)
  queue.sort_by(retreat => (retreat.due, -retreat.strain))

  var bytes = i128(0), urgent = 0
  for place, retreat in queue {
    bytes += retreat.bytes
    if retreat.due <= @days_to_move(bytes) + margin_days { urgent = place + 1 }
  }

  copy queue[..urgent] + queue[urgent..].filter(retreat => retreat.is_started)
}

fn Policy.may_widen(self, batch: Batch, outlook: Outlook) -> Bool {
  is_resting = batch.converted_at is some(age) and batch.history.age() - age < rest_days
  is_wearing = outlook.climb > @surprise
  batch.history.is_enough() and not is_resting and not is_wearing
}

// Of the batches that have no other work, the one whose widening frees the most space for each byte
// that it moves, and the width to give it.
fn Policy.best_widening(
  self,
  batches: [Batch],
  outlooks: [Outlook],
  orders: [Order],
  backlog: i128,
) -> (Size, Width)? {
  var best: (Size, Width)? = none, best_yield = 0.0
  for at, batch in batches {
    is_busy = batch.conversion is not none or orders[at].goal != batch.width
    if is_busy or not @may_widen(batch, outlooks[at]) { continue }
    goal = @lasting_width(batch, outlooks[at], backlog)
    if goal <= batch.width { continue }

    // Reading all of the data isn't worth it for less than a tenth of the parity.
    parity = stripes.parity_bytes(batch.data, batch.width, batch.parity)
    freed = parity - stripes.parity_bytes(batch.data, goal, batch.parity)
    yield = F64(freed) / F64(batch.cost(goal))
    if freed >= parity / 10 and yield > best_yield { (best, best_yield) = ((at, goal), yield) }
  }

  best
}

// The widest width under `below` that the batch can reach, hold and leave again in time. If there's
// none, it's the narrowest.
fn Policy.lasting_width(
  self,
  batch: Batch,
  outlook: Outlook,
  backlog: i128,
  below: Int = 256,
) -> Width {
  for rung in reverse @ladder.rungs {
    if rung.width >= below or rung.width + batch.parity > batch.history.working { continue }
    days = outlook.days_until(rung.tolerance)
    if days > hold_days and days >= @lead(batch, rung.width, backlog) + hold_days {
      return rung.width
    }
  }

  @ladder.narrowest()
}

// The days needed to reach `goal` and then retreat from it, behind every other retreat.
fn Policy.lead(self, batch: Batch, goal: Width, backlog: i128) -> i128 {
  there = batch.cost(goal) - batch.progress(goal)
  @days_to_move(backlog + there + @added_retreat(batch)) + margin_days
}

// What a widening adds to the backlog, which already counts a batch that isn't at the narrowest.
fn Policy.added_retreat(self, batch: Batch) -> Bytes {
  if batch.width == @ladder.narrowest() { batch.cost(batch.width) } else { 0 }
}

fn Policy.days_to_move(self, bytes: i128) -> i128 { (bytes + @allowance - 1) / @allowance }
