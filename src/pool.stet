// The batches that are in service, and the only code that changes their parity. A planner proposes
// orders, and this module carries out as much of them as the rules allow, whatever they say.
import ./history { Drives, History }
import ./stripes { Bytes, DataBytes, ParityPieces, Traffic, Width }

// New parity that's being written beside the old. `done` counts the bytes read and written for it.
pub data Conversion { to: Width, done: Bytes }

// Why a conversion that was under way goes no further.
pub type Drop = too_few_drives | too_little_history | forecast_worsened

pub type Batch {
  pub readonly id: Size,
  pub readonly data: DataBytes,
  pub readonly parity: ParityPieces,
  pub readonly history: History,

  // The width that it entered the pool with. In a replay that's the narrowest, which it arrived on.
  // In a plan it's the one that its stripe line gives this morning.
  pub readonly starting_width: Width,
  pub readonly width: Width,  // The width of the complete parity, which is what protects the data.
  pub readonly converted_at: Int? = none,  // Its age when it last changed width.
  pub readonly conversion: Conversion? = none,
  pub readonly traffic: Traffic = Traffic {},  // What its conversions moved on the latest day.
}
  // Without enough history, a batch is neither wider than its starting width, nor being widened.
  claim @history.is_enough() or @width <= @starting_width
  claim if @conversion is some(work) { @history.is_enough() or work.to <= @width }
  claim if @conversion is some(work) { work.done < @cost(work.to) and work.to != @width }

pub fn Batch.new(
  id: Size,
  drives: Drives,
  data: DataBytes,
  width: Width,
  parity: ParityPieces,
) -> Batch {
  Batch { id, data, parity, history: History.new(drives), starting_width: width, width }
}

// A batch that's taken over partway through its life. If it was being widened on too little
// history, that parity is thrown away.
pub fn Batch.resume(
  id: Size,
  take history: History,
  data: DataBytes,
  width: Width,
  parity: ParityPieces,
  converted_at: Int?,
  begun: Conversion?,
) -> Batch {
  require if begun is some(work) {
    work.to != width and work.done < stripes.price(data, work.to, parity).total()
  }

  is_allowed = begun is some(work) and (work.to < width or history.is_enough())
  conversion = if is_allowed { begun } else { none }
  Batch { id, data, parity, history, starting_width: width, width, converted_at, conversion }
}

// The width that it's being converted to, or else the one that it has.
pub fn Batch.goal(self) -> Width { @conversion?.to else @width }

// Whether there's a working drive for each piece of a stripe of this width.
pub fn Batch.fits(self, width: Width) -> Bool { @history.working >= width + @parity }

// After the day's work, returns why this morning's conversion to the width `to` was dropped, or
// none if it was kept or finished. The pool drops one for the first two reasons, and the planner
// only for the last.
pub fn Batch.drop_of(self, to: Width) -> Drop? {
  if to == @goal() { return none }
  if not @fits(to) { return :too_few_drives }
  if @history.is_enough() { :forecast_worsened } else { :too_little_history }
}

pub fn Batch.parity_size(self, width: Width) -> Bytes {
  stripes.parity_bytes(@data, width, @parity)
}

// The bytes to read and write for a whole conversion.
pub fn Batch.cost(self, to: Width) -> Int { stripes.price(@data, to, @parity).total() }

// The bytes already moved toward this width.
fn Batch.progress(self, to: Width) -> Bytes {
  if @conversion is some(work) and work.to == to { work.done } else { 0 }
}

pub fn Batch.remaining(self, to: Width) -> Bytes { @cost(to) - @progress(to) }

// The space taken by the data, its parity, and as much of any new parity as has been written.
pub fn Batch.stored(self) -> i128 {
  unfinished = if @conversion is some(work) { @traffic_of(work.to, work.done).written } else { 0 }
  i128(@data) + @parity_size(@width) + unfinished
}

// The space that it took at its starting width.
pub fn Batch.stored_at_start(self) -> i128 { i128(@data) + @parity_size(@starting_width) }

// Splits the first `done` bytes of a conversion into reads and writes, which advance in step.
fn Batch.traffic_of(self, to: Width, done: Bytes) -> Traffic {
  price = stripes.price(@data, to, @parity)
  written = Int(i128(done) * price.written / price.total())
  Traffic { read: done - written, written }
}

// Spends a day, and at most `budget` bytes, on getting to the width `goal`. Unfinished parity of
// any other width is thrown away, and so is its own if there are too few drives for it.
fn Batch.work(edit self, goal: Width, budget: Bytes) {
  claim @traffic.total() <= budget

  // The old parity only goes when the whole price of the new has been paid.
  claim @width == old @width or @width == goal
  claim if @width != old @width { (old self).progress(goal) + @traffic.total() == @cost(goal) }
  claim if @conversion is some(work) {
    work.done == (old self).progress(work.to) + @traffic.total()
  }

  claim if not (old @history).is_enough() { @width <= old @width }
  claim is_accounted_for(old self, self)

  // An order that's allowed gets all of the budget that it can use.
  claim if (goal < old @width or (goal > old @width and (old @history).is_enough()))
      and (old @history).working >= goal + @parity {
    @traffic.total() == min(budget, @cost(goal) - (old self).progress(goal))
      and (@width == goal) == ((old self).progress(goal) + budget >= @cost(goal))
  }

  if goal == @width or not @fits(goal) or (goal > @width and not @history.is_enough()) {
    @conversion = none
    @traffic = Traffic {}
    return
  }

  cost = @cost(goal)
  before = @progress(goal)
  done = before + min(budget, cost - before)
  written = @traffic_of(goal, done).written - @traffic_of(goal, before).written
  @traffic = Traffic { read: done - before - written, written }
  if done == cost {
    @conversion = none
    @width = goal
    @converted_at = @history.age()
  } else {
    @conversion = if done > 0 { Conversion { to: goal, done } } else { none }
  }
}

// Ends a day.
pub fn Batch.record(edit self, failures: Drives) {
  require failures <= @history.working
  claim @width == old @width and @conversion == old @conversion

  @history.record(failures)
}

// What a planner wants of one batch for one day. To leave a batch alone, or to abandon its
// conversion, the goal is the width that it has.
pub data Order { goal: Width, bytes: Bytes }

// What a day's work may do to a batch. Progress only comes from the day's traffic, and the old
// parity only goes when the traffic toward the new width adds up to all of the data, and enough
// parity to cover it. Without enough history, the stripes get no wider. Without a working drive for
// each piece of the new stripe, no byte is moved toward it, and none of its parity is kept.
pub spec fn is_safe_day(before: Batch, after: Batch) -> Bool {
  moved = after.traffic.read + after.traffic.written
  paid = before.progress(after.width) + moved
  (if after.conversion is some(work) { work.done == before.progress(work.to) + moved })
    and (after.width == before.width
      or (paid - before.data) * after.width >= before.data * before.parity)
    and (after.width <= before.width
      or (before.history.age() >= 90 and before.history.drive_days() >= 365_000))
    and (before.history.working >= after.goal() + before.parity
      or (moved == 0 and after.conversion is none))
    and after.data == before.data
    and after.parity == before.parity
    and after.id == before.id
    and identical(after.history, before.history)
}

// The bytes that have been read and written for the conversion that's under way.
pub spec fn Batch.unfinished(self) -> Traffic {
  if @conversion is some(work) { @traffic_of(work.to, work.done) } else { Traffic {} }
}

// The day's reads and writes all went to one conversion, and if that's over, it has read all of the
// data and written parity for all of it.
pub spec fn is_accounted_for(before: Batch, after: Batch) -> Bool {
  is_resumed = before.conversion is some(work) and work.to == after.goal()
  read = after.traffic.read + if is_resumed { before.unfinished().read } else { 0 }
  written = after.traffic.written + if is_resumed { before.unfinished().written } else { 0 }
  has_moved = after.traffic.read + after.traffic.written > 0
  if after.width != before.width {
    after.conversion is none
      and has_moved
      and read == after.data
      and written * after.width >= after.data * after.parity
  } else if after.conversion is none {
    not has_moved
  } else {
    (is_resumed or has_moved)
      and read == after.unfinished().read
      and written == after.unfinished().written
  }
}

// Carries out one order for each batch, and returns all that was read and written.
pub fn run_day(edit batches: [Batch], orders: [Order], allowance: Bytes) -> Traffic {
  require orders.size == batches.size
  claim result.read + result.written <= allowance
  claim result.read == batches.sum(batch => batch.traffic.read)
  claim result.written == batches.sum(batch => batch.traffic.written)
  claim batches.size == old batches.size
  claim every at in 0..batches.size { is_safe_day((old batches)[at], batches[at]) }
  claim every at in 0..batches.size { is_accounted_for((old batches)[at], batches[at]) }
  claim every at, batch in batches {
    batch.goal() == orders[at].goal or batch.goal() == (old batches)[at].width
  }

  claim every at, batch in batches {
    batch.traffic.read + batch.traffic.written <= orders[at].bytes
  }

  var spent = Traffic {}
  for at, order in orders {
    // `spent` is the traffic of the batches that have had their turn.
    invariant spent.read == batches[..at].sum(batch => batch.traffic.read)

    batches[at].work(order.goal, min(order.bytes, allowance - spent.total()))
    spent.add(batches[at].traffic)
  }

  spent
}
