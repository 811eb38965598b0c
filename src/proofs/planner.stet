// The terms that the proofs in planner.stet use.
part of planner

// If going to `goal` would begin a retreat that's due at once, it's to the narrowest width.
pub spec fn Policy.goes_far_enough(self, batch: Batch, goal: Int) -> Bool {
  if forecast.outlook(batch.history, @surprise) returns outlook {
    @goes_far_enough_for(batch, outlook, goal)
  }
}

spec fn Policy.goes_far_enough_for(self, batch: Batch, outlook: Outlook, goal: Int) -> Bool {
  if @days_safe(batch, outlook, batch.width) returns due {
    if due == 0 and goal < batch.width and goal != batch.goal() { goal == @ladder.rungs[0].width }
  }
}

// No byte goes toward a wider stripe that the batch is failing too fast for.
pub spec fn Policy.waits_if_too_fast(self, batch: Batch, goal: Width, bytes: Int) -> Bool {
  if bytes > 0 and goal > batch.width { @is_not_too_fast_for(batch.history, goal) }
}

// The batch isn't failing too fast for this width. That's only one of the rules for widening.
pub spec fn Policy.is_not_too_fast_for(self, history: History, goal: Width) -> Bool {
  if @ladder.tolerance(goal) returns tolerance {
    if history.is_failing_too_fast(tolerance) returns is_too_fast { not is_too_fast }
  }
}

// There's an order for each batch, and each goes far enough and waits if its batch is failing too
// fast.
spec fn Policy.all_go_far_enough_and_wait(
  self,
  batches: [Batch],
  outlooks: [Outlook],
  orders: [Order],
) -> Bool {
  orders.size == batches.size
    and outlooks.size == batches.size
    and every at, batch in batches { @goes_far_enough_for(batch, outlooks[at], orders[at].goal) }
    and every at, batch in batches { @waits_if_too_fast(batch, orders[at].goal, orders[at].bytes) }
}

// The retreat's batch is wider than the narrowest, it's only marked as started if the batch is on
// its way back, and it's due when the batch's forecast says.
spec fn Policy.agrees_with_its_batch(
  self,
  retreat: Retreat,
  batches: [Batch],
  outlooks: [Outlook],
) -> Bool {
  batch = batches.get(retreat.at) else return false
  outlook = outlooks.get(retreat.at) else return false
  @ladder.rungs[0].width < batch.width
    and (if retreat.is_started { batch.goal() < batch.width })
    and if @days_safe(batch, outlook, batch.width) returns due { retreat.due == due }
}
