// The terms that the proofs in planner.stet use.
part of planner

// If going to `goal` would begin a retreat that's due at once, it's to the narrowest width.
pub spec fn Policy.goes_far_enough(self, batch: Batch, goal: Int) -> Bool {
  if forecast.outlook(batch.history, @surprise) returns outlook {
    @goes_far_enough_for(batch, outlook, goal)
  }
}

spec fn Policy.goes_far_enough_for(self, batch: Batch, outlook: Outlook, goal: Int) -> Bool {
  if @days_safe(batch, outlook, batch.width) returns due {
    if due == 0 and goal < batch.width and goal != batch.goal() { goal == @ladder.rungs[0].width }
  }
}

// No byte goes toward a wider stripe that the batch is failing too fast for.
pub spec fn Policy.heeds_jumps(self, batch: Batch, goal: Width, bytes: Int) -> Bool {
  if bytes > 0 and goal > batch.width { @allows_widening(batch.history, goal) }
}

pub spec fn Policy.allows_widening(self, history: History, goal: Width) -> Bool {
  if @ladder.tolerance(goal) returns tolerance {
    if history.is_failing_too_fast(tolerance) returns is_too_fast { not is_too_fast }
  }
}

spec fn Policy.all_keep_rules(
  self,
  batches: [Batch],
  outlooks: [Outlook],
  orders: [Order],
) -> Bool {
  orders.size == batches.size
    and outlooks.size == batches.size
    and every at, batch in batches { @goes_far_enough_for(batch, outlooks[at], orders[at].goal) }
    and every at, batch in batches { @heeds_jumps(batch, orders[at].goal, orders[at].bytes) }
}

spec fn Policy.is_true_retreat(
  self,
  retreat: Retreat,
  batches: [Batch],
  outlooks: [Outlook],
) -> Bool {
  batch = batches.get(retreat.at) else return false
  outlook = outlooks.get(retreat.at) else return false
  @ladder.rungs[0].width < batch.width
    and (if retreat.is_started { batch.goal() < batch.width })
    and if @days_safe(batch, outlook, batch.width) returns due { retreat.due == due }
}
