// The terms that the proofs in planner.stet use.
part of planner

// If going to `goal` would begin a retreat that's due at once, it's to the narrowest width.
pub spec fn Policy.goes_far_enough(self, batch: Batch, goal: Int) -> Bool {
  if forecast.outlook(batch.history, @surprise) returns outlook {
    @goes_far_enough_for(batch, outlook, goal)
  }
}

spec fn Policy.goes_far_enough_for(self, batch: Batch, outlook: Outlook, goal: Int) -> Bool {
  if @days_safe(batch, outlook, batch.width) returns due {
    if due == 0 and goal < batch.width and goal != batch.goal() { goal == @ladder.rungs[0].width }
  }
}

spec fn Policy.all_go_far_enough(
  self,
  batches: [Batch],
  outlooks: [Outlook],
  orders: [Order],
) -> Bool {
  orders.size == batches.size
    and outlooks.size == batches.size
    and every at, batch in batches { @goes_far_enough_for(batch, outlooks[at], orders[at].goal) }
}

spec fn Policy.has_true_due(self, retreat: Retreat, batches: [Batch], outlooks: [Outlook]) -> Bool {
  batch = batches.get(retreat.at) else return false
  outlook = outlooks.get(retreat.at) else return false
  if @days_safe(batch, outlook, batch.width) returns due { retreat.due == due }
}
