// Plans one morning from the fleet as it stands. The planner and the pool do what they would on
// that day of a replay, and this module writes down what came of it.
import ./fleet { BatchLog, State, StatedConversion, Stripe }
import ./forecast
import ./planner { Policy }
import ./pool { Batch, Drop }
import ./standing
import ./stripes { Width }
import ./timetable { Timetable }

// Today's work on one batch, which is a position in the file. If it has none, `goal` is the width
// that it already has.
pub data Step {
  batch: Size,
  before: Stripe,
  dropped: Drop?,
  goal: Width,
  bytes: Int,
  days_in_hand: Int,  // How long this morning's width is expected to stay safe.
  after: Stripe,
}

// There's a step for each batch in service, in the file's order.
pub data Plan { today: Int, steps: List<Step>, ahead: Timetable }

pub fn plan(logs: [BatchLog], policy: Policy) -> Plan {
  // These hold whatever the stripe lines say, and whatever the planner asks for.
  claim if succeeds { result.steps.sum(step => step.bytes) <= policy.allowance }
  claim if succeeds {
    every step in result.steps { is_safe(step, logs, policy.ladder.parity) }
  }

  // No byte goes toward a wider stripe that the batch is failing too fast for.
  claim if succeeds {
    every step in result.steps { waits_if_too_fast(step, logs, policy) }
  }

  claim if succeeds and policy.freezes.covers(result.today) {
    every step in result.steps { is_still(step) }
  }

  var now = standing.read(logs, policy.ladder)
  ahead = timetable.draw_up(now.batches, policy, now.today)
  orders = planner.plan(now.batches, policy, now.today)
  _ = pool.run_day(edit now.batches, orders, policy.allowance_on(now.today))

  var steps = now.batches.map(batch => step_of(batch, logs[batch.id], now.today, policy))

  // The steps' bytes are the pool's traffic, which it keeps within the allowance.
  prove steps.sum(step => step.bytes)
    == now.batches.sum(batch => batch.traffic.read)
      + now.batches.sum(batch => batch.traffic.written)
  steps.sort_by_int(step => step.batch)
  Plan { today: now.today, steps, ahead }
}

spec fn is_safe(step: Step, logs: [BatchLog], parity: Int) -> Bool {
  log = logs.get(step.batch) else return false
  log.state == State.in_service(step.before)
    and keeps_old_parity(step, log.data, parity)
    and (step.bytes == 0 or may_move(step, log, parity))
}

spec fn waits_if_too_fast(step: Step, logs: [BatchLog], policy: Policy) -> Bool {
  log = logs.get(step.batch) else return false
  if step.bytes > 0 and step.goal > step.before.width {
    if log.history() returns history { policy.is_not_too_fast_for(history, step.goal) }
  }
}

// No byte moves, and nothing begins or finishes. A conversion stays as it was, or is dropped.
spec fn is_still(step: Step) -> Bool {
  step.bytes == 0
    and step.after.width == step.before.width
    and (step.after.conversion is none or step.after.conversion == step.before.conversion)
}

// Tomorrow's line only has progress that the stated line and today's bytes add up to. It only has a
// new width if those have read all of the data, and written parity for all of it.
spec fn keeps_old_parity(step: Step, data: Int, parity: Int) -> Bool {
  stated = if step.before.conversion is some(work) and work.to == step.goal { work.done } else { 0 }
  paid = stated + step.bytes
  step.bytes >= 0
    and (if step.after.conversion is some(work) { work.to == step.goal and work.done == paid })
    and (step.after.width == step.before.width
      or (step.after.width == step.goal
        and step.bytes > 0
        and (paid - data) * step.goal >= data * parity))
}

// The batch's counts leave it a working drive for each piece of the new stripe, and if that's
// wider, they show 90 days and 1,000 drive-years.
spec fn may_move(step: Step, log: BatchLog, parity: Int) -> Bool {
  age = log.failures.size
  fleet.working(log, age) >= step.goal + parity
    and (step.goal < step.before.width or (age >= 90 and fleet.drive_days(log, age) >= 1000 * 365))
}

// Compares a batch that has had today's work with what its stripe line says.
fn step_of(batch: Batch, log: BatchLog, today: Int, policy: Policy) -> Step {
  claim result.bytes == batch.traffic.read + batch.traffic.written

  before = log.stripe() else panic("the batch is in service")
  outlook = forecast.outlook(batch.history, policy.surprise)
  Step {
    batch: batch.id,
    before,
    dropped: if before.conversion is some(work) { batch.drop_of(work.to) } else { none },
    goal: batch.goal(),
    bytes: batch.traffic.total(),
    days_in_hand: policy.days_safe(batch, outlook, before.width),
    after: Stripe {
      width: batch.width,
      since: if batch.width == before.width { before.since } else { today },
      conversion: batch.conversion.map(work => StatedConversion { to: work.to, done: work.done }),
    },
  }
}
