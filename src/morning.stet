// Plans one morning from the fleet as it stands. The planner and the pool do what they would on
// that day of a replay, and this module writes down what came of it.
import ./fleet { BatchLog, Progress, Stripe }
import ./forecast
import ./planner { Policy }
import ./pool { Batch }
import ./standing
import ./stripes { Width }
import ./timetable { Timetable }

// Why a conversion that was under way goes no further.
pub type Drop = too_few_drives | too_little_history | forecast_worsened

// Today's work on one batch, which is a position in the file. If it has none, `goal` is the width
// that it already has.
pub data Step {
  batch: Size,
  before: Stripe,
  dropped: Drop?,
  goal: Width,
  bytes: Int,
  days_in_hand: Int,  // How long this morning's width is expected to stay safe.
  after: Stripe,
}

// There's a step for each batch in service, in the file's order.
pub data Plan { today: Int, steps: List<Step>, ahead: Timetable }

pub fn plan(logs: [BatchLog], policy: Policy) -> Plan {
  var fleet = standing.read(logs, policy.ladder)
  ahead = timetable.draw_up(fleet.batches, policy)
  orders = planner.plan(fleet.batches, policy)
  _ = pool.run_day(edit fleet.batches, orders, policy.allowance)

  var steps = fleet.batches.map(batch => step_of(batch, logs[batch.id], fleet.today, policy))
  steps.sort_by_int(step => step.batch)
  Plan { today: fleet.today, steps, ahead }
}

// Compares a batch that has had today's work with what its stripe line says.
fn step_of(batch: Batch, log: BatchLog, today: Int, policy: Policy) -> Step {
  before = log.stripe() else panic("the batch is in service")
  outlook = forecast.outlook(batch.history, policy.surprise)
  Step {
    batch: batch.id,
    before,
    dropped: drop_of(batch, before),
    goal: batch.goal(),
    bytes: batch.traffic.total(),
    days_in_hand: policy.days_safe(batch, outlook, before.width),
    after: Stripe {
      width: batch.width,
      since: if batch.width == before.width { before.since } else { today },
      conversion: batch.conversion.map(work => Progress { to: work.to, done: work.done }),
    },
  }
}

fn drop_of(batch: Batch, before: Stripe) -> Drop? {
  work = try before.conversion
  if work.to == batch.goal() { return none }
  if not batch.fits(work.to) { return :too_few_drives }
  if batch.history.is_enough() { :forecast_worsened } else { :too_little_history }
}
