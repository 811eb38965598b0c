// The fleet as its stripe lines and counts say that it stands this morning. Nothing is guessed, so
// a line that's missing or makes no sense for its batch is refused.
import ./fleet { BatchLog, Stripe }
import ./pool { Batch, Conversion }
import ./stripes { Ladder, Width }

// The batches are those in service, and each one's id is its position in the file. They're in the
// order that they arrived, as in a replay, because that's how the planner breaks ties.
pub data Standing { today: Int, batches: List<Batch> }

pub table Flaw  | message: Str {
  no_stripe     | "this batch has no stripe line"
  counts_stop   | "this batch's counts stop before another's in service"
  unknown_width | "a width in its stripe line isn't in --widths"
  same_width    | "`to` is the width that it already has"
  early_since   | "`since` is before it arrived"
  late_since    | "`since` is after its last count"
  bad_done      | "`done` has to be more than 0, and less than the conversion's price"
}

pub type Refusal = flawed(name: Text, flaw: Flaw) | none_in_service

Refusal is Shown {
  fn text(self) -> Text {
    match self {
      :flawed(name, flaw) => "batch {name}: {flaw.message}"
      :none_in_service => "no batch is in service"
    }
  }
}

// The batch has its log's whole history, and the width and any progress that its stripe line gives.
pub spec fn is_as_stated(batch: Batch, logs: [BatchLog], parity: Int) -> Bool {
  log = logs.get(batch.id) else return false
  some(:in_service(stripe)) = log.state else return false
  fleet.is_history_of(batch.history, log, log.failures.size)
    and (if log.history() returns history { identical(batch.history, history) })
    and batch.data == log.data
    and batch.parity == parity
    and batch.width == stripe.width
    and match batch.conversion {
      some(work) =>
        stripe.conversion is some(stated) and stated.to == work.to and stated.done == work.done
      none => if stripe.conversion is some(stated) {
        stated.to > stripe.width and not batch.history.is_enough()
      }
    }
}

pub fn read(logs: [BatchLog], ladder: Ladder) -> Standing {
  claim if succeeds {
    every batch in result.batches { is_as_stated(batch, logs, ladder.parity) }
  }

  if logs.first_where(log => log.state is none) is some(log) {
    fail Refusal.flawed(log.name, :no_stripe)
  }

  ends = logs.filter_map(log => if log.stripe() is none { none } else { log.retires() })
  today = ends.max() else fail Refusal.none_in_service

  var batches = List<Batch>()
  for id, log in logs {
    stripe = log.stripe() else continue
    batch = resume(id, log, stripe, ladder, today) catch flaw {
      fail Refusal.flawed(log.name, flaw)
    }

    batches.push(batch)
  }

  batches.sort_by_int(batch => logs[batch.id].arrives)
  Standing { today, batches }
}

fn resume(id: Size, log: BatchLog, stripe: Stripe, ladder: Ladder, today: Int) -> Batch {
  if log.retires() < today { fail Flaw.counts_stop }
  width = width_on(ladder, stripe.width)
  if stripe.since is some(day) {
    if day < log.arrives { fail Flaw.early_since }
    if day >= today { fail Flaw.late_since }
  }

  var begun: Conversion? = none
  if stripe.conversion is some(work) {
    to = width_on(ladder, work.to)
    if to == width { fail Flaw.same_width }
    if not 0 < work.done < stripes.price(log.data, to, ladder.parity).total() { fail Flaw.bad_done }
    begun = Conversion { to, done: work.done }
  }

  converted_at = stripe.since.map(day => day - log.arrives)
  Batch.resume(id, log.history(), log.data, width, ladder.parity, converted_at, begun)
}

fn width_on(ladder: Ladder, stated: Int) -> Width {
  rung = ladder.rungs.first_where(each => each.width == stated) else fail Flaw.unknown_width
  rung.width
}
