// When each retreat has to start, and whether it would end in time, if they all ran one after
// another on the whole allowance of each working day. Days are counted from today, which is day 0.
import ./forecast
import ./pace { margin_days }
import ./planner { Policy, Retreat }
import ./pool { Batch }
import ./stripes { Bytes, Width }

// One retreat. `batch` is a position in the file.
pub data Row {
  batch: Size,
  width: Width,
  ceiling: F64,
  bytes: Bytes,
  due: Int,
  start_by: Int?,  // This is none for one that's under way.
  days_late: i128,
}

// A batch that no retreat can help: no stripe fits it, or it's failing too fast on the narrowest.
pub data Stranded { batch: Size, width: Width, trouble: Trouble }
pub type Trouble = too_few_drives | failing_too_fast

// The rows are in the order that they get the allowance, and the stranded batches in the file's.
pub data Timetable { rows: List<Row>, stranded: List<Stranded>, allowance_needed: i128? }

pub fn draw_up(batches: [Batch], policy: Policy, today: Int) -> Timetable {
  outlooks = batches.map(batch => forecast.outlook(batch.history, policy.surprise))
  retreats = policy.retreats_ahead(batches, outlooks)
  starts = latest_starts(retreats, policy, today)
  var rows = List<Row>(), moved = i128(0)
  for place, retreat in retreats {
    moved += retreat.bytes
    rows.push(Row {
      batch: batches[retreat.at].id,
      width: batches[retreat.at].width,
      ceiling: outlooks[retreat.at].ceiling,
      bytes: retreat.bytes,
      due: retreat.due,
      start_by: if retreat.is_started { none } else { starts[place] },
      days_late: max(policy.pace().days_to_finish(moved, today) - retreat.due, 0),
    })
  }

  Timetable {
    rows,
    stranded: stranded(batches, policy),
    allowance_needed: allowance_needed(retreats, policy, today),
  }
}

// For each retreat, the last working day from which it and all of those after it would be done with
// the planner's margin to spare, or the next working day if that has passed.
fn latest_starts(retreats: [Retreat], policy: Policy, today: Int) -> List<Int> {
  // Time is measured here in the bytes that the allowance could have moved by then.
  var starts = List.filled(retreats.size, 0), latest = i128.max_value()
  for place, retreat in reverse retreats {
    days = policy.freezes.working_days(today, retreat.due) - margin_days
    latest = min(latest, i128(days) * policy.allowance) - retreat.bytes

    // It can let this many working days go by, and starts on the next one.
    wait = max(latest, 0) / policy.allowance
    starts[place] = Int(policy.freezes.calendar_days(today, wait + 1)) - 1
  }

  starts
}

// The least allowance at which only the retreats with no working day before they're due are late.
// They still take their turn ahead of the others.
fn allowance_needed(retreats: [Retreat], policy: Policy, today: Int) -> i128? {
  var needed: i128? = none, moved = i128(0)
  for retreat in retreats {
    moved += retreat.bytes
    days = policy.freezes.working_days(today, retreat.due)
    if days > 0 { needed = max(needed else 0, (moved + days - 1) / days) }
  }

  needed
}

fn stranded(batches: [Batch], policy: Policy) -> List<Stranded> {
  found = batches.filter_map(batch => {
    Stranded { batch: batch.id, width: batch.width, trouble: try trouble_of(batch, policy) }
  })

  found.sorted_by(each => each.batch)
}

fn trouble_of(batch: Batch, policy: Policy) -> Trouble? {
  narrowest = policy.ladder.narrowest()
  if not batch.fits(narrowest) { return :too_few_drives }
  is_too_fast = batch.width == narrowest and policy.is_failing_too_fast(batch, narrowest)
  if is_too_fast { :failing_too_fast } else { none }
}
