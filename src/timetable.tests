import ./freezes { Freeze, Freezes }
import ./helpers { history_of }
import ./pool { Conversion }
import ./stripes { Ladder }

const megabyte = 1_000_000

type Units = Int where 1 <= it <= 6

// A batch's daily failures among 76,000 drives. On 14+3, these make it due in about a year, in two
// months, in ten days and at once.
table Health | failures: Int {
  good       | 1
  fair       | 6
  poor       | 7
  bad        | 12
}

// A unit of data is 6 MB, and takes 9 MB of traffic to get to 6+3.
data Sample { is_wide: Bool, health: Health, units: Units, megabytes_done: Units? }

fn Sample.batch(self, id: Size) -> Batch {
  history = history_of(76_000, List.filled(100, @health.failures))
  (width, to) = if @is_wide { (Width(14), Width(6)) } else { (Width(6), Width(14)) }
  begun = @megabytes_done.map(done => Conversion { to, done: done * megabyte })
  Batch.resume(id, history, @units * 6 * megabyte, width, 3, none, begun)
}

const today = 1000

type Length = Int where 1 <= it <= 30
type Offset = Int where -5 <= it <= 80

// A freeze, counted in days from today.
data Pause { start: Offset, days: Length }

fn policy_around(allowance: Int, pauses: [Pause]) -> Policy {
  freezes = Freezes.new(pauses.map(pause => {
    Freeze { first: today + pause.start, last: today + pause.start + pause.days - 1 }
  }))

  Policy { ladder: Ladder.new([6, 10, 14], 3, 0.16), allowance, surprise: 0.03, freezes }
}

// The first day from this one on that isn't frozen.
fn thaw(day: Int, pauses: [Pause]) -> Int {
  is_frozen = pauses.any(pause => pause.start <= day < pause.start + pause.days)
  if is_frozen { thaw(day + 1, pauses) } else { day }
}

// Works through the rows a day at a time from `start`, and returns the day on which each one ends.
fn last_days(rows: [Row], start: Int, allowance: Int, pauses: [Pause]) -> List<Int> {
  var day = thaw(start, pauses), left = allowance, ends = List<Int>()
  for row in rows {
    var bytes: Int = row.bytes
    while bytes > left {
      bytes -= left
      (day, left) = (thaw(day + 1, pauses), allowance)
    }

    left -= bytes
    ends.push(day)
  }

  ends
}

// Whether there are seven working days after a row's last day, and before it's due.
fn Row.has_week_after(self, last_day: Int, pauses: [Pause]) -> Bool {
  var day = last_day
  for _ in 0..7 { day = thaw(day + 1, pauses) }
  day < @due
}

fn has_week_to_spare(rows: [Row], start: Int, allowance: Int, pauses: [Pause]) -> Bool {
  ends = last_days(rows, start, allowance, pauses)
  range_of(rows).all(at => rows[at].has_week_after(ends[at], pauses))
}

fn is_enough(rows: [Row], allowance: Int, pauses: [Pause]) -> Bool {
  ends = last_days(rows, 0, allowance, pauses)
  range_of(rows).all(at => rows[at].due <= thaw(0, pauses) or ends[at] < rows[at].due)
}

fn range_of(rows: [Row]) -> List<Int> { List.filled_by(rows.size, at => at) }

type Megabytes = Int where 1 <= it <= 30

test "a timetable's figures are those of working through its rows a day at a time" (
  samples: [Sample; 5],
  megabytes: Megabytes,
  drawn: [Pause; 3],
) {
  pauses = drawn[..each(0, 3)]
  allowance = megabytes * megabyte + each(-1, 0)
  table =
    draw_up(List.filled_by(5, id => samples[id].batch(id)), policy_around(allowance, pauses), today)
  rows = table.rows
  expect rows.map(row => row.batch).sorted()
    == List.filled_by(5, id => Size(id)).filter(id => samples[id].is_wide)
  expect rows.map(row => row.due).is_sorted()

  ends = last_days(rows, 0, allowance, pauses)
  soonest = thaw(0, pauses)
  for at, row in rows {
    sample = samples[row.batch]
    expect row.bytes == (9 * sample.units - (sample.megabytes_done else 0)) * megabyte
    expect row.days_late == if ends[at] < row.due { 0 } else { ends[at] - row.due + 1 }
    expect (row.start_by is none) == (sample.megabytes_done is not none)
    if row.start_by is some(day) {
      expect day == thaw(day, pauses)
      expect day == soonest
        or (day > soonest and has_week_to_spare(rows[at..], day, allowance, pauses))
      expect not has_week_to_spare(rows[at..], day + 1, allowance, pauses)
    }
  }

  expect (table.allowance_needed is none) == rows.all(row => row.due <= soonest)
  if table.allowance_needed is some(needed) {
    expect is_enough(rows, Int(needed), pauses) and not is_enough(rows, Int(needed) - 1, pauses)
  }
}

// A retreat can begin before its `start by`, since that doesn't count the wait for the rows above.
test "the allowance goes down the rows, and none is left waiting past its start" (
  samples: [Sample; 5],
  megabytes: Megabytes,
  drawn: [Pause; 3],
) {
  pauses = drawn[..each(0, 3)]
  policy = policy_around(megabytes * megabyte, pauses)
  batches = List.filled_by(5, id => samples[id].batch(id))
  orders = planner.plan(batches, policy, today)
  rows = draw_up(batches, policy, today).rows
  ends = last_days(rows, 1, policy.allowance, pauses)
  var left: Int = if thaw(0, pauses) == 0 { policy.allowance } else { 0 }
  for at, row in rows {
    can_wait = row.start_by is not none
      and range_of(rows)[at..].all(below => rows[below].has_week_after(ends[below], pauses))
    expect not (can_wait and row.start_by == 0)

    order = orders[row.batch]
    expect order.bytes
      == if can_wait { 0 } else { min(left, batches[row.batch].remaining(order.goal)) }
    left -= order.bytes
  }
}

fn with_drives(id: Size, width: Width, drives: Int) -> Batch {
  Batch.resume(id, history_of(drives, [0]), megabyte, width, 3, none, none)
}

test "batches that no stripe fits are set apart, in the file's order" {
  batches = [
    with_drives(3, 14, 8),
    with_drives(2, 14, 9),
    with_drives(1, 6, 8),
    with_drives(0, 10, 1),
  ]
  table = draw_up(batches, policy_around(1, []), today)
  expect table.stranded.map(each => (each.batch, each.width)) == [(0, 10), (1, 6), (3, 14)]
  expect table.stranded.all(each => each.trouble == :too_few_drives)
  expect table.rows.map(row => row.batch) == [2] and table.allowance_needed is none
}
