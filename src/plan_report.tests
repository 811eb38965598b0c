import ./calendar { Entry }
import ./drawn_fleets
import ./fleet { StatedConversion, Stripe }
import ./fleet_reader
import ./freezes { Freeze, Freezes }
import ./helpers { Extreme, Share, batch_lines, days_of, replay_endings, rows_of }
import ./model
import ./pace { Allowance }
import ./replay
import ./stripes { ParityPieces, Width }

// A conversion as an operator would write it down. It has the note of its first day, or else the
// one that it was dropped with.
data Job {
  name: Text,
  from: Text,
  to: Text,
  first_day: Int,
  last_day: Int,
  bytes: Int,
  note: Text,
  is_over: Bool,
}

// Someone who knows only what each morning's plan prints. `lines` has each batch's stripe line.
type Operator { lines: Map<Text, Text> = Map(), jobs: List<Job> = [] }

// The file on the morning of `today`. It has each batch that has had a count.
fn Operator.logs_on(self, today: Int, logs: [BatchLog], policy: Policy) -> List<BatchLog> {
  logs.filter(log => log.arrives < today).map(log => {
    line: Text = if today >= log.retires() {
      "stripe retired"
    } else {
      @lines.get(log.name) else "stripe {policy.ladder.narrowest()}"
    }

    file = fleet_reader.parse("allowance 1\nbatch a 2020-01-01 1 1\nfailures 0\n{line}") catch _ {
      panic("the line is valid")
    }

    failures = copy log.failures.first_items(today - log.arrives)
    BatchLog { ..log, state: file.batches[0].state, failures }
  })
}

// Does what a plan says, and returns the bytes that it moved.
fn Operator.follow(edit self, printed: Str, today: Int) -> Int {
  [orders, lines, _, _] = printed.split_text("\n\n").list() else panic("it has four sections")
  expect orders.starts_with("Orders for {date(today)}\n")
  moved = rows_of(orders).sum(row => @carry_out(row, today))
  for row in rows_of(lines, headings: 1) {
    @lines[row[0]] = row[1..].join(" ")
    if not row.has("to") {
      for edit job in @jobs {
        if job.name == row[0] { job.is_over = true }
      }
    }
  }

  moved
}

fn Operator.carry_out(edit self, row: [Text], today: Int) -> Int {
  [name, from, to, digits, ..] = row else panic("it has every column")
  bytes = digits.to_int() else panic("the bytes are exact")
  note = row[4..].join(" ")
  if not @jobs.any(job => job.name == name and not job.is_over) {
    @jobs.push(Job {
      name,
      from,
      to,
      first_day: today,
      last_day: today,
      bytes: 0,
      note,
      is_over: false,
    })
  }

  edit job = @jobs.last_where(each => each.name == name) else panic("it has one")
  expect job.from == from and job.to == to
  expect (bytes == 0) == (note == "paused" or note.starts_with("abandoned"))
  job.bytes += bytes
  if bytes > 0 { job.last_day = today }
  if note.starts_with("abandoned") { (job.note, job.is_over) = (note, true) }
  bytes
}

fn job_of(entry: Entry, logs: [BatchLog], ladder: Ladder) -> Job {
  Job {
    name: logs[entry.batch].name,
    from: stripe(ladder, entry.from),
    to: stripe(ladder, entry.to),
    first_day: entry.first_day,
    last_day: entry.last_day,
    bytes: entry.traffic.total(),
    note: match entry.ending else panic("it has ended") {
      :dropped(:forecast_worsened) => "abandoned: the forecast worsened"
      :dropped(:too_few_drives) => "abandoned: too few drives"
      :dropped(:too_little_history) => panic("a replay begins no conversion that early")
      :finished | :retired => wording.purpose(entry.from, entry.to, entry.days_in_hand)
    },
    is_over: entry.ending != :retired,
  }
}

// Follows a fleet's plans through its whole life, and returns the calendar that they agree with.
fn expect_same_as_replay(fleet: (List<BatchLog>, Policy)) -> List<Entry> {
  (unnamed, policy) = fleet
  logs = List.filled_by(unnamed.size, id => BatchLog { ..unnamed[id], name: "b{id}" })
  outcome = replay.replay(logs, policy)
  var operator = Operator {}
  for day in outcome.days {
    known = operator.logs_on(day.number, logs, policy)
    if known.all(log => log.state == State.retired) {
      expect day.traffic.total() == 0
      continue
    }

    printed = report(known, policy, morning.plan(known, policy))
    expect operator.follow(printed, day.number) == day.traffic.total()
  }

  jobs = outcome.calendar.map(entry => job_of(entry, logs, policy.ladder))
  expect operator.jobs == jobs.sorted_by(job => (job.first_day, job.name[..]))
  outcome.calendar
}

test "following plan every morning gives replay's conversions and daily traffic" (seed: Int) {
  set_time_limit(120s)
  _ = expect_same_as_replay(match each(0..5) {
    0 => drawn_fleets.any_fleet(seed)
    1 => drawn_fleets.wrecked_fleet(seed)
    2 => drawn_fleets.frozen_fleet(seed)
    3 => drawn_fleets.jolted_fleet(seed)
    else => drawn_fleets.tied_fleet(seed)
  })
}

test "following plan agrees with replay on every kind of conversion" {
  set_time_limit(120s)
  entries = List
    .filled_by(60, seed => {
      expect_same_as_replay(drawn_fleets.wrecked_fleet(seed))
        + expect_same_as_replay(drawn_fleets.tied_fleet(seed))
    })
    .flat_map(calendar => calendar)
  for ending in replay_endings {
    expect entries.any(entry => entry.ending == ending and entry.to > entry.from)
    expect entries.any(entry => entry.ending == ending and entry.to < entry.from)
      == (ending != :dropped(:forecast_worsened))
  }
}

type Place = Int where 0 <= it <= 2

// A batch in any state that a stripe line could give. It has `quiet_days`, and then loses a share
// of its drives in a day. Its widths are places on the ladder.
data Stated { batch: Extreme, quiet_days: Share, loss: Share, width: Place, to: Place, done: Share }

fn Stated.log(self, today: Int, widths: [Width], parity: ParityPieces) -> BatchLog {
  (width, to) = (widths[@width], widths[@to])
  price = stripes.price(@batch.data, to, parity).total()
  done = Int(i128(price - 2) * @done / 100) + 1
  conversion = if to == width { none } else { StatedConversion { to, done } }
  BatchLog {
    ..@batch.log(@quiet_days, [@loss]),
    arrives: today - @quiet_days - 1,
    state: State.in_service(Stripe { width, conversion }),
  }
}

test "any sizes, states and options give a plan, with no number missing, even after 9999" (
  batches: [Stated; 3],
  widths: [Width; 3],
  parity: ParityPieces,
  allowance: Allowance,
  target: Share,
  surprise: Share,
) {
  today = each(0, 2_932_897)
  logs = batches[..].map(batch => batch.log(today, widths, parity))
  ladder = Ladder.new(widths, parity, F64(target) / 100.0)
  stated: List<Freeze> = if each(false, true) { [Freeze { first: 1, last: 2_932_896 }] } else { [] }
  policy = Policy {
    ladder,
    allowance,
    surprise: F64(surprise) / 100.0,
    freezes: Freezes.new(stated),
  }

  text = report(logs, policy, morning.plan(logs, policy)).lower_ascii()
  expect not text.contains("nan") and not text.contains("inf")
}

// What a plan has to say of a batch that no retreat can help, going by its counts.
fn plain_warning(log: BatchLog, today: Int, policy: Policy) -> Text? {
  narrowest = policy.ladder.narrowest()
  working = log.drives - log.failures.sum(count => Int(count))
  if working < narrowest + policy.ladder.parity { return "too few drives" }
  is_narrowest = log.stripe()?.width == Int(narrowest)
  is_too_fast = model.plain_is_too_fast(log, today, narrowest, policy)
  if is_narrowest and is_too_fast { "failing too fast" } else { none }
}

test "a batch that isn't listed is on the narrowest stripe, fits it and isn't failing too fast" (
  batches: [Stated; 5],
  widths: [Width; 3],
  parity: ParityPieces,
  target: Share,
) {
  logs = List.filled_by(5, id => BatchLog { ..batches[id].log(0, widths, parity), name: "b{id}" })
  ladder = Ladder.new(widths, parity, F64(target) / 100.0)
  policy = Policy { ladder, allowance: 1, surprise: 0.03 }
  printed = report(logs, policy, morning.plan(logs, policy))
  rows = rows_of(printed.split_text("\n\n").list()[2])

  var retreating = List<Text>(), warnings = List<Text>()
  for log in logs {
    width = log.stripe()?.width else panic("it's in service")
    if plain_warning(log, 0, policy) is some(note) {
      warnings.push("{log.name} {width}+{parity} - - - - - {note}")
    } else if width > ladder.narrowest() {
      retreating.push(log.name)
    }
  }

  expect rows[..retreating.size].map(row => row[0]).sorted() == retreating
  expect rows[retreating.size..].map(row => row.join(" ")) == warnings
}

test lateness {
  0                          => ""
  1                          => "1 day late"
  1200                       => "1,200 days late"
  10_000_000_000_000_000_000 => "10,000,000,000,000,000,000 days late"
}

test "a quiet morning has nothing in any section" {
  logs = fleet_reader.parse(
    "allowance 1\n{batch_lines("ash", "3PB", days_of(3, 0), drives: 5000, stripe: "6")}"
  ).batches
  policy = Policy { ladder: Ladder.new([6, 14], 3, 0.16), allowance: 1, surprise: 0.03 }
  expect report(logs, policy, morning.plan(logs, policy)).starts_with(
    "Orders for 2025-03-01\nnone\n\nStripe lines for tomorrow\nnone\n\nRetreats ahead\nnone\n"
  )
}
