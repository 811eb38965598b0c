// Puts a replay's outcome into words and tables.
import unicode
import ./audit { Cause }
import ./calendar { Entry }
import ./fleet { BatchLog }
import ./planner { Policy }
import ./replay { Outcome }
import ./schedule { Space }
import ./stripes { Ladder }
import ./wording { date, percent, rate, size, stripe }

pub fn report(logs: [BatchLog], policy: Policy, outcome: Outcome) -> Text {
  sections = [
    "Stripes\n{stripes_table(policy.ladder)}",
    "Conversion calendar\n{calendar_table(logs, policy.ladder, outcome)}",
    "Batches\n{batches_table(logs, outcome)}",
    "Days below the protection target\n{lapses_table(logs, policy.ladder, outcome)}",
    "Summary\n{summary(logs, policy, outcome)}",
  ]

  sections.join("\n")
}

// One CSV row for each day, with exact numbers of bytes.
pub fn daily(outcome: Outcome) -> Text {
  var text = "date,read,written,stored,baseline,batches_below_target\n"
  for day in outcome.days {
    text.add("{date(day.number)},{day.traffic.read},{day.traffic.written},")
    text.add("{day.space.stored},{day.space.baseline},{day.batches_below_target}\n")
  }

  text
}

fn stripes_table(ladder: Ladder) -> Text {
  var rows: List<List<Text>> = [["stripe", "overhead", "safe up to"]]
  for rung in ladder.rungs {
    overhead = percent(F64(ladder.parity) / F64(rung.width))
    rows.push([stripe(ladder, rung.width), overhead, "{rate(rung.tolerance)} a year"])
  }

  unicode.format_table(rows, [:right, :right, :right])
}

fn calendar_table(logs: [BatchLog], ladder: Ladder, outcome: Outcome) -> Text {
  if outcome.calendar.is_empty() { return "none\n" }
  var rows: List<List<Text>> = [["start", "end", "batch", "from", "to", "read", "written", "note"]]
  for entry in outcome.calendar {
    rows.push([
      date(entry.first_day),
      date(entry.last_day),
      logs[entry.batch].name,
      stripe(ladder, entry.from),
      stripe(ladder, entry.to),
      size(F64(entry.traffic.read)),
      size(F64(entry.traffic.written)),
      note(entry),
    ])
  }

  unicode.format_table(rows, [:left, :left, :left, :right, :right, :right, :right])
}

fn note(entry: Entry) -> Text {
  match entry.ending else panic("every batch has retired, so every conversion has ended") {
    :finished => wording.purpose(entry.from, entry.to, entry.days_in_hand)
    :dropped(reason) => wording.drop_note(reason)
    :retired => "unfinished: the batch's counts end"
  }
}

fn batches_table(logs: [BatchLog], outcome: Outcome) -> Text {
  var rows: List<List<Text>> = [
    ["batch", "arrives", "days", "drives", "failed", "data", "space saved", "days below target"],
  ]
  for at, log in logs {
    score = outcome.scores[at]
    rows.push([
      log.name,
      date(log.arrives),
      log.failures.size.with_commas(),
      log.drives.with_commas(),
      log.failures.sum(count => Int(count)).with_commas(),
      size(F64(log.data)),
      share_saved(score.space),
      score.lapses.sum(lapse => lapse.days).with_commas(),
    ])
  }

  unicode.format_table(rows, [:left, :left, :right, :right, :right, :right, :right, :right])
}

fn lapses_table(logs: [BatchLog], ladder: Ladder, outcome: Outcome) -> Text {
  var rows: List<List<Text>> = [["start", "end", "batch", "days", "stripe", "worst rate", "note"]]
  for at, log in logs {
    for lapse in outcome.scores[at].lapses {
      rows.push([
        date(lapse.first_day),
        date(lapse.first_day + lapse.days - 1),
        log.name,
        lapse.days.with_commas(),
        stripe(ladder, lapse.width),
        rate(lapse.worst_rate),
        cause_note(lapse.cause),
      ])
    }
  }

  if rows.size == 1 { return "none\n" }
  unicode.format_table(rows, [:left, :left, :left, :right, :right, :right])
}

table cause_note(cause: Cause) -> Str {
  :true_rate      => ""
  :estimated_rate => "rate estimated in hindsight"
  :too_few_drives => "fewer drives than pieces"
}

fn summary(logs: [BatchLog], policy: Policy, outcome: Outcome) -> Text {
  var space = Space {}, read = i128(0), written = i128(0), busiest = 0
  for day in outcome.days {
    space.add(day.space)
    read += day.traffic.read
    written += day.traffic.written
    busiest = max(busiest, day.traffic.total())
  }

  days = outcome.days.size
  saved = size(F64(space.baseline - space.stored) / F64(days))
  narrowest = stripe(policy.ladder, policy.ladder.narrowest())
  finished = outcome.calendar.count(entry => entry.ending == :finished)
  below = outcome.days.count(day => day.batches_below_target > 0)
  unicode.format_table(
    [
      [
        "space saved",
        "{share_saved(space)} against {narrowest} throughout, or {saved} on an average day",
      ],
      [
        "conversions",
        "{finished.with_commas()} finished, {(outcome.calendar.size - finished).with_commas()} cut short",
      ],
      ["traffic", "{size(F64(read))} read, {size(F64(written))} written"],
      ["busiest day", "{size(F64(busiest))} of the {size(F64(policy.allowance))} allowed"],
      ["below target", "{below.with_commas()} of {days.with_noun("day", "days")}{caveat(logs)}"],
    ],
    [],
  )
}

// Without its true rates, a batch's days below the target are only an estimate.
fn caveat(logs: [BatchLog]) -> Text {
  estimated = logs.count(log => log.rates is none)
  if estimated == 0 { return "" }
  batches = logs.size.with_noun("batch", "batches")
  " ({estimated.with_commas()} of {batches} estimated in hindsight)"
}

fn share_saved(space: Space) -> Text {
  percent(F64(space.baseline - space.stored) / F64(space.baseline))
}
