import time { Date }
import ./curve { Curve, Point }
import ./drawn_fleets
import ./helpers { Extreme, Share, rows_of }
import ./pace { Allowance }
import ./stripes { ParityPieces, Width }

test "any sizes and any options give a report, with no number missing" (
  batches: [(Extreme, List<Share>); 2],
  widths: [Width; 3],
  parity: ParityPieces,
  allowance: Allowance,
  target: Share,
  surprise: Share,
) {
  logs = batches[..].map(((batch, losses)) => batch.log(quiet_days: 90, losses: losses))
  ladder = Ladder.new(widths, parity, F64(target) / 100.0)
  policy = Policy { ladder, allowance, surprise: F64(surprise) / 100.0 }
  text = report(logs, policy, replay.replay(logs, policy)).lower_ascii()
  expect not text.contains("nan") and not text.contains("inf")
}

test "each kind of entry has its note" {
  entry = Entry {
    batch: 0,
    from: 10,
    to: 6,
    first_day: 0,
    last_day: 0,
    days_in_hand: 1,
    ending: :finished,
  }

  expect note(entry) == "due in 1 day"
  expect note(Entry { ..entry, ending: :dropped(:forecast_worsened) })
    == "abandoned: the forecast worsened"
  expect note(Entry { ..entry, ending: :dropped(:too_few_drives) }) == "abandoned: too few drives"
  expect note(Entry { ..entry, ending: :retired }) == "unfinished: the batch's counts end"
}

test "the report leaves out no conversion, no day below the target and no byte" (seed: Int) {
  (logs, policy) = drawn_fleets.any_fleet(seed)
  outcome = replay.replay(logs, policy)
  text = report(logs, policy, outcome)
  [_, calendar, batches, lapses, totals] = text.split_text("\n\n").list() else panic("it has five")

  expect rows_of(calendar).map(row => row[..9].join(" ")) == outcome.calendar.map(entry => {
    dates = "{Date.from_day_number(entry.first_day)} {Date.from_day_number(entry.last_day)}"
    widths = "{entry.from}+{policy.ladder.parity} {entry.to}+{policy.ladder.parity}"
    "{dates} a {widths} {size(F64(entry.traffic.read))} {size(F64(entry.traffic.written))}"
  })

  // The daily rows are the standard for the other numbers.
  days = daily(outcome).lines()[1..].map(line => line.split(',').filter_map(cell => cell.to_int()))
  expect days == outcome.days.map(
    day => List<Int>() + [
      day.traffic.read,
      day.traffic.written,
      Int(day.space.stored),
      Int(day.space.baseline),
      day.batches_below_target,
    ]
  )

  batch_days = days.sum(day => day[4])
  expect rows_of(lapses).sum(row => row[3].to_int() else -1) == batch_days
  expect rows_of(batches).sum(row => row[8].to_int() else -1) == batch_days

  (read, written) = (days.sum(day => day[0]), days.sum(day => day[1]))
  (saved, baseline) = (days.sum(day => day[3] - day[2]), days.sum(day => day[3]))
  busiest = days.map(day => day[0] + day[1]).max() else 0
  finished = outcome.calendar.count(entry => entry.ending == :finished)
  for phrase in [
    "space saved   {percent(F64(saved) / F64(baseline))} against",
    "or {size(F64(saved) / F64(days.size))} on an average day",
    " {finished} finished, {outcome.calendar.size - finished} cut short",
    " {size(F64(read))} read, {size(F64(written))} written",
    "busiest day   {size(F64(busiest))} of",
    "below target  {days.count(day => day[4] > 0)} of {days.size} days",
  ] {
    expect totals.contains(phrase)
  }
}

// The last line of the report on one-day batches, which either have their true rates or don't.
fn verdict_on(has_rates: [Bool]) -> Text {
  rates = Curve.of_points([Point { age: 0, percent: 1.0 }])
  logs = has_rates.map(is_known => BatchLog {
    name: "a",
    arrives: 0,
    drives: 500,
    data: 1,
    rates: if is_known { rates } else { none },
    failures: [0],
  })

  policy = Policy { ladder: Ladder.new([6], 3, 0.16), allowance: 1, surprise: 0.0 }
  text = report(logs, policy, replay.replay(logs, policy))
  text.lines().last() else panic("it has lines")
}

test "the verdict says how many batches it guessed at, if any" (last: Bool, others: List<Bool>) {
  has_rates = others + [last]
  guesses = has_rates.count(is_known => not is_known)
  noun = if others.is_empty() { "batch" } else { "batches" }
  caveat: Text = if guesses == 0 {
    ""
  } else {
    " ({guesses} of {has_rates.size} {noun} estimated in hindsight)"
  }

  expect verdict_on(has_rates) == "below target  0 of 1 day{caveat}"
}

test "the verdict counts one estimated batch, or thousands, in the right words" {
  expect verdict_on([false]).ends_with(" (1 of 1 batch estimated in hindsight)")
  expect verdict_on(List.filled(1000, false) + [true])
    .ends_with(" (1,000 of 1,001 batches estimated in hindsight)")
}
