// Helpers that the tests of several modules share.
import time { Date }
import ./history { Drives, History }

// Daily failure counts with no noise: each day has as many failures as its yearly rate gives, and
// fractions carry over to the next day. `carried` is the fraction that the first day starts with.
pub fn smooth_failures(
  drives: Drives,
  days: Size,
  rate_at: fn(Int) -> F64,
  carried: F64 = 0.0,
) -> List<Drives> {
  var counts = List<Drives>(), working: Int = drives, owed = carried
  for age in 0..days {
    owed += F64(working) * rate_at(age) / 365.0
    failures = owed.floor().to_int_clamped(0, working)
    owed -= F64(failures)
    working -= failures
    counts.push(failures)
  }

  counts
}

pub fn history_of(drives: Drives, counts: [Drives]) -> History {
  var history = History.new(drives)
  for failures in counts { history.record(failures) }
  history
}

// A fleet file's lines for a batch whose last count is on 2025-02-28. `counts` has runs of equal
// counts, each as its days and its failures on each of them.
pub fn batch_lines(name: Str, drives: Int, data: Str, stripe: Str, counts: [(Int, Int)]) -> Text {
  today = Date { year: 2025, month: 3, day: 1 }
  arrives = Date.from_day_number(today.day_number() - counts.sum(run => run.0))
  failures = counts.map(((days, count)) => " {count}".repeat(days)).join("")
  "batch {name} {arrives} {drives} {data}\nstripe {stripe}\nfailures{failures}\n"
}
