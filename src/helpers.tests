// Helpers that the tests of several modules share.
import time { Date }
import ./fleet { BatchLog }
import ./history { Drives, History }
import ./pace { Allowance }
import ./planner { Policy }
import ./stripes { DataBytes, Ladder }

pub const terabyte = 1_000_000_000_000
pub const petabyte = 1000 * terabyte

// These widths can stand 16%, 7.07% and 2.24% a year.
pub fn policy_with(allowance: Allowance) -> Policy {
  Policy { ladder: Ladder.new([6, 10, 20], 3, 0.16), allowance, surprise: 0.02 }
}

// Daily failure counts with no noise: each day has as many failures as its yearly rate gives, and
// fractions carry over to the next day. `carried` is the fraction that the first day starts with.
pub fn smooth_failures(
  drives: Drives,
  days: Size,
  rate_at: fn(Int) -> F64,
  carried: F64 = 0.0,
) -> List<Drives> {
  var counts = List<Drives>(), working: Int = drives, owed = carried
  for age in 0..days {
    owed += F64(working) * rate_at(age) / 365.0
    failures = owed.floor().to_int_clamped(0, working)
    owed -= F64(failures)
    working -= failures
    counts.push(failures)
  }

  counts
}

pub fn history_of(drives: Drives, counts: [Drives]) -> History {
  var history = History.new(drives)
  for failures in counts { history.record(failures) }
  history
}

// A fleet file's lines for a batch whose last count is on 2025-02-28. `counts` has runs of equal
// counts, each as its days and its failures on each of them.
pub fn batch_lines(name: Str, drives: Int, data: Str, stripe: Str, counts: [(Int, Int)]) -> Text {
  today = Date { year: 2025, month: 3, day: 1 }
  arrives = Date.from_day_number(today.day_number() - counts.sum(run => run.0))
  failures = counts.map(((days, count)) => " {count}".repeat(days)).join("")
  "batch {name} {arrives} {drives} {data}\nstripe {stripe}\nfailures{failures}\n"
}

pub type Share = Int where 0 <= it <= 100

// A batch of any size that a file may give.
pub data Extreme { drives: Drives, data: DataBytes }

// It has `quiet_days` with no failures, and then loses these percentages of its working drives.
pub fn Extreme.log(self, quiet_days: Size, losses: [Share]) -> BatchLog {
  drives = max(@drives, 1)
  var failures = List.filled(quiet_days, Drives(0)), working = drives
  for share in losses {
    failures.push(working * share / 100)
    working -= working * share / 100
  }

  BatchLog { name: "a", arrives: 0, drives, data: @data, failures }
}

// The words of each line in a section of a report or a plan, without its first `headings` lines.
pub fn rows_of(section: Str, headings: Size = 2) -> List<List<Text>> {
  if section.ends_with("\nnone") { return [] }
  section.lines()[headings..].map(line => line.words().map(word => Text(word)))
}
