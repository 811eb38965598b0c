// Helpers that the tests of several modules share.
import time { Date }
import ./calendar { Ending }
import ./fleet { BatchLog }
import ./history { Drives, History }
import ./pace { Allowance }
import ./planner { Policy }
import ./stripes { DataBytes, Ladder }

pub const terabyte = 1_000_000_000_000
pub const petabyte = 1000 * terabyte

// Only a plan can drop a conversion for too little history, since a replay would never begin it.
pub const replay_endings: List<Ending> = [
  :finished,
  :dropped(:forecast_worsened),
  :dropped(:too_few_drives),
  :retired,
]

// These widths can stand 16%, 7.07% and 2.24% a year.
pub fn policy_with(allowance: Allowance) -> Policy {
  Policy { ladder: Ladder.new([6, 10, 20], 3, 0.16), allowance, surprise: 0.02 }
}

// Daily failure counts with no noise: each day has as many failures as its yearly rate gives, and
// fractions carry over to the next day. `carried` is the fraction that the first day starts with.
pub fn smooth_failures(
  drives: Drives,
  days: Size,
  rate_at: fn(Int) -> F64,
  carried: F64 = 0.0,
) -> List<Drives> {
  var counts = List<Drives>(), working: Int = drives, owed = carried
  for age in 0..days {
    owed += F64(working) * rate_at(age) / 365.0
    failures = owed.floor().to_int_clamped(0, working)
    owed -= F64(failures)
    working -= failures
    counts.push(failures)
  }

  counts
}

pub fn history_of(drives: Drives, counts: [Drives]) -> History {
  var history = History.new(drives)
  for failures in counts { history.record(failures) }
  history
}

// Counts that are the same on each of these days.
pub fn days_of(days: Size, failures: Drives) -> List<Drives> { List.filled(days, failures) }

// The way that tests write a batch into a fleet file. Unless it's told when the batch arrives, its
// last count is on 2025-02-28, so a plan is for 2025-03-01. Among 36,500 drives, one failure a day
// is 1% a year.
pub fn batch_lines(
  name: Str,
  data: Str,
  counts: [Drives],
  drives: Drives = 36_500,
  stripe: Str? = none,
  rates: Str? = none,
  arrives: Str? = none,
) -> Text {
  today = Date { year: 2025, month: 3, day: 1 }
  usual_arrival = "{Date.from_day_number(today.day_number() - counts.size)}"
  var lines = "batch {name} {arrives else usual_arrival} {drives} {data}\n"
  if stripe is some(words) { lines.add("stripe {words}\n") }
  if rates is some(points) { lines.add("rates {points}\n") }
  lines + "failures{counts.map(count => " {count}").join("")}\n"
}

pub type Share = Int where 0 <= it <= 100

// A batch of any size that a file may give.
pub data Extreme { drives: Drives, data: DataBytes }

// It has `quiet_days` with no failures, and then loses these percentages of its working drives.
pub fn Extreme.log(self, quiet_days: Size, losses: [Share]) -> BatchLog {
  drives = max(@drives, 1)
  var failures = List.filled(quiet_days, Drives(0)), working = drives
  for share in losses {
    failures.push(working * share / 100)
    working -= working * share / 100
  }

  BatchLog { name: "a", arrives: 0, drives, data: @data, failures }
}

// The words of each line in a section of a report or a plan, without its first `headings` lines.
pub fn rows_of(section: Str, headings: Size = 2) -> List<List<Text>> {
  if section.ends_with("\nnone") { return [] }
  section.lines()[headings..].map(line => line.words().map(word => Text(word)))
}
