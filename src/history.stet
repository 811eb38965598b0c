// The failures that one batch has had so far, kept as running totals so that any span of days can
// be added up in constant time.

pub const days_per_year = 365
const min_days = 90
const min_drive_days = 1000 * days_per_year

// These define "plainly too high", as README.md gives it. The square root of a count has a standard
// deviation of about a half, so the margin leaves three of those for chance. With fewer failures
// than the minimum, the root would be below the margin.
const plain_root_margin = 1.5
const min_plain_failures = 3

// The spans of recent days that can show a batch to be failing too fast.
const recent_windows = [1, 2, 4, 8, 16, 32]

pub type Drives = Int where 0 <= it <= 1_000_000_000

// What happened over some days. A drive that fails counts as working on the day that it fails.
pub data Tally { failures: Int = 0, drive_days: Int = 0 }

pub fn Tally.drive_years(self) -> F64 { F64(@drive_days) / F64(days_per_year) }

// Failures for each drive-year.
pub fn Tally.rate(self) -> F64 { F64(@failures) / @drive_years() }

// Whether there are too many failures for chance to explain, at a yearly rate of `tolerance`.
// `forecast.lowest_rate` does the same sum, but the two needn't agree. That one may be tuned, and
// this is a rule that users are promised.
pub fn Tally.is_plainly_too_high(self, tolerance: F64) -> Bool {
  if @failures < min_plain_failures { return false }
  root = F64(@failures).sqrt() - plain_root_margin
  root * root / @drive_years() > tolerance
}

// `totals[age]` is the tally of the batch's first `age` days.
pub type History { pub readonly working: Drives, totals: List<Tally> } where totals.size > 0

pub fn History.new(drives: Drives) -> History { History { working: drives, totals: [Tally {}] } }

// The number of days that have been recorded.
pub fn History.age(self) -> Int { @totals.size - 1 }

pub fn History.drive_days(self) -> Int { @totals[@age()].drive_days }

// Whether there's enough history to justify weaker protection.
pub fn History.is_enough(self) -> Bool {
  claim result == (@age() >= 90 and @drive_days() >= 365_000)

  @age() >= min_days and @drive_days() >= min_drive_days
}

// Adds a day that has ended.
pub fn History.record(edit self, failures: Drives) {
  require failures <= @working
  claim @age() == old @age() + 1
  claim @drive_days() == old @drive_days() + old @working
  claim @working == old @working - failures

  last = @totals[@age()]
  @totals.push(Tally { failures: last.failures + failures, drive_days: last.drive_days + @working })
  @working -= failures
}

// The tally of the days from age `from` up to, but not including, age `to`.
pub fn History.between(self, from: Int, to: Int) -> Tally {
  require 0 <= from <= to <= @age()

  Tally {
    failures: @totals[to].failures - @totals[from].failures,
    drive_days: @totals[to].drive_days - @totals[from].drive_days,
  }
}

// Whether its latest counts are plainly too high for a stripe that stands `tolerance`. This can
// be so days before the forecast raises its alarm.
pub fn History.is_failing_too_fast(self, tolerance: F64) -> Bool {
  age = @age()
  recent_windows.any(days => @between(max(age - days, 0), age).is_plainly_too_high(tolerance))
}
