// Helpers that the tests of several modules share.
import ./history { Drives, History }

// Daily failure counts with no noise: each day has as many failures as its yearly rate gives, and
// fractions carry over to the next day.
pub fn smooth_failures(drives: Drives, days: Size, rate_at: fn(Int) -> F64) -> List<Drives> {
  var counts = List<Drives>(), working: Int = drives, owed = 0.0
  for age in 0..days {
    owed += F64(working) * rate_at(age) / 365.0
    failures = owed.floor().to_int_clamped(0, working)
    owed -= F64(failures)
    working -= failures
    counts.push(failures)
  }

  counts
}

pub fn history_of(drives: Drives, counts: [Drives]) -> History {
  var history = History.new(drives)
  for failures in counts { history.record(failures) }
  history
}
