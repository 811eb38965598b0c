// Estimates a batch's failure rate and its trend, and says how long a stripe width will stay safe.
// Rates are fractions of the drives per year, and a climb is the rise in a rate per year.
import ./history { History, Tally, days_per_year }

// The spans of recent days that are compared. A long one has less noise, and a short one less lag.
const windows = [8, 16, 32, 64, 128, 256, 512]

// How many standard deviations of chance are allowed for. The alarm, which sets aside the longer
// windows, is tried every day in every window, so it takes stronger evidence, or chance alone would
// keep raising it.
const ceiling_deviations = 2.0
const alarm_deviations = 3.0

// The windows in which a climb is looked for, each with the standard deviations that it must pass.
// Chance alone makes steep climbs in a short one, and acting on those would waste conversions.
const trend_windows = [(64, 3.5), (128, 3.0), (256, 1.5), (512, 1.5)]

// How many standard deviations of a climb that has passed are still put down to chance.
const climb_deviations = 1.5

// A batch is widened on the evidence of this many days, or of the later half of a shorter life.
const record_days = 256

// A cautious view of a batch: its rate is at most `ceiling` today, and rises by at most `climb`.
pub data Outlook { ceiling: F64, climb: F64 }

// No forecast looks further ahead than this century.
pub const horizon_days = 100 * days_per_year

// How many whole days there are until the rate may pass `tolerance`.
pub fn Outlook.days_until(self, tolerance: F64) -> Int {
  if @ceiling >= tolerance { return 0 }
  ((tolerance - @ceiling) / @climb * F64(days_per_year)).floor().to_int_clamped(0, horizon_days)
}

// How many whole days there are until fewer than `needed` drives may be working, if they fail at no
// more than `rate`. It looks no further than `limit` days ahead.
pub fn days_until_too_few(working: Int, needed: Int, rate: F64, limit: Int) -> Int {
  // This is the usual case, and it saves a logarithm for each batch on each day.
  if working >= 4 * needed + 100 and rate * F64(limit) < F64(days_per_year) / 2.0 { return limit }

  root = F64(max(working - needed, 0)).sqrt() - ceiling_deviations / 2.0
  if root <= 0.0 { return 0 }

  // If root² failures are expected, chance could make those as many as there are drives to spare.
  survivors = 1.0 - root * root / F64(working)
  (-survivors.ln() / rate * F64(days_per_year)).floor().to_int_clamped(0, limit)
}

// Wear-out can start at any time, and doesn't show in the counts until it's well under way. So the
// outlook allows for a climb of `surprise` on top of any that the counts show.
pub fn outlook(history: History, surprise: F64) -> Outlook {
  climb = surprise + evident_climb(history)
  Outlook { ceiling: ceiling(history, climb), climb }
}

// The lowest window is sometimes just lucky, and a batch that's looked at every day will have such
// a day in the end. That only delays a retreat for a moment, but it would be enough to start a
// widening. So for one of those, the ceiling is no lower than the batch's longer record allows.
pub fn Outlook.for_widening(self, history: History) -> Outlook {
  age = history.age()
  days = min(age / 2, record_days)
  record = history.between(age - days, age)
  if record.drive_days == 0 { return Outlook { ..self, ceiling: F64.infinity() } }

  // A batch that fails more often than it used to may have gone on climbing since the middle of
  // those days.
  is_worn = record.rate() > history.between(0, age).rate()
  lag = if is_worn { @climb * years(days) / 2.0 } else { 0.0 }
  Outlook { ..self, ceiling: max(@ceiling, highest_rate(record) + lag) }
}

// The steepest climb, from the first half of a window to the second, that chance can't explain.
fn evident_climb(history: History) -> F64 {
  age = history.age()
  var steepest = 0.0
  for (days, deviations) in trend_windows {
    if days > age { break }
    earlier = history.between(age - days, age - days / 2)
    later = history.between(age - days / 2, age)
    if later.drive_days == 0 { continue }

    rise = later.rate() - earlier.rate()
    variance = later.rate() / later.drive_years() + earlier.rate() / earlier.drive_years()
    noise = variance.sqrt()
    if rise > deviations * noise {
      steepest = max(steepest, (rise - climb_deviations * noise) / years(days / 2))
    }
  }

  steepest
}

// Each window gives a ceiling for today: the most that its mean rate could be, plus the climb since
// its middle. The lowest of them wins, unless a shorter window shows that the rate is already above
// it. That raises the alarm, and only the window that shows the higher rate best is believed.
fn ceiling(history: History, climb: F64) -> F64 {
  age = history.age()
  var lowest = F64.infinity(), floor = 0.0, if_alarmed = F64.infinity()
  for window in windows {
    days = min(window, age)
    recent = history.between(age - days, age)
    if recent.drive_days == 0 { break }

    bound = highest_rate(recent) + climb * years(days) / 2.0
    if bound < floor { return if_alarmed }
    lowest = min(lowest, bound)
    least = lowest_rate(recent)
    if least > floor { (floor, if_alarmed) = (least, bound) }
  }

  lowest
}

fn years(days: Int) -> F64 { F64(days) / F64(days_per_year) }

// Failures are a Poisson count, whose square root has a standard deviation of about a half,
// whatever its mean. These two bounds come from that.
fn highest_rate(tally: Tally) -> F64 {
  root = F64(tally.failures + 1).sqrt() + ceiling_deviations / 2.0
  root * root / tally.drive_years()
}

// This is only for the alarm. It needn't agree with `Tally.is_plainly_too_high`, though it does
// today.
fn lowest_rate(tally: Tally) -> F64 {
  root = max(F64(tally.failures).sqrt() - alarm_deviations / 2.0, 0.0)
  root * root / tally.drive_years()
}
