// Judges a batch's protection after the fact. Unlike the planner, this may look at its whole life.
import ./fleet { BatchLog }
import ./history { History, Tally }
import ./jumps { Stretch }
import ./stripes { Ladder, Width }

// With this many failures, an estimated rate is good to about a tenth.
const enough_failures = 100
const shortest_reach_days = 8

// The yearly failure rate that the batch really had on each of its days.
pub fn actual_rates(log: BatchLog) -> List<F64> {
  if log.rates is some(rates) {
    return List.filled_by(log.failures.size, age => rates.rate_at(age))
  }

  var whole_life = History.new(log.drives)
  for failures in log.failures { whole_life.record(failures) }
  var rates = List<F64>()
  for stretch in jumps.stretches(whole_life) {
    for age in stretch.from..stretch.to { rates.push(rate_in_hindsight(whole_life, stretch, age)) }
  }

  rates
}

// The mean rate on both sides of a day, reaching out until there are enough failures to go by. It
// stays within the day's stretch, since what's past a jump says nothing about this day.
fn rate_in_hindsight(whole_life: History, stretch: Stretch, age: Int) -> F64 {
  var reach = shortest_reach_days
  loop {
    around = whole_life.between(max(age - reach, stretch.from), min(age + reach + 1, stretch.to))
    is_whole_stretch = reach >= stretch.to - stretch.from
    if around.failures >= enough_failures or is_whole_stretch { return around.rate() }
    reach *= 2
  }
}

// The rate that a batch's next day is judged at, given that day's item of `actual_rates`. An
// estimate can spread a burst over the days around it, so it doesn't pass a day whose count is
// plainly too high.
pub fn judged_rate(log: BatchLog, past: History, rate: F64, tolerance: F64) -> F64 {
  if log.rates is not none or rate > tolerance { return rate }
  day = Tally { failures: log.failures[past.age()], drive_days: past.working }
  if day.is_plainly_too_high(tolerance) { day.rate() } else { rate }
}

// A stripe is also below the target if there are too few drives to give each piece its own.
pub fn is_below_target(ladder: Ladder, width: Width, rate: F64, working: Int) -> Bool {
  rate > ladder.tolerance(width) or working < width + ladder.parity
}
