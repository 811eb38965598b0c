// Estimates the failure rate that a batch had on each day, from the counts of its whole life. This
// is only for judging a replay, since it looks at days that the planner hadn't seen.
import ./history { History }
import ./stretches { Stretch }

// With this many failures, an estimated rate is good to about a tenth.
const enough_failures = 100
const shortest_reach_days = 8

// A yearly rate for each age.
pub fn estimates(whole_life: History) -> List<F64> {
  var rates = List<F64>()
  for stretch in stretches.of_life(whole_life) {
    for age in stretch.from..stretch.to { rates.push(estimate(whole_life, stretch, age)) }
  }

  rates
}

// The mean rate on both sides of a day, reaching out until there are enough failures to go by. It
// stays within the day's stretch, since what's past a cut says nothing about this day.
fn estimate(whole_life: History, stretch: Stretch, age: Int) -> F64 {
  var reach = shortest_reach_days
  loop {
    around = whole_life.between(max(age - reach, stretch.from), min(age + reach + 1, stretch.to))
    is_whole_stretch = reach >= stretch.to - stretch.from
    if around.failures >= enough_failures or is_whole_stretch { return around.rate() }
    reach *= 2
  }
}
