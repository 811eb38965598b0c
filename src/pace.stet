// How many days it takes to move bytes, within the allowance and around the freezes.
import ./freezes { Freezes }

// A retreat aims to finish with this many working days to spare before it's due.
pub const margin_days = 7

pub type Allowance = Int where 1 <= it

// Conversions move the whole allowance on each day that isn't frozen.
pub data Pace { allowance: Allowance, freezes: read Freezes }

// The days that it takes, from the morning of `day`, to move `bytes` and then have `spare` more
// working days. That includes any frozen days on the way.
pub fn Pace.days_to_finish(self, bytes: i128, day: i128, spare: Int = 0) -> i128 {
  @freezes.calendar_days(day, @working_days_for(bytes) + spare)
}

// The days that a batch needs to go to a width, hold it for `hold` days and come back with a week
// to spare. `there` and `back` are the bytes of the two ways. Frozen days count toward the hold.
pub fn Pace.days_for_round_trip(self, today: Int, there: i128, hold: Int, back: i128) -> i128 {
  go = @days_to_finish(there, today)
  come_back = @days_to_finish(back, today + go + hold, spare: margin_days)
  go + hold + come_back - @shared_days(there, back)
}

// Each way is rounded up to whole days. If their two part days fit into one, they share that day.
fn Pace.shared_days(self, there: i128, back: i128) -> i128 {
  @working_days_for(there) + @working_days_for(back) - @working_days_for(there + back)
}

fn Pace.working_days_for(self, bytes: i128) -> i128 { (bytes + @allowance - 1) / @allowance }
