// Makes up a fleet from a seed. Each batch follows its own bathtub curve: many failures at first,
// few through middle age, and then wear-out.
import random { Rng }
import time { Date }
import ./curve { Curve, Point }
import ./fleet { BatchLog, Fleet }
import ./history { Drives, days_per_year }

// With more, the allowance might not fit in an Int.
pub type BatchCount = Int where 1 <= it <= 2000
pub type Years = Int where 0 <= it <= 100

const names = ["ash", "birch", "cedar", "elm", "fir", "hazel", "larch", "maple", "oak", "pine"]
const first_arrival = Date { year: 2020, month: 1, day: 6 }
const terabyte = 1_000_000_000_000

// Every fifth batch is a pilot, which is too small to ever have enough history.
const pilot_drives = 120

// The allowance is enough to read all of the data in this many days.
const days_to_read_all = 90

// The batches arrive evenly over `years`. The first `shocks` of them have a sudden, lasting jump in
// failures, which nothing could foresee.
pub fn make_up(seed: Int, count: BatchCount, years: Years, shocks: Size) -> Fleet {
  batches = List.filled_by(count, at => {
    var rng = random.stream(seed, at)
    name = names[at % names.size]
    drives = if at % 5 == 4 { pilot_drives } else { 1000 * rng.between(3, 40) }
    days = rng.between(5 * days_per_year, 7 * days_per_year)
    rates = bathtub(edit rng, days, has_shock: at < shocks)
    BatchLog {
      name: if at < names.size { name } else { "{name}{at / names.size + 1}" },
      arrives: first_arrival.day_number() + at * years * days_per_year / count,
      drives,
      data: drives * rng.between(2, 8) * terabyte,
      failures: draw_failures(edit rng, drives, days, rates),
      rates,
    }
  })

  terabytes = batches.sum(batch => batch.data / terabyte)
  Fleet { allowance: terabytes.ceil_div(days_to_read_all) * terabyte, batches }
}

// Rates are chosen in hundredths of a percent, so that the file shows them exactly.
fn bathtub(edit rng: Rng, days: Int, has_shock: Bool) -> Curve {
  middle = rng.between(40, 200)
  knee = rng.between(days - 3 * days_per_year, days - days_per_year)
  at_knee = middle + rng.between(0, 50)
  var points: List<Point> = [point(0, rng.between(300, 600)), point(rng.between(20, 60), middle)]
  if has_shock {
    shock = rng.between(days_per_year, knee)
    points.extend([point(shock, middle), point(shock + 1, rng.between(900, 1200))])
  } else {
    // Wear-out begins gently, and is steeper after half a year.
    steeper = knee + days_per_year / 2
    at_steeper = at_knee + rng.between(50, 125)
    at_end = at_steeper + rng.between(200, 450) * (days - steeper) / days_per_year
    points.extend([point(knee, at_knee), point(steeper, at_steeper), point(days, at_end)])
  }

  Curve.of_points(points) else panic("the ages rise")
}

fn point(age: Size, hundredths: Int) -> Point { Point { age, percent: F64(hundredths) / 100.0 } }

// Each working drive fails independently. Drawing the number that survive between one failure and
// the next takes a random number for each failure, and not for each drive.
pub fn draw_failures(edit rng: Rng, drives: Drives, days: Size, rates: Curve) -> List<Drives> {
  var counts = List<Drives>(), working = drives
  for age in 0..days {
    log_survival = (-rates.rate_at(age) / F64(days_per_year)).log1p()
    var failures = 0, passed = 0.0
    loop {
      passed += ((1.0 - rng.float()).ln() / log_survival).floor() + 1.0
      if passed > F64(working) { break }
      failures += 1
    }

    counts.push(failures)
    working -= failures
  }

  counts
}
