// Fleets and policies that are drawn from a seed, for the tests of several modules. Every batch is
// in service only between days 0 and 999.
import random { Rng }
import ./curve { Curve, Point }
import ./fleet { BatchLog }
import ./freezes { Freeze, Freezes }
import ./make_up
import ./planner { Policy }
import ./replay
import ./stripes { Ladder, Width }

// A batch with noisy counts, whose rate changes twice, and whose data ends partway through a
// stripe.
fn any_log(edit rng: Rng) -> BatchLog {
  var points = List<Point>(), age = 0
  for is_first in [true, false, false] {
    percent = [0.3, 1.0, 3.0, 10.0, 40.0][rng.below(if is_first { 3 } else { 5 })]
    points.push(Point { age, percent })
    age += if is_first { rng.between(85, 150) } else { rng.between(1, 120) }
    points.push(Point { age, percent })
    age += 1
  }

  rates = Curve.of_points(points) else panic("the ages rise")
  drives = [9, 3000, 40_000, 40_000][rng.below(4)]
  BatchLog {
    name: "a",
    arrives: [0, 0, rng.below(40), rng.below(600)][rng.below(4)],
    drives,
    data: rng.between(1, 1_000_000_000_000),
    failures: make_up.draw_failures(edit rng, drives, age, rates),
    rates,
  }
}

pub fn any_fleet(seed: Int) -> (List<BatchLog>, Policy) {
  var rng = random.new(seed)
  logs = List.filled_by(rng.between(1, 5), _ => any_log(edit rng))
  widths = List.filled_by(rng.between(2, 5), _ => Width(rng.between(1, 30)))
  policy = Policy {
    ladder: Ladder.new(widths, rng.between(1, 6), F64(rng.between(5, 60)) / 100.0),
    allowance: rng.between(1, 200_000_000_000),
    surprise: F64(rng.below(4)) / 100.0,
  }

  (logs, policy)
}

// A fleet in which, on a day of one of its conversions, the batch loses all but about as
// many drives as the new stripe or the narrowest one needs.
pub fn wrecked_fleet(seed: Int) -> (List<BatchLog>, Policy) {
  (whole, policy) = any_fleet(seed)
  var rng = random.stream(seed, 1), logs = copy whole
  calendar = replay.replay(logs, policy).calendar
  entry = rng.choice(calendar) else return (logs, policy)
  edit log = logs[entry.batch]
  age = rng.between(entry.first_day, entry.last_day) - log.arrives
  width = if rng.below(3) == 0 { policy.ladder.rungs[0].width } else { entry.to }
  survivors = width + policy.ladder.parity - rng.below(2)
  log.failures[age] = max(log.drives - log.failures[..age].sum(count => Int(count)) - survivors, 0)
  for later in age + 1..log.failures.size { log.failures[later] = 0 }
  (logs, policy)
}

// A fleet with a burst of failures just before or during each of its widenings. A burst is
// about the least that's plainly too high for the new stripe, and may last several days.
pub fn jolted_fleet(seed: Int) -> (List<BatchLog>, Policy) {
  (calm, policy) = any_fleet(seed)
  var rng = random.stream(seed, 3), logs = copy calm
  for entry in replay.replay(calm, policy).calendar {
    if entry.to < entry.from { continue }
    edit log = logs[entry.batch]
    days = [1, 1, 2, 4][rng.below(4)]
    end = rng.between(entry.first_day, entry.last_day) - log.arrives
    allowed = policy.ladder.tolerance(entry.to) * F64(log.drives * days) / 365.0
    least = (allowed.sqrt() + 1.5).powi(2).to_int_clamped(0, log.drives)
    for age in end - days..end { log.failures[age] = least / days + rng.below(3) }
  }

  (logs, policy)
}

// A plain or a wrecked fleet, with a freeze near the start of each of its conversions. They may
// overlap.
pub fn frozen_fleet(seed: Int) -> (List<BatchLog>, Policy) {
  var rng = random.stream(seed, 2)
  (logs, policy) = if rng.below(2) == 0 { any_fleet(seed) } else { wrecked_fleet(seed) }
  stated = replay.replay(logs, policy).calendar.map(entry => {
    first = entry.first_day + rng.between(-3, 6)
    Freeze { first, last: first + rng.below([1, 10, 60][rng.below(3)]) }
  })

  (logs, Policy { ..policy, freezes: Freezes.new(stated) })
}

// A fleet whose batches each have a few one-day bursts, and mostly have no true rates.
// A burst is about the least that's plainly too high for one of the stripes.
pub fn bursty_fleet(seed: Int) -> (List<BatchLog>, Policy) {
  (calm, policy) = any_fleet(seed)
  var rng = random.stream(seed, 4), logs = copy calm
  for edit log in logs {
    if rng.below(4) > 0 { log.rates = none }
    for _ in 0..4 {
      rung = policy.ladder.rungs[rng.below(policy.ladder.rungs.size)]
      least = ((rung.tolerance * F64(log.drives) / 365.0).sqrt() + 1.5).powi(2)
      survivors = log.drives - log.failures.sum(count => Int(count))
      log.failures[rng.below(log.failures.size)] = (least + 1.0).to_int_clamped(0, survivors)
    }
  }

  (logs, policy)
}

// Like batches tie for the allowance, and these arrive in the opposite order to the file's.
pub fn tied_fleet(seed: Int) -> (List<BatchLog>, Policy) {
  (logs, policy) = any_fleet(seed)
  (List.filled_by(3, id => BatchLog { ..logs[0], arrives: 2 - id }), policy)
}
