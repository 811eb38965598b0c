import ./curve { Curve, Point }
import ./history { Drives }
import ./stripes { Ladder }

const terabyte = 1_000_000_000_000

// These widths can stand 16%, 7.07% and 2.24% a year.
fn policy_with(allowance: planner.Allowance) -> Policy {
  Policy { ladder: Ladder.new([6, 10, 20], 3, 0.16), allowance, surprise: 0.02 }
}

// 60 TB on 365,000 drives, so that 10 failures in a day are about 1% a year.
fn log_of(arrives: DayNumber, failures: List<Drives>) -> BatchLog {
  BatchLog { name: "a", arrives, drives: 365_000, data: 60 * terabyte, failures }
}

test "a widening and a shock, worked by hand" {
  // The rate jumps from 0.5% to 10% at the age of 120, which is first seen on the next morning.
  rates = Curve.of_points([Point { age: 119, percent: 0.5 }, Point { age: 120, percent: 10.0 }])
  log = BatchLog { ..log_of(1000, List.filled(120, 5) + List.filled(30, 400)), rates }
  outcome = replay([log], policy_with(23 * terabyte))

  expect outcome.calendar.map(entry => (entry.from, entry.to, entry.first_day, entry.last_day))
    == [(6, 20, 1090, 1092), (20, 6, 1121, 1124)]
  expect outcome.calendar[0].traffic == Traffic { read: 60 * terabyte, written: 9 * terabyte }
  expect outcome.calendar[1].traffic == Traffic { read: 60 * terabyte, written: 30 * terabyte }
  expect outcome.calendar.all(entry => entry.ending == :finished)
  expect outcome.days[89..94].map(day => day.space.stored / terabyte) == [90, 93, 96, 69, 69]
  expect outcome.scores[0].lapses
    == [Lapse { first_day: 1120, days: 5, width: 20, worst_rate: 0.1 }]
  expect outcome.days.count(day => day.batches_below_target == 1) == 5
  expect outcome.scores[0].space.baseline == 150 * 90 * terabyte
}

test "a conversion that's cut short is listed with what it had moved" {
  retiring = log_of(0, List.filled(92, 5))
  failing = log_of(0, List.filled(91, 5) + [900, 900])
  for (log, ending) in [(retiring, Ending.retired), (failing, Ending.abandoned)] {
    [entry] = replay([log], policy_with(23 * terabyte)).calendar else panic("there's one")
    expect entry.ending == ending
      and entry.last_day == 91
      and entry.traffic.total() == 46 * terabyte
  }
}

test "batches may come in any order, with centuries between them" {
  outcome = replay([log_of(2_932_896, [0]), log_of(-719_528, [0, 0])], policy_with(1))
  expect outcome.days.map(day => day.number) == [-719_528, -719_527, 2_932_896]
}
