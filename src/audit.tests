import ./curve { Curve, Point }
import ./helpers { history_of }

const falling = Curve.of_points([Point { age: 0, percent: 50.0 }, Point { age: 2, percent: 0.0 }])

fn log_with(rates: Curve?) -> BatchLog {
  BatchLog { name: "a", arrives: 0, drives: 9, data: 1, rates, failures: [0, 0, 9] }
}

test "true rates are used when the file has them, even for a burst" {
  log = log_with(falling)
  rates = [0, 1, 2].map(age => judged_rate(log, history_of(9, log.failures[..age]), [], 0.16))
  expect rates == [0.5, 0.25, 0.0]
}

fn cause_at(width: Width, rate: F64, working: Int) -> Cause? {
  cause_of_lapse(log_with(falling), Ladder.new([6, 10], 3, 0.16), width, rate, working)
}

// The target is met at a width's tolerance, with a drive for each piece.
test cause_at {
  6, 0.16, 9    => none
  6, 0.1601, 9  => :true_rate
  6, 0.0, 8     => :too_few_drives
  6, 0.1601, 8  => :true_rate
  10, 0.07, 99  => none
  10, 0.071, 99 => :true_rate
}
