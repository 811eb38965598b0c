// Change freezes: the days on which no conversion may run, anywhere in the fleet. Any other day is
// a working day.
import time { DayNumber }

// Its first and last days are both frozen.
pub data Freeze { first: DayNumber, last: DayNumber } where first <= last

// Frozen days in a row. `earlier` counts the frozen days before them.
pub data Run { first: DayNumber, last: DayNumber, earlier: Int }

// Each run is as long as it can be, so there's a working day between one and the next.
pub type Freezes { pub readonly runs: List<Run> }
  claim are_apart(@runs)

spec fn are_apart(runs: [Run]) -> Bool {
  every later in 0..runs.size {
    runs[later].first <= runs[later].last
      and every before in 0..later { runs[before].last + 1 < runs[later].first }
  }
}

spec fn has_day(runs: [Run], day: Int) -> Bool {
  any run in runs { run.first <= day <= run.last }
}

pub spec fn Freezes.covers(self, day: Int) -> Bool { has_day(@runs, day) }

// The stated freezes may be in any order, and may touch or overlap.
pub fn Freezes.new(stated: [Freeze]) -> Freezes {
  claim every day: Int {
    result.covers(day) == any freeze in stated { freeze.first <= day <= freeze.last }
  }

  sorted = stated.sorted_by(each => each.first)
  var runs = List<Run>()
  for at, freeze in sorted {
    invariant every run in runs {
      every later in at..sorted.size { run.first <= sorted[later].first }
    }

    invariant every day: Int {
      has_day(runs, day) == any done in 0..at { sorted[done].first <= day <= sorted[done].last }
    }

    if edit runs.last() is some(run) and freeze.first <= run.last + 1 {
      run.last = max(run.last, freeze.last)
    } else {
      runs.push(Run { first: freeze.first, last: freeze.last, earlier: days_in(runs) })
    }
  }

  Freezes { runs }
}

// How many days there are in these runs, which start with the first.
fn days_in(runs: [Run]) -> Int {
  if runs.last() is some(run) { run.earlier + run.last - run.first + 1 } else { 0 }
}

// If the day is frozen, returns the last of the unbroken run of frozen days that includes it.
pub fn Freezes.frozen_through(self, day: Int) -> DayNumber? {
  claim (result is not none) == @covers(day)
  claim if result is some(last) {
    last >= day and not @covers(last + 1) and every each in day..=last { @covers(each) }
  }

  run = try @runs.get(@runs.partition_point(each => each.last < day))
  if run.first <= day { run.last } else { none }
}

pub fn Freezes.is_frozen(self, day: Int) -> Bool { @frozen_through(day) is not none }

// How many frozen days there are before this one.
fn Freezes.count_before(self, day: i128) -> Int {
  run = @runs.get(@runs.partition_point(each => each.last < day)) else return days_in(@runs)
  run.earlier + Int(max(day - run.first, 0))
}

// How many of the `days` days that begin with `day` aren't frozen.
pub fn Freezes.working_days(self, day: Int, days: Int) -> Int {
  days - (@count_before(day + days) - @count_before(day))
}

// How many days a job takes, frozen ones included, if it may start on `day` and needs this many
// working days.
pub fn Freezes.calendar_days(self, day: i128, working_days: i128) -> i128 {
  if working_days == 0 { return 0 }

  // A day's number less the frozen days before it is its place among the working days.
  before = @count_before(day)
  end = day - before + working_days
  passed = @runs[..@runs.partition_point(run => run.first - run.earlier < end)]
  working_days + days_in(passed) - before
}
