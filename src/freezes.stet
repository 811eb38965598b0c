// Change freezes: the days on which no conversion may run, anywhere in the fleet.
import time { DayNumber }

// Its first and last days are both frozen.
pub data Freeze { first: DayNumber, last: DayNumber } where first <= last

// Each run is as long as it can be, so there's a day that isn't frozen between one and the next.
pub type Freezes { pub readonly runs: List<Freeze> = [] }

// The stated freezes may be in any order, and may touch or overlap.
pub fn Freezes.new(stated: [Freeze]) -> Freezes {
  var runs = List<Freeze>()
  for freeze in stated.sorted_by(each => each.first) {
    if edit runs.last() is some(run) and freeze.first <= run.last + 1 {
      run = Freeze { first: run.first, last: max(run.last, freeze.last) }
    } else {
      runs.push(freeze)
    }
  }

  Freezes { runs }
}

// If the day is frozen, returns the last of the unbroken run of frozen days that includes it.
pub fn Freezes.frozen_through(self, day: Int) -> DayNumber? {
  run = try @runs.get(@runs.partition_point(each => each.last < day))
  if run.first <= day { run.last } else { none }
}

pub fn Freezes.is_frozen(self, day: Int) -> Bool { @frozen_through(day) is not none }
