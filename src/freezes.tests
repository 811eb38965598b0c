type Day = Int where -20 <= it <= 20
type Extra = Int where 0 <= it <= 6

// There are few days to choose from, so freezes often touch and overlap.
fn freezes_of(spans: [(Day, Extra)]) -> List<Freeze> {
  spans.map(((first, extra)) => Freeze { first, last: first + extra })
}

fn is_stated(stated: [Freeze], day: Int) -> Bool {
  stated.any(freeze => freeze.first <= day <= freeze.last)
}

test "a run of frozen days goes on until a day that no freeze has" (spans: List<(Day, Extra)>) {
  stated = freezes_of(spans.first_items(6))
  freezes = Freezes.new(stated)
  for day in -22..30 {
    var thaw = day
    while is_stated(stated, thaw) { thaw += 1 }
    expect freezes.frozen_through(day) == if thaw == day { none } else { DayNumber(thaw - 1) }
  }
}

test "a job is held up by each frozen day before its last working one" (spans: List<(Day, Extra)>) {
  stated = freezes_of(spans.first_items(6))
  freezes = Freezes.new(stated)
  for start in -22..30 {
    var day = start
    for working_days in 0..30 {
      expect freezes.calendar_days(start, working_days) == day - start
      expect freezes.working_days(start, day - start) == working_days
      while is_stated(stated, day) { day += 1 }
      day += 1
    }
  }
}

test "a job may outlast the calendar" {
  freezes = Freezes.new([Freeze { first: -719_528, last: 2_932_896 }])
  working_days = i128(Int.max_value()) * 1000
  expect freezes.calendar_days(2_932_890, working_days) == working_days + 7
}
