type Day = Int where -20 <= it <= 20
type Extra = Int where 0 <= it <= 6

// There are few days to choose from, so freezes often touch and overlap.
fn freezes_of(spans: [(Day, Extra)]) -> List<Freeze> {
  spans.map(((first, extra)) => Freeze { first, last: first + extra })
}

fn is_stated(stated: [Freeze], day: Int) -> Bool {
  stated.any(freeze => freeze.first <= day <= freeze.last)
}

test "a run of frozen days goes on until a day that no freeze has" (spans: List<(Day, Extra)>) {
  stated = freezes_of(spans.first_items(6))
  freezes = Freezes.new(stated)
  for day in -22..30 {
    var thaw = day
    while is_stated(stated, thaw) { thaw += 1 }
    expect freezes.frozen_through(day) == if thaw == day { none } else { DayNumber(thaw - 1) }
  }
}
