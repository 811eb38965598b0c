import ./freezes { Freeze }

// The allowance is 10 bytes, today is day 0, the hold is 20 days, and one day is frozen.
fn round_trip(there: Int, back: Int, frozen_day: Int) -> i128 {
  freezes = Freezes.new([Freeze { first: frozen_day, last: frozen_day }])
  Pace { allowance: 10, freezes }.days_for_round_trip(0, there, 20, back)
}

test "a round trip is the way there, the hold, the way back and a week" {
  expect round_trip(20, 30, frozen_day: -1) == 2 + 20 + 3 + 7
}

test "the two ways of a round trip share a day if their part days fit into one" {
  expect round_trip(15, 25, frozen_day: -1) == 31
  expect round_trip(15, 26, frozen_day: -1) == 32
}

test "a frozen day holds up either way of a round trip, and the week, but not the hold" {
  expect round_trip(20, 30, frozen_day: each(1, 22, 31)) == 33
  expect round_trip(20, 30, frozen_day: each(2, 21, 32)) == 32
}
