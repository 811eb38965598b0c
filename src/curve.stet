// A batch's true yearly failure rate at each age. A made-up fleet's failures are drawn from one,
// and a replay is judged by it. The planner never sees it.

// At this rate, every drive fails in a day.
pub const max_percent = 36_500.0

// The age is in days, and the rate is in percent, as it's written in a fleet file.
pub data Point { age: Size, percent: F64 }

// Straight lines join the points, and the rate is level before the first and after the last.
pub type Curve { pub readonly points: List<Point> } where is_curve(points)

fn is_curve(points: [Point]) -> Bool {
  for at, point in points {
    if not (0.0 <= point.percent <= max_percent) { return false }
    if at > 0 and point.age <= points[at - 1].age { return false }
  }

  points.size > 0
}

// Returns none unless there's a point, the ages rise and each rate is from 0 to `max_percent`.
pub fn Curve.of_points(take points: List<Point>) -> Curve? {
  if is_curve(points) { Curve { points } } else { none }
}

// The rate as a fraction of the drives.
pub fn Curve.rate_at(self, age: Size) -> F64 {
  next = @points.partition_point(point => point.age <= age)
  if next == 0 { return @points[0].percent / 100.0 }
  from = @points[next - 1]
  to = @points.get(next) else return from.percent / 100.0
  share = F64(age - from.age) / F64(to.age - from.age)
  (from.percent + share * (to.percent - from.percent)) / 100.0
}

test "a curve joins its points, and is level beyond them" {
  points: List<Point> = [Point { age: 10, percent: 50.0 }, Point { age: 14, percent: 25.0 }]
  curve = Curve.of_points(points) else panic("it's valid")
  expect [0, 10, 12, 14, 99].map(age => curve.rate_at(age)) == [0.5, 0.5, 0.375, 0.25, 0.25]
}
