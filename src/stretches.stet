// Cuts a batch's whole life into stretches, at the days on which its failure rate changed suddenly.
// This is only for hindsight. Evidence is measured in standard deviations, squared.
import ./history { History, Tally, days_per_year }

// Every day is tried in many spans, so with less than this, chance would keep passing for a cut.
const cut_evidence = 25.0

// A change is gradual if it's slower than this, in rate per year.
const steepest_climb = 0.06

// So is one in a long span, unless a cut explains it this much better than a straight line does.
const lead_over_line = 9.0
const long_span_days = 32

// The ages from `from` up to, but not including, `to`.
pub data Stretch { from: Int, to: Int }

// The first day at a new rate.
data Cut { age: Int, evidence: F64 }

// Cuts the whole life at each sudden change. Short spans are searched first, so that a brief burst
// is found before the quiet days around it can dilute it.
pub fn of_life(life: History) -> List<Stretch> {
  var found: List<Stretch> = [Stretch { from: 0, to: life.age() }], span_days = 2
  while span_days < 2 * life.age() {
    found = found.flat_map(stretch => stretch.divide(life, span_days))
    span_days *= 2
  }

  found
}

// Looks for a cut in each span of this many days. The spans overlap by half.
fn Stretch.divide(self, life: History, span_days: Int) -> List<Stretch> {
  var pieces = List<Stretch>(), last_cut = @from, from = @from
  while from < @to {
    span = Stretch { from, to: min(from + span_days, @to) }
    if span.likeliest_cut(life) is some(cut) and not span.is_gradual(life, cut) {
      pieces.push(Stretch { from: last_cut, to: cut.age })
      (last_cut, from) = (cut.age, cut.age)
    } else {
      from += span_days / 2
    }
  }

  pieces.push(Stretch { from: last_cut, to: @to })
  pieces
}

// The day that best divides the stretch into two rates, if chance can't explain their difference.
fn Stretch.likeliest_cut(self, life: History) -> Cut? {
  whole = life.between(@from, @to)
  var best: Cut? = none
  for age in @from + 1..@to {
    evidence = excess(life.between(@from, age), whole) + excess(life.between(age, @to), whole)
    if evidence > (best?.evidence else cut_evidence) { best = Cut { age, evidence } }
  }

  best
}

// One part's term in the likelihood-ratio test, which holds up even for a few failures.
fn excess(part: Tally, whole: Tally) -> F64 {
  if part.failures == 0 { return 0.0 }
  2.0 * F64(part.failures) * (part.rate() / whole.rate()).ln()
}

// Wear-out also divides a stretch into a lower rate and a higher one. Cutting it there would make
// the days just after the cut look worse than they were.
fn Stretch.is_gradual(self, life: History, cut: Cut) -> Bool {
  days = @to - @from
  change = life.between(cut.age, @to).rate() - life.between(@from, cut.age).rate()
  years_between_middles = F64(days) / 2.0 / F64(days_per_year)
  change.abs() <= steepest_climb * years_between_middles
    or (days > long_span_days and cut.evidence <= @line_evidence(life) + lead_over_line)
}

// The evidence that the rate rises or falls in a straight line, rather than staying level.
fn Stretch.line_evidence(self, life: History) -> F64 {
  level = life.between(@from, @to).rate()
  var lean = 0.0, variance = 0.0
  for age in @from..@to {
    day = life.between(age, age + 1)
    expected = level * day.drive_years()
    offset = F64(age) - F64(@from + @to - 1) / 2.0
    lean += offset * (F64(day.failures) - expected)
    variance += offset * offset * expected
  }

  lean * lean / variance
}
