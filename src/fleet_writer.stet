// Writes a fleet file, or one stripe line of it, so that fleet_reader.stet reads it back the same.
import ./fleet { Fleet, State }
import ./wording

const counts_per_line = 40

pub fn file_text(fleet: Fleet) -> Text {
  var text = "allowance {exact_size(fleet.allowance)}\n"
  for freeze in fleet.freezes {
    text.add("freeze {wording.date(freeze.first)} {wording.date(freeze.last)}\n")
  }

  for batch in fleet.batches {
    arrives = wording.date(batch.arrives)
    text.add("\nbatch {batch.name} {arrives} {batch.drives} {exact_size(batch.data)}\n")
    if batch.state is some(state) { text.add("{stripe_line(state)}\n") }
    if batch.rates is some(rates) {
      text.add("rates")
      for point in rates.points { text.add(" {point.age}:{point.percent}") }
      text.push('\n')
    }

    for counts in batch.failures.chunks(counts_per_line) {
      text.add("failures")
      for count in counts { text.add(" {count}") }
      text.push('\n')
    }
  }

  text
}

pub fn stripe_line(state: State) -> Text {
  :in_service(stripe) = state else return "stripe retired"
  var line = "stripe {stripe.width}"
  if stripe.since is some(day) { line.add(" since {wording.date(day)}") }
  if stripe.conversion is some(work) { line.add(" to {work.to} done {work.done}") }
  line
}

// A size in the largest unit that divides it.
fn exact_size(bytes: Int) -> Text {
  var count = bytes, unit = ""
  for larger in ["kB", "MB", "GB", "TB", "PB"] {
    if count % 1000 != 0 { break }
    count /= 1000
    unit = larger
  }

  "{count}{unit}"
}
