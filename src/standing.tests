import time { Date }
import ./fleet_reader
import ./helpers { batch_lines, days_of }

fn standing_of(batches: [Text]) -> Standing {
  loaded = fleet_reader.parse("allowance 1\n{batches.join("")}") catch _ {
    panic("the file is valid")
  }

  read(loaded.batches, Ladder.new([6, 10, 14], 3, 0.16))
}

// The batch arrived on 2025-02-26, and a conversion to 6+3 costs it 9 PB.
fn flaw_in(stripe: Str) -> Flaw? {
  _ = standing_of([
    batch_lines("ash", "6PB", days_of(3, 0), drives: 5000, stripe: stripe),
  ]) catch refusal {
    :flawed("ash", flaw) = refusal else panic("the batch is named")
    return flaw
  }

  none
}

test flaw_in {
  "14"                            => none
  "12"                            => :unknown_width
  "0"                             => :unknown_width
  "251"                           => :unknown_width
  "14 to 12 done 1"               => :unknown_width
  "14 to 14 done 1"               => :same_width
  "14 since 2025-02-25"           => :early_since
  "14 since 2025-02-26"           => none
  "14 since 2025-02-28"           => none
  "14 since 2025-03-01"           => :late_since
  "14 to 6 done 0"                => :bad_done
  "14 to 6 done 1"                => none
  "14 to 6 done 8999999999999999" => none
  "14 to 6 done 9PB"              => :bad_done
  "6 to 14 done 9PB"              => :bad_done
}

test "every batch needs a stripe line, and one has to be in service" {
  retired = batch_lines("ash", "3PB", days_of(3, 0), drives: 5000, stripe: "retired")
  unstated = batch_lines("birch", "1", [0], drives: 5, arrives: "2020-01-01")
  expect standing_of([retired]) fails Refusal.none_in_service
  expect standing_of([retired, unstated]) fails Refusal.flawed("birch", :no_stripe)
}

test "counts can only stop early, or go on later, for a retired batch" {
  ash = batch_lines("ash", "3PB", days_of(3, 0), drives: 5000, stripe: "6")
  birch = "batch birch 2025-02-27 5000 3PB\nfailures 0\n"
  expect standing_of([birch, "stripe 6\n", ash]) fails Refusal.flawed("birch", :counts_stop)

  standing = standing_of([birch, each("", "failures 0 0 0\n"), "stripe retired\n", ash])
  expect standing.today == Date { year: 2025, month: 3, day: 1 }.day_number()
  expect standing.batches.map(batch => batch.id) == [1]
}

test "batches are in the order that they arrived, and then in the file's" {
  lines = List.filled_by(
    4,
    at => batch_lines("b{at}", "1", days_of(1 + at % 2, 0), drives: 9, stripe: "6"),
  )
  expect standing_of(lines).batches.map(batch => batch.id) == [1, 3, 0, 2]
}

test "a batch is as its line says, unless it's being widened on too little history" {
  (days, to) = (each(89, 90), each(Width(6), Width(14)))
  line = "10 since 2025-02-27 to {to} done 5"
  batch = standing_of([
    batch_lines("ash", "3PB", days_of(days, 1), drives: 5000, stripe: line),
  ]).batches[0]
  expect batch.width == 10 and batch.converted_at == days - 2
  expect batch.history.age() == days and batch.history.working == 5000 - days
  expect batch.conversion == if days == 89 and to == 14 { none } else { Conversion { to, done: 5 } }
}
