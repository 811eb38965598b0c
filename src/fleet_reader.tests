import ./fleet_writer { file_text, stripe_line }
import ./stripes { Bytes }

const sample = """
  allowance 1500TB
  freeze 1970-01-03 1970-01-05

  batch ash 1970-01-11 100 30PB
  stripe 14 since 1970-01-12 to 10 done 4000
  rates 0:4.5 90:1
  failures 0 2 98

  batch birch 1970-01-01 7 1234
  failures 1

  """

test "a file is read, and written back the same" {
  fleet = parse(sample)
  expect fleet.allowance == 1_500_000_000_000_000
  expect fleet.freezes == [Freeze { first: 2, last: 4 }]
  expect fleet.batches[0].failures == [0, 2, 98] and fleet.batches[0].retires() == 13
  expect fleet.batches[0].rates?.rate_at(90) == 0.01
  expect fleet.batches[0].state == State.in_service(Stripe {
    width: 14,
    since: 11,
    conversion: StatedConversion { to: 10, done: 4000 },
  })

  expect fleet.batches[1]
    == BatchLog { name: "birch", arrives: 0, drives: 7, data: 1234, failures: [1] }
  expect file_text(fleet) == sample
}

test "comments, spacing and line endings don't matter, and counts go on over lines" {
  fleet =
    parse("\u{feff}# hi\r\n batch\ta 2020-01-01 9 1 # b\r\nfailures 1\r\nfailures  2\nallowance 1")
  expect fleet.batches[0].failures == [1, 2]
}

test "a freeze can be anywhere, and doesn't end a batch" {
  fleet = parse("""
    freeze 1970-01-09 1970-01-09
    allowance 1
    batch a 2020-01-01 9 1
    failures 1
    freeze 1970-01-01 1970-01-20  # overlaps the first
    failures 2
    """)
  expect fleet.freezes == [Freeze { first: 8, last: 8 }, Freeze { first: 0, last: 19 }]
  expect fleet.batches[0].failures == [1, 2]
}

// The lines come after a valid file of three lines.
fn problem_after(lines: Str) -> Problem? {
  _ = parse("allowance 1\nbatch a 9999-12-29 5 1\nfailures 1\n{lines}") catch invalid {
    expect invalid.location == Location.line(3 + lines.lines().size)
    return invalid.problem
  }

  none
}

test problem_after {
  "failures 2 2"                    => none
  "failures 2 3"                    => :too_many_failures
  "failures 0 0 0"                  => :too_late
  "failures -1"                     => :bad_count
  "failures 99999999999999999999"   => :bad_count
  "failure 1"                       => :unknown_line
  "allowance 2"                     => :second_allowance
  "freeze 0000-01-01 9999-12-31"    => none
  "freeze"                          => :bad_freeze
  "freeze 2020-01-04"               => :bad_freeze
  "freeze 2020-01-04 2020-01-05 x"  => :bad_freeze
  "freeze 2020-02-30 2020-03-01"    => :bad_date
  "freeze 2020-02-01 soon"          => :bad_date
  "freeze 2020-01-03 2020-01-02"    => :backward_freeze
  "batch b 2020-01-01 5"            => :bad_batch
  "batch b 2020-02-30 5 1"          => :bad_date
  "batch b 2020-01-01 0 1"          => :bad_drives
  "batch b 2020-01-01 1000000001 1" => :bad_drives
  "batch b 2020-01-01 x 1"          => :bad_drives
  "batch b 2020-01-01 5 x"          => :bad_data
  "batch b 2020-01-01 5 0"          => :bad_data
  "batch b 2020-01-01 5 1001PB"     => :bad_data
  "batch a 2020-01-01 5 1"          => :same_name
  "batch b 2020-01-01 5 1"          => :no_counts
  "rates"                           => :bad_rates
  "rates 5:1 5:2"                   => :bad_rates
  "rates 0:-1"                      => :bad_rates
  "rates 0:1e999"                   => :bad_rates
  "rates 0"                         => :bad_rates
  "rates 0:1\nrates 0:1"            => :second_rates
  "stripe retired"                  => none
  "stripe 0 to 999 done 0"          => none
  "stripe 6 to 6 done 0PB"          => none
  "stripe 6\nstripe 6"              => :second_stripe
  "stripe"                          => :bad_stripe
  "stripe -6"                       => :bad_stripe
  "stripe 6+3"                      => :bad_stripe
  "stripe retired since 2020-01-01" => :bad_stripe
  "stripe since 2020-01-01"         => :bad_stripe
  "stripe 6 since"                  => :bad_stripe
  "stripe 6 since 2020-02-30"       => :bad_stripe
  "stripe 6 to 10"                  => :bad_stripe
  "stripe 6 done 1"                 => :bad_stripe
  "stripe 6 to x done 1"            => :bad_stripe
  "stripe 6 to 10 done -1"          => :bad_stripe
  "stripe 6 to 10 done 1 PB"        => :bad_stripe
}

test "problems with the start of a file, or all of it" {
  expect parse("") fails Invalid { location: :whole_file, problem: :no_batches }
  expect parse("batch a 2020-01-01 5 1\nfailures 0") fails Invalid { problem: :no_allowance, .. }
  expect parse(each("allowance 0", "allowance", "allowance lots")) fails Invalid {
    problem: :bad_allowance,
    ..,
  }

  expect parse(each("failures 0", "rates 0:1", "stripe 6")) fails Invalid {
    problem: :outside_batch,
    ..,
  }

  expect parse([0xff]) fails Invalid { problem: :not_utf8, .. }
}

test "a batch with no counts is cited as the caller asks, even if the allowance is missing too" {
  file = "\nbatch ash 2020-01-01 5 1\nstripe retired"
  expect parse(file, :by_line) fails Invalid { location: :line(2), problem: :no_counts }
  expect parse(file, :by_name) fails Invalid { location: :batch("ash"), problem: :no_counts }
}

// Each place in a file that takes a size, and the fewest and most bytes that it allows.
table Place | least: Int | most: Int {
  allowance | 1          | 9_223_372_036_854_775_807
  data      | 1          | 1_000_000_000_000_000_000
  done      | 0          | 9_223_372_036_854_775_807
}

fn Place.read(self, size: Str) -> Int {
  texts = Place.all.map(place => if place == self { Text(size) } else { "1" })
  fleet = parse("""
    allowance {texts[0]}
    batch a 2020-01-01 1 {texts[1]}
    stripe 6 to 10 done {texts[2]}
    failures 0
    """)

  match self {
    :allowance => fleet.allowance
    :data => fleet.batches[0].data
    :done => fleet.batches[0].stripe()?.conversion?.done else panic("it has a conversion")
  }
}

type Whole = Int where 0 <= it <= 10
type Thousandths = Int where 0 <= it <= 999

test "wherever a size is, it's read to the byte within its limits, and refused if it's in bits" (
  whole: Whole,
  thousandths: Thousandths,
) {
  place = each(Place.all)
  count = 1000 * whole + thousandths
  number = each("{whole}.{thousandths.zero_pad(3)}", "{count}e-3")
  for at, prefix in ["k", "M", "G", "T", "P", "E"] {
    for (unit, base) in [(Text(prefix), 1000), ("{prefix}i", 1024)] {
      bytes = i128(count) * base.pow(at + 1) / 1000
      if place.least <= bytes <= place.most {
        expect place.read("{number}{unit}B") == bytes
      } else {
        expect place.read("{number}{unit}B") fails Invalid { .. }
      }

      expect is_refused_as_bits(place, "{number}{unit}b")
    }
  }

  expect is_refused_as_bits(place, "{count}b")
}

fn is_refused_as_bits(place: Place, size: Str) -> Bool {
  _ = place.read(size) catch invalid {
    return invalid.location == Location.line(Int(place) + 1) and invalid.text().contains("bits")
  }

  false
}

fn is_rate_accepted(percent: F64) -> Bool {
  problem_after(each("rates 0:{percent}", "rates 0:1 9:{percent} 99:1")) is none
}

test "a rate is accepted just when it's from none of the drives to all of them in a day" (
  drawn: F64,
) {
  percent = each(drawn, 36_500.0 + drawn, 36_500.0, 36_500.000_001)
  expect is_rate_accepted(percent) == (0.0 <= percent <= 36_500.0)
}

test "every stripe line reads back the same" (
  width: Size,
  since: DayNumber?,
  to: Size?,
  done: Bytes,
) {
  state = State.in_service(Stripe {
    width,
    since: since.map(day => Int(day)),
    conversion: to.map(goal => StatedConversion { to: goal, done }),
  })

  expect parse_state(stripe_line(state).words().list()[1..]) == state
}
