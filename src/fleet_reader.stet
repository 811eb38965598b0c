// Reads a fleet file, and checks its form. README.md has the format.
import time { Date, DayNumber }
import ./curve { Curve, Point }
import ./fleet { BatchLog, Fleet, State, StatedConversion, Stripe }
import ./freezes { Freeze }
import ./history { Drives }
import ./pace { Allowance }
import ./sizes
import ./stripes { Bytes, DataBytes }

pub table Problem   | message: Str {
  not_utf8          | "it isn't UTF-8"
  unknown_line      | "a line has to begin with allowance, freeze, batch, stripe, rates or failures"
  bad_allowance     | "expected a size of at least 1 byte, as in: allowance 2PB"
  size_in_bits      | "a small b means bits, so give this size in bytes, as in 2PB"
  second_allowance  | "the allowance was already given"
  bad_freeze        | "expected a first and a last day, as in: freeze 2024-12-20 2025-01-05"
  backward_freeze   | "this freeze ends before it begins"
  bad_batch         | "expected a name, a date, drives and data, as in: batch ash 2020-01-06 5000 30PB"
  bad_date          | "expected a date, such as 2020-01-06"
  bad_drives        | "a batch has from 1 to 1,000,000,000 drives"
  bad_data          | "a batch holds from 1 byte to 1000PB"
  same_name         | "another batch has this name"
  outside_batch     | "a batch line has to come first"
  bad_stripe        | "expected retired or a width, as in: stripe 14 since 2024-09-20 to 10 done 4PB"
  second_stripe     | "this batch's stripe was already given"
  bad_rates         | "expected AGE:PERCENT pairs with rising ages, as in: rates 0:4.5 90:1"
  rate_too_high     | "a rate is at most 36,500%, which is every drive failing in a day"
  second_rates      | "this batch's rates were already given"
  bad_count         | "a failure count has to be a whole number, 0 or more"
  too_many_failures | "more drives fail than the batch has"
  too_late          | "the counts go past the year 9999"
  no_counts         | "this batch has no failure counts"
  no_allowance      | "there's no allowance line"
  no_batches        | "there's no batch line"
}

pub type Location = whole_file | line(Int) | batch(name: Text)
pub data Invalid { location: Location, problem: Problem }

Invalid is Shown {
  fn text(self) -> Text {
    match @location {
      :whole_file => @problem.message
      :line(number) => "line {number}: {@problem.message}"
      :batch(name) => "batch {name}: {@problem.message}"
    }
  }
}

// How to point to a batch that has a problem as a whole, and not on any one of its lines.
pub type Citation = by_line | by_name

pub fn parse(input: [u8], citation: Citation = :by_line) -> Fleet {
  var parser = Parser {}, number = 0
  unmarked = input.strip_prefix("\u{feff}") else input
  for line in unmarked.split('\n') {
    number += 1
    parser.read_line(line.cut('#').0, number) catch problem {
      fail Invalid { location: :line(number), problem }
    }
  }

  if parser.batches.first_where(batch => batch.failures.is_empty()) is some(batch) {
    fail Invalid { location: parser.location_of(batch.name, citation), problem: :no_counts }
  }

  if parser.batches.is_empty() { fail Invalid { location: :whole_file, problem: :no_batches } }
  allowance = parser.allowance else fail Invalid { location: :whole_file, problem: :no_allowance }
  Fleet { allowance, freezes: take parser.freezes, batches: take parser.batches }
}

type Parser {
  allowance: Allowance? = none,
  freezes: List<Freeze> = [],
  batches: List<BatchLog> = [],
  name_lines: Map<Text, Int> = Map(),
  working: Drives = 0,  // The latest batch's drives that haven't failed yet.
}

fn Parser.location_of(self, name: Str, citation: Citation) -> Location {
  match citation {
    :by_line => :line(@name_lines.get(name) else panic("the batch has been read"))
    :by_name => :batch(name)
  }
}

fn Parser.read_line(edit self, line: [u8], number: Int) {
  text = line.utf8() else fail Problem.not_utf8
  words = text.words().list()
  keyword = words.first() else return
  values = words[1..]
  match keyword {
    "allowance" => @read_allowance(values)
    "freeze" => @read_freeze(values)
    "batch" => @read_batch(values, number)
    "stripe" => @read_stripe(values)
    "rates" => @read_rates(values)
    "failures" => @read_failures(values)
    else => fail Problem.unknown_line
  }
}

fn Parser.read_allowance(edit self, values: [Str]) {
  if @allowance is not none { fail Problem.second_allowance }
  [size] = values else fail Problem.bad_allowance
  @allowance = parse_allowance(size)
}

pub fn parse_allowance(text: Str) -> Allowance {
  Allowance.of(parse_size(text, if_unreadable: :bad_allowance)) else fail Problem.bad_allowance
}

fn parse_size(text: Str, if_unreadable: Problem) -> Bytes {
  sizes.parse(text) catch reason {
    fail match reason {
      :in_bits => Problem.size_in_bits
      :unreadable => if_unreadable
    }
  }
}

fn Parser.read_freeze(edit self, values: [Str]) {
  [from, through] = values else fail Problem.bad_freeze
  first = Date.parse(from)?.day_number() else fail Problem.bad_date
  last = Date.parse(through)?.day_number() else fail Problem.bad_date
  if last < first { fail Problem.backward_freeze }
  @freezes.push(Freeze { first, last })
}

fn Parser.read_batch(edit self, values: [Str], number: Int) {
  [name, date, count, size] = values else fail Problem.bad_batch
  arrives = Date.parse(date) else fail Problem.bad_date
  drives = count.parse_digits(10) else fail Problem.bad_drives
  if drives == 0 { fail Problem.bad_drives }
  @working = Drives.of(drives) else fail Problem.bad_drives
  data = DataBytes.of(parse_size(size, if_unreadable: :bad_data)) else fail Problem.bad_data
  if @name_lines.has(name) { fail Problem.same_name }

  @name_lines[name] = number
  @batches.push(BatchLog { name, arrives: arrives.day_number(), drives: @working, data })
}

fn Parser.read_stripe(edit self, values: [Str]) {
  edit batch = @batches.last() else fail Problem.outside_batch
  if batch.state is not none { fail Problem.second_stripe }
  batch.state = parse_state(values)
}

fn parse_state(values: [Str]) -> State {
  if values is ["retired"] { return :retired }
  width = values.first()?.parse_digits(10) else fail Problem.bad_stripe
  var stripe = Stripe { width }, rest = values[1..]
  if rest is ["since", date, ..] {
    since = Date.parse(date) else fail Problem.bad_stripe
    stripe.since = since.day_number()
    rest = rest[2..]
  }

  if not rest.is_empty() {
    ["to", digits, "done", size] = rest else fail Problem.bad_stripe
    done = parse_size(size, if_unreadable: :bad_stripe)
    to = digits.parse_digits(10) else fail Problem.bad_stripe
    stripe.conversion = StatedConversion { to, done }
  }

  :in_service(stripe)
}

fn Parser.read_rates(edit self, values: [Str]) {
  edit batch = @batches.last() else fail Problem.outside_batch
  if batch.rates is not none { fail Problem.second_rates }
  points = values.map(pair => parse_point(pair) else fail Problem.bad_rates)
  if points.any(point => point.percent > curve.max_percent) { fail Problem.rate_too_high }
  rates = Curve.of_points(points) else fail Problem.bad_rates
  batch.rates = rates
}

fn parse_point(pair: Str) -> Point? {
  (age, percent) = pair.cut(':')
  Point { age: try Size.of(try age.parse_digits(10)), percent: try (try percent).to_float() }
}

fn Parser.read_failures(edit self, values: [Str]) {
  edit batch = @batches.last() else fail Problem.outside_batch
  for value in values {
    count = value.parse_digits(10) else fail Problem.bad_count
    if count > @working { fail Problem.too_many_failures }
    @working -= count
    batch.failures.push(count)
  }

  if DayNumber.of(batch.retires() - 1) is none and not values.is_empty() { fail Problem.too_late }
}
