// Reads a size, such as 2PB, wherever a fleet file or an option has one.
import settings { SizeBase }
import ./stripes { Bytes }

const exabyte = 1_000_000_000_000_000_000
const exbibyte = 1 << 60

// A size is `in_bits` if it ends in a small b, and `unreadable` if it isn't a size at all or is too
// large for an Int.
pub type BadSize = in_bits | unreadable

pub fn parse(text: Str) -> Bytes {
  if text.ends_with("b") { fail BadSize.in_bits }
  in_bytes(text) else fail BadSize.unreadable
}

fn in_bytes(text: Str) -> Bytes? {
  lower = text.lower_ascii()
  if lower.strip_suffix("eb") is some(number) { return exabytes(number) }
  if lower.strip_suffix("eib") is some(number) {
    return try (try exabytes(number)).mul_div(exbibyte, exabyte, :floor)
  }

  try SizeBase.decimal.parse_size(text)
}

// The library's units stop at PB, so this asks it for a thousand times as many of those.
fn exabytes(number: Str) -> Bytes? {
  (digits, written) = number.trim_end().cut('e')
  exponent = try (written else "0").to_int()
  try SizeBase.decimal.parse_size("{digits}e{i128(exponent) + 3}PB")
}

test in_bytes {
  "1EB"                     => exabyte
  "1 EiB"                   => exbibyte
  "0.000000000000000001EB"  => 1
  "9.223372036854775807EB"  => Int.max_value()
  "9.223372036854775808EB"  => none
  "8EiB"                    => none
  "1e9223372036854775807EB" => none
  "EB"                      => none
  "1EEB"                    => none
  "1kEB"                    => none
  "-1EB"                    => none
  "10gB"                    => 10_000_000_000
  "1E3"                     => 1000
}

expect parse("10GB") == 10_000_000_000
expect parse("10Gb") fails BadSize.in_bits
expect parse("lots") fails BadSize.unreadable
