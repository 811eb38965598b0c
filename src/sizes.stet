// Reads a size, such as 2PB, wherever a fleet file or an option has one.
import settings { SizeBase }
import ./stripes { Bytes }

const exabyte = 1_000_000_000_000_000_000
const exbibyte = 1 << 60

// The size ends in a small b.
pub data InBits {}

pub const bits_message = "a small b means bits, so give this size in bytes, as in 2PB"

// Returns none if the text isn't a size, or is too large for an Int.
pub fn parse(text: Str) -> Bytes? {
  if text.ends_with("b") { fail InBits {} }
  lower = text.lower_ascii()
  if lower.strip_suffix("eb") is some(number) { return exabytes(number) }
  if lower.strip_suffix("eib") is some(number) {
    return try (try exabytes(number)).mul_div(exbibyte, exabyte, :floor)
  }

  try SizeBase.decimal.parse_size(text)
}

// The library's units stop at PB, so this asks it for a thousand times as many of those.
fn exabytes(number: Str) -> Bytes? {
  (digits, written) = number.trim_end().cut('e')
  exponent = try (written else "0").to_int()
  try SizeBase.decimal.parse_size("{digits}e{i128(exponent) + 3}PB")
}

test parse {
  "1EB"                     => exabyte
  "1 EiB"                   => exbibyte
  "0.000000000000000001EB"  => 1
  "9.223372036854775807EB"  => Int.max_value()
  "9.223372036854775808EB"  => none
  "8EiB"                    => none
  "1e9223372036854775807EB" => none
  "EB"                      => none
  "1EEB"                    => none
  "1kEB"                    => none
  "-1EB"                    => none
  "10gB"                    => 10_000_000_000
  "1E3"                     => 1000
}
