// How dates, numbers and notes are put into words, wherever they're printed.
import time { Date, DayNumber }
import ./pool { Drop }
import ./stripes { Ladder, Width }

// A plan's dates can be after 9999, where a Date ends. The calendar repeats every 400 years.
pub fn date(day: Int) -> Text {
  if DayNumber.of(day) is some(number) { return "{Date.from_day_number(number)}" }
  earlier = Date.from_day_number(day - days_in_400_years)
  "{earlier.year + 400}-{earlier.month.zero_pad(2)}-{earlier.day.zero_pad(2)}"
}

const days_in_400_years = 146_097

test date {
  0         => "1970-01-01"
  2_932_896 => "9999-12-31"
  2_932_897 => "10000-01-01"
  2_932_956 => "10000-02-29"
}

pub fn stripe(ladder: Ladder, width: Width) -> Text { "{width}+{ladder.parity}" }
pub fn percent(share: F64) -> Text { "{(100.0 * share).to_fixed(1)}%" }
pub fn rate(share: F64) -> Text { "{(100.0 * share).to_fixed(2)}%" }

// This takes a float because a fleet's totals can be too large for an Int.
pub fn size(bytes: F64) -> Text {
  if bytes.abs() < 999.5 { return "{bytes.to_fixed(0)} B" }
  var scaled = bytes / 1000.0, unit = "kB"
  for larger in ["MB", "GB", "TB", "PB", "EB", "ZB"] {
    if scaled.abs() < 999.95 { break }
    scaled /= 1000.0
    unit = larger
  }

  "{scaled.to_fixed(1)} {unit}"
}

test size {
  0.0       => "0 B"
  999.0     => "999 B"
  1000.0    => "1.0 kB"
  999_960.0 => "1.0 MB"
  -2.5e15   => "-2.5 PB"
  3e22      => "30.0 ZB"
}

pub table drop_note(reason: Drop) -> Str {
  :too_few_drives     => "abandoned: too few drives"
  :too_little_history => "abandoned: too little history"
  :forecast_worsened  => "abandoned: the forecast worsened"
}

// The note on a conversion that's going ahead.
pub fn purpose(from: Width, to: Width, days_in_hand: Int) -> Text {
  if to > from {
    "saves space"
  } else if days_in_hand == 0 {
    "due at once"
  } else {
    "due in {days_in_hand.with_noun("day", "days")}"
  }
}
