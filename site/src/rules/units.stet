// Every quantity is a whole number of a small unit, so that the rules compare exactly and a
// printed setting is never a rounded one.

pub type Centimeters = Int
pub type Microseconds = Int

// A loudness, or a change in one, in tenths of a decibel.
pub type Level = Int

pub const meter: Centimeters = 100
pub const millisecond: Microseconds = 1000
pub const decibel: Level = 10

// Writes a count of small units as a decimal, where `places` of its digits come after the point.
// Zeros at the end are dropped, down to `least` places, so nothing is ever rounded away.
pub fn decimal_text(units: Int, places: Int, least: Int = 0) -> Text {
  require 0 <= least <= places <= 3

  scale = Int(10).pow(places)
  sign = if units < 0 { "-" } else { "" }
  var fraction = if places == 0 { "" } else { (units.abs() % scale).zero_pad(places) }
  while fraction.size > least and fraction.ends_with("0") { fraction.truncate(fraction.size - 1) }

  whole = "{sign}{units.abs() / scale}"
  if fraction.is_empty() { whole } else { "{whole}.{fraction}" }
}

// The reverse of `decimal_text`. It's none for a number that has more than `places` places.
pub fn read_decimal(text: Str, places: Int) -> Int? {
  require 0 <= places <= 3

  thousandths = (try Thousandths.read(text.trim())).units
  unit = Int(10).pow(3 - places)
  if thousandths % unit == 0 { thousandths / unit } else { none }
}

type Thousandths = Decimal(3)
