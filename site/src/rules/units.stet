// Every quantity is a whole number of a small unit, so that the rules compare exactly and a
// printed setting is never a rounded one.

pub type Centimeters = Int
pub type Microseconds = Int

// A loudness, or a change in one, in tenths of a decibel.
pub type Level = Int

pub const meter: Centimeters = 100
pub const millisecond: Microseconds = 1000
pub const decibel: Level = 10

spec fn is_digits(text: [u8]) -> Bool {
  every byte in text { '0' <= byte <= '9' }
}

// Whether a person would read the text as this many small units, when a whole one has `places`
// places. "12.5" and "12.500" are both 12,500 with three places.
pub spec fn reads_as(text: [u8], units: Int, places: Int) -> Bool {
  point = text.find('.') else text.size
  (whole, fraction) = (text[..point], text[min(point + 1, text.size)..])
  whole.size > 0
    and is_digits(whole)
    and is_digits(fraction)
    and fraction.size <= places
    and units == value_of_digits(whole, 10) * pow10(places) + fraction_value(fraction, places)
}

spec fn fraction_value(digits: [u8], places: Int) -> Int {
  value_of_digits(digits, 10) * pow10(places - digits.size)
}

// Writes a count of small units as a decimal, where `places` of its digits come after the point.
// Zeros at the end are dropped, down to `least` places, so nothing is ever rounded away.
pub fn decimal_text(units: Int, places: Int, least: Int = 0) -> Text {
  require 0 <= least <= places <= 3
  claim if units >= 0 { reads_as(result.bytes, units, places) }

  scale = Int(10).pow(places)
  sign = if units < 0 { "-" } else { "" }
  proof number_reads_back(units.abs() % scale, places)
  prove scale == pow10(places)
  var fraction = if places == 0 { "" } else { (units.abs() % scale).zero_pad(places) }
  while fraction.size > least and fraction.ends_with("0") {
    invariant is_digits(fraction.bytes) and fraction.size <= places
    invariant fraction_value(fraction.bytes, places) == units.abs() % scale

    fraction.truncate(fraction.size - 1)
  }

  whole = "{sign}{units.abs() / scale}"
  proof number_reads_back(units.abs() / scale, 0)

  if fraction.is_empty() { whole } else { "{whole}.{fraction}" }
}

// The reverse of `decimal_text`. It's none for a number that has more than `places` places.
fn read_decimal(text: Str, places: Int) -> Int? {
  require 0 <= places <= 3

  thousandths = (try Thousandths.read(text.trim())).units
  unit = Int(10).pow(3 - places)
  if thousandths % unit == 0 { thousandths / unit } else { none }
}

// Reads what a person has typed, in which a comma may stand for the point. It's none for an entry
// such as "1,000", whose comma could as well mark the thousands.
pub fn read_entry(text: Str, places: Int) -> Int? {
  (whole, rest) = text.trim().cut(',')
  if rest?.size == 3 and (whole.to_int() else 0) != 0 { return none }

  read_decimal(text.replace(",", "."), places)
}

type Thousandths = Decimal(3)
