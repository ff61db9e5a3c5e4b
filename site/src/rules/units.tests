expect decimal_text(12_500, 3) == "12.5"
expect decimal_text(12_000, 3) == "12"
expect decimal_text(12_000, 3, least: 2) == "12.00"
expect decimal_text(12_021, 3, least: 1) == "12.021"
expect decimal_text(-5, 1) == "-0.5"
expect decimal_text(100, 0) == "100"

expect read_decimal(" 1.5 ", 2) == 150
expect read_decimal("-3", 0) == -3
expect read_decimal("1.25", 1) is none
expect read_decimal("", 1) is none
expect read_decimal("two", 1) is none

test "a number reads back as it was written" (units: i32) {
  places = each(0..=3)
  expect read_decimal(decimal_text(units, places), places) == Int(units)
}

test "a number with commas between its thousands is never read as another" (thousands: i16) {
  (number, places) = (Int(thousands) * each(1, 10, 100, 1000), each(0..=3))
  if read_entry(" {number.with_commas()} ", places) is some(units) {
    expect units == number * Int(10).pow(places)
  }
}

test "a comma that can only be a point is read as one" (units: i16) {
  places = each(0..=2)
  expect read_entry(decimal_text(units, places).replace(".", ","), places) == Int(units)
}

expect read_entry("0,125", 3) == 125
expect read_entry("1.125", 3) == 1125
