expect decimal_text(12_500, 3) == "12.5"
expect decimal_text(12_000, 3) == "12"
expect decimal_text(12_000, 3, least: 2) == "12.00"
expect decimal_text(12_021, 3, least: 1) == "12.021"
expect decimal_text(-5, 1) == "-0.5"
expect decimal_text(100, 0) == "100"

expect read_decimal(" 1.5 ", 2) == 150
expect read_decimal("-3", 0) == -3
expect read_decimal("1.25", 1) is none
expect read_decimal("", 1) is none
expect read_decimal("two", 1) is none

test "a number reads back as it was written" (units: i32) {
  places = each(0..=3)
  expect read_decimal(decimal_text(units, places), places) == Int(units)
}
