test "a number is a whole number of units, to its last digit" {
  expect to_units(0.0).decimal() == "0"
  expect to_units(0.1).decimal() == "1" + "0".repeat(399)
  expect to_units(1e30).decimal() == "1" + "0".repeat(430)
  expect to_units(1.0000000000000003e-30).decimal() == "10000000000000003" + "0".repeat(354)
}

// Reads a number such as 12.5 or 1.5e-7 by its text alone.
fn units_in(text: Str) -> Text {
  (mantissa, exponent) = text.cut('e')
  (whole, fraction) = mantissa.cut('.')
  power = (exponent else "0").to_int() else panic("an exponent is a number")
  digits = "{whole}{fraction else ""}" + "0".repeat(400 + power - (fraction else "").size)
  (big.Integer.parse_decimal(digits) else panic("the rest are digits")).decimal()
}

test "the digits are the ones that are printed" (number: F64) {
  if number.is_finite() { expect to_units(number).decimal() == units_in("{number}") }
}

expect sum_at([0.1, 7.0, 0.2, 25.0], [0, 2, 3]) == to_units(25.3)

test "a number's text is read exactly, however it's written" {
  expect read_units(each("12.5", "+0012.500", ".125E+2", "1250.e-2")) == to_units(12.5)
  expect read_units(each("0", "-.0", "0e99999999999999999999")) == to_units(0.0)
  expect read_units("1.{"0".repeat(399)}1{"0".repeat(9000)}") == to_units(1.0).add_int(1)
  expect read_units("1.{"0".repeat(400)}1") is none
}

expect add(0.1, 0.2) == 0.3 and add(105.1, -100.0) == 5.1 and add(7.0, -7.0).bits() == 0

test "a number comes back from its units" (number: F64) {
  if number.is_finite() { expect from_units(to_units(number)) == number }
}
