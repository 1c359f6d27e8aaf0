// Exact arithmetic on the decimal numbers that floats print as. So 0.1 and 0.2 add up to 0.3, as
// they don't in floating point.
import big

// Every float prints as a whole number of 1e-400.
const unit_places = 400

// The value of a finite number's printed digits, in units of 1e-400.
pub spec fn units(number: F64) -> Int {
  (digits, exponent) = number.decimal_digits() else return 0
  digits * big.power(10, exponent + 400)
}

pub fn to_units(number: F64) -> big.Integer {
  claim result.value() == units(number)

  (digits, exponent) = number.decimal_digits() else panic("the number is finite")
  big.Integer.from_int(10).pow(exponent + unit_places).mul_int(digits)
}

// Returns the float that's nearest to the exact quotient.
pub fn ratio(dividend: big.Integer, divisor: big.Integer) -> F64 {
  dividend.divide_to_float(divisor) else panic("the quotient is within a float's range")
}

pub fn from_units(amount: big.Integer) -> F64 { ratio(amount, to_units(1.0)) }

pub fn add(first: F64, second: F64) -> F64 { from_units(to_units(first).add(to_units(second))) }

pub fn percent_of(percent: F64, whole: F64) -> F64 {
  ratio(to_units(percent).mul(to_units(whole)), to_units(100.0).mul(to_units(1.0)))
}

// Returns the value of an Amount's text in units, or none if that isn't a whole number.
pub fn read_units(word: Str) -> big.Integer? {
  lowercase = word.lower_ascii()
  (mantissa, exponent) = lowercase.trim_chars(ascii_set("+-")).cut('e')
  (whole, fraction) = mantissa.cut('.')
  digits = whole + (fraction else "")
  first = digits.bytes.find_where(digit => digit != '0') else return big.Integer.from_int(0)
  significant = digits.trim_chars("0")
  shift = try (exponent else "0").to_int()
  places = try Size.of(unit_places + shift + whole.size - first - significant.size)
  big.Integer.from_int(10).pow(places).mul(try big.Integer.parse_decimal(significant))
}

pub spec fn are_finite(numbers: [F64], positions: [Size]) -> Bool {
  every at in positions {
    at < numbers.size and numbers[at].decimal_digits() is not none
  }
}

pub spec fn units_at(numbers: [F64], positions: [Size]) -> Int {
  positions.sum(at => units(numbers.get(at) else 0.0))
}

// The digits of some numbers that have the same exponent, added up.
data Column { places: Size, digits: i128 }

spec fn column_units(column: Column) -> Int { column.digits * big.power(10, column.places) }

// Returns the sum of the numbers at these positions, or none if one of them isn't finite.
pub fn sum_at(numbers: [F64], positions: [Size]) -> big.Integer? {
  claim (result is not none) == are_finite(numbers, positions)
  claim if result is some(total) { total.value() == units_at(numbers, positions) }

  // There are seldom more than a few exponents, so little of the work is on big integers.
  var columns = List<Column>()
  for done, at in positions {
    invariant columns.sum(column => column_units(column)) == units_at(numbers, positions[..done])

    (digits, exponent) = try numbers[at].decimal_digits()
    places = exponent + unit_places
    match columns.find_where(column => column.places == places) {
      some(found) => columns[found].digits += digits
      none => columns.push(Column { places, digits })
    }
  }

  var total = big.Integer.from_int(0)
  for done, column in columns {
    invariant total.value() == columns[..done].sum(earlier => column_units(earlier))

    total = total.add(
      big.Integer.from_int(10).pow(column.places).mul(big.Integer.from_i128(column.digits))
    )
  }

  total
}
