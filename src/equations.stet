// Solves linear equations exactly, given a way to solve them roughly.
//
// Each rough solution takes some more bits off the mismatch, which is kept exactly. Once the answer
// has enough bits, its fractions can be read off.
import big

// These share a denominator, which is above zero.
pub data Fractions { numerators: List<big.Integer>, denominator: big.Integer }

const first_precision = 128  // This many bits after the point are enough for small denominators.
const float_bits = 53
const settled_bits = 20  // Rounding the unknowns to whole numbers leaves less of a mismatch.

// Each equation lists the unknowns that add up to its total, and there are as many of each. Returns
// none if `solve_roughly` is too rough.
pub fn solve(
  equations: [List<Size>],
  totals: [big.Integer],
  solve_roughly: fn([F64]) -> List<F64>,
) -> Fractions? {
  // The denominator divides the determinant, which is less than the product of these sizes.
  denominator_bits =
    equations.sum(equation => big.Integer.from_int(equation.size).magnitude.bit_length())
  var precision = first_precision
  while precision <= 4 * (denominator_bits + first_precision) {
    scaled = try solve_nearly(equations, totals.map(total => total.shl(precision)), solve_roughly)
    if fractions_near(scaled, precision) is some(found)
        and sums(equations, found.numerators) == totals.map(total => total.mul(found.denominator)) {
      return found
    }

    precision *= 2
  }

  none
}

fn sums(equations: [List<Size>], unknowns: [big.Integer]) -> List<big.Integer> {
  equations.map(equation => {
    var sum = big.Integer.from_int(0)
    for at in equation { sum = sum.add(unknowns[at]) }
    sum
  })
}

fn bit_length(numbers: [big.Integer]) -> Int {
  numbers.map(number => number.magnitude.bit_length()).max() else 0
}

// Returns whole numbers that miss each total by less than `settled_bits` bits.
fn solve_nearly(
  equations: [List<Size>],
  take mismatches: List<big.Integer>,
  solve_roughly: fn([F64]) -> List<F64>,
) -> List<big.Integer>? {
  var unknowns = List.filled(mismatches.size, big.Integer.from_int(0))
  loop {
    bits = bit_length(mismatches)
    if bits < settled_bits { return unknowns }
    shift = max(bits - float_bits, 0)
    leading =
      mismatches.map(mismatch => mismatch.shr(shift).to_float() else panic("it has 53 bits"))
    var steps = List<big.Integer>()
    for step in solve_roughly(leading) { steps.push(try big.Integer.from_float(step.round())) }
    for at, step in steps { unknowns[at] = unknowns[at].add(step.shl(shift)) }
    for at, sum in sums(equations, steps) { mismatches[at] = mismatches[at].sub(sum.shl(shift)) }
    if bit_length(mismatches) >= bits { return none }
  }
}

// The numbers have `precision` bits after the point. Returns none if the denominator would need
// more than half as many.
fn fractions_near(numbers: [big.Integer], precision: Size) -> Fractions? {
  var denominator = big.Integer.from_int(1)
  for number in numbers {
    denominator = denominator.mul(denominator_of(number.mul(denominator), precision))
    if denominator.magnitude.bit_length() > precision / 2 { return none }
  }

  half = big.Integer.from_int(1).shl(precision - 1)
  numerators = numbers.map(number => number.mul(denominator).add(half).shr(precision))
  Fractions { numerators, denominator }
}

// Follows the number's continued fraction, until a multiple of it is whole to half the precision.
fn denominator_of(number: big.Integer, precision: Size) -> big.Integer {
  var larger = big.Nat.from_u64(1).shl(precision), smaller = number.magnitude.low_bits(precision)
  var previous = big.Nat.zero(), denominator = big.Nat.from_u64(1)
  while smaller.bit_length() > precision / 2 {
    division = larger.div_rem(smaller) else panic("a number with some bits isn't zero")
    (larger, smaller) = (smaller, division.remainder)
    (previous, denominator) = (denominator, previous.add(division.quotient.mul(denominator)))
  }

  denominator.to_integer()
}
