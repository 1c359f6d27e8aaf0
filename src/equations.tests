fn integers(numbers: [Int]) -> List<big.Integer> {
  numbers.map(number => big.Integer.from_int(number))
}

// Each equation adds up all of the unknowns but one, so the denominator is one less than their
// count.
fn all_but_one(count: Size) -> List<List<Size>> {
  List.filled_by(count, own => List.filled_by(count, at => Size(at)).filter(at => at != own))
}

fn solve_all_but_one(totals: [F64], error: F64) -> List<F64> {
  whole = totals.sum() / F64(totals.size - 1)
  totals.map(total => (whole - total) * (1.0 + error))
}

test "finds exact fractions from a rough solution" {
  error = each(0.0, 1e-9, -0.01)
  expect solve(all_but_one(4), integers([1, 0, -5, 9]), totals => solve_all_but_one(totals, error))
    == Fractions { numerators: integers([2, 5, 20, -22]), denominator: big.Integer.from_int(3) }
}

test "gives up if the rough solution doesn't help" {
  error = each(-1.0, 5.0, F64.infinity())
  expect solve(all_but_one(4), integers([1, 0, -5, 9]), totals => solve_all_but_one(totals, error))
    is none
}

// Each group's unknowns have a different prime as their denominator. The totals cancel 2 and 5.
test "finds a denominator that takes more than the first precision" {
  primes = [2, 3, 5, 7, 11, 13, 17, 19, 23, 29, 31, 37, 41, 43, 47, 53, 59, 61, 67, 71, 73, 79]
  var equations = List<List<Size>>(), groups = List<(Int, Int)>(), product = big.Integer.from_int(1)
  for prime in primes {
    first = equations.size
    equations += all_but_one(prime + 1).map(equation => equation.map(at => Size(first + at)))
    groups.push((first, equations.size))
    product = product.mul_int(prime)
  }

  large = big.Integer.from_int(10).pow(400)
  found = solve(
    equations,
    List.filled(equations.size, large),
    totals => groups.flat_map(((first, end)) => solve_all_but_one(totals[first..end], 1e-12)),
  ) else panic("the rough solution is good")
  expect found.denominator.mul_int(10) == product
  expect found.numerators[0].mul_int(2) == large.mul(found.denominator)
}
