// The flows that scaling leads to.
import math
import ./drawn { survey_with_answer, survey_with_margins }
import ./estimate { expect_fit, expect_fit_to_tolerance, solve }
import ./samples {
  Bits, LinkCount, SmallFactor, counts_of, crosses, network_from, network_of, with_margins,
}

// ---- Exact counts ----

test "counts at origins and destinations give the product of their shares" {
  network = network_of([30.0, 70.0, 40.0, 60.0], [0b0101, 0b1001, 0b0110, 0b1010], [1.0; 4])
  expect_fit(network, [12.0, 18.0, 28.0, 42.0])
}

test "a count is shared in proportion to the guesses, and a missing guess is 1" {
  network =
    network_from("link a 80\nroute A B guess 3 via a\nroute A C via a\nroute A D guess 0 via a")
  expect_fit(network, [60.0, 20.0, 0.0])
}

test "a zero count closes its routes, and the others take up their traffic" {
  expect_fit(network_of([50.0, 0.0], [0b01, 0b11, 0b10], [1.0; 3]), [50.0, 0.0, 0.0])
}

test "counts and guesses can be at opposite ends of their range" {
  network = network_of([1e-30, 1e30], [0b01, 0b10, 0b01], [1e30, 1e-30, 1e-30])
  expect_fit(network, [1e-30, 1e30, 1e-90])
}

// Flows have the most entropy for their own counts exactly when each is its guess times one factor
// for each link that it crosses. So choosing the factors gives the answer without any scaling.
test "finds the maximum-entropy flows" (
  routes: [(Bits, SmallFactor); 6],
  factors: [SmallFactor; 4],
) {
  paths = routes.map(((path, _)) => Int(path))
  guesses = routes.map(((_, guess)) => F64(guess))
  var flows = copy guesses
  for r, path in paths {
    for i, factor in factors {
      if crosses(path, i) { flows[r] *= F64(factor) / 2.0 }
    }
  }

  expect_fit_to_tolerance(network_of(counts_of(4, paths, flows), paths, guesses), flows)
}

test "finds the maximum-entropy flows among zero guesses and zero counts" (
  seed: u64,
  link_count: LinkCount,
) {
  (network, flows) = survey_with_answer(seed, link_count)
  expect_fit_to_tolerance(network, flows)
}

// Takes the part of `values` that lies along each of these perpendicular unit vectors out of it.
fn remainder(take values: List<F64>, axes: [List<F64>]) -> List<F64> {
  for axis in axes {
    along = math.dot(values, axis)
    for at, edit value in values { value -= along * axis[at] }
  }

  values
}

// Returns how far the logarithms of flow / guess are from any sums of one number for each link.
fn distance_from_product_form(network: Network, flows: [F64]) -> F64 {
  used = List.filled_by(flows.size, route => Size(route)).filter(route => flows[route] > 0.0)
  var axes = List<List<F64>>()
  for link in network.links {
    rest = remainder(used.map(route => if link.routes.has(route) { 1.0 } else { 0.0 }), axes)
    length = math.dot(rest, rest).sqrt()
    if length > 1e-9 { axes.push(rest.map(value => value / length)) }
  }

  growth = used.map(route => (flows[route] / (network.routes[route].guess else 1.0)).ln())
  remainder(growth, axes).map(value => value.abs()).max() else 0.0
}

// Stopping at 1e-8 moves the factors a little, but this has to hold to within rounding.
test "each flow is its guess times a factor for each link, finished or not" (
  seed: u64,
  link_count: LinkCount,
  max_sweeps: u8,
) {
  (network, answer) = survey_with_answer(seed, link_count)
  :fitted(flows) | :unfinished(flows, _) =
    solve(network, max_sweeps).verdict else panic("these counts can be true")
  for route, flow in flows { expect (flow == 0.0) == (answer[route] == 0.0) }
  expect distance_from_product_form(network, flows) <= 1e-12
}

// ---- Margins ----

test "finds the flows whose factors are the ones that their margins ask for" (
  seed: u64,
  link_count: LinkCount,
) {
  (network, flows) = survey_with_margins(seed, link_count)
  expect_fit_to_tolerance(network, flows)
}

test "a guess that's far off is brought to the margin's edge" {
  expect_fit(with_margins(network_of([100.0], [1], [1e30]), [30.0]), [130.0])
  expect_fit(with_margins(network_of([100.0], [1], [1e-30]), [30.0]), [70.0])
  expect_fit(with_margins(network_of([0.1], [1; 3], [1e30; 3]), [1e10]), [1e10 / 3.0; 3])
}
