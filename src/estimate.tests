import ./samples { counts_of, crosses, network_from, network_of }

fn solve(network: Network, max_sweeps: Int = 10_000) -> Estimate { estimate(network, max_sweeps) }

fn expect_fit(network: Network, expected: [F64]) {
  found = solve(network)
  expect found.verdict is :fitted
  expect found.flows.size == expected.size
  for r, flow in found.flows { expect (flow - expected[r]).abs() <= 1e-6 * expected[r] }
}

test "counts at origins and destinations give the product of their shares" {
  network = network_of([30.0, 70.0, 40.0, 60.0], [0b0101, 0b1001, 0b0110, 0b1010], [1.0; 4])
  expect_fit(network, [12.0, 18.0, 28.0, 42.0])
}

test "a count is shared in proportion to the guesses, and a missing guess is 1" {
  network =
    network_from("link a 80\nroute A B guess 3 via a\nroute A C via a\nroute A D guess 0 via a")
  expect_fit(network, [60.0, 20.0, 0.0])
}

test "a zero count closes its routes, and the others take up their traffic" {
  expect_fit(network_of([50.0, 0.0], [0b01, 0b11, 0b10], [1.0; 3]), [50.0, 0.0, 0.0])
}

test "counts and guesses can be at opposite ends of their range" {
  network = network_of([1e-30, 1e30], [0b01, 0b10, 0b01], [1e30, 1e-30, 1e-30])
  expect_fit(network, [1e-30, 1e30, 1e-90])
}

test "guesses that already fit take no sweeps" {
  expect solve(network_of([5.0], [1, 1], [2.0, 3.0]))
    == Estimate { verdict: :fitted, flows: [2.0, 3.0], sweeps: 0 }
}

type Bits = Int where 0 <= it <= 15
type Small = Int where 1 <= it <= 4

// Flows have the most entropy for their own counts exactly when each is its guess times one factor
// for each link that it crosses. So choosing the factors gives the answer without any scaling.
test "finds the maximum-entropy flows" (routes: [(Bits, Small); 6], factors: [Small; 4]) {
  paths = routes.map(((path, _)) => Int(path))
  guesses = routes.map(((_, guess)) => F64(guess))
  var flows = copy guesses
  for r, path in paths {
    for i, factor in factors {
      if crosses(path, i) { flows[r] *= F64(factor) / 2.0 }
    }
  }

  found = solve(network_of(counts_of(4, paths, flows), paths, guesses))
  expect found.verdict is :fitted
  for r, flow in found.flows { expect flow.is_near(flows[r], 1e-4) }
}

// The second route has to end up empty, and scaling only takes it there at the rate 1 / sweeps.
test "a slow run is unfinished" {
  found = solve(network_of([10.0, 10.0], [0b11, 0b01], [1.0; 2]), 500)
  expect found.verdict is :unfinished and found.sweeps == 500
}
