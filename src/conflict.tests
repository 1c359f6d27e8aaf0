import ./samples { network_of, with_margins }

fn weigh(network: Network, weights: [Int], allowance: Allowance = :tolerance) -> Conflict? {
  group = List.filled_by(weights.size, link => Weighted { link, weight: weights[link] })
  check(network, group, allowance)
}

// The first link splits into the other two.
fn fork(counts: [F64]) -> Network { network_of(counts, [0b011, 0b101], [1.0, 1.0]) }

test "accepts weights that show a conflict" {
  expect weigh(fork([100.0, 60.0, 50.0]), [1, -1, -1]) is some(found)
    and found.empty_routes.is_empty()
  expect weigh(fork([100.0, 60.0, 30.0]), [-1, 1, 1]) is not none
}

test "no weights show a conflict among counts that can be true" {
  weights = [each(-2..3), each(-2..3), each(-2..3)]
  expect weigh(fork([0.3, 0.1, 0.2]), weights, each(Allowance.all)) is none
}

test "rejects weights that some route breaks, and no weights at all" {
  expect weigh(fork([100.0, 60.0, 50.0]), [1, -2, -1]) is none
  expect weigh(fork([100.0, 60.0, 50.0]), []) is none
}

test "counts that the tolerance can just reconcile conflict only exactly" {
  expect weigh(fork([100_000_001.0, 99_999_999.0, 0.0]), [-1, 1, 1], :exact) is not none
  expect weigh(fork([100_000_001.0, 99_999_999.0, 0.0]), [-1, 1, 1]) is none
  expect weigh(fork([100_000_001.0, 99_999_998.999, 0.0]), [-1, 1, 1]) is not none
}

test "names the guesses of zero that a conflict depends on" {
  network = network_of([5.0, 0.0], [0b10, 0b01], [0.0, 0.0])
  expect weigh(network, [-1]) is some(found) and found.empty_routes == [1]
}

test "no weights show a conflict among counts that their margins just reconcile" {
  network = with_margins(fork([each(0.7, 1.5), 0.6, 0.5]), [0.1, 0.2, 0.1])
  expect weigh(network, [each(-2..3), each(-2..3), each(-2..3)], :exact) is none
}

test "accepts weights that show a conflict beyond the margins" {
  expect weigh(with_margins(fork([0.7, 0.6, 0.5]), [0.1, 0.2, 0.0999]), [1, -1, -1]) is not none
}
