import ./samples { network_of, two_links, with_margins }

// Returns the routes that are known to be empty once these weights have been tried.
fn emptied_by(network: Network, weights: [Int]) -> List<Bool> {
  group = List.filled_by(weights.size, link => Weighted {
    link,
    weight: big.Integer.from_int(weights[link]),
  })

  before = network.closed_routes()
  var is_empty = copy before
  has_marked = mark_empty(network, group, edit is_empty)
  expect has_marked == (is_empty != before)
  is_empty
}

test "accepts weights that leave no room for a route" {
  expect emptied_by(two_links("500", "500"), [1, -1]) == [false, true]
  network = network_of([0.3, 0.1, 0.2], [0b011, 0b101, 0b001], [1.0; 3])
  expect emptied_by(network, [2, -2, -2]) == [false, false, true]
}

test "no weights empty a route that has any room at all" {
  first = each("501", "500.0000000000001", "500.00000000000000000001", "500.{"0".repeat(400)}1")
  expect emptied_by(two_links(first, "500"), [each(-2..3), each(-2..3)]) == [false, false]
}

test "the weights have to hold for every route that may carry traffic" {
  paths = [0b11, 0b01, 0b10]
  expect emptied_by(network_of([5.0, 5.0], paths, [1.0; 3]), [1, -1]) == [false, false, false]
  expect emptied_by(network_of([5.0, 5.0], paths, [1.0, 1.0, 0.0]), [1, -1]) == [false, true, true]
}

test "a guess or a count of zero needs no evidence" {
  network = network_of([5.0, 0.0], [0b01, 0b11, 0b01], [1.0, 1.0, 0.0])
  expect network.closed_routes() == [false, true, true]
}

test "no weights empty a route that a margin leaves room for" {
  network = with_margins(two_links("500", "500"), each([1e-30, 0.0], [0.0, 1e-30]))
  expect emptied_by(network, [each(-2..3), each(-2..3)]) == [false, false]
}
