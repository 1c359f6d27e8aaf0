import random
import ./model { has_traffic }
import ./samples { LargerLinkCount, counts_of, network_of, two_links }

fn empty_routes(network: Network) -> List<Bool>? {
  find_empty_routes(network, List.filled_by(network.links.size, link => Size(link)))
}

// A route has room if a millionth of a vehicle can be set aside for it. No less can be the most
// that it has room for, since determinants of 16 rows of zeros and ones are under a million.
fn has_room(counts: [Int], paths: [Int], path: Int) -> Bool {
  rest = List.filled_by(counts.size, link => counts[link] * 1_000_000 - ((path >> link) & 1))
  rest.all(count => count >= 0) and has_traffic(rest, paths, (1 << counts.size) - 1)
}

test "finds just the routes that a model has no room for" (seed: u64, link_count: LargerLinkCount) {
  var rng = random.new(seed), paths = List<Int>(), guesses = List<F64>(), flows = List<F64>()
  for _ in 0..link_count + rng.below(2 * link_count) {
    var path = 0
    for _ in 0..=rng.below(8) { path |= 1 << rng.below(link_count) }
    paths.push(path)
    guesses.push(if rng.below(20) == 0 { 0.0 } else { 1.0 })
    flows.push(if rng.below(3) == 0 { F64(1 + rng.below(9)) } else { 0.0 })
  }

  network = network_of(counts_of(link_count, paths, flows), paths, guesses)
  counts = network.links.map(link => link.count.to_int() else panic("a count is small"))
  usable_paths =
    List.filled_by(paths.size, route => if guesses[route] == 0.0 { 0 } else { paths[route] })
  is_empty = empty_routes(network) else {
    expect not has_traffic(counts, usable_paths, (1 << link_count) - 1)
    return
  }

  for route, path in paths {
    expect is_empty[route] == (guesses[route] == 0.0 or not has_room(counts, usable_paths, path))
  }
}

test "room is judged by the counts as they were written" {
  long = "0.{"3".repeat(399)}"
  expect empty_routes(two_links("{long}4", "{long}4")) == [false, true]
  expect empty_routes(two_links("{long}4", "{long}3")) == [false, false]
  expect empty_routes(two_links("{long}3", "{long}4")) is none
  expect empty_routes(two_links("{long}34", "{long}33")) is none
}

// Only the last route could carry the 1, and it has no room. Yet it's within the tolerance.
test "no route is emptied if the counts are only nearly true" {
  expect empty_routes(network_of([1e12, 1e12, 1.0], [0b011, 0b101], [1.0; 2])) is none
}
