// Surveys that are drawn from a seed, for the other tests to use. Their counts can all be true.
import random
import ./network { Link, Network }
import ./samples { counts_of, crosses, network_of, with_margins }

// Returns a network whose maximum-entropy flows are known, those flows, and the factors that were
// chosen. Some guesses are zero, and so are some factors, which makes their links' counts zero.
fn survey_with_factors(seed: u64, link_count: Int) -> (Network, List<F64>, List<F64>) {
  var rng = random.new(seed), paths = List<Int>(), guesses = List<F64>(), flows = List<F64>()
  factors =
    List.filled_by(link_count, _ => if rng.below(10) == 0 { 0.0 } else { 0.5 + 2.0 * rng.float() })
  for _ in 0..4 * link_count {
    var path = 0
    for _ in 0..rng.below(5) { path |= 1 << rng.below(link_count) }
    guess = F64(rng.below(6))
    var flow = guess
    for link, factor in factors {
      if crosses(path, link) { flow *= factor }
    }

    paths.push(path)
    guesses.push(guess)
    flows.push(flow)
  }

  (network_of(counts_of(link_count, paths, flows), paths, guesses), flows, factors)
}

pub fn survey_with_answer(seed: u64, link_count: Int) -> (Network, List<F64>) {
  (network, flows, _) = survey_with_factors(seed, link_count)
  (network, flows)
}

// Gives about two links in three a margin, and moves their counts to where the chosen factors are
// the ones that the margins ask for.
pub fn survey_with_margins(seed: u64, link_count: Int) -> (Network, List<F64>) {
  var rng = random.new(seed), (network, flows, factors) = survey_with_factors(seed, link_count)
  for at, factor in factors {
    if rng.below(3) == 0 { continue }
    load = network.links[at].count
    margin = load * (0.05 + 1.5 * rng.float())
    difference = margin * (1.0 - factor) / (1.0 + factor)
    network.links[at] = Link { ..network.links[at], count: load - difference, margin }
  }

  (network, flows)
}

// Counts some whole traffic, in which half of the routes are unused, and gives no guesses. The
// first link has a margin, and so does each other that isn't among `exact_links`. Those links'
// counts are a little off.
pub fn survey_without_guesses(seed: u64, link_count: Int, exact_links: Int) -> Network {
  var rng = random.new(seed), paths = List<Int>(), flows = List<F64>()
  for route in 0..2 * link_count {
    var path = 1 << (route % link_count)
    for _ in 0..rng.below(4) { path |= 1 << rng.below(link_count) }
    paths.push(path)
    flows.push(F64(rng.below(2) * rng.below(1000)))
  }

  var counts = counts_of(link_count, paths, flows), margins = List.filled(link_count, 0.0)
  for at in 0..link_count {
    if at > 0 and crosses(exact_links, at) { continue }
    margins[at] = F64(10 + rng.below(200))
    counts[at] = max(counts[at] + F64(rng.below(11) - 5), 1.0)
  }

  var network = with_margins(network_of(counts, paths, flows), margins)
  for edit route in network.routes { route.guess = none }
  network
}
