// The evidence for a conflict, or for a lack of room, is a weight for each of some links. This has
// the sums that both kinds need.
import big
import ./network { Link, Network }

// A link's position in the network, and its weight.
pub data Weighted<W> { link: Size, weight: W }

pub fn weighted<W: Copy>(links: [Size], weights: [W]) -> List<Weighted<W>> {
  List.filled_by(weights.size, at => Weighted { link: links[at], weight: weights[at] })
}

// A conflict's weights are rounded to Ints, which are much faster to add up along a million routes.
// Those for a lack of room have to be exact, and can be of any size.
pub trait Whole: Copy + Owned {
  spec amount(self) -> Int

  nothing() -> Self
    claim result.amount() == 0

  plus(self, other: Self) -> Self
    claim result.amount() == @amount() + other.amount()
}

pub Int is Whole {
  spec fn amount(self) -> Int { self }
  fn nothing() -> Int { 0 }
  fn plus(self, other: Int) -> Int { self + other }
}

pub big.Integer is Whole {
  spec fn amount(self) -> Int { @value() }
  fn nothing() -> big.Integer { big.Integer.from_int(0) }
  fn plus(self, other: big.Integer) -> big.Integer { @add(other) }
}

// Returns the sum of the weights along each route.
pub fn route_weights<W: Whole>(network: Network, group: [Weighted<W>]) -> List<W> {
  claim result.size == network.routes.size
  claim every flows: [big.Integer] {
    dot(amounts(result), flows) == weighted_load(network.links, group, flows)
  }

  var weights = List.filled(network.routes.size, W.nothing())
  for at, member in group {
    invariant every flows: [big.Integer] {
      dot(amounts(weights), flows) == weighted_load(network.links, group[..at], flows)
    }

    add_along(edit weights, network.links[member.link].routes, member.weight)
  }

  weights
}

fn add_along<W: Whole>(edit weights: [W], routes: [Size], weight: W) {
  claim every flows: [big.Integer] {
    dot(amounts(weights), flows)
      == dot(amounts(old weights), flows) + weight.amount() * load(routes, flows)
  }

  for route in routes {
    spec before = amounts(weights)
    weights[route] = weights[route].plus(weight)
    prove every flows: [big.Integer] {
      dot(amounts(weights), flows) == dot(before, flows) + weight.amount() * flow_on(route, flows)
    } by {
      dot_after_change(before, amounts(weights), route, flows)
    }
  }
}

pub spec fn amounts<W: Whole>(weights: [W]) -> [Int] { weights.map(weight => weight.amount()) }

pub spec fn weighted_load<W: Whole>(
  links: [Link],
  group: [Weighted<W>],
  flows: [big.Integer],
) -> Int {
  group.sum(member => load_share(links, member, flows))
}

spec fn load_share<W: Whole>(links: [Link], member: Weighted<W>, flows: [big.Integer]) -> Int {
  if member.link < links.size {
    member.weight.amount() * load(links[member.link].routes, flows)
  } else {
    0
  }
}

// Flows are big integers because `every` only gives an Int 64 bits, and one vehicle is 1e400 units.
pub spec fn flow_on(route: Int, flows: [big.Integer]) -> Int {
  if flows.get(route) is some(flow) { flow.value() } else { 0 }
}

pub spec fn load(routes: [Size], flows: [big.Integer]) -> Int {
  routes.sum(route => flow_on(route, flows))
}

pub spec fn dot(weights: [Int], flows: [big.Integer]) -> Int {
  last = weights.last() else return 0
  dot(weights[..weights.size - 1], flows) + last * flow_on(weights.size - 1, flows)
}

proof fn dot_after_change(before: [Int], after: [Int], route: Int, flows: [big.Integer]) {
  require 0 <= route < before.size, after.size == before.size
  require every other in 0..before.size { other == route or after[other] == before[other] }
  claim dot(after, flows)
    == dot(before, flows) + (after[route] - before[route]) * flow_on(route, flows)

  last = before.size - 1
  if route < last {
    dot_after_change(before[..last], after[..last], route, flows)
  }
}
