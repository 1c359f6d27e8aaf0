// What it takes for a route to have no room. It's decided here in exact arithmetic, however the
// route was found.
//
// The evidence is a weight for each link, as it is for a conflict, but the weighted sum of the
// counts is exactly zero. If no route's weights add up to less than zero, then nothing could make
// up for traffic on a route whose weights add up to more.
import big
import ./conflict { obeys_zero_guesses }
import ./exact { units }
import ./network { Link, Network }
import ./weighting { Weighted, amounts, dot, flow_on, load, route_weights, weighted_load }

// Any traffic that gives the counts as written, and obeys the guesses of zero, leaves these routes
// empty. Route r carries flows[r] / divisor units, so this covers fractions too. A link with a
// margin may have any load at all, so it also covers all traffic within the margins.
pub spec fn stay_empty(network: Network, is_empty: [Bool]) -> Bool {
  every flows: [big.Integer], divisor: big.Integer {
    if gives_counts(network, flows, divisor) { avoids(flows, is_empty) }
  }
}

spec fn gives_counts(network: Network, flows: [big.Integer], divisor: big.Integer) -> Bool {
  divisor.value() > 0
    and flows.all(flow => flow.value() >= 0)
    and obeys_zero_guesses(network, flows)
    and network.links.all(
      link => not is_known(link) or load(link.routes, flows) == written(link) * divisor.value()
    )
}

spec fn is_known(link: Link) -> Bool { link.margin == 0.0 and link.written is not :too_long }

spec fn written(link: Link) -> Int {
  if link.count == 0.0 { return 0 }  // The prover doesn't know the digits of 0.
  if link.written is :longer(longer) { longer.value() } else { units(link.count) }
}

spec fn avoids(flows: [big.Integer], is_empty: [Bool]) -> Bool {
  every route in 0..is_empty.size {
    if is_empty[route] { flow_on(route, flows) == 0 }
  }
}

// A closed route needs no evidence.
pub proof fn closed_routes_stay_empty(network: Network) {
  claim stay_empty(network, network.closed_routes())
}

// Marks the routes that the weights leave no room for, and returns whether any of them is new.
// The weights needn't hold for a route that's already marked.
pub fn mark_empty(network: Network, group: [Weighted<big.Integer>], edit is_empty: [Bool]) -> Bool {
  require is_empty.size == network.routes.size
  claim if stay_empty(network, old is_empty) { stay_empty(network, is_empty) }

  total = weighted_count(network.links, group) else return false
  if not total.is_zero() { return false }

  weights = route_weights(network, group)
  for route, weight in weights {
    if weight.negative and not is_empty[route] { return false }
  }

  prove every flows: [big.Integer], divisor: big.Integer {
    if gives_counts(network, flows, divisor) and avoids(flows, is_empty) {
      every route in 0..weights.size { weights[route].value() == 0 or flow_on(route, flows) == 0 }
    }
  } by {
    if gives_counts(network, flows, divisor) and avoids(flows, is_empty) {
      loads_follow_counts(network, group, flows, divisor)
      dot_is_at_least_each_part(amounts(weights), flows)
    }
  }

  var is_any_new = false
  for route, weight in weights {
    if is_empty[route] or weight.is_zero() { continue }
    is_empty[route] = true
    is_any_new = true
  }

  is_any_new
}

// Returns none if one of the counts isn't known exactly.
fn weighted_count(links: [Link], group: [Weighted<big.Integer>]) -> big.Integer? {
  claim if result is some(total) {
    are_known(links, group) and total.value() == group.sum(member => share(links, member))
  }

  var total = big.Integer.from_int(0)
  for at, member in group {
    invariant total.value() == group[..at].sum(done => share(links, done))

    total = total.add(member.weight.mul(try links[member.link].exact_count()))
  }

  total
}

spec fn are_known(links: [Link], group: [Weighted<big.Integer>]) -> Bool {
  group.all(member => member.link < links.size and is_known(links[member.link]))
}

spec fn share(links: [Link], member: Weighted<big.Integer>) -> Int {
  if member.link < links.size { member.weight.value() * written(links[member.link]) } else { 0 }
}

proof fn loads_follow_counts(
  network: Network,
  group: [Weighted<big.Integer>],
  flows: [big.Integer],
  divisor: big.Integer,
) {
  require gives_counts(network, flows, divisor), are_known(network.links, group)
  claim weighted_load(network.links, group, flows)
    == group.sum(member => share(network.links, member)) * divisor.value()

  if group.size > 0 {
    loads_follow_counts(network, group[..group.size - 1], flows, divisor)
  }
}

proof fn dot_is_at_least_each_part(weights: [Int], flows: [big.Integer]) {
  require every route in 0..weights.size { weights[route] * flow_on(route, flows) >= 0 }
  claim dot(weights, flows) >= 0
  claim every route in 0..weights.size {
    dot(weights, flows) >= weights[route] * flow_on(route, flows)
  }

  if weights.size > 0 {
    dot_is_at_least_each_part(weights[..weights.size - 1], flows)
  }
}
