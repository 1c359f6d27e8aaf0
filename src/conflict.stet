// What it takes for links to conflict. It's decided here in exact arithmetic, however the links
// were found.
//
// The evidence is a weight for each link. If the weights along every route add up to zero or more,
// any traffic makes the weighted sum of the links' loads zero or more. So if the weighted sum of
// their counts is below zero, no traffic gives those counts. By Farkas' lemma, every conflict has
// such weights. A count with a margin is taken at whichever edge makes that sum highest.
part farkas

import big
import ./exact { units }
import ./network { Link, Network }
import ./weighting { Weighted, amounts, dot, flow_on, load, route_weights, weighted_load }

// How far beyond its margin a link's load may be, in parts per hundred million of its count.
pub table Allowance | parts: Int {
  exact             | 0
  tolerance         | 1
}

const parts_in_whole = 100_000_000

pub fn Allowance.fraction(self) -> F64 { F64(@parts) / F64(parts_in_whole) }

// Unlike a Weighted, this holds the link itself, so that a Conflict's claim needs no network.
pub data Term { link: Link, weight: Int }

// Only `check` makes one. `empty_routes` are the routes with a guess of zero that it depends on.
pub type Conflict {
  pub readonly terms: List<Term>,
  pub readonly empty_routes: List<Size>,
  pub readonly allowance: Allowance,
}
  // No traffic brings all of these links within their margins, plus the allowance. Route r carries
  // flows[r] / divisor units, so this covers fractions too.
  claim every flows: [big.Integer], divisor: big.Integer {
    if divisor.value() > 0 and is_traffic(flows, @empty_routes) {
      @terms.any(term => not is_within(term.link, flows, divisor, @allowance))
    }
  }

// The conflict's links, with their counts and routes, and its guesses of zero are the network's.
pub spec fn is_in(found: Conflict, network: Network) -> Bool {
  found.terms.all(term => has_link(network, term.link))
    and found.empty_routes.all(route => has_zero_guess(network, route))
}

pub spec fn has_link(network: Network, link: Link) -> Bool {
  any own in network.links { identical(own, link) }
}

spec fn has_zero_guess(network: Network, route: Int) -> Bool {
  network.routes.get(route) is some(own) and own.guess == 0.0
}

// No traffic that obeys the guesses of zero comes within every margin, plus 1e-8 of the count.
pub spec fn has_no_fit(network: Network) -> Bool {
  every flows: [big.Integer], divisor: big.Integer {
    if divisor.value() > 0
        and flows.all(flow => flow.value() >= 0)
        and obeys_zero_guesses(network, flows) {
      network.links.any(link => not is_within(link, flows, divisor, :tolerance))
    }
  }
}

pub spec fn obeys_zero_guesses(network: Network, flows: [big.Integer]) -> Bool {
  every route in 0..network.routes.size {
    if has_zero_guess(network, route) { flow_on(route, flows) == 0 }
  }
}

// Returns a Conflict if the weights show that no traffic comes within the margins and allowance.
pub fn check(network: Network, group: [Weighted<Int>], allowance: Allowance) -> Conflict? {
  claim if result is some(found) {
    identical(found.terms, terms_of(network, group))
      and found.allowance == allowance
      and every route in found.empty_routes {
        route < network.routes.size and network.routes[route].guess == 0.0
      }
  }

  weights = route_weights(network, group)
  var empty_routes = List<Size>()
  for route, weight in weights {
    if weight >= 0 { continue }
    if network.routes[route].guess != 0.0 { return none }
    empty_routes.push(route)
  }

  terms = terms_of(network, group)
  if highest_total(terms, allowance).compare(big.Integer.from_int(0)) >= 0 { return none }

  // Any traffic has a weighted load of zero or more, and loads within the allowance have less.
  prove every flows: [big.Integer], divisor: big.Integer {
    if divisor.value() > 0 and is_traffic(flows, empty_routes) {
      terms.any(term => not is_within(term.link, flows, divisor, allowance))
    }
  } by {
    if divisor.value() > 0 and is_traffic(flows, empty_routes) {
      dot_is_nonnegative(amounts(weights), flows, empty_routes)
      some_link_is_off(terms, flows, divisor, allowance)
    }
  }

  Conflict { terms, empty_routes, allowance }
}

fn terms_of(network: Network, group: [Weighted<Int>]) -> List<Term> {
  claim every flows: [big.Integer] {
    load_of_terms(result, flows) == weighted_load(network.links, group, flows)
  }

  group.map(member => Term { link: network.links[member.link], weight: member.weight })
}

// Returns the highest weighted sum of loads that the allowance admits, times `parts_in_whole`.
fn highest_total(terms: [Term], allowance: Allowance) -> big.Integer {
  claim result.value() == terms.sum(term => highest_share(term, allowance))

  var total = big.Integer.from_int(0)
  for at, term in terms {
    invariant total.value() == terms[..at].sum(done => highest_share(done, allowance))

    parts = parts_in_whole + term.weight.sign() * allowance.parts
    total = total.add(exact.to_units(term.link.count).mul_int(term.weight).mul_int(parts))
    margin = exact.to_units(term.link.margin)
    total = total.add(margin.mul_int(term.weight.abs()).mul_int(parts_in_whole))
  }

  total
}
