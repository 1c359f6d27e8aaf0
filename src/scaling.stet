// Iterative maximum-entropy scaling.
import ./fit { Flow }
import ./network { Link, Network }

// A route that has no guess starts here.
const default_guess = 1.0

// Returns the guesses, with zero for each route over a link that counted zero.
pub fn starting_flows(network: Network) -> List<Flow> {
  claim result.size == network.routes.size and fit.obeys_zero_counts(network.links, result)

  var flows = List.filled_by(
    network.routes.size,
    route => Flow(network.routes[route].guess else default_guess),
  )
  for link in network.links {
    if link.count != 0.0 { continue }
    for route in link.routes { flows[route] = 0.0 }
  }

  flows
}

// Scales the flows to each link's count in turn.
pub fn sweep(network: Network, edit flows: [Flow]) {
  claim every route in 0..flows.size {
    if (old flows)[route] == 0.0 { flows[route] == 0.0 }
  }

  for link in network.links { scale(link, edit flows) }
}

// Returns how hard the next sweep would pull at each link, as the size of its factor's logarithm.
// Links that conflict keep undoing each other's work, so theirs stay large while others fade.
pub fn strains(network: Network, flows: [Flow]) -> List<F64> {
  var trial = copy flows, strains = List<F64>(), route_strains = List.filled(flows.size, 0.0)
  for link in network.links {
    strain = if link.count == 0.0 { 0.0 } else { (fit.load(link, trial) / link.count).ln().abs() }
    strains.push(strain)
    for route in link.routes { route_strains[route] = max(route_strains[route], strain) }
    scale(link, edit trial)
  }

  // A zero count wins at once and never pulls again, so it's judged by the links that it starves.
  for at, link in network.links {
    if link.count == 0.0 {
      strains[at] = link.routes.map(route => route_strains[route]).max() else 0.0
    }
  }

  strains
}

fn scale(link: Link, edit flows: [Flow]) {
  claim every route in 0..flows.size {
    if (old flows)[route] == 0.0 { flows[route] == 0.0 }
  }

  var total = 0.0
  for route in link.routes { total += flows[route] }

  // No factor can change flows that are all zero.
  if total == 0.0 { return }

  // Dividing first gives a share of at most 1, where count / total could overflow.
  for route in link.routes { flows[route] = flows[route] / total * link.count }
}
