// Iterative maximum-entropy scaling.
import ./fit { Flow }
import ./network { Link, Network }

// A route that has no guess starts here.
const default_guess = 1.0

pub fn starting_flows(network: Network) -> List<Flow> {
  var flows = List<Flow>()
  for route in network.routes { flows.push(route.guess else default_guess) }
  flows
}

// Scales the flows to each link's count in turn.
pub fn sweep(network: Network, edit flows: [Flow]) {
  for link in network.links { scale(link, edit flows) }
}

fn scale(link: Link, edit flows: [Flow]) {
  var total = 0.0
  for route in link.routes { total += flows[route] }

  // No factor can change flows that are all zero.
  if total == 0.0 { return }

  // Dividing first gives a share of at most 1, where count / total could overflow.
  for route in link.routes { flows[route] = flows[route] / total * link.count }
}
