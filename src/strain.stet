// Hints for the searches, from how hard scaling still pulls at each link. They choose when and
// where to look, and no verdict rests on them.
import ./balance
import ./conflict { Allowance }
import ./fit
import ./network { Network }
import ./scaling { State }

// In the test for a deadlock, a flow that grows by less than the first fraction in a sweep may only
// be doing so by rounding. A pull has to be far more than that to count.
const rounding_growth = 1e-12
const faded_pull = 1e-9

// Returns the logarithm of the factor that the next sweep would apply for each link.
fn next_pulls(network: Network, state: State) -> List<F64> {
  var trial = copy state.flows, pulls = List<F64>()
  for at, link in network.links {
    routes = state.open_routes[at]
    log_factor = state.log_factors[at]
    load = fit.load(link, trial)
    target = balance.target(link, load, log_factor)
    pulls.push(if target == 0.0 { 0.0 } else { -(load / target).ln() })
    if scaling.step_for(link, routes, trial, log_factor) is some(step) {
      step.apply(routes, edit trial)
    }
  }

  pulls
}

// Returns whether the links keep undoing each other's work, in a way that only a conflict explains.
//
// Weight each link by its pull. For any traffic, the weighted sum of the loads is also the sum of
// each flow times its route's growth in a sweep. So it's a deadlock if the counts ask for a larger
// sum than the routes that still grow could give. This is in floating point, and only a hint.
pub fn is_deadlocked(network: Network, state: State) -> Bool {
  var pulls = next_pulls(network, state)
  for edit pull in pulls {
    if pull.abs() < faded_pull or not pull.is_finite() { pull = 0.0 }
  }

  var growths = List.filled(state.flows.size, 0.0)
  for at, link in network.links {
    for route in link.routes {
      if state.flows[route] > 0.0 { growths[route] += pulls[at] }
    }
  }

  var asked = 0.0, given = 0.0
  for at, link in network.links {
    leeway = link.margin + Allowance.tolerance.fraction() * link.count
    asked += pulls[at] * link.count - pulls[at].abs() * leeway
    fastest = link.routes.map(route => growths[route]).max() else 0.0
    if fastest > rounding_growth { given += fastest * (link.count + leeway) }
  }

  asked > given
}

// Returns how hard the next sweep would pull at each link, as the size of its factor's logarithm.
// Links that conflict keep undoing each other's work, so theirs stay large while others fade.
fn strains_of(network: Network, state: State) -> List<F64> {
  var strains = next_pulls(network, state).map(pull => pull.abs())
  var route_strains = List.filled(state.flows.size, 0.0)
  for at, link in network.links {
    for route in link.routes {
      route_strains[route] = max(route_strains[route], strains[at])
    }
  }

  // A zero count wins at once and never pulls again, so it's judged by the links that it starves.
  for at, link in network.links {
    if link.count == 0.0 {
      strains[at] = link.routes.map(route => route_strains[route]).max() else 0.0
    }
  }

  strains
}

// Returns the positions of up to `count` links, with the most strained first.
pub fn most_strained(network: Network, state: State, count: Size) -> List<Size> {
  claim result.size <= count

  strains = strains_of(network, state)
  var links = List.filled_by(strains.size, link => Size(link))
  links.sort_by(link => -strains[link])
  links.truncate(count)
  links
}
