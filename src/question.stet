// Puts a question about some of a network's links in the solver's terms.
import ./conflict { Allowance }
import ./network { Network }
import ./simplex { Solver }

// Could any traffic bring the links within their margins, plus the allowance? If
// `obeys_zero_guesses` is true, a route with a guess of zero can't be used.
pub data Question { allowance: Allowance, obeys_zero_guesses: Bool }

// Returns each way in which a usable route crosses these links, as positions in `links`.
pub fn Question.paths(self, network: Network, links: [Size]) -> List<List<Size>> {
  var paths = Map<Size, List<Size>>()
  for position, link in links {
    for route in network.links[link].routes {
      if @obeys_zero_guesses and network.routes[route].guess == 0.0 { continue }
      paths.get_or_insert(route, []).push(position)
    }
  }

  Set.of(paths.values()).keys()
}

pub fn Question.solver(
  self,
  network: Network,
  links: [Size],
  take paths: List<List<Size>>,
  take waiting: List<List<Size>> = [],
) -> Solver {
  Solver(
    links.map(link => F64(network.links[link].count)),
    links.map(link => F64(network.links[link].margin)),
    paths,
    tolerance: @allowance.fraction(),
    waiting,
  )
}
