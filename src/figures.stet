// The numbers that the tables and the summary print.
import ./exact
import ./fit { Flow }
import ./network { Link, Network }

// What's printed for a route's flow, or for the load on a link with no count. One that's `guessed`
// or `unknown` includes traffic that no counter sees.
pub type Figure = estimated(F64) | guessed(F64) | unknown

pub fn Figure.number(self) -> F64? {
  match self {
    :estimated(number) | :guessed(number) => number
    :unknown => none
  }
}

// A run's flows, finished or not, with the figure for each route. The table and the summary share
// one, so they can't disagree about which routes were estimated.
pub type Figures { pub readonly flows: [Flow], pub readonly by_route: List<Figure> }

pub fn Figures.new(network: Network, flows: [Flow]) -> Figures {
  Figures { flows, by_route: route_figures(network, flows) }
}

// For a route that no counter sees, `flows` only has where scaling started, so it's ignored.
fn route_figures(network: Network, flows: [Flow]) -> List<Figure> {
  claim result.size == network.routes.size
  claim every route, figure in result {
    (figure is :estimated(_)) == network.links.any(link => link.routes.has(route))
  }

  is_counted = counted_routes(network)
  List.filled_by(network.routes.size, route => {
    if is_counted[route] { return Figure.estimated(flows[route]) }
    if network.routes[route].guess is some(guess) { Figure.guessed(guess) } else { Figure.unknown }
  })
}

fn counted_routes(network: Network) -> List<Bool> {
  // A route is taken for an estimate just when some counter sees it.
  claim result.size == network.routes.size
  claim every route in 0..result.size {
    result[route] == network.links.any(link => link.routes.has(route))
  }

  var is_counted = List.filled(network.routes.size, false)
  for link in network.links {
    for route in link.routes { is_counted[route] = true }
  }

  is_counted
}

pub fn total(figures: [Figure]) -> Figure {
  // A load is blank just when one of its flows is.
  claim (result is :unknown) == figures.any(figure => figure is :unknown)

  // It's taken for an estimate just when all of its traffic was estimated.
  claim (result is :estimated(_))
    == figures.all(figure => figure is :estimated(_) or figure.number() == 0.0)

  if figures.any(figure => figure is :unknown) { return :unknown }
  numbers = figures.filter_map(figure => figure.number())
  sum = printed_sum(numbers, List.filled_by(numbers.size, at => Size(at)))

  // A guess of 0 says that nobody makes the trip, so it leaves nothing in doubt.
  has_guess = figures.any(figure => figure is :guessed(guess) and guess != 0.0)
  if has_guess { :guessed(sum) } else { :estimated(sum) }
}

pub fn printed_load(link: Link, flows: [Flow]) -> F64 { printed_sum(flows, link.routes) }

// Adds up the printed digits of the flows at these positions, as someone who checked would.
fn printed_sum(flows: [F64], positions: [Size]) -> F64 {
  exact.from_units(exact.sum_at(flows, positions) else panic("scaling keeps flows finite"))
}

pub fn difference(link: Link, load: F64) -> F64 { exact.add(load, -link.count) }
