// Finds routes that have no room. The simplex method proposes the evidence, and room.stet decides.
import big
import ./network { Network }
import ./question { Question }
import ./room
import ./weighting { weighted }

// Returns whether each route is found to stay empty, or none unless some traffic is found that
// gives the suspects exactly their counts. Rounding can make it miss routes, but never add one.
pub fn find_empty_routes(network: Network, suspects: [Size]) -> List<Bool>? {
  claim if result is some(is_empty) {
    is_empty.size == network.routes.size and room.stay_empty(network, is_empty)
  }

  var is_empty = network.closed_routes()
  proof room.closed_routes_stay_empty(network)
  links = suspects.filter(link => network.links[link].count != 0.0)
  question = Question { allowance: :exact, obeys_zero_guesses: true }

  // The solver gets every path. A sample would round differently, which could change the routes
  // that are found, and so the fit.
  var solver = question.solver(network, links, question.paths(network.without(is_empty), links))
  if not solver.find_traffic(try whole_counts(network, links)) { return none }

  // Ask for a little traffic on all of the other routes at once, until nothing is in the way.
  loop {
    loads = links.map(link => F64(network.links[link].routes.count(route => not is_empty[route])))
    weights = solver.find_obstacle(loads) else return is_empty
    group = weighted(links, weights).filter(member => not member.weight.is_zero())
    if not room.mark_empty(network, group, edit is_empty) { return is_empty }
  }
}

// Returns the smallest whole numbers in the same proportions as these counts, which aren't zero.
fn whole_counts(network: Network, links: [Size]) -> List<big.Integer>? {
  var counts = List<big.Integer>(), unit = big.Nat.zero()
  for link in links {
    count = try network.links[link].exact_count()
    unit = unit.gcd(count.magnitude)
    counts.push(count)
  }

  counts.map(
    count => (count.magnitude.div_rem(unit) else panic("no count is zero")).quotient.to_integer()
  )
}
