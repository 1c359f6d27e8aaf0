// The level, which serves as the guess of every route that has none.
import ./exact
import ./network { Network }

// Unlike a guess, it never closes a route, and it can be smaller than any Amount.
pub type Level = F64 where it > 0.0

// A margin weighs its count against the guesses, so with margins the level has to come from the
// counts. It's the flow on every open route that would give their links the counted total.
//
// Pass the network as it was read. A route that turns out to have no room still counts as open.
pub fn level_of(network: Network) -> Level {
  claim if not network.has_margins() { result == 1.0 }

  if not network.has_margins() { return 1.0 }

  is_closed = network.closed_routes()
  var counts = exact.to_units(0.0), crossings = 0
  for link in network.links {
    open_routes = link.routes.count(route => not is_closed[route])
    if open_routes > 0 { counts = counts.add(exact.to_units(link.count)) }
    crossings += open_routes
  }

  // Then no estimate depends on the level.
  if crossings == 0 { return 1.0 }

  exact.ratio(counts, exact.to_units(1.0).mul_int(crossings))
}
