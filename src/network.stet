// The roads that were counted, and the trips that use them.

// A count or a starting guess. The range leaves scaling room to multiply and divide these without
// overflow.
pub type Amount = F64 where it == 0.0 or 1e-30 <= it <= 1e30

pub data Route { origin: Text, destination: Text, guess: Amount? = none }

// A counted link. `routes` has the position in the network of each route that crosses it.
pub data Link { name: Text, count: Amount, routes: List<Size> = [] }

// Links without a count say nothing about the flows, so they aren't kept.
pub data Network { links: List<Link>, routes: List<Route> }
  where every link in links {
    every route in link.routes { route < routes.size }
  }
