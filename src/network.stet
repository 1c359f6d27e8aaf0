// The roads, their counts, and the trips that use them.
import big
import ./exact

// A count or a starting guess. The range leaves scaling room to multiply and divide these without
// overflow.
pub type Amount = F64 where it == 0.0 or 1e-30 <= it <= 1e30

pub fn read_amount(word: Str) -> Amount? {
  number = try word.to_float()

  // A number such as 1e-999 is rounded to zero, which would close routes that should be open.
  (digits, _) = word.lower_ascii().cut('e')
  if number == 0.0 and digits.bytes.any(digit => digit is '1'..='9') { return none }

  // Adding zero turns -0 into 0.
  Amount.of(number + 0.0)
}

// The size of a margin. A percentage of an Amount can be smaller than any Amount.
pub type Vehicles = F64 where 0.0 <= it <= 1e30

pub data Route { origin: Text, destination: Text, guess: Amount? = none }

// The digits that a count was written with, which may be more than a float can hold.
pub type Written =
  | as_printed
  | longer(units: big.Integer)  // These are the units of exact.stet.
  | too_long                    // It isn't a whole number of them.

// A counted link. `routes` has the position in the network of each route that crosses it.
pub data Link {
  name: Text,
  count: Amount,
  margin: Vehicles = 0.0,  // How far the load may be from the count.
  routes: List<Size> = [],
  written: Written = :as_printed,
  is_margin_ignored: Bool = false,  // It was given one, but counted 0.
} where count != 0.0 or (margin == 0.0 and written is :as_printed)

pub fn Link.has_margin(self) -> Bool { @margin != 0.0 }

// Returns the count as it was written, in units, unless a margin says that it may be off.
pub fn Link.exact_count(self) -> big.Integer? {
  if @has_margin() { return none }
  if @count == 0.0 { return big.Integer.from_int(0) }
  match @written {
    :as_printed => exact.to_units(@count)
    :longer(units) => units
    :too_long => none
  }
}

// All that the fit is given. Links without a count say nothing about the flows, and are left out.
pub data Network { links: List<Link>, routes: List<Route> }
  where every link in links {
    every route in link.routes { route < routes.size }
  }

pub fn Network.has_margins(self) -> Bool { @links.any(link => link.has_margin()) }

// A route is *closed* if its guess is 0 or it crosses a link that counted 0, and otherwise *open*.
pub fn Network.closed_routes(self) -> List<Bool> {
  claim result.size == @routes.size
  claim every route, is_closed in result {
    is_closed
      == (@routes[route].guess == 0.0
        or @links.any(link => link.count == 0.0 and link.routes.has(route)))
  }

  var is_closed = @routes.map(route => route.guess == 0.0)
  for link in @links {
    if link.count != 0.0 { continue }
    for route in link.routes { is_closed[route] = true }
  }

  is_closed
}

// Returns this network with a guess of zero for each route that's marked.
pub fn Network.without(self, is_empty: [Bool]) -> Network {
  claim identical(result.links, @links) and result.routes.size == @routes.size
  claim every at, route in result.routes {
    if is_empty[at] { route.guess == 0.0 } else { identical(route, @routes[at]) }
  }

  routes = List.filled_by(@routes.size, at => {
    if is_empty[at] { Route { ..@routes[at], guess: 0.0 } } else { @routes[at] }
  })

  Network { links: @links, routes }
}

pub type DeclaredLink =
  | counted(position: Size)        // This is its position in the network.
  | uncounted(passes: List<Size>)  // A route's position is here once for each time that it passes.

// All that the input says. `declared` has every link by its name, in the input's order.
pub data Survey { network: Network, declared: Map<Text, DeclaredLink> }
