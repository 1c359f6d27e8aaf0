// Iterative maximum-entropy scaling.
import ./balance
import ./fit { Flow }
import ./level { Level }
import ./network { Link, Network }

// A smaller flow may have lost digits, or all of them, since its share of a count can be 1e30 times
// smaller still.
const smallest_safe_flow = 1e-270

// Flows have settled when no link with a margin would move by more than this fraction of its load.
const settled_change = 1e-8

// How the flows are kept from one sweep to the next.
pub type Method =
  | plain(floor: F64)      // No flow is between zero and the floor.
  | underflowed            // Plain, but a flow has lost digits. Any fit may not be the right one.
  | logarithms(List<F64>)  // Each flow's logarithm. It can't underflow, but is much slower.

// All that one sweep hands to the next.
pub data State {
  flows: List<Flow>,
  method: Method,
  // The logarithm of each link's factor. It's left at 0 for an exact count.
  log_factors: List<F64>,
  // For each link, the open routes that cross it. No others can add to its load.
  open_routes: List<List<Size>>,
}

// The route's flow is zero, and so is the flow that its logarithm stands for, if it has one.
pub spec fn is_empty(route: Int, state: State) -> Bool {
  state.flows.get(route) == 0.0
    and if state.method is :logarithms(logs) { has_no_logarithm(route, logs) }
}

// This allows NaN, which could never become a Flow.
spec fn has_no_logarithm(route: Int, logs: [F64]) -> Bool {
  logs.get(route) is some(log) and not (log > -F64.infinity())
}

pub spec fn keeps_zero_guesses(network: Network, state: State) -> Bool {
  every at, route in network.routes {
    if route.guess == 0.0 { is_empty(at, state) }
  }
}

fn plain_method(flows: [Flow]) -> Method {
  var floor = F64.infinity()
  for flow in flows {
    if 0.0 < flow < floor { floor = flow }
  }

  :plain(floor)
}

// Each open route starts at its guess, or else at the level.
pub fn start(network: Network, level: Level) -> State {
  claim result.flows.size == network.routes.size
    and fit.obeys_zero_counts(network.links, result.flows)
  claim fit.obeys_zero_guesses(network.routes, result.flows)

  is_closed = network.closed_routes()
  flows = List.filled_by(network.routes.size, route => {
    Flow(if is_closed[route] { 0.0 } else { network.routes[route].guess else level })
  })

  State {
    method: plain_method(flows),
    flows,
    log_factors: network.links.map(_ => 0.0),
    open_routes: network.links.map(link => link.routes.filter(route => not is_closed[route])),
  }
}

// Returns the starting flows, with the method that can't underflow.
pub fn restart(network: Network, level: Level) -> State {
  claim keeps_zero_guesses(network, result)

  // The prover can only work out a constant's logarithm.
  prove 0.0.ln() == -F64.infinity() and (-0.0).ln() == -F64.infinity()

  var state = start(network, level)
  state.method = :logarithms(state.flows.map(flow => flow.ln()))
  state
}

fn flows_of(network: Network, flow_of: fn(Int) -> Flow) -> List<Flow> {
  claim result.size == network.routes.size and fit.obeys_zero_counts(network.links, result)
  claim every route in 0..result.size {
    if flow_of(route) == 0.0 { result[route] == 0.0 }
  }

  var flows = List.filled_by(network.routes.size, flow_of)
  for link in network.links {
    if link.count != 0.0 { continue }
    for route in link.routes { flows[route] = 0.0 }
  }

  flows
}

// Scales the flows for each link in turn: to its count, or toward it if it has a margin.
pub fn sweep(network: Network, edit state: State) {
  claim if old state.method is not :logarithms(_) {
    state.flows.size == old state.flows.size and every route in 0..state.flows.size {
      if (old state).flows[route] == 0.0 { state.flows[route] == 0.0 }
    }
  }

  // A flow of zero stays zero in logarithms too.
  claim every route in 0..network.routes.size {
    if is_empty(route, old state) { is_empty(route, state) }
  }

  claim if old state.method is :logarithms(_) {
    state.flows.size == network.routes.size and fit.obeys_zero_counts(network.links, state.flows)
  }

  edit flows = state.flows
  edit method = state.method
  if edit method is :logarithms(logs) {
    spec before = logs
    for at, link in network.links {
      invariant every route in 0..logs.size {
        if has_no_logarithm(route, before) { has_no_logarithm(route, logs) }
      }

      scale_logarithms(link, edit logs, edit state.log_factors[at])
    }

    prove every route in 0..logs.size {
      if has_no_logarithm(route, logs) { not (logs[route].exp() > 0.0) }
    }

    flows = flows_of(network, route => Flow(logs[route].exp()))
    return
  }

  if method is :plain(floor) and floor < smallest_safe_flow { method = plain_method(flows) }
  for at, link in network.links {
    scale(link, state.open_routes[at], edit flows, edit method, edit state.log_factors[at])
  }
}

// Scales one link's routes, and watches for underflow.
fn scale(
  link: Link,
  routes: [Size],
  edit flows: [Flow],
  edit method: Method,
  edit log_factor: F64,
) {
  claim every route in 0..flows.size {
    if (old flows)[route] == 0.0 { flows[route] == 0.0 }
  }

  step = step_for(link, routes, flows, log_factor) else return
  if link.has_margin() { log_factor += step.target.ln() - step.total.ln() }

  // The floor saves testing each flow, which would add a fifth to the time.
  if edit method is :plain(floor) {
    floor = min(floor, step.scaled(floor))
    if floor < smallest_safe_flow and routes.any(route => step.underflows(flows[route])) {
      method = :underflowed
    }
  }

  step.apply(routes, edit flows)
}

// The scaling of one link, which takes the total of its flows to the target.
pub type Step { total: F64, target: F64 }

// Returns none if the flows are all zero, since no factor can change them.
pub inline fn step_for(link: Link, routes: [Size], flows: [Flow], log_factor: F64) -> Step? {
  total = rough_load(routes, flows)
  if total == 0.0 { return none }
  Step { total, target: balance.target(link, total, log_factor) }
}

pub inline fn Step.apply(self, routes: [Size], edit flows: [Flow]) {
  for route in routes { flows[route] = @scaled(flows[route]) }
}

// Dividing first gives a share of at most 1, where target / total could overflow.
inline fn Step.scaled(self, flow: F64) -> F64 { flow / @total * @target }

fn Step.underflows(self, flow: Flow) -> Bool { flow > 0.0 and @scaled(flow) < smallest_safe_flow }

inline fn rough_load(routes: [Size], flows: [Flow]) -> F64 {
  var total = 0.0
  for route in routes { total += flows[route] }
  total
}

fn scale_logarithms(link: Link, edit logs: [F64], edit log_factor: F64) {
  claim every route in 0..logs.size {
    if has_no_logarithm(route, old logs) { has_no_logarithm(route, logs) }
  }

  // No factor can change flows that are all zero.
  (largest, multiples) = load_in_logarithms(link, logs) else return

  var shift = (link.count / multiples).ln() - largest
  if link.has_margin() {
    log_load = largest + multiples.ln()
    shift = balance.log_target(link, log_load, log_factor) - log_load
    log_factor += shift
  }

  for route in link.routes { logs[route] += shift }
}

// Returns the logarithm of the link's largest flow, and its load in multiples of that flow, which
// keeps it in range. Returns none if its flows are all zero.
fn load_in_logarithms(link: Link, logs: [F64]) -> (F64, F64)? {
  var largest = -F64.infinity()
  for route in link.routes { largest = max(largest, logs[route]) }
  if largest == -F64.infinity() { return none }

  var multiples = 0.0
  for route in link.routes { multiples += (logs[route] - largest).exp() }
  (largest, multiples)
}

// Returns whether scaling any one link that has a margin would leave its load about where it is.
pub fn is_settled(network: Network, state: State) -> Bool {
  for at, link in network.links {
    if not link.has_margin() { continue }
    log_load = if state.method is :logarithms(logs) {
      (largest, multiples) = load_in_logarithms(link, logs) else continue
      largest + multiples.ln()
    } else {
      rough_load(state.open_routes[at], state.flows).ln()
    }

    if log_load == -F64.infinity() { continue }
    growth = (balance.log_target(link, log_load, state.log_factors[at]) - log_load).exp()
    if not ((growth - 1.0).abs() <= settled_change) { return false }
  }

  true
}
