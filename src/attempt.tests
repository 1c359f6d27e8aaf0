// Underflow, and starting again in logarithms.
import ./drawn { survey_with_answer, survey_with_margins }
import ./estimate { expect_fit, fitted_flows }
import ./level { level_of }
import ./network { Link, Route }
import ./samples { LinkCount, network_of, with_full_link, with_margins }

// ---- Noticing an underflow ----

// Route 0 crosses twelve links, which each have one other route. The first six multiply it by 1e-60
// each, which is more than a float can hold, and the last six undo that. With a guess of 32e-30 it
// should get half of each of the first six counts.
fn long_dip() -> Network {
  counts = List.filled(6, 1e-30) + List.filled(6, 1e30)
  paths = List.filled_by(13, route => if route == 0 { 0xfff } else { 1 << (route - 1) })
  network_of(counts, paths, [32e-30] + List.filled(6, 1e30) + List.filled(6, 1e-30))
}

test "a flow that underflows partway through a sweep isn't lost" {
  expect_fit(long_dip(), List.filled(7, 0.5e-30) + List.filled(6, 1e30))
}

test "a flow that underflows isn't lost when routes are emptied either" {
  expect_fit(
    with_full_link(long_dip()),
    List.filled(7, 0.5e-30) + List.filled(6, 1e30) + [500.0, 0.0],
  )
}

test "a fit is found even if it needs a flow that underflowed" {
  counts = List.filled(6, 2e-30) + [1e-30, 0.0]
  paths = List.filled_by(6, link => 1 << link) + [0b01111111, 0b11000000]
  network = network_of(counts, paths, List.filled(6, 1e30) + [1.0, 1.0])
  expect_fit(network, List.filled(7, 1e-30) + [0.0])
}

test "steep scaling of separate routes isn't taken for underflow" {
  network = network_of([1e-30; 8], List.filled_by(8, link => 1 << link), [1e30; 8])
  var state = scaling.start(network, 1.0)
  for _ in 0..2 { scaling.sweep(network, edit state) }
  expect state.method == :plain(1e-30)
}

// ---- Starting again ----

// The route over all ten shared links underflows. If the last route started from anything above
// zero, it would take that route's place on the link at the end.
test "a route whose guess is 0 stays empty in logarithms" {
  counts = List.filled(9, 2.0) + List.filled(10, 1.0)
  paths = List.filled_by(9, link => (1 << link) | (1 << (link + 9))) + [0x401ff, 0x40000]
  network = network_of(counts, paths, List.filled(9, 1e30) + [1e-30, 0.0])
  expect_fit(network, List.filled(10, 1.0) + [0.0])
}

test "the factors start again when the flows do" {
  var network = each(long_dip(), with_full_link(long_dip()))
  network.routes.push(Route { origin: "X", destination: "Y", guess: 220.0 })
  routes: List<Size> = [network.routes.size - 1]
  network.links.push(Link { name: "loose", count: 100.0, margin: 30.0, routes })
  expect (fitted_flows(network)[routes[0]] - 110.0).abs() <= 1e-6
}

test "the level still serves as the guess after a flow underflows, in either attempt" {
  var network = if each(false, true) { with_full_link(long_dip()) } else { long_dip() }
  last = network.routes.size
  network.routes.push(Route { origin: "no", destination: "guess" })
  network.links.push(Link { name: "loose", count: 1e29, margin: 5e28, routes: [last] })
  flows = fitted_flows(network)

  network.routes[last].guess = level_of(network)
  expect fitted_flows(network) == flows
}

// ---- Sweeps in logarithms ----

test "sweeps in logarithms give the same flows as plain ones" (seed: u64, link_count: LinkCount) {
  (network, _) = survey_with_answer(seed, link_count)
  var state = scaling.start(network, 1.0), slow = scaling.restart(network, 1.0)
  for _ in 0..5 {
    scaling.sweep(network, edit state)
    scaling.sweep(network, edit slow)
  }

  expect state.method is :plain(floor) and state.flows.all(flow => flow == 0.0 or flow >= floor)
  for route, flow in state.flows { expect (slow.flows[route] - flow).abs() <= 1e-12 * flow }
}

test "sweeps in logarithms settle on the same flows" (seed: u64, link_count: LinkCount) {
  (network, _) = survey_with_margins(seed, link_count)
  var state = scaling.start(network, 1.0), slow = scaling.restart(network, 1.0)
  for _ in 0..40 {
    expect scaling.is_settled(network, slow) == scaling.is_settled(network, state)
    scaling.sweep(network, edit state)
    scaling.sweep(network, edit slow)
  }

  for route, flow in state.flows { expect (slow.flows[route] - flow).abs() <= 1e-12 * flow }
}

test "flows settle even if they end up too small for a float" {
  counts = List.filled(7, 1e-30) + [1.0]
  paths = List.filled_by(7, link => 1 << link) + [0xff]
  network = network_of(counts, paths, List.filled(7, 1e30) + [1.0])
  expect_fit(with_margins(network, List.filled(7, 0.0) + [2.0]), List.filled(7, 1e-30) + [0.0])
}
