// What it takes for flows to fit the counts. Success is decided here, however the flows were found.
import math
import ./network { Link, Network }

// The traffic on one route. The rule also excludes NaN.
pub type Flow = F64 where it >= 0.0

// The spec's 1e-8, less enough to cover rounding in reading a count, in computing a residual and in
// printing the flows. So the printed decimals meet 1e-8 exactly.
const tolerance = 1e-8 - 1e-15

// Returns the traffic that these flows put on the link, rounded only once.
pub fn load(link: Link, flows: [Flow]) -> F64 {
  var total = math.ExactSum.new()
  for route in link.routes { total.add(flows[route]) }
  total.value()
}

// Returns the link's mismatch as a fraction of its count. A count of zero allows no mismatch.
pub fn residual(link: Link, flows: [Flow]) -> F64 {
  if link.count == 0.0 {
    return if link.routes.all(route => flows[route] == 0.0) { 0.0 } else { F64.infinity() }
  }

  (load(link, flows) - link.count).abs() / link.count
}

pub fn is_matched(link: Link, flows: [Flow]) -> Bool { residual(link, flows) <= tolerance }

pub fn is_fit(network: Network, flows: [Flow]) -> Bool {
  network.links.all(link => is_matched(link, flows))
}

pub spec fn obeys_zero_counts(links: [Link], flows: [Flow]) -> Bool {
  every link in links {
    if link.count == 0.0 {
      every route in link.routes { flows.get(route) == 0.0 }
    }
  }
}

test "a link is matched up to 1e-8 of its count, on either side" {
  link = Link { name: "a", count: 1000.0, routes: [0, 2] }
  expect is_matched(link, [400.0, 7.0, each(600.0, 600.0000099, 599.9999901)])
  expect not is_matched(link, [400.0, 7.0, each(600.0000101, 599.9999899, F64.infinity())])
}

test "a zero count is matched only by zeros" {
  link = Link { name: "a", count: 0.0, routes: [0] }
  expect is_matched(link, [0.0]) and not is_matched(link, [5e-324])
}
