// What it takes for flows to fit the counts. Success is decided here, however the flows were found.
import math
import ./exact { units }
import ./network { Link, Network, Route }

// The traffic on one route. The rule also excludes NaN.
pub type Flow = F64 where it >= 0.0

// The spec's 1e-8, less enough to cover rounding in reading a count, in computing a residual and in
// printing the flows. The exact test doesn't replace this, since it sees a count only after reading
// has rounded it.
const rounding = 1e-15
const tolerance = 1e-8 - rounding

// Returns the traffic that these flows put on the link, rounded only once.
pub fn load(link: Link, flows: [Flow]) -> F64 {
  var total = math.ExactSum.new()
  for route in link.routes { total.add(flows[route]) }
  total.value()
}

// Returns how far the link is beyond its margin, as a fraction of its count. That's negative if
// it's inside. A count of zero allows no mismatch.
pub fn residual(link: Link, flows: [Flow]) -> F64 {
  if link.count == 0.0 {
    return if link.routes.all(route => flows[route] == 0.0) { 0.0 } else { F64.infinity() }
  }

  ((load(link, flows) - link.count).abs() - link.margin) / link.count
}

pub fn is_matched(link: Link, flows: [Flow]) -> Bool {
  claim if result { residual(link, flows) <= 1e-8 }

  // A margin is rounded too, and may be far larger than its count.
  doubt = if link.has_margin() { rounding * link.margin / link.count } else { 0.0 }
  prove doubt >= 0.0
  residual(link, flows) <= tolerance - doubt
}

// The spec's rule, in exact arithmetic on the digits that are printed.
pub spec fn meets_count(link: Link, flows: [F64]) -> Bool {
  mismatch = exact.units_at(flows, link.routes) - units(link.count)
  exact.are_finite(flows, link.routes)
    and (mismatch.abs() - units(link.margin)) * 100_000_000 <= units(link.count)
}

pub fn is_matched_exactly(link: Link, flows: [Flow]) -> Bool {
  claim result == meets_count(link, flows)

  total = exact.sum_at(flows, link.routes) else return false
  count = exact.to_units(link.count)
  total.sub(count).abs().sub(exact.to_units(link.margin)).mul_int(100_000_000).compare(count) <= 0
}

// The exact test is slower, so it's only made once every link has passed the other.
pub fn is_fit(network: Network, flows: [Flow]) -> Bool {
  network.links.all(link => is_matched(link, flows))
    and network.links.all(link => is_matched_exactly(link, flows))
}

pub spec fn obeys_zero_counts(links: [Link], flows: [Flow]) -> Bool {
  every link in links {
    if link.count == 0.0 {
      every route in link.routes { flows.get(route) == 0.0 }
    }
  }
}

pub spec fn obeys_zero_guesses(routes: [Route], flows: [Flow]) -> Bool {
  every at, route in routes {
    if route.guess == 0.0 { flows.get(at) == 0.0 }
  }
}

test "a link is matched up to 1e-8 of its count, on either side" {
  link = Link { name: "a", count: 1000.0, routes: [0, 2] }
  expect is_matched(link, [400.0, 7.0, each(600.0, 600.0000099, 599.9999901)])
  expect not is_matched(link, [400.0, 7.0, each(600.0000101, 599.9999899, F64.infinity())])
}

test "a zero count is matched only by zeros" {
  link = Link { name: "a", count: 0.0, routes: [0] }
  expect is_matched(link, [0.0]) and not is_matched(link, [5e-324])
}

test "the exact test allows 1e-8 of the count on either side, and no more" {
  link = Link { name: "a", count: 0.3, routes: [0, 2, 3] }
  expect is_matched_exactly(link, [0.1, 7.0, each(0.200000003, 0.199999997), 0.0])
  expect not is_matched_exactly(link, [0.1, 7.0, 0.200000003, each(5e-324, F64.infinity())])
  expect not is_matched_exactly(link, [0.1, 7.0, 0.1999999969999999, 0.0])
}

test "both tests allow the margin plus 1e-8 of the count, on either side" {
  link = Link { name: "a", count: 100.0, margin: 30.0, routes: [0] }
  inside = each(100.0, 130.00000099, 69.99999901)
  expect is_matched(link, [inside]) and is_matched_exactly(link, [inside])
  outside = each(130.00000101, 69.99999899)
  expect not is_matched(link, [outside]) and not is_matched_exactly(link, [outside])
}

test "a margin that dwarfs its count isn't trusted to its last digit" {
  link = Link { name: "a", count: 1.0, margin: 1e10, routes: [0] }
  expect is_matched(link, [1e10]) and not is_matched(link, [1e10 + 1.0])
}
