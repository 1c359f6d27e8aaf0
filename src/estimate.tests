import math
import random
import ./network { Link, Route }
import ./samples {
  Bits, LinkCount, SmallCount, SmallFactor, can_be_counted, counts_of, crosses, network_from,
  network_of, with_margins, zone_table,
}

fn solve(network: Network, max_sweeps: Int = 10_000) -> Estimate {
  estimate(network, Limits { max_sweeps, max_search_links: 100 })
}

fn fitted_flows(network: Network) -> List<Flow> {
  :fitted(flows) = solve(network).verdict else panic("expected a fit")
  flows
}

fn expect_fit(network: Network, expected: [F64]) {
  found = fitted_flows(network)
  expect found.size == expected.size
  for r, flow in found { expect (flow - expected[r]).abs() <= 1e-6 * expected[r] }
}

test "counts at origins and destinations give the product of their shares" {
  network = network_of([30.0, 70.0, 40.0, 60.0], [0b0101, 0b1001, 0b0110, 0b1010], [1.0; 4])
  expect_fit(network, [12.0, 18.0, 28.0, 42.0])
}

test "a count is shared in proportion to the guesses, and a missing guess is 1" {
  network =
    network_from("link a 80\nroute A B guess 3 via a\nroute A C via a\nroute A D guess 0 via a")
  expect_fit(network, [60.0, 20.0, 0.0])
}

test "a zero count closes its routes, and the others take up their traffic" {
  expect_fit(network_of([50.0, 0.0], [0b01, 0b11, 0b10], [1.0; 3]), [50.0, 0.0, 0.0])
}

test "counts and guesses can be at opposite ends of their range" {
  network = network_of([1e-30, 1e30], [0b01, 0b10, 0b01], [1e30, 1e-30, 1e-30])
  expect_fit(network, [1e-30, 1e30, 1e-90])
}

test "guesses that already fit take no sweeps" {
  expect solve(network_of([5.0], [1, 1], [2.0, 3.0]))
    == Estimate { verdict: :fitted([2.0, 3.0]), sweeps: 0, level: 1.0 }
}

// Flows have the most entropy for their own counts exactly when each is its guess times one factor
// for each link that it crosses. So choosing the factors gives the answer without any scaling.
test "finds the maximum-entropy flows" (
  routes: [(Bits, SmallFactor); 6],
  factors: [SmallFactor; 4],
) {
  paths = routes.map(((path, _)) => Int(path))
  guesses = routes.map(((_, guess)) => F64(guess))
  var flows = copy guesses
  for r, path in paths {
    for i, factor in factors {
      if crosses(path, i) { flows[r] *= F64(factor) / 2.0 }
    }
  }

  expect_fit_to_tolerance(network_of(counts_of(4, paths, flows), paths, guesses), flows)
}

// Scaling stops within 1e-8 of each count, and a small flow can be the difference of large counts.
// So its error is measured against the largest count, as well as against the flow itself.
fn expect_fit_to_tolerance(network: Network, expected: [F64]) {
  largest = network.links.map(link => F64(link.count)).max() else 0.0
  for r, flow in fitted_flows(network) {
    expect (flow - expected[r]).abs() <= min(1e-7 * largest, 1e-4 * expected[r])
  }
}

// Returns a network whose maximum-entropy flows are known, those flows, and the factors that were
// chosen. Some guesses are zero, and so are some factors, which makes their links' counts zero.
fn survey_with_factors(seed: u64, link_count: Int) -> (Network, List<F64>, List<F64>) {
  var rng = random.new(seed), paths = List<Int>(), guesses = List<F64>(), flows = List<F64>()
  factors =
    List.filled_by(link_count, _ => if rng.below(10) == 0 { 0.0 } else { 0.5 + 2.0 * rng.float() })
  for _ in 0..4 * link_count {
    var path = 0
    for _ in 0..rng.below(5) { path |= 1 << rng.below(link_count) }
    guess = F64(rng.below(6))
    var flow = guess
    for link, factor in factors {
      if crosses(path, link) { flow *= factor }
    }

    paths.push(path)
    guesses.push(guess)
    flows.push(flow)
  }

  (network_of(counts_of(link_count, paths, flows), paths, guesses), flows, factors)
}

fn survey_with_answer(seed: u64, link_count: Int) -> (Network, List<F64>) {
  (network, flows, _) = survey_with_factors(seed, link_count)
  (network, flows)
}

test "finds the maximum-entropy flows among zero guesses and zero counts" (
  seed: u64,
  link_count: LinkCount,
) {
  (network, flows) = survey_with_answer(seed, link_count)
  expect_fit_to_tolerance(network, flows)
}

// Takes the part of `values` that lies along each of these perpendicular unit vectors out of it.
fn remainder(take values: List<F64>, axes: [List<F64>]) -> List<F64> {
  for axis in axes {
    along = math.dot(values, axis)
    for at, edit value in values { value -= along * axis[at] }
  }

  values
}

// Returns how far the logarithms of flow / guess are from any sums of one number for each link.
fn distance_from_product_form(network: Network, flows: [F64]) -> F64 {
  used = List.filled_by(flows.size, route => Size(route)).filter(route => flows[route] > 0.0)
  var axes = List<List<F64>>()
  for link in network.links {
    rest = remainder(used.map(route => if link.routes.has(route) { 1.0 } else { 0.0 }), axes)
    length = math.dot(rest, rest).sqrt()
    if length > 1e-9 { axes.push(rest.map(value => value / length)) }
  }

  growth = used.map(route => (flows[route] / (network.routes[route].guess else 1.0)).ln())
  remainder(growth, axes).map(value => value.abs()).max() else 0.0
}

// Stopping at 1e-8 moves the factors a little, but this has to hold to within rounding.
test "each flow is its guess times a factor for each link, finished or not" (
  seed: u64,
  link_count: LinkCount,
  max_sweeps: u8,
) {
  (network, answer) = survey_with_answer(seed, link_count)
  :fitted(flows) | :unfinished(flows, _) =
    solve(network, max_sweeps).verdict else panic("these counts can be true")
  for route, flow in flows { expect (flow == 0.0) == (answer[route] == 0.0) }
  expect distance_from_product_form(network, flows) <= 1e-12
}

// Route 0 crosses twelve links, which each have one other route. The first six multiply it by 1e-60
// each, which is more than a float can hold, and the last six undo that. With a guess of 32e-30 it
// should get half of each of the first six counts.
fn long_dip() -> Network {
  counts = List.filled(6, 1e-30) + List.filled(6, 1e30)
  paths = List.filled_by(13, route => if route == 0 { 0xfff } else { 1 << (route - 1) })
  network_of(counts, paths, [32e-30] + List.filled(6, 1e30) + List.filled(6, 1e-30))
}

test "a flow that underflows partway through a sweep isn't lost" {
  expect_fit(long_dip(), List.filled(7, 0.5e-30) + List.filled(6, 1e30))
}

test "a fit is found even if it needs a flow that underflowed" {
  counts = List.filled(6, 2e-30) + [1e-30, 0.0]
  paths = List.filled_by(6, link => 1 << link) + [0b01111111, 0b11000000]
  network = network_of(counts, paths, List.filled(6, 1e30) + [1.0, 1.0])
  expect_fit(network, List.filled(7, 1e-30) + [0.0])
}

// The route over all ten shared links underflows. If the last route started from anything above
// zero, it would take that route's place on the link at the end.
test "a route whose guess is 0 stays empty in logarithms" {
  counts = List.filled(9, 2.0) + List.filled(10, 1.0)
  paths = List.filled_by(9, link => (1 << link) | (1 << (link + 9))) + [0x401ff, 0x40000]
  network = network_of(counts, paths, List.filled(9, 1e30) + [1e-30, 0.0])
  expect_fit(network, List.filled(10, 1.0) + [0.0])
}

test "sweeps in logarithms give the same flows as plain ones" (seed: u64, link_count: LinkCount) {
  (network, _) = survey_with_answer(seed, link_count)
  var state = scaling.start(network, 1.0), slow = scaling.restart(network, 1.0)
  for _ in 0..5 {
    scaling.sweep(network, edit state)
    scaling.sweep(network, edit slow)
  }

  expect state.method is :plain(floor) and state.flows.all(flow => flow == 0.0 or flow >= floor)
  for route, flow in state.flows { expect (slow.flows[route] - flow).abs() <= 1e-12 * flow }
}

// The second route has room for one vehicle, and scaling takes it there very slowly.
test "a slow run is unfinished" {
  found = solve(network_of([20000.0, 19999.0], [0b11, 0b01], [1.0; 2]), 500)
  expect found.verdict is :unfinished(_, findings)
    and findings == Findings {}
    and found.sweeps == 500
}

test "the verdict is conflict just when a model says so, however few the sweeps" (
  counts: [SmallCount; 4],
  routes: [Bits; 6],
  max_sweeps: u8,
) {
  paths = routes.map(path => Int(path))
  found = solve(network_of(counts.map(count => F64(count)), paths, [1.0; 6]), max_sweeps)
  expect (found.verdict is :conflict(_))
    == not can_be_counted(counts.map(count => Int(count)), paths, 0b1111)
}

test "a plain conflict doesn't wait for the last sweep" {
  found = solve(network_of([5.0, 7.0], [0b11], [1.0]))
  expect found.verdict is :conflict(_) and found.sweeps == 64
}

fn two_counters(second: F64) -> Verdict { solve(network_of([1e9, second], [0b11], [1.0])).verdict }

test "counts that nearly agree are fitted, then unfinished, then in conflict" {
  expect two_counters(1e9 + 9.0) is :fitted(_)
  expect two_counters(1e9 + 15.0) is :unfinished(_, findings) and findings.conflicts.size == 1
  expect two_counters(1e9 + 21.0) is :conflict(_)
}

// Found by random trials. 99 + 1996 < 2100 was put down to the tolerance.
test "a plain conflict beside very large counts isn't called slight" {
  counts = [
    50000000002000.0, 99.0, 4.00000000000003e18, 2100.0, 4.00005e18, 1996.0, 4.000050000000002e18,
  ]
  network = network_of(counts, [0b1101001, 0b0001110, 0b1010001, 0b1010100], [1.0; 4])
  expect solve(network, 200).verdict is :conflict(_)
}

// Found by random trials. The only route over link 7 also crosses a link that counted zero.
test "very large counts that cancel don't hide a conflict between small ones" {
  counts = [0.0, 5e20, 0.0, 0.0, 5e20, 4.99997e20, 2.0, 3.0, 5e20]
  network = network_of(counts, [0b010000111, 0b100110010, 0b001000010], [1.0; 3])
  expect solve(network, 200).verdict is :conflict(findings)
    and findings.conflicts.any(found => found.terms.any(term => term.link.name == "link7"))
}

// Found by random trials. It takes all 18 links to show that these counts are off by one vehicle.
test "a conflict is named even if some of its links counted zero" {
  counts = [
    66.0, 50.0, 77.0, 73.0, 41.0, 174.0, 78.0, 79.0, 1.0,
    0.0, 210.0, 130.0, 0.0, 9.0, 8.0, 11.0, 8.0, 38.0,
  ]
  paths = [
    0xa, 0x4440, 0x20438, 0x14420, 0xa4, 0x12801, 0x8016, 0xc60,
    0x208a, 0x20100, 0x2001c, 0x11a80, 0x1110, 0x200, 0x180, 0x803a,
    0x34001, 0x401, 0x2004, 0x8001, 0x360, 0x41, 0xc880, 0xc00,
  ]
  expect solve(network_of(counts, paths, [1.0; 24])).verdict is :conflict(findings)
    and findings.conflicts[0].terms.size == 18
    and findings.rest is :consistent
}

test "the links that conflict are searched first" {
  counts = [5.0, 6.0, 7.0, each(0.0, 3.0), 8.0, 9.0]
  network = network_of(counts, [0b000001, 0b000010, 0b000100, 0b101000, 0b010000], [1.0; 5])
  expect estimate(network, Limits { max_sweeps: 10, max_search_links: 2 }).verdict
      is :conflict(findings)
    and findings.rest is :partly_searched
}

test "a zero count is obeyed even before the first sweep" {
  expect solve(network_of([50.0, 0.0], [0b01, 0b11], [1.0; 2]), 0).verdict is :unfinished(flows, _)
    and flows == [1.0, 0.0]
}

test "a conflict that takes many links doesn't wait for the last sweep either" {
  var text = ""
  for i in 0..80 {
    text.add("link {i} {if i == 0 { 11 } else { 10 }}\nroute {i} B via {i} {(i + 1) % 80}\n")
  }

  found = solve(network_from(text))
  expect found.verdict is :conflict(findings) and findings.conflicts[0].terms.size == 80
  expect found.sweeps == 1024
}

fn disagreeing_zones() -> Network { zone_table([1050] + List.filled(39, 1000), [1000; 40]) }

test "a deadlock brings the search of all the links forward" {
  found = solve(with_margins(disagreeing_zones(), [each(0.0, 0.1); 80]))
  expect found.verdict is :conflict(findings) and findings.conflicts[0].terms.size == 80
  expect found.sweeps == first_early_search
}

test "a deadlock isn't called a conflict if the search has too few links to find one" {
  expect estimate(disagreeing_zones(), Limits { max_sweeps: 2000, max_search_links: 79 }).verdict
      is :unfinished(_, findings)
    and findings == Findings { rest: :partly_searched }
}

// Found by random trials. Some traffic gives exactly these counts.
test "true counts of very different sizes are cleared" {
  counts = [
    70030000.0, 2600040600.0, 1800031100.0, 2670030590.0, 1070000690.0, 2670031190.0,
    800000600.0, 1600000690.0, 870071100.0, 800040600.0, 1190.0, 870040590.0,
  ]
  paths = [
    0b101100000010, 0b000100101101, 0b110010111000, 0b100111101010, 0b110100101100,
    0b100100111001, 0b000000111110, 0b011111110110, 0b111010001111, 0b001010101110,
  ]
  expect solve(network_of(counts, paths, [1.0; 10]), 200).verdict is :unfinished(_, findings)
    and findings == Findings {}
}

test "a conflict that's found early is followed by a search of all the links" {
  var text = ""
  for i in 0..10 {
    text.add("link a{i} 5\nlink b{i} 7\nroute {i} B via a{i} b{i}\n")
  }

  found = solve(network_from(text))
  expect found.verdict is :conflict(findings)
    and findings.conflicts.size == 10
    and findings.rest is :consistent
  expect found.sweeps == 64
}

test "steep scaling of separate routes isn't taken for underflow" {
  network = network_of([1e-30; 8], List.filled_by(8, link => 1 << link), [1e30; 8])
  var state = scaling.start(network, 1.0)
  for _ in 0..2 { scaling.sweep(network, edit state) }
  expect state.method == :plain(1e-30)
}

// The factors are 1 or 2, so that the counts are exactly true. The first two links count the same
// traffic, which leaves no room for a last route that crosses only one of them.
test "the other flows are the maximum-entropy fit when a route has no room" (
  routes: [(Bits, SmallFactor); 6],
  doubles: [Bool; 4],
  other_links: Bits,
) {
  paths = routes.map(((path, _)) => Int(path) << 2) + [0b11]
  guesses = routes.map(((_, guess)) => F64(guess)) + [5.0]
  var flows = copy guesses
  for r, path in paths {
    for i, is_doubled in doubles {
      if is_doubled and crosses(path, i + 2) { flows[r] *= 2.0 }
    }
  }

  network =
    network_of(counts_of(6, paths, flows), paths + [(other_links << 2) | 1], guesses + [1.0])
  expect_fit_to_tolerance(network, flows + [0.0])
}

// The first two links leave no room for the second route, but can't see 1,000 vehicles on it.
// Without those, the last two links would need over 100,000 sweeps.
test "emptying a route never costs a fit that takes half of the sweeps" {
  paths = [0b0011, 0b1001, 0b1100, 0b0100]
  network = network_of([1e12, 1e12, 20000.0, 19999.0], paths, [1e12, 1000.0, 19000.0, 1.0])
  expect room_search.find_empty_routes(network, [0, 1, 2, 3]) == [false, true, false, false]

  var state = scaling.start(network, 1.0), needed = 0
  while not fit.is_fit(network, state.flows) {
    scaling.sweep(network, edit state)
    needed += 1
  }

  wasted = needed - first_early_search / 2
  expect state.flows[1] > 0.0 and needed > first_early_search
  expect solve(network, 2 * needed)
    == Estimate { verdict: :fitted(state.flows), sweeps: needed + wasted, level: 1.0 }
}

// Two links leave no room for the route that's added last.
fn with_full_link(take network: Network) -> Network {
  first = network.routes.size
  network.routes += [
    Route { origin: "A", destination: "C" },
    Route { origin: "A", destination: "B" },
  ]
  network.links.push(Link { name: "a", count: 500.0, routes: [first, first + 1] })
  network.links.push(Link { name: "b", count: 500.0, routes: [first] })
  network
}

test "a flow that underflows isn't lost when routes are emptied either" {
  expect_fit(
    with_full_link(long_dip()),
    List.filled(7, 0.5e-30) + List.filled(6, 1e30) + [500.0, 0.0],
  )
}

test "the search for room keeps to the limits" {
  network = with_full_link(network_of([5.0, 7.0], [0b01, 0b10], [1.0; 2]))
  expect estimate(network, Limits { max_sweeps: 65, max_search_links: 2 })
    == Estimate { verdict: :fitted([5.0, 7.0, 500.0, 0.0]), sweeps: 65, level: 1.0 }

  limits = each(
    Limits { max_sweeps: 64, max_search_links: 4 },
    Limits { max_sweeps: 1000, max_search_links: each(0, 1) },
  )
  expect estimate(network, limits).verdict is :unfinished(flows, _) and flows[3] > 0.0
}

test "a conflict is never put down to a route that was emptied" {
  network = with_full_link(network_of([100.0, 100.0000015], [0b11], [1.0]))
  expect solve(network).verdict is :unfinished(flows, findings)
    and findings.conflicts is [found]
    and found.empty_routes.is_empty()
    and flows[2] > 0.0
}

test "a second attempt that fails uses up half of the sweeps that were left" {
  network = with_full_link(network_of([20000.0, 19999.0], [0b11, 0b01], [1.0; 2]))
  (max_sweeps, plain_sweeps) = each((65, 64), (66, 65), (67, 65), (1064, 564))
  plain = estimate(network, Limits { max_sweeps: plain_sweeps, max_search_links: 0 })
  found = solve(network, max_sweeps)
  expect found.sweeps == max_sweeps
  expect found.verdict is :unfinished(flows, _)
    and plain.verdict is :unfinished(plain_flows, _)
    and flows == plain_flows
}

// Gives about two links in three a margin, and moves their counts to where the chosen factors are
// the ones that the margins ask for.
fn survey_with_margins(seed: u64, link_count: Int) -> (Network, List<F64>) {
  var rng = random.new(seed), (network, flows, factors) = survey_with_factors(seed, link_count)
  for at, factor in factors {
    if rng.below(3) == 0 { continue }
    load = network.links[at].count
    margin = load * (0.05 + 1.5 * rng.float())
    difference = margin * (1.0 - factor) / (1.0 + factor)
    network.links[at] = Link { ..network.links[at], count: load - difference, margin }
  }

  (network, flows)
}

test "finds the flows whose factors are the ones that their margins ask for" (
  seed: u64,
  link_count: LinkCount,
) {
  (network, flows) = survey_with_margins(seed, link_count)
  expect_fit_to_tolerance(network, flows)
}

test "sweeps in logarithms settle on the same flows" (seed: u64, link_count: LinkCount) {
  (network, _) = survey_with_margins(seed, link_count)
  var state = scaling.start(network, 1.0), slow = scaling.restart(network, 1.0)
  for _ in 0..40 {
    expect scaling.is_settled(network, slow) == scaling.is_settled(network, state)
    scaling.sweep(network, edit state)
    scaling.sweep(network, edit slow)
  }

  for route, flow in state.flows { expect (slow.flows[route] - flow).abs() <= 1e-12 * flow }
}

// Otherwise a run that's going to fit would pay for a search of all its links.
test "counts that can be true are never found deadlocked" (seed: u64, link_count: LinkCount) {
  network = each(
    survey_with_answer(seed, link_count).0,
    survey_with_margins(seed, link_count).0,
    survey_without_guesses(seed, link_count, 0xffff),
  )
  var state = scaling.start(network, 1.0)
  for _ in 0..2 * first_early_search {
    expect not is_deadlocked(network, state)
    scaling.sweep(network, edit state)
  }
}

test "a guess inside the margin is unfinished until it has settled" {
  network = with_margins(network_of([100.0], [1], [each(120.0, 100.000002)]), [30.0])
  expect solve(network, 0).verdict is :unfinished(_, _) and solve(network, 1).verdict is :fitted(_)
}

test "a guess that's far off is brought to the margin's edge" {
  expect_fit(with_margins(network_of([100.0], [1], [1e30]), [30.0]), [130.0])
  expect_fit(with_margins(network_of([100.0], [1], [1e-30]), [30.0]), [70.0])
  expect_fit(with_margins(network_of([0.1], [1; 3], [1e30; 3]), [1e10]), [1e10 / 3.0; 3])
}

test "the factors start again when the flows do" {
  var network = each(long_dip(), with_full_link(long_dip()))
  network.routes.push(Route { origin: "X", destination: "Y", guess: 220.0 })
  routes: List<Size> = [network.routes.size - 1]
  network.links.push(Link { name: "loose", count: 100.0, margin: 30.0, routes })
  expect (fitted_flows(network)[routes[0]] - 110.0).abs() <= 1e-6
}

test "flows settle even if they end up too small for a float" {
  counts = List.filled(7, 1e-30) + [1.0]
  paths = List.filled_by(7, link => 1 << link) + [0xff]
  network = network_of(counts, paths, List.filled(7, 1e30) + [1.0])
  expect_fit(with_margins(network, List.filled(7, 0.0) + [2.0]), List.filled(7, 1e-30) + [0.0])
}

test "true exact counts don't hide a conflict beyond the margins, or put it off" {
  network = with_full_link(with_margins(network_of([100.0, 200.0], [0b11], [1.0]), [10.0, 20.0]))
  found = solve(network)
  expect found.verdict is :conflict(_) and found.sweeps == first_early_search
}

test "a link that has settled far from its count isn't searched ahead of a conflict" {
  network = network_of([5.0, 3.0, 100.0, 103.0], [0b0001, 0b1100], [1000.0, 1.0])
  limits = Limits { max_sweeps: 100, max_search_links: 2 }
  expect estimate(with_margins(network, [50.0, 5.0, 1.0, 1.0]), limits).verdict is :conflict(_)
}

// The first two links are still pulling hard when the search is made.
test "links with margins don't crowd exact ones out of the search for room" {
  loose = with_margins(network_of([100.0, 100.0], [0b11], [1e-30]), [10.0, 5.0])
  found = estimate(with_full_link(loose), Limits { max_sweeps: 10_000, max_search_links: 2 })
  expect found.verdict is :fitted(flows) and flows[2] == 0.0
}

test "counts that only meet at a margin's edge are never a conflict" {
  network = with_margins(network_of([100.0, 110.0], [0b11, 0b01], [1.0; 2]), [10.0, 0.0])
  expect solve(network).verdict is :unfinished(flows, findings)
    and findings == Findings {}
    and flows[1] > 0.0
}

type UnitPower = Int where -8 <= it <= 8

// Counts some whole traffic, in which half of the routes are unused, and gives no guesses. The
// first link has a margin, and so does each other that isn't among `exact_links`. Those links'
// counts are a little off.
fn survey_without_guesses(seed: u64, link_count: Int, exact_links: Int) -> Network {
  var rng = random.new(seed), paths = List<Int>(), flows = List<F64>()
  for route in 0..2 * link_count {
    var path = 1 << (route % link_count)
    for _ in 0..rng.below(4) { path |= 1 << rng.below(link_count) }
    paths.push(path)
    flows.push(F64(rng.below(2) * rng.below(1000)))
  }

  var counts = counts_of(link_count, paths, flows), margins = List.filled(link_count, 0.0)
  for at in 0..link_count {
    if at > 0 and crosses(exact_links, at) { continue }
    margins[at] = F64(10 + rng.below(200))
    counts[at] = max(counts[at] + F64(rng.below(11) - 5), 1.0)
  }

  var network = with_margins(network_of(counts, paths, flows), margins)
  for edit route in network.routes { route.guess = none }
  network
}

// Multiplies every count and margin by this power of 1,000.
fn in_unit(take network: Network, power: Int) -> Network {
  for edit link in network.links {
    link = Link { ..link, count: shifted(link.count, power), margin: shifted(link.margin, power) }
  }

  network
}

// This moves the decimal point, so that counts which were exactly true stay so.
fn shifted(number: F64, power: Int) -> F64 {
  "{number}e{3 * power}".to_float() else panic("the number is printed without an exponent")
}

test "with margins and no guesses, the unit doesn't matter" (
  seed: u64,
  link_count: LinkCount,
  exact_links: u16,
  power: UnitPower,
) {
  network = survey_without_guesses(seed, link_count, exact_links)
  largest = network.links.map(link => F64(link.count)).max() else 0.0
  match (solve(network).verdict, solve(in_unit(network, power)).verdict) {
    (:fitted(flows), :fitted(others))
      | (:unfinished(flows, _), :unfinished(others, _)) => for route, flow in flows {
        expect (others[route] / 1000.0.powi(power) - flow).abs() <= min(1e-7 * largest, 1e-4 * flow)
      }
    else => panic("these counts can be true, and the unit shouldn't change the verdict")
  }
}

// The counts are all that such a fit was told, so nothing could justify leaning to one side.
test "with no guesses, margins never put every load under its count, or every load over" (
  seed: u64,
  link_count: LinkCount,
  power: UnitPower,
) {
  network = in_unit(survey_without_guesses(seed, link_count, 0), power)
  flows = fitted_flows(network)
  shares = network.links.map(link => fit.load(link, flows) / link.count)
  expect shares.any(share => share >= 1.0 - 1e-7) and shares.any(share => share <= 1.0 + 1e-7)
}

test "the level still serves as the guess after a flow underflows, in either attempt" {
  var network = if each(false, true) { with_full_link(long_dip()) } else { long_dip() }
  last = network.routes.size
  network.routes.push(Route { origin: "no", destination: "guess" })
  network.links.push(Link { name: "loose", count: 1e29, margin: 5e28, routes: [last] })
  flows = fitted_flows(network)

  network.routes[last].guess = level_of(network)
  expect fitted_flows(network) == flows
}
