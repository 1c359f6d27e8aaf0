// How a run ends, and when. Other modules' tests use the helpers at the top.
import ./drawn { survey_with_answer, survey_with_margins, survey_without_guesses }
import ./samples {
  Bits, LinkCount, SmallCount, SmallFactor, can_be_counted, counts_of, crosses, network_from,
  network_of, with_full_link, with_margins, zone_table,
}

pub fn solve(network: Network, max_sweeps: Int = 10_000) -> Estimate {
  estimate(network, Limits { max_sweeps, max_search_links: 100 })
}

pub fn fitted_flows(network: Network) -> List<Flow> {
  :fitted(flows) = solve(network).verdict else panic("expected a fit")
  flows
}

pub fn expect_fit(network: Network, expected: [F64]) {
  found = fitted_flows(network)
  expect found.size == expected.size
  for r, flow in found { expect (flow - expected[r]).abs() <= 1e-6 * expected[r] }
}

// Scaling stops within 1e-8 of each count, and a small flow can be the difference of large counts.
// So its error is measured against the largest count, as well as against the flow itself.
pub fn expect_fit_to_tolerance(network: Network, expected: [F64]) {
  largest = network.links.map(link => F64(link.count)).max() else 0.0
  for r, flow in fitted_flows(network) {
    expect (flow - expected[r]).abs() <= min(1e-7 * largest, 1e-4 * expected[r])
  }
}

// ---- Fitted, unfinished or in conflict ----

test "guesses that already fit take no sweeps" {
  expect solve(network_of([5.0], [1, 1], [2.0, 3.0]))
    == Estimate { verdict: :fitted([2.0, 3.0]), sweeps: 0, level: 1.0 }
}

// The second route has room for one vehicle, and scaling takes it there very slowly.
test "a slow run is unfinished" {
  found = solve(network_of([20000.0, 19999.0], [0b11, 0b01], [1.0; 2]), 500)
  expect found.verdict is :unfinished(_, findings)
    and findings == Findings {}
    and found.sweeps == 500
}

test "a zero count is obeyed even before the first sweep" {
  expect solve(network_of([50.0, 0.0], [0b01, 0b11], [1.0; 2]), 0).verdict is :unfinished(flows, _)
    and flows == [1.0, 0.0]
}

test "a guess inside the margin is unfinished until it has settled" {
  network = with_margins(network_of([100.0], [1], [each(120.0, 100.000002)]), [30.0])
  expect solve(network, 0).verdict is :unfinished(_, _) and solve(network, 1).verdict is :fitted(_)
}

test "counts that only meet at a margin's edge are never a conflict" {
  network = with_margins(network_of([100.0, 110.0], [0b11, 0b01], [1.0; 2]), [10.0, 0.0])
  expect solve(network).verdict is :unfinished(flows, findings)
    and findings == Findings {}
    and flows[1] > 0.0
}

test "the verdict is conflict just when a model says so, however few the sweeps" (
  counts: [SmallCount; 4],
  routes: [Bits; 6],
  max_sweeps: u8,
) {
  paths = routes.map(path => Int(path))
  found = solve(network_of(counts.map(count => F64(count)), paths, [1.0; 6]), max_sweeps)
  expect (found.verdict is :conflict(_))
    == not can_be_counted(counts.map(count => Int(count)), paths, 0b1111)
}

fn two_counters(second: F64) -> Verdict { solve(network_of([1e9, second], [0b11], [1.0])).verdict }

test "counts that nearly agree are fitted, then unfinished, then in conflict" {
  expect two_counters(1e9 + 9.0) is :fitted(_)
  expect two_counters(1e9 + 15.0) is :unfinished(_, findings) and findings.conflicts.size == 1
  expect two_counters(1e9 + 21.0) is :conflict(_)
}

// Found by random trials. 99 + 1996 < 2100 was put down to the tolerance.
test "a plain conflict beside very large counts isn't called slight" {
  counts = [
    50000000002000.0, 99.0, 4.00000000000003e18, 2100.0, 4.00005e18, 1996.0, 4.000050000000002e18,
  ]
  network = network_of(counts, [0b1101001, 0b0001110, 0b1010001, 0b1010100], [1.0; 4])
  expect solve(network, 200).verdict is :conflict(_)
}

// Found by random trials. The only route over link 7 also crosses a link that counted zero.
test "very large counts that cancel don't hide a conflict between small ones" {
  counts = [0.0, 5e20, 0.0, 0.0, 5e20, 4.99997e20, 2.0, 3.0, 5e20]
  network = network_of(counts, [0b010000111, 0b100110010, 0b001000010], [1.0; 3])
  expect solve(network, 200).verdict is :conflict(findings)
    and findings.conflicts.any(found => found.terms.any(term => term.link.name == "link7"))
}

// Found by random trials. It takes all 18 links to show that these counts are off by one vehicle.
test "a conflict is named even if some of its links counted zero" {
  counts = [
    66.0, 50.0, 77.0, 73.0, 41.0, 174.0, 78.0, 79.0, 1.0,
    0.0, 210.0, 130.0, 0.0, 9.0, 8.0, 11.0, 8.0, 38.0,
  ]
  paths = [
    0xa, 0x4440, 0x20438, 0x14420, 0xa4, 0x12801, 0x8016, 0xc60,
    0x208a, 0x20100, 0x2001c, 0x11a80, 0x1110, 0x200, 0x180, 0x803a,
    0x34001, 0x401, 0x2004, 0x8001, 0x360, 0x41, 0xc880, 0xc00,
  ]
  expect solve(network_of(counts, paths, [1.0; 24])).verdict is :conflict(findings)
    and findings.conflicts[0].terms.size == 18
    and findings.rest is :consistent
}

// Found by random trials. Some traffic gives exactly these counts.
test "true counts of very different sizes are cleared" {
  counts = [
    70030000.0, 2600040600.0, 1800031100.0, 2670030590.0, 1070000690.0, 2670031190.0,
    800000600.0, 1600000690.0, 870071100.0, 800040600.0, 1190.0, 870040590.0,
  ]
  paths = [
    0b101100000010, 0b000100101101, 0b110010111000, 0b100111101010, 0b110100101100,
    0b100100111001, 0b000000111110, 0b011111110110, 0b111010001111, 0b001010101110,
  ]
  expect solve(network_of(counts, paths, [1.0; 10]), 200).verdict is :unfinished(_, findings)
    and findings == Findings {}
}

// ---- Early searches ----

test "a plain conflict doesn't wait for the last sweep" {
  found = solve(network_of([5.0, 7.0], [0b11], [1.0]))
  expect found.verdict is :conflict(_) and found.sweeps == 64
}

test "a conflict that takes many links doesn't wait for the last sweep either" {
  var text = ""
  for i in 0..80 {
    text.add("link {i} {if i == 0 { 11 } else { 10 }}\nroute {i} B via {i} {(i + 1) % 80}\n")
  }

  found = solve(network_from(text))
  expect found.verdict is :conflict(findings) and findings.conflicts[0].terms.size == 80
  expect found.sweeps == 1024
}

test "a conflict that's found early is followed by a search of all the links" {
  var text = ""
  for i in 0..10 {
    text.add("link a{i} 5\nlink b{i} 7\nroute {i} B via a{i} b{i}\n")
  }

  found = solve(network_from(text))
  expect found.verdict is :conflict(findings)
    and findings.conflicts.size == 10
    and findings.rest is :consistent
  expect found.sweeps == 64
}

test "true exact counts don't hide a conflict beyond the margins, or put it off" {
  network = with_full_link(with_margins(network_of([100.0, 200.0], [0b11], [1.0]), [10.0, 20.0]))
  found = solve(network)
  expect found.verdict is :conflict(_) and found.sweeps == first_early_search
}

// ---- Deadlocks ----

fn disagreeing_zones() -> Network { zone_table([1050] + List.filled(39, 1000), [1000; 40]) }

test "a deadlock brings the search of all the links forward" {
  found = solve(with_margins(disagreeing_zones(), [each(0.0, 0.1); 80]))
  expect found.verdict is :conflict(findings) and findings.conflicts[0].terms.size == 80
  expect found.sweeps == first_early_search
}

test "a deadlock isn't called a conflict if the search has too few links to find one" {
  expect estimate(disagreeing_zones(), Limits { max_sweeps: 2000, max_search_links: 79 }).verdict
      is :unfinished(_, findings)
    and findings == Findings { rest: :partly_searched }
}

// Otherwise a run that's going to fit would pay for a search of all its links.
test "counts that can be true are never found deadlocked" (seed: u64, link_count: LinkCount) {
  network = each(
    survey_with_answer(seed, link_count).0,
    survey_with_margins(seed, link_count).0,
    survey_without_guesses(seed, link_count, 0xffff),
  )
  var state = scaling.start(network, 1.0)
  for _ in 0..2 * first_early_search {
    expect not is_deadlocked(network, state)
    scaling.sweep(network, edit state)
  }
}

// ---- The second attempt, without the routes that have no room ----

// The factors are 1 or 2, so that the counts are exactly true. The first two links count the same
// traffic, which leaves no room for a last route that crosses only one of them.
test "the other flows are the maximum-entropy fit when a route has no room" (
  routes: [(Bits, SmallFactor); 6],
  doubles: [Bool; 4],
  other_links: Bits,
) {
  paths = routes.map(((path, _)) => Int(path) << 2) + [0b11]
  guesses = routes.map(((_, guess)) => F64(guess)) + [5.0]
  var flows = copy guesses
  for r, path in paths {
    for i, is_doubled in doubles {
      if is_doubled and crosses(path, i + 2) { flows[r] *= 2.0 }
    }
  }

  network =
    network_of(counts_of(6, paths, flows), paths + [(other_links << 2) | 1], guesses + [1.0])
  expect_fit_to_tolerance(network, flows + [0.0])
}

// The first two links leave no room for the second route, but can't see 1,000 vehicles on it.
// Without those, the last two links would need over 100,000 sweeps.
test "emptying a route never costs a fit that takes half of the sweeps" {
  paths = [0b0011, 0b1001, 0b1100, 0b0100]
  network = network_of([1e12, 1e12, 20000.0, 19999.0], paths, [1e12, 1000.0, 19000.0, 1.0])
  expect room_search.find_empty_routes(network, [0, 1, 2, 3]) == [false, true, false, false]

  var state = scaling.start(network, 1.0), needed = 0
  while not fit.is_fit(network, state.flows) {
    scaling.sweep(network, edit state)
    needed += 1
  }

  wasted = needed - first_early_search / 2
  expect state.flows[1] > 0.0 and needed > first_early_search
  expect solve(network, 2 * needed)
    == Estimate { verdict: :fitted(state.flows), sweeps: needed + wasted, level: 1.0 }
}

test "a second attempt that fails uses up half of the sweeps that were left" {
  network = with_full_link(network_of([20000.0, 19999.0], [0b11, 0b01], [1.0; 2]))
  (max_sweeps, plain_sweeps) = each((65, 64), (66, 65), (67, 65), (1064, 564))
  plain = estimate(network, Limits { max_sweeps: plain_sweeps, max_search_links: 0 })
  found = solve(network, max_sweeps)
  expect found.sweeps == max_sweeps
  expect found.verdict is :unfinished(flows, _)
    and plain.verdict is :unfinished(plain_flows, _)
    and flows == plain_flows
}

test "the search for room keeps to the limits" {
  network = with_full_link(network_of([5.0, 7.0], [0b01, 0b10], [1.0; 2]))
  expect estimate(network, Limits { max_sweeps: 65, max_search_links: 2 })
    == Estimate { verdict: :fitted([5.0, 7.0, 500.0, 0.0]), sweeps: 65, level: 1.0 }

  limits = each(
    Limits { max_sweeps: 64, max_search_links: 4 },
    Limits { max_sweeps: 1000, max_search_links: each(0, 1) },
  )
  expect estimate(network, limits).verdict is :unfinished(flows, _) and flows[3] > 0.0
}

test "a conflict is never put down to a route that was emptied" {
  network = with_full_link(network_of([100.0, 100.0000015], [0b11], [1.0]))
  expect solve(network).verdict is :unfinished(flows, findings)
    and findings.conflicts is [found]
    and found.empty_routes.is_empty()
    and flows[2] > 0.0
}
