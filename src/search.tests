import random
import ./model { has_traffic, has_traffic_within }
import ./network { Link, Route }
import ./samples {
  Bits, LargerLinkCount, SmallCount, can_be_counted, counts_of, crosses, network_from, network_of,
  undecidable_chain, with_margins,
}

fn search_all(network: Network, allowance: Allowance = :tolerance) -> Findings {
  find(network, List.filled_by(network.links.size, link => Size(link)), allowance)
}

fn names(findings: Findings) -> List<Text> {
  findings.conflicts.map(found => found.terms.map(term => term.link.name).join(" ")).sorted()
}

test "names each separate conflict, and no bystander" {
  findings = search_all(network_from("""
    link in 100
    link left 60
    link right 50
    link bystander 500
    link unused 5
    route A B via in left bystander
    route A C via in right
    route D B via bystander
    """))
  expect names(findings) == ["in left right", "unused"] and findings.rest is :consistent
}

test "a zero count is part of the conflict that it causes" {
  expect names(search_all(network_of([5.0, 0.0], [0b11], [1.0]))) == ["link0 link1"]
}

test "a guess of zero is blamed only if the counts could be true without it" {
  expect search_all(network_of([5.0, 7.0], [0b11], [0.0])).conflicts is [by_counts]
    and by_counts.empty_routes.is_empty()
  expect search_all(network_of([5.0], [0b1], [0.0])).conflicts is [by_guess]
    and by_guess.empty_routes == [0]
}

test "says when it was given only some of the links" {
  findings = find(network_of([5.0, 7.0], [0b11], [1.0]), [0], :tolerance)
  expect findings.conflicts.is_empty() and findings.rest is :partly_searched
}

// A route's path has a bit for each link.
data Trip { path: Int, has_zero_guess: Bool }

// Expects the findings that a model allows. It says whether any traffic on some paths gives the
// counts of the links whose bits are set.
fn expect_findings(counts: [Int], margins: [Int], trips: [Trip], model: fn([Int], Int) -> Bool) {
  paths = trips.map(trip => trip.path)
  usable_paths = trips.filter(trip => not trip.has_zero_guess).map(trip => trip.path)
  guesses = trips.map(trip => if trip.has_zero_guess { 0.0 } else { 1.0 })
  network = network_of(counts.map(count => F64(count)), paths, guesses)
  findings = search_all(with_margins(network, margins.map(margin => F64(margin))))

  var rest = (1 << counts.size) - 1
  for found in findings.conflicts {
    bits = found.terms.map(term => 1 << (term.link.name[4..].to_int() else panic("it's linkN")))
    allowed = if found.empty_routes.is_empty() { paths } else { usable_paths }
    expect not model(allowed, bits.sum())
    for bit in bits { expect model(allowed, bits.sum() - bit) }

    // A guess is blamed only if the counts could be true without it.
    expect found.empty_routes.is_empty() or model(paths, bits.sum())

    expect (rest & bits.sum()) == bits.sum()
    rest -= bits.sum()
  }

  expect findings.rest is :consistent and model(usable_paths, rest)
}

test "finds a conflict just when a model does, and needs each link that it names" (
  counts: [SmallCount; 4],
  routes: [(Bits, Bool); 6],
) {
  whole_counts = counts.map(count => Int(count))
  trips = routes.map(((path, has_zero_guess)) => Trip { path, has_zero_guess })
  expect_findings(
    whole_counts,
    [0; 4],
    trips,
    (paths, links) => can_be_counted(whole_counts, paths, links),
  )
}

// Counts some real traffic, gets a few counts wrong, and gives a few routes a guess of zero.
fn expect_findings_of_survey(seed: u64, link_count: Int, longest_route: Int, max_margin: Int = 0) {
  var rng = random.new(seed), counts = List.filled(link_count, 0), trips = List<Trip>()
  for _ in 0..link_count / 2 + rng.below(link_count) {
    var path = 0
    for _ in 0..=rng.below(longest_route) { path |= 1 << rng.below(link_count) }
    trips.push(Trip { path, has_zero_guess: rng.below(12) == 0 })
    flow = rng.below(20)
    for link, edit count in counts {
      if crosses(path, link) { count += flow }
    }
  }

  for _ in 0..rng.below(5) { counts[rng.below(link_count)] = rng.below(60) }
  margins = counts.map(count => if count == 0 { 0 } else { rng.below(max_margin + 1) })
  expect_findings(counts, margins, trips, (paths, links) => {
    if max_margin == 0 { return has_traffic(counts, paths, links) }
    has_traffic_within(counts, margins, paths, links)
  })
}

test "needs each link that it names, among 5 to 16 links" (seed: u64, link_count: LargerLinkCount) {
  expect_findings_of_survey(seed, link_count, longest_route: 8)
}

test "needs each link that it names, when links have margins" (
  seed: u64,
  link_count: LargerLinkCount,
) {
  expect_findings_of_survey(seed, link_count, longest_route: 8, max_margin: each(2, 15))
}

test "needs each link that it names, when the search takes more than one round" {
  expect_findings_of_survey(u64(each(0..12)), first_round_size + 12, longest_route: 6)
}

// Every route crosses 5 of the 12 links, so none can have counted more than a fifth of the total.
test "needs each link that it names, when the solver starts with a sample of the routes" {
  var rng = random.new(u64(each(0..20))), trips = List<Trip>()
  for path in 0..(1 << 12) {
    if u64(path).count_ones() == 5 { trips.push(Trip { path, has_zero_guess: rng.below(4) == 0 }) }
  }

  expect trips.count(trip => not trip.has_zero_guess) > crowded_paths_per_link * 12
  counts = List.filled_by(12, _ => rng.below(if rng.below(4) == 0 { 200 } else { 50 }))
  expect_findings(counts, [0; 12], trips, (paths, links) => has_traffic(counts, paths, links))
}

// With the zones' totals apart, a conflict takes every link on one side, and most on the other.
test "needs each link that it names, in a large group" {
  var rng = random.new(u64(each(0..4))), trips = List<Trip>()
  zones = 20
  for from in 0..zones {
    for to in 0..zones {
      path = (1 << from) | (1 << (zones + to))
      if from != to { trips.push(Trip { path, has_zero_guess: rng.below(4) == 0 }) }
    }
  }

  counts = List.filled_by(2 * zones, link => rng.below(30) + if link < zones { 50 } else { 60 })
  expect_findings(counts, [0; 40], trips, (paths, links) => has_traffic(counts, paths, links))
}

// The flows span `orders` orders of magnitude, apart from the share of them that are zero.
data Traffic { link_count: Size, route_count: Size, unused_share: F64, orders: Int }

fn true_survey(traffic: Traffic, edit rng: random.Rng) -> Network {
  var links = List.filled_by(traffic.link_count, at => Link { name: "link{at}", count: 0.0 })
  var routes = List<Route>()
  for route in 0..traffic.route_count {
    routes.push(Route { origin: "from{route}", destination: "to{route}" })
    size = F64(1 + rng.below(9)) * 10.0.powi(rng.below(traffic.orders))
    flow = if rng.float() < traffic.unused_share { 0.0 } else { size }
    for _ in 0..=rng.below(10) {
      edit link = links[rng.below(links.size)]
      if link.routes.has(route) { continue }
      link.routes.push(route)
      link.count += flow
    }
  }

  Network { links, routes }
}

// The answers are known from how the survey was made, so it can be too large for the model. Giving
// up is never one of them.
fn expect_answers(traffic: Traffic, seed: Int) {
  var rng = random.new(u64(seed)), network = true_survey(traffic, edit rng)
  expect search_all(network) == Findings {} and search_all(network, :exact) == Findings {}

  // Some other traffic may explain one wrong count, but any conflict has to include it.
  at = rng.below(traffic.link_count)
  right = copy network.links[at]
  network.links[at].count = 2.0 * right.count + 1.0
  expect blames_only(search_all(network), right.name)

  // A second counter on that road makes the conflict certain.
  network.links.push(Link { ..right, name: "second" })
  findings = search_all(network)
  expect findings.conflicts.size == 1 and blames_only(findings, right.name)
}

fn blames_only(findings: Findings, name: Str) -> Bool {
  findings.rest is :consistent
    and findings.conflicts.all(found => found.terms.any(term => term.link.name == name))
}

test "comes to the right answer when most routes are unused" {
  traffic = Traffic { link_count: 50, route_count: 120, unused_share: 0.75, orders: 2 }
  expect_answers(traffic, seed: each(0..300))
}

test "comes to the right answer when flows are of very different sizes" {
  traffic = Traffic { link_count: 50, route_count: 55, unused_share: 0.3, orders: each(7, 12, 20) }
  expect_answers(traffic, seed: each(0..100))
}

// With seed 6, a row whose real weights are on zero counts is left out of bounds by rounding.
test "comes to the right answer from a sample, when nearly all routes are unused" {
  traffic = Traffic { link_count: 24, route_count: 1100, unused_share: 0.995, orders: 12 }
  expect_answers(traffic, seed: each(0..20))
}

// With random paths, the exact weights are ratios of determinants with a dozen digits.
test "confirms a conflict whose weights aren't small numbers" {
  var rng = random.new(each(u64(1), 2, 3))
  paths = List.filled_by(39, _ => rng.below(1 << 40))
  var counts = counts_of(40, paths, List.filled_by(39, _ => F64(1000 + rng.below(1000))))
  counts[0] += 1.0
  findings = search_all(network_of(counts, paths, [1.0; 39]))
  expect findings.conflicts is [found] and found.terms.size == 40
}

// Found by random trials. The last two links are off by an amount that the first two would
// overlook.
test "large counts that nearly agree don't hide a conflict between small ones" {
  network = network_of([1e12, 1e12 + 2.0, 0.0, 2.0], [0b0100, 0b1100, 0b1110, 0b0011], [1.0; 4])
  expect names(search_all(network)) == ["link2 link3"]
  other = network_of([1e12, 1e12, 0.0, 1.0], [0b0011, 0b1101], [1.0; 2])
  expect names(search_all(other)) == ["link2 link3"]
}

// Floating point takes the gap for a little more than it is.
test "counts that are exactly the tolerance apart disagree, but don't conflict" {
  network = network_of([9.00000009, 8.99999991], [0b11], [1.0])
  expect search_all(network) == Findings {}
  expect names(search_all(network, :exact)) == ["link0 link1"]
}

test "evidence that fails the exact check leaves the search undecided" {
  expect search_all(network_from(undecidable_chain())) == Findings { rest: :undecided }
}

test "a group keeps its weights if a new solver overlooks its mismatch" {
  network = network_of([1e9, 1e9 + 1.0], [0b11], [1.0])
  group = [Weighted { link: 0, weight: 1.0 }, Weighted { link: 1, weight: -1.0 }]
  question = Question { allowance: :tolerance, obeys_zero_guesses: false }
  var rest = Rest.consistent
  expect narrow(network, group.reversed(), question, edit rest) == group
}
