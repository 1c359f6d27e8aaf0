// The terms of a Conflict's claim, and the lemmas that prove it.
part of conflict

spec fn is_traffic(flows: [big.Integer], empty_routes: [Size]) -> Bool {
  flows.all(flow => flow.value() >= 0) and empty_routes.all(route => flow_on(route, flows) == 0)
}

// The mismatch is at most the margin, plus the allowance's parts in 1e8 of the count.
spec fn is_within(
  link: Link,
  flows: [big.Integer],
  divisor: big.Integer,
  allowance: Allowance,
) -> Bool {
  count = units(link.count) * divisor.value()
  margin = units(link.margin) * divisor.value()
  ((load(link.routes, flows) - count).abs() - margin) * 100_000_000 <= allowance.parts * count
}

spec fn load_of_terms(terms: [Term], flows: [big.Integer]) -> Int {
  terms.sum(term => term.weight * load(term.link.routes, flows))
}

spec fn highest_share(term: Term, allowance: Allowance) -> Int {
  units(term.link.count) * term.weight * (parts_in_whole + term.weight.sign() * allowance.parts)
    + units(term.link.margin) * term.weight.abs() * parts_in_whole
}

proof fn dot_is_nonnegative(weights: [Int], flows: [big.Integer], empty_routes: [Size]) {
  require is_traffic(flows, empty_routes)
  require every route in 0..weights.size { weights[route] >= 0 or empty_routes.has(route) }
  claim dot(weights, flows) >= 0

  if weights.size > 0 {
    dot_is_nonnegative(weights[..weights.size - 1], flows, empty_routes)
  }
}

proof fn share_is_bounded(
  term: Term,
  flows: [big.Integer],
  divisor: big.Integer,
  allowance: Allowance,
) {
  require is_within(term.link, flows, divisor, allowance)
  claim term.weight * load(term.link.routes, flows) * parts_in_whole
    <= divisor.value() * highest_share(term, allowance)
}

proof fn total_is_bounded(
  terms: [Term],
  flows: [big.Integer],
  divisor: big.Integer,
  allowance: Allowance,
) {
  require every term in terms { is_within(term.link, flows, divisor, allowance) }
  claim load_of_terms(terms, flows) * parts_in_whole
    <= divisor.value() * terms.sum(term => highest_share(term, allowance))

  if terms.last() is some(last) {
    total_is_bounded(terms[..terms.size - 1], flows, divisor, allowance)
    share_is_bounded(last, flows, divisor, allowance)
  }
}

proof fn some_link_is_off(
  terms: [Term],
  flows: [big.Integer],
  divisor: big.Integer,
  allowance: Allowance,
) {
  require divisor.value() > 0, load_of_terms(terms, flows) >= 0
  require terms.sum(term => highest_share(term, allowance)) < 0
  claim terms.any(term => not is_within(term.link, flows, divisor, allowance))

  if terms.all(term => is_within(term.link, flows, divisor, allowance)) {
    total_is_bounded(terms, flows, divisor, allowance)
  }
}

pub proof fn rules_out_a_fit(found: Conflict, network: Network) {
  require is_in(found, network), found.allowance is :tolerance
  claim has_no_fit(network)
}
