// The summary of a run, which is for people to read.
import ./conflict { Conflict, Term }
import ./estimate { Estimate }
import ./exact
import ./figures { Figures, difference, printed_load }
import ./fit { Flow }
import ./level { Level }
import ./network { Link, Network }
import ./search { Findings, Rest }

pub fn of_fit(network: Network, found: Estimate, figures: Figures) -> List<Text> {
  fitted_lines(network, figures.flows, found.sweeps) + route_lines(network, figures, found.level)
}

pub fn of_unfinished(
  network: Network,
  found: Estimate,
  figures: Figures,
  findings: Findings,
) -> List<Text> {
  unfinished_lines(network, figures.flows, found.sweeps)
    + route_lines(network, figures, found.level)
    + outlook_lines(network, findings)
    + margin_advice(network)
}

pub fn of_conflict(network: Network, findings: Findings) -> List<Text> {
  ["Conflict: no traffic gives all of these counts."]
    + findings.conflicts.flat_map(conflict => conflict_lines(network, conflict))
    + ["", rest_of_conflict(findings.rest)]
}

table rest_of_conflict(rest: Rest) -> Text {
  :consistent      => "No conflict was found among the other links."
  :partly_searched => "There may be more conflicts. To search more links, raise --max-search-links."
  :undecided       => "There may be more conflicts, since rounding defeated part of the search."
}

table outlook(rest: Rest) -> Text {
  :consistent      => "No conflict was found. To go further, raise --max-sweeps."
  :partly_searched => "Only some links were searched for a conflict. Raise --max-sweeps or --max-search-links."
  :undecided       => "Rounding defeated the search for a conflict, so there may be one."
}

// Only a search that covered every link, and came to an end, is reported as finding nothing.
claim every rest: Rest {
  rest_of_conflict(rest).starts_with("No conflict") == (rest is :consistent)
    and outlook(rest).starts_with("No conflict") == (rest is :consistent)
}

fn outlook_lines(network: Network, findings: Findings) -> List<Text> {
  if findings.conflicts.is_empty() { return [outlook(findings.rest)] }
  var lines: List<Text> = [
    "Some counts disagree, though only by about the tolerance. More sweeps may not help.",
  ]
  for conflict in findings.conflicts { lines += conflict_lines(network, conflict) }
  if findings.rest is not :consistent { lines += ["", rest_of_conflict(findings.rest)] }
  lines
}

fn margin_advice(network: Network) -> List<Text> {
  if not network.has_margins() { return [] }
  ["If a margin is very narrow, or can only be met at its edge, widen the margins."]
}

// Names the links, and gives the evidence as an inequality that their counts break.
fn conflict_lines(network: Network, conflict: Conflict) -> List<Text> {
  names = conflict.terms.map(term => term.link.name).join(" ")
  var lines: List<Text> = [
    "",
    "Conflicting links: {names}",
    "  the routes require  {both_sides(conflict, ">=", term => term.link.name)}",
    if conflict.terms.any(term => term.link.has_margin()) {
      "  but even at their margins  {both_sides(conflict, "<", term => "{at_margin(term)}")}"
    } else {
      "  but the counts are  {both_sides(conflict, "<", term => "{term.link.count}")}"
    },
  ]
  for term in conflict.terms {
    if term.link.is_margin_ignored {
      lines.push("  link {term.link.name} counted 0, so its margin is ignored")
    }
  }

  for index in conflict.empty_routes {
    route = network.routes[index]
    lines.push("  given the guess of 0 for route {route.origin} {route.destination}")
  }

  lines
}

// Returns the count, moved by its margin in the direction that helps the inequality.
fn at_margin(term: Term) -> F64 {
  exact.add(term.link.count, F64(term.weight.sign()) * term.link.margin)
}

fn both_sides(conflict: Conflict, relation: Str, show: fn(Term) -> Text) -> Text {
  "{side(conflict, 1, show)} {relation} {side(conflict, -1, show)}"
}

// Writes the sum of the terms whose weights have this sign.
fn side(conflict: Conflict, sign: Int, show: fn(Term) -> Text) -> Text {
  var parts = List<Text>()
  for term in conflict.terms {
    weight = term.weight * sign
    if weight == 1 { parts.push(show(term)) }
    if weight > 1 { parts.push("{weight} * {show(term)}") }
  }

  if parts.is_empty() { "0" } else { parts.join(" + ") }
}

fn fitted_lines(network: Network, flows: [Flow], sweep_count: Int) -> List<Text> {
  sweeps = sweep_count.with_noun("sweep", "sweeps")
  with_margins = network.links.filter(link => link.has_margin())
  fullest = with_margins.max_by(link => share_of_margin(link, flows))
    else return ["Fitted after {sweeps}: every link is within 1e-8 of its count."]

  [
    "Fitted after {sweeps}: every link is within its margin.",
    "Link {fullest.name} uses the largest share of its margin: it {load_and_count(fullest, flows)}.",
  ]
}

fn unfinished_lines(network: Network, flows: [Flow], sweep_count: Int) -> List<Text> {
  sweeps = sweep_count.with_noun("sweep", "sweeps")
  off = network.links.filter(link => is_off(link, flows))
  worst = off.max_by(link => fit.residual(link, flows))
    else return ["Unfinished after {sweeps}: these flows haven't settled yet."]

  [
    "Unfinished after {sweeps}: these flows don't match the counts yet.",
    "The furthest off is link {worst.name}, which {load_and_count(worst, flows)}.",
  ]
}

// A fit has to pass two tests, and the one in floating point keeps a little in hand for rounding.
// An exact link is judged by that one, so that it's still named if rounding is all that held up the
// run. But what's kept in hand grows with a margin, so there only the printed digits are a fair
// test.
fn is_off(link: Link, flows: [Flow]) -> Bool {
  // A link is never blamed for a difference that its margin allows.
  claim if link.margin > 0.0 { result == not fit.meets_count(link, flows) }

  if link.has_margin() {
    not fit.is_matched_exactly(link, flows)
  } else {
    not fit.is_matched(link, flows)
  }
}

// The load is added up as `is_off` judges it. So flows of 0.1 and 0.2 come to 0.30000000000000004
// on an exact link, and to 0.3 on one with a margin, where they mustn't seem to be over its edge.
fn load_and_count(link: Link, flows: [Flow]) -> Text {
  if not link.has_margin() {
    return "carries {fit.load(link, flows)} and counted {link.count}"
  }

  "carries {printed_load(link, flows)} and counted {link.count} within {link.margin}"
}

// This divides the decimal digits, so that rounding can't break a tie.
fn share_of_margin(link: Link, flows: [Flow]) -> F64 {
  used = difference(link, printed_load(link, flows)).abs()
  exact.ratio(exact.to_units(used), exact.to_units(link.margin))
}

// What a table of flows doesn't say about its routes, finished or not.
fn route_lines(network: Network, figures: Figures, level: Level) -> List<Text> {
  missing_guess_lines(network, figures, level) + uncounted_lines(figures)
}

fn missing_guess_lines(network: Network, figures: Figures, level: Level) -> List<Text> {
  is_closed = network.closed_routes()
  var missing = 0, given = 0
  for route, figure in figures.by_route {
    if figure is not :estimated(_) or is_closed[route] { continue }
    if network.routes[route].guess is none { missing += 1 } else { given += 1 }
  }

  // With no guesses and no margins, the routes all start alike, and nothing was overlooked.
  if missing == 0 or (given == 0 and not network.has_margins()) { return [] }
  routes = missing.with_noun("route has", "routes have")
  ["{routes} no guess, and started at {level}."]
}

fn uncounted_lines(figures: Figures) -> List<Text> {
  count = figures.by_route.count(figure => figure is not :estimated(_))
  if count == 0 { return [] }
  routes = count.with_noun("route crosses", "routes cross")
  ["{routes} no counted link. Such a route is marked uncounted, and isn't estimated."]
}
