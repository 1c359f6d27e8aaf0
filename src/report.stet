// Words the results: a table of flows or links for programs, and a summary for people.
import csv
import ./conflict { Conflict, Term }
import ./estimate { Estimate }
import ./exact
import ./fit { Flow }
import ./level { level_of }
import ./network { Link, Network, Survey }
import ./search { Findings, Rest }

pub type Table = flows | links

pub fn Table.csv(self, survey: Survey, flows: [Flow], status: Str) -> Text {
  match self {
    :flows => flow_table(survey.network, flows, status)
    :links => link_table(survey, flows, status)
  }
}

// What's printed for a route's flow, or for the load on a link with no count. One that's `guessed`
// or `unknown` includes traffic that no counter sees.
type Figure = estimated(F64) | guessed(F64) | unknown

fn Figure.number(self) -> F64? {
  match self {
    :estimated(number) | :guessed(number) => number
    :unknown => none
  }
}

fn Figure.cell(self) -> Text {
  if @number() is some(number) { "{number}" } else { "" }
}

fn Figure.status(self, run_status: Str) -> Text {
  if self is :estimated(_) { run_status } else { "uncounted" }
}

// Returns CSV with a row for each declared link.
fn link_table(survey: Survey, flows: [Flow], status: Str) -> Text {
  var writer = csv.Writer.for_programs(',', line_ending: :lf)
  writer.write_row(["link", "count", "margin", "load", "difference", "status"])
  figures = route_figures(survey.network, flows)
  for name, declared in survey.declared {
    match declared {
      :counted(position) => {
        link = survey.network.links[position]
        load = printed_load(link, flows)
        writer.write_row([
          name,
          "{link.count}",
          "{link.margin}",
          "{load}",
          "{difference(link, load)}",
          status,
        ])
      }
      :uncounted(passes) => {
        load = total(passes.map(route => figures[route]))
        writer.write_row([name, "", "", load.cell(), "", load.status(status)])
      }
    }
  }

  writer.take_text()
}

fn total(figures: [Figure]) -> Figure {
  // A load is blank just when one of its flows is.
  claim (result is :unknown) == figures.any(figure => figure is :unknown)

  // It's taken for an estimate just when all of its traffic was estimated.
  claim (result is :estimated(_))
    == figures.all(figure => figure is :estimated(_) or figure.number() == 0.0)

  if figures.any(figure => figure is :unknown) { return :unknown }
  numbers = figures.filter_map(figure => figure.number())
  sum = printed_sum(numbers, List.filled_by(numbers.size, at => Size(at)))

  // A guess of 0 says that nobody makes the trip, so it leaves nothing in doubt.
  has_guess = figures.any(figure => figure is :guessed(guess) and guess != 0.0)
  if has_guess { :guessed(sum) } else { :estimated(sum) }
}

// Returns CSV with a row for each route. A flow is printed with all of its digits, since rounding
// it could break the fit. `status` labels the routes that some counter sees.
fn flow_table(network: Network, flows: [Flow], status: Str) -> Text {
  var writer = csv.Writer.for_programs(',', line_ending: :lf)
  writer.write_row(["origin", "destination", "flow", "status"])
  for index, flow in route_figures(network, flows) {
    route = network.routes[index]
    writer.write_row([route.origin, route.destination, flow.cell(), flow.status(status)])
  }

  writer.take_text()
}

// For a route that no counter sees, `flows` only has where scaling started, so it's ignored.
fn route_figures(network: Network, flows: [Flow]) -> List<Figure> {
  claim result.size == network.routes.size
  claim every route, figure in result {
    (figure is :estimated(_)) == network.links.any(link => link.routes.has(route))
  }

  is_counted = counted_routes(network)
  List.filled_by(network.routes.size, route => {
    if is_counted[route] { return Figure.estimated(flows[route]) }
    if network.routes[route].guess is some(guess) { Figure.guessed(guess) } else { Figure.unknown }
  })
}

fn counted_routes(network: Network) -> List<Bool> {
  // A route is taken for an estimate just when some counter sees it.
  claim result.size == network.routes.size
  claim every route in 0..result.size {
    result[route] == network.links.any(link => link.routes.has(route))
  }

  var is_counted = List.filled(network.routes.size, false)
  for link in network.links {
    for route in link.routes { is_counted[route] = true }
  }

  is_counted
}

pub fn summary(network: Network, found: Estimate) -> Text {
  sweeps = found.sweeps.with_noun("sweep", "sweeps")
  lines = match found.verdict {
    :fitted(flows) => fitted_lines(network, flows, sweeps) + route_lines(network)
    :conflict(findings) => ["Conflict: no traffic gives all of these counts."]
      + findings.conflicts.flat_map(conflict => conflict_lines(network, conflict))
      + ["", rest_of_conflict(findings.rest)]
    :unfinished(flows, findings) => unfinished_lines(network, flows, sweeps)
      + route_lines(network)
      + outlook_lines(network, findings)
      + margin_advice(network)
  }

  lines.join("\n")
}

table rest_of_conflict(rest: Rest) -> Text {
  :consistent      => "No conflict was found among the other links."
  :partly_searched => "There may be more conflicts. To search more links, raise --max-search-links."
  :undecided       => "There may be more conflicts, since rounding defeated part of the search."
}

table outlook(rest: Rest) -> Text {
  :consistent      => "No conflict was found. To go further, raise --max-sweeps."
  :partly_searched => "Only some links were searched for a conflict. Raise --max-sweeps or --max-search-links."
  :undecided       => "Rounding defeated the search for a conflict, so there may be one."
}

// Only a search that covered every link, and came to an end, is reported as finding nothing.
claim every rest: Rest {
  rest_of_conflict(rest).starts_with("No conflict") == (rest is :consistent)
    and outlook(rest).starts_with("No conflict") == (rest is :consistent)
}

fn outlook_lines(network: Network, findings: Findings) -> List<Text> {
  if findings.conflicts.is_empty() { return [outlook(findings.rest)] }
  var lines: List<Text> = [
    "Some counts disagree, though only by about the tolerance. More sweeps may not help.",
  ]
  for conflict in findings.conflicts { lines += conflict_lines(network, conflict) }
  if findings.rest is not :consistent { lines += ["", rest_of_conflict(findings.rest)] }
  lines
}

fn margin_advice(network: Network) -> List<Text> {
  if not network.has_margins() { return [] }
  ["If a margin is very narrow, or can only be met at its edge, widen the margins."]
}

// Names the links, and gives the evidence as an inequality that their counts break.
fn conflict_lines(network: Network, conflict: Conflict) -> List<Text> {
  names = conflict.terms.map(term => term.link.name).join(" ")
  var lines: List<Text> = [
    "",
    "Conflicting links: {names}",
    "  the routes require  {both_sides(conflict, ">=", term => term.link.name)}",
    if conflict.terms.any(term => term.link.has_margin()) {
      "  but even at their margins  {both_sides(conflict, "<", term => "{at_margin(term)}")}"
    } else {
      "  but the counts are  {both_sides(conflict, "<", term => "{term.link.count}")}"
    },
  ]
  for term in conflict.terms {
    if term.link.is_margin_ignored {
      lines.push("  link {term.link.name} counted 0, so its margin is ignored")
    }
  }

  for index in conflict.empty_routes {
    route = network.routes[index]
    lines.push("  given the guess of 0 for route {route.origin} {route.destination}")
  }

  lines
}

// Returns the count, moved by its margin in the direction that helps the inequality.
fn at_margin(term: Term) -> F64 {
  exact.add(term.link.count, F64(term.weight.sign()) * term.link.margin)
}

fn both_sides(conflict: Conflict, relation: Str, show: fn(Term) -> Text) -> Text {
  "{side(conflict, 1, show)} {relation} {side(conflict, -1, show)}"
}

// Writes the sum of the terms whose weights have this sign.
fn side(conflict: Conflict, sign: Int, show: fn(Term) -> Text) -> Text {
  var parts = List<Text>()
  for term in conflict.terms {
    weight = term.weight * sign
    if weight == 1 { parts.push(show(term)) }
    if weight > 1 { parts.push("{weight} * {show(term)}") }
  }

  if parts.is_empty() { "0" } else { parts.join(" + ") }
}

fn fitted_lines(network: Network, flows: [Flow], sweeps: Str) -> List<Text> {
  with_margins = network.links.filter(link => link.has_margin())
  fullest = with_margins.max_by(link => share_of_margin(link, flows))
    else return ["Fitted after {sweeps}: every link is within 1e-8 of its count."]

  [
    "Fitted after {sweeps}: every link is within its margin.",
    "Link {fullest.name} uses the largest share of its margin: it {load_and_count(fullest, flows)}.",
  ]
}

fn unfinished_lines(network: Network, flows: [Flow], sweeps: Str) -> List<Text> {
  off = network.links.filter(link => is_off(link, flows))
  worst = off.max_by(link => fit.residual(link, flows))
    else return ["Unfinished after {sweeps}: these flows haven't settled yet."]

  [
    "Unfinished after {sweeps}: these flows don't match the counts yet.",
    "The furthest off is link {worst.name}, which {load_and_count(worst, flows)}.",
  ]
}

fn is_off(link: Link, flows: [Flow]) -> Bool {
  // A link is never blamed for a difference that its margin allows.
  claim if link.margin > 0.0 { result == not fit.meets_count(link, flows) }

  if link.has_margin() {
    not fit.is_matched_exactly(link, flows)
  } else {
    not fit.is_matched(link, flows)
  }
}

fn load_and_count(link: Link, flows: [Flow]) -> Text {
  if not link.has_margin() {
    return "carries {fit.load(link, flows)} and counted {link.count}"
  }

  "carries {printed_load(link, flows)} and counted {link.count} within {link.margin}"
}

fn printed_load(link: Link, flows: [Flow]) -> F64 { printed_sum(flows, link.routes) }

// Adds up the printed digits of the flows at these positions, as someone who checked would.
fn printed_sum(flows: [F64], positions: [Size]) -> F64 {
  exact.from_units(exact.sum_at(flows, positions) else panic("scaling keeps flows finite"))
}

fn difference(link: Link, load: F64) -> F64 { exact.add(load, -link.count) }

// This divides the decimal digits, so that rounding can't break a tie.
fn share_of_margin(link: Link, flows: [Flow]) -> F64 {
  used = difference(link, printed_load(link, flows)).abs()
  exact.ratio(exact.to_units(used), exact.to_units(link.margin))
}

// What a table of flows doesn't say about its routes, finished or not.
fn route_lines(network: Network) -> List<Text> {
  missing_guess_lines(network) + uncounted_lines(network)
}

fn missing_guess_lines(network: Network) -> List<Text> {
  is_closed = network.closed_routes()
  var missing = 0, given = 0
  for route, is_counted in counted_routes(network) {
    if not is_counted or is_closed[route] { continue }
    if network.routes[route].guess is none { missing += 1 } else { given += 1 }
  }

  // With no guesses and no margins, the routes all start alike, and nothing was overlooked.
  if missing == 0 or (given == 0 and not network.has_margins()) { return [] }
  routes = missing.with_noun("route has", "routes have")
  ["{routes} no guess, and started at {level_of(network)}."]
}

fn uncounted_lines(network: Network) -> List<Text> {
  count = counted_routes(network).count(is_counted => not is_counted)
  if count == 0 { return [] }
  routes = count.with_noun("route crosses", "routes cross")
  ["{routes} no counted link. Such a route is marked uncounted, and isn't estimated."]
}
