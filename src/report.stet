// Words the results: a table of flows for programs, and a summary for people.
import csv
import ./estimate { Estimate }
import ./fit { Flow }
import ./network { Network }

// Returns CSV with a row for each route. A flow is printed with all of its digits, since rounding
// it could break the fit. `status` labels the routes that some counter sees.
pub fn flow_table(network: Network, flows: [Flow], status: Str) -> Text {
  var writer = csv.Writer.for_programs(',', line_ending: :lf)
  writer.write_row(["origin", "destination", "flow", "status"])
  is_counted = counted_routes(network)
  for index, route in network.routes {
    if is_counted[index] {
      writer.write_row([route.origin, route.destination, "{flows[index]}", status])
    } else {
      guess = if route.guess is some(number) { "{number}" } else { "" }
      writer.write_row([route.origin, route.destination, guess, "uncounted"])
    }
  }

  writer.take_text()
}

fn counted_routes(network: Network) -> List<Bool> {
  var is_counted = List.filled(network.routes.size, false)
  for link in network.links {
    for route in link.routes { is_counted[route] = true }
  }

  is_counted
}

pub fn summary(network: Network, found: Estimate) -> Text {
  sweeps = found.sweeps.with_noun("sweep", "sweeps")
  lines = match found.verdict {
    :fitted =>
      ["Fitted after {sweeps}: every link is within 1e-8 of its count."] + uncounted_lines(network)
    :unfinished => ["Unfinished after {sweeps}: these flows don't match the counts yet."]
      + worst_link_lines(network, found.flows)
      + uncounted_lines(network)
  }

  lines.join("\n")
}

fn worst_link_lines(network: Network, flows: [Flow]) -> List<Text> {
  worst = network.links.max_by(link => fit.residual(link, flows)) else return []
  load = fit.load(worst, flows)
  ["The furthest off is link {worst.name}, which carries {load} and counted {worst.count}."]
}

fn uncounted_lines(network: Network) -> List<Text> {
  count = counted_routes(network).count(is_counted => not is_counted)
  if count == 0 { return [] }
  routes = count.with_noun("route crosses", "routes cross")
  ["{routes} no counted link. Such a route is marked uncounted, and isn't estimated."]
}
