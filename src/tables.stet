// The CSV tables of flows and of links, which are for programs to read.
import csv
import ./figures { Figure, difference, printed_load, route_figures, total }
import ./fit { Flow }
import ./network { Network, Survey }

pub type Table = flows | links

pub fn Table.csv(self, survey: Survey, flows: [Flow], status: Str) -> Text {
  match self {
    :flows => flow_table(survey.network, flows, status)
    :links => link_table(survey, flows, status)
  }
}

// Returns CSV with a row for each declared link.
fn link_table(survey: Survey, flows: [Flow], status: Str) -> Text {
  var writer = csv.Writer.for_programs(',', line_ending: :lf)
  writer.write_row(["link", "count", "margin", "load", "difference", "status"])
  figures = route_figures(survey.network, flows)
  for name, declared in survey.declared {
    match declared {
      :counted(position) => {
        link = survey.network.links[position]
        load = printed_load(link, flows)
        writer.write_row([
          name,
          "{link.count}",
          "{link.margin}",
          "{load}",
          "{difference(link, load)}",
          status,
        ])
      }
      :uncounted(passes) => {
        load = total(passes.map(route => figures[route]))
        writer.write_row([name, "", "", cell(load), "", status_of(load, status)])
      }
    }
  }

  writer.take_text()
}

// Returns CSV with a row for each route. A flow is printed with all of its digits, since rounding
// it could break the fit. `status` labels the routes that some counter sees.
fn flow_table(network: Network, flows: [Flow], status: Str) -> Text {
  var writer = csv.Writer.for_programs(',', line_ending: :lf)
  writer.write_row(["origin", "destination", "flow", "status"])
  for index, flow in route_figures(network, flows) {
    route = network.routes[index]
    writer.write_row([route.origin, route.destination, cell(flow), status_of(flow, status)])
  }

  writer.take_text()
}

fn cell(figure: Figure) -> Text {
  if figure.number() is some(number) { "{number}" } else { "" }
}

fn status_of(figure: Figure, run_status: Str) -> Text {
  if figure is :estimated(_) { run_status } else { "uncounted" }
}
