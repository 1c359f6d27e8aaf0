// The CSV tables of flows and of links, which are for programs to read.
import csv
import ./figures { Figure, Figures, difference, printed_load, total }
import ./network { Network, Survey }

pub type Table = flows | links

// How the run ended. The case's name is printed in each row that was estimated.
pub type Status = fitted | unfinished

pub fn Table.csv(self, survey: Survey, figures: Figures, status: Status) -> Text {
  match self {
    :flows => flow_table(survey.network, figures, status)
    :links => link_table(survey, figures, status)
  }
}

// Returns CSV with a row for each declared link.
fn link_table(survey: Survey, figures: Figures, status: Status) -> Text {
  var writer = csv.Writer.for_programs(',', line_ending: :lf)
  writer.write_row(["link", "count", "margin", "load", "difference", "status"])
  for name, declared in survey.declared {
    match declared {
      :counted(position) => {
        link = survey.network.links[position]
        load = printed_load(link, figures.flows)
        writer.write_row([
          name,
          "{link.count}",
          "{link.margin}",
          "{load}",
          "{difference(link, load)}",
          status.name,
        ])
      }
      :uncounted(passes) => {
        load = total(passes.map(route => figures.by_route[route]))
        writer.write_row([name, "", "", cell(load), "", status_of(load, status)])
      }
    }
  }

  writer.take_text()
}

// Returns CSV with a row for each route. A flow is printed with all of its digits, since rounding
// it could break the fit. `status` labels the routes that some counter sees.
fn flow_table(network: Network, figures: Figures, status: Status) -> Text {
  var writer = csv.Writer.for_programs(',', line_ending: :lf)
  writer.write_row(["origin", "destination", "flow", "status"])
  for index, flow in figures.by_route {
    route = network.routes[index]
    writer.write_row([route.origin, route.destination, cell(flow), status_of(flow, status)])
  }

  writer.take_text()
}

fn cell(figure: Figure) -> Text {
  if figure.number() is some(number) { "{number}" } else { "" }
}

fn status_of(figure: Figure, run_status: Status) -> Str {
  if figure is :estimated(_) { run_status.name } else { "uncounted" }
}
