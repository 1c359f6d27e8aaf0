// The command. A table goes to standard output, and all that's meant for people to standard error.
import cli
import io
import system
import ./estimate { Estimate, Limits, Verdict }
import ./figures { Figures }
import ./input
import ./margin { Margin }
import ./network { Survey }
import ./summary
import ./tables { Table }

// Estimates origin-to-destination traffic from road counts.
data Options {
  file: cli.FileOrDash?,  // the links and routes (standard input if it's left out, or is -)
  margin: Margin = :vehicles(0.0),  // the margin of each count that has none, such as 20 or 7.5%
  links: Bool,  // print every link's load, counted or not, in place of the flows
  max_sweeps: Size = 100_000,  // stop as unfinished after N sweeps
  max_search_links: Size = 2048,  // search the N most strained links for conflicts and lack of room
}

Options is cli.Cli { file as "FILE", margin as "--margin MARGIN" }

table Exit    | code: u8 {
  fitted      | 0
  conflict    | 1
  bad_input   | 2
  unfinished  | 3
  output_lost | 4
}

fn report_error(exit: Exit, message: Str) -> u8 {
  io.report(exit.code, "odfit: {system.unquoted_line(message)}")
}

fn main() -> u8 {
  options = cli.read<Options>("odfit") catch e { return cli.report(e) }
  bytes = io.reader_or_stdin(options.file?.path()).read_all() catch e {
    return report_error(:bad_input, "{e}")
  }

  text = bytes.utf8() else return report_error(:bad_input, "the input isn't UTF-8")
  survey = input.parse(text, options.margin) catch e {
    return report_error(:bad_input, "line {e.line}: {e.problem.message()}")
  }

  limits = Limits { max_sweeps: options.max_sweeps, max_search_links: options.max_search_links }
  shown: Table = if options.links { :links } else { :flows }
  publish(survey, estimate.estimate(survey.network, limits), shown) catch e {
    report_error(:output_lost, "the output is incomplete: {e}")
  }
}

// Prints the results, and returns the exit code.
fn publish(survey: Survey, found: Estimate, shown: Table) -> u8 {
  // Only a fit is passed off as one, by its exit code or by its rows, and a conflict prints no
  // table.
  claim if succeeds {
    result == match found.verdict {
      :fitted(_) => 0
      :conflict(_) => 1
      :unfinished(_, _) => 3
    }
  }

  claim before Table.csv(_, _, _, status) { (status is :fitted) == (found.verdict is :fitted(_)) }

  claim if found.verdict is :conflict(_) { io.write_stdout never called }

  // A verdict's exit code is only returned once the table and the summary have been written.
  claim if succeeds {
    Stderr.write returned :done and (found.verdict is :conflict(_) or io.write_stdout returned _)
  }

  network = survey.network
  lines = match found.verdict {
    :fitted(flows) => {
      figures = Figures(network, flows)
      io.write_stdout(shown.csv(survey, figures, :fitted))
      summary.of_fit(network, found, figures)
    }
    :unfinished(flows, findings) => {
      figures = Figures(network, flows)
      io.write_stdout(shown.csv(survey, figures, :unfinished))
      summary.of_unfinished(network, found, figures, findings)
    }
    :conflict(findings) => summary.of_conflict(network, findings)
  }

  // The summary is all that a conflict prints, and io.print_error would ignore a failed write.
  if Stderr.write("{lines.join("\n")}\n") is :failed(reason) {
    fail io.Error { path: "standard error", reason }
  }

  exit_for(found.verdict).code
}

table exit_for(verdict: Verdict) -> Exit {
  :fitted(_)        => :fitted
  :conflict(_)      => :conflict
  :unfinished(_, _) => :unfinished
}
