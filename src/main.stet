// The command: reads a survey of road counts and routes.
import cli
import io
import system
import ./input

// Estimates origin-to-destination traffic from road counts.
data Options {
  file: cli.FileOrDash?,  // the links and routes (standard input if it's left out, or is -)
}

Options is cli.Cli { file as "FILE" }

table Exit  | code: u8 {
  success   | 0
  bad_input | 2
}

fn report_error(exit: Exit, message: Str) -> u8 {
  io.report(exit.code, "odfit: {system.unquoted_line(message)}")
}

fn main() -> u8 {
  options = cli.read<Options>("odfit") catch e { return cli.report(e) }
  bytes = io.reader_or_stdin(options.file?.path()).read_all() catch e {
    return report_error(:bad_input, "{e}")
  }

  text = bytes.utf8() else return report_error(:bad_input, "the input isn't UTF-8")
  network = input.parse(text) catch e {
    return report_error(:bad_input, "line {e.line}: {e.problem.message()}")
  }

  Console.print("{network.links.size} counted links, {network.routes.size} routes")
  Exit.success.code
}
