// ringi [--quiet] ROUTE [HISTORY]
//
// Only this module reads files and prints. The others work on text and values.
import cli
import io
import scan
import system
import ./history
import ./playback
import ./report
import ./route

// Plays a HISTORY of stamps, objections and revisions along an approval ROUTE, and shows where the
// sheet stands. With no HISTORY, it checks the route and lists its steps. Either file may be - for
// standard input, but not both.
data Options {
  quiet: Bool,  // show only where the sheet stands, and not how it got there
  route: cli.FileOrDash,
  history: cli.FileOrDash?,
}

Options is cli.Cli {
  quiet as "-q --quiet", route as "ROUTE", history as "HISTORY"
}

table Exit    | code: u8 {
  success     | 0
  refusals    | 1
  bad_input   | 2
  output_lost | 3
}

data BadInput { message: Text }

fn load<T: Owned>(file: cli.FileOrDash, parse: fn(Str) -> T fails scan.ParseError) -> T {
  bytes = io.reader_or_stdin(file.path()).read_all() catch e {
    fail BadInput { message: "{e.unquoted()}" }
  }

  source = bytes.utf8() else fail BadInput { message: "{file.text()}: this isn't UTF-8 text" }
  parse(source) catch e {
    fail BadInput { message: "{file.text()}:{e.line}:{e.column}: {e.message}" }
  }
}

fn run(options: Options) -> (Text, Exit) {
  if options.route.path() is none and options.history is some(file) and file.path() is none {
    fail BadInput { message: "only one of the files can be standard input" }
  }

  rules = load(options.route, source => route.parse(source))
  history_file = options.history else return (report.describe_route(rules), :success)
  events = load(history_file, source => history.parse(source, rules))
  played = playback.play(rules, events, keeps_journal: not options.quiet)
  (played.text(), if played.refused.is_empty() { :success } else { :refusals })
}

fn stop(exit: Exit, message: Str) -> u8 {
  io.report(exit.code, "ringi: {system.unquoted_line(message)}")
}

fn main() -> u8 {
  options = cli.read<Options>("ringi") catch e { return cli.report(e) }
  (output, exit) = run(options) catch e { return stop(:bad_input, e.message) }
  io.with_stdout(add => add(output)) catch e {
    return stop(:output_lost, "the output is incomplete: {e.text()}")
  }

  exit.code
}
