// A small command that drives the library in letterpress/.
import cli
import io
import json { Json }
import system
import ./letterpress/changes { Change }
import ./letterpress/orders { Order }
import ./letterpress/quotes { Quote, quote }
import ./report

// Prices the changes in the JSON file CHANGES, for the letterpress order in the JSON file ORDER.
data Options {
  order: cli.File,
  changes: cli.File,
  show: Output = :report,  // a report, the quote as JSON, or just the revised order
}

Options is cli.Cli { order as "ORDER", changes as "CHANGES", show as "--show" }

type Output = report | json | revised

// Each case holds the message for the user.
type Failure = refused(Text) | read_failed(Text) | write_failed(Text)

// Reading is strict, since a misspelled field could hide completed work or widen a recoloring.
fn load<T: Json + Owned>(file: cli.File) -> T {
  contents = io.read(file.path()) catch e { fail Failure.read_failed("{e}") }
  json.decode_strict<T>(contents) catch e { fail Failure.refused("{file}: {e}") }
}

fn render(quoted: Quote, output: Output) -> Text {
  match output {
    :report => report.describe(quoted)
    :json => json.pretty(json.encode(quoted)) + "\n"
    :revised => json.pretty(json.encode(quoted.revised)) + "\n"
  }
}

fn run(options: Options) {
  order = load<Order>(options.order)
  changes = load<List<Change>>(options.changes)
  quoted = quote(order, changes) catch e { fail Failure.refused("{e}") }
  io.write_stdout(render(quoted, options.show)) catch e {
    fail Failure.write_failed("the output is incomplete: {e}")
  }
}

fn report_error(exit_code: u8, message: Str) -> u8 {
  io.report(exit_code, "second-thoughts: {system.unquoted_line(message)}")
}

fn main() -> u8 {
  options = cli.read<Options>("second-thoughts") catch e { return cli.report(e) }
  run(options) catch failure {
    return match failure {
      :refused(message) => report_error(1, message)
      :read_failed(message) => report_error(2, message)
      :write_failed(message) => report_error(3, message)
    }
  }

  0
}
