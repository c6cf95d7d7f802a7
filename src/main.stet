// evidence [--settle DURATION] COMMAND
//
// Runs in a folder that has the client's tables in sources/, and keeps its own records in audit/.
import cli
import io
import system
import ./display
import ./session

// Traces edits in sources/ to emissions totals, and reopens reviewed sections that have moved.
data Options {
  settle: Settle = 1s,  // how long a file has to stay the same before it's read
  command: Command,
}

type Settle = Duration where it >= 1ms

type Command =
  | status  // list the sections, with those that need another look first

Options is cli.Cli { settle as "--settle DURATION", command as "COMMAND" }

const needs_look: u8 = 1
const failed: u8 = 2

fn run(options: Options) -> u8 {
  match options.command {
    :status => status(options.settle)
  }
}

fn status(settle: Duration) -> u8 {
  // The session ends first, so that a slow reader of the output can't keep the audit locked.
  report = copy session.begin(settle).report
  io.write_stdout(display.status(report))
  if report.is_clear() { 0 } else { needs_look }
}

fn main() -> u8 {
  options = cli.read<Options>("evidence") catch e { return cli.report(e) }
  run(options) catch e { io.report(failed, "evidence: {system.unquoted_line("{e}")}") }
}
