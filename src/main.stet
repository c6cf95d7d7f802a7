// evidence [--settle DURATION] COMMAND
//
// Runs in a folder that has the client's tables in sources/, and keeps its own records in audit/.
import cli
import io
import system
import ./display
import ./explanation
import ./layout_options { LayoutOptions, Name }
import ./review { Threshold }
import ./session { Refusal, Saved, Unfinished }
import ./store
import ./watcher

// Traces edits in sources/ to emissions totals, and reopens reviewed sections that have moved.
data Options {
  settle: Interval = 1s,  // how long a file has to stay the same before it's read
  command: Command,
}

type Interval = Duration where it >= 1ms

type Command =
  | status  // list the sections, with those that need another look first
  | explain(section: Text)  // trace a section's change to its rows, or list an unsigned one's
  | sign(section: Text, Sign)  // record that a section has been reviewed as it is now
  | history  // list every sign-off, reopening and change of layout
  | layout(name: Name, LayoutOptions)  // record how to read one kind of the client's exports
  | layouts  // list the layouts, with the options that make them
  | watch(Watching)  // keep running, and print the list whenever it changes

data Watching {
  rescan: Interval = 1m,  // look this often anyway, since a network disk may not report changes
}

data Sign {
  by: Name,               // who reviewed it
  threshold: Threshold?,  // when to reopen it, such as 2% or 500kg (default: as before, or 5%)
  seen: Text?,            // only sign if the rows still have this fingerprint, which explain prints
}

Sign is cli.Cli {
  by as "--by NAME", threshold as "--threshold AMOUNT", seen as "--seen FINGERPRINT"
}

Watching is cli.Cli { rescan as "--rescan DURATION" }
Options is cli.Cli { settle as "--settle DURATION", command as "COMMAND" }

const needs_look: u8 = 1
const failed: u8 = 2

fn run(options: Options) -> u8 {
  match options.command {
    :status => status(options.settle)
    :explain(section) => explain(options.settle, section)
    :sign(section, terms) => sign(options.settle, section, terms)
    :history => history()
    :layout(name, terms) => change_layout(options.settle, name, terms)
    :layouts => list_layouts()
    :watch(watch) => {
      watcher.run(options.settle, watch.rescan)
      0
    }
  }
}

fn status(settle: Duration) -> u8 {
  claim if succeeds {
    last session.check returned report and result == if report.is_clear() { 0 } else { 1 }
  }

  report = session.check(settle)
  io.write_stdout(display.status(report))
  if report.is_clear() { 0 } else { needs_look }
}

fn explain(settle: Duration, section: Str) -> u8 {
  report = session.check(settle)
  io.write_stdout(explanation.page(report.finding(section)) + display.warnings(report))
  0
}

fn sign(settle: Duration, section: Str, terms: Sign) -> u8 {
  var current = session.begin(settle)
  grams = current.sign(section, terms.by, terms.threshold, terms.seen) catch Refusal(refusal) {
    return report_error(needs_look, "{section} isn't signed: {refusal.reason}")
  }

  _ = take current
  saved = Saved.sign_off(section, grams)
  announce(saved, "{saved}")
  0
}

fn announce(saved: Saved, text: Str) {
  io.write_stdout(display.line(text)) catch e { fail Unfinished { saved, reason: "{e}" } }
}

fn history() -> u8 {
  text = display.history(store.open().1.history)
  io.write_stdout(text)
  0
}

fn change_layout(settle: Duration, name: Str, terms: LayoutOptions) -> u8 {
  layout = terms.layout()
  files = session.change_layout(settle, name, layout, terms.by)
  saved = Saved.layout(name, is_removed: layout is none)
  noun = if files == 1 { "file" } else { "files" }
  announce(saved, if layout is none { "{saved}" } else { "Layout {name} fits {files} {noun}" })
  0
}

fn list_layouts() -> u8 {
  text = display.layout_list(store.open().1.layouts())
  io.write_stdout(text)
  0
}

fn report_error(code: u8, message: Str) -> u8 {
  io.report(code, "evidence: {system.unquoted_line(message)}")
}

// If an option is repeated, the other commands take the last. In a layout, that would be a guess.
fn read_options() -> Options {
  options = cli.read<Options>("evidence")
  if options.command is not :layout(_, _) { return options }
  cli.read<Options>("evidence", reject_repeats: true)
}

fn main() -> u8 {
  options = read_options() catch e { return cli.report(e) }
  run(options) catch e { report_error(failed, "{e}") }
}
