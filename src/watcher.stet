// Checks the audit whenever Linux reports a change, and prints the list when it differs.
import file_watch { TreeWatch }
import io
import system
import tasks
import ./display
import ./folder
import ./session

// How soon to try again after a check has failed, or if a folder can't be watched.
const retry = 5s

// Other runs poll for the lock, and this gives them their turn between two checks.
const pause = 200ms

// An event only says that it's time to look. No figure depends on one, so a lost event, or a change
// that was made while nothing was running, comes out the same at the next check.
pub fn run(settle: Duration, rescan: Duration) {
  var shown: Text? = none, complaint = ""
  while not tasks.is_canceled() {
    // The watches are new in each round, in case a folder has been replaced or mounted over. This
    // one starts before the files are read, so that no change can fall between the two.
    var sources = start_watch("sources", edit complaint)
    current = session.begin(settle) catch e {
      if shown is none { fail e }
      complain("the check failed, and will be tried again: {e}", edit complaint)
      _ = tasks.sleep(retry)
      continue
    }

    // This one starts under the lock, so that it reports other runs' sign-offs and not our own
    // saves.
    var records = start_watch("audit", edit complaint)
    status = display.status(current.report)
    _ = take current
    if shown != status {
      io.write_stdout("{display.time_text(Clock.now())}\n{status}\n")
      shown = status
    }

    is_watching = sources is not none and records is not none
    if is_watching { complaint = "" }
    tasks.limit_waits(if is_watching { rescan } else { min(rescan, retry) }, () => {
      tasks.cancel_when_with(
        edit records,
        () => wait_for_change(edit sources),
        (edit watch) => wait_for_change(edit watch),
      )
    })

    _ = tasks.sleep(pause)
  }
}

fn is_skipped(path: [u8], _is_folder: Bool) -> Bool {
  folder.is_ignored(system.decode_file_name(path))
}

fn start_watch(top: Path, edit complaint: Text) -> TreeWatch? {
  file_watch.watch_tree_filtered(top, [], is_skipped) catch e {
    complain("can't watch {e}, so looking every few seconds instead", edit complaint)
    none
  }
}

// A watch that fails may have missed something, so that counts as a change too.
fn wait_for_change(edit watch: TreeWatch?) {
  if edit watch is some(tree) {
    _ = tree.next_skipping(is_skipped) catch _ { none }
  } else {
    _ = tasks.sleep(forever)
  }
}

// Logs a problem once, and not in every round that it lasts.
fn complain(message: Str, edit last: Text) {
  if message != last { Log.line("evidence: {system.unquoted_line(message)}") }
  last = message
}
