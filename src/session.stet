// One turn at the audit: lock it, read the client's files, and record what they show.
import ./audit { Audit, Report }
import ./display
import ./figures
import ./folder
import ./layouts { Layout }
import ./numbers { kg_text }
import ./readings { Reading }
import ./review { Threshold }
import ./store { Store }

pub type Session { store: Store, audit: Audit, reading: Reading, pub readonly report: Report }
  claim every finding in @report.findings { figures.is_by_id(finding.rows) }

// The files are read under the lock. A reading from before it could be older than another run's
// sign-off, and would reopen that section.
pub fn begin(settle: Duration) -> Session {
  claim before folder.read_settled(_, _, _) { store.open returned _ }

  // What's reported is the check of these files, and the audit is saved after it.
  claim before readings.interpret(given, _, _, _) {
    last folder.read_settled returned files and identical(files, given)
  }

  claim before Audit.identify(_, given) {
    last readings.interpret returned files and identical(files, given)
  }

  claim before Audit.check(_, checked, _) {
    last Audit.identify returned files and identical(files, checked)
  }

  claim before Store.save(_, _) { Audit.check returned _ }
  claim if succeeds {
    last Audit.check returned found and identical(found, result.report) and Store.save returned _
  }

  (opened, current) = store.open()
  read_and_check(opened, current, settle)
}

fn read_and_check(take opened: Store, take current: Audit, settle: Duration) -> Session {
  layouts = current.layouts()
  snapshot = folder.read_settled(settle, layouts, current.catalog.paths())
  reading = current.identify(readings.interpret(snapshot, layouts, current.catalog, current.signed))
  report = current.check(reading, Clock.now())
  var session = Session { store: opened, audit: current, reading, report }
  session.save()
  session
}

fn Session.save(edit self) {
  @store.save(@audit)
  @store.save_worklist(display.worklist(@report))
}

// Ends the session at once, so that a slow reader of the output can't keep the audit locked.
pub fn check(settle: Duration) -> Report { begin(settle).report }

// What a command has saved in the audit.
pub type Saved = sign_off(section: Text, grams: i128) | layout(name: Text, is_removed: Bool)

pub Saved is Shown {
  fn text(self) -> Text {
    match self {
      :sign_off(section, grams) => "{section} is signed at {kg_text(grams)} kg"
      :layout(name, false) => "Layout {name} is saved"
      :layout(name, true) => "Layout {name} is removed"
    }
  }
}

// Something failed after the save, so the error has to say that the command has taken effect.
pub data Unfinished { saved: Saved, reason: Text }

pub Unfinished is Shown {
  fn text(self) -> Text { "{@saved}, but {@reason}" }
}

// The section can't be signed as it stands.
pub data Refusal { reason: Text }

// Signs a section's rows as they are now, and returns their total. `seen` is the fingerprint of the
// rows that the auditor looked at.
pub fn Session.sign(edit self, section: Str, by: Str, threshold: Threshold?, seen: Str?) -> i128 {
  claim before Audit.sign(_, signed, _, _, _, _, _) {
    signed.section == section
      and if seen is some(fingerprint) {
        fingerprint == figures.fingerprint(signed.rows)
      } else {
        (old @report).unread.is_empty()
      }
  }

  // What's signed is what the check found, on the auditor's terms, and it's saved afterward.
  claim before Audit.sign(_, signed, _, name, terms, _, _) {
    name == by
      and terms == threshold
      and any finding in (old @report).findings { identical(finding, signed) }
  }

  claim before Store.save(_, _) { Audit.sign returned _ }
  claim if succeeds { Audit.sign returned _ and Store.save returned _ }

  finding = copy @report.finding(section)
  if finding.doubts.first() is some(doubt) { fail Refusal { reason: doubt } }
  if seen is some(fingerprint) {
    if fingerprint != figures.fingerprint(finding.rows) {
      fail Refusal { reason: "its rows aren't the ones that you saw" }
    }
  } else if @report.unread.first() is some(file) {
    fail Refusal { reason: "without --seen, some of its rows may be missing, since {file}" }
  }

  now = Clock.now()
  number = store.next_number(@audit.history)
  @audit.sign(finding, @reading, by, threshold, now, number)
  @report = @audit.check(@reading, now)
  grams = figures.total(finding.rows)
  @save() catch e {
    if not @store.has_sign_off(section, number) { fail e }
    fail Unfinished { saved: :sign_off(section, grams), reason: "{e}" }
  }

  grams
}

// Saves the change, and then checks the files by it. Returns how many of them fit the layout.
pub fn change_layout(settle: Duration, name: Str, layout: Layout?, by: Str) -> Int {
  // The change that was asked for is saved before any file is read.
  claim before Audit.change_layout(_, subject, change, who, _) {
    subject == name and change == layout and who == by
  }

  claim before Store.save(_, _) { Audit.change_layout returned _ }
  claim before folder.read_settled(_, _, _) { Store.save returned _ }
  claim if succeeds { Audit.change_layout returned _ and Audit.check returned _ }

  var (opened, current) = store.open()
  current.change_layout(name, layout, by, Clock.now())
  saved = Saved.layout(name, is_removed: layout is none)
  opened.save(current) catch e {
    if not opened.has_history(current.history) { fail e }
    fail Unfinished { saved, reason: "{e}" }
  }

  checked = read_and_check(opened, current, settle) catch e {
    fail Unfinished { saved, reason: "{e}" }
  }

  checked.reading.fits.get(name) else 0
}
