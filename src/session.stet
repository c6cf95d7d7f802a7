// One turn at the audit: lock it, read the client's files, and record what they show.
import error
import ./audit { Audit, Report }
import ./figures
import ./findings { Finding }
import ./folder { Reading }
import ./review { Threshold }
import ./store { Store }

pub type Session { store: Store, audit: Audit, reading: Reading, pub readonly report: Report }

// The files are read under the lock. A reading from before it could be older than another run's
// sign-off, and would reopen that section.
pub fn begin(settle: Duration) -> Session {
  var (opened, current) = store.open()
  reading = folder.read_settled(settle)
  report = current.check(reading, Clock.now())
  opened.save(current)
  Session { store: opened, audit: current, reading, report }
}

pub fn Session.finding(self, section: Str) -> Finding {
  @report.findings.first_where(finding => finding.section == section)
    else fail error.other("there's no section named {section}")
}

// The section can't be signed as it stands.
pub data Refusal { reason: Text }

// Signs a section's rows as they are now, and returns their total.
pub fn Session.sign(edit self, section: Str, by: Str, threshold: Threshold?) -> i128 {
  finding = @finding(section)
  if finding.doubts.first() is some(doubt) { fail Refusal { reason: doubt } }
  if @report.unread.first() is some(file) {
    fail Refusal { reason: "some of its rows may be missing, since {file}" }
  }

  now = Clock.now()
  @audit.sign(finding, @reading, by, threshold, now)
  @report = @audit.check(@reading, now)
  @store.save(@audit)
  figures.total(finding.rows)
}
