// One turn at the audit: lock it, read the client's files, and record what they show.
import ./audit { Audit, Report }
import ./folder { Reading }
import ./store { Store }

pub type Session { store: Store, audit: Audit, reading: Reading, pub readonly report: Report }

// The files are read under the lock. A reading from before it could be older than another run's
// sign-off, and would reopen that section.
pub fn begin(settle: Duration) -> Session {
  var (opened, current) = store.open()
  reading = folder.read_settled(settle)
  report = current.check(reading, Clock.now())
  opened.save(current)
  Session { store: opened, audit: current, reading, report }
}
