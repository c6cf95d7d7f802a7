// Keeps an audit in audit/. A sign-off's rows go in a file of their own, which stays when the
// section is signed again. Saving the ledger is what makes a change take effect.
import error
import io
import json { Json }
import ./audit { Audit, Event }
import ./catalog { Catalog }
import ./figures { Row }
import ./findings { Reopening, Signature, Signed }

data Ledger { sections: Map<Text, Entry>, history: List<Event>, catalog: Catalog }
data Entry { sign_off: Int, reopening: Reopening? }
data SignOff { section: Text, signature: Signature, rows: List<Row> }

Ledger is Json { is_saved = true }
SignOff is Json { is_saved = true }

// The audit as it's saved. No other run can open it until this is dropped.
pub type Store { lock: io.Lock, saved: Ledger? }

fn sign_off_path(number: Int) -> Path { "audit/sign-offs/{number}.json" }

pub fn open() -> (Store, Audit) {
  if not io.exists("audit") and not io.exists("sources") {
    fail error.other("there's no sources/ folder here")
  }

  io.make_folders("audit/sign-offs")
  lock = io.lock("audit/")
  if not io.exists("audit/ledger.json") {
    if not io.list_names("audit/sign-offs").is_empty() {
      fail error.other("audit/ has sign-offs, but audit/ledger.json is missing")
    }

    return (Store { lock, saved: none }, Audit {})
  }

  ledger = load<Ledger>("audit/ledger.json")
  var loaded = Audit { catalog: ledger.catalog, history: ledger.history }
  for name, entry in ledger.sections {
    SignOff { section, signature, rows } = take load<SignOff>(sign_off_path(entry.sign_off))
    is_by_id = every at in 1..rows.size { rows[at - 1].id < rows[at].id }
    if section != name or signature.number != entry.sign_off or not is_by_id {
      fail error.other("{sign_off_path(entry.sign_off).display()} doesn't fit the ledger")
    }

    loaded.signed[name] = Signed(signature, rows, entry.reopening)
  }

  (Store { lock, saved: ledger }, loaded)
}

fn load<T: Json + Owned>(path: Path) -> T {
  json.decode_saved<T>(io.read(path)) catch json.Error(e) {
    fail error.other("{path.display()} is damaged: {e}")
  }
}

// The number for the next sign-off, while the audit is open. A ledger that's been restored from a
// backup doesn't know of later sign-offs, so any number that has a file is skipped.
pub fn next_number(history: [Event]) -> Int {
  var number = 1
  for event in history {
    if event.outcome is :signed(signature, _) { number = signature.number + 1 }
  }

  while io.exists(sign_off_path(number)) { number += 1 }
  number
}

// Saves what has changed. A new audit has to be saved once before its first sign-off, so that a
// crash can't leave a sign-off without a ledger.
pub fn Store.save(edit self, current: Audit) {
  var ledger = Ledger { sections: Map(), history: current.history, catalog: current.catalog }
  for name, signed in current.signed {
    number = signed.signature.number
    ledger.sections[name] = Entry { sign_off: number, reopening: signed.reopening }
    if @saved?.sections.get(name)?.sign_off == number { continue }
    sign_off = SignOff { section: name, signature: signed.signature, rows: signed.rows }
    io.save_new(sign_off_path(number), json.encode(sign_off))
  }

  if @saved == ledger { return }
  io.save("audit/ledger.json", json.encode(ledger))
  @saved = ledger
}

// Says whether the ledger on the disk has this sign-off. It may although saving it failed, if only
// the last sync did. If the disk won't say, the last save that succeeded decides.
pub fn Store.has_sign_off(self, section: Str, number: Int) -> Bool {
  if @saved?.sections.get(section)?.sign_off == number { return true }
  ledger = load<Ledger>("audit/ledger.json") catch _ { return false }
  ledger.sections.get(section)?.sign_off == number
}

// The same for a change of layout, which is only in the history.
pub fn Store.has_history(self, events: [Event]) -> Bool {
  ledger = load<Ledger>("audit/ledger.json") catch _ { return false }
  ledger.history == events
}

// The worklist is made afresh by every check, so one that can't be read is just replaced.
pub fn Store.save_worklist(self, text: Str) {
  path: Path = "audit/worklist.csv"
  is_current = (io.read(path) == text.bytes) catch _ { false }
  if not is_current { io.save(path, text) }
}
