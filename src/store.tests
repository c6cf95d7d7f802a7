import system { FakeDisk }
import ./helpers { activity_table, factor_table, layout }
import ./readings { Reading }

with Fs, Disk, FileInfo, FileControl = FakeDisk.new()

// Signs the one section at this quantity, and returns the audit that was saved.
fn sign(litres: Str) -> Audit {
  io.make_folders("sources")
  reading = Reading {
    tables: [activity_table("fuel", "1,S,{litres},L,diesel"), factor_table("f", "diesel,L,2.68")],
  }

  var (store, current) = open()
  finding = current.check(reading, Moment.epoch()).findings[0]
  store.save(current)
  if not finding.doubts.is_empty() { panic("{finding.doubts}") }
  current.sign(finding, reading, "Ann", none, Moment.epoch(), next_number(current.history))
  store.save(current)
  current
}

test "an audit reads back, and an earlier sign-off keeps its rows" {
  _ = sign("100.000000000000000001")
  saved = sign("200")
  expect open().1 == saved
  expect io.read_text(sign_off_path(1)).contains(`"quantity":"100.000000000000000001"`)
}

test "a sign-off isn't saved over a file that has its number" {
  later = sign("100")
  var (store, _) = open()
  store.save(Audit {})
  io.save(sign_off_path(1), "another's record")
  expect store.save(later) fails io.Error { reason: :exists, .. }
  expect io.read_text(sign_off_path(1)) == "another's record"
}

test "a damaged audit is refused, and isn't started afresh" {
  _ = sign("100")
  path = each("audit/ledger.json", "audit/sign-offs/1.json")
  if each(true, false) { Fs.files[path] = copy "\{".bytes } else { _ = Fs.files.swap_remove(path) }
  expect open() fails _
}

test "a sign-off in the wrong place is refused" {
  _ = sign("100")
  _ = sign("200")
  io.copy_file(sign_off_path(1), sign_off_path(2))
  expect open() fails _
}

test "a sign-off for another section, or with its rows out of order, is refused" {
  _ = sign("100")
  saved = load<SignOff>(sign_off_path(1))
  row = saved.rows[0]
  altered = each(
    SignOff { ..saved, section: "T" },
    SignOff { ..saved, rows: [row, row] },
    SignOff { ..saved, rows: [row, Row { ..row, id: "0" }] },
  )
  io.save(sign_off_path(1), json.encode(altered))
  expect open() fails _
}

test "nothing is made in a folder that has no sources" {
  expect open() fails _
  expect not io.exists("audit")
}

test "an audit from before there were layouts still opens, and is saved as it was" {
  ledger = `{"sections":{"S":{"sign_off":1,"reopening":{"at":"2027-01-07T22:15:19.476058Z","reasons":["the changes reached 5%"]}}},"history":[{"at":"2027-01-07T22:15:19.466961Z","section":"S","outcome":{"signed":[{"number":1,"by":"Ann","at":"2027-01-07T22:15:19.466961Z","threshold":"5%"},"200000"]}},{"at":"2027-01-07T22:15:19.476058Z","section":"S","outcome":{"reopened":[["the changes reached 5%"],"200000"]}}],"catalog":{"sources":[{"path":"f","keys":[{"factor":"diesel"}],"sections":["S"],"is_missing":false},{"path":"fuel","keys":[{"row":["S","1"]}],"sections":["S"],"is_missing":false}]}}`
  sign_off = `{"section":"S","signature":{"number":1,"by":"Ann","at":"2027-01-07T22:15:19.466961Z","threshold":"5%"},"rows":[{"id":"1","quantity":"100","unit":"","factor":"diesel","kg_per_unit":"2","place":{"path":"fuel","line":2},"factor_place":{"path":"f","line":2}}]}`
  io.make_folders("audit/sign-offs")
  io.save("audit/ledger.json", ledger)
  io.save(sign_off_path(1), sign_off)
  (store, current) = open()
  expect current.history.map(event => event.subject) == ["S", "S"]
  expect current.signed["S"].reopening is not none and current.layouts().by_name.is_empty()
  expect store.saved.map(saved => json.encode(saved)) == ledger
}

test "a layout from before there were titles still opens, and allows none" {
  ledger = `{"sections":{},"history":[{"at":"2027-01-07T23:12:32.352218Z","section":"gases","outcome":{"layout_changed":["Ann",{"kind":"factors","separator":"comma","notation":{},"id":{"columns":[]},"section":{"columns":[]},"factor":{"columns":["Gas"]},"amount":{"columns":["GWP"]},"unit":{"columns":[]}}]}}],"catalog":{"sources":[]}}`
  io.make_folders("audit")
  io.save("audit/ledger.json", ledger)
  expect open().1.layouts().by_name["gases"] == layout("--factor Gas --value GWP")
}
