import ./helpers { activity_table, factor_table }
import ./tables { Key }

fn section_with(litres: Str) -> Section {
  tables = [activity_table("fuel", "1,S,{litres},L,diesel"), factor_table("factors", "diesel,L,2")]
  figures.work_out(tables).sections["S"]
}

fn finding(name: Str, litres: Str, sources: [Source] = [], unread: [Unread] = []) -> Finding {
  signature = Signature {
    number: 1,
    by: "Ann",
    at: Moment.epoch(),
    threshold: review.default_threshold,
  }

  signed = Signed(signature, section_with("100").rows)
  assess(name, signed, section_with(litres), sources, unread, Clues(sources, unread))
}

fn source(path: Str, section: Str, is_missing: Bool) -> Source {
  Source {
    path,
    keys: Set.of([Key.row(section, "1")]),
    sections: Set.of([Text(section)]),
    is_missing,
  }
}

fn written_so_far(rows: Str, path: Str = "new") -> Unread {
  Unread { path, obstacle: :being_written, legible: activity_table(path, rows).keys() }
}

fn damaged(rows: Str) -> Unread {
  Unread { path: "new", obstacle: :failed("no"), legible: activity_table("new", rows).keys() }
}

test "a move in either direction reopens a section" {
  expect finding("S", each("95.001", "104.999")).state == :reviewed
  expect finding("S", each("95", "105")).reasons == ["the changes reached 5%"]
}

test "a lost file reopens only the sections that rely on it, even if nothing has moved" {
  sources = [source("fuel", "S", true)]
  expect finding("S", "100", sources).reasons == ["fuel was lost"]
  expect finding("T", "100", sources).state == :reviewed
}

test "a missing file isn't lost while it may be one that can't be read" {
  sources = [source("fuel", "S", true), source("power", "T", false)]
  for (unread, doubt) in [
    (Unread { path: "fuel", obstacle: :failed("no") }, "fuel can't be read: no"),
    (Unread { path: "", obstacle: :failed("no") }, "sources/ can't be read: no"),
    (Unread { path: "new", obstacle: :being_written }, "fuel is missing, and new is being written"),
    (written_so_far(each("", "1,S,1,L,diesel")), "fuel is missing, and new is being written"),
    (written_so_far("1,S,1,L,diesel", "power"), "fuel is missing, and power is being written"),
    (damaged("1,S,1,L,diesel"), "fuel is missing, and new can't be read: no"),
  ] {
    found = finding("S", "0", sources, [unread])
    expect found.state == :unclear and found.doubts == [doubt]
  }

  unrelated = [
    Unread { path: "power", obstacle: :being_written },
    written_so_far("1,T,1,L,diesel"),
    Unread { path: "new", obstacle: :failed("no") },
    damaged(""),
    damaged("1,T,1,L,diesel"),
  ]
  expect finding("S", "100", sources, unrelated).state == :reopened
}

test "a section is in doubt if an unread file shows its row or its factor, and not another's" {
  (key, is_its_own) = each(
    (Key.row("S", "9"), true),
    (Key.factor("diesel"), true),
    (Key.row("T", "1"), false),
    (Key.factor("coal"), false),
  )
  unread = [
    damaged("1,U,1,L,diesel"),
    Unread { path: "late", obstacle: :being_written, legible: Set.of([key]) },
  ]
  doubts: List<Text> = if is_its_own { ["late is being written"] } else { [] }
  expect finding("S", "100", [], unread).doubts == doubts
  expect unsigned("S", section_with("1"), unread, Clues([], unread)).doubts == doubts
}

test "sections are ranked by movement, and then by name" {
  var all = List<Finding>()
  for (name, litres) in [("a", "101"), ("c", "110"), ("b", "90"), ("d", "?"), ("e", "102")] {
    all.push(finding(name, litres))
  }

  all.push(unsigned("new", section_with("1"), [], Clues([], [])))
  rank(edit all)
  expect all.map(found => found.section).join(" ") == "d b c new e a"
}
