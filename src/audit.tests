import random
import ./helpers { activity_table, factor_table }
import ./review { State }
import ./tables { Table }

fn reading_of(tables: [Table]) -> Reading {
  Reading { tables: tables + [factor_table("factors", "diesel,L,2")] }
}

fn Audit.states(edit self, reading: Reading) -> Map<Text, State> {
  Map.of(@check(reading, Moment.epoch()).findings, found => (found.section, found.state))
}

fn Audit.state(edit self, tables: [Table]) -> State { @states(reading_of(tables))["S"] }

fn Audit.sign_all(edit self, reading: Reading, threshold: Str) {
  for finding in @check(reading, Moment.epoch()).findings {
    if not finding.doubts.is_empty() { panic("{finding.doubts}") }
    number = @history.count(event => event.outcome is :signed(_, _)) + 1
    @sign(finding, reading, "Ann", Threshold.read(threshold), Moment.epoch(), number)
  }
}

fn fuel(litres: Str) -> Table { activity_table("fuel", "1,S,{litres},L,diesel") }

fn signed_audit(tables: [Table]) -> Audit {
  var audit = Audit {}
  audit.sign_all(reading_of(tables), "10%")
  audit
}

test "small edits add up, and only a sign-off closes the section again" {
  var audit = signed_audit([fuel("100")])
  expect audit.state([fuel("104")]) == :reviewed and audit.state([fuel("108")]) == :reviewed
  expect audit.state([fuel("112")]) == :reopened and audit.state([fuel("100")]) == :reopened
  audit.sign_all(reading_of([fuel("112")]), "")
  expect audit.state([fuel("120")]) == :reviewed
  expect audit.history.size == 3 and audit.signed["S"].signature.number == 2
}

test "a credit doesn't shrink the figure that a percentage is taken of" {
  credit = activity_table("credit", "2,S,-100,L,diesel")
  var audit = signed_audit([fuel("100"), credit])
  expect audit.state([fuel("119.999"), credit]) == :reviewed
  expect audit.state([fuel("120"), credit]) == :reopened
}

test "a typing mistake is listed only until it's mended" {
  var audit = signed_audit([fuel("100")])
  expect audit.state([fuel("1O0")]) == :unclear and audit.state([fuel("100")]) == :reviewed
}

test "losing a file that arrived after the sign-off reopens the section" {
  var audit = signed_audit([fuel("100")])
  expect audit.state([fuel("100"), activity_table("late", "2,S,1,L,diesel")]) == :reviewed
  expect audit.state([fuel("100")]) == :reopened
}

test "a draft that replaces its original isn't a loss" {
  var audit = signed_audit([fuel("100")])
  rows = "1,S,100,L,diesel\n2,S,1,L,diesel"
  expect audit.state([fuel("100"), activity_table("draft", rows)]) == :unclear
  expect audit.state([activity_table("fuel", rows)]) == :reviewed
}

test "a draft isn't a source, even for a section that it doesn't clash with" {
  other = activity_table("other", "1,T,100,L,diesel")
  var audit = signed_audit([fuel("100"), other])
  rows = "1,S,100,L,diesel\n2,T,1,L,diesel"
  expect audit.state([fuel("100"), other, activity_table("draft", rows)]) == :unclear
  expect audit.check(reading_of([activity_table("fuel", rows), other]), Moment.epoch()).is_clear()
}

fn with_unread(tables: [Table], path: Str) -> Reading {
  obstacle = each(readings.Obstacle.being_written, :failed("no"))
  Reading { ..reading_of(tables), unread: [Unread { path, obstacle }] }
}

test "a copy doesn't stand in for a source that can't be read" {
  var audit = signed_audit([fuel("100")])
  backup = activity_table("backup", "1,S,{each(100, 50)},L,diesel")
  expect audit.states(with_unread([backup], "fuel"))["S"] == :unclear
  expect audit.state([fuel("100")]) == :reviewed
}

test "a merged file is the lost one, even if the other couldn't be read during the merge" {
  other = activity_table("other", "1,T,100,L,diesel")
  var audit = signed_audit([fuel("100"), other])
  _ = audit.states(with_unread([other], "fuel"))
  states = audit.states(reading_of([activity_table("fuel", "1,S,100,L,diesel\n1,T,100,L,diesel")]))
  expect states["S"] == :reviewed and states["T"] == :reopened
}

test "a factor table is lost even if another has most of its unused names" {
  unused = "coal,t,1\npeat,t,2\n"
  us = factor_table("us", unused + "gas,L,1")
  var audit = Audit {}
  reading = Reading { tables: [fuel("100"), factor_table("uk", unused + "diesel,L,2"), us] }
  audit.sign_all(reading, "10%")
  expect audit.check(Reading { tables: [fuel("100"), us] }, Moment.epoch()).finding("S").reasons
    == ["uk was lost"]
  expect audit.states(reading)["S"] == :reopened
}

test "a file that's renamed and edited at once is lost only to a section that it has dropped" {
  others = "1,T,100,L,diesel\n2,T,100,L,diesel\n3,T,100,L,diesel\n"
  yard = activity_table("yard", others + "2,S,1,L,diesel\n3,S,1,L,diesel")
  var audit = signed_audit([fuel("100"), yard])
  kept = "2,S,1,L,diesel"
  (name, rows, moved, state) = each(
    ("depot", "", "", State.reopened),
    ("depot", kept, "", State.reviewed),
    ("depot", "", kept, State.reviewed),
    ("yard", "", "", State.reviewed),
  )
  now = [fuel("100"), activity_table(name, others + rows), activity_table("vans", moved)]
  states = audit.states(reading_of(now))
  expect states["S"] == state and states["T"] == :reviewed
}

test "a split file isn't lost to a section whose part can't be read yet" {
  others = "1,T,100,L,diesel\n2,T,100,L,diesel\n"
  var audit = signed_audit([activity_table("yard", others + "1,S,100,L,diesel")])
  depot = activity_table("depot", others)
  unread = Unread { path: "fuel", obstacle: :being_written, legible: fuel("100").keys() }
  expect audit.states(Reading { ..reading_of([depot]), unread: [unread] })["S"] == :unclear
  expect audit.check(reading_of([depot, fuel("100")]), Moment.epoch()).is_clear()
}

test "a later loss is added to the reasons, and isn't a second reopening" {
  var audit = signed_audit([fuel("100")])
  expect audit.state([fuel("200")]) == :reopened
  expect audit.check(reading_of([]), Moment.epoch()).finding("S").reasons
    == ["the changes reached 10%", "fuel was lost"]
  expect audit.history.size == 2
}

test "a sign-off accepts the loss of a file" {
  var audit = signed_audit([fuel("100")])
  expect audit.state([]) == :reopened
  audit.sign_all(reading_of([]), "")
  expect audit.states(Reading {})["S"] == :reviewed
}

type Third = Int where 0 <= it <= 2
data Entry { file: Third, section: Third, factor: Third, quantity: i8 }

// Files 0 to 2 have the entries, and files 3 to 5 have one factor each. The names of the files and
// the order of their rows come from the seed.
fn scattered(entries: [Entry], seed: u8, without: Int? = none) -> Reading {
  var rng = random.new(seed), names: List<Text> = ["a", "b", "c", "d", "e", "f", "g"]
  rng.shuffle(edit names)
  var tables = List<Table>()
  for file in 0..3 {
    var lines = List<Text>()
    for id, entry in entries {
      if entry.file == file {
        lines.push("{id},s{entry.section},{entry.quantity},L,f{entry.factor}\n")
      }
    }

    rng.shuffle(edit lines)
    if without != file { tables.push(activity_table(names[file], lines.join(""))) }
    if without != file + 3 {
      tables.push(factor_table(names[file + 3], "f{file},L,0.{file}335"))
    }
  }

  rng.shuffle(edit tables)
  Reading { tables: tables }
}

test "sorting and renaming reopen nothing, and a loss reopens just what used the file" (
  entries: List<Entry>,
  seeds: List<u8>,
  lost: u8,
  is_strict: Bool,
) {
  var audit = Audit {}
  audit.sign_all(scattered(entries, 0), if is_strict { "0kg" } else { "999999kg" })
  for seed in seeds.first_items(4) {
    expect audit.check(scattered(entries, seed), Moment.epoch()).is_clear()
  }

  file = Int(lost) % 6
  states = audit.states(scattered(entries, lost, without: file))
  for entry in entries {
    has_used_it = entries.any(other => {
      other.section == entry.section and (other.file == file or other.factor + 3 == file)
    })

    expect states["s{entry.section}"] == if has_used_it { State.reopened } else { :reviewed }
  }
}

// What becomes of a row when its file is split into an old half and a new one.
type Fate = stays | moves | is_in_both | is_dropped
data SplitRow { section: Third, fate: Fate }
type SplitRows = List<SplitRow> where it.size <= 8

fn half(path: Str, rows: [SplitRow], fates: [Fate]) -> Table {
  var lines = ""
  for id, row in rows {
    if fates.has(row.fate) { lines.add("{id},s{row.section},1,L,diesel\n") }
  }

  activity_table(path, lines)
}

// No movement reaches this threshold, so only a loss can reopen a section.
fn before_split(rows: [SplitRow]) -> Audit {
  var audit = Audit {}
  audit.sign_all(reading_of([half("old", rows, Fate.all)]), "999999kg")
  audit
}

test "however a source is split, losing it reopens each section whose rows went with it" (
  rows: SplitRows,
) {
  var audit = before_split(rows)
  new = half("new", rows, [:moves, :is_in_both])
  is_split_seen = each(false, true)
  if is_split_seen {
    _ = audit.states(reading_of([half("old", rows, [:stays, :is_in_both]), new]))
  }

  left: List<Table> =
    each([], [activity_table("old", "")], [activity_table("old", "1,T,1,L,diesel")])
  report = audit.check(reading_of(left + [new]), Moment.epoch())
  for section in 0..3 {
    fates = rows.filter(row => row.section == section).map(row => row.fate)
    has_survivor = fates.has(:is_in_both) or (fates.has(:moves) and not is_split_seen)
    if fates.has(:stays) and not has_survivor {
      expect report.finding("s{section}").reasons == ["old was lost"]
    }
  }
}

test "losing the new half of a split reopens the sections whose rows were moved, and no others" (
  rows: SplitRows,
) {
  var audit = before_split(rows)
  rest = half(each("old", "renamed"), rows, [:stays, :is_in_both])
  _ = audit.states(reading_of([rest, half("new", rows, [:moves, :is_in_both])]))
  is_draft = rows.any(row => row.fate == :is_in_both)
  for finding in audit.check(reading_of([rest]), Moment.epoch()).findings {
    fates = rows.filter(row => "s{row.section}" == finding.section).map(row => row.fate)
    is_lost = finding.reasons.has("new was lost")
    if fates.has(:moves) and not is_draft { expect is_lost }
    if not fates.has(:moves) and not fates.has(:is_in_both) { expect not is_lost }
  }
}

// The edit keeps the first row, and keeps, drops or adds to each of the others.
type Edit = keeps | drops | adds_another
type Edits = List<(Third, Edit)> where it.size <= 8

test "a backup from before an edit changes nothing once it's deleted" (edits: Edits) {
  var before = "0,s0,1,L,diesel\n", after = "0,s0,1,L,diesel\n"
  for at, (section, change) in edits {
    line = "{at + 1},s{section},1,L,diesel\n"
    before.add(line)
    if change != :drops { after.add(line) }
    if change == :adds_another { after.add("new {line}") }
  }

  var audit = Audit {}
  audit.sign_all(reading_of([activity_table("fuel", before)]), "999999kg")
  var without_backup = copy audit
  edited = activity_table("fuel", after)
  _ = without_backup.states(reading_of([edited]))
  for _ in 0..each(1, 2) {
    _ = audit.states(reading_of([edited, activity_table("backup", before)]))
  }

  later = reading_of(if each(true, false) { [edited] } else { [] })
  expect audit.states(later) == without_backup.states(later)
  expect audit == without_backup
}

test "a signed row that was only in a deleted backup is a removal, and not a loss" {
  (litres, state) = each((1, State.reviewed), (50, State.reopened))
  rows = "1,S,100,L,diesel\n2,S,{litres},L,diesel"
  var audit = signed_audit([activity_table("fuel", rows)])
  expect audit.state([fuel("100"), activity_table("fuel.bak", rows)]) == :unclear
  expect audit.state([fuel("100")]) == state
}

test "a renamed source isn't taken for a backup because the next file repeats one of its rows" {
  rows = "1,S,1,L,diesel\n1,T,1,L,diesel\n2,T,1,L,diesel"
  next = activity_table("fuel", "2,T,1,L,diesel\n3,T,1,L,diesel\n4,T,1,L,diesel")
  renamed = activity_table("2025", rows)
  big = activity_table("big", "9,S,100,L,diesel")
  var audit = signed_audit([big, activity_table("fuel", rows)])
  expect audit.state([big, renamed, next]) == :reviewed
  (left, state) = each((renamed, State.reviewed), (next, State.reopened))
  expect audit.state([big, left]) == state
}

test "a backup isn't relied on, even if an earlier source was merged into the original" {
  rows = "1,S,100,L,diesel\n2,S,1,L,diesel\n3,S,1,L,diesel\n"
  other = "1,T,100,L,diesel\n"
  var audit = signed_audit([activity_table("fuel", rows), activity_table("other", other)])
  expect audit.state([activity_table("fuel", rows + other)]) == :reviewed
  edited = activity_table("fuel", "1,S,100,L,diesel\n{other}")
  expect audit.state([edited, activity_table("backup", rows + other)]) == :unclear
  expect audit.state([edited]) == :reviewed
}
