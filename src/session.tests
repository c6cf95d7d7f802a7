// Plays a client and an auditor at random, through real files and saved records, and compares each
// check with a plain model. The model knows which file is which, where the program has to guess.
import io
import random
import system { FakeDisk }
import ./helpers { activity_header, factor_header, layout }
import ./review { State }

with Fs, Disk, FileInfo, FileControl = FakeDisk.new()

// Each file may be a standard table, or the client's own export with this header and layout.
table File | header: Str                      | separator: Str | options: Str {
  fuel     | "Depot;Litres;Van;Year;Factor\n" | ";"            | "--separator ; --numbers 1.234,5 --id Van --id Year --section Depot --quantity Litres --factor Factor --total Sum"
  power    | "Van,Year,MWh\n"                 | ","            | "--id Van --id Year --section =fleet --quantity MWh --times 1000 --factor =grid --total Sum"
  factors  | "Factor\tmg\n"                   | "\t"           | "--separator tab --numbers 1,234.5 --factor Factor --value mg --times 0.000001 --unit =L"
}

type Part = fleet | office
type Factor = diesel | grid
type Slip = sorted | title | misspelled | semicolons
type Condition = whole | damaged | slipped(Slip) | blank | gone

// The model's rows stay in their files and sections, and only their figures change.
table Line | file: File | part: Part | factor: Factor {
  van      | :fuel      | :fleet     | :diesel
  truck    | :fuel      | :fleet     | :diesel
  heater   | :fuel      | :office    | :diesel
  charger  | :power     | :fleet     | :grid
}

type Step =
  | set_quantity(Line, i8)
  | set_factor(Factor, u8)
  | sort(File)
  | rename(File)
  | swap_names(File, File)
  | damage(File)
  | slip(File, Slip)
  | empty(File)
  | remove(File)
  | restore(File)
  | sign(Part, percent: Percent)

type TitleCount = Int where 0 <= it <= 20
type Percent = Int where 0 <= it <= 100
type Steps = List<Step> where it.size <= 12

data ModelFile {
  name: Text,
  known_as: Text = "",  // its name when it was last whole
  is_reversed: Bool = false,
  condition: Condition = :whole,
  is_export: Bool = false,
  has_layout: Bool = false,
  titles: TitleCount = 0,  // Only an export has them, and no state depends on them.
}

// Without its layout, an export is as if the client had misspelled a heading.
fn ModelFile.apparent_condition(self) -> Condition {
  if @is_export and not @has_layout and @condition is :whole | :damaged {
    :slipped(:misspelled)
  } else {
    @condition
  }
}

data Priced { quantity: Int, grams_per_unit: Int }

data ModelSignOff {
  rows: Map<Line, Priced>,
  percent: Int,
  files: Set<File>,
  is_reopened: Bool = false,
}

data Model {
  files: Map<File, ModelFile> = Map.of(File.all, file => (file, ModelFile { name: file.name })),
  quantities: Map<Line, Int> =
    Map.of(Line.all, line => (line, if line == :truck { -40 } else { 100 })),
  grams_per_unit: Map<Factor, Int> = Map.of(Factor.all, factor => (factor, 50)),
  signed: Map<Part, ModelSignOff> = Map(),
  allows_titles: Bool = false,
}

// A file with a slip in its headings counts as damaged if it has a source's name, and else as gone.
fn Model.is_now(self, file: File, condition: Condition) -> Bool {
  has_source_name = @signed.any((_, signed) => {
    signed.files.any(source => @files[source].known_as == @files[file].name)
  })

  // An export whose rows are all above its headings still fits a layout that allows titles. Unless
  // it's a source that has kept its name, those rows are left out, so it gives no more than if it
  // had gone.
  is_own_name = @files[file].known_as == @files[file].name
  is_source = is_own_name and @signed.any((_, signed) => signed.files.has(file))
  fits_when_sorted = @allows_titles and @files[file].is_export and @files[file].has_layout

  condition == match @files[file].apparent_condition() {
    :slipped(:sorted) if fits_when_sorted and not is_source => Condition.gone
    :slipped(_) if has_source_name => Condition.damaged
    :slipped(_) | :blank => :gone
    else => @files[file].apparent_condition()
  }
}

fn with_slip(header: Str, rows: Str, slip: Slip) -> Text {
  match slip {
    :sorted => rows + header
    :title => "Figures for 2026\n{header}{rows}"
    :misspelled => header.replace("quantity", "qty").replace("kg_co2e_per_unit", "kg") + rows
    :semicolons => (header + rows).replace(",", ";")
  }
}

fn export_with_slip(file: File, rows: Str, slip: Slip, allows_titles: Bool) -> Text {
  match slip {
    :title if allows_titles => "Figures for 2026\n".repeat(21) + file.header + rows
    :misspelled => file.header.replace("Litres", "L").replace("MWh", "MW").replace("mg", "g") + rows
    :semicolons =>
      (file.header + rows).replace(file.separator, if file == :fuel { "\t" } else { ";" })
    else => with_slip(file.header, rows, slip)
  }
}

fn title_lines(file: File, count: TitleCount) -> Text {
  samples: List<Text> = ["\"Fleet\" card\n", file.separator.repeat(4) + "\n\n", "\"Copy\r\n"]
  List.filled_by(count, at => samples[at % samples.size]).join("")
}

fn Model.standard_lines(self, file: File) -> List<Text> {
  if file == :factors {
    return @grams_per_unit.map((factor, grams) => "{factor.name},L,{grams}e-3\n")
  }

  Line.all
    .filter(line => line.file == file)
    .map(line => "{line.name}/26,{line.part.name},{@quantities[line]},L,{line.factor.name}\n")
}

fn Model.export_lines(self, file: File) -> List<Text> {
  match file {
    :fuel => Line.all
        .filter(line => line.file == file)
        .map(line => "{line.part.name};{@quantities[line]},00;{line.name};26;{line.factor.name}\n")
      + [Text("Sum;1.000;;;\n")]
    :power => ["charger,26,{@quantities[:charger]}e-3\n", "Sum,,9\n"]
    :factors =>
      @grams_per_unit.map((factor, grams) => "{factor.name}\t{(grams * 1000).with_commas()}\n")
  }
}

fn Model.write(self) {
  for path in Fs.files.keys() {
    if path.starts_with("sources/") { _ = Fs.files.swap_remove(path) }
  }

  for file, ModelFile { name, is_reversed, condition, is_export, titles, .. } in @files {
    if condition == :gone { continue }
    var lines = if is_export { @export_lines(file) } else { @standard_lines(file) }
    if condition == :damaged { lines.push("torn\n") }
    if is_reversed { lines.reverse() }
    header = if is_export {
      file.header
    } else if file == :factors {
      factor_header
    } else {
      activity_header
    }

    text: Text = match condition {
      :slipped(slip) if is_export => export_with_slip(file, lines.join(""), slip, @allows_titles)
      :slipped(slip) => with_slip(header, lines.join(""), slip)
      :blank => "\r\n"
      else => header + lines.join("")
    }

    above = if is_export and condition != :blank { title_lines(file, titles) } else { "" }
    Fs.files["sources/{name}"] = concat([above, text])
  }
}

fn Model.lines(self, part: Part) -> List<Line> {
  Line.all.filter(line => line.part == part and @is_now(line.file, :whole))
}

fn Model.lacks_factors(self, part: Part) -> Bool {
  not @is_now(:factors, :whole) and not @lines(part).is_empty()
}

fn Model.rows(self, part: Part) -> Map<Line, Priced> {
  if @lacks_factors(part) { return Map() }
  Map.of(
    @lines(part),
    line => (
      line,
      Priced { quantity: @quantities[line], grams_per_unit: @grams_per_unit[line.factor] },
    ),
  )
}

fn files_behind(rows: Map<Line, Priced>) -> Set<File> {
  Set.of(rows.keys().flat_map(line => [line.file, File.factors]))
}

fn model_movement(before: Map<Line, Priced>, after: Map<Line, Priced>) -> Int {
  Line.all.sum(line => match (before.get(line), after.get(line)) {
    (some(was), some(now)) => ((now.quantity - was.quantity) * was.grams_per_unit).abs()
      + (now.quantity * (now.grams_per_unit - was.grams_per_unit)).abs()
    (some(row), none) | (none, some(row)) => (row.quantity * row.grams_per_unit).abs()
    (none, none) => 0
  })
}

// Returns the section's state and movement, or none if it has no rows and was never signed.
fn Model.check(edit self, part: Part) -> (State, Int)? {
  for _, edit file in @files {
    if file.apparent_condition() == :whole { file.known_as = file.name }
  }

  rows = @rows(part)
  var signed = @signed.get(part)
    else return if @lines(part).is_empty() { none } else { (:unsigned, 0) }
  movement = model_movement(signed.rows, rows)
  gross = signed.rows.values().sum(row => (row.quantity * row.grams_per_unit).abs())
  is_too_far = movement > 0 and movement * 100 >= gross * signed.percent
  is_unclear = @lacks_factors(part)
    or signed.files.any(file => @is_now(file, :damaged))
    or Line.all.any(line => line.part == part and @is_now(line.file, :damaged))
  if signed.files.any(file => @is_now(file, :gone)) or (is_too_far and not is_unclear) {
    signed.is_reopened = true
  }

  signed.files.add_all(files_behind(rows))
  state: State = if signed.is_reopened {
    :reopened
  } else if is_unclear {
    :unclear
  } else {
    :reviewed
  }

  @signed[part] = signed
  (state, movement)
}

fn Model.sign(edit self, part: Part, percent: Percent) {
  if @check(part) is none { return }
  var current = begin(1s)
  is_signed = (current.sign(part.name, "Ann", Threshold.read("{percent}%"), none)
      is _) catch Refusal(_) {
    false
  }

  expect is_signed == not (@lacks_factors(part) or File.all.any(file => @is_now(file, :damaged)))
  rows = @rows(part)
  if is_signed {
    @signed[part] = ModelSignOff { rows, percent, files: files_behind(rows) }
  }
}

fn Model.play(edit self, step: Step) {
  match step {
    :set_quantity(line, quantity) => @quantities[line] = quantity
    :set_factor(factor, grams) => @grams_per_unit[factor] = grams
    :sort(file) => @files[file].is_reversed = not @files[file].is_reversed
    :rename(file) => @files[file].name += "2"
    :swap_names(a, b) => {
      // A damaged file that takes a source's name makes that source's sections unclear too.
      if [a, b].any(file => @files[file].apparent_condition() is :damaged | :slipped(_)) { return }
      name = @files[a].name
      @files[a].name = @files[b].name
      @files[b].name = name
    }
    :damage(file) => @files[file].condition = :damaged
    :slip(file, slip) => @files[file].condition = :slipped(slip)
    :empty(file) => @files[file].condition = :blank
    :remove(file) => @files[file].condition = :gone
    :restore(file) => @files[file].condition = :whole
    :sign(part, percent) => @sign(part, percent)
  }
}

fn Model.compare(edit self) {
  @write()
  report = check(1s)
  for part in Part.all {
    found = report.findings.first_where(finding => finding.section == part.name)
    expect found.map(finding => (finding.state, Int(finding.movement()))) == @check(part)
  }
}

test "every check agrees with a plain model" (steps: Steps) {
  var model = Model {}
  model.write()
  for step in Part.all.map(part => Step.sign(part, 20)) + steps {
    model.play(step)
    model.compare()
  }
}

fn saved_audit() -> Audit { store.open().1 }

fn Model.switch_layout(edit self, file: File) {
  @files[file].has_layout = not @files[file].has_layout
  options = if @allows_titles { "--titles {file.options}" } else { file.options }
  before = saved_audit()
  _ = change_layout(
    1s,
    file.name,
    if @files[file].has_layout { layout(options) } else { none },
    "Bo",
  )
  after = saved_audit()
  expect after.history[..before.history.size] == before.history
  expect after.history[before.history.size].outcome is :layout_changed("Bo", _)
  for name, was in before.signed {
    kept = after.signed[name]
    expect kept.signature == was.signature and kept.rows == was.rows
    expect was.reopening is none or kept.reopening == was.reopening
  }
}

// What follows a step. Usually it's nothing, so that the files aren't mostly without their layouts.
type Sequel = Int where 0 <= it < 6
data Turn { step: Step, sequel: Sequel, file: File, titles: TitleCount }
type Turns = List<Turn> where it.size <= 10

test "the same model holds for exports, and as they're retyped and their layouts come and go" (
  turns: Turns,
) {
  play_exports(turns, allows_titles: false)
}

test "it holds for layouts that allow titles, as those come and go too" (turns: Turns) {
  play_exports(turns, allows_titles: true)
}

fn play_exports(turns: Turns, allows_titles: Bool) {
  var model = Model { allows_titles }
  for _, edit file in model.files { file.is_export = true }
  model.write()
  for file in File.all { model.switch_layout(file) }
  for part in Part.all { model.sign(part, 20) }
  for Turn { step, sequel, file, titles } in turns {
    if allows_titles { model.files[file].titles = titles }
    model.play(step)
    model.compare()
    match sequel {
      4 => model.files[file].is_export = not model.files[file].is_export
      5 => model.switch_layout(file)
      else => continue
    }

    model.compare()
  }
}

fn put(name: Str, header: Str, rows: [Text]) {
  Fs.files["sources/{name}"] = concat([header, rows.join("")])
}

// What else the client may do at the time of a sort, none of which reopens anything by itself.
type Meanwhile = nothing | stale_copy | partial_copy | other_rows_copied | row_moved_in

test "no order of a source's rows and headings reopens a section" (seeds: List<u8>) {
  meanwhile = each(Meanwhile.all)
  fleet: List<Text> = ["1,fleet,100,L,diesel\n", "2,fleet,100,L,diesel\n"]
  depot: List<Text> = ["1,depot,1,L,diesel\n", "2,depot,1,L,diesel\n", "3,depot,1,L,diesel\n"]
  office: List<Text> = ["1,office,100,L,diesel\n", "2,office,100,L,diesel\n"]
  var rows = fleet + depot
  put("fuel", activity_header, rows)
  put("power", activity_header, office)
  put("factors", factor_header, ["diesel,L,2\n"])
  for section in ["fleet", "office"] {
    var current = begin(1s)
    _ = current.sign(section, "Ann", none, none)
  }

  match meanwhile {
    :nothing => {}
    :stale_copy => put("copy", activity_header, rows.map(row => row.replace("100", "50")))
    :partial_copy => put("copy", activity_header, rows[1..])
    :other_rows_copied => put("copy", activity_header, depot)
    :row_moved_in => {
      put("power", activity_header, office[..1])
      rows.push(office[1])
    }
  }

  // A spreadsheet's byte order mark is sorted along with the headings.
  var lines = rows + ["{each("", "\u{feff}")}{activity_header}"]
  for seed in seeds.first_items(3) {
    var rng = random.new(seed)
    rng.shuffle(edit lines)
    put("fuel", "", lines)
    expect check(1s).findings.all(finding => finding.state != :reopened)
  }

  put("fuel", activity_header, rows)
  _ = Fs.files.swap_remove("sources/copy")
  report = check(1s)
  expect ["fleet", "office"].all(section => report.finding(section).state == :reviewed)
}

const titled_fuel = "--titles --id Van --section Depot --quantity Litres --factor Fuel"

test "nor does any order of an export's, though its layout allows titles" (seed: u16) {
  header = "Van,Depot,Litres,Fuel\n"
  rows = List.filled_by(each(2, 25), at => "{at},fleet,100,diesel\n")
  put("fuel", header, rows)
  put("factors", factor_header, ["diesel,L,2\n"])
  _ = change_layout(1s, "fuel", layout(titled_fuel), "Bo")
  var current = begin(1s)
  _ = current.sign("fleet", "Ann", Threshold.read("0kg"), none)
  _ = take current

  has_copy = each(false, true)
  if has_copy {
    put("copy", header, rows.map(row => row.replace("100", "50")))
  }

  var lines = rows + ["{each("", "\u{feff}")}{header}"], rng = random.new(seed)
  rng.shuffle(edit lines)
  put("fuel", each("", "\"Fuel\n"), lines)
  is_whole = lines[0].ends_with(header) and not has_copy
  for _ in 0..2 {
    expect check(1s).finding("fleet").state == if is_whole { :reviewed } else { :unclear }
  }

  put("fuel", header, rows)
  _ = Fs.files.swap_remove("sources/copy")
  expect check(1s).is_clear()
}

// Signs the fleet, and checks it while a writer has left these contents in one of its sources.
fn check_stalled_rewrite(file: File, so_far: [u8]) {
  var model = Model {}
  model.write()
  model.sign(:fleet, 5)
  path = "sources/{file.name}"
  whole = copy Fs.files[path]
  Fs.files[path] = so_far
  writer = io.open_to_write("sources/{file.name}")
  expect check(1s).finding("fleet").doubts.first() == "{file.name} is being written"
  writer.write_at(0, whole)
  writer.resize(whole.size)
  writer.close()
  expect check(1s).finding("fleet").state == :reviewed
}

test "a source isn't lost while an upload has written its rows, and not yet its headings" {
  check_stalled_rewrite(:fuel, concat([[0; 32], "van,fleet,100,L,diesel\n"]))
}

test "a source that's open for writing is never judged by what it holds so far" (
  lines: List<List<u8>>,
) {
  header = each("", activity_header, factor_header)
  check_stalled_rewrite(each(File.all), concat([header, lines.join([u8('\n')])]))
}

// A restore puts back any ledger that there has been.
type Errand = sign(Part) | restore(u8)
type Errands = List<Errand> where it.size <= 10

test "no sign-off's record ever changes, and the ledger decides which are in force" (
  errands: Errands,
) {
  Model {}.write()
  _ = check(1s)
  var backups: List<(List<u8>, Audit)> = [(io.read("audit/ledger.json"), saved_audit())]
  for turn, errand in errands {
    match errand {
      :sign(part) => {
        records = Fs.files.filter((path, _) => path.starts_with("audit/sign-offs/"))
        var current = begin(1s)
        _ = current.sign(part.name, "Auditor {turn}", none, none)
        _ = take current
        for path, record in records { expect Fs.files[path] == record }
        expect saved_audit().signed[part.name].signature.by == "Auditor {turn}"
        backups.push((io.read("audit/ledger.json"), saved_audit()))
      }
      :restore(choice) => {
        (ledger, was) = backups[Int(choice) % backups.size]
        io.save("audit/ledger.json", ledger)
        expect saved_audit() == was
      }
    }
  }
}
