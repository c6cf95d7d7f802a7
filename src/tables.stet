// Reads the client's CSV tables. A table is known by its columns and never by its file's name, so
// that a rename can't change what it means.
import csv
import system { no_limit }
import ./columns { Columns }
import ./encoding { rough_line, rough_text, without_marks }
import ./fitting { cut_at_headings, fit, has_columns, headings }
import ./layouts { Kind, Layout, Layouts, Separator, column_name, standard_kind, standard_layout }
import ./notations { Notation }
import ./titles { Parts }

// The cells are kept as text, since a bad cell is a problem only for the sections that use it.
pub data ActivityRow {
  line: Int,
  section: Text,
  id: Text,
  quantity: Text,
  unit: Text,
  factor: Text,
  notation: Notation = Notation {},
}

pub data FactorRow {
  line: Int,
  name: Text,
  kg_per_unit: Text,
  unit: Text,
  notation: Notation = Notation {},
}

// A table has only one kind of row.
pub data Table {
  path: Text,
  activities: List<ActivityRow> = [],
  factors: List<FactorRow> = [],

  // A stray is a row above the headings. It gives no figure.
  stray_lines: List<Int> = [],
  stray_keys: Set<Key> = Set(),
  traces: Set<Key> = Set(),  // the strays that show which source it is, if no other row does
}

// What a row is known by, whichever file it's in.
pub type Key = row(section: Text, id: Text) | factor(Text)

pub spec fn holds(activities: [ActivityRow], factors: [FactorRow], key: Key) -> Bool {
  match key {
    :row(section, id) => not section.is_empty()
      and not id.is_empty()
      and any row in activities { row.section == section and row.id == id }
    :factor(name) => not name.is_empty() and any row in factors { row.name == name }
  }
}

pub fn Table.keys(self) -> Set<Key> {
  claim every key: Key { result.has(key) == holds(@activities, @factors, key) }

  var keys = Set<Key>()
  for at, row in @activities {
    invariant every key: Key { keys.has(key) == holds(@activities[..at], [], key) }

    if not row.section.is_empty() and not row.id.is_empty() { keys.add(:row(row.section, row.id)) }
  }

  for at, row in @factors {
    invariant every key: Key { keys.has(key) == holds(@activities, @factors[..at], key) }

    if not row.name.is_empty() { keys.add(:factor(row.name)) }
  }

  keys
}

// The file has a table's header, but its rows can't all be read. `legible` says which they are.
pub data Damaged { reason: Text, legible: Set<Key> }

// Returns none if the file isn't a table.
pub fn parse(path: Str, contents: [u8], known: Layouts = Layouts {}) -> Table? {
  // A file that fits two layouts is never read by either, and isn't passed over.
  claim every one in fit(contents, known).layouts {
    every other in fit(contents, known).layouts { one == other or fails }
  }

  found = fit(contents, known)
  if found.layouts is [first, second, ..] {
    var legible = Set<Key>()
    for name in found.layouts {
      layout = known.by_name[name]
      legible.add_all(legible_rows(layout, cut_at_headings(layout, contents).body))
    }

    fail Damaged { reason: "it fits the layouts {first} and {second}", legible }
  }

  layout = found.standard.map(standard_layout) else known.by_name[try found.layouts.first()]
  parts = cut_at_headings(layout, contents)

  // Without its titles it may be a standard table, and they mustn't change its figures.
  standard = if parts.titles.is_empty() { none } else { fit(parts.body, Layouts {}).standard }
  read_body(path, standard.map(standard_layout) else layout, parts)
}

fn read_body(path: Str, layout: Layout, parts: Parts) -> Table {
  marked = parts.body.utf8() else fail damage("it isn't UTF-8", layout, parts.body)
  text = without_marks(marked)
  lines_above = parts.titles.count(byte => byte == '\n')
  var found = read_rows(path, layout, text, lines_above) catch csv.ParseError(e) {
    fail damage("{csv.ParseError { ..e, line: lines_above + e.line }}", layout, parts.body)
  }

  if lines_above > 0 {
    at = Columns(layout, headings(text, layout.separator))
    found.add_strays(layout, at, without_marks(rough_text(parts.titles)))
  }

  found
}

// A row may span lines, but a title's quotation mark mustn't hide the rows below it. So each line
// is tried as the start of a row.
fn Table.add_strays(edit self, layout: Layout, at: Columns, above: Str) {
  var strays = Table { path: @path }, last_row_end = 0
  for start in titles.first_lines(above) {
    line = start.lines_above + 1
    if line <= last_row_end { continue }
    cells = first_cells(start.onward, layout.separator)
    if not is_row(layout, at, cells) { continue }
    @stray_lines.push(line)
    strays.add(layout, at, line, cells)
    last_row_end = line + cells.sum(cell => cell.count("\n"))
  }

  @stray_keys = strays.keys()
}

// If the quotes make no sense, the first line is split at every separator.
fn first_cells(text: Str, separator: Separator) -> List<Text> {
  var reader = csv.reader_with_blank_lines(text, separator.mark)
  _ = reader.next() catch _ {
    return rough_cells(text.cut('\n').0.trim_suffix("\r"), separator)
  }

  reader.row
}

// Tells a row from a title.
fn is_row(layout: Layout, at: Columns, cells: [Text]) -> Bool {
  cells.size == at.count
    and layout.notation.read(at.amount.read(cells)) is :number(_)
    and not at.is_total(cells)
}

fn damage(reason: Str, layout: Layout, body: [u8]) -> Damaged {
  Damaged { reason, legible: legible_rows(layout, body) }
}

fn legible_rows(layout: Layout, body: [u8]) -> Set<Key> {
  salvage(layout, Headings { names: headings(rough_text(body), layout.separator) }, body)
}

fn read_rows(path: Str, layout: Layout, text: Str, lines_above: Int) -> Table {
  var reader = csv.reader(text, layout.separator.mark), parsed = Table { path }
  _ = reader.next()
  names = reader.row.map(column_name)
  if layout.column_names().any(name => names.count(other => other == name) > 1) {
    fail csv.ParseError { line: reader.line, kind: :duplicate_column }
  }

  at = Columns(layout, names)
  while reader.next() {
    if reader.row.size != names.size {
      fail csv.ParseError { line: reader.line, kind: :wrong_cell_count }
    }

    parsed.add(layout, at, lines_above + reader.line, reader.row)
  }

  parsed
}

// What shows in a file whose first row isn't the headings. They may be in a later row.
pub data Remains { legible: Set<Key> = Set(), has_later_headings: Bool = false }

// `had` is the rows that the source at its path had. Exports often share a heading or two, so
// those rows tell which of the layouts was the file's own.
pub fn remains(contents: [u8], known: Layouts = Layouts {}, had: Set<Key> = Set()) -> Remains {
  standard = standard_guess(contents)
  if standard.remains.has_later_headings { return standard.remains }
  guesses = layout_guesses(contents, known)
  if guesses.all(guess => guess.matches <= standard.matches and not guess.is_borne_out(had)) {
    return standard.remains
  }

  var found = Remains {}
  for guess in guesses + [standard] {
    if not guess.is_borne_out(had) { continue }
    found.legible.add_all(guess.remains.legible)
    if guess.remains.has_later_headings { found.has_later_headings = true }
  }

  found
}

// What one way of reading a file makes out, and how many of its column names it found.
data Guess { remains: Remains = Remains {}, matches: Int = 0 }

fn Guess.is_borne_out(self, had: Set<Key>) -> Bool {
  @remains.has_later_headings or @remains.legible.has_any(had)
}

fn standard_guess(contents: [u8]) -> Guess {
  with_commas = guess_with_commas(contents)
  if with_commas.matches > 0 { return with_commas }
  var found = guess_with_commas(contents.replace(";", ","))
  found.remains.has_later_headings = false
  found
}

fn guess_with_commas(contents: [u8]) -> Guess {
  wanted = Kind.all.flat_map(kind => standard_layout(kind).column_names())
  found = likeliest_headings(contents, :comma, [wanted])[0]
  if found.matches == 0 { return Guess {} }
  exact_kind = standard_kind(found.names)
  is_like_activity = found.names.any(name => name is "section" | "quantity")
  kind = exact_kind else if is_like_activity { Kind.activity } else { Kind.factors }
  legible = salvage(standard_layout(kind), found, contents)
  Guess {
    remains: Remains { legible, has_later_headings: exact_kind is not none },
    matches: found.matches,
  }
}

// The file may have been saved with another separator, so each layout takes the one that shows the
// most of its headings.
fn layout_guesses(contents: [u8], known: Layouts) -> List<Guess> {
  all = known.by_name.values() + known.former
  if all.is_empty() { return [] }
  wanted = all.map(layout => layout.column_names())
  found = Map.of(Separator.all, each => (each, likeliest_headings(contents, each, wanted)))
  var guesses = List<Guess>()
  for at, layout in all {
    var separator = layout.separator
    for other in Separator.all {
      if found[other][at].matches > found[separator][at].matches { separator = other }
    }

    header = found[separator][at]
    if header.matches == 0 { continue }
    legible = salvage(Layout { ..layout, separator }, header, contents)
    is_in_force = at < known.by_name.size
    has_later_headings =
      is_in_force and separator == layout.separator and has_columns(layout, header.names)
    guesses.push(Guess {
      remains: Remains { legible, has_later_headings },
      matches: header.matches,
    })
  }

  guesses
}

// `row` counts from 0, and is none if they aren't among the rows.
data Headings { names: List<Text> = [], row: Int? = 0, matches: Int = 0 }

// For each list of column names, returns the first row that has the most of them.
fn likeliest_headings(
  contents: [u8],
  separator: Separator,
  wanted: [List<Text>],
) -> List<Headings> {
  var likeliest = List.filled(wanted.size, Headings {}), row = 0
  each_rough_row(contents, separator, cells => {
    names = cells.map(column_name)
    for at, edit best in likeliest {
      matches = names.count(name => wanted[at].has(name))
      if matches > best.matches { best = Headings { names, row, matches } }
    }

    row += 1
  })

  likeliest
}

// Makes out which rows a damaged table has, including the damaged ones, which may be all of them.
fn salvage(layout: Layout, header: Headings, contents: [u8]) -> Set<Key> {
  at = Columns(layout, header.names)
  var keys = Set<Key>(), row = -1
  each_rough_row(without_stump(contents, layout.separator, at.count), layout.separator, cells => {
    row += 1
    if header.row == row or (cells.size == at.count and at.is_total(cells)) { return }
    match layout.kind {
      :activity => for section in at.likely_values(at.section, cells) {
        for id in at.likely_values(at.id, cells) { keys.add(:row(section, id)) }
      }
      :factors => for name in at.likely_values(at.factor, cells) { keys.add(:factor(name)) }
    }
  })

  keys
}

// Leaves out a last line that's cut off, since it may have only part of its id.
fn without_stump(contents: [u8], separator: Separator, count: Int) -> [u8] {
  (whole_lines, some(last)) = contents.cut_last('\n') else return contents
  if last.split(separator.mark).count() < count { whole_lines } else { contents }
}

// Splits anything into rows. Lines whose quotes make no sense are split at every separator.
fn each_rough_row(contents: [u8], separator: Separator, handle: fn([Text])) {
  var reader = csv.line_reader(separator.mark)
  reader.max_row_bytes = no_limit
  for line in contents.split('\n') {
    match reader.add_line(rough_line(line).trim_suffix("\r")) {
      :row => handle(reader.row)
      :invalid(_) => split_at(separator, reader.raw_lines(), handle)
      :need_input => {}
    }
  }

  split_at(separator, reader.unfinished_lines(), handle)
}

fn split_at(separator: Separator, lines: [u8], handle: fn([Text])) {
  for line in lines.utf8_lossy().lines() { handle(rough_cells(line, separator)) }
}

fn rough_cells(line: Str, separator: Separator) -> List<Text> {
  line.split(separator.mark).map(value => Text(value.trim_chars("\"")))
}

fn Table.add(edit self, layout: Layout, at: Columns, line: Int, cells: [Text]) {
  if cells.all(value => value.is_blank()) { return }
  match layout.kind {
    :activity if at.is_total(cells) => @activities.push(ActivityRow {
      line,
      section: "",
      id: "",
      quantity: at.amount.read(cells),
      unit: "",
      factor: "",
    })
    :activity => @activities.push(ActivityRow {
      line,
      section: at.section.read(cells),
      id: at.id.read(cells),
      quantity: at.amount.read(cells),
      unit: at.unit.read(cells),
      factor: at.factor.read(cells),
      notation: layout.notation,
    })
    :factors => @factors.push(FactorRow {
      line,
      name: at.factor.read(cells),
      kg_per_unit: at.amount.read(cells),
      unit: at.unit.read(cells),
      notation: layout.notation,
    })
  }
}
