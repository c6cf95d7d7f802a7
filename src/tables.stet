// Reads the client's CSV tables. A table is known by its columns and never by its file's name, so
// that a rename can't change what it means.
import csv
import system { no_limit }
import ./layouts { Kind, column_name }
import ./notations { Notation }

fn uses_column(kind: Kind, name: Str) -> Bool {
  match kind {
    :activity => name is "id" | "section" | "quantity" | "unit" | "factor"
    :factors => name is "factor" | "unit" | "kg_co2e_per_unit"
  }
}

// The cells are kept as text, since a bad cell is a problem only for the sections that use it.
pub data ActivityRow {
  line: Int,
  section: Text,
  id: Text,
  quantity: Text,
  unit: Text,
  factor: Text,
  notation: Notation = Notation {},
}

pub data FactorRow {
  line: Int,
  name: Text,
  kg_per_unit: Text,
  unit: Text,
  notation: Notation = Notation {},
}

// A table has only one kind of row.
pub data Table { path: Text, activities: List<ActivityRow> = [], factors: List<FactorRow> = [] }

// What a row is known by, whichever file it's in.
pub type Key = row(section: Text, id: Text) | factor(Text)

pub spec fn holds(activities: [ActivityRow], factors: [FactorRow], key: Key) -> Bool {
  match key {
    :row(section, id) => not section.is_empty()
      and not id.is_empty()
      and any row in activities { row.section == section and row.id == id }
    :factor(name) => not name.is_empty() and any row in factors { row.name == name }
  }
}

pub fn Table.keys(self) -> Set<Key> {
  claim every key: Key { result.has(key) == holds(@activities, @factors, key) }

  var keys = Set<Key>()
  for at, row in @activities {
    invariant every key: Key { keys.has(key) == holds(@activities[..at], [], key) }

    if not row.section.is_empty() and not row.id.is_empty() { keys.add(:row(row.section, row.id)) }
  }

  for at, row in @factors {
    invariant every key: Key { keys.has(key) == holds(@activities, @factors[..at], key) }

    if not row.name.is_empty() { keys.add(:factor(row.name)) }
  }

  keys
}

// The file has a table's header, but its rows can't all be read. `legible` says which they are.
pub data Damaged { reason: Text, legible: Set<Key> }

pub const expected_columns = "id, section, quantity and factor, or factor and kg_co2e_per_unit"

// Returns the names in the first row, or none at all if it isn't CSV.
fn headings(start: [u8]) -> List<Text> {
  text = start.utf8_lossy()
  var reader = csv.reader(text, ',')
  _ = reader.next() catch _ { return [] }
  reader.row.map(column_name)
}

// Says what kind of table a file is, from its first bytes. Returns none for any other file.
pub fn kind_of(start: [u8]) -> Kind? { kind_with(headings(start)) }

fn kind_with(names: [Text]) -> Kind? {
  if ["id", "section", "quantity", "factor"].all(name => names.has(name)) { return :activity }
  if names.has("factor") and names.has("kg_co2e_per_unit") { return :factors }
  none
}

// Says whether a file has nothing but white space and a byte order mark, in the encoding that the
// mark gives.
pub fn is_blank(contents: [u8]) -> Bool {
  if contents.utf8() is some(text) { return text.is_blank() }
  is_blank_in(contents, 2, at => contents.le16(at).map(unit => u32(unit)))
    or is_blank_in(contents, 2, at => contents.be16(at).map(unit => u32(unit)))
    or is_blank_in(contents, 4, at => contents.le32(at))
    or is_blank_in(contents, 4, at => contents.be32(at))
}

fn is_blank_in(contents: [u8], width: Int, unit_at: fn(Int) -> u32?) -> Bool {
  if unit_at(0) != 0xfeff { return false }
  for at in width..contents.size by width {
    unit = unit_at(at) else return false
    if not (Char.of(unit) is some(char) and char.is_space()) { return false }
  }

  true
}

// Returns none if the file isn't a table.
pub fn parse(path: Str, contents: [u8]) -> Table? {
  first = Headings { names: headings(contents), row: 0 }
  kind = try kind_with(first.names)
  text = contents.utf8()
    else fail Damaged { reason: "it isn't UTF-8", legible: salvage(kind, first, contents) }
  read_rows(path, kind, text) catch csv.ParseError(e) {
    fail Damaged { reason: "{e}", legible: salvage(kind, first, contents) }
  }
}

fn read_rows(path: Str, kind: Kind, text: Str) -> Table {
  var reader = csv.reader(text, ','), parsed = Table { path }
  _ = reader.next()
  names = reader.row.map(column_name)
  if names.any(name => uses_column(kind, name) and names.count(other => other == name) > 1) {
    fail csv.ParseError { line: reader.line, kind: :duplicate_column }
  }

  while reader.next() {
    if reader.row.size != names.size {
      fail csv.ParseError { line: reader.line, kind: :wrong_cell_count }
    }

    parsed.add(kind, reader.line, names, reader.row)
  }

  parsed
}

// What shows in a file whose first row isn't the headings. They may be in a later row.
pub data Remains { legible: Set<Key> = Set(), has_later_headings: Bool = false }

pub fn remains(contents: [u8]) -> Remains {
  if remains_with_commas(contents) is some(found) { return found }
  found = remains_with_commas(contents.replace(";", ",")) else return Remains {}
  Remains { legible: found.legible }
}

// Takes the row that has the most column names for the headings. Returns none if no row has any.
fn remains_with_commas(contents: [u8]) -> Remains? {
  var likeliest: Headings? = none, most = 0, row = 0
  each_rough_row(contents, cells => {
    names = cells.map(column_name)
    count = names.count(name => Kind.all.any(kind => uses_column(kind, name)))
    if count > most {
      likeliest = Headings { names, row }
      most = count
    }

    row += 1
  })

  found = try likeliest
  exact_kind = kind_with(found.names)
  is_like_activity = found.names.any(name => name is "section" | "quantity")
  kind = exact_kind else if is_like_activity { Kind.activity } else { Kind.factors }
  Remains { legible: salvage(kind, found, contents), has_later_headings: exact_kind is not none }
}

// `row` counts from 0.
data Headings { names: List<Text>, row: Int }

// Makes out which rows a damaged table has, including the damaged ones, which may be all of them.
fn salvage(kind: Kind, header: Headings, contents: [u8]) -> Set<Key> {
  names = header.names
  var keys = Set<Key>(), row = -1
  each_rough_row(without_stump(contents, names.size), cells => {
    row += 1
    if row == header.row { return }
    match kind {
      :activity => for section in likely_cells(names, cells, "section") {
        for id in likely_cells(names, cells, "id") { keys.add(:row(section, id)) }
      }
      :factors => for name in likely_cells(names, cells, "factor") { keys.add(:factor(name)) }
    }
  })

  keys
}

// Leaves out a last line that's cut off, since it may have only part of its id.
fn without_stump(contents: [u8], columns: Int) -> [u8] {
  (whole_lines, some(last)) = contents.cut_last('\n') else return contents
  if last.split(',').count() < columns { whole_lines } else { contents }
}

// Splits anything into rows. A line that isn't UTF-8 is taken for Latin-1, and lines whose quotes
// make no sense are split at every comma. A sort may have moved the byte order mark to any line.
fn each_rough_row(contents: [u8], handle: fn([Text])) {
  var reader = csv.line_reader(',')
  reader.max_row_bytes = no_limit
  for marked in contents.split('\n') {
    bytes = marked.strip_prefix("\u{feff}") else marked
    line: Text = if bytes.utf8() is some(text) { text } else { Text.from_latin1(bytes) }
    match reader.add_line(line.trim_suffix("\r")) {
      :row => handle(reader.row)
      :invalid(_) => split_at_commas(reader.raw_lines(), handle)
      :need_input => {}
    }
  }

  split_at_commas(reader.unfinished_lines(), handle)
}

fn split_at_commas(lines: [u8], handle: fn([Text])) {
  for line in lines.utf8_lossy().lines() {
    handle(line.split(',').map(value => Text(value.trim_chars("\""))))
  }
}

// A row with too many or too few cells may have gone wrong before the column or after it, so the
// column is counted from both ends.
fn likely_cells(names: [Text], cells: [Text], column: Str) -> List<Text> {
  at = names.find_where(name => name == column) else return []
  [at, at + cells.size - names.size]
    .filter_map(position => cells.get(position).map(value => Text(value.trim())))
    .filter(value => not value.is_empty())
}

fn Table.add(edit self, kind: Kind, line: Int, names: [Text], cells: [Text]) {
  if cells.all(value => value.is_blank()) { return }
  match kind {
    :activity => @activities.push(ActivityRow {
      line,
      section: cell(names, cells, "section"),
      id: cell(names, cells, "id"),
      quantity: cell(names, cells, "quantity"),
      unit: cell(names, cells, "unit"),
      factor: cell(names, cells, "factor"),
    })
    :factors => @factors.push(FactorRow {
      line,
      name: cell(names, cells, "factor"),
      kg_per_unit: cell(names, cells, "kg_co2e_per_unit"),
      unit: cell(names, cells, "unit"),
    })
  }
}

// A column that the table doesn't have, as it may not have a unit, is blank.
fn cell(names: [Text], cells: [Text], column: Str) -> Text {
  at = names.find_where(name => name == column) else return ""
  cells[at].trim()
}
