// Reads the client's CSV tables. A table is known by its columns and never by its file's name, so
// that a rename can't change what it means.
import csv

pub type Kind = activity | factors

fn Kind.uses_column(self, name: Str) -> Bool {
  match self {
    :activity => name is "id" | "section" | "quantity" | "unit" | "factor"
    :factors => name is "factor" | "unit" | "kg_co2e_per_unit"
  }
}

// The cells are kept as text, since a bad cell is a problem only for the sections that use it.
pub data ActivityRow {
  line: Int,
  section: Text,
  id: Text,
  quantity: Text,
  unit: Text,
  factor: Text,
}

pub data FactorRow { line: Int, name: Text, kg_per_unit: Text, unit: Text }

// A table has only one kind of row.
pub data Table { path: Text, activities: List<ActivityRow> = [], factors: List<FactorRow> = [] }

// What a row is known by, whichever file it's in.
pub type Key = row(section: Text, id: Text) | factor(Text)

pub spec fn holds(activities: [ActivityRow], factors: [FactorRow], key: Key) -> Bool {
  match key {
    :row(section, id) => not section.is_empty()
      and not id.is_empty()
      and any row in activities { row.section == section and row.id == id }
    :factor(name) => not name.is_empty() and any row in factors { row.name == name }
  }
}

pub fn Table.keys(self) -> Set<Key> {
  claim every key: Key { result.has(key) == holds(@activities, @factors, key) }

  var keys = Set<Key>()
  for at, row in @activities {
    invariant every key: Key { keys.has(key) == holds(@activities[..at], [], key) }

    if not row.section.is_empty() and not row.id.is_empty() { keys.add(:row(row.section, row.id)) }
  }

  for at, row in @factors {
    invariant every key: Key { keys.has(key) == holds(@activities, @factors[..at], key) }

    if not row.name.is_empty() { keys.add(:factor(row.name)) }
  }

  keys
}

// The file has a table's header, but its rows can't all be read. `legible` says which they are.
pub data Damaged { reason: Text, legible: Set<Key> }

pub const expected_columns = "id, section, quantity and factor, or factor and kg_co2e_per_unit"

fn column_name(heading: Str) -> Text { heading.trim().lower_ascii() }

// Says what kind of table a file is, from its first bytes. Returns none for any other file.
pub fn kind_of(start: [u8]) -> Kind? {
  text = start.utf8_lossy()
  var reader = csv.reader(text, ',')
  _ = reader.next() catch _ { return none }
  names = reader.row.map(column_name)
  if ["id", "section", "quantity", "factor"].all(name => names.has(name)) { return :activity }
  if names.has("factor") and names.has("kg_co2e_per_unit") { return :factors }
  none
}

// Returns none if the file isn't a table.
pub fn parse(path: Str, contents: [u8]) -> Table? {
  kind = try kind_of(contents)
  text = contents.utf8()
    else fail Damaged { reason: "it isn't UTF-8", legible: salvage(path, kind, contents) }
  read_rows(path, kind, text) catch csv.ParseError(e) {
    fail Damaged { reason: "{e}", legible: salvage(path, kind, contents) }
  }
}

fn read_rows(path: Str, kind: Kind, text: Str) -> Table {
  var reader = csv.reader(text, ','), parsed = Table { path }
  _ = reader.next()
  names = reader.row.map(column_name)
  if names.any(name => kind.uses_column(name) and names.count(other => other == name) > 1) {
    fail csv.ParseError { line: reader.line, kind: :duplicate_column }
  }

  while reader.next() {
    if reader.row.size != names.size {
      fail csv.ParseError { line: reader.line, kind: :wrong_cell_count }
    }

    parsed.add(kind, reader.line, names, reader.row)
  }

  parsed
}

// Reads on past each row that can't be read.
fn salvage(path: Str, kind: Kind, contents: [u8]) -> Set<Key> {
  options = csv.Options { header_rules: csv.HeaderRules { duplicate_names: :first } }
  var reader = csv.named_line_reader_with(options), names = List<Text>(), legible = Table { path }
  for line in contents.utf8_lossy().lines() {
    if reader.add_line(line) is not :row { continue }
    if names.is_empty() { names = reader.names.map(column_name) }
    legible.add(kind, reader.line, names, reader.row)
  }

  legible.keys()
}

fn Table.add(edit self, kind: Kind, line: Int, names: [Text], cells: [Text]) {
  if cells.all(value => value.is_blank()) { return }
  match kind {
    :activity => @activities.push(ActivityRow {
      line,
      section: cell(names, cells, "section"),
      id: cell(names, cells, "id"),
      quantity: cell(names, cells, "quantity"),
      unit: cell(names, cells, "unit"),
      factor: cell(names, cells, "factor"),
    })
    :factors => @factors.push(FactorRow {
      line,
      name: cell(names, cells, "factor"),
      kg_per_unit: cell(names, cells, "kg_co2e_per_unit"),
      unit: cell(names, cells, "unit"),
    })
  }
}

// A column that the table doesn't have, as it may not have a unit, is blank.
fn cell(names: [Text], cells: [Text], column: Str) -> Text {
  at = names.find_where(name => name == column) else return ""
  cells[at].trim()
}
