// Reads the client's CSV tables. A table is known by its columns and never by its file's name, so
// that a rename can't change what it means.
import csv
import ./columns { Columns }
import ./encoding { rough_text, without_marks }
import ./fitting { cut_at_headings, fit, headings }
import ./layouts { Layout, Layouts, column_name, standard_layout }
import ./notations { Notation }
import ./rough_csv
import ./salvage { legible_rows }
import ./titles { Parts }

// The cells are kept as text, since a bad cell is a problem only for the sections that use it.
pub data ActivityRow {
  line: Int,
  section: Text,
  id: Text,
  quantity: Text,
  unit: Text,
  factor: Text,
  notation: Notation = Notation {},
}

pub data FactorRow {
  line: Int,
  name: Text,
  kg_per_unit: Text,
  unit: Text,
  notation: Notation = Notation {},
}

// A table has only one kind of row.
pub data Table {
  path: Text,
  activities: List<ActivityRow> = [],
  factors: List<FactorRow> = [],

  // A stray is a row above the headings. It gives no figure.
  stray_lines: List<Int> = [],
  stray_keys: Set<Key> = Set(),
  traces: Set<Key> = Set(),  // the strays that show which source it is, if no other row does
}

// What a row is known by, whichever file it's in.
pub type Key = row(section: Text, id: Text) | factor(Text)

pub spec fn holds(activities: [ActivityRow], factors: [FactorRow], key: Key) -> Bool {
  match key {
    :row(section, id) => not section.is_empty()
      and not id.is_empty()
      and any row in activities { row.section == section and row.id == id }
    :factor(name) => not name.is_empty() and any row in factors { row.name == name }
  }
}

pub fn Table.keys(self) -> Set<Key> {
  claim every key: Key { result.has(key) == holds(@activities, @factors, key) }

  var keys = Set<Key>()
  for at, row in @activities {
    invariant every key: Key { keys.has(key) == holds(@activities[..at], [], key) }

    if not row.section.is_empty() and not row.id.is_empty() { keys.add(:row(row.section, row.id)) }
  }

  for at, row in @factors {
    invariant every key: Key { keys.has(key) == holds(@activities, @factors[..at], key) }

    if not row.name.is_empty() { keys.add(:factor(row.name)) }
  }

  keys
}

// The file has a table's header, but its rows can't all be read. `legible` says which they are.
pub data Damaged { reason: Text, legible: Set<Key> }

// Returns none if the file isn't a table.
pub fn parse(path: Str, contents: [u8], known: Layouts = Layouts {}) -> Table? {
  // A file that fits two layouts is never read by either, and isn't passed over.
  claim every one in fit(contents, known).layouts {
    every other in fit(contents, known).layouts { one == other or fails }
  }

  found = fit(contents, known)
  if found.layouts is [first, second, ..] {
    var legible = Set<Key>()
    for name in found.layouts {
      layout = known.by_name[name]
      legible.add_all(legible_rows(layout, cut_at_headings(layout, contents).body))
    }

    fail Damaged { reason: "it fits the layouts {first} and {second}", legible }
  }

  layout = found.standard.map(standard_layout) else known.by_name[try found.layouts.first()]
  parts = cut_at_headings(layout, contents)

  // Without its titles it may be a standard table, and they mustn't change its figures.
  standard = if parts.titles.is_empty() { none } else { fit(parts.body, Layouts {}).standard }
  read_body(path, standard.map(standard_layout) else layout, parts)
}

fn read_body(path: Str, layout: Layout, parts: Parts) -> Table {
  marked = parts.body.utf8() else fail damage("it isn't UTF-8", layout, parts.body)
  text = without_marks(marked)
  lines_above = parts.titles.count(byte => byte == '\n')
  var found = read_rows(path, layout, text, lines_above) catch csv.ParseError(e) {
    fail damage("{csv.ParseError { ..e, line: lines_above + e.line }}", layout, parts.body)
  }

  if lines_above > 0 {
    at = Columns(layout, headings(text, layout.separator))
    found.add_strays(layout, at, without_marks(rough_text(parts.titles)))
  }

  found
}

// A row may span lines, but a title's quotation mark mustn't hide the rows below it. So each line
// is tried as the start of a row.
fn Table.add_strays(edit self, layout: Layout, at: Columns, above: Str) {
  var strays = Table { path: @path }, last_row_end = 0
  for start in titles.first_lines(above) {
    line = start.lines_above + 1
    if line <= last_row_end { continue }
    cells = rough_csv.first_row(start.onward, layout.separator)
    if not is_row(layout, at, cells) { continue }
    @stray_lines.push(line)
    strays.add(layout, at, line, cells)
    last_row_end = line + cells.sum(cell => cell.count("\n"))
  }

  @stray_keys = strays.keys()
}

// Tells a row from a title.
fn is_row(layout: Layout, at: Columns, cells: [Text]) -> Bool {
  cells.size == at.count
    and layout.notation.read(at.amount.read(cells)) is :number(_)
    and not at.is_total(cells)
}

fn damage(reason: Str, layout: Layout, body: [u8]) -> Damaged {
  Damaged { reason, legible: legible_rows(layout, body) }
}

fn read_rows(path: Str, layout: Layout, text: Str, lines_above: Int) -> Table {
  var reader = csv.reader(text, layout.separator.mark), parsed = Table { path }
  _ = reader.next()
  names = reader.row.map(column_name)
  if layout.column_names().any(name => names.count(other => other == name) > 1) {
    fail csv.ParseError { line: reader.line, kind: :duplicate_column }
  }

  at = Columns(layout, names)
  while reader.next() {
    if reader.row.size != names.size {
      fail csv.ParseError { line: reader.line, kind: :wrong_cell_count }
    }

    parsed.add(layout, at, lines_above + reader.line, reader.row)
  }

  parsed
}

fn Table.add(edit self, layout: Layout, at: Columns, line: Int, cells: [Text]) {
  if cells.all(value => value.is_blank()) { return }
  match layout.kind {
    :activity if at.is_total(cells) => @activities.push(ActivityRow {
      line,
      section: "",
      id: "",
      quantity: at.amount.read(cells),
      unit: "",
      factor: "",
    })
    :activity => @activities.push(ActivityRow {
      line,
      section: at.section.read(cells),
      id: at.id.read(cells),
      quantity: at.amount.read(cells),
      unit: at.unit.read(cells),
      factor: at.factor.read(cells),
      notation: layout.notation,
    })
    :factors => @factors.push(FactorRow {
      line,
      name: at.factor.read(cells),
      kg_per_unit: at.amount.read(cells),
      unit: at.unit.read(cells),
      notation: layout.notation,
    })
  }
}
