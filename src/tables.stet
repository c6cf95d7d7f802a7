// The rows of the client's tables, as they were read.
import ./columns { Columns }
import ./layouts { Layout }
import ./notations { Notation }

// The cells are kept as text, since a bad cell is a problem only for the sections that use it.
pub data ActivityRow {
  line: Int,
  section: Text,
  id: Text,
  quantity: Text,
  unit: Text,
  factor: Text,
  notation: Notation = Notation {},
}

pub data FactorRow {
  line: Int,
  name: Text,
  kg_per_unit: Text,
  unit: Text,
  notation: Notation = Notation {},
}

// A table has only one kind of row.
pub data Table {
  path: Text,
  activities: List<ActivityRow> = [],
  factors: List<FactorRow> = [],

  // A stray is a row above the headings. It gives no figure.
  stray_lines: List<Int> = [],
  stray_keys: Set<Key> = Set(),
}

// What a row is known by, whichever file it's in.
pub type Key = row(section: Text, id: Text) | factor(Text)

pub spec fn holds(activities: [ActivityRow], factors: [FactorRow], key: Key) -> Bool {
  match key {
    :row(section, id) => not section.is_empty()
      and not id.is_empty()
      and any row in activities { row.section == section and row.id == id }
    :factor(name) => not name.is_empty() and any row in factors { row.name == name }
  }
}

pub fn Table.keys(self) -> Set<Key> {
  claim every key: Key { result.has(key) == holds(@activities, @factors, key) }

  var keys = Set<Key>()
  for at, row in @activities {
    invariant every key: Key { keys.has(key) == holds(@activities[..at], [], key) }

    if not row.section.is_empty() and not row.id.is_empty() { keys.add(:row(row.section, row.id)) }
  }

  for at, row in @factors {
    invariant every key: Key { keys.has(key) == holds(@activities, @factors[..at], key) }

    if not row.name.is_empty() { keys.add(:factor(row.name)) }
  }

  keys
}

// Adds the row that has these cells, unless they're all blank.
pub fn Table.add(edit self, layout: Layout, at: Columns, line: Int, cells: [Text]) {
  if cells.all(value => value.is_blank()) { return }
  match layout.kind {
    // A standard table's total line is a row with neither a section nor a factor. An export's is
    // given the same form, so that it too gets a warning, and is neither counted nor left out.
    :activity if at.is_total(cells) => @activities.push(ActivityRow {
      line,
      section: "",
      id: "",
      quantity: at.amount.read(cells),
      unit: "",
      factor: "",
    })
    :activity => @activities.push(ActivityRow {
      line,
      section: at.section.read(cells),
      id: at.id.read(cells),
      quantity: at.amount.read(cells),
      unit: at.unit.read(cells),
      factor: at.factor.read(cells),
      notation: layout.notation,
    })
    :factors => @factors.push(FactorRow {
      line,
      name: at.factor.read(cells),
      kg_per_unit: at.amount.read(cells),
      unit: at.unit.read(cells),
      notation: layout.notation,
    })
  }
}
