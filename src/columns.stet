// Picks a row's fields out of its cells, given a layout and the headings that one file has.
import ./layouts { Field, Layout }

// Where one file has a field's value.
pub type Origin = cells(positions: List<Int>) | fixed(word: Text)

pub data Columns {
  count: Size,
  id: Origin,
  section: Origin,
  factor: Origin,
  amount: Origin,
  unit: Origin,
  total: Text?,
}

pub fn Columns.new(layout: Layout, names: [Text]) -> Columns {
  Columns {
    count: names.size,
    id: locate(layout.id, names),
    section: locate(layout.section, names),
    factor: locate(layout.factor, names),
    amount: locate(layout.amount, names),
    unit: locate(layout.unit, names),
    total: layout.total,
  }
}

// A field is empty if the file lacks one of its columns, as a standard table may lack a unit.
fn locate(field: Field, names: [Text]) -> Origin {
  if field is :fixed(word) { return :fixed(word) }
  var positions = List<Int>()
  for wanted in field.column_names() {
    positions.push(names.find_where(name => name == wanted) else return :cells([]))
  }

  :cells(positions)
}

pub fn Origin.read(self, cells: [Text]) -> Text {
  match self {
    :fixed(word) => word
    :cells(positions) => joined(positions, cells)
  }
}

fn joined(positions: [Int], cells: [Text]) -> Text {
  if positions is [only] { return cells[only].trim() }
  values = positions.map(at => cells[at].trim())
  if values.all(value => value.is_empty()) { "" } else { values.join("/") }
}

// The row has to have a cell for each column.
pub fn Columns.is_total(self, cells: [Text]) -> Bool {
  word = @total else return false
  @id.has_only(word, cells) and @section.has_only(word, cells) and @factor.has_only(word, cells)
}

fn Origin.has_only(self, word: Str, cells: [Text]) -> Bool {
  :cells(positions) = self else return true
  positions.all(at => cells[at].trim().is_empty() or cells[at].trim() == word)
}

// A row with too many or too few cells may have gone wrong at any column. Those before it are
// counted from the start, and the rest from the end.
pub fn Columns.likely_values(self, origin: Origin, cells: [Text]) -> List<Text> {
  positions = match origin {
    :fixed(word) => return [word]
    :cells(found) => found
  }

  var values = List<Text>()
  for slip in [Int(@count)] + positions {
    moved = positions.map(at => if at < slip { at } else { at + cells.size - @count })
    if moved.all(at => 0 <= at < cells.size) { values.push_unique(joined(moved, cells)) }
  }

  values.retain(value => not value.is_empty())
  values
}
