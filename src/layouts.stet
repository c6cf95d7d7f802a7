// Says how to read one kind of the client's exports: which columns are which, and how its cells and
// numbers are written.
import csv
import unicode
import ./notations { Notation }

pub type Kind = activity | factors

pub table Separator | word: Str | mark: csv.Separator {
  comma             | ","       | ','
  semicolon         | ";"       | ';'
  tab               | "tab"     | '\t'
}

// Where one part of each row comes from. With no columns, it's empty.
pub type Field = columns(headings: List<Text>) | fixed(word: Text)

pub data Layout {
  kind: Kind,
  separator: Separator = :comma,
  notation: Notation = Notation {},
  id: Field = :columns([]),
  section: Field = :columns([]),
  factor: Field,
  amount: Field,  // the quantity, or a factor's value
  unit: Field = :columns([]),
  total: Text? = none,
  allows_titles: Bool = false,
}

// The layouts that the auditor has recorded. Those that have been replaced or removed give no
// figures, but they can still show which rows a source has.
pub data Layouts { by_name: Map<Text, Layout> = Map(), former: List<Layout> = [] }

pub fn Layouts.allows_titles(self) -> Bool { @by_name.any((_, layout) => layout.allows_titles) }

// With none, it removes the layout of that name.
pub fn Layouts.change(edit self, name: Str, layout: Layout?) {
  claim every each: Text {
    @by_name.get(each) == if each == name { layout } else { (old @by_name).get(each) }
  }

  if @by_name.swap_remove(name) is some(was) { @former.push_unique(was) }
  if layout is some(new) { @by_name[name] = new }
}

// What a heading is compared by.
pub fn column_name(heading: Str) -> Text { unicode.lower(heading.trim()) }

pub fn Field.column_names(self) -> List<Text> {
  if self is :columns(headings) { headings.map(column_name) } else { [] }
}

pub fn Layout.column_names(self) -> List<Text> {
  [@id, @section, @factor, @amount, @unit].flat_map(field => field.column_names())
}

// The standard tables, in which the unit is optional.
pub fn standard_layout(kind: Kind) -> Layout {
  match kind {
    :activity => Layout {
      kind,
      id: :columns(["id"]),
      section: :columns(["section"]),
      factor: :columns(["factor"]),
      amount: :columns(["quantity"]),
      unit: :columns(["unit"]),
    }
    :factors => Layout {
      kind,
      factor: :columns(["factor"]),
      amount: :columns(["kg_co2e_per_unit"]),
      unit: :columns(["unit"]),
    }
  }
}

const required_columns: List<List<Text>> =
  Kind.all.map(kind => Layout { ..standard_layout(kind), unit: :columns([]) }.column_names())

// Says which standard table has these column names. If both do, it's an activity table.
pub fn standard_kind(names: [Text]) -> Kind? {
  Kind.all.first_where(kind => required_columns[Int(kind)].all(name => names.has(name)))
}

test standard_kind {
  ["factor", "quantity", "section", "id"]                     => :activity
  ["factor", "kg_co2e_per_unit"]                              => :factors
  ["id", "section", "quantity", "factor", "kg_co2e_per_unit"] => :activity
  ["id", "section", "unit", "factor"]                         => none
}
