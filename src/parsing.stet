// Reads one file's bytes as a table, whole or not at all.
import csv
import ./columns { Columns }
import ./encoding { rough_text, without_marks }
import ./fitting { cut_at_headings, fit, headings }
import ./layouts { Layout, Layouts, column_name, standard_layout }
import ./salvage { legible_rows }
import ./strays
import ./tables { Key, Table }
import ./titles { CutFile }

// The file has a table's header, but its rows can't all be read. `legible` says which they are.
pub data Damaged { reason: Text, legible: Set<Key> }

// Returns none if the file isn't a table.
pub fn parse(path: Str, contents: [u8], layouts: Layouts = Layouts {}) -> Table? {
  // A file that fits two layouts is never read by either, and isn't passed over.
  claim every one in fit(contents, layouts).layouts {
    every other in fit(contents, layouts).layouts { one == other or fails }
  }

  found = fit(contents, layouts)
  if found.layouts is [first, second, ..] {
    var legible = Set<Key>()
    for name in found.layouts {
      layout = layouts.by_name[name]
      legible.add_all(legible_rows(layout, cut_at_headings(layout, contents).body))
    }

    fail Damaged { reason: "it fits the layouts {first} and {second}", legible }
  }

  layout = found.standard.map(standard_layout) else layouts.by_name[try found.layouts.first()]
  file = cut_at_headings(layout, contents)

  // Without its titles it may be a standard table, and they mustn't change its figures.
  standard = if file.titles.is_empty() { none } else { fit(file.body, Layouts {}).standard }
  read_body(path, standard.map(standard_layout) else layout, file)
}

fn read_body(path: Str, layout: Layout, file: CutFile) -> Table {
  marked = file.body.utf8() else fail damage("it isn't UTF-8", layout, file.body)
  text = without_marks(marked)
  lines_above = file.titles.count(byte => byte == '\n')
  var found = read_rows(path, layout, text, lines_above) catch csv.ParseError(e) {
    fail damage("{csv.ParseError { ..e, line: lines_above + e.line }}", layout, file.body)
  }

  if lines_above > 0 {
    at = Columns(layout, headings(text, layout.separator))
    strays.add_to(edit found, layout, at, without_marks(rough_text(file.titles)))
  }

  found
}

fn damage(reason: Str, layout: Layout, body: [u8]) -> Damaged {
  Damaged { reason, legible: legible_rows(layout, body) }
}

fn read_rows(path: Str, layout: Layout, text: Str, lines_above: Int) -> Table {
  var reader = csv.reader(text, layout.separator.mark), parsed = Table { path }
  _ = reader.next()
  names = reader.row.map(column_name)
  if layout.column_names().any(name => names.count(other => other == name) > 1) {
    fail csv.ParseError { line: reader.line, kind: :duplicate_column }
  }

  at = Columns(layout, names)
  while reader.next() {
    if reader.row.size != names.size {
      fail csv.ParseError { line: reader.line, kind: :wrong_cell_count }
    }

    parsed.add(layout, at, lines_above + reader.line, reader.row)
  }

  parsed
}
