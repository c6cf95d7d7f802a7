// Finds a file's headings, and says which kind of table they make it. A table is known by its
// columns and never by its file's name, so that a rename can't change what it means.
import csv
import ./encoding { rough_text }
import ./layouts { Kind, Layout, Layouts, Separator, column_name, standard_kind }
import ./titles { CutFile }

// Returns the names in the first row, or none at all if it isn't CSV.
pub fn headings(text: Str, separator: Separator) -> List<Text> {
  var reader = csv.reader(text, separator.mark)
  _ = reader.next() catch _ { return [] }
  reader.row.map(column_name)
}

// What a file's headings say that it is. `layouts` is in order of name.
pub data Fit { standard: Kind? = none, layouts: List<Text> = [] }

pub fn Fit.is_table(self) -> Bool { @standard is not none or not @layouts.is_empty() }

// Only needs the file's first bytes.
pub fn fit(start: [u8], layouts: Layouts) -> Fit {
  spec first_rows = rough_text(start.trim_partial_char())
  claim result.standard == standard_kind(headings(first_rows, :comma))
  claim every name: Text {
    result.layouts.has(name)
      == (result.standard is none
        and layouts.by_name.get(name) is some(layout)
        and lines_above_headings(layout, first_rows) is not none)
  }

  text = rough_text(start.trim_partial_char())
  if standard_kind(headings(text, :comma)) is some(kind) { return Fit { standard: kind } }
  var names = List<Text>()
  for name, layout in layouts.by_name {
    if lines_above_headings(layout, text) is not none { names.push(name) }
  }

  Fit { layouts: names.sorted() }
}

// Returns none if the text doesn't fit the layout.
fn lines_above_headings(layout: Layout, text: Str) -> Int? {
  spec lines = titles.first_lines(text)
  claim if not layout.allows_titles {
    result == if has_columns(layout, headings(text, layout.separator)) { 0 } else { none }
  } else if result is some(count) {
    any at, line in lines {
      line.lines_above == count
        and has_columns(layout, headings(line.onward, layout.separator))
        and every title in lines[..at] { not begins_with_headings(layout, title.onward) }
    }
  } else {
    every line in lines {
      not has_columns(layout, headings(line.onward, layout.separator))
    }
  }

  if not layout.allows_titles {
    return if begins_with_headings(layout, text) { 0 } else { none }
  }

  titles.first_lines(text)
    .first_where(line => begins_with_headings(layout, line.onward))?.lines_above
}

fn begins_with_headings(layout: Layout, text: Str) -> Bool {
  has_columns(layout, headings(text, layout.separator))
}

pub fn has_columns(layout: Layout, names: [Text]) -> Bool {
  layout.column_names().all(name => names.has(name))
}

// The file has to fit the layout.
pub fn cut_at_headings(layout: Layout, contents: [u8]) -> CutFile {
  if not layout.allows_titles { return titles.cut(contents, 0) }
  lines_above = lines_above_headings(layout, rough_text(contents.trim_partial_char()))
  titles.cut(contents, lines_above else panic("the file fits"))
}
