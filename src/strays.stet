// Finds the strays, which are the rows above an export's headings. Any other line there is a title.
import ./columns { Columns }
import ./layouts { Layout }
import ./rough_csv
import ./tables { Table }
import ./titles

// A row may span lines, but a title's quotation mark mustn't hide the rows below it. So each line
// is tried as the start of a row.
pub fn add_to(edit table: Table, layout: Layout, at: Columns, above: Str) {
  var strays = Table { path: table.path }, last_row_end = 0
  for start in titles.first_lines(above) {
    line = start.lines_above + 1
    if line <= last_row_end { continue }
    cells = rough_csv.first_row(start.onward, layout.separator)
    if not is_row(layout, at, cells) { continue }
    table.stray_lines.push(line)
    strays.add(layout, at, line, cells)
    last_row_end = line + cells.sum(cell => cell.count("\n"))
  }

  table.stray_keys = strays.keys()
}

// Tells a row from a title.
fn is_row(layout: Layout, at: Columns, cells: [Text]) -> Bool {
  cells.size == at.count
    and layout.notation.read(at.amount.read(cells)) is :number(_)
    and not at.is_total(cells)
}
