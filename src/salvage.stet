// Makes out which rows a file has when it can't be read as a table. They give no figures, but they
// show which source the file may be, and which sections are in doubt.
import ./columns { Columns }
import ./encoding { rough_text }
import ./fitting { has_columns, headings }
import ./layouts { Kind, Layout, Layouts, Separator, column_name, standard_kind, standard_layout }
import ./rough_csv
import ./tables { Key }

// For a damaged table, whose body begins with the layout's headings.
pub fn legible_rows(layout: Layout, body: [u8]) -> Set<Key> {
  make_out(layout, Headings { names: headings(rough_text(body), layout.separator) }, body)
}

// What shows in a file whose first row isn't the headings. They may be in a later row.
pub data Remains { legible: Set<Key> = Set(), has_later_headings: Bool = false }

// `had` is the rows that the source at its path had. Exports often share a heading or two, so
// those rows tell which of the layouts was the file's own.
pub fn remains(contents: [u8], layouts: Layouts = Layouts {}, had: Set<Key> = Set()) -> Remains {
  standard = standard_guess(contents)
  if standard.remains.has_later_headings { return standard.remains }
  guesses = layout_guesses(contents, layouts)
  if guesses.all(guess => guess.matches <= standard.matches and not guess.is_borne_out(had)) {
    return standard.remains
  }

  var found = Remains {}
  for guess in guesses + [standard] {
    if not guess.is_borne_out(had) { continue }
    found.legible.add_all(guess.remains.legible)
    if guess.remains.has_later_headings { found.has_later_headings = true }
  }

  found
}

// What one way of reading a file makes out, and how many of its column names it found.
data Guess { remains: Remains = Remains {}, matches: Int = 0 }

fn Guess.is_borne_out(self, had: Set<Key>) -> Bool {
  @remains.has_later_headings or @remains.legible.has_any(had)
}

fn standard_guess(contents: [u8]) -> Guess {
  with_commas = guess_with_commas(contents)
  if with_commas.matches > 0 { return with_commas }
  var found = guess_with_commas(contents.replace(";", ","))
  found.remains.has_later_headings = false
  found
}

fn guess_with_commas(contents: [u8]) -> Guess {
  wanted = Kind.all.flat_map(kind => standard_layout(kind).column_names())
  found = likeliest_headings(contents, :comma, [wanted])[0]
  if found.matches == 0 { return Guess {} }
  exact_kind = standard_kind(found.names)
  is_like_activity = found.names.any(name => name is "section" | "quantity")
  kind = exact_kind else if is_like_activity { Kind.activity } else { Kind.factors }
  legible = make_out(standard_layout(kind), found, contents)
  Guess {
    remains: Remains { legible, has_later_headings: exact_kind is not none },
    matches: found.matches,
  }
}

// The file may have been saved with another separator, so each layout takes the one that shows the
// most of its headings.
fn layout_guesses(contents: [u8], layouts: Layouts) -> List<Guess> {
  all = layouts.by_name.values() + layouts.former
  if all.is_empty() { return [] }
  wanted = all.map(layout => layout.column_names())
  found = Map.of(Separator.all, each => (each, likeliest_headings(contents, each, wanted)))
  var guesses = List<Guess>()
  for at, layout in all {
    var separator = layout.separator
    for other in Separator.all {
      if found[other][at].matches > found[separator][at].matches { separator = other }
    }

    header = found[separator][at]
    if header.matches == 0 { continue }
    legible = make_out(Layout { ..layout, separator }, header, contents)
    is_in_force = at < layouts.by_name.size
    has_later_headings =
      is_in_force and separator == layout.separator and has_columns(layout, header.names)
    guesses.push(Guess {
      remains: Remains { legible, has_later_headings },
      matches: header.matches,
    })
  }

  guesses
}

// `row` is their position among the file's rows, from 0.
data Headings { names: List<Text> = [], row: Int = 0, matches: Int = 0 }

// For each list of column names, returns the first row that has the most of them.
fn likeliest_headings(
  contents: [u8],
  separator: Separator,
  wanted: [List<Text>],
) -> List<Headings> {
  var likeliest = List.filled(wanted.size, Headings {}), row = 0
  rough_csv.each_row(contents, separator, cells => {
    names = cells.map(column_name)
    for at, edit best in likeliest {
      matches = names.count(name => wanted[at].has(name))
      if matches > best.matches { best = Headings { names, row, matches } }
    }

    row += 1
  })

  likeliest
}

// Makes out which rows a damaged table has, including the damaged ones, which may be all of them.
fn make_out(layout: Layout, header: Headings, contents: [u8]) -> Set<Key> {
  at = Columns(layout, header.names)
  var keys = Set<Key>(), row = -1
  whole_lines = without_stump(contents, layout.separator, at.count)
  rough_csv.each_row(whole_lines, layout.separator, cells => {
    row += 1
    if header.row == row or (cells.size == at.count and at.is_total(cells)) { return }
    match layout.kind {
      :activity => for section in at.likely_values(at.section, cells) {
        for id in at.likely_values(at.id, cells) { keys.add(:row(section, id)) }
      }
      :factors => for name in at.likely_values(at.factor, cells) { keys.add(:factor(name)) }
    }
  })

  keys
}

// Leaves out a last line that's cut off, since it may have only part of its id.
fn without_stump(contents: [u8], separator: Separator, count: Int) -> [u8] {
  (whole_lines, some(last)) = contents.cut_last('\n') else return contents
  if last.split(separator.mark).count() < count { whole_lines } else { contents }
}
