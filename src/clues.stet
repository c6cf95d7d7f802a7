// What the files that couldn't be read still show. It's worked out once for a whole check, since
// there may be thousands of sections, sources and such files.
import ./catalog { Source }
import ./figures { Row }
import ./readings { Unread }
import ./tables { Key }

// Files and sources are given by their positions.
pub type Clues {
  by_key: Map<Key, Size>,       // the first file that shows each row or factor
  by_section: Map<Text, Size>,  // the first that shows any row of each section

  // The file that each missing source may turn out to be, under a new name.
  pub readonly hiding_places: Map<Size, Size>,
}

pub fn Clues.new(sources: [Source], unread: [Unread]) -> Clues {
  claim result.are_from(unread)

  by_key = index_keys(unread)
  Clues {
    by_key,
    by_section: index_sections(by_key),
    hiding_places: hiding_places(sources, unread, by_key),
  }
}

pub spec fn Clues.are_from(self, unread: [Unread]) -> Bool {
  has_keys_of(@by_key, unread) and has_sections_of(@by_section, @by_key)
}

spec fn has_keys_of(by_key: Map<Key, Size>, unread: [Unread]) -> Bool {
  every key: Key {
    by_key.has(key) == any file in unread { file.legible.has(key) }
  }
}

spec fn has_sections_of(by_section: Map<Text, Size>, by_key: Map<Key, Size>) -> Bool {
  every name: Text {
    by_section.has(name) == any key, _ in by_key { key is :row(owner, _) and owner == name }
  }
}

pub spec fn has_unread_row(name: Str, rows: [Row], unread: [Unread]) -> Bool {
  any file in unread {
    any key in file.legible { figures.is_used(key, name, rows) }
  }
}

// Returns a file that shows one of the section's rows, or a factor that these rows name.
pub fn Clues.file_for(self, name: Str, rows: [Row], unread: [Unread]) -> read Unread? {
  proved require @are_from(unread)
  claim (result is not none) == has_unread_row(name, rows, unread)

  if @by_key.is_empty() { return none }
  if @by_section.get(name) is some(at) { return unread[at] }
  row = try rows.first_where(each => @by_key.has(:factor(each.factor)))
  unread[@by_key[:factor(row.factor)]]
}

fn index_keys(unread: [Unread]) -> Map<Key, Size> {
  claim has_keys_of(result, unread)

  var by_key = Map<Key, Size>()
  for at, file in unread {
    invariant has_keys_of(by_key, unread[..at])

    for key in file.legible { _ = by_key.get_or_insert(key, at) }
  }

  by_key
}

fn index_sections(by_key: Map<Key, Size>) -> Map<Text, Size> {
  claim has_sections_of(result, by_key)

  var by_section = Map<Text, Size>()
  for key, at in by_key {
    if key is :row(section, _) { _ = by_section.get_or_insert(section, at) }
  }

  by_section
}

// A file is known by its rows. One that has none yet could become any source, as when a sync tool
// carries out a rename, unless it's where a source already is.
fn hiding_places(sources: [Source], unread: [Unread], by_key: Map<Key, Size>) -> Map<Size, Size> {
  paths = Set.of(sources.map(source => source.path))
  blank = unread.find_where(file => {
    file.legible.is_empty() and file.obstacle is :being_written and not paths.has(file.path)
  })

  var places = Map<Size, Size>()
  for at, source in sources {
    if not source.is_missing { continue }
    if (source.keys.filter_map(key => by_key.get(key)).min() else blank) is some(file) {
      places[at] = file
    }
  }

  places
}
