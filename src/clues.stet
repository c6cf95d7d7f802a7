// What the files that couldn't be read still show. It's worked out once for a whole check, since
// there may be thousands of sections, sources and such files.
import ./catalog { Source }
import ./folder { Unread }
import ./tables { Key }

// Files and sources are given by their positions. `hiding_places` has the unread file that each
// missing source may turn out to be, under a new name.
pub type Clues { pub readonly hiding_places: Map<Size, Size> }

pub fn Clues.new(sources: [Source], unread: [Unread]) -> Clues {
  var shown_by = Map<Key, Size>()
  for at, file in unread {
    for key in file.legible { _ = shown_by.get_or_insert(key, at) }
  }

  Clues { hiding_places: hiding_places(sources, unread, shown_by) }
}

// A file is known by its rows. One that has none yet could become any source, as when a sync tool
// carries out a rename, unless it's where a source already is.
fn hiding_places(sources: [Source], unread: [Unread], shown_by: Map<Key, Size>) -> Map<Size, Size> {
  paths = Set.of(sources.map(source => source.path))
  blank = unread.find_where(file => {
    file.legible.is_empty() and file.obstacle is :being_written and not paths.has(file.path)
  })

  var places = Map<Size, Size>()
  for at, source in sources {
    if not source.is_missing { continue }
    if (source.keys.filter_map(key => shown_by.get(key)).min() else blank) is some(file) {
      places[at] = file
    }
  }

  places
}
