// Remembers which files each signed section relies on, and follows them by the rows that they hold.
// Names can't tell a rename from a loss. Nor can inodes, which change at each save by an editor and
// are reused after a removal. tracking.stet gives the steps of following one, in order.
part matching

import ./figures { Row }
import ./readings { Unread }
import ./tables { Key, Table }

// A file that signed sections rely on, as it was when it was last found.
pub data Source { path: Text, keys: Set<Key>, sections: Set<Text>, is_missing: Bool = false }

pub fn Source.is_unread(self, unread: [Unread]) -> Bool { unread.any(file => file.covers(@path)) }

// A file that's there now.
pub data Present { path: Text, keys: Set<Key> }

pub spec fn Source.is_at(self, file: Present) -> Bool {
  not @is_missing and @path == file.path and identical(@keys, file.keys)
}

pub fn present(table: Table, traces: Set<Key>) -> Present {
  claim result.path == table.path
  claim every key: Key {
    result.keys.has(key) == (tables.holds(table.activities, table.factors, key) or traces.has(key))
  }

  Present { path: table.path, keys: table.keys().union(traces) }
}

pub data Catalog { sources: List<Source> = [] }

// Where each source was when it was last found.
pub fn Catalog.paths(self) -> Set<Text> {
  claim every source in @sources { result.has(source.path) }

  Set.of(@sources.map(source => source.path))
}

// The rows of the sources that were last found at this path.
pub fn Catalog.keys_at(self, path: Str) -> Set<Key> {
  var keys = Set<Key>()
  for source in @sources {
    if source.path == path { keys.add_all(source.keys) }
  }

  keys
}

// The source isn't missing, and no other that's still there has just the same keys.
pub spec fn is_distinct(sources: [Source], at: Int) -> Bool {
  0 <= at < sources.size
    and not sources[at].is_missing
    and not sources[at].keys.is_empty()
    and every other in 0..sources.size {
      other == at or sources[other].is_missing or sources[other].keys != sources[at].keys
    }
}

// The section relies on a source whose rows are in none of the files.
pub spec fn has_lost_file(section: Str, sources: [Source], files: [Present]) -> Bool {
  any source in sources {
    source.sections.has(section) and every file in files { not file.keys.has_any(source.keys) }
  }
}

// The source has gone, and so has all that it gave the section, whatever became of its other rows.
pub spec fn Source.has_left_with_share(
  self,
  section: Str,
  signed: [Row],
  files: [Present],
) -> Bool {
  @has_left(files) and @is_share_in_no_file(section, signed, files)
}

// A table at its path that has none of its rows isn't the source.
pub spec fn Source.has_left(self, files: [Present]) -> Bool {
  every file in files { file.path != @path or not file.keys.has_any(@keys) }
}

pub spec fn Source.is_share_in_no_file(
  self,
  section: Str,
  signed: [Row],
  files: [Present],
) -> Bool {
  @sections.has(section)
    and (any key in @keys { figures.is_used(key, section, signed) })
    and every file in files { not @has_share_in(file.keys, section, signed) }
}

// One of these is a row or a factor that the source gave the section.
pub spec fn Source.has_share_in(self, keys: Set<Key>, section: Str, signed: [Row]) -> Bool {
  any key in @keys { figures.is_used(key, section, signed) and keys.has(key) }
}

// Each of the section's sources is there with just the rows that it had, under any name.
pub spec fn has_every_file(section: Str, sources: [Source], files: [Present]) -> Bool {
  every at, source in sources {
    if source.sections.has(section) {
      is_distinct(sources, at) and any file in files { file.keys == source.keys }
    }
  }
}

// Finds each source among the files that are there now, or marks it as missing. One that
// can't be read at its own path hasn't gone, so it's left as it was, and no copy takes its place.
// Returns those that were found under another name, by position, as they were before.
pub fn Catalog.follow(edit self, files: [Present], unread: [Unread]) -> Map<Size, Source> {
  // No section stops relying on a source because it has changed or gone.
  claim @sources.size == old @sources.size
  claim every at in 0..@sources.size {
    identical(@sources[at].sections, (old @sources)[at].sections)
  }

  // Any other source is missing unless some file still holds one of its rows.
  claim every at, was in old @sources {
    if was.is_unread(unread) {
      identical(@sources[at], was)
    } else {
      @sources[at].is_missing or any file in files { file.keys.has_any(was.keys) }
    }
  }

  claim every at, was in old @sources {
    if @sources[at].is_missing { @sources[at].path == was.path }
  }

  // A source that's found takes its file's name and rows, and no two take the same file.
  claim every at, was in old @sources {
    was.is_unread(unread)
      or @sources[at].is_missing
      or any file in files { @sources[at].is_at(file) and file.keys.has_any(was.keys) }
  }

  claim if files.all_distinct(file => file.path) {
    every at, was in old @sources {
      every earlier in 0..at {
        was.is_unread(unread)
          or (old @sources)[earlier].is_unread(unread)
          or @sources[at].is_missing
          or @sources[earlier].is_missing
          or @sources[at].path != @sources[earlier].path
      }
    }
  }

  // A file that's only renamed or sorted is found, whatever has happened to the others.
  claim every at, was in old @sources {
    if is_distinct(old @sources, at) and any file in files { file.keys == was.keys } {
      not @sources[at].is_missing and @sources[at].keys == was.keys
    }
  }

  claim every at, was in result {
    at < @sources.size and identical(was, (old @sources)[at]) and @sources[at].path != was.path
  }

  claim every at, was in old @sources { @sources[at].path == was.path or result.has(at) }

  is_unread = @sources.map(source => source.is_unread(unread))
  found = assign(@sources, files, candidates(@sources, files), is_unread)
  var renamed = Map<Size, Source>()
  for at, edit source in @sources {
    if is_unread[at] { continue }
    if found[at] is some(index) {
      file = files[index]
      if file.path != source.path { renamed[at] = source }
      source.path = file.path
      source.keys = file.keys
    }

    source.is_missing = found[at] is none
  }

  renamed
}

pub spec fn is_behind(path: Str, rows: [Row]) -> Bool {
  any row in rows { row.place.path == path or row.factor_place.path == path }
}

pub spec fn Catalog.relies_on(self, section: Str, path: Str) -> Bool {
  any source in @sources {
    source.path == path and not source.is_missing and source.sections.has(section)
  }
}

// The section relies on each file behind its rows, apart from one that repeats a source's rows.
pub spec fn Catalog.covers(self, section: Str, rows: [Row], files: [Present]) -> Bool {
  every file in files {
    if is_behind(file.path, rows) and not @relies_on(section, file.path) {
      any source in @sources {
        not source.is_missing and source.path != file.path and source.keys.has_any(file.keys)
      }
    }
  }
}

// No section has stopped relying on a source.
pub spec fn Catalog.remembers(self, before: Catalog) -> Bool {
  @sources.size >= before.sources.size and every at, was in before.sources {
    every name in was.sections { @sources[at].sections.has(name) }
  }
}

pub spec fn Catalog.is_up_to_date(self, files: [Present]) -> Bool {
  every source in @sources {
    source.is_missing or any file in files { source.is_at(file) }
  }
}

// More sections may rely on a source, and some of the files may have become sources.
pub spec fn Catalog.only_adds_to(self, before: Catalog, files: [Present]) -> Bool {
  @remembers(before) and every at, source in @sources {
    if at < before.sources.size {
      source.is_same_file(before.sources[at])
        and (not source.is_missing
          or every name in source.sections { before.sources[at].sections.has(name) })
    } else {
      any file in files { source.is_at(file) }
    }
  }
}

pub spec fn Source.is_same_file(self, other: Source) -> Bool {
  @path == other.path and identical(@keys, other.keys) and @is_missing == other.is_missing
}

// It's the same source, and at most one more section relies on it.
spec fn Source.extends(self, was: Source, section: Str) -> Bool {
  @is_same_file(was)
    and (every name in was.sections { @sections.has(name) })
    and every name in @sections { name == section or was.sections.has(name) }
}

// Records that the section relies on the files behind these rows, as well as on its earlier ones.
pub fn Catalog.rely(edit self, section: Str, rows: [Row], files: [Present]) {
  claim every file in files {
    if is_behind(file.path, rows) { @relies_on(section, file.path) }
  }

  // No source is dropped or moved, and no other section's sources change.
  claim @sources.size >= old @sources.size
  claim every at, was in old @sources { @sources[at].extends(was, section) }

  // Nothing else is recorded, so losing another file costs the section nothing.
  claim every at, source in @sources {
    if at >= old @sources.size {
      is_behind(source.path, rows)
        and (every name in source.sections { name == section })
        and any file in files { source.is_at(file) }
    } else if source.sections.has(section) and not (old @sources)[at].sections.has(section) {
      not source.is_missing and is_behind(source.path, rows)
    }
  }

  var paths = Set<Text>()
  for at, row in rows {
    invariant every path: Text { paths.has(path) == is_behind(path, rows[..at]) }

    paths.add(row.place.path)
    paths.add(row.factor_place.path)
  }

  for edit source in @sources {
    invariant every path: Text {
      if paths.has(path) { is_behind(path, rows) }
    }

    if not source.is_missing and paths.swap_remove(source.path) { source.sections.add(section) }
  }

  for at, file in files {
    invariant every path: Text {
      if is_behind(path, rows) and not paths.has(path) { @relies_on(section, path) }
    }

    invariant every each in files[..at] {
      if is_behind(each.path, rows) { @relies_on(section, each.path) }
    }

    if not paths.has(file.path) { continue }
    @sources.push(Source { path: file.path, keys: file.keys, sections: Set.of([Text(section)]) })
  }
}

pub spec fn Catalog.is_draft(self, file: Present) -> Bool {
  (every source in @sources { source.is_missing or source.path != file.path })
    and any source in @sources { not source.is_missing and source.keys.has_any(file.keys) }
}

// Leaves out each new file that repeats a source's rows. It may be a draft that's about to replace
// that source, and if both were relied on, one of them would then be lost.
pub fn Catalog.drop_drafts(self, edit files: List<Present>) {
  claim every file in old files {
    @is_draft(file) or any kept in files { identical(kept, file) }
  }

  claim every kept in files {
    not @is_draft(kept) and any file in old files { identical(kept, file) }
  }

  var paths = Set<Text>(), keys = Set<Key>()
  for at, source in @sources {
    invariant every path: Text {
      paths.has(path) == any each in @sources[..at] { not each.is_missing and each.path == path }
    }

    invariant every key: Key {
      keys.has(key) == any each in @sources[..at] { not each.is_missing and each.keys.has(key) }
    }

    if source.is_missing { continue }
    paths.add(source.path)
    keys.add_all(source.keys)
  }

  files.retain(file => paths.has(file.path) or not file.keys.any(key => keys.has(key)))
}

// Forgets what the section relied on, as a new sign-off does.
pub fn Catalog.release(edit self, section: Str) {
  claim every source in @sources { not source.sections.has(section) }
  claim every was in old @sources {
    every other in was.sections {
      other == section or any source in @sources { was.extends(source, section) }
    }
  }

  for edit source in @sources { _ = source.sections.swap_remove(section) }
  @sources.retain(source => not source.sections.is_empty())
}
