// A file at a source's path that has no headings may be that source, or may have taken its name. A
// trial check on a copy of the catalog tells which. This is step 2 in tracking.stet.
part of audit

// Decides what each file is that's at a source's path and has no headings. Either it's that source,
// and can't be read, or the source has moved away, and it's a file that isn't used.
pub fn Audit.identify(self, take reading: Reading) -> Reading {
  spec given = old reading
  claim identical(result.tables, given.tables) and identical(result.traces, given.traces)
  claim every file in result.unread { given.unread.has(file) }

  // A file stays unread unless it has no headings, and some table has a row of each source that was
  // at its path.
  claim every file in given.unread {
    if not file.has_lost_headings() or @has_lost_source_at(file.path, given.files()) {
      result.unread.has(file)
    }
  }

  // A warning only goes if its file is unread.
  claim every warning in given.warnings {
    result.warnings.has(warning)
      or (warning is :not_a_table(path, _) and any file in result.unread { file.path == path })
  }

  if not reading.unread.any(file => file.has_lost_headings()) { return reading }
  unmoved = @unmoved_sources(reading)
  reading.unread.retain(file => not file.has_lost_headings() or unmoved.has(file.path))
  reading.warnings.retain(each => not (each is :not_a_table(path, _) and unmoved.has(path)))
  reading
}

spec fn Audit.has_lost_source_at(self, path: Str, files: [Present]) -> Bool {
  any source in @catalog.sources {
    source.path == path and every file in files { not file.keys.has_any(source.keys) }
  }
}

// Tries a check without the files that have no headings, and returns the paths of those that it
// can't do without.
fn Audit.unmoved_sources(self, reading: Reading) -> Set<Text> {
  claim every path in result {
    any file in reading.unread { file.path == path }
  }

  claim every file in reading.unread {
    if file.has_lost_headings() and @has_lost_source_at(file.path, reading.files()) {
      result.has(file.path)
    }
  }

  unread = reading.unread.filter(file => not file.has_lost_headings())
  var followed = @catalog
  tracking.track(edit followed, @signed, reading.files(), unread)
  paths = followed.paths()
  sorted = @only_sorted(reading, followed, unread)
  Set.of(reading.unread.filter_map(file => {
    if file.has_lost_headings() and (paths.has(file.path) or sorted.has(file.path)) {
      file.path
    } else {
      none
    }
  }))
}

// A source that was followed to another name may only have been sorted, with an old copy nearby.
// That mustn't cost a sign-off, so this returns its path unless the copy leaves all its sections
// reviewed.
fn Audit.only_sorted(self, reading: Reading, followed: Catalog, unread: [Unread]) -> Set<Text> {
  paths = followed.paths()
  var shown = Map<Text, Set<Key>>(), sorted = Set<Text>()
  for file in reading.unread {
    if file.obstacle is :lost_headings(true) and not paths.has(file.path) {
      shown[file.path] = file.legible
    }
  }

  if shown.is_empty() { return sorted }
  found = assess_all(@signed, figures.work_out(reading.tables), followed.sources, unread)
  states = Map.of(found, finding => (finding.section, finding.state))
  for source in @catalog.sources {
    keys = shown.get(source.path) else continue
    if keys.has_any(source.keys) and source.sections.any(name => states.get(name) != :reviewed) {
      sorted.add(source.path)
    }
  }

  sorted
}
