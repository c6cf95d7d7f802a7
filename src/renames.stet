// Decides which sections follow a source that's been found under a new name. It may only have been
// split, or edited beside a backup, and a section mustn't rely on a file that gave it nothing.
import ./catalog { Present, Source }
import ./figures { Row }
import ./findings { Signed, has_unread_file, misses_a_file }
import ./readings { Unread }
import ./tables { Key }

// Puts each renamed source's heirs in its place. `renamed` has those sources as they were before.
pub fn regroup(
  sources: [Source],
  renamed: Map<Size, Source>,
  spare: Map<Text, Size>,
  signed: Map<Text, Signed>,
  files: [Present],
) -> List<Source> {
  proved require has_positions(spare, files)
  proved require every at, was in renamed {
    at < sources.size and is_found_as(was, sources[at], files)
  }

  claim every at, found in sources {
    if renamed.get(at) is some(was) {
      is_remembered(was, result, signed, files)
    } else {
      any source in result { identical(source, found) }
    }
  }

  claim every source in result {
    any at, found in sources {
      if renamed.get(at) is some(was) {
        is_heir(source, was, signed, files)
      } else {
        identical(source, found)
      }
    }
  }

  factors = signed_factors(signed)
  var regrouped = List<Source>()
  for at, found in sources {
    if renamed.get(at) is some(was) {
      regrouped.append(heirs(was, found, spare, files, factors))
    } else {
      regrouped.push(found)
    }
  }

  regrouped
}

// Returns the files that a renamed source has become, each with the sections that rely on it.
fn heirs(
  was: Source,
  found: Source,
  spare: Map<Text, Size>,
  files: [Present],
  factors: Map<Text, Set<Text>>,
) -> List<Source> {
  proved require has_positions(spare, files) and is_found_as(was, found, files)
  claim every signed: Map<Text, Signed> {
    if are_factors_of(factors, signed) {
      is_remembered(was, result, signed, files)
        and every heir in result { is_heir(heir, was, signed, files) }
    }
  }

  var sources: List<Source> = [found]
  if remnant(was, spare, files) is some(left) {
    (staying, following) = divide(was, left.keys, found.keys, factors)
    sources[0].sections = following
    sources.push(Source { path: left.path, keys: left.keys, sections: staying })
  } else if found.keys != was.keys {
    sources[0].sections = users(was, found.keys, factors)
  }

  sources.retain(source => not source.sections.is_empty())
  sources
}

// What's left of a renamed source at its old name.
fn remnant(was: Source, spare: Map<Text, Size>, files: [Present]) -> read Present? {
  file = files[try spare.get(was.path)]
  if file.keys.has_any(was.keys) { file } else { none }
}

// The source has rows under both its old name and a new one. Returns the sections that rely on
// each.
fn divide(
  source: Source,
  in_old: Set<Key>,
  in_new: Set<Key>,
  factors: Map<Text, Set<Text>>,
) -> (Set<Text>, Set<Text>) {
  if is_backup(source, in_old, in_new) { return (source.sections, Set()) }
  following = users(source, in_new.difference(in_old), factors)
  staying = users(source, in_old.difference(in_new), factors)
  (staying.union(source.sections.difference(following)), following)
}

// A backup repeats all the rows that an edit kept. If those are few, it's likelier that the source
// was renamed, and that another file has its name.
fn is_backup(source: Source, in_old: Set<Key>, in_new: Set<Key>) -> Bool {
  kept = source.keys.intersection(in_old)
  in_new.has_all(kept) and kept.size * 2 >= min(source.keys.size, in_old.size)
}

// Returns the sections that the source gave any of these rows or factors.
fn users(source: Source, keys: Set<Key>, factors: Map<Text, Set<Text>>) -> Set<Text> {
  claim every signed: Map<Text, Signed>, name: Text {
    if are_factors_of(factors, signed) {
      result.has(name) == (source.sections.has(name) and gave(source, keys, name, signed))
    }
  }

  given = source.keys.intersection(keys)
  source.sections.filter(
    name => factors.get(name) is some(named) and given.any(key => is_share(key, name, named))
  )
}

// Returns the sources that have left their names and changed too, as they were before.
pub fn replaced(
  sources: [Source],
  renamed: Map<Size, Source>,
  spare: Map<Text, Size>,
  files: [Present],
) -> List<Source> {
  proved require has_positions(spare, files)
  claim every each in result {
    any at, was in renamed {
      identical(each, was) and at < sources.size and sources[at].keys != was.keys
    }
  }

  claim every at, was in renamed {
    if at < sources.size and sources[at].keys != was.keys and was.has_left(files) {
      any each in result { identical(each, was) }
    }
  }

  var found = List<Source>()
  for at, was in renamed {
    if sources[at].keys != was.keys and remnant(was, spare, files) is none { found.push(was) }
  }

  found
}

// Returns the position of each file that no source has taken, by its path. A source that went
// missing earlier doesn't count, since it only takes what's left over.
pub fn spare_files(sources: [Source], were_missing: [Bool], files: [Present]) -> Map<Text, Size> {
  claim has_positions(result, files)

  var spare = Map<Text, Size>()
  for at, file in files { spare[file.path] = at }
  for at, source in sources {
    if not source.is_missing and not were_missing[at] { _ = spare.swap_remove(source.path) }
  }

  spare
}

// A source that went missing earlier may have taken the file that another has now stayed with. This
// makes them one, or the next check would miss one of them.
pub fn one_per_file(take separate: List<Source>) -> List<Source> {
  claim are_joined(old separate, result)

  var sources = List<Source>(), positions = Map<Text, Size>()
  for done, source in take separate {
    invariant are_joined((old separate)[..done], sources)
    invariant every path, at in positions {
      at < sources.size and sources[at].path == path and not sources[at].is_missing
    }

    if source.is_missing {
      sources.push(source)
    } else if positions.get(source.path) is some(at) {
      sources[at].sections.add_all(source.sections)
    } else {
      positions[source.path] = sources.size
      sources.push(source)
    }
  }

  sources
}

// The factors that each section's signed rows name.
fn signed_factors(signed: Map<Text, Signed>) -> Map<Text, Set<Text>> {
  claim are_factors_of(result, signed)

  var factors = Map<Text, Set<Text>>()
  for name, was in signed { factors[name] = factors_of(was.rows) }
  factors
}

pub fn factors_of(rows: [Row]) -> Set<Text> {
  claim every name: Text {
    result.has(name) == any row in rows { row.factor == name }
  }

  Set.of(rows.map(row => row.factor))
}

pub fn is_share(key: Key, section: Str, factors: Set<Text>) -> Bool {
  match key {
    :row(owner, _) => owner == section
    :factor(name) => factors.has(name)
  }
}

// Each of its sections still relies on the source, or on a file that has some of its rows. One may
// stop only if those have gone to a changed file, which has none that the section took.
pub spec fn is_remembered(
  was: Source,
  sources: [Source],
  signed: Map<Text, Signed>,
  files: [Present],
) -> Bool {
  every name in was.sections {
    (any source in sources {
      source.sections.has(name) and leads_to(was, source.path, name, signed, files)
    })
      or any file in files {
        file.path != was.path
          and file.keys != was.keys
          and file.keys.has_any(was.keys)
          and not gave(was, file.keys, name, signed)
      }
  }
}

pub spec fn is_inherited(
  source: Source,
  before: [Source],
  signed: Map<Text, Signed>,
  files: [Present],
) -> Bool {
  every name in source.sections {
    any was in before { leads_to(was, source.path, name, signed, files) }
  }
}

// The section relied on the source. The path is the source's own, or that of a file that has just
// its rows, or something that it gave the section.
pub spec fn leads_to(
  was: Source,
  path: Str,
  name: Str,
  signed: Map<Text, Signed>,
  files: [Present],
) -> Bool {
  was.sections.has(name)
    and (path == was.path or any file in files {
      file.path == path and (file.keys == was.keys or gave(was, file.keys, name, signed))
    })
}

spec fn gave(source: Source, keys: Set<Key>, name: Str, signed: Map<Text, Signed>) -> Bool {
  signed.get(name) is some(was) and source.has_share_in(keys, name, was.rows)
}

spec fn is_found_as(was: Source, found: Source, files: [Present]) -> Bool {
  identical(found.sections, was.sections)
    and found.path != was.path
    and any file in files { found.is_at(file) and file.keys.has_any(was.keys) }
}

spec fn is_heir(heir: Source, was: Source, signed: Map<Text, Signed>, files: [Present]) -> Bool {
  (any file in files { heir.is_at(file) })
    and every name in heir.sections { leads_to(was, heir.path, name, signed, files) }
}

spec fn has_positions(spare: Map<Text, Size>, files: [Present]) -> Bool {
  every path, at in spare { at < files.size and files[at].path == path }
}

spec fn are_factors_of(factors: Map<Text, Set<Text>>, signed: Map<Text, Signed>) -> Bool {
  (every name: Text { factors.has(name) == signed.has(name) }) and every name, was in signed {
    factors.get(name) is some(named) and every factor: Text {
      named.has(factor) == any row in was.rows { row.factor == factor }
    }
  }
}

spec fn are_joined(separate: [Source], sources: [Source]) -> Bool {
  has_sections_of(sources, separate)
    and has_sections_of(separate, sources)
    and (every each in separate {
      any source in sources { source.path == each.path }
    })
    and every source in sources {
      any each in separate { source.is_same_file(each) }
    }
}

spec fn has_sections_of(sources: [Source], others: [Source]) -> Bool {
  every other in others {
    every name in other.sections {
      any source in sources {
        source.path == other.path
          and source.is_missing == other.is_missing
          and source.sections.has(name)
      }
    }
  }
}

pub proof fn joining_changes_nothing(
  separate: [Source],
  sources: [Source],
  before: [Source],
  signed: Map<Text, Signed>,
  files: [Present],
  unread: [Unread],
) {
  require are_joined(separate, sources)
  claim every was in before {
    if is_remembered(was, separate, signed, files) { is_remembered(was, sources, signed, files) }
  }

  claim if (every each in separate { is_inherited(each, before, signed, files) }) {
    every source in sources { is_inherited(source, before, signed, files) }
  }

  claim every name: Text {
    misses_a_file(name, sources) == misses_a_file(name, separate)
  }

  claim every name: Text {
    has_unread_file(name, sources, unread) == has_unread_file(name, separate, unread)
  }
}
