// Works out which sections follow a source to a new name, and which have lost it. A file that has
// most of a source's rows may have none of those that one section took from it.
import ./catalog { Catalog, Present, Source }
import ./figures { Row }
import ./findings { Signed, has_unread_file, misses_a_file }
import ./folder { Unread }
import ./tables { Key }

// Follows the sources to the files that are there now, and marks what's missing.
pub fn track(edit known: Catalog, signed: Map<Text, Signed>, files: [Present], unread: [Unread]) {
  spec before = old known.sources
  claim known.remembers(old known) and (if unread.is_empty() { known.is_up_to_date(files) })
  claim every name: Text {
    if has_unread_file(name, before, unread) { has_unread_file(name, known.sources, unread) }
  }

  claim every name: Text {
    if catalog.has_lost_file(name, before, files) or has_lost_share(name, before, signed, files) {
      misses_a_file(name, known.sources) or has_unread_file(name, known.sources, unread)
    }
  }

  claim every name: Text {
    if catalog.has_every_file(name, before, files) { not misses_a_file(name, known.sources) }
  }

  // A source keeps its path unless some file has one of its rows.
  claim every at, was in before {
    known.sources[at].path == was.path or any file in files { file.keys.has_any(was.keys) }
  }

  were_missing = known.sources.map(source => source.is_missing)
  renamed = known.follow(files, unread)
  if renamed.is_empty() { return }
  spare = spare_files(known.sources, were_missing, files)
  factors = signed_factors(signed)
  var parts = List<Source>(), replaced = List<Source>()
  followed = replace(edit known.sources, [])
  for at, found in take followed {
    was = renamed.get(at) else {
      parts.push(found)
      continue
    }

    if spare.get(was.path) is some(index) and files[index].keys.has_any(was.keys) {
      parts.append(divide(was, found, files[index], factors))
    } else if found.keys == was.keys {
      parts.push(found)
    } else {
      parts.push(Source { ..found, sections: users(was, found.keys, factors) })
      replaced.push(was)
    }
  }

  known.sources = one_per_file(parts) + lost_shares(replaced, signed, files)
}

// The source was found under a new name, but has rows under its old one too. Returns the two files,
// each with the sections that rely on it.
fn divide(
  was: Source,
  found: Source,
  left: Present,
  factors: Map<Text, Set<Text>>,
) -> List<Source> {
  following = if is_backup(was, left.keys, found.keys) {
    Set<Text>()
  } else {
    users(was, found.keys.difference(left.keys), factors)
  }

  staying =
    users(was, left.keys.difference(found.keys), factors).union(was.sections.difference(following))
  [
    Source { path: left.path, keys: left.keys, sections: staying },
    Source { ..found, sections: following },
  ]
}

// Drops the sources that no section relies on, and joins any that are now the same file.
fn one_per_file(take parts: List<Source>) -> List<Source> {
  var sources = List<Source>(), positions = Map<Text, Size>()
  for source in take parts {
    if source.sections.is_empty() { continue }
    if source.is_missing {
      sources.push(source)
    } else if positions.get(source.path) is some(at) {
      sources[at].sections.add_all(source.sections)
    } else {
      positions[source.path] = sources.size
      sources.push(source)
    }
  }

  sources
}

// A backup repeats all the rows that an edit kept. If those are few, it's likelier that the source
// was renamed, and that another file has its name.
fn is_backup(source: Source, in_old: Set<Key>, in_new: Set<Key>) -> Bool {
  kept = source.keys.intersection(in_old)
  in_new.has_all(kept) and kept.size * 2 >= min(source.keys.size, in_old.size)
}

// Returns the position of each file that no source has taken, by its path. A source that went
// missing earlier doesn't count, since it only takes what's left over.
fn spare_files(sources: [Source], were_missing: [Bool], files: [Present]) -> Map<Text, Size> {
  var spare = Map<Text, Size>()
  for at, file in files { spare[file.path] = at }
  for at, source in sources {
    if not source.is_missing and not were_missing[at] { _ = spare.swap_remove(source.path) }
  }

  spare
}

// The factors that each section's signed rows name.
fn signed_factors(signed: Map<Text, Signed>) -> Map<Text, Set<Text>> {
  var factors = Map<Text, Set<Text>>()
  for name, was in signed { factors[name] = factors_of(was.rows) }
  factors
}

// Returns the sections that the source gave any of these rows or factors.
fn users(source: Source, keys: Set<Key>, factors: Map<Text, Set<Text>>) -> Set<Text> {
  source.sections.filter(name => {
    factors.get(name) is some(named) and keys.has_any(share_of(source, name, named))
  })
}

pub spec fn has_lost_share(
  name: Str,
  sources: [Source],
  signed: Map<Text, Signed>,
  files: [Present],
) -> Bool {
  signed.get(name) is some(was)
    and any source in sources { source.is_lost_to(name, was.rows, files) }
}

spec fn has_gone_share(
  name: Str,
  sources: [Source],
  signed: Map<Text, Signed>,
  files: [Present],
) -> Bool {
  signed.get(name) is some(was)
    and any source in sources { source.is_share_gone(name, was.rows, files) }
}

// Returns each section's lost share of these sources, as a missing source of its own.
fn lost_shares(sources: [Source], signed: Map<Text, Signed>, files: [Present]) -> List<Source> {
  claim every share in result { share.is_missing }
  claim every name: Text {
    misses_a_file(name, result) == has_gone_share(name, sources, signed, files)
  }

  var shares = List<Source>()
  if sources.is_empty() { return shares }
  remaining = keys_in(files)
  for name, was in signed {
    invariant every each: Text {
      misses_a_file(each, shares)
        == (not _rest.has(each) and has_gone_share(each, sources, signed, files))
    }

    factors = factors_of(was.rows)
    spec earlier = shares
    for at, source in sources {
      invariant every each: Text {
        misses_a_file(each, shares)
          == (misses_a_file(each, earlier)
            or (each == name
              and any other in sources[..at] { other.is_share_gone(name, was.rows, files) }))
      }

      if not source.sections.has(name) { continue }
      keys = share_of(source, name, factors)
      prove every key: Key {
        keys.has(key) == (source.keys.has(key) and figures.is_used(key, name, was.rows))
      }

      if keys.is_empty() or remaining.has_any(keys) { continue }
      shares.push(Source {
        path: source.path,
        keys,
        sections: Set.of([Text(name)]),
        is_missing: true,
      })
    }
  }

  shares
}

fn keys_in(files: [Present]) -> Set<Key> {
  claim every key: Key {
    result.has(key) == any file in files { file.keys.has(key) }
  }

  var keys = Set<Key>()
  for file in files { keys.add_all(file.keys) }
  keys
}

fn factors_of(rows: [Row]) -> Set<Text> {
  claim every name: Text {
    result.has(name) == any row in rows { row.factor == name }
  }

  Set.of(rows.map(row => row.factor))
}

fn share_of(source: Source, section: Str, factors: Set<Text>) -> Set<Key> {
  source.keys.filter(key => match key {
    :row(owner, _) => owner == section
    :factor(name) => factors.has(name)
  })
}
