// Works out which sections have lost a source. A file that has most of a source's rows may have
// none of those that one section took from it, and for that section the source is lost.
import ./catalog { Catalog, Present, Source }
import ./figures { Row }
import ./findings { Signed, has_unread_file, misses_a_file }
import ./folder { Unread }
import ./tables { Key }

// Follows the sources to the files that are there now, and marks what's missing.
pub fn track(edit known: Catalog, signed: Map<Text, Signed>, files: [Present], unread: [Unread]) {
  spec before = old known.sources
  claim known.remembers(old known) and (if unread.is_empty() { known.is_up_to_date(files) })
  claim every name: Text {
    if has_unread_file(name, before, unread) { has_unread_file(name, known.sources, unread) }
  }

  claim every name: Text {
    if catalog.has_lost_file(name, before, files) or has_lost_share(name, before, signed, files) {
      misses_a_file(name, known.sources) or has_unread_file(name, known.sources, unread)
    }
  }

  claim every name: Text {
    if catalog.has_every_file(name, before, files) { not misses_a_file(name, known.sources) }
  }

  // A source keeps its path unless some file has one of its rows.
  claim every at, was in before {
    known.sources[at].path == was.path or any file in files { file.keys.has_any(was.keys) }
  }

  replaced = known.follow(files, unread)
  known.sources.append(lost_shares(replaced, signed, files))
}

pub spec fn has_lost_share(
  name: Str,
  sources: [Source],
  signed: Map<Text, Signed>,
  files: [Present],
) -> Bool {
  signed.get(name) is some(was)
    and any source in sources { source.is_lost_to(name, was.rows, files) }
}

// Returns each section's lost share of these sources, as a missing source of its own.
fn lost_shares(sources: [Source], signed: Map<Text, Signed>, files: [Present]) -> List<Source> {
  claim every share in result { share.is_missing }
  claim every name: Text {
    misses_a_file(name, result) == has_lost_share(name, sources, signed, files)
  }

  var shares = List<Source>()
  if sources.is_empty() { return shares }
  paths = Set.of(files.map(file => file.path))
  remaining = keys_in(files)
  for name, was in signed {
    invariant every each: Text {
      misses_a_file(each, shares)
        == (not _rest.has(each) and has_lost_share(each, sources, signed, files))
    }

    factors = factors_of(was.rows)
    spec earlier = shares
    for at, source in sources {
      invariant every each: Text {
        misses_a_file(each, shares)
          == (misses_a_file(each, earlier)
            or (each == name
              and any other in sources[..at] { other.is_lost_to(name, was.rows, files) }))
      }

      if not source.sections.has(name) or paths.has(source.path) { continue }
      keys = share_of(source, name, factors)
      prove every key: Key {
        keys.has(key) == (source.keys.has(key) and figures.is_used(key, name, was.rows))
      }

      if keys.is_empty() or remaining.has_any(keys) { continue }
      shares.push(Source {
        path: source.path,
        keys,
        sections: Set.of([Text(name)]),
        is_missing: true,
      })
    }
  }

  shares
}

fn keys_in(files: [Present]) -> Set<Key> {
  claim every key: Key {
    result.has(key) == any file in files { file.keys.has(key) }
  }

  var keys = Set<Key>()
  for file in files { keys.add_all(file.keys) }
  keys
}

fn factors_of(rows: [Row]) -> Set<Text> {
  claim every name: Text {
    result.has(name) == any row in rows { row.factor == name }
  }

  Set.of(rows.map(row => row.factor))
}

fn share_of(source: Source, section: Str, factors: Set<Text>) -> Set<Key> {
  source.keys.filter(key => match key {
    :row(owner, _) => owner == section
    :factor(name) => factors.has(name)
  })
}
