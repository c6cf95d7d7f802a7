// A section's share of a source is the rows and factors that the source gave it. A file that has
// most of a source's rows may have none of one section's share, and for that section the source is
// lost.
import ./catalog { Present, Source }
import ./figures
import ./findings { Signed, misses_a_file }
import ./renames
import ./tables { Key }

// One of the section's sources has left its name, and the section's share of it is in no file.
pub spec fn any_left_with_share(
  name: Str,
  sources: [Source],
  signed: Map<Text, Signed>,
  files: [Present],
) -> Bool {
  signed.get(name) is some(was)
    and any source in sources { source.has_left_with_share(name, was.rows, files) }
}

// The second half of that, which isn't a loss by itself. If the source is still at its name, the
// rows were only removed.
spec fn any_share_in_no_file(
  name: Str,
  sources: [Source],
  signed: Map<Text, Signed>,
  files: [Present],
) -> Bool {
  signed.get(name) is some(was)
    and any source in sources { source.is_share_in_no_file(name, was.rows, files) }
}

// Returns each section's lost share, as a missing source of its own. All these sources have to have
// left their names.
pub fn lost_shares(sources: [Source], signed: Map<Text, Signed>, files: [Present]) -> List<Source> {
  claim every share in result { share.is_missing and is_part_of(share, sources) }
  claim every name: Text {
    misses_a_file(name, result) == any_share_in_no_file(name, sources, signed, files)
  }

  var shares = List<Source>()
  if sources.is_empty() { return shares }
  remaining = keys_in(files)
  for name, was in signed {
    invariant every share in shares { is_part_of(share, sources) }
    invariant every each: Text {
      misses_a_file(each, shares)
        == (not _rest.has(each) and any_share_in_no_file(each, sources, signed, files))
    }

    factors = renames.factors_of(was.rows)
    spec earlier = shares
    for at, source in sources {
      invariant every share in shares { is_part_of(share, sources) }
      invariant every each: Text {
        misses_a_file(each, shares)
          == (misses_a_file(each, earlier)
            or (each == name
              and any other in sources[..at] { other.is_share_in_no_file(name, was.rows, files) }))
      }

      if not source.sections.has(name) { continue }
      keys = source.keys.filter(key => renames.is_share(key, name, factors))
      prove every key: Key {
        keys.has(key) == (source.keys.has(key) and figures.is_used(key, name, was.rows))
      }

      if keys.is_empty() or remaining.has_any(keys) { continue }
      shares.push(Source {
        path: source.path,
        keys,
        sections: Set.of([Text(name)]),
        is_missing: true,
      })
    }
  }

  shares
}

spec fn is_part_of(share: Source, sources: [Source]) -> Bool {
  every name in share.sections {
    any source in sources { source.path == share.path and source.sections.has(name) }
  }
}

fn keys_in(files: [Present]) -> Set<Key> {
  claim every key: Key {
    result.has(key) == any file in files { file.keys.has(key) }
  }

  var keys = Set<Key>()
  for file in files { keys.add_all(file.keys) }
  keys
}
