// A section's share of a source is the rows and factors that the source gave it. A file that has
// most of a source's rows may have none of one section's share, and for that section the source is
// lost.
import ./catalog { Catalog, Present, Source, has_every_file, has_lost_file }
import ./figures
import ./findings { Signed, has_unread_file, misses_a_file }
import ./readings { Unread }
import ./renames
import ./tables { Key }

// Follows the sources to the files that are there now, and marks what's missing.
pub fn track(edit catalog: Catalog, signed: Map<Text, Signed>, files: [Present], unread: [Unread]) {
  spec before = old catalog.sources
  claim if unread.is_empty() { catalog.is_up_to_date(files) }

  // A section keeps its sources, and doesn't follow one to a changed file that gave it nothing.
  claim every was in before { renames.is_remembered(was, catalog.sources, signed, files) }
  claim every source in catalog.sources { renames.is_inherited(source, before, signed, files) }
  claim every name: Text {
    if has_unread_file(name, before, unread) { has_unread_file(name, catalog.sources, unread) }
  }

  claim every name: Text {
    if has_lost_file(name, before, files) or any_left_with_share(name, before, signed, files) {
      misses_a_file(name, catalog.sources) or has_unread_file(name, catalog.sources, unread)
    }
  }

  claim every name: Text {
    if has_every_file(name, before, files) { not misses_a_file(name, catalog.sources) }
  }

  // A source keeps its path unless some file has one of its rows.
  claim every was in before { keeps_path(was, catalog.sources, files) }

  were_missing = catalog.sources.map(source => source.is_missing)
  renamed = catalog.follow(files, unread)
  spec followed = catalog.sources
  prove every at, was in before {
    was.is_unread(unread)
      or followed[at].is_missing
      or any file in files { followed[at].is_at(file) and file.keys.has_any(was.keys) }
  }

  if renamed.is_empty() { return }
  spare = renames.spare_files(catalog.sources, were_missing, files)
  parts = renames.regroup(catalog.sources, renamed, spare, signed, files)
  shares = lost_shares(renames.replaced(catalog.sources, renamed, spare, files), signed, files)
  prove every at, was in before {
    if was.is_unread(unread) or followed[at].is_missing {
      any part in parts { identical(part, followed[at]) }
    }
  }

  prove every at, was in before { renames.is_remembered(was, parts, signed, files) } by {
    cases renamed.has(at)
  }

  prove every part in parts { renames.is_inherited(part, before, signed, files) }
  prove every share in shares { renames.is_inherited(share, before, signed, files) }
  prove every name: Text {
    if has_unread_file(name, before, unread) { has_unread_file(name, parts, unread) }
  }

  prove every name: Text {
    if has_lost_file(name, before, files) or any_left_with_share(name, before, signed, files) {
      misses_a_file(name, parts)
        or misses_a_file(name, shares)
        or has_unread_file(name, parts, unread)
    }
  }

  spec all_parts = parts
  sources = renames.one_per_file(parts)
  proof renames.joining_changes_nothing(all_parts, sources, before, signed, files, unread)
  catalog.sources = sources + shares
}

spec fn keeps_path(was: Source, sources: [Source], files: [Present]) -> Bool {
  (any source in sources { source.path == was.path })
    or any file in files { file.keys.has_any(was.keys) }
}

// One of the section's sources has left its name, and the section's share of it is in no file.
pub spec fn any_left_with_share(
  name: Str,
  sources: [Source],
  signed: Map<Text, Signed>,
  files: [Present],
) -> Bool {
  signed.get(name) is some(was)
    and any source in sources { source.has_left_with_share(name, was.rows, files) }
}

// The second half of that, which isn't a loss by itself. If the source is still at its name, the
// rows were only removed.
spec fn any_share_in_no_file(
  name: Str,
  sources: [Source],
  signed: Map<Text, Signed>,
  files: [Present],
) -> Bool {
  signed.get(name) is some(was)
    and any source in sources { source.is_share_in_no_file(name, was.rows, files) }
}

// Returns each section's lost share, as a missing source of its own. All these sources have to have
// left their names.
fn lost_shares(sources: [Source], signed: Map<Text, Signed>, files: [Present]) -> List<Source> {
  claim every share in result { share.is_missing and is_part_of(share, sources) }
  claim every name: Text {
    misses_a_file(name, result) == any_share_in_no_file(name, sources, signed, files)
  }

  var shares = List<Source>()
  if sources.is_empty() { return shares }
  remaining = keys_in(files)
  for name, was in signed {
    invariant every share in shares { is_part_of(share, sources) }
    invariant every each: Text {
      misses_a_file(each, shares)
        == (not _rest.has(each) and any_share_in_no_file(each, sources, signed, files))
    }

    factors = renames.factors_of(was.rows)
    spec earlier = shares
    for at, source in sources {
      invariant every share in shares { is_part_of(share, sources) }
      invariant every each: Text {
        misses_a_file(each, shares)
          == (misses_a_file(each, earlier)
            or (each == name
              and any other in sources[..at] { other.is_share_in_no_file(name, was.rows, files) }))
      }

      if not source.sections.has(name) { continue }
      keys = source.keys.filter(key => renames.is_share(key, name, factors))
      prove every key: Key {
        keys.has(key) == (source.keys.has(key) and figures.is_used(key, name, was.rows))
      }

      if keys.is_empty() or remaining.has_any(keys) { continue }
      shares.push(Source {
        path: source.path,
        keys,
        sections: Set.of([Text(name)]),
        is_missing: true,
      })
    }
  }

  shares
}

spec fn is_part_of(share: Source, sources: [Source]) -> Bool {
  every name in share.sections {
    any source in sources { source.path == share.path and source.sections.has(name) }
  }
}

fn keys_in(files: [Present]) -> Set<Key> {
  claim every key: Key {
    result.has(key) == any file in files { file.keys.has(key) }
  }

  var keys = Set<Key>()
  for file in files { keys.add_all(file.keys) }
  keys
}
