// Decides which of the files that are there now is which source.
part of catalog

// The reasons to think that a file is a source, with the best first.
type Likeness = same_rows | most_rows_and_name | most_rows | some_rows_and_name

data Candidate { source: Size, file: Size, likeness: Likeness, common: Int }

fn likeness(source: Source, file: Present, common: Int) -> Likeness? {
  has_same_name = source.path == file.path
  if common == source.keys.size and common == file.keys.size { return :same_rows }
  if common * 2 > source.keys.size {
    return if has_same_name { :most_rows_and_name } else { :most_rows }
  }

  if has_same_name { :some_rows_and_name } else { none }
}

// Returns the positions of the sources that have each key.
fn holders_of(sources: [Source]) -> Map<Key, List<Size>> {
  claim lists_holders(result, sources)

  var holders = Map<Key, List<Size>>()
  for at, source in sources {
    invariant lists_holders(holders, sources[..at])

    for key in source.keys {
      invariant every each: Key, other: Size {
        times_listed(holders, each, other)
          == if other < at and sources[other].keys.has(each)
              or other == at and source.keys.has(each) and not _rest.has(each) {
                1
              } else {
                0
              }
      }

      holders.get_or_insert(key, []).push(at)
    }
  }

  holders
}

spec fn times_listed(holders: Map<Key, List<Size>>, key: Key, at: Int) -> Int {
  if holders.get(key) is some(listed) { listed.count(each => each == at) } else { 0 }
}

spec fn lists_holders(holders: Map<Key, List<Size>>, sources: [Source]) -> Bool {
  every key: Key, at: Size {
    times_listed(holders, key, at)
      == if at < sources.size and sources[at].keys.has(key) { 1 } else { 0 }
  }
}

// Counts the keys that the file has in common with each source that has any.
fn count_common(holders: Map<Key, List<Size>>, file: Present) -> Map<Size, Int> {
  claim every at: Size {
    (result.get(at) else 0) == times_held(holders, file.keys.keys(), at)
  }

  claim every _, count in result { count > 0 }

  var common = Map<Size, Int>()
  for done in 0..file.keys.size {
    invariant every at: Size {
      (common.get(at) else 0) == times_held(holders, file.keys.keys()[..done], at)
    }

    invariant every _, count in common { count > 0 }

    listed = holders.get(file.keys.key_at(done)) else continue
    for index, at in listed {
      invariant every other: Size {
        (common.get(other) else 0)
          == times_held(holders, file.keys.keys()[..done], other)
            + listed[..index].count(each => each == other)
      }

      invariant every _, count in common { count > 0 }

      common.get_or_insert(at, 0) += 1
    }
  }

  common
}

spec fn times_held(holders: Map<Key, List<Size>>, keys: [Key], at: Int) -> Int {
  keys.sum(key => times_listed(holders, key, at))
}

proof fn counts_common_keys(
  holders: Map<Key, List<Size>>,
  sources: [Source],
  keys: [Key],
  at: Size,
) {
  require lists_holders(holders, sources)
  claim times_held(holders, keys, at)
    == if at < sources.size { keys.count(key => sources[at].keys.has(key)) } else { 0 }
}

// Returns each source that the file could be.
fn candidates_for(
  sources: [Source],
  holders: Map<Key, List<Size>>,
  file: Present,
  index: Size,
) -> List<Candidate> {
  proved require lists_holders(holders, sources)
  claim every pair in result {
    pair.file == index
      and pair.source < sources.size
      and (pair.likeness != :same_rows or file.keys == sources[pair.source].keys)
  }

  claim every at in 0..sources.size {
    if file.keys == sources[at].keys and not sources[at].keys.is_empty() {
      any pair in result { pair.source == at and pair.likeness == :same_rows }
    }
  }

  counts = count_common(holders, file)
  prove every at: Size {
    (counts.get(at) else 0)
      == if at < sources.size {
        file.keys.keys().count(key => sources[at].keys.has(key))
      } else {
        0
      }
  } by {
    counts_common_keys(holders, sources, file.keys.keys(), at)
  }

  prove every at in 0..sources.size {
    (file.keys == sources[at].keys)
      == ((counts.get(at) else 0) == file.keys.size and file.keys.size == sources[at].keys.size)
  }

  var found = List<Candidate>()
  for at, common in counts {
    invariant every pair in found {
      pair.file == index
        and pair.source < sources.size
        and (pair.likeness != :same_rows or file.keys == sources[pair.source].keys)
    }

    invariant every other in 0..sources.size {
      if file.keys == sources[other].keys and counts.has(other) and not _rest.has(other) {
        any pair in found { pair.source == other and pair.likeness == :same_rows }
      }
    }

    if likeness(sources[at], file, common) is some(kind) {
      found.push(Candidate { source: at, file: index, likeness: kind, common })
    }
  }

  found
}

// Both have just the same rows, and the source was there at the last check.
spec fn Candidate.is_exact(self, sources: [Source]) -> Bool {
  @likeness == :same_rows and @source < sources.size and not sources[@source].is_missing
}

spec fn offers_exact_pairs(pairs: [Candidate], sources: [Source], files: [Present]) -> Bool {
  (every pair in pairs {
    pair.source < sources.size
      and pair.file < files.size
      and (pair.likeness != :same_rows or files[pair.file].keys == sources[pair.source].keys)
  })
    and every at in 0..sources.size {
      every index in 0..files.size {
        if files[index].keys == sources[at].keys and not sources[at].keys.is_empty() {
          any pair in pairs {
            pair.source == at and pair.file == index and pair.likeness == :same_rows
          }
        }
      }
    }
}

spec fn has_exact_pairs_first(pairs: [Candidate], sources: [Source]) -> Bool {
  every later in 0..pairs.size {
    every earlier in 0..later {
      if pairs[later].is_exact(sources) { pairs[earlier].is_exact(sources) }
    }
  }
}

// Returns the pairs that could be the same file, with the likeliest first.
fn candidates(sources: [Source], files: [Present]) -> List<Candidate> {
  claim offers_exact_pairs(result, sources, files)
  claim has_exact_pairs_first(result, sources)

  holders = holders_of(sources)
  var found = List<Candidate>()
  for index, file in files { found.append(candidates_for(sources, holders, file, index)) }

  // A source that went missing earlier chooses last, or it could take the file that it was merged
  // into, and that file would seem to be lost.
  found.sort_by(
    each => (
      sources[each.source].is_missing,
      Int(each.likeness),
      -each.common,
      sources[each.source].path != files[each.file].path,
    )
  )
  found
}

// Returns the position of each source's file. An unread source gets none.
fn assign(
  sources: [Source],
  files: [Present],
  pairs: [Candidate],
  is_unread: [Bool],
) -> List<Size?> {
  proved require is_unread.size == sources.size
  proved require offers_exact_pairs(pairs, sources, files) and has_exact_pairs_first(pairs, sources)
  claim result.size == sources.size
  claim every at in 0..sources.size {
    if result[at] is some(index) {
      index < files.size and files[index].keys.has_any(sources[at].keys)
    }
  }

  // One file never stands in for two, so with fewer files than sources, one is always missed.
  claim every at in 0..result.size {
    every earlier in 0..at { result[at] is none or result[at] != result[earlier] }
  }

  claim every at in 0..sources.size {
    if is_distinct(sources, at)
        and not is_unread[at]
        and any file in files { file.keys == sources[at].keys } {
      result[at] is some(index) and files[index].keys == sources[at].keys
    }
  }

  var found = List<Size?>.filled(sources.size, none)
  for done, pair in pairs {
    invariant every at in 0..sources.size {
      if found[at] is some(index) {
        any each in pairs[..done] { each.source == at and each.file == index }
      }
    }

    invariant every each in pairs[..done] {
      if each.is_exact(sources)
          and is_distinct(sources, each.source)
          and not is_unread[each.source] {
        found[each.source] is some(index) and files[index].keys == sources[each.source].keys
      }
    }

    if found[pair.source] is none
        and not is_unread[pair.source]
        and not found.has(pair.file)
        and files[pair.file].keys.has_any(sources[pair.source].keys) {
      found[pair.source] = pair.file
    }
  }

  found
}
