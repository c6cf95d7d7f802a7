// Follows each source from one check to the next. A source is a file that a signed section relies
// on, and it's known by its rows and not its name. A check takes these steps, in this order:
//
// 1. `readings.interpret` marks a file at a source's path as unread if it has lost its headings, or
//    has a signed row above them.
// 2. `Audit.identify` tries steps 3 to 5 without the files that have lost their headings. If the
//    source turns up elsewhere, such a file is only one that isn't used.
// 3. `Catalog.follow` gives each source the file that's most like it, or marks it as missing.
// 4. `renames.regroup` decides which sections follow a source to a new name, and which stay with
//    what's left at the old one.
// 5. `losses.lost_shares` marks a renamed source as missing to each section whose rows it dropped.
// 6. `findings.assess` reopens a missing source's sections, unless an unread file may be that
//    source.
// 7. `Catalog.rely` makes a source of each new file that a signed section uses, unless it's a
//    draft.
import ./catalog { Catalog, Present, Source, has_every_file, has_lost_file }
import ./findings { Signed, has_unread_file, misses_a_file }
import ./losses { any_left_with_share }
import ./readings { Unread }
import ./renames

// Steps 3 to 5, which bring the catalog up to date with the files that are there now.
pub fn track(edit catalog: Catalog, signed: Map<Text, Signed>, files: [Present], unread: [Unread]) {
  spec before = old catalog.sources
  claim if unread.is_empty() { catalog.is_up_to_date(files) }

  // A section keeps its sources, and doesn't follow one to a changed file that gave it nothing.
  claim every was in before { renames.is_remembered(was, catalog.sources, signed, files) }
  claim every source in catalog.sources { renames.is_inherited(source, before, signed, files) }
  claim every name: Text {
    if has_unread_file(name, before, unread) { has_unread_file(name, catalog.sources, unread) }
  }

  claim every name: Text {
    if has_lost_file(name, before, files) or any_left_with_share(name, before, signed, files) {
      misses_a_file(name, catalog.sources) or has_unread_file(name, catalog.sources, unread)
    }
  }

  claim every name: Text {
    if has_every_file(name, before, files) { not misses_a_file(name, catalog.sources) }
  }

  // A source keeps its path unless some file has one of its rows.
  claim every was in before { keeps_path(was, catalog.sources, files) }

  were_missing = catalog.sources.map(source => source.is_missing)
  renamed = catalog.follow(files, unread)
  if renamed.is_empty() { return }

  spare = renames.spare_files(catalog.sources, were_missing, files)
  regrouped = renames.regroup(catalog.sources, renamed, spare, signed, files)
  replaced = renames.replaced(catalog.sources, renamed, spare, files)
  lost = losses.lost_shares(replaced, signed, files)
  spec (followed, separate, shares) = (catalog.sources, regrouped, lost)
  catalog.sources = renames.one_per_file(regrouped) + lost

  // The rest is proof. After step 3, each source is unread, missing or at a file with its rows.
  prove every at, was in before {
    was.is_unread(unread)
      or followed[at].is_missing
      or any file in files { followed[at].is_at(file) and file.keys.has_any(was.keys) }
  }

  // Step 4 leaves the first two kinds alone, and neither forgets a source nor makes one up.
  prove every at, was in before {
    if was.is_unread(unread) or followed[at].is_missing {
      any source in separate { identical(source, followed[at]) }
    }
  }

  prove every at, was in before { renames.is_remembered(was, separate, signed, files) } by {
    cases renamed.has(at)
  }

  prove every source in separate { renames.is_inherited(source, before, signed, files) }
  prove every name: Text {
    if has_unread_file(name, before, unread) { has_unread_file(name, separate, unread) }
  }

  // Step 5 finds each loss that step 3 didn't.
  prove every share in shares { renames.is_inherited(share, before, signed, files) }
  prove every name: Text {
    if has_lost_file(name, before, files) or any_left_with_share(name, before, signed, files) {
      misses_a_file(name, separate)
        or misses_a_file(name, shares)
        or has_unread_file(name, separate, unread)
    }
  }

  spec joined = renames.one_per_file(separate)
  proof renames.joining_changes_nothing(separate, joined, before, signed, files, unread)
}

spec fn keeps_path(was: Source, sources: [Source], files: [Present]) -> Bool {
  (any source in sources { source.path == was.path })
    or any file in files { file.keys.has_any(was.keys) }
}
