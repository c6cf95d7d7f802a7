// Decides what it means for a source that it has rows above its headings, as after a sort of the
// whole file. The sort mustn't pass for a removal or a loss.
import ./catalog { Catalog, Source }
import ./findings { Signed }
import ./tables { Key, Table, holds }

// Says whether the source at the table's path has one of its signed rows or factors above the
// headings, and not below them too.
pub fn has_signed_stray(table: Table, catalog: Catalog, signed: Map<Text, Signed>) -> Bool {
  // That goes for each signed row that it had at the last check, and for no row that's unsigned.
  claim every source in catalog.sources {
    every key in table.stray_keys {
      if source.path == table.path
          and source.keys.has(key)
          and is_signed(key, source.sections, signed) {
        result or holds(table.activities, table.factors, key)
      }
    }
  }

  claim if result {
    any source in catalog.sources {
      source.path == table.path and any key in table.stray_keys {
        is_signed(key, source.sections, signed) and not holds(table.activities, table.factors, key)
      }
    }
  }

  if table.stray_keys.is_empty() { return false }
  strays = table.stray_keys.difference(table.keys())
  catalog.sources.any(source => {
    source.path == table.path and strays.any(key => is_signed_in(source, key, catalog, signed))
  })
}

spec fn is_signed(key: Key, sections: Set<Text>, signed: Map<Text, Signed>) -> Bool {
  any name in sections {
    signed.get(name) is some(was) and is_in_sign_off(key, name, was)
  }
}

// This is narrower than `figures.is_used`, which takes any row of the section. Only a row that was
// signed could pass for a removal, so one that came later is just left out.
spec fn is_in_sign_off(key: Key, section: Str, was: Signed) -> Bool {
  match key {
    :row(owner, id) => owner == section and any row in was.rows { row.id == id }
    :factor(name) => any row in was.rows { row.factor == name }
  }
}

// A row that no source has any more still belongs to the file that it was signed in.
fn is_signed_in(source: Source, key: Key, catalog: Catalog, signed: Map<Text, Signed>) -> Bool {
  source.sections.any(name => {
    signed.get(name) is some(was)
      and signed_path(key, name, was) is some(path)
      and (source.keys.has(key)
        or (path == source.path and not catalog.sources.any(other => other.keys.has(key))))
  })
}

// Returns the file that gave the section this row or factor when it was signed.
fn signed_path(key: Key, section: Str, was: Signed) -> Text? {
  claim (result is not none) == is_in_sign_off(key, section, was)

  match key {
    :row(owner, id) => {
      row = try was.rows.get(was.rows.partition_point(each => each.id < id))
      if owner == section and row.id == id { row.place.path } else { none }
    }
    :factor(name) => was.rows.first_where(row => row.factor == name)?.factor_place.path
  }
}

// Finds each source that only has rows left above its headings, and returns those by its path.
pub fn last_traces(tables: [Table], catalog: Catalog) -> Map<Text, Set<Key>> {
  var traces = Map<Text, Set<Key>>()
  for table in tables {
    if table.stray_keys.is_empty() { continue }
    had = catalog.keys_at(table.path)
    if not table.keys().has_any(had) { traces[table.path] = table.stray_keys.intersection(had) }
  }

  traces
}
