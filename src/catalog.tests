import ./helpers { activity_table, factor_table }

// "a:123 b:45" is a file a that has the rows 1, 2 and 3, and a file b that has 4 and 5.
fn files_in(listing: Str) -> List<Present> {
  listing.words().map(word => {
    (path, ids) = word.cut(':')
    Present { path, keys: Set.of((ids else "").char_list().map(id => Key.row("S", "{id}"))) }
  })
}

// Starts with the first listing as the sources, and says where each is after the later ones.
fn followed(listings: [Str]) -> Text {
  var catalog = Catalog {
    sources: files_in(listings[0])
      .map(file => { Source { path: file.path, keys: file.keys, sections: Set() } }),
  }

  for listing in listings[1..] { _ = catalog.follow(files_in(listing), []) }
  catalog.sources.map(source => if source.is_missing { "-" } else { source.path }).join(" ")
}

test "a file is followed through renames, sorts and edits" {
  expect followed(["a:123 b:45", "b:321 a:54"]) == "b a"
  expect followed(["a:123", "z:239"]) == "z"
  expect followed(["a:123", "a:3"]) == "a"
  expect followed(["a:123", "b:234", "c:345", "d:456"]) == "d"
}

test "a copy isn't the source until the original has gone" {
  expect followed(["b:123", "a:123 b:123"]) == "b"
  expect followed(["b:123", "a:123 b:123", "a:123"]) == "a"
}

// The proof that a renamed file is found leaves out this case.
test "two sources with the same rows are both followed" {
  expect followed(["a:12 b:23", "a:123 b:123", "c:321 a:123"]) == "a c"
  expect followed(["a:12 b:23", "a:123 b:123", "b:123"]) == "- b"
}

test "a file is missing if it's removed, emptied or replaced" {
  expect followed(["a:12 b:34", each("b:34", "a: b:34", "a:89 b:34", "b:34 z:1")]) == "- b"
  expect followed(["a:12 b:34", "a:34"]) == "- a"
}

test "a file that's merged into another is missing, and the other isn't" {
  expect followed(["a:1234 b:5", "b:12345"]) == "- b"
  expect followed(["a:1234 b:5", "b:12345", "a:12345"]) == "- a"
}

test "a missing file is found when it comes back" { expect followed(["a:12", "", "z:12"]) == "z" }

test "a section relies on its activity and factor files, until it's released" {
  tables = [
    activity_table("fuel", "1,S,1,L,diesel\n1,T,1,L,diesel"),
    factor_table("factors", "diesel,L,2"),
    factor_table("unused", "coal,t,2"),
  ]
  var catalog = Catalog {}
  for name, section in figures.work_out(tables).sections {
    catalog.rely(name, section.rows, tables.map(table => present(table, Set())))
  }

  catalog.release("S")
  expect catalog.sources.map(source => "{source.path} {source.sections.keys().join("")}")
    == ["fuel T", "factors T"]
  catalog.release("T")
  expect catalog.sources.is_empty()
}
