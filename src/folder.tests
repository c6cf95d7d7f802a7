import file_details
import system { FakeDisk }
import ./catalog { Catalog, Source }
import ./helpers { layout }
import ./readings { Reading }

const fuel = "id,section,quantity,factor\n1,Fleet,5,diesel\n"

with Fs, Disk, FileInfo, FileControl = FakeDisk.new()

// Reads the folder for an audit in which nothing is signed.
fn read_all(layouts: Layouts = Layouts {}, catalog: Catalog = Catalog {}) -> Reading {
  readings.interpret(read_settled(1s, layouts, catalog.paths()), layouts, catalog, Map())
}

fn put(path: Str, text: Str) { Fs.files["sources/{path}"] = copy text.bytes }
fn paths(reading: Reading) -> List<Text> { reading.tables.map(table => table.path) }
fn unread(reading: Reading) -> List<Text> { reading.unread.map(file => "{file}") }

test "tables are found at any depth and under any name, apart from hidden files and backups" {
  for path in ["a.csv", "#1 fuel", "2026/b", ".trash/c.csv", "a.csv~", "#a.csv#"] {
    put(path, fuel)
  }

  put("invoice.pdf", "%PDF\n")
  reading = read_all()
  expect paths(reading) == ["#1 fuel", "2026/b", "a.csv"]
  expect reading.unread.is_empty() and reading.warnings.is_empty()
}

test "a missing folder has no tables" { expect read_all() == Reading {} }

test "a CSV file that isn't a table, or is a link, gets a warning" {
  put("typo.CSV", "id,section,quantiy,factor\n")
  put("real", fuel)
  file_details.make_symlink("real", "sources/link.csv")
  reading = read_all()
  expect paths(reading) == ["real"]
  expect reading.warnings == [:link("link.csv"), :not_a_table("typo.CSV", is_blank: false)]
}

test "a file that can't be read doesn't stop the others" {
  for path in ["a", "private", "shut/b"] { put(path, fuel) }
  put("cut", fuel + "2,Fle")
  file_details.chmod("sources/private", 0)
  file_details.chmod("sources/shut", 0)
  reading = read_all()
  expect paths(reading) == ["a"]
  expect reading.unread.map(file => file.path) == ["shut", "cut", "private"]
  expect reading.unread[0].covers("shut/b") and not reading.unread[0].covers("shutter")
}

test "a file that's open for writing isn't read until it's closed" {
  put("a", fuel)
  file = io.open_to_write("sources/a")
  expect unread(read_all()) == ["a is being written"]
  file.close()
  expect paths(read_all()) == ["a"]
}

test "a log that's kept open holds nothing up, unless it's where a table is expected" {
  put("log", "started\n")
  _file = io.open_to_write("sources/log")
  expect read_all() == Reading {}
  source = Source { path: "log", keys: Set(), sections: Set() }
  expect unread(read_all(catalog: Catalog { sources: [source] })) == ["log is being written"]
}

test "an upload that stalls at any byte isn't read, and isn't taken for damage or a loss" {
  size = each(0..fuel.size + 1)
  put("a.csv", fuel[..size])
  _file = io.open_to_write("sources/a.csv")
  reading = read_all()
  expect unread(reading) == ["a.csv is being written"]
  expect reading.tables.is_empty() and reading.warnings.is_empty()
  if size == fuel.size { expect reading.unread[0].legible.size == 1 }

  // Part of an id would make it look like some other file.
  expect reading.unread[0].legible.all(key => key == :row("Fleet", "1"))
}

test "a file isn't read while it changes, even if it's closed between writes and keeps its size" {
  put("a.csv", each(fuel, fuel + "2,Fle", "id,sec"))
  reading = tasks.cancel_when(
    () => read_all(),
    () => {
      while tasks.sleep(300ms) is :woke { io.open_to_write("sources/a.csv").write_at(0, "i") }
    },
  )
  expect unread(reading) == ["a.csv is being written"]
  expect reading.tables.is_empty() and reading.warnings.is_empty()
}

test "a folder that can't be read is reported, even if it arrives during the wait" {
  put("a", fuel)
  (reading, _) = tasks.all(
    () => read_all(),
    () => {
      _ = tasks.sleep(500ms)
      put("shut/b", fuel)
      file_details.chmod("sources/shut", 0)
    },
  )
  expect paths(reading) == ["a"] and reading.unread.map(file => file.path) == ["shut"]
}

test "a file that keeps changing isn't read, and the others are" {
  for path in ["busy", "calm"] { put(path, fuel) }
  reading = tasks.cancel_when(
    () => read_all(),
    () => {
      for id in 2..100 {
        put("busy", fuel + "2,Fleet,1,diesel\n".repeat(id))
        if tasks.sleep(300ms) is not :woke { return }
      }
    },
  )
  expect paths(reading) == ["calm"] and unread(reading) == ["busy is being written"]
}

test "a file isn't missed while an editor has moved it aside to save it" {
  put("a~", fuel)
  (reading, _) = tasks.all(
    () => read_all(),
    () => {
      _ = tasks.sleep(500ms)
      put("a", fuel)
    },
  )
  expect paths(reading) == ["a"] and reading.unread.is_empty()
}

test "the files that fit a layout are counted, even those that can't be read" {
  var layouts = Layouts {}
  layouts.change("gases", layout("--factor Gas --value GWP"))
  layouts.change("fuels", layout("--factor Fuel --value GWP"))
  for path in ["whole", "open", ".hidden"] { put(path, "Gas,GWP\nCH4,28\n") }
  put("torn", "Gas,GWP\nCH4\n")
  put("both", "Gas,Fuel,GWP\n")
  put("standard", "Gas,GWP,factor,kg_co2e_per_unit\n")
  _file = io.open_to_write("sources/open")
  reading = read_all(layouts)
  expect reading.fits["gases"] == 4 and reading.fits["fuels"] == 1
  expect paths(reading) == ["standard", "whole"]
}

const gases = "Gas,\"GWP\n(100)\"\nCH4,28\n"

fn titled_gases() -> Layouts {
  var layouts = Layouts {}
  layouts.change("gases", layout("--titles --factor Gas --value 'GWP\n(100)'"))
  layouts
}

test "headings are found below titles and empty lines of any size" {
  above = each(
    "€".repeat(100_000) + "\n",
    ("x".repeat(header_bytes - 1) + "\n").repeat(2),
    ("x".repeat(5000) + "\n").repeat(20),
    "\r\n".repeat(70_000),
    "x\n".repeat(19) + "x".repeat(header_bytes - 38 - each(0..=gases.size)) + "\n",
  )
  put("a", above + gases)
  reading = read_all(titled_gases())
  expect reading.fits["gases"] == 1
  expect reading.tables[0].factors.map(row => row.line) == [above.count("\n") + 3]
}

test "a long title counts once, and little of it is kept" {
  count = each(20, 21)
  put("a", "x".repeat(header_bytes * 9) + "\n" + "x\n".repeat(count - 1) + gases)
  expect read_all(titled_gases()).tables.size == if count == 20 { 1 } else { 0 }
  expect read_head(io.open("sources/a"), true).size < header_bytes * 2
}

test "an upload that stalls at any byte of its titles is being written, and isn't left out" {
  text = "a\n\n".repeat(19) + "b\nGas,GWP\nCH4,28\n"
  var layouts = Layouts {}
  layouts.change("gases", layout("--titles --factor Gas --value GWP"))
  put("a.csv", text[..each(0..=text.size)])
  _file = io.open_to_write("sources/a.csv")
  reading = read_all(layouts)
  expect unread(reading) == ["a.csv is being written"]
  expect reading.tables.is_empty() and reading.warnings.is_empty()
}

test "a log that's kept open holds nothing up once it's too long to be titles" {
  put("log", "started\n".repeat(21))
  _file = io.open_to_write("sources/log")
  expect read_all(titled_gases()) == Reading {}
}

test "a byte order mark changes nothing, wherever very long headings end" {
  width = header_bytes - each(0..=fuel.size)
  text = "{"x".repeat(width)},id,section,quantity,factor\n,1,Fleet,5,diesel\n"
  layouts = each(Layouts {}, titled_gases())
  put("a", text)
  unmarked = read_all(layouts)
  put("a", "\u{feff}{text}")
  expect read_all(layouts) == unmarked
}
