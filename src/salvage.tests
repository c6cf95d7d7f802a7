import random
import ./helpers { layout }
import ./parsing { Damaged, card, damage_through, meters, named, parse }

fn legible(contents: [u8]) -> Set<Key> {
  _ = parse("x", contents) catch e { return e.legible }
  panic("the table isn't damaged")
}

test "a damaged table still shows which rows it has" {
  (bad_row, section) = each(
    (concat(["2,Fleet"]), "Fleet"),
    (concat(["2,Fl\"eet,5,diesel"]), "Fl\"eet"),
    (concat(["2,", [0xe9]]), "é"),
  )
  contents =
    concat(["\u{feff}ID,section,quantity,factor\r\n1,A,5,diesel\r\n", bad_row, "\r\n3,B,,"])
  keys = Set.of([Key.row("A", "1"), :row(section, "2"), :row("B", "3")])
  expect legible(contents) == keys
}

test "a line with no id, a cell's second line and a row that's cut off aren't taken for rows" {
  rows = concat(["1,A,5,\"diesel\n2,B,5,diesel\"\n", [0xe9], "\n3,Fle"])
  expect legible(concat(["id,section,quantity,factor\n", rows])) == Set.of([Key.row("A", "1")])
}

test "a file that has lost its headings still shows which rows it has" {
  (header, row, key) = each(
    ("id,section,quantity,factor", "1,Fleet,5,diesel", Key.row("Fleet", "1")),
    ("factor,kg_co2e_per_unit", "diesel,2.5", Key.factor("diesel")),
  )
  legible = Set.of([key])
  expect remains("{row}\r\n\u{feff}{header}\r\n") == Remains { legible, has_later_headings: true }
  misspelled = header.replace("quantity", "qty").replace("kg_co2e", "co2")
  for text in ["{misspelled}\n{row}", "{header}\n{row}".replace(",", ";").replace(".", ",")] {
    found = remains(text)
    expect found.legible.has(key) and not found.has_later_headings
  }

  expect remains("Dear Ann,\n{row}\n") == Remains {}
}

// What can go wrong with one of a row's cells, and still leave a person able to tell which row it
// is.
type Slip = comma | dropped | open_quote | stray_quote | latin1
data SlippedRow { slip: Slip, column: u8 }

test "a damaged row still shows which row it is" (rows: List<SlippedRow>, seed: u8) {
  kind = each(Kind.all)
  var names: List<Text> = match kind {
    :activity => ["id", "section", "quantity", "factor", "note"]
    :factors => ["factor", "unit", "kg_co2e_per_unit", "note"]
  }

  var rng = random.new(seed)
  rng.shuffle(edit names)
  others = names.filter(name => if kind == :activity {
    name is not "id" | "section"
  } else {
    name != "factor"
  })

  var contents = concat([names.join(","), "\r\n"]), keys = Set<Key>()
  for number, row in rows {
    id = "nº{number}"
    keys.add(if kind == :activity { :row("Büro", id) } else { :factor(id) })
    spoiled = others[Int(row.column) % others.size]
    cells: List<Text> = names.filter_map(name => {
      if name != spoiled {
        return if name == "section" { "Büro" } else if others.has(name) { "1" } else { id }
      }

      match row.slip {
        :comma => "1,200"
        :dropped => none
        :open_quote => "\"about 5"
        :stray_quote => "5\" pipe"
        :latin1 => "1"
      }
    })

    line = cells.join(",") + "\r\n"
    contents.extend(
      if row.slip == :latin1 {
        line.char_list().map(char => u8(Int(char)))
      } else {
        copy line.bytes
      }
    )
  }

  if not rows.is_empty() { expect legible(contents).has_all(keys) }
}

test "a damaged export shows its rows, and not its total or a line that's cut off" {
  text = "Beleg;Gebäude;Liter;Sorte\n1;Büro;1,5;diesel\n;Summe;1,5;\nSumme;Summe;1,5;\n2;Bü"
  legible = Set.of([Key.row("Büro", "1")])
  expect damage_through([card], text).legible == legible
  expect damage_through([card], text.char_list().map(char => u8(Int(char))))
    == Damaged { reason: "it isn't UTF-8", legible }
  expect damage_through([card], "Beleg;Gebäude;Liter;Sorte;LITER\n").reason
    == "two columns have the same name, on line 1"
}

test "a row with a joined id shows which it is, wherever it has gained or lost a cell" {
  row = each(
    "1,5,M1,b,01,5",
    "a,M1,1,5,01,5",
    "a,M1,b,01,1,5",
    "M1,b,01,5",
    "a,M1,01,5",
    "a,M1,b,01",
  )
  expect damage_through([meters], "A,Meter,B,Month,MWh\n{row}\n").legible
    .has(:row("Power", "M1/01"))
}

const gas = "--id Meter --id Month --section =Heating --quantity m3 --factor =gas"

test "an export that has lost its headings shows its rows, and not those of a layout that's like it" {
  (header, row) = ("Meter,Month,MWh\n", "M1,01,5\nM1,02,5\n")
  (text, has_later_headings) = each(
    (row + header, true),
    ("Power in 2026\n{header}{row}", true),
    (header.replace("MWh", "MW") + row, false),
    ((header + row).replace(",", each(";", "\t")), false),
  )
  had = Set.of([Key.row("Power", "M1/01")])
  legible = Set.of([Key.row("Power", "M1/01"), :row("Power", "M1/02")])
  expect remains(text, named([gas, meters]), had) == Remains { legible, has_later_headings }
  expect remains(text, named([gas]), had) == Remains {}
}

test "an export isn't taken for a factor table because it has a column named factor" {
  layouts = named(["--id Ref --section Site --quantity Litres --factor Factor"])
  had = Set.of([Key.row("Fleet", "1")])
  expect remains("Ref,Site,L,Factor\n1,Fleet,5,diesel\n", layouts, had).legible == had
  expect remains("Rf,Site,Litres,Factor\n1,Fleet,5,diesel\n", layouts, had) == Remains {}
}

test "a layout that's been removed or replaced gives no figures, and still shows a source's rows" {
  var layouts = named(["--id Ref --section Site --quantity Litres --factor Factor"])
  layouts.change("a", if each(true, false) { layout(meters) } else { none })
  text = "Ref,Site,Litres,Factor\n1,Fleet,5,diesel\n"
  had = Set.of([Key.row("Fleet", "1")])
  expect parse("x", text, layouts) is none
  expect remains(text, layouts, had) == Remains { legible: had }
}

test "a layout doesn't hide the rows of a standard table that has lost its headings" {
  layouts = named(["--id id --section =Fleet --quantity quantity --factor factor --unit Per"])
  (header, rows) = ("id,section,quantity,factor\n", "1,Fleet,5,diesel\n2,Depot,5,diesel\n")
  text = each(rows + header, header.replace("quantity", "qty") + rows)
  found = remains(text, layouts, Set.of([Key.row("Fleet", "1")]))
  expect found.legible.has_all(remains(text).legible)
  expect found.has_later_headings == remains(text).has_later_headings
}
