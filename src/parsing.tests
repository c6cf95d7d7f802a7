import ./fitting { Fit }
import ./helpers { layout }
import ./salvage { Remains, remains }
import ./tables { ActivityRow, FactorRow }

test "columns are found by name, however a spreadsheet saved them" {
  text = "\u{feff}Note, Quantity ,ID,Section,Factor\r\n\"a,\nb\", 5 ,7,Fleet,diesel\r\n,,,,\r\n"
  row = ActivityRow {
    line: 2,
    section: "Fleet",
    id: "7",
    quantity: "5",
    unit: "",
    factor: "diesel",
  }

  expect parse("fuel", text) == Table { path: "fuel", activities: [row] }
}

test "a factor table is known by its columns" {
  row = FactorRow { line: 2, name: "diesel", kg_per_unit: "2.68", unit: "L" }
  expect parse("f", "factor,unit,kg_co2e_per_unit\ndiesel,L,2.68")
    == Table { path: "f", factors: [row] }
}

// A column that a table doesn't use, as it's written in the file.
table Other | heading: Str   | cell: Str {
  note      | "Note"         | "checked"
  shouted   | " NOTE"        | ""
  untitled  | ""             | "7"
  spaces    | " "            | " "
  quoted    | `"Cost, net"`  | `"1,5"" pipe"`
  lookalike | "quantity (t)" | "9"
}

test "other columns make no difference, whatever and wherever they are" (
  others: List<(u8, Other)>,
) {
  (header, row) = each(
    ("id,section,quantity,unit,factor", "1,Fleet,5,L,diesel"),
    ("factor,unit,kg_co2e_per_unit", "diesel,L,2.5"),
  )
  var headings: List<Text> = header.split(',').map(name => Text(name))
  var cells: List<Text> = row.split(',').map(value => Text(value))
  for (position, other) in others {
    at = Int(position) % (cells.size + 1)
    headings.insert(at, other.heading)
    cells.insert(at, other.cell)
  }

  expect parse("x", "{headings.join(",")}\n{cells.join(",")}") == parse("x", "{header}\n{row}")
}

test "a table is damaged if a column that it uses is there twice" {
  header = each("id,section,quantity,unit,factor", "factor,unit,kg_co2e_per_unit")
  for name in header.split(',') {
    expect parse("x", "{header}, {name.upper_ascii()}\n") fails Damaged {
      reason: "two columns have the same name, on line 1",
      ..,
    }
  }
}

test "other files aren't tables" {
  expect parse("x.csv", each("", "%PDF-1.7\n", "id,section,quantity\n", "a\"b,c\n")) is none
}

test "a table that can't be read to its end is damaged, and gives no rows" {
  header = "id,section,quantity,factor\n1,Fleet,5,diesel\n"
  expect parse("x", header + each("2,Fleet,1,200,diesel\n", "2,Fle", "2,\"Fleet")) fails Damaged {
    ..,
  }

  expect parse("x", concat([header, [0xe9]])) fails Damaged { reason: "it isn't UTF-8", .. }
  expect parse("x", "id,ID,section,quantity,factor\n") fails Damaged { .. }
}

test "no byte makes the reader panic" (position: u8, byte: u8) {
  var contents = copy "id,section,quantity,factor\n1,\"Fleet\",5,diesel\n".bytes
  contents[Int(position) % contents.size] = byte
  _ = parse("x", contents) catch _ { none }
  _ = remains(contents)
}

pub const card =
  "--separator ; --id Beleg --section Gebäude --quantity Liter --factor Sorte --total Summe"

pub const meters =
  "--id Meter --id Month --section =Power --quantity MWh --factor =grid --unit =kWh"

// Names them a, b and c, but records them in the opposite order.
pub fn named(options: [Str]) -> Layouts {
  var layouts = Layouts {}
  for at, each in reverse options { layouts.change(["a", "b", "c"][at], layout(each)) }
  layouts
}

// Each row, as "line section id quantity unit factor".
fn rows_through(options: Str, contents: [u8]) -> List<Text> {
  found = parse("x", contents, named([options])) else panic("it doesn't fit")
  found.activities.map(
    row => "{row.line} {row.section} {row.id} {row.quantity} {row.unit} {row.factor}"
  )
}

pub fn damage_through(options: [Str], contents: [u8]) -> Damaged {
  _ = parse("x", contents, named(options)) catch e { return e }
  panic("the table isn't damaged")
}

test "a layout's headings are found in any order and case, at its own separator" {
  text = "\u{feff}Sorte;Net;Net; LITER ;GEBÄUDE;\"beleg\"\r\ndiesel;1,5;; 5 ;\"A;B\";7\r\n"
  expect rows_through(card, text) == ["2 A;B 7 5  diesel"]
  misfit = each(text.replace(";", ","), text.replace("Sorte", "Art"), "Januar\n{text}")
  expect parse("x", misfit, named([card])) is none
}

test "cells are joined in the options' order, and are empty only if all are" {
  expect rows_through(meters, "Month,Meter,MWh\n01, M1 ,1\n,M1,2\n01,,3\n , ,4\n,,\n") == [
    "2 Power M1/01 1 kWh grid",
    "3 Power M1/ 2 kWh grid",
    "4 Power /01 3 kWh grid",
    "5 Power  4 kWh grid",
  ]

  rates = named(["--separator tab --factor Fuel --factor Year --value kg --unit =L"])
  expect parse("x", "kg\tYear\tFuel\n2\t26\tdiesel\n", rates)?.factors
    == [FactorRow { line: 2, name: "diesel/26", kg_per_unit: "2", unit: "L" }]
}

test "a total line has only its word or nothing in each cell, and takes no fixed words" {
  lines = "Total,,1\n Total ,Total,2\n,,3\nTotal,01,4\ntotal,,5\n"
  expect rows_through("{meters} --total Total", "Meter,Month,MWh\n{lines}")
    == ["2   1  ", "3   2  ", "4   3  ", "5 Power Total/01 4 kWh grid", "6 Power total/ 5 kWh grid"]

  lines_of_card = ";Summe;1;Summe\nSumme;;2;diesel\n;A;3;Summe\n"
  expect rows_through(card, "Beleg;Gebäude;Liter;Sorte\n{lines_of_card}")
    == ["2   1  ", "3  Summe 2  diesel", "4 A  3  Summe"]
}

test "a standard table fits no layout, unless it has another separator" {
  options = "--id id --section =All --quantity quantity --factor factor"
  text = "id,section,quantity,factor\n1,Fleet,5,diesel\n"
  expect fit(text, named([options, options])) == Fit { standard: :activity }
  expect rows_through(options, text) == ["2 Fleet 1 5  diesel"]
  expect rows_through("{options} --separator ;", text.replace(",", ";")) == ["2 All 1 5  diesel"]
}

test "a file that fits several layouts gives no figures, and shows the rows of each" {
  options = [
    meters,
    "--id Month --section Meter --quantity MWh --factor =x",
    "--factor Meter --value MWh",
  ]
  expect damage_through(options, "Meter,Month,MWh\nM1,01,5") == Damaged {
    reason: "it fits the layouts a and b",
    legible: Set.of([Key.row("Power", "M1/01"), :row("M1", "01"), :factor("M1")]),
  }
}

const titled_card = "--titles {card}"
const card_body = "Beleg;Gebäude;Liter;Sorte\n1;Büro;5;diesel\n"

test "headings may be below 20 titles and any empty lines, and lines are the file's own" {
  (count, gap) = (each(0, 1, 19, 20, 21), each("", "\n", "\r\n\r\n", "\u{feff}\r\n"))
  title = each("Note\n", ";;;\r\n", " \n", "\"Note\n", "Beleg;Gebäude;Liter\n")
  above = gap + (title + gap).repeat(count)
  if count <= 20 {
    expect rows_through(titled_card, above + card_body)
      == ["{above.count("\n") + 2} Büro 1 5  diesel"]
  } else {
    expect parse("x", above + card_body, named([titled_card])) is none
  }
}

test "the headings are the first line that has them all, and a later one is a row" {
  expect rows_through(titled_card, "Note\n{card_body}{card_body}")
    == ["3 Büro 1 5  diesel", "4 Gebäude Beleg Liter  Sorte", "5 Büro 1 5  diesel"]
}

test "only a layout with --titles allows them" {
  standard = "Note\nid,section,quantity,factor\n1,Fleet,5,diesel\n"
  expect parse("x", standard, named([titled_card])) is none
  expect fit("Note\n{card_body}", named([card, titled_card])).layouts == ["b"]
}

test "a damaged export gives the file's own line, and its titles show no rows" {
  above = "9;Depot;5;diesel\n\n"
  expect damage_through([titled_card], "{above}{card_body}2;Büro\n") == Damaged {
    reason: "a row has a different number of cells than the header, on line 5",
    legible: Set.of([Key.row("Büro", "1"), :row("Büro", "2")]),
  }

  expect damage_through([titled_card], "{above}Beleg;Gebäude;Liter;Sorte;LITER\n").reason
    == "two columns have the same name, on line 3"
}

test "a file that fits several layouts can't be read, whichever lines their headings are on" {
  other = each("--factor Gas --value GWP", "--titles --factor Gas --value GWP")
  found = damage_through([titled_card, other], "Gas,GWP\nCH4,28\n{card_body}")
  expect found.reason == "it fits the layouts a and b"
  expect found.legible.has(:row("Büro", "1")) and found.legible.has(:factor("CH4"))
}

test "titles don't change a standard table's figures, where a layout allows them" {
  options = "--titles --id id --section =All --quantity quantity --factor factor"
  expect rows_through(options, "Note\nid,section,quantity,factor\n1,Fleet,5,diesel\n")
    == ["3 Fleet 1 5  diesel"]
}

// What a title is made of.
table Scrap | text: Str {
  word      | "Büro"
  heading   | "Beleg"
  row       | "1;Büro;7;diesel"
  total     | ";Summe;7;"
  separator | ";"
  quote     | "\""
  space     | " "
  bare_cr   | "\r"
  mark      | "\u{feff}"
}

data Title { scraps: List<Scrap>, bytes: List<u8> }
type Titles = List<Title> where it.size <= 20

// What's read, apart from the line numbers.
fn outcome(contents: [u8]) -> (List<ActivityRow>?, Set<Key>?) {
  found = parse("x", contents, named([titled_card])) catch e { return (none, e.legible) }
  (found.map(whole => whole.activities.map(row => ActivityRow { ..row, line: 0 })), none)
}

test "whatever its titles say, an export gives what it would without them" (lines: Titles) {
  body = each(
    card_body + ";Summe;5;\n",
    "\u{feff}\"Beleg\";\"Net\namount\";Gebäude;Liter;Sorte\r\n1;\"a\nb\";Büro;5;diesel",
    card_body + "2;\"Büro;5;diesel\n3;Depot;5;diesel\n",
    "Beleg;Gebäude;Liter;Sorte",
  )
  var above = List<u8>()
  for Title { scraps, bytes } in lines {
    for scrap in scraps { above.extend(scrap.text) }
    above.extend(bytes.filter(byte => byte != '\n'))
    above.push('\n')
  }

  // Lines that have all the headings may be the headings, and then they aren't titles.
  if ["beleg", "geb", "liter", "sorte"].all(word => above.lower_ascii().contains(word)) { return }
  expect outcome(body) != (none, none)
  expect outcome(concat([above, body])) == outcome(body)
}

table Cell  | text: Str {
  word      | "East"
  number    | "5"
  padded    | " 5"
  total     | "Summe"
  empty     | ""
  quoted    | `"5"`
  separator | `"East;2"`
  two_lines | "\"East\n2\""
  inch_mark | `5" pipe`
  unclosed  | `"East`
}

type Cells = List<Cell> where it.size <= 3
type Lines = List<Cells> where it.size <= 3

fn written(lines: [Cells]) -> Text {
  lines.map(cells => cells.map(cell => cell.text).join(";") + "\n").join("")
}

// All that's made of a file, whether it's a table, is damaged or has lost its headings.
fn all_readings(contents: [u8], layouts: Layouts) -> (Fit, Bool, Remains, Table?, Damaged?) {
  var damaged: Damaged? = none
  found = parse("x", contents, layouts) catch e {
    damaged = e
    none
  }

  (fit(contents, layouts), encoding.is_blank(contents), remains(contents, layouts), found, damaged)
}

const two_column_layouts: List<Text> = [
  "--separator ; --id Name --section =Power --quantity Amount --factor =grid --total Summe",
  "--separator ; --factor Name --value Amount",
]

test "a byte order mark at the start changes nothing that's read" (
  first: (Cell, Cell)?,
  above: Lines,
  below: Lines,
) {
  header = each("Name;Amount\n", "\"Amount\";Name\r\n", "Name;Amont\n")
  latin1_title = each(concat([""]), concat([[0xd6], "l\n"]))
  top = if first is some((left, right)) { written([[left, right]]) } else { "" }
  contents = concat([top, latin1_title, written(above), header, written(below)])
  for options in two_column_layouts {
    for layouts in [named([options]), named(["--titles {options}"])] {
      expect all_readings(concat(["\u{feff}", contents]), layouts)
        == all_readings(contents, layouts)
    }
  }
}

test "nor does one that a sort has taken to any row, above the headings or below" (
  before: Lines,
  row: (Cell, Cell),
  after: Lines,
) {
  header = each("Name;Amount\n", "Amount;Name\n")
  (upper, lower) = each((header, ""), ("", header))
  (start, rest) = (upper + written(before), written([[row.0, row.1]]) + lower + written(after))
  for options in two_column_layouts {
    layouts = named(["--titles {options}"])
    expect all_readings("{start}\u{feff}{rest}", layouts) == all_readings(start + rest, layouts)
  }
}

test "only one byte order mark is skipped before the headings" {
  expect parse("x", "\u{feff}\u{feff}id,section,quantity,factor\n") is none
}
