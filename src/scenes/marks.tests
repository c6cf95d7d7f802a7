// Files that have a byte order mark.
import random
import server/scenarios { read_file, remove_file, run_command, write_file }
import ../main {
  above_headings, check_status, first_receipt, no_headings, petrol_receipt, power_is_untouched,
  receipts, second_receipt, states, status_lines, with_signed_power, with_titled_exports,
  worklist_header,
}

const mark = "\u{feff}"

const by_meter =
  "--titles --separator ';' --id Meter --section =Power --quantity kWh --factor =grid"

// Saves a file as a spreadsheet's "CSV UTF-8" does.
fn write_marked(name: Str, text: Str) { write_file("sources/{name}", mark + text) }

test "sorting an export that has a byte order mark reopens nothing" with scenarios {
  (rows, sorted) = each(
    ("East;1000\nSouth;1500\n", "East;1000\nMeter;kWh\nSouth;1500\n"),
    ("East;1000\nSouth;1500\n", "\"East\";\"1000\"\r\n\"Meter\";\"kWh\"\r\n\"South\";\"1500\"\r\n"),
    ("East;2500\n", "East;2500\nMeter;kWh\n"),
  )
  with_signed_power(by_meter, "{mark}Meter;kWh\n{rows}", () => {
    write_marked("p.csv", sorted)
    check_status(1, [
      "SECTION  STATE    MOVED kg  REOPENS AT  REVIEWED kg  NOW kg  WHY",
      "Power    unclear   500.000      25.000      500.000   0.000  p.csv {no_headings}",
      "warning: p.csv {no_headings}",
    ])

    write_marked("p.csv", "Meter;kWh\n{rows}")
    check_status(0, power_is_untouched)
  })
}

test "a byte order mark doesn't hide a row above the headings" with scenarios {
  with_signed_power(by_meter, "{mark}Meter;kWh\nEast;1000\nSouth;1500\n", () => {
    warning = "q.csv:1: {above_headings}"
    write_marked("q.csv", "99999;West\nkWh;Meter\n")
    check_status(1, power_is_untouched + ["warning: {warning}"])
    expect read_file("audit/worklist.csv") == "{worklist_header},left out,,,,\"{warning}\"\r\n"

    write_marked("q.csv", "Statement;\nkWh;Meter\n10;West\n")
    check_status(0, [
      "SECTION  STATE     MOVED kg  REOPENS AT  REVIEWED kg   NOW kg  WHY",
      "Power    reviewed     2.000      25.000      500.000  502.000",
    ])

    write_marked("q.csv", "10;West\nkWh;Meter\n")
    check_status(1, power_is_untouched + ["warning: {warning}"])
  })
}

// How a spreadsheet saves a sheet, once its rows and columns have been put in another order.
data Saving { row_seed: u8, column_seed: u8, is_quoted: Bool, has_crlf: Bool }

// Returns the lines, and how many are above the headings, which are the sheet's first row.
fn Saving.lines(self, sheet: [Str], separator: Str) -> (List<Text>, Int) {
  lines = sheet.map(row => {
    var cells = row.split(';').map(cell => if @is_quoted { "\"{cell}\"" } else { Text(cell) })
    var rng = random.new(@column_seed)
    rng.shuffle(edit cells)
    cells.join(separator) + if @has_crlf { "\r\n" } else { "\n" }
  })

  var sorted = copy lines, rng = random.new(@row_seed)
  rng.shuffle(edit sorted)
  (sorted, sorted.find(lines[0]) else panic("the headings are there"))
}

test "however a marked source is sorted, it's at worst unclear until that's undone" (saving: Saving)
    with scenarios {
  (name, separator, sheet) = each(
    ("jan.csv", ";", receipts + first_receipt + second_receipt),
    ("feb.csv", ";", receipts + petrol_receipt),
    ("rates.txt", "\t", "Fuel;Per;kg CO2e\ndiesel;L;2.5\npetrol;L;2\n"),
  )
  with_titled_exports(() => {
    before = run_command("status")
    (lines, above) = saving.lines(sheet.lines(), separator)
    write_marked(name, lines.join(""))
    if above == 0 {
      expect run_command("status") == before
    } else {
      expect states() == "Fleet unclear"
      expect status_lines()[2..] == ["warning: {name} {no_headings}"]
    }

    write_marked(name, sheet.replace(";", separator))
    expect run_command("status") == before
  })
}

test "however a new marked export is sorted, each row above its headings gets a warning" (
  saving: Saving,
) with scenarios {
  with_titled_exports(() => {
    sheet = "{receipts}R7;Fleet;diesel;0\nR8;Fleet;diesel;0\nSumme;;;0\n"
    (lines, above) = saving.lines(sheet.lines(), ";")
    write_marked("new.csv", lines.join(""))
    status = run_command("status")
    for at, line in lines {
      expect status.stdout.contains("warning: new.csv:{at + 1}: {above_headings}\n")
        == (at < above and not line.contains("Summe"))
    }

    expect status.exit_code == if status.stdout.contains(above_headings) { 1 } else { 0 }
  })
}

test "a sort of the lines that takes the mark below the headings reopens nothing" with scenarios {
  with_signed_power(by_meter, "{mark}Meter;kWh\nEast;1000\nSouth;1500\n", () => {
    write_marked("p.csv", "East;1000\nMeter;kWh\nSouth;1500\n")
    expect states() == "Power unclear"
    write_file("sources/p.csv", "Meter;kWh\nSouth;1500\n{mark}East;1000\n")
    check_status(0, power_is_untouched)
  })
}

test "a source that's renamed and sorted isn't lost if most of its rows are below the headings"
    with scenarios {
  with_signed_power(by_meter, "{mark}Meter;kWh\nEast;10\nSouth;1500\nWest;990\n", () => {
    remove_file("sources/p.csv")
    write_file("sources/q.csv", "{each("", mark)}East;10\nMeter;kWh\nSouth;1500\nWest;990\n")
    check_status(1, [
      "SECTION  STATE     MOVED kg  REOPENS AT  REVIEWED kg   NOW kg  WHY",
      "Power    reviewed     2.000      25.000      500.000  498.000",
      "warning: q.csv:1: {above_headings}",
    ])
  })
}
