// These tests run the real main on a simulated machine.
import file_details
import random
import server/scenarios {
  CommandResult, main_host, read_file, remove_file, run_command, write_file,
}
import ./helpers { activity_header, factor_header }

pub const fuel = "1,Fleet,1000,L,diesel\n2,Fleet,200,L,diesel\n1,Boiler,400,L,diesel\n"
pub const factors = "diesel,L,2.5\ngrid,kWh,0.2\n"
pub const worklist_header = "\u{feff}section,state,moved_g,reviewed_g,now_g,why\r\n"

pub fn write_fuel(rows: Str) { write_file("sources/fuel.csv", activity_header + rows) }
pub fn write_factors(rows: Str) { write_file("sources/factors.csv", factor_header + rows) }

pub fn with_empty_folder(scene: fn()) { scenarios.run(main, autostart: false, () => scene()) }

pub fn check_status(exit_code: Int, lines: [Text]) {
  status = run_command("status")
  expect status == CommandResult { exit_code, stdout: lines.join("\n") + "\n" }
}

pub fn check_sign(section: Str, kg: Str) {
  expect run_command("sign {section} --by Ann")
    == CommandResult { stdout: "{section} is signed at {kg} kg\n" }
}

pub fn with_client(scene: fn()) {
  with_empty_folder(() => {
    write_fuel(fuel)
    write_factors(factors)
    write_file("sources/power.csv", activity_header + "1,Office,5000,kWh,grid\n")
    scene()
  })
}

pub fn with_signed_client(scene: fn()) {
  with_client(() => {
    for section in ["Fleet", "Boiler", "Office"] {
      expect run_command("sign {section} --by Ann").exit_code == 0
    }

    scene()
  })
}

fn status_lines() -> List<Text> { run_command("status").stdout.lines().map(line => Text(line)) }

// The first two columns of the status, as in "Fleet reopened, Boiler reviewed".
pub fn states() -> Text {
  rows = status_lines()[1..].filter(row => not row.starts_with("warning: "))
  rows.map(row => row.words().list()[..2].join(" ")).join(", ")
}

pub fn fingerprint_in(page: Str) -> Text {
  page.words().list().last() else panic("the page is empty")
}

pub const fleet_rows = "1,Fleet,1000,L,diesel\n2,Fleet,200,L,diesel\n"

pub const fleet_is_reviewed: List<Text> = [
  "SECTION  STATE     MOVED kg  REOPENS AT  REVIEWED kg     NOW kg  WHY",
  "Fleet    reviewed     0.000     150.000    3,000.000  3,000.000",
]

pub const no_section = "the row has no section, so it isn't counted"
pub const not_a_table = "isn't used: it isn't a plain file with the columns id, section, quantity and factor, or factor and kg_co2e_per_unit"

pub fn with_signed_fleet(scene: fn()) {
  with_empty_folder(() => {
    write_fuel(fleet_rows)
    write_factors("diesel,L,2.5\n")
    check_sign("Fleet", "3,000.000")
    scene()
  })
}

pub fn write_link(name: Str, target: Path) {
  main_host().run_function(() => {
    file_details.make_symlink(target, "sources/{name}") catch e { panic("{e}") }
  })
}

pub const no_headings = "can't be read: its first row isn't the headings"

pub const rates = "--separator tab --factor Fuel --value 'kg CO2e' --unit Per"
pub const card = "--separator ';' --numbers 1.234,5 --id Receipt --section Depot --quantity Litres --factor Product --unit =L --total Summe"
pub const meters = "--id Meter --id Month --section =Power --quantity MWh --factor =grid --unit =kWh --times 1000 --total Total"
pub const january = "Receipt;Date;Depot;Product;Litres\nR1;03.01.2026;Fleet;diesel;1.000,5\nR2;09.01.2026;Fleet;diesel;199,5\n;Summe;;;1.200,0\n"
pub const readings = "Meter,Month,MWh\nM1,2026-01,12.345\nM1,2026-02,7.655\n"

pub fn check_layout(name: Str, options: Str, outcome: Str) {
  expect run_command("layout {name} --by Ann {options}")
    == CommandResult { stdout: "Layout {name} {outcome}\n" }
}

// The fleet is signed, and the power isn't.
pub fn with_exports(scene: fn()) {
  with_empty_folder(() => {
    write_file("sources/jan.csv", january)
    write_file("sources/feb.csv", "LITRES;Product;Depot;Receipt;Net\n400;petrol;Fleet;R3;612,00\n")
    write_file("sources/power.csv", readings + "Total,,20\n")
    write_file(
      "sources/rates.txt",
      "Fuel\tPer\tkg CO2e\ndiesel\tL\t2.5\npetrol\tL\t2\ngrid\tkWh\t0.2\n",
    )
    check_layout("rates", rates, "fits 1 file")
    check_layout("card", card, "fits 2 files")
    check_layout("meters", meters, "fits 1 file")
    check_sign("Fleet", "3,800.000")
    scene()
  })
}

pub fn history_lines() -> List<Text> {
  run_command("history").stdout.lines().map(row => row.words().list()[1..].join(" "))
}

pub const receipts = "Receipt;Depot;Product;Litres\n"
pub const first_receipt = "R1;Fleet;diesel;1.000,5\n"
pub const second_receipt = "R2;Fleet;diesel;199,5\n"
pub const petrol_receipt = "R3;Fleet;petrol;400\n"

pub fn notes(count: Int) -> Text { List.filled_by(count, at => "Note {at + 1}\n").join("") }

pub fn with_titled_exports(scene: fn()) {
  with_empty_folder(() => {
    write_file(
      "sources/rates.txt",
      "Conversion factors 2026\nVersion\t1.1\n\nFuel\tPer\tkg CO2e\ndiesel\tL\t2.5\npetrol\tL\t2\n",
    )
    write_file(
      "sources/jan.csv",
      "Fuel card statement;;;\nAccount;4711;;\n;;;\n{receipts}{first_receipt}{second_receipt}",
    )
    write_file("sources/feb.csv", receipts + petrol_receipt)
    check_layout("rates", "--titles {rates}", "fits 1 file")
    check_layout("card", "{card} --titles", "fits 2 files")
    check_sign("Fleet", "3,800.000")
    scene()
  })
}

test "a source's row isn't taken for a title when it's sorted above the headings" with scenarios {
  with_titled_exports(() => {
    (name, sorted) = each(
      ("jan.csv", first_receipt + receipts + second_receipt),
      ("jan.csv", first_receipt + second_receipt + receipts),
      ("jan.csv", "\"Fleet\n{first_receipt}Screen 27\"\n{receipts}{second_receipt}"),
      ("rates.txt", "diesel\tL\t2.5\nFuel\tPer\tkg CO2e\npetrol\tL\t2\n"),
    )
    whole = read_file("sources/{name}") else panic("it was written")
    write_file("sources/{name}", sorted)
    expect run_command("explain Fleet").stdout
      .starts_with("Fleet is unclear\n  {name} {no_headings}\n")
    write_file("sources/{name}", whole)
    expect run_command("status").exit_code == 0
  })
}

test "a damaged row above the headings passes for a title, and so for a removal" with scenarios {
  with_titled_exports(() => {
    write_file("sources/jan.csv", "R1;Fleet;diesel;1;000\n{receipts}{second_receipt}")
    check_status(1, [
      "SECTION  STATE      MOVED kg  REOPENS AT  REVIEWED kg     NOW kg  WHY",
      "Fleet    reopened  2,501.250     190.000    3,800.000  1,298.750  the changes reached 5%",
    ])
  })
}

test "any other row above the headings changes no figure or state" with scenarios {
  with_titled_exports(() => {
    before = status_lines()
    row = each("R9;Fleet;diesel;5\n", "R1;Fleet;diesel;5\n", petrol_receipt)
    warning = "warning: jan.csv:1: {above_headings}"
    write_file("sources/jan.csv", row + receipts + first_receipt + second_receipt)
    check_status(1, before + [warning])

    // It doesn't put off a removal or a loss, either.
    write_file("sources/jan.csv", row + receipts + first_receipt)
    write_file("sources/feb.csv", "Nothing this month\n{receipts}")
    expect run_command("explain Fleet").stdout
      .starts_with("Fleet is reopened\n  feb.csv was lost\n")
    expect status_lines()[2..] == [warning]
  })
}

pub const monthly =
  "--titles --separator ';' --id Month --section =Power --quantity kWh --factor =grid"

pub const months = "Meter;Month;kWh\n"
pub const north = "North;2026-01;1000\n"
pub const south = "South;2026-02;1500\n"
pub const two_months = "{months}{north}{south}"
const above_headings = "the row is above the headings, so it isn't counted"

const power_is_untouched: List<Text> = [
  "SECTION  STATE     MOVED kg  REOPENS AT  REVIEWED kg   NOW kg  WHY",
  "Power    reviewed     0.000      25.000      500.000  500.000",
]

// Signs an export in p.csv, through a layout with these options. It has to come to 2,500 kWh.
pub fn with_signed_power(options: Str, export: Str, scene: fn()) {
  with_empty_folder(() => {
    write_factors(factors)
    write_file("sources/p.csv", export)
    check_layout("m", options, "fits 1 file")
    check_sign("Power", "500.000")
    scene()
  })
}

test "a new row above the headings is left out, and doesn't stop a sign-off" with scenarios {
  period = "Period;2026-01;2026-02\n"
  with_signed_power(monthly, period + two_months, () => {
    write_file("sources/p.csv", "{period}East;2026-03;99999\n{months}{north}{south}")
    write_file("sources/q.csv", "Account;4711;\n\nDepot;2026-04;50\n{months}West;2026-05;10\n")
    check_status(1, [
      "SECTION  STATE     MOVED kg  REOPENS AT  REVIEWED kg   NOW kg  WHY",
      "Power    reviewed     2.000      25.000      500.000  502.000",
      "warning: p.csv:2: {above_headings}",
      "warning: q.csv:3: {above_headings}",
    ])

    check_sign("Power", "502.000")
  })
}

// What may be above the receipts' headings.
table Upper     | text: Str                       | is_row: Bool {
  row           | "R7;Fleet;diesel;1.000,5"       | true
  padded_row    | " R7 ;Fleet;diesel; -5 \r"      | true
  marked_row    | "\u{feff}R7;Fleet;diesel;0"     | true
  quoted_row    | `"R;7";Fleet;diesel;"5"`        | true
  two_line_row  | "\"R\n\n7\";Fleet;diesel;5"     | true
  inch_mark_row | `R7;Fleet;5" pipe;5`            | true
  repeated_row  | "R1;Fleet;diesel;5"             | true
  others_row    | "R3;Fleet;petrol;400"           | true
  new_section   | "R7;Ships;coal;5"               | true
  no_id         | ";Fleet;diesel;5"               | true
  only_factor   | ";;diesel;5"                    | true
  empty         | ""                              | false
  returns       | "\r\r"                          | false
  words         | "Fuel card statement"           | false
  open_quote    | `"Copy`                         | false
  separators    | ";;;"                           | false
  padded_title  | "Account;4711;;"                | false
  too_few       | "R7;Fleet;5"                    | false
  too_many      | "R7;Fleet;diesel;5;5"           | false
  quoted_title  | `"R7;Fleet";diesel;5`           | false
  other_form    | "R7;Fleet;diesel;1.5"           | false
  too_large     | "R7;Fleet;diesel;1000000000000" | false
  total         | "Summe;;;1.200"                 | false
}

type Uppers = List<Upper> where it.size <= 10
type Holder = source | renamed_source | new_file

// Puts these lines above the headings of a file, and checks all that status prints and saves.
fn check_uppers(uppers: [Upper], holder: Holder) {
  name = if holder == :source { "jan.csv" } else { "new.txt" }
  var status = status_lines(), worklist = Text(worklist_header), text = ""
  for upper in uppers {
    warning = "{name}:{text.count("\n") + 1}: {above_headings}"
    text.add("{upper.text}\n")
    if not upper.is_row { continue }
    status.push("warning: {warning}")
    worklist.add(",left out,,,,\"{warning}\"\r\n")
  }

  text.add("{receipts}Summe;;;0\n")
  status.push("warning: {name}:{text.count("\n")}: {no_section}")
  if holder != :new_file { text.add(first_receipt + second_receipt) }
  if holder == :renamed_source { remove_file("sources/jan.csv") }
  write_file("sources/{name}", text)
  exit_code = if uppers.any(upper => upper.is_row) { 1 } else { 0 }
  check_status(exit_code, status)
  expect read_file("audit/worklist.csv") == worklist
}

test "each kind of line above the headings is a row or a title" with scenarios {
  upper = each(Upper.all)
  with_titled_exports(() => check_uppers([upper, :row], :source))
}

test "every row above the headings is left out, in any file, and no title is" (
  uppers: Uppers,
  holder: Holder,
) with scenarios {
  with_titled_exports(() => check_uppers(uppers, holder))
}

test "a factor above the headings is left out too" with scenarios {
  with_titled_exports(() => {
    before = status_lines()
    whole = read_file("sources/rates.txt") else panic("it was written")
    write_file("sources/rates.txt", concat([[0xd6], "l\tL\t1.5\n", whole]))
    check_status(1, before + ["warning: rates.txt:1: {above_headings}"])
  })
}

test "rows that came after the sign-off are only left out, in whatever order they're sorted" (
  seeds: (u8, u8),
) with scenarios {
  with_signed_power(monthly, two_months, () => {
    var lines: List<Text> = [months, "East;2026-03;1\n", "West;2026-04;1\n"]
    write_file("sources/late.csv", lines.join(""))
    before = run_command("status")
    whole = lines.join("")
    for seed in [seeds.0, seeds.1] {
      var rng = random.new(seed)
      rng.shuffle(edit lines)
      write_file("sources/late.csv", lines.join(""))
      above = lines.find(months) else panic("the headings are there")
      expect status_lines()[2..]
        == List.filled_by(above, at => "warning: late.csv:{at + 1}: {above_headings}")
      expect states() == "Power reviewed"
    }

    write_file("sources/late.csv", whole)
    expect run_command("status") == before
  })
}

test "a signed row that comes back above the headings makes its file unreadable" with scenarios {
  with_signed_power(monthly, two_months, () => {
    write_file("sources/p.csv", months + south)
    _ = run_command("status")
    write_file("sources/p.csv", north + months + south)
    expect status_lines()[2..] == ["warning: p.csv {no_headings}"]
  })
}

test "a factor that no signed row names is only left out when it's sorted above the headings"
    with scenarios {
  with_titled_exports(() => {
    whole = read_file("sources/rates.txt") else panic("it was written")
    write_file("sources/rates.txt", "{whole}lpg\tL\t1.5\n")
    before = status_lines()
    write_file("sources/rates.txt", "lpg\tL\t1.5\n{whole}")
    check_status(1, before + ["warning: rates.txt:1: {above_headings}"])
  })
}

test "rows above the headings count toward the 20 lines, and past those a .txt file gets no warning"
    with scenarios {
  (name, count) = (each("q.csv", "q.txt"), each(20, 21))
  with_signed_power(monthly, two_months, () => {
    write_file("sources/{name}", "{notes(count - 1)}East;2026-03;5\n{months}")
    if count == 20 {
      check_status(1, power_is_untouched + ["warning: {name}:20: {above_headings}"])
    } else if name == "q.csv" {
      check_status(1, power_is_untouched + ["warning: q.csv {not_a_table}"])
    } else {
      check_status(0, power_is_untouched)
    }
  })
}

test "if a source is renamed and sorted at once, its rows above the headings are removals"
    with scenarios {
  with_signed_power(monthly, two_months, () => {
    remove_file("sources/p.csv")
    write_file("sources/q.csv", north + months + south)
    check_status(1, [
      "SECTION  STATE     MOVED kg  REOPENS AT  REVIEWED kg   NOW kg  WHY",
      "Power    reopened   200.000      25.000      500.000  300.000  p.csv was lost",
      "warning: q.csv:1: {above_headings}",
    ])
  })
}

pub const van = "2,Fleet,10,L,diesel\n"
pub const heaters = "1,Heat,50,L,diesel\n2,Heat,50,L,diesel\n3,Heat,50,L,diesel\n"

// Fleet has one small row in fuel.csv, and the rest of that file is Heat's.
pub fn with_shared_file(signed: [Str], scene: fn()) {
  with_empty_folder(() => {
    write_factors(factors)
    write_file("sources/big.csv", activity_header + "1,Fleet,1000,L,diesel\n")
    write_fuel(van + heaters)
    for section in signed { expect run_command("sign {section} --by Ann").exit_code == 0 }
    scene()
  })
}

const mark = "\u{feff}"

const by_meter =
  "--titles --separator ';' --id Meter --section =Power --quantity kWh --factor =grid"

// Saves a file as a spreadsheet's "CSV UTF-8" does.
fn write_marked(name: Str, text: Str) { write_file("sources/{name}", mark + text) }

test "sorting an export that has a byte order mark reopens nothing" with scenarios {
  (rows, sorted) = each(
    ("East;1000\nSouth;1500\n", "East;1000\nMeter;kWh\nSouth;1500\n"),
    ("East;1000\nSouth;1500\n", "\"East\";\"1000\"\r\n\"Meter\";\"kWh\"\r\n\"South\";\"1500\"\r\n"),
    ("East;2500\n", "East;2500\nMeter;kWh\n"),
  )
  with_signed_power(by_meter, "{mark}Meter;kWh\n{rows}", () => {
    write_marked("p.csv", sorted)
    check_status(1, [
      "SECTION  STATE    MOVED kg  REOPENS AT  REVIEWED kg  NOW kg  WHY",
      "Power    unclear   500.000      25.000      500.000   0.000  p.csv {no_headings}",
      "warning: p.csv {no_headings}",
    ])

    write_marked("p.csv", "Meter;kWh\n{rows}")
    check_status(0, power_is_untouched)
  })
}

test "a byte order mark doesn't hide a row above the headings" with scenarios {
  with_signed_power(by_meter, "{mark}Meter;kWh\nEast;1000\nSouth;1500\n", () => {
    warning = "q.csv:1: {above_headings}"
    write_marked("q.csv", "99999;West\nkWh;Meter\n")
    check_status(1, power_is_untouched + ["warning: {warning}"])
    expect read_file("audit/worklist.csv") == "{worklist_header},left out,,,,\"{warning}\"\r\n"

    write_marked("q.csv", "Statement;\nkWh;Meter\n10;West\n")
    check_status(0, [
      "SECTION  STATE     MOVED kg  REOPENS AT  REVIEWED kg   NOW kg  WHY",
      "Power    reviewed     2.000      25.000      500.000  502.000",
    ])

    write_marked("q.csv", "10;West\nkWh;Meter\n")
    check_status(1, power_is_untouched + ["warning: {warning}"])
  })
}

// How a spreadsheet saves a sheet, once its rows and columns have been put in another order.
data Saving { row_seed: u8, column_seed: u8, is_quoted: Bool, has_crlf: Bool }

// Returns the lines, and how many are above the headings, which are the sheet's first row.
fn Saving.lines(self, sheet: [Str], separator: Str) -> (List<Text>, Int) {
  lines = sheet.map(row => {
    var cells = row.split(';').map(cell => if @is_quoted { "\"{cell}\"" } else { Text(cell) })
    var rng = random.new(@column_seed)
    rng.shuffle(edit cells)
    cells.join(separator) + if @has_crlf { "\r\n" } else { "\n" }
  })

  var sorted = copy lines, rng = random.new(@row_seed)
  rng.shuffle(edit sorted)
  (sorted, sorted.find(lines[0]) else panic("the headings are there"))
}

test "however a marked source is sorted, it's at worst unclear until that's undone" (saving: Saving)
    with scenarios {
  (name, separator, sheet) = each(
    ("jan.csv", ";", receipts + first_receipt + second_receipt),
    ("feb.csv", ";", receipts + petrol_receipt),
    ("rates.txt", "\t", "Fuel;Per;kg CO2e\ndiesel;L;2.5\npetrol;L;2\n"),
  )
  with_titled_exports(() => {
    before = run_command("status")
    (lines, above) = saving.lines(sheet.lines(), separator)
    write_marked(name, lines.join(""))
    if above == 0 {
      expect run_command("status") == before
    } else {
      expect states() == "Fleet unclear"
      expect status_lines()[2..] == ["warning: {name} {no_headings}"]
    }

    write_marked(name, sheet.replace(";", separator))
    expect run_command("status") == before
  })
}

test "however a new marked export is sorted, each row above its headings gets a warning" (
  saving: Saving,
) with scenarios {
  with_titled_exports(() => {
    sheet = "{receipts}R7;Fleet;diesel;0\nR8;Fleet;diesel;0\nSumme;;;0\n"
    (lines, above) = saving.lines(sheet.lines(), ";")
    write_marked("new.csv", lines.join(""))
    status = run_command("status")
    for at, line in lines {
      expect status.stdout.contains("warning: new.csv:{at + 1}: {above_headings}\n")
        == (at < above and not line.contains("Summe"))
    }

    expect status.exit_code == if status.stdout.contains(above_headings) { 1 } else { 0 }
  })
}

test "a sort of the lines that takes the mark below the headings reopens nothing" with scenarios {
  with_signed_power(by_meter, "{mark}Meter;kWh\nEast;1000\nSouth;1500\n", () => {
    write_marked("p.csv", "East;1000\nMeter;kWh\nSouth;1500\n")
    expect states() == "Power unclear"
    write_file("sources/p.csv", "Meter;kWh\nSouth;1500\n{mark}East;1000\n")
    check_status(0, power_is_untouched)
  })
}

test "a source that's renamed and sorted isn't lost if most of its rows are below the headings"
    with scenarios {
  with_signed_power(by_meter, "{mark}Meter;kWh\nEast;10\nSouth;1500\nWest;990\n", () => {
    remove_file("sources/p.csv")
    write_file("sources/q.csv", "{each("", mark)}East;10\nMeter;kWh\nSouth;1500\nWest;990\n")
    check_status(1, [
      "SECTION  STATE     MOVED kg  REOPENS AT  REVIEWED kg   NOW kg  WHY",
      "Power    reviewed     2.000      25.000      500.000  498.000",
      "warning: q.csv:1: {above_headings}",
    ])
  })
}
