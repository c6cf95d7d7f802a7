// What the tests in scenes/ share. They run the real main on a simulated machine, and have a file
// for each subject.
import file_details
import server/scenarios { CommandResult, main_host, run_command, write_file }
import ./helpers { activity_header, factor_header }

pub const fuel = "1,Fleet,1000,L,diesel\n2,Fleet,200,L,diesel\n1,Boiler,400,L,diesel\n"
pub const factors = "diesel,L,2.5\ngrid,kWh,0.2\n"
pub const worklist_header = "\u{feff}section,state,moved_g,reviewed_g,now_g,why\r\n"

pub fn write_fuel(rows: Str) { write_file("sources/fuel.csv", activity_header + rows) }
pub fn write_factors(rows: Str) { write_file("sources/factors.csv", factor_header + rows) }

pub fn with_empty_folder(scene: fn()) { scenarios.run(main, autostart: false, () => scene()) }

pub fn check_status(exit_code: Int, lines: [Text]) {
  status = run_command("status")
  expect status == CommandResult { exit_code, stdout: lines.join("\n") + "\n" }
}

pub fn check_sign(section: Str, kg: Str) {
  expect run_command("sign {section} --by Ann")
    == CommandResult { stdout: "{section} is signed at {kg} kg\n" }
}

pub fn with_client(scene: fn()) {
  with_empty_folder(() => {
    write_fuel(fuel)
    write_factors(factors)
    write_file("sources/power.csv", activity_header + "1,Office,5000,kWh,grid\n")
    scene()
  })
}

pub fn with_signed_client(scene: fn()) {
  with_client(() => {
    for section in ["Fleet", "Boiler", "Office"] {
      expect run_command("sign {section} --by Ann").exit_code == 0
    }

    scene()
  })
}

pub fn status_lines() -> List<Text> { run_command("status").stdout.lines().map(line => Text(line)) }

// The first two columns of the status, as in "Fleet reopened, Boiler reviewed".
pub fn states() -> Text {
  rows = status_lines()[1..].filter(row => not row.starts_with("warning: "))
  rows.map(row => row.words().list()[..2].join(" ")).join(", ")
}

pub fn fingerprint_in(page: Str) -> Text {
  page.words().list().last() else panic("the page is empty")
}

pub const fleet_rows = "1,Fleet,1000,L,diesel\n2,Fleet,200,L,diesel\n"

pub const fleet_is_reviewed: List<Text> = [
  "SECTION  STATE     MOVED kg  REOPENS AT  REVIEWED kg     NOW kg  WHY",
  "Fleet    reviewed     0.000     150.000    3,000.000  3,000.000",
]

pub const no_section = "the row has no section, so it isn't counted"
pub const not_a_table = "isn't used: it isn't a plain file with the columns id, section, quantity and factor, or factor and kg_co2e_per_unit"

pub fn with_signed_fleet(scene: fn()) {
  with_empty_folder(() => {
    write_fuel(fleet_rows)
    write_factors("diesel,L,2.5\n")
    check_sign("Fleet", "3,000.000")
    scene()
  })
}

pub fn write_link(name: Str, target: Path) {
  main_host().run_function(() => {
    file_details.make_symlink(target, "sources/{name}") catch e { panic("{e}") }
  })
}

pub const no_headings = "can't be read: its first row isn't the headings"

pub const rates = "--separator tab --factor Fuel --value 'kg CO2e' --unit Per"
pub const card = "--separator ';' --numbers 1.234,5 --id Receipt --section Depot --quantity Litres --factor Product --unit =L --total Summe"
pub const meters = "--id Meter --id Month --section =Power --quantity MWh --factor =grid --unit =kWh --times 1000 --total Total"
pub const january = "Receipt;Date;Depot;Product;Litres\nR1;03.01.2026;Fleet;diesel;1.000,5\nR2;09.01.2026;Fleet;diesel;199,5\n;Summe;;;1.200,0\n"
pub const readings = "Meter,Month,MWh\nM1,2026-01,12.345\nM1,2026-02,7.655\n"

pub fn check_layout(name: Str, options: Str, outcome: Str) {
  expect run_command("layout {name} --by Ann {options}")
    == CommandResult { stdout: "Layout {name} {outcome}\n" }
}

// The fleet is signed, and the power isn't.
pub fn with_exports(scene: fn()) {
  with_empty_folder(() => {
    write_file("sources/jan.csv", january)
    write_file("sources/feb.csv", "LITRES;Product;Depot;Receipt;Net\n400;petrol;Fleet;R3;612,00\n")
    write_file("sources/power.csv", readings + "Total,,20\n")
    write_file(
      "sources/rates.txt",
      "Fuel\tPer\tkg CO2e\ndiesel\tL\t2.5\npetrol\tL\t2\ngrid\tkWh\t0.2\n",
    )
    check_layout("rates", rates, "fits 1 file")
    check_layout("card", card, "fits 2 files")
    check_layout("meters", meters, "fits 1 file")
    check_sign("Fleet", "3,800.000")
    scene()
  })
}

pub fn history_lines() -> List<Text> {
  run_command("history").stdout.lines().map(row => row.words().list()[1..].join(" "))
}

pub const receipts = "Receipt;Depot;Product;Litres\n"
pub const first_receipt = "R1;Fleet;diesel;1.000,5\n"
pub const second_receipt = "R2;Fleet;diesel;199,5\n"
pub const petrol_receipt = "R3;Fleet;petrol;400\n"

pub fn notes(count: Int) -> Text { List.filled_by(count, at => "Note {at + 1}\n").join("") }

pub fn with_titled_exports(scene: fn()) {
  with_empty_folder(() => {
    write_file(
      "sources/rates.txt",
      "Conversion factors 2026\nVersion\t1.1\n\nFuel\tPer\tkg CO2e\ndiesel\tL\t2.5\npetrol\tL\t2\n",
    )
    write_file(
      "sources/jan.csv",
      "Fuel card statement;;;\nAccount;4711;;\n;;;\n{receipts}{first_receipt}{second_receipt}",
    )
    write_file("sources/feb.csv", receipts + petrol_receipt)
    check_layout("rates", "--titles {rates}", "fits 1 file")
    check_layout("card", "{card} --titles", "fits 2 files")
    check_sign("Fleet", "3,800.000")
    scene()
  })
}

pub const monthly =
  "--titles --separator ';' --id Month --section =Power --quantity kWh --factor =grid"

pub const months = "Meter;Month;kWh\n"
pub const north = "North;2026-01;1000\n"
pub const south = "South;2026-02;1500\n"
pub const two_months = "{months}{north}{south}"
pub const above_headings = "the row is above the headings, so it isn't counted"

pub const power_is_untouched: List<Text> = [
  "SECTION  STATE     MOVED kg  REOPENS AT  REVIEWED kg   NOW kg  WHY",
  "Power    reviewed     0.000      25.000      500.000  500.000",
]

// Signs an export in p.csv, through a layout with these options. It has to come to 2,500 kWh.
pub fn with_signed_power(options: Str, export: Str, scene: fn()) {
  with_empty_folder(() => {
    write_factors(factors)
    write_file("sources/p.csv", export)
    check_layout("m", options, "fits 1 file")
    check_sign("Power", "500.000")
    scene()
  })
}

pub const van = "2,Fleet,10,L,diesel\n"
pub const heaters = "1,Heat,50,L,diesel\n2,Heat,50,L,diesel\n3,Heat,50,L,diesel\n"

// Fleet has one small row in fuel.csv, and the rest of that file is Heat's.
pub fn with_shared_file(signed: [Str], scene: fn()) {
  with_empty_folder(() => {
    write_factors(factors)
    write_file("sources/big.csv", activity_header + "1,Fleet,1000,L,diesel\n")
    write_fuel(van + heaters)
    for section in signed { expect run_command("sign {section} --by Ann").exit_code == 0 }
    scene()
  })
}
