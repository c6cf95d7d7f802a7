// What `status`, `history` and the worklist say.
import server/scenarios { CommandResult, read_file, remove_file, run_command, write_file }
import ../helpers { activity_header }
import ../main {
  check_status, fuel, states, with_client, with_empty_folder, with_signed_client, worklist_header,
  write_factors, write_fuel,
}

test "status lists each section's total, and what's wrong with the files" with scenarios {
  with_client(() => {
    write_file(
      "sources/more.csv",
      activity_header + "4,Fleet,1,L,\u{1b}[2J\n3,Fleet,,L,diesel\n,,9,,",
    )
    write_file("sources/torn.csv", activity_header + "5,Fl")
    check_status(1, [
      "SECTION  STATE     MOVED kg  REOPENS AT  REVIEWED kg     NOW kg  WHY",
      "Boiler   unsigned         -           -            -  1,000.000",
      "Fleet    unsigned         -           -            -  3,000.000  more.csv:2: no table has the factor \u{fffd}[2J; and 1 more",
      "Office   unsigned         -           -            -  1,000.000",
      "warning: torn.csv can't be read: a row has a different number of cells than the header, on line 2",
      "warning: more.csv:4: the row has no section, so it isn't counted",
    ])
  })
}

test "a table can have two other columns with the same heading" with scenarios {
  with_signed_client(() => {
    write_file(
      "sources/power.csv",
      "id,section,quantity,Note,unit,factor,Note\n1,Office,5000,a,kWh,grid,b\n",
    )
    expect states() == "Boiler reviewed, Fleet reviewed, Office reviewed"
  })
}

test "a folder with no sources is an error" with scenarios {
  with_empty_folder(() => {
    expect run_command("status")
      == CommandResult { exit_code: 2, stderr: "evidence: there's no sources/ folder here\n" }
  })
}

test "signed sections are reopened by their own thresholds, and ranked" with scenarios {
  with_signed_client(() => {
    expect run_command("sign Office --by Bo --threshold 10kg")
      == CommandResult { stdout: "Office is signed at 1,000.000 kg\n" }
    expect run_command("status").exit_code == 0

    write_fuel("1,Fleet,1100,L,diesel\n2,Fleet,100,L,diesel\n1,Boiler,410,L,diesel\n")
    write_factors("diesel,L,2.5\ngrid,kWh,0.198\n")
    check_status(1, [
      "SECTION  STATE     MOVED kg  REOPENS AT  REVIEWED kg     NOW kg  WHY",
      "Fleet    reopened   500.000     150.000    3,000.000  3,000.000  the changes reached 5%",
      "Office   reopened    10.000      10.000    1,000.000    990.000  the changes reached 10kg",
      "Boiler   reviewed    25.000      50.000    1,000.000  1,025.000",
    ])
  })
}

fn write_heat(kwh: Int, kg_per_kwh: Str) {
  write_file("sources/heat.csv", "{activity_header}1,Heat,{kwh},kWh,gas\n")
  write_factors("diesel,L,2.5\ngas,kWh,{kg_per_kwh}\n")
}

test "a section with a credit is signed as it was seen, and reopens at just its threshold"
    with scenarios {
  with_empty_folder(() => {
    seen = "--seen db0e47516a10d7ee40bfeda2"
    write_fuel("2,Fleet,-200,L,diesel\n1,Fleet,1e3,L,diesel\n3,Fleet,0.0002,,diesel\n")
    write_heat(4000, "0.2")
    page = """
      Fleet is unsigned

      ROW    QUANTITY  FACTOR                kg  WHERE
      1        1000 L  diesel at 2.5  2,500.000  fuel.csv:3, factors.csv:2
      2        -200 L  diesel at 2.5   -500.000  fuel.csv:2, factors.csv:2
      3        0.0002  diesel at 2.5      0.001  fuel.csv:4, factors.csv:2
      Total                           2,000.001

      To sign just these rows, add {seen}
      """
    expect run_command("explain Fleet") == CommandResult { stdout: "{page}\n" }

    write_fuel("2,Fleet,-201,L,diesel\n1,Fleet,1001,L,diesel\n3,Fleet,0.0002,,diesel\n")
    expect run_command("sign Fleet --by Ann {seen}") == CommandResult {
      exit_code: 1,
      stderr: "evidence: Fleet isn't signed: its rows aren't the ones that you saw\n",
    }

    write_fuel("3,Fleet,2e-4,,diesel\n1,Fleet,1000.0,L,diesel\n2,Fleet,-200,L,diesel\n")
    expect run_command("sign Fleet --by Ann {seen} --threshold 10%")
      == CommandResult { stdout: "Fleet is signed at 2,000.001 kg\n" }
    expect run_command("sign Heat --by Ann --threshold 40kg")
      == CommandResult { stdout: "Heat is signed at 800.000 kg\n" }

    write_fuel("3,Fleet,2e-4,,diesel\n1,Fleet,1060,L,diesel\n2,Fleet,-260,L,diesel\n")
    write_heat(5000, "0.16")
    check_status(1, [
      "SECTION  STATE     MOVED kg  REOPENS AT  REVIEWED kg     NOW kg  WHY",
      "Heat     reopened   400.000      40.000      800.000    800.000  the changes reached 40kg",
      "Fleet    reviewed   300.000     300.001    2,000.001  2,000.001",
    ])

    write_fuel("1,Fleet,1060,L,diesel\n2,Fleet,-260,L,diesel\n")
    write_heat(4000, "0.2")
    check_status(1, [
      "SECTION  STATE     MOVED kg  REOPENS AT  REVIEWED kg     NOW kg  WHY",
      "Fleet    reopened   300.001     300.001    2,000.001  2,000.000  the changes reached 10%",
      "Heat     reopened     0.000      40.000      800.000    800.000  the changes reached 40kg",
    ])
  })
}

test "the worklist is kept up to date, and can't run a client's formula" with scenarios {
  with_signed_client(() => {
    expect read_file("audit/worklist.csv") == worklist_header
    write_fuel(fuel + "3,Fleet,-100,L,diesel\n1,=A1,1,L,diesel\n")
    write_file("sources/new", concat([activity_header, [0xff]]))
    _ = run_command("status")
    expect read_file("audit/worklist.csv")
      == worklist_header
        + "Fleet,reopened,250000,3000000,2750000,the changes reached 5%\r\n"
        + `"'=A1","unsigned","","","2500",""`
        + "\r\n"
        + ",unread,,,,new can't be read: it isn't UTF-8\r\n"
  })
}

test "history lists each sign-off and reopening once" with scenarios {
  with_client(() => {
    _ = run_command("sign Office --by Ann")
    remove_file("sources/power.csv")
    _ = run_command("status")
    _ = run_command("sign Office --by Bo --threshold 1kg")
    expect run_command("history").stdout.lines().map(row => Text(row.cut(' ').1 else "")) == [
      " Office  signed by Ann at 1,000.000 kg, to reopen at 5% (sign-off 1)",
      " Office  reopened, 1,000.000 kg moved: power.csv was lost",
      " Office  signed by Bo at 0.000 kg, to reopen at 1kg (sign-off 2)",
    ]
  })
}
