// These tests run the real main on a simulated machine.
import server/scenarios {
  CommandResult, check_all_or_nothing, check_concurrent, remove_file, run_command, write_file,
}
import ./helpers { activity_header, factor_header }

const fuel = "1,Fleet,1000,L,diesel\n2,Fleet,200,L,diesel\n1,Boiler,400,L,diesel\n"
const factors = "diesel,L,2.5\ngrid,kWh,0.2\n"

fn write_fuel(rows: Str) { write_file("sources/fuel.csv", activity_header + rows) }
fn write_factors(rows: Str) { write_file("sources/factors.csv", factor_header + rows) }

fn with_client(scene: fn()) {
  scenarios.run(main, autostart: false, () => {
    write_fuel(fuel)
    write_factors(factors)
    write_file("sources/power.csv", activity_header + "1,Office,5000,kWh,grid\n")
    scene()
  })
}

fn with_signed_client(scene: fn()) {
  with_client(() => {
    for section in ["Fleet", "Boiler", "Office"] {
      expect run_command("sign {section} --by Ann").exit_code == 0
    }

    scene()
  })
}

// The first two columns of the status, as in "Fleet reopened, Boiler reviewed".
fn states() -> Text {
  run_command("status").stdout.lines()[1..].map(row => row.words().list()[..2].join(" ")).join(", ")
}

test "status lists each section's total, and what's wrong with the files" with scenarios {
  with_client(() => {
    write_file(
      "sources/more.csv",
      activity_header + "4,Fleet,1,L,\u{1b}[2J\n3,Fleet,,L,diesel\n,,9,,",
    )
    write_file("sources/torn.csv", activity_header + "5,Fl")
    expected = """
      SECTION  STATE     MOVED kg  REOPENS AT  REVIEWED kg     NOW kg  WHY
      Boiler   unsigned         -           -            -  1,000.000
      Fleet    unsigned         -           -            -  3,000.000  more.csv:2: no table has the factor \u{fffd}[2J; and 1 more
      Office   unsigned         -           -            -  1,000.000
      warning: torn.csv can't be read: a row has a different number of cells than the header, on line 2
      warning: more.csv:4: the row has no section, so it isn't counted
      """
    expect run_command("status") == CommandResult { exit_code: 1, stdout: "{expected}\n" }
  })
}

test "a folder with no sources is an error" with scenarios {
  scenarios.run(main, autostart: false, () => {
    expect run_command("status")
      == CommandResult { exit_code: 2, stderr: "evidence: there's no sources/ folder here\n" }
  })
}

test "signed sections are reopened by their own thresholds, and ranked" with scenarios {
  with_signed_client(() => {
    expect run_command("sign Office --by Bo --threshold 10kg")
      == CommandResult { stdout: "Office is signed at 1,000.000 kg\n" }
    expect run_command("status").exit_code == 0

    write_fuel("1,Fleet,1100,L,diesel\n2,Fleet,100,L,diesel\n1,Boiler,410,L,diesel\n")
    write_factors("diesel,L,2.5\ngrid,kWh,0.198\n")
    expected = """
      SECTION  STATE     MOVED kg  REOPENS AT  REVIEWED kg     NOW kg  WHY
      Fleet    reopened   500.000     150.000    3,000.000  3,000.000  the changes reached 5%
      Office   reopened    10.000      10.000    1,000.000    990.000  the changes reached 10kg
      Boiler   reviewed    25.000      50.000    1,000.000  1,025.000
      """
    expect run_command("status") == CommandResult { exit_code: 1, stdout: "{expected}\n" }
  })
}

test "a rename and a sort between runs reopen nothing" with scenarios {
  with_signed_client(() => {
    remove_file("sources/fuel.csv")
    write_file("sources/old/final.txt", activity_header + fuel.lines().reversed().join("\r\n"))
    expect run_command("status").exit_code == 0
  })
}

test "a lost file reopens its sections, until they're signed again" with scenarios {
  with_signed_client(() => {
    if each(true, false) {
      remove_file("sources/fuel.csv")
    } else {
      write_file("sources/fuel.csv", "")
    }

    expect run_command("status").stdout.contains("fuel.csv is lost")
    write_fuel(fuel)
    expect states() == "Boiler reopened, Fleet reopened, Office reviewed"
    expect run_command("sign Fleet --by Ann").exit_code == 0
    expect states() == "Boiler reopened, Fleet reviewed, Office reviewed"
  })
}

test "a section isn't signed while its figures are incomplete" with scenarios {
  with_client(() => {
    write_factors("grid,kWh,0.2\n")
    expect run_command("sign Boiler --by Ann") == CommandResult {
      exit_code: 1,
      stderr: "evidence: Boiler isn't signed: fuel.csv:4: no table has the factor diesel\n",
    }

    write_file("sources/torn.csv", activity_header + "2,Off")
    expect run_command("sign Office --by Ann").stderr.contains("some of its rows may be missing")
    expect run_command("sign Flee --by Ann")
      == CommandResult { exit_code: 2, stderr: "evidence: there's no section named Flee\n" }
    expect run_command("sign Office --by Ann --threshold 5").exit_code == 2
  })
}

test "whatever fails, a sign-off is saved whole or not at all" with scenarios {
  with_client(() => {
    if each(false, true) {
      expect run_command("sign Fleet --by Ann").exit_code == 0
      write_fuel("1,Fleet,5,L,diesel\n")
    }

    check_all_or_nothing("sign Fleet --by Bo", reads: ["status"])
  })
}

table Concurrent | arguments: Str {
  status         | "status"
  sign_fleet     | "sign Fleet --by Ann"
  sign_boiler    | "sign Boiler --by Bo --threshold 1kg"
}

test "two commands at once act as if one ran after the other" (
  first: Concurrent,
  second: Concurrent,
) with scenarios {
  with_signed_client(() => {
    write_fuel("1,Fleet,5,L,diesel\n1,Boiler,5,L,diesel\n")
    check_concurrent(first.arguments, second.arguments, reads: ["status"])
  })
}
