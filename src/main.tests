// These tests run the real main on a simulated machine.
import server/scenarios { CommandResult, run_command, write_file }
import ./helpers { activity_header, factor_header }

const fuel = "1,Fleet,1000,L,diesel\n2,Fleet,200,L,diesel\n1,Boiler,400,L,diesel\n"
const factors = "diesel,L,2.5\ngrid,kWh,0.2\n"

fn write_fuel(rows: Str) { write_file("sources/fuel.csv", activity_header + rows) }
fn write_factors(rows: Str) { write_file("sources/factors.csv", factor_header + rows) }

fn with_client(scene: fn()) {
  scenarios.run(main, autostart: false, () => {
    write_fuel(fuel)
    write_factors(factors)
    write_file("sources/power.csv", activity_header + "1,Office,5000,kWh,grid\n")
    scene()
  })
}

test "status lists each section's total, and what's wrong with the files" with scenarios {
  with_client(() => {
    write_file(
      "sources/more.csv",
      activity_header + "4,Fleet,1,L,\u{1b}[2J\n3,Fleet,,L,diesel\n,,9,,",
    )
    write_file("sources/torn.csv", activity_header + "5,Fl")
    expected = """
      SECTION  STATE     MOVED kg  REOPENS AT  REVIEWED kg     NOW kg  WHY
      Boiler   unsigned         -           -            -  1,000.000
      Fleet    unsigned         -           -            -  3,000.000  more.csv:2: no table has the factor \u{fffd}[2J; and 1 more
      Office   unsigned         -           -            -  1,000.000
      warning: torn.csv can't be read: a row has a different number of cells than the header, on line 2
      warning: more.csv:4: the row has no section, so it isn't counted
      """
    expect run_command("status") == CommandResult { exit_code: 1, stdout: "{expected}\n" }
  })
}

test "a folder with no sources is an error" with scenarios {
  scenarios.run(main, autostart: false, () => {
    expect run_command("status")
      == CommandResult { exit_code: 2, stderr: "evidence: there's no sources/ folder here\n" }
  })
}
