// Sources that are renamed, lost, split or backed up.
import server/scenarios { remove_file, run_command, write_file }
import ../helpers { activity_header, factor_header }
import ../main {
  check_status, fleet_rows, fuel, heaters, not_a_table, states, van, with_client, with_shared_file,
  with_signed_client, with_signed_fleet, write_factors, write_fuel,
}

test "a rename and a sort between runs reopen nothing" with scenarios {
  with_signed_client(() => {
    remove_file("sources/fuel.csv")
    write_file("sources/old/final.txt", activity_header + fuel.lines().reversed().join("\r\n"))
    expect run_command("status").exit_code == 0
  })
}

test "renaming a damaged file reopens nothing" with scenarios {
  with_signed_client(() => {
    remove_file("sources/fuel.csv")
    write_file("sources/final.csv", activity_header + "3,Fl\n" + fuel)
    expect states() == "Fleet unclear, Boiler unclear, Office reviewed"
    write_file("sources/final.csv", activity_header + fuel)
    expect run_command("status").exit_code == 0
  })
}

test "renaming a file reopens nothing, even if its only row is the damaged one" with scenarios {
  with_signed_client(() => {
    damaged = activity_header + "1,Office,5,000,kWh,grid\n"
    write_file("sources/power.csv", damaged)
    expect states() == "Office unclear, Boiler reviewed, Fleet reviewed"
    remove_file("sources/power.csv")
    write_file("sources/final.csv", damaged)
    expect states() == "Office unclear, Boiler reviewed, Fleet reviewed"
    write_file("sources/final.csv", damaged.replace("5,000", "5000"))
    expect run_command("status").exit_code == 0
  })
}

test "a lost file reopens its sections, until they're signed again" with scenarios {
  with_signed_client(() => {
    if each(true, false) {
      remove_file("sources/fuel.csv")
    } else {
      write_file("sources/fuel.csv", "")
    }

    expect run_command("status").stdout.contains("fuel.csv was lost")
    write_fuel(fuel)
    expect states() == "Boiler reopened, Fleet reopened, Office reviewed"
    expect run_command("sign Fleet --by Ann").exit_code == 0
    expect states() == "Boiler reopened, Fleet reviewed, Office reviewed"
  })
}

test "a source that's emptied is lost, whether or not it had lost its headings" with scenarios {
  with_signed_fleet(() => {
    if each(false, true) {
      write_file("sources/fuel.csv", fleet_rows + activity_header)
      expect states() == "Fleet unclear"
    }

    write_file("sources/fuel.csv", each("\n", "", "\u{feff} \r\n"))
    write_file("sources/march.csv", activity_header)
    check_status(1, [
      "SECTION  STATE      MOVED kg  REOPENS AT  REVIEWED kg  NOW kg  WHY",
      "Fleet    reopened  3,000.000     150.000    3,000.000   0.000  fuel.csv was lost",
      "warning: fuel.csv {not_a_table}",
    ])
  })
}

test "a file is lost even if another has most of the rows that it had for other sections"
    with scenarios {
  with_client(() => {
    depot = "1,Depot,5,L,diesel\n2,Depot,5,L,diesel\n"
    write_file("sources/yard.csv", activity_header + depot + "3,Fleet,10,L,diesel\n")
    write_file("sources/depot.csv", activity_header + depot)
    expect run_command("sign Fleet --by Ann").exit_code == 0
    remove_file("sources/yard.csv")
    page = run_command("explain Fleet").stdout
    expect page.lines()[..2] == ["Fleet is reopened", "  yard.csv was lost"]
  })
}

const last_heater = "3,Heat,50,L,diesel\n"

test "after a split, losing the source reopens just the section whose row went with it"
    with scenarios {
  with_shared_file(["Fleet", "Heat"], () => {
    write_file("sources/heat.csv", activity_header + heaters)
    if each(true, false) {
      write_fuel("")
    } else {
      write_fuel(van + last_heater)
      expect states() == "Heat unclear, Fleet reviewed"
      remove_file("sources/fuel.csv")
    }

    check_status(1, [
      "SECTION  STATE     MOVED kg  REOPENS AT  REVIEWED kg     NOW kg  WHY",
      "Fleet    reopened    25.000     126.250    2,525.000  2,500.000  fuel.csv was lost",
      "Heat     reviewed     0.000      18.750      375.000    375.000",
    ])
  })
}

test "losing the file that Heat's rows were moved to doesn't reopen Fleet" with scenarios {
  with_shared_file(["Fleet", "Heat"], () => {
    write_fuel(van)
    write_file("sources/heat.csv", activity_header + heaters)
    expect run_command("status").exit_code == 0
    remove_file("sources/heat.csv")
    expect states() == "Heat reopened, Fleet reviewed"
  })
}

const fleet_is_untouched: List<Text> = [
  "SECTION  STATE     MOVED kg  REOPENS AT  REVIEWED kg     NOW kg  WHY",
  "Heat     unsigned         -           -            -    375.000",
  "Fleet    reviewed     0.000     126.250    2,525.000  2,525.000",
]

test "deleting an editor's backup reopens nothing" with scenarios {
  with_shared_file(["Fleet"], () => {
    write_factors("diesel,L,2.5\n")
    write_file("sources/factors.csv.bak", factor_header + "grid,kWh,0.2\ndiesel,L,2.5\n")
    in_both = "the factor diesel is at both factors.csv:2 and factors.csv.bak:3"
    check_status(1, [
      "SECTION  STATE      MOVED kg  REOPENS AT  REVIEWED kg  NOW kg  WHY",
      "Fleet    unclear   2,525.000     126.250    2,525.000   0.000  big.csv:2: {in_both}; and 1 more",
      "Heat     unsigned          -           -            -   0.000  fuel.csv:3: {in_both}; and 2 more",
    ])

    if each(true, false) {
      remove_file("sources/factors.csv.bak")
    } else {
      write_file("sources/factors.csv.bak", "")
    }

    check_status(1, fleet_is_untouched)
  })
}

test "a sort reopens nothing, even as a backup is deleted" with scenarios {
  with_signed_fleet(() => {
    rows = fleet_rows + "3,Fleet,1,L,diesel\n"
    write_file("sources/old.csv", activity_header + fleet_rows)
    write_fuel(rows)
    expect states() == "Fleet unclear"
    remove_file("sources/old.csv")
    write_file("sources/fuel.csv", rows + activity_header)
    expect states() == "Fleet unclear"
  })
}
