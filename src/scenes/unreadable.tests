// Files that are damaged, or have lost their headings.
import server/scenarios { CommandResult, read_file, remove_file, run_command, write_file }
import ../helpers { activity_header }
import ../main {
  check_sign, check_status, fingerprint_in, fleet_is_reviewed, fleet_rows, fuel, january,
  no_headings, not_a_table, states, with_exports, with_signed_client, with_signed_fleet,
  worklist_header, write_factors, write_fuel, write_link,
}

test "status isn't clear while a file can't be read, even one that nothing relies on"
    with scenarios {
  with_signed_client(() => {
    write_file("sources/torn.csv", activity_header + "5,Fl")
    status = run_command("status")
    expect status.exit_code == 1 and status.stdout.count(" reviewed ") == 3
    remove_file("sources/torn.csv")
    expect run_command("status").exit_code == 0
  })
}

test "a section isn't reviewed or signed while a new file has rows for it that can't be read"
    with scenarios {
  with_signed_client(() => {
    seen = fingerprint_in(run_command("explain Fleet").stdout)
    write_file("sources/late.csv", activity_header + "3,Fleet,99999,L,diesel\nTotal,99999\n")
    expect states() == "Fleet unclear, Boiler reviewed, Office reviewed"
    expect run_command("sign Fleet --by Ann --seen {seen}").stderr
      .contains("late.csv can't be read")
  })
}

test "a row that moves to a file that can't be read doesn't cost a sign-off" with scenarios {
  with_signed_client(() => {
    moved = "2,Fleet,200,L,diesel\n"
    write_fuel(fuel.replace(moved, ""))
    write_file("sources/vans.csv", activity_header + moved + "Total,200\n")
    expect states() == "Fleet unclear, Boiler reviewed, Office reviewed"
    write_file("sources/vans.csv", activity_header + moved)
    expect run_command("status").exit_code == 0
  })
}

test "a slip in the headings leaves a section unclear, until it's mended" with scenarios {
  with_signed_fleet(() => {
    whole = activity_header + fleet_rows
    write_file(
      "sources/fuel.csv",
      each(
        fleet_rows + activity_header,
        whole.replace("quantity", "qty"),
        "Fuel in 2026\n{whole}",
        whole.replace(",", ";"),
      ),
    )
    check_status(1, [
      "SECTION  STATE     MOVED kg  REOPENS AT  REVIEWED kg  NOW kg  WHY",
      "Fleet    unclear  3,000.000     150.000    3,000.000   0.000  fuel.csv {no_headings}",
      "warning: fuel.csv {no_headings}",
    ])
    expect read_file("audit/worklist.csv")
      == worklist_header
        + "Fleet,unclear,3000000,3000000,0,fuel.csv {no_headings}\r\n"
        + ",unread,,,,fuel.csv {no_headings}\r\n"
    expect run_command("sign Fleet --by Ann") == CommandResult {
      exit_code: 1,
      stderr: "evidence: Fleet isn't signed: fuel.csv {no_headings}\n",
    }

    write_fuel(fleet_rows)
    write_file("sources/factors.csv", "factor,unit,kgCO2e\ndiesel,L,2.5\n")
    check_status(1, [
      "SECTION  STATE     MOVED kg  REOPENS AT  REVIEWED kg  NOW kg  WHY",
      "Fleet    unclear  3,000.000     150.000    3,000.000   0.000  factors.csv {no_headings}; and 2 more",
      "warning: factors.csv {no_headings}",
    ])

    write_factors("diesel,L,2.5\n")
    check_status(0, fleet_is_reviewed)
  })
}

test "a source is lost if it's renamed as it loses its headings, or a link takes its place"
    with scenarios {
  with_signed_fleet(() => {
    remove_file("sources/fuel.csv")
    write_file("sources/final.csv", fleet_rows + activity_header)
    if each(false, true) { write_link("fuel.csv", "final.csv") }
    expect run_command("explain Fleet").stdout
      .starts_with("Fleet is reopened\n  fuel.csv was lost\n")
  })
}

test "a source is lost if it's renamed before its headings are mended" with scenarios {
  with_exports(() => {
    sorted = january.lines().reversed().join("\n")
    write_file("sources/jan.csv", sorted)
    expect states() == "Fleet unclear, Power unsigned"
    remove_file("sources/jan.csv")
    write_file("sources/final.csv", sorted)
    expect run_command("explain Fleet").stdout
      .starts_with("Fleet is reopened\n  jan.csv was lost\n")
  })
}

test "a source that's found under another name leaves its old name to any other file"
    with scenarios {
  with_signed_fleet(() => {
    write_file("sources/final.csv", activity_header + fleet_rows)
    write_file("sources/fuel.csv", each("See final.csv\n", fleet_rows + activity_header))
    check_status(1, fleet_is_reviewed + ["warning: fuel.csv {not_a_table}"])

    check_sign("Fleet", "3,000.000")
  })
}
