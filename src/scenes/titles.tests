// Title lines above an export's headings.
import io
import server/scenarios { main_host, remove_file, run_command, write_file }
import ../main {
  card, check_layout, check_sign, check_status, first_receipt, monthly, months, no_headings,
  no_section, north, not_a_table, notes, petrol_receipt, receipts, second_receipt, south,
  two_months, with_signed_power, with_titled_exports,
}
import ../session

test "exports are followed as their titles come and go, up to the limit" with scenarios {
  with_titled_exports(() => {
    columns = "SECTION  STATE     MOVED kg  REOPENS AT  REVIEWED kg     NOW kg  WHY"
    has_moved = "Fleet    reviewed    25.000     190.000    3,800.000  3,825.000"
    write_file("sources/jan.csv", "{receipts}{first_receipt}R2;Fleet;diesel;209,5\n")
    write_file(
      "sources/feb.csv",
      "\"Fleet\" card, February\n\"Corrected copy\n{notes(18)}\n\n{receipts}{petrol_receipt}",
    )
    check_status(0, [columns, has_moved])

    write_file(
      "sources/jan.csv",
      "Fuel card statement\n\nPeriod;January\n{receipts}{first_receipt}R2;Fleet;diesel;199.5\nSumme;;;1.200\n",
    )
    check_status(1, [
      "SECTION  STATE    MOVED kg  REOPENS AT  REVIEWED kg     NOW kg  WHY",
      "Fleet    unclear   498.750     190.000    3,800.000  3,301.250  jan.csv:6: the quantity \"199.5\" isn't written like 1.234,5",
      "warning: jan.csv:7: {no_section}",
    ])

    write_file("sources/jan.csv", "Fuel card statement\n{receipts}{first_receipt}{second_receipt}")
    write_file("sources/mar.csv", "{notes(21)}{receipts}R4;Fleet;diesel;10\n")
    check_status(1, [
      columns,
      "Fleet    reviewed     0.000     190.000    3,800.000  3,800.000",
      "warning: mar.csv {not_a_table}",
    ])

    write_file("sources/mar.csv", "{notes(20)}{receipts}R4;Fleet;diesel;10\n")
    write_file("sources/more.TSV", "Fuel\tPer\tkg CO2\nlpg\tL\t1.5\n")
    write_file("sources/readme.txt", "Sent by the client\n")
    check_status(1, [columns, has_moved, "warning: more.TSV {not_a_table}"])
    check_layout("card", card, "fits 0 files")
  })
}

test "a source with too many titles has lost its headings, until one goes" with scenarios {
  with_titled_exports(() => {
    write_file("sources/feb.csv", notes(21) + receipts + petrol_receipt)
    expect run_command("explain Fleet").stdout
      .starts_with("Fleet is unclear\n  feb.csv {no_headings}\n")
    write_file("sources/feb.csv", notes(20) + receipts + petrol_receipt)
    expect run_command("status").exit_code == 0
  })
}

test "a rename reopens nothing while the new file has only its titles so far" with scenarios {
  with_titled_exports(() => {
    remove_file("sources/feb.csv")
    main_host().run_function(() => {
      {
        upload = io.open_to_write("sources/february.csv")
        upload.add(notes(2))
        expect session.check(1s).finding("Fleet").state == :unclear
        upload.add(receipts + petrol_receipt)
      } catch e {
        panic("{e}")
      }
    })

    expect run_command("status").exit_code == 0
  })
}

test "a title that has a removed row's id doesn't make the export unreadable" with scenarios {
  period = "Period;2026-01;2026-02\n"
  with_signed_power(monthly, period + two_months, () => {
    write_file("sources/p.csv", period + months + south)
    check_status(1, [
      "SECTION  STATE     MOVED kg  REOPENS AT  REVIEWED kg   NOW kg  WHY",
      "Power    reopened   200.000      25.000      500.000  300.000  the changes reached 5%",
    ])

    check_sign("Power", "300.000")
  })
}

test "an export is readable again once a title is put back above the headings" with scenarios {
  title = each("Account;4711;\n", "Account;4711;5\n")
  with_signed_power(monthly, title + two_months, () => {
    before = run_command("status")
    write_file("sources/p.csv", months + title + north + south)
    expect run_command("status") != before
    write_file("sources/p.csv", title + months + north + south)
    expect run_command("status") == before
  })
}

// A title that has an id where a row would: a signed row's, a later row's or nobody's.
type Month = Int where 1 <= it <= 4

table Lookalike | ending: Str {
  no_quantity   | ";"
  date          | ";2026-12"
  too_few       | ""
  too_many      | ";5;5"
}

data Version {
  titles: List<(Month, Lookalike)>,
  has_north: Bool,
  has_east: Bool,
  are_titles_moved_first: Bool,
}

type Versions = List<Version> where it.size <= 3

test "titles change nothing that status says, whichever rows have come and gone" (
  versions: Versions,
) with scenarios {
  with_signed_power(monthly, two_months, () => {
    for version in versions {
      titles = version.titles.first_items(20)
        .map(((month, shape)) => "Period;2026-0{month}{shape.ending}\n")
        .join("")
      var rows = Text(south)
      if version.has_north { rows.add(north) }
      if version.has_east { rows.add("East;2026-03;1\n") }
      if version.are_titles_moved_first {
        write_file("sources/p.csv", months + titles + rows)
        _ = run_command("status")
      }

      write_file("sources/p.csv", titles + months + rows)
      with_titles = run_command("status")
      write_file("sources/p.csv", months + rows)
      expect with_titles == run_command("status")
    }
  })
}
