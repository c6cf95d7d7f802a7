// Reading exports through layouts, and changing those.
import server/scenarios {
  CommandResult, check_all_or_nothing, check_concurrent, main_host, read_file, remove_file,
  run_command, write_file,
}
import ../helpers { activity_header }
import ../main {
  card, check_layout, check_status, history_lines, meters, no_headings, no_section, rates, readings,
  states, with_client, with_exports, with_signed_fleet, with_titled_exports,
}

test "the client's exports are followed through edits, and nothing is guessed" with scenarios {
  with_exports(() => {
    header = "Product;Litres;Receipt;Depot\n"
    write_file("sources/jan.csv", header + "diesel;189,5;R2;Fleet\ndiesel;1010,5;R1;Fleet\n")
    write_file("sources/feb.csv", activity_header + "R3,Fleet,400,L,petrol\n")
    check_status(1, [
      "SECTION  STATE     MOVED kg  REOPENS AT  REVIEWED kg     NOW kg  WHY",
      "Power    unsigned         -           -            -  4,000.000",
      "Fleet    reviewed    50.000     190.000    3,800.000  3,800.000",
      "warning: power.csv:4: {no_section}",
    ])

    write_file("sources/jan.csv", header + "diesel;199.5;R2;Fleet\ndiesel;1.000,5;R1;Fleet\n")
    write_file("sources/power.csv", readings)
    write_file(
      "sources/march.csv",
      "Invoice,Site,Meter,Month,MWh,Tariff\nV1,Power,M1,2026-03,9,grid\n",
    )
    check_layout(
      "invoices",
      "--id Invoice --section Site --quantity MWh --factor Tariff",
      "fits 1 file",
    )
    check_status(1, [
      "SECTION  STATE     MOVED kg  REOPENS AT  REVIEWED kg     NOW kg  WHY",
      "Fleet    unclear    498.750     190.000    3,800.000  3,301.250  jan.csv:2: the quantity \"199.5\" isn't written like 1.234,5",
      "Power    unsigned         -           -            -  4,000.000  march.csv can't be read: it fits the layouts invoices and meters",
      "warning: march.csv can't be read: it fits the layouts invoices and meters",
    ])
  })
}

test "layouts lists those in force, and history lists every change" with scenarios {
  with_exports(() => {
    other = "--factor Gas --value GWP"
    check_layout("meters", "--remove", "is removed")
    check_layout("card", other, "fits 0 files")
    expect run_command("layouts") == CommandResult { stdout: "card {other}\nrates {rates}\n" }
    expect history_lines() == [
      "rates layout set by Ann: {rates}",
      "card layout set by Ann: {card}",
      "meters layout set by Ann: {meters}",
      "Fleet signed by Ann at 3,800.000 kg, to reopen at 5% (sign-off 1)",
      "meters layout removed by Ann: --remove",
      "card layout set by Ann: {other}",
    ]
  })
}

test "layouts and history show --titles" with scenarios {
  with_titled_exports(() => {
    expect run_command("layouts").stdout == "card --titles {card}\nrates --titles {rates}\n"
    expect history_lines()[0] == "rates layout set by Ann: --titles {rates}"
  })
}

test "layouts gives the options in its own order, with --times as a plain number" with scenarios {
  with_client(() => {
    write_file("sources/rates.tsv", "Year\tFuel\tg CO2e\n2026\tvan\t1,250.5\n")
    check_layout(
      "rates",
      "--times 1e-3 --value 'g CO2e' --factor Fuel --factor Year --unit =km --numbers 1,234.5 --separator tab",
      "fits 1 file",
    )
    expect run_command("layouts") == CommandResult {
      stdout: "rates --separator tab --numbers 1,234.5 --factor Fuel --factor Year --value 'g CO2e' --unit =km --times 0.001\n",
    }
  })
}

test "a layout that's refused says why, and changes nothing" with scenarios {
  with_exports(() => {
    (arguments, reason) = each(
      ("meters --by Ann {meters.replace("=kWh", "Unit")}", "--times can't go with a --unit column"),
      ("meters --by Ann {meters} --quantity kWh", "--quantity was given twice"),
      ("meters --by Ann {meters} --titles=2", "--titles"),
      ("meters {meters}", "--by is needed"),
      ("gas --by Ann --remove", "there's no layout named gas"),
    )
    ledger = read_file("audit/ledger.json")
    remove_file("sources/jan.csv")
    refusal = run_command("layout {arguments}")
    expect refusal.exit_code == 2 and refusal.stdout == "" and refusal.stderr.contains(reason)
    expect read_file("audit/ledger.json") == ledger
  })
}

test "a source that fits no layout any more has lost its headings, until one fits again"
    with scenarios {
  with_exports(() => {
    expect run_command("sign Power --by Ann").exit_code == 0
    check_layout("gas", meters.replace("MWh", "m3").replace("Power", "Fleet"), "fits 0 files")
    if each(true, false) {
      check_layout("meters", "--remove", "is removed")
    } else {
      check_layout("meters", meters.replace("MWh", "kWh"), "fits 0 files")
    }

    expect states() == "Power unclear, Fleet reviewed"
    expect read_file("audit/worklist.csv")?.contains(",unread,,,,power.csv {no_headings}") == true
    check_layout("power", meters, "fits 1 file")
    expect run_command("status").exit_code == 0
  })
}

test "a change of layout is judged like an edit, and only a sign-off closes what it reopens"
    with scenarios {
  with_exports(() => {
    sign_off = read_file("audit/sign-offs/1.json")
    check_layout("card", "{card} --times 1.01", "fits 2 files")
    expect states() == "Power unsigned, Fleet reviewed"
    (options, reason) = each(
      ("{card} --times 1.05", "190.001 kg moved: the changes reached 5%"),
      ("{card} --id Depot", "7,600.000 kg moved: feb.csv was lost; jan.csv was lost"),
    )
    check_layout("card", options, "fits 2 files")
    expect history_lines().last() == "Fleet reopened, {reason}"
    check_layout("card", card, "fits 2 files")
    expect states() == "Fleet reopened, Power unsigned"
    expect read_file("audit/sign-offs/1.json") == sign_off
  })
}

test "a source that comes to fit two layouts is unclear, until one is removed" with scenarios {
  with_exports(() => {
    check_layout("again", card, "fits 2 files")
    expect run_command("explain Fleet").stdout.starts_with(
      "Fleet is unclear\n  feb.csv can't be read: it fits the layouts again and card\n"
    )
    check_layout("card", "--remove", "is removed")
    expect states() == "Power unsigned, Fleet reviewed"
  })
}

const gases = "layout gases --by Bo --factor Gas --value GWP"

test "whatever fails, a change of layout is saved whole or not at all" with scenarios {
  with_signed_fleet(() => check_all_or_nothing(gases, reads: ["layouts"]))
}

test "whichever write fails, layout says that it has saved just if the history has it"
    with scenarios {
  with_client(() => {
    writes_that_work = each(0..=30)
    main_host().edit_disk((edit disk) => disk.failing_changes = [writes_that_work])
    CommandResult { exit_code, stdout, stderr } = run_command(gases)
    has_failed = main_host().edit_disk((edit disk) => disk.failing_changes.pop() is none)
    is_saved = run_command("history").stdout.contains("layout set by Bo")
    expect run_command("layouts").stdout.starts_with("gases ") == is_saved
    expect (exit_code == 0 or stderr.contains("Layout gases is saved, but ")) == is_saved
    expect exit_code == if stdout.is_empty() { 2 } else { 0 }

    // The last case comes after every write.
    if writes_that_work == 30 { expect not has_failed }
  })
}

test "a change of layout and another command act as if one ran after the other" with scenarios {
  with_exports(() => {
    other = each("sign Power --by Bo", "layout meters --by Bo --remove", gases)
    change = "layout meters --by Ann {meters.replace("1000", "2000")}"
    check_concurrent(change, other, reads: ["layouts", "status"])
  })
}
