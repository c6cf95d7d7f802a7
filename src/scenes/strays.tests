// Rows above an export's headings.
import random
import server/scenarios { read_file, remove_file, run_command, write_file }
import ../main {
  above_headings, check_sign, check_status, first_receipt, monthly, months, no_headings, no_section,
  north, not_a_table, notes, petrol_receipt, power_is_untouched, receipts, second_receipt, south,
  states, status_lines, two_months, with_signed_power, with_titled_exports, worklist_header,
}

test "a source's row isn't taken for a title when it's sorted above the headings" with scenarios {
  with_titled_exports(() => {
    (name, sorted) = each(
      ("jan.csv", first_receipt + receipts + second_receipt),
      ("jan.csv", first_receipt + second_receipt + receipts),
      ("jan.csv", "\"Fleet\n{first_receipt}Screen 27\"\n{receipts}{second_receipt}"),
      ("rates.txt", "diesel\tL\t2.5\nFuel\tPer\tkg CO2e\npetrol\tL\t2\n"),
    )
    whole = read_file("sources/{name}") else panic("it was written")
    write_file("sources/{name}", sorted)
    expect run_command("explain Fleet").stdout
      .starts_with("Fleet is unclear\n  {name} {no_headings}\n")
    write_file("sources/{name}", whole)
    expect run_command("status").exit_code == 0
  })
}

test "a signed row that comes back above the headings makes its file unreadable" with scenarios {
  with_signed_power(monthly, two_months, () => {
    write_file("sources/p.csv", months + south)
    _ = run_command("status")
    write_file("sources/p.csv", north + months + south)
    expect status_lines()[2..] == ["warning: p.csv {no_headings}"]
  })
}

test "a new row above the headings is left out, and doesn't stop a sign-off" with scenarios {
  period = "Period;2026-01;2026-02\n"
  with_signed_power(monthly, period + two_months, () => {
    write_file("sources/p.csv", "{period}East;2026-03;99999\n{months}{north}{south}")
    write_file("sources/q.csv", "Account;4711;\n\nDepot;2026-04;50\n{months}West;2026-05;10\n")
    check_status(1, [
      "SECTION  STATE     MOVED kg  REOPENS AT  REVIEWED kg   NOW kg  WHY",
      "Power    reviewed     2.000      25.000      500.000  502.000",
      "warning: p.csv:2: {above_headings}",
      "warning: q.csv:3: {above_headings}",
    ])

    check_sign("Power", "502.000")
  })
}

test "any other row above the headings changes no figure or state" with scenarios {
  with_titled_exports(() => {
    before = status_lines()
    row = each("R9;Fleet;diesel;5\n", "R1;Fleet;diesel;5\n", petrol_receipt)
    warning = "warning: jan.csv:1: {above_headings}"
    write_file("sources/jan.csv", row + receipts + first_receipt + second_receipt)
    check_status(1, before + [warning])

    // It doesn't put off a removal or a loss, either.
    write_file("sources/jan.csv", row + receipts + first_receipt)
    write_file("sources/feb.csv", "Nothing this month\n{receipts}")
    expect run_command("explain Fleet").stdout
      .starts_with("Fleet is reopened\n  feb.csv was lost\n")
    expect status_lines()[2..] == [warning]
  })
}

test "a factor above the headings is left out too" with scenarios {
  with_titled_exports(() => {
    before = status_lines()
    whole = read_file("sources/rates.txt") else panic("it was written")
    write_file("sources/rates.txt", concat([[0xd6], "l\tL\t1.5\n", whole]))
    check_status(1, before + ["warning: rates.txt:1: {above_headings}"])
  })
}

test "a factor that no signed row names is only left out when it's sorted above the headings"
    with scenarios {
  with_titled_exports(() => {
    whole = read_file("sources/rates.txt") else panic("it was written")
    write_file("sources/rates.txt", "{whole}lpg\tL\t1.5\n")
    before = status_lines()
    write_file("sources/rates.txt", "lpg\tL\t1.5\n{whole}")
    check_status(1, before + ["warning: rates.txt:1: {above_headings}"])
  })
}

test "rows that came after the sign-off are only left out, in whatever order they're sorted" (
  seeds: (u8, u8),
) with scenarios {
  with_signed_power(monthly, two_months, () => {
    var lines: List<Text> = [months, "East;2026-03;1\n", "West;2026-04;1\n"]
    write_file("sources/late.csv", lines.join(""))
    before = run_command("status")
    whole = lines.join("")
    for seed in [seeds.0, seeds.1] {
      var rng = random.new(seed)
      rng.shuffle(edit lines)
      write_file("sources/late.csv", lines.join(""))
      above = lines.find(months) else panic("the headings are there")
      expect status_lines()[2..]
        == List.filled_by(above, at => "warning: late.csv:{at + 1}: {above_headings}")
      expect states() == "Power reviewed"
    }

    write_file("sources/late.csv", whole)
    expect run_command("status") == before
  })
}

// What may be above the receipts' headings.
table Upper     | text: Str                       | is_row: Bool {
  row           | "R7;Fleet;diesel;1.000,5"       | true
  padded_row    | " R7 ;Fleet;diesel; -5 \r"      | true
  marked_row    | "\u{feff}R7;Fleet;diesel;0"     | true
  quoted_row    | `"R;7";Fleet;diesel;"5"`        | true
  two_line_row  | "\"R\n\n7\";Fleet;diesel;5"     | true
  inch_mark_row | `R7;Fleet;5" pipe;5`            | true
  repeated_row  | "R1;Fleet;diesel;5"             | true
  others_row    | "R3;Fleet;petrol;400"           | true
  new_section   | "R7;Ships;coal;5"               | true
  no_id         | ";Fleet;diesel;5"               | true
  only_factor   | ";;diesel;5"                    | true
  empty         | ""                              | false
  returns       | "\r\r"                          | false
  words         | "Fuel card statement"           | false
  open_quote    | `"Copy`                         | false
  separators    | ";;;"                           | false
  padded_title  | "Account;4711;;"                | false
  too_few       | "R7;Fleet;5"                    | false
  too_many      | "R7;Fleet;diesel;5;5"           | false
  quoted_title  | `"R7;Fleet";diesel;5`           | false
  other_form    | "R7;Fleet;diesel;1.5"           | false
  too_large     | "R7;Fleet;diesel;1000000000000" | false
  total         | "Summe;;;1.200"                 | false
}

type Holder = source | renamed_source | new_file

// Puts these lines above the headings of a file, and checks all that status prints and saves.
fn check_uppers(uppers: [Upper], holder: Holder) {
  name = if holder == :source { "jan.csv" } else { "new.txt" }
  var status = status_lines(), worklist = Text(worklist_header), text = ""
  for upper in uppers {
    warning = "{name}:{text.count("\n") + 1}: {above_headings}"
    text.add("{upper.text}\n")
    if not upper.is_row { continue }
    status.push("warning: {warning}")
    worklist.add(",left out,,,,\"{warning}\"\r\n")
  }

  text.add("{receipts}Summe;;;0\n")
  status.push("warning: {name}:{text.count("\n")}: {no_section}")
  if holder != :new_file { text.add(first_receipt + second_receipt) }
  if holder == :renamed_source { remove_file("sources/jan.csv") }
  write_file("sources/{name}", text)
  exit_code = if uppers.any(upper => upper.is_row) { 1 } else { 0 }
  check_status(exit_code, status)
  expect read_file("audit/worklist.csv") == worklist
}

test "each kind of line above the headings is a row or a title" with scenarios {
  upper = each(Upper.all)
  with_titled_exports(() => check_uppers([upper, :row], :source))
}

type Uppers = List<Upper> where it.size <= 10

test "every row above the headings is left out, in any file, and no title is" (
  uppers: Uppers,
  holder: Holder,
) with scenarios {
  with_titled_exports(() => check_uppers(uppers, holder))
}

test "a damaged row above the headings passes for a title, and so for a removal" with scenarios {
  with_titled_exports(() => {
    write_file("sources/jan.csv", "R1;Fleet;diesel;1;000\n{receipts}{second_receipt}")
    check_status(1, [
      "SECTION  STATE      MOVED kg  REOPENS AT  REVIEWED kg     NOW kg  WHY",
      "Fleet    reopened  2,501.250     190.000    3,800.000  1,298.750  the changes reached 5%",
    ])
  })
}

test "rows above the headings count toward the 20 lines, and past those a .txt file gets no warning"
    with scenarios {
  (name, count) = (each("q.csv", "q.txt"), each(20, 21))
  with_signed_power(monthly, two_months, () => {
    write_file("sources/{name}", "{notes(count - 1)}East;2026-03;5\n{months}")
    if count == 20 {
      check_status(1, power_is_untouched + ["warning: {name}:20: {above_headings}"])
    } else if name == "q.csv" {
      check_status(1, power_is_untouched + ["warning: q.csv {not_a_table}"])
    } else {
      check_status(0, power_is_untouched)
    }
  })
}

test "if a source is renamed and sorted at once, its rows above the headings are removals"
    with scenarios {
  with_signed_power(monthly, two_months, () => {
    remove_file("sources/p.csv")
    write_file("sources/q.csv", north + months + south)
    check_status(1, [
      "SECTION  STATE     MOVED kg  REOPENS AT  REVIEWED kg   NOW kg  WHY",
      "Power    reopened   200.000      25.000      500.000  300.000  p.csv was lost",
      "warning: q.csv:1: {above_headings}",
    ])
  })
}
