// Files, links and rows that aren't counted.
import csv
import server/scenarios { read_file, write_file }
import ../helpers { activity_header }
import ../main {
  check_sign, check_status, fleet_is_reviewed, fuel, no_section, not_a_table, with_signed_fleet,
  worklist_header, write_fuel, write_link,
}

test "a row with no section, or a file with semicolons, is on the list and doesn't stop a sign-off"
    with scenarios {
  with_signed_fleet(() => {
    (march, warning) = each(
      (activity_header + "3,,99999,L,diesel\n", "march.csv:2: {no_section}"),
      ("id;section;quantity;unit;factor\n3;Fleet;99999;L;diesel\n", "march.csv {not_a_table}"),
    )
    write_file("sources/march.csv", march)
    check_status(1, fleet_is_reviewed + ["warning: {warning}"])
    check_sign("Fleet", "3,000.000")
    expect read_file("audit/worklist.csv") == worklist_header + ",left out,,,,\"{warning}\"\r\n"
  })
}

test "a linked folder is on the list" with scenarios {
  with_signed_fleet(() => {
    write_file("elsewhere/march.csv", activity_header + "3,Fleet,99999,L,diesel\n")
    write_link("2026", "../elsewhere")
    warning = "2026 isn't used: links aren't followed"
    check_status(1, fleet_is_reviewed + ["warning: {warning}"])
    expect read_file("audit/worklist.csv") == worklist_header + ",left out,,,,{warning}\r\n"
  })
}

test "a total line gets only a warning" with scenarios {
  with_signed_fleet(() => {
    write_fuel("2,Fleet,200,L,diesel\n1,Fleet,1000,L,diesel\nTotal,,1200,,\n")
    check_status(0, fleet_is_reviewed + ["warning: fuel.csv:4: {no_section}"])
    expect read_file("audit/worklist.csv") == worklist_header
  })
}

// What a client may put beside the tables, and how its warning goes on after the file's name.
table Extra     | ending: Str | warning: Str                         | is_left_out: Bool {
  lone_row      | ".txt"      | ":2: {no_section}"                   | true
  total_line    | ".csv"      | ":2: {no_section}"                   | false
  semicolons    | ".csv"      | " {not_a_table}"                     | true
  one_word      | ".CSV"      | " {not_a_table}"                     | true
  wide_text     | ".csv"      | " {not_a_table}"                     | true
  late_text     | ".csv"      | " {not_a_table}"                     | true
  empty         | ".csv"      | " {not_a_table}"                     | false
  spaces        | ".csv"      | " {not_a_table}"                     | false
  wide_spaces   | ".csv"      | " {not_a_table}"                     | false
  many_spaces   | ".csv"      | " {not_a_table}"                     | false
  tabs          | ".tsv"      | " {not_a_table}"                     | true
  one_tab_row   | ".TsV"      | " {not_a_table}"                     | true
  only_tabs     | ".TSV"      | " {not_a_table}"                     | false
  letter        | ".txt"      | ""                                   | false
  linked_file   | ".csv"      | " isn't used: links aren't followed" | true
  linked_folder | ""          | " isn't used: links aren't followed" | true
  broken_link   | ".pdf"      | " isn't used: links aren't followed" | true
}

fn Extra.write(self, name: Str) {
  path = "sources/{name}"
  match self {
    :lone_row => write_file(path, activity_header + ", ,,,coal\n")
    :total_line => write_file(path, activity_header + "Total,,1200,L, \n")
    :semicolons => write_file(path, (activity_header + fuel).replace(",", ";"))
    :one_word => write_file(path, "diesel")
    :wide_text => write_file(path, concat([[0xff, 0xfe], "i\0d\0\n\0"]))
    :late_text => write_file(path, "\n".repeat(70_000) + "diesel")
    :empty => write_file(path, "")
    :spaces => write_file(path, "\u{feff} \t\u{a0}\r\n")
    :wide_spaces => write_file(path, concat([[0xff, 0xfe], "\r\0\n\0"]))
    :many_spaces => write_file(path, "\u{3000}".repeat(30_000))
    :tabs => write_file(path, (activity_header + fuel).replace(",", "\t"))
    :one_tab_row => write_file(path, "lpg\tL\t1.5")
    :only_tabs => write_file(path, "\t\t\r\n")
    :letter => write_file(path, "Dear Ann,\n")
    :linked_file => write_link(name, "fuel.csv")
    :linked_folder => write_link(name, "..")
    :broken_link => write_link(name, "nowhere")
  }
}

data Added { extra: Extra, is_hidden: Bool }

// Adds these to the signed fleet's files, and checks all that status prints and saves.
fn check_additions(additions: [Added], has_torn_file: Bool) {
  var files = List<(Text, Bool)>(), rows = List<(Text, Bool)>()
  for number, Added { extra, is_hidden } in additions {
    name = "{if is_hidden { "." } else { "" }}{number}{extra.ending}"
    extra.write(name)
    if is_hidden or extra.warning.is_empty() { continue }
    edit group = if extra is :lone_row | :total_line { rows } else { files }
    group.push((name + extra.warning, extra.is_left_out))
  }

  var status = copy fleet_is_reviewed, lines = List<List<Text>>()
  if has_torn_file {
    write_file("sources/torn.csv", concat([activity_header, [0xff]]))
    status.push("warning: torn.csv can't be read: it isn't UTF-8")
    lines.push(["", "unread", "", "", "", "torn.csv can't be read: it isn't UTF-8"])
  }

  for (warning, is_left_out) in files + rows {
    status.push("warning: {warning}")
    if is_left_out { lines.push(["", "left out", "", "", "", warning]) }
  }

  exit_code = if lines.is_empty() { 0 } else { 1 }
  check_status(exit_code, status)
  worklist = read_file("audit/worklist.csv") else panic("there's no worklist")
  var sheet = csv.reader(worklist.trim_prefix(worklist_header), ',')
  for line in lines { expect sheet.next() and sheet.row == line }
  expect not sheet.next()
}

test "each kind of file is left out or not, by itself" with scenarios {
  added = Added { extra: each(Extra.all), is_hidden: false }
  with_signed_fleet(() => check_additions([added], false))
}

type Additions = List<Added> where it.size <= 8

test "status is clear only if nothing is left out, and the worklist has all that is" (
  additions: Additions,
  has_torn_file: Bool,
) with scenarios {
  with_signed_fleet(() => check_additions(additions, has_torn_file))
}
