// What `explain` says.
import server/scenarios { CommandResult, run_command, write_file }
import ../main {
  factors, fingerprint_in, fuel, january, with_client, with_exports, with_signed_client,
  write_factors, write_fuel,
}

test "explain traces each part of a change to its line" with scenarios {
  with_signed_client(() => {
    write_fuel("3,Fleet,10,,diesel\n1,Fleet,1100,L,diesel\n")
    write_factors("grid,kWh,0.2\ndiesel,L,2.4\n")
    page = run_command("explain Fleet").stdout
    expect page.lines()[2].starts_with("Sign-off 1, by Ann at 20")
    expected = """
      Fleet is reopened
        the changes reached 5%
      {page.lines()[2]}

      Reviewed            3,000.000  kg
        quantity changes   +250.000
        factor changes     -110.000
        additions           +24.000
        removals           -500.000
      Now                 2,664.000  kg
      Moved, up or down     884.000  kg
      Reopens at            150.000  kg (5%)

      ROW  CAUSE           kg  DETAIL                          WHERE
      2    removed   -500.000  200 L of diesel at 2.5          was fuel.csv:3
      1    quantity  +250.000  1000 L -> 1100 L                fuel.csv:3
      1    factor    -110.000  diesel at 2.5 -> diesel at 2.4  factors.csv:3
      3    added      +24.000  10 of diesel at 2.4             fuel.csv:2

      To sign just these rows, add --seen {fingerprint_in(page)}
      """
    expect page == "{expected}\n"
  })
}

test "explain lists a new unit or factor name, even if it moves nothing" with scenarios {
  with_signed_client(() => {
    write_fuel("1,Fleet,1000,,diesel\n2,Fleet,200,L,hvo\n")
    write_factors(factors + "hvo,L,2.5\n")
    expected = """
      ROW  CAUSE        kg  DETAIL                       WHERE
      1    quantity  0.000  1000 L -> 1000               fuel.csv:2
      2    factor    0.000  diesel at 2.5 -> hvo at 2.5  fuel.csv:3
      """
    page = run_command("explain Fleet").stdout
    expect page.starts_with("Fleet is reviewed\n") and page.contains("\n{expected}\n")
  })
}

test "explain lists an unsigned section's rows, and all of its doubts" with scenarios {
  with_client(() => {
    write_fuel(fuel + ",Fleet,1,L,diesel\n9,Fleet,1,L,coal\n")
    expected = """
      Fleet is unsigned
        fuel.csv:5: the row has no id
        fuel.csv:6: no table has the factor coal

      ROW    QUANTITY  FACTOR                kg  WHERE
      1        1000 L  diesel at 2.5  2,500.000  fuel.csv:2, factors.csv:2
      2         200 L  diesel at 2.5    500.000  fuel.csv:3, factors.csv:2
      Total                           3,000.000

      These figures leave out the rows that can't be worked out.
      """
    expect run_command("explain Fleet") == CommandResult { stdout: "{expected}\n" }
  })
}

test "explain gives the client's lines, and plain numbers after --times" with scenarios {
  with_exports(() => {
    expect run_command("explain Power").stdout
      .contains("M1/2026-01  12345 kWh  grid at 0.2  2,469.000  power.csv:2, rates.txt:4\n")
    write_file("sources/jan.csv", january.replace("1.000,5", "1.001,5"))
    expect run_command("explain Fleet").stdout.contains("1000.5 L -> 1001.5 L  jan.csv:2\n")
  })
}
