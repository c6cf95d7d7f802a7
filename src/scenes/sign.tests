// When `sign` refuses, and how it saves a sign-off.
import server/scenarios {
  CommandResult, check_all_or_nothing, check_concurrent, main_host, read_file, run_command,
  start_command, write_file,
}
import ../helpers { activity_header }
import ../main {
  check_sign, factors, fingerprint_in, history_lines, states, with_client, with_shared_file,
  with_signed_client, write_factors, write_fuel,
}

test "a section isn't signed while its figures are incomplete" with scenarios {
  with_client(() => {
    write_factors("grid,kWh,0.2\n")
    expect run_command("sign Boiler --by Ann") == CommandResult {
      exit_code: 1,
      stderr: "evidence: Boiler isn't signed: fuel.csv:4: no table has the factor diesel\n",
    }

    write_file("sources/torn.csv", activity_header + "2,Off")
    expect run_command("sign Office --by Ann").stderr.contains("some of its rows may be missing")
    expect run_command("sign Flee --by Ann")
      == CommandResult { exit_code: 2, stderr: "evidence: there's no section named Flee\n" }
    expect run_command("sign Office --by Ann --threshold 5").exit_code == 2
  })
}

test "an edit between the look and the sign-off isn't signed unseen" with scenarios {
  with_client(() => {
    sign = "sign Fleet --by Ann --seen {fingerprint_in(run_command("explain Fleet").stdout)}"
    if each(true, false) {
      write_fuel("1,Fleet,1001,L,diesel\n2,Fleet,199,L,diesel\n")
    } else {
      write_factors("diesel,L,2.500001\ngrid,kWh,0.2\n")
    }

    expect run_command(sign) == CommandResult {
      exit_code: 1,
      stderr: "evidence: Fleet isn't signed: its rows aren't the ones that you saw\n",
    }

    // Neither a sort nor another file's trouble changes what was seen.
    write_factors(factors)
    write_fuel("2,Fleet,200.0,L,diesel\n1,Fleet,1000,L,diesel\n")
    write_file("sources/power.csv", activity_header + "1,Off")
    expect run_command(sign).exit_code == 0
  })
}

test "whatever fails, a sign-off is saved whole or not at all" with scenarios {
  with_client(() => {
    if each(false, true) {
      expect run_command("sign Fleet --by Ann").exit_code == 0
      write_fuel("1,Fleet,5,L,diesel\n")
    }

    check_all_or_nothing("sign Fleet --by Bo", reads: ["status"])
  })
}

test "sign says that it has signed, even if it can't print" with scenarios {
  with_client(() => {
    signer = start_command("sign Fleet --by Ann")
    signer.close_output()
    expect signer.wait_for_exit(1m) == 2
    expect signer.stderr().starts_with("evidence: Fleet is signed at 3,000.000 kg, but ")
    expect states() == "Boiler unsigned, Office unsigned, Fleet reviewed"
  })
}

test "whichever write fails, sign says that it has signed just if it has" with scenarios {
  with_client(() => {
    if each(false, true) { _ = run_command("status") }
    writes_that_work = each(0..=40)
    main_host().edit_disk((edit disk) => disk.failing_changes = [writes_that_work])
    CommandResult { exit_code, stdout, stderr } = run_command("sign Fleet --by Ann")
    has_failed = main_host().edit_disk((edit disk) => disk.failing_changes.pop() is none)
    is_signed = run_command("history").stdout.contains("signed by Ann")
    expect (stdout + stderr).contains("Fleet is signed at 3,000.000 kg") == is_signed
    expect exit_code == if stdout.is_empty() { 2 } else { 0 }
    expect has_failed or exit_code == 0

    // The last case comes after every write.
    if writes_that_work == 40 { expect not has_failed }
  })
}

table Concurrent | arguments: Str {
  status         | "status"
  sign_fleet     | "sign Fleet --by Ann"
  sign_boiler    | "sign Boiler --by Bo --threshold 1kg"
}

test "two commands at once act as if one ran after the other" (
  first: Concurrent,
  second: Concurrent,
) with scenarios {
  with_signed_client(() => {
    write_fuel("1,Fleet,5,L,diesel\n1,Boiler,5,L,diesel\n")
    check_concurrent(first.arguments, second.arguments, reads: ["status"])
  })
}

test "signing after the ledger is restored leaves a later sign-off's record alone" with scenarios {
  with_shared_file(["Fleet"], () => {
    backup = read_file("audit/ledger.json") else panic("Fleet is signed")
    write_file("sources/big.csv", activity_header + "1,Fleet,1001,L,diesel\n")
    expect run_command("sign Fleet --by Bob").exit_code == 0
    record = read_file("audit/sign-offs/2.json") else panic("Bob has signed")
    write_file("audit/ledger.json", backup)
    check_sign("Heat", "375.000")
    expect read_file("audit/sign-offs/2.json") == record
    expect history_lines() == [
      "Fleet signed by Ann at 2,525.000 kg, to reopen at 5% (sign-off 1)",
      "Heat signed by Ann at 375.000 kg, to reopen at 5% (sign-off 3)",
    ]
  })
}
