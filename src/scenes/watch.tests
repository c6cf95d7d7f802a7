// The watcher.
import server/scenarios {
  HostProcess, becomes_true, main_host, remove_file, run_command, start_command, wait, write_file,
}
import ../main { check_layout, meters, with_exports, with_signed_client, write_factors }

fn prints(watcher: HostProcess, text: Str) -> Bool {
  becomes_true(10s, () => watcher.stdout().contains(text))
}

test "the watcher reopens a section, and notices another run's sign-off" with scenarios {
  with_signed_client(() => {
    watcher = start_command("watch --rescan 24h")
    expect prints(watcher, "Fleet    reviewed")
    write_factors("diesel,L,3\ngrid,kWh,0.2\n")
    expect prints(watcher, "Fleet    reopened   600.000")
    expect run_command("sign Fleet --by Ann").exit_code == 0
    expect prints(watcher, "Fleet    reviewed     0.000     180.000")

    // A check that finds nothing new prints nothing.
    printed = watcher.stdout()
    write_factors("grid,kWh,0.2\ndiesel,L,3\n")
    wait(1m)
    expect watcher.stdout() == printed and watcher.stderr() == ""
  })
}

test "the watcher uses a change of layout at once" with scenarios {
  with_exports(() => {
    watcher = start_command("watch --rescan 24h")
    expect prints(watcher, "4,000.000")
    check_layout("meters", meters.replace("1000", "2000"), "fits 1 file")
    expect prints(watcher, "8,000.000")
  })
}

test "the watcher outlasts a full disk, and then records what it found" with scenarios {
  with_signed_client(() => {
    watcher = start_command("watch --rescan 24h")
    expect prints(watcher, "Fleet    reviewed")
    remove_file("sources/power.csv")
    main_host().edit_disk((edit disk) => disk.free_bytes = 0)
    wait(1m)
    expect watcher.stderr().lines().size == 1
    main_host().edit_disk((edit disk) => disk.free_bytes = 1 << 30)
    expect prints(watcher, "power.csv was lost")
    watcher.signal(:kill)
    expect run_command("history").stdout.contains("power.csv was lost")
  })
}

test "the watcher finds a change that no event reports" with scenarios {
  with_signed_client(() => {
    main_host().edit_disk((edit disk) => disk.max_watches = 0)
    watcher = start_command("watch --rescan 24h")
    expect prints(watcher, "Fleet    reviewed")
    remove_file("sources/power.csv")
    expect prints(watcher, "power.csv was lost")
    expect watcher.stderr().contains("looking every few seconds instead")
  })
}

test "the watcher looks again at each rescan, even if nothing wakes it" with scenarios {
  with_signed_client(() => {
    watcher = start_command("watch --rescan 1m")
    expect prints(watcher, "Office   reviewed")
    main_host().edit_disk((edit disk) => disk.denied = ["sources/power.csv"])
    wait(30s)
    expect not watcher.stdout().contains("unclear")
    wait(30s)
    expect prints(watcher, "Office   unclear")
  })
}

test "the watcher doesn't start on a damaged audit" with scenarios {
  with_signed_client(() => {
    write_file("audit/ledger.json", "")
    expect run_command("watch").exit_code == 2
  })
}
