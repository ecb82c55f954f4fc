// Commands that meet a kill, a power cut, a failing disk or a closed output.
import server/scenarios { check_all_or_nothing, run_command, start_command }
import ../main {
  expect_warning, files_in, leave_commit_waiting, prints, reads, run_on_failing_disk, syncs_to_save,
  syncs_to_save_init, with_machine, with_mine,
}

test "whatever fails, init makes a whole mine or none" with scenarios {
  with_machine(() => check_all_or_nothing("pit init", reads: ["pit status"]))
}

test "whatever fails, a cut is seen with its replacement or not at all" with scenarios {
  with_mine(() => check_all_or_nothing("pit close drive", reads: reads))
}

test "whatever fails, a split is seen whole or not at all" with scenarios {
  with_mine(() => check_all_or_nothing("pit close decline", reads: reads))
}

test "whatever fails, a move is never seen between its closing and its opening" with scenarios {
  with_mine(() => check_all_or_nothing("pit move decline portal stope", reads: reads))
}

test "whatever fails, a script that grows both files is recorded whole or not at all"
    with scenarios {
  var script = "close decline\n"
  for i in 0..40 {
    script.add("area heading-{i}\ntunnel crosscut-{i} stope heading-{i}\n")
  }

  with_mine(() => check_all_or_nothing("pit apply", input: script, reads: reads))
}

test "whatever fails, a rebuild happens whole or not at all" with scenarios {
  with_mine(() => {
    scenarios.remove_file("pit/index")
    check_all_or_nothing("pit rebuild", reads: reads)
  })
}

test "an edit stays recorded if its report can't be printed" with scenarios {
  with_mine(() => {
    process = start_command("pit close decline")
    process.close_output()
    expect process.wait_for_exit(1m) == 4
    prints("connected stope portal", "stope and portal are not connected\n")
  })
}

test "a save that fails exits with 4, and the journal shows whether it counted" with scenarios {
  with_mine(() => {
    before = run_command("pit journal").stdout
    (good_syncs, recorded) =
      each((0, ""), (1, "#7 close decline: region split\n  cut off: stope\n"))
    result = run_on_failing_disk(good_syncs, each("close decline", "apply"), "close decline")
    expect result.exit_code == 4 and result.stdout == ""
    expect result.stderr.starts_with("tunnels: this may or may not have been recorded: ")
    prints("journal", before + recorded)
  })
}

test "an edit that's saved but not installed succeeds with a warning" with scenarios {
  with_mine(() => {
    report = "#7 close decline: region split\n  cut off: stope\n"
    command = each("close decline", "apply")
    good_syncs = syncs_to_save + each(0, 1)
    expect_warning(run_on_failing_disk(good_syncs, command, "close decline"), report)

    // Questions still work, and edits fail until the commit has been installed.
    prints("connected stope portal", "stope and portal are not connected\n")
    expect run_on_failing_disk(good_syncs: 1, arguments: "open decline").exit_code == 3
    expect run_command("pit journal").stdout.ends_with(report)
    prints("open decline", "#8 open decline: regions joined\n  reconnected: stope\n")
    prints("check", "The index agrees with the journal: 8 edits, 3 places, 3 tunnels, 1 region.\n")
  })
}

test "risks and escape see a commit that wasn't installed, and leave it waiting" with scenarios {
  with_mine(() => {
    leave_commit_waiting("close decline")
    before = files_in("pit")
    prints("risks", "0 of 1 work area with one way out, 1 cut off\n  cut off: stope\n")
    prints("escape plat", "plat is cut off\n  route to portal\n    decline to portal (closed)\n")
    expect files_in("pit") == before and scenarios.read_file_bytes("pit/commit") is not none
  })
}

test "a rebuild that's saved but not installed succeeds with a warning" with scenarios {
  with_mine(() => {
    expect_warning(
      run_on_failing_disk(syncs_to_save, "rebuild"),
      "The index was rebuilt from 6 edits.\n",
    )
    prints("check", "The index agrees with the journal: 6 edits, 3 places, 3 tunnels, 1 region.\n")
  })
}

test "an init that's saved but not installed succeeds with a warning" with scenarios {
  with_machine(() => {
    expect_warning(run_on_failing_disk(syncs_to_save_init, "init"), "")
    prints("exit portal", "#1 exit portal: added\n")
  })
}
