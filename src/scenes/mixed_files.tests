// A waiting commit beside files that it wasn't made for.
import server/scenarios { run_command }
import ../main {
  contents, fails_with, files_in, leave_commit_waiting, prints, restore, run_script, swap_mine,
  with_machine, with_mine,
}

test "another mine's journal is refused beside a commit that wasn't installed" with scenarios {
  with_machine(() => {
    for (folder, name) in [("pit", "north"), ("other", "south")] {
      expect run_command("{folder} init").exit_code == 0
      expect run_command("{folder} exit {name}").exit_code == 0
    }

    leave_commit_waiting("rebuild")
    scenarios.write_file("pit/journal", contents("other/journal"))
    fails_with(
      each("journal", "check", "status", "area sump"),
      3,
      "the journal isn't the one that the index was made from",
    )
  })
}

test "an index from an older backup is refused beside a commit that wasn't installed"
    with scenarios {
  with_mine(() => {
    // These put the last edit on other pages than the closure's.
    expect run_script("apply", List.filled_by(40, i => "area heading-{i}\n").join("")).exit_code
      == 0
    older = contents("pit/index")
    prints("close decline", "#47 close decline: region split\n  cut off: stope\n")
    leave_commit_waiting("junction heading-39")
    scenarios.write_file("pit/index", older)

    before = files_in("pit")
    fails_with(
      each("connected plat portal", "status", "area sump"),
      3,
      "the journal isn't the one that the index was made from",
    )
    expect files_in("pit") == before

    prints("rebuild", "The index was rebuilt from 48 edits.\n")
    prints("connected plat portal", "plat and portal are not connected\n")
  })
}

// Restoring a backup that has no commit leaves the folder's own commit where it is.
test "a commit isn't installed over an edit that another copy of the mine made" with scenarios {
  with_mine(() => {
    restore(files_in("pit"), "copy")
    expect run_command("copy area south").exit_code == 0
    leave_commit_waiting("area north")
    swap_mine(:contents, files_in("copy"))

    before = files_in("pit")
    fails_with(
      each("area sump", "rebuild", "status", "journal", "check"),
      3,
      "the commit file doesn't belong with this journal",
    )
    expect files_in("pit") == before

    scenarios.remove_file("pit/commit")
    prints("rebuild", "The index was rebuilt from 7 edits.\n")
    prints("area south", "area south: already on file\n")
  })
}

test "a commit isn't installed over a journal that was cut short, or a missing index"
    with scenarios {
  with_mine(() => {
    older = contents("pit/journal")
    prints("close airway", "#7 close airway: ends still connected\n")
    leave_commit_waiting("close decline")
    if each(true, false) {
      scenarios.write_file("pit/journal", older)
      fails_with("area sump", 3, "the commit file doesn't belong with this journal")
      expect contents("pit/journal") == older
    } else {
      scenarios.remove_file("pit/index")
      fails_with("area sump", 3, "\"pit/index\": no such file or folder")
      prints("rebuild", "The index was rebuilt from 8 edits.\n")
    }
  })
}
