// What `rebuild` repairs, and what it refuses.
import server/scenarios { run_command }
import ../main { contents, fails_with, files_in, prints, restore, with_mine }

const journal_mismatch = "the journal doesn't match the edits that the index was made from; "
  + "removing the index accepts this journal and may give up edits"

test "rebuild replaces an index that's missing, damaged or out of date" with scenarios {
  with_mine(() => {
    older = contents("pit/index")
    prints("close drive", "#7 close drive: ends still connected, through airway\n")
    sound = files_in("pit")
    match each("missing", "damaged", "out of date") {
      "missing" => scenarios.remove_file("pit/index")
      "damaged" => scenarios.write_file("pit/index", List.filled(9000, u8(7)))
      else => scenarios.write_file("pit/index", older)
    }

    expect run_command("pit status").exit_code == 3
    prints("rebuild", "The index was rebuilt from 7 edits.\n")
    expect files_in("pit") == sound
  })
}

test "rebuild doesn't quietly drop edits that the journal has lost" with scenarios {
  with_mine(() => {
    older = contents("pit/journal")
    prints("close airway", "#7 close airway: ends still connected\n")
    (shorter, edits) = each((older, 6), (List<u8>(), 0))
    scenarios.write_file("pit/journal", shorter)
    fails_with("rebuild", 3, journal_mismatch)

    scenarios.remove_file("pit/index")
    prints("rebuild", "The index was rebuilt from {edits} edits.\n")
  })
}

test "rebuild doesn't drop a closure for the journal of another copy of the mine" with scenarios {
  with_mine(() => {
    restore(files_in("pit"), "copy")
    prints("close decline", "#7 close decline: region split\n  cut off: stope\n")
    expect run_command("copy area store").exit_code == 0
    scenarios.write_file("pit/journal", contents("copy/journal"))

    before = files_in("pit")
    fails_with("rebuild", 3, journal_mismatch)
    expect files_in("pit") == before

    scenarios.remove_file("pit/index")
    prints("rebuild", "The index was rebuilt from 7 edits.\n")
    prints("connected stope portal", "stope and portal are connected\n")
  })
}
