// Files that are damaged, or are in another format.
import io
import xxh
import server/scenarios { run_command }
import ../main {
  contents, fails_with, files_in, leave_commit_waiting, prints, questions, reads, restore,
  with_mine,
}
import ../pager

// Changes the index as a bug or another version would, leaving its checksums right.
fn rewrite_index(change: fn(edit pager.Pager) fails pager.Error | io.Error) {
  var pages = pager.Pager.open(none, [pager.Run { first_page: 0, bytes: contents("pit/index") }])
  change(edit pages)
  scenarios.write_file("pit/index", pages.into_changes().flat_map(run => run.bytes))
}

test "a damaged journal is reported" with scenarios {
  with_mine(() => {
    var bytes = contents("pit/journal")
    bytes[10] ^= 1
    scenarios.write_file("pit/journal", bytes)
    fails_with("journal", 3, "the journal is damaged at edit #1, byte 0")
  })
}

// Either a command notices the damage, or the damage is in a part that its answer doesn't need.
test "a damaged file never gives a wrong answer, and check finds it" (
  is_index: Bool,
  position: u16,
  bit: u8,
  is_cut_short: Bool,
) with scenarios {
  with_mine(() => {
    prints("check", "The index agrees with the journal: 6 edits, 3 places, 3 tunnels, 1 region.\n")
    commands = reads + ["pit close decline"]
    path = if is_index { "pit/index" } else { "pit/journal" }
    sound = files_in("pit")
    answers = commands.map(command => run_command(command))
    restore(sound, "pit")

    var bytes = contents(path)
    at = Int(position) * 257 % bytes.size
    if is_cut_short { bytes.truncate(at) } else { bytes[at] ^= 1 << (bit % 8) }
    scenarios.write_file(path, bytes)

    expect run_command("pit check").exit_code == 3
    for i, command in commands {
      answer = run_command(command)
      expect answer == answers[i] or (answer.exit_code == 3 and answer.stdout == "")
    }
  })
}

// An edit writes the header first, so a backup that's taken meanwhile can look like this.
test "an index with pages from before a closure doesn't say that its ends are connected"
    with scenarios {
  with_mine(() => {
    older = contents("pit/index")
    prints("close decline", "#7 close decline: region split\n  cut off: stope\n")
    header = contents("pit/index")[..pager.page_bytes]
    scenarios.write_file("pit/index", concat([header, older[pager.page_bytes..]]))

    before = files_in("pit")
    fails_with(
      each("connected stope portal", "status", "risks", "escape stope", "open decline", "check"),
      3,
      "the index has pages from different versions; `rebuild` makes a new one",
    )
    expect files_in("pit") == before

    prints("rebuild", "The index was rebuilt from 7 edits.\n")
    prints("connected stope portal", "stope and portal are not connected\n")
  })
}

test "a damaged commit stops every command, until it's given up" with scenarios {
  with_mine(() => {
    leave_commit_waiting("close decline")
    var bytes = contents("pit/commit")
    bytes[bytes.size / 2] ^= 1
    scenarios.write_file("pit/commit", bytes)

    before = files_in("pit")
    for command in questions + ["area sump", "rebuild"] {
      fails_with(command, 3, "the commit file is damaged")
    }

    expect files_in("pit") == before
    scenarios.remove_file("pit/commit")
    expect run_command("pit rebuild").exit_code == 0 and run_command("pit check").exit_code == 0
  })
}

test "check exits with 3 if the index and the journal disagree" with scenarios {
  with_mine(() => {
    rewrite_index((edit pages) => pages.set_header(:tunnels, 0))
    fails_with("check", 3, "the index and the journal disagree about how many tunnels there are")
  })
}

// The index's layout depends on the order of several types' cases. If this fails, existing mines
// may no longer be read correctly, and `header.format` has to change.
test "the files' format hasn't changed" with scenarios {
  with_mine(() => {
    expect xxh.xxh32(contents("pit/index")) == 1501395795
    expect xxh.xxh32(contents("pit/journal")) == 2880736947
  })
}

test "an index in another format is refused" with scenarios {
  with_mine(() => {
    rewrite_index((edit pages) => pages.set_header(:format, pages.header(:format) + 1))
    command = each("status", "area sump", "rebuild")
    fails_with(command, 3, "the index has a format that this version doesn't know")
  })
}

test "an index in the earlier format has to be rebuilt, which keeps every edit" with scenarios {
  with_mine(() => {
    (sound, history) = (files_in("pit"), run_command("pit journal").stdout)
    rewrite_index((edit pages) => pages.set_header(:format, "CTF1".le32(0) else panic("4 bytes")))
    command = each("status", "area sump")
    fails_with(command, 3, "the index is from an earlier version; `rebuild` makes a new one")
    prints("rebuild", "The index was rebuilt from 6 edits.\n")
    prints("journal", history)
    expect files_in("pit") == sound
  })
}
