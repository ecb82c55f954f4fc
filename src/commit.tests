import system { FakeDisk }
import ./edits { Report }
import ./journal { Entry, Position }
import ./matching

with Fs, Disk, FileInfo, FileControl = FakeDisk.new()

fn pages(count: Int, byte: u8) -> List<u8> { List.filled(count * page_bytes, byte) }

// Returns a journal with this many entries.
fn journal_of(count: Int) -> List<u8> {
  entry = Entry { change: :close("drive"), report: Report { outcome: :spare_closed } }
  var entries = List<u8>(), end = Position {}
  for _ in 0..count { journal.append(edit entries, edit end, entry) }
  entries
}

fn first_commit() -> Commit {
  runs: List<Run> = [Run { first_page: 0, bytes: pages(3, 1) }]
  Commit { journal_size: 0, entries: journal_of(1), index_size: 0, pages: runs }
}

// It rewrites a page, skips one, and adds enough to reach a new block of the disk.
fn second_commit() -> Commit {
  runs: List<Run> = [
    Run { first_page: 0, bytes: pages(1, 2) },
    Run { first_page: 2, bytes: pages(20, 2) },
  ]

  journal_size = journal_of(1).size
  Commit {
    journal_size,
    entries: journal_of(2)[journal_size..],
    index_size: 3 * page_bytes,
    pages: runs,
  }
}

fn mine() -> Folder { Folder.open("mine", :write) }

fn targets() -> Targets {
  turn = queue.wait_for_turn("mine", :write)
  replacement.open_unchanged(turn, Version.of(turn))
}

fn make(commit: Commit) {
  io.make_folders("mine")
  save(mine(), commit)
  install(mine(), targets(), commit)
}

fn recover_mine() {
  turn = queue.wait_for_turn("mine", :write)
  waiting = matching.commit_for_journal(turn.folder) else return
  recover(turn, Version.of(turn), waiting)
}

fn has_first() -> Bool {
  io.read("mine/journal") == journal_of(1) and io.read("mine/index") == pages(3, 1)
}

fn has_second() -> Bool {
  io.read("mine/journal") == journal_of(2)
    and io.read("mine/index") == pages(1, 2) + pages(1, 1) + pages(20, 2)
}

test "a power cut leaves both files old or both new, and new once the commit is saved" {
  make(first_commit())
  Disk.garbles_torn_writes = true
  Disk.power_loss_after = each(0..16)
  var is_saved = false
  {
    save(mine(), second_commit())
    is_saved = true
    install(mine(), targets(), second_commit())
  } catch _ {}

  Disk.restart(each(0..10))
  recover_mine()
  expect has_second() or (has_first() and not is_saved)
  expect load(mine()) is none
}

test "recovery repairs what a failed sync lost" {
  make(first_commit())
  save(mine(), second_commit())
  Disk.syncs_before_failure = each(0, 1)
  expect install(mine(), targets(), second_commit()) fails io.Error { .. }

  Disk.syncs_before_failure = none
  recover_mine()
  io.sync("mine")
  Disk.restart(each(0..10))
  expect has_second()
}

test "a damaged commit isn't installed" {
  make(first_commit())
  save(mine(), second_commit())
  var saved = io.read("mine/commit")
  if each(true, false) { saved[each(0, 20, 5000)] ^= 1 } else { saved.truncate(each(0, 3, 5000)) }
  io.save("mine/commit", saved)
  expect recover_mine() fails Damaged {}
  expect has_first()
}

test "an old commit can't undo later ones" {
  make(first_commit())
  make(second_commit())
  save(mine(), first_commit())
  expect recover_mine() fails matching.Error.commit_does_not_follow_journal
  expect has_second()
}
