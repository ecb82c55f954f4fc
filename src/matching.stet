// Decides whether a mine's files belong together. Any one of them may have been restored without
// the others, or come from another copy of the mine.
//
// - If no commit is waiting, the journal has to end just where the index says that it does.
// - A waiting commit has to carry on from the journal, and to be the next change to the index.
// - A rebuild doesn't use the index's pages. So its commit only has to carry on from the journal,
//   but those two have to begin with all the edits that the index has seen.
import ./commit { Commit }
import ./folders { Folder }
import ./header
import ./journal { Position, checksum_bytes, whole_entries }
import ./pager { Pager }

pub type Error = journal_differs | commit_does_not_follow_journal | indexed_edits_not_in_journal

pub fn verify_journal_ends_at(folder: Folder, end: Position) {
  if folder.open_if_present(:journal)?.size() != end.offset
      or journal_checksum_at(folder, end.offset) != end.checksum {
    fail Error.journal_differs
  }
}

// Returns the waiting commit, if any, and fails unless it goes with both of the other files.
pub fn commit_for_both_files(folder: Folder) -> Commit? {
  waiting = try commit_for_journal(folder)
  end = end_in_commit(waiting)

  // A rebuild's commit may have no entries to show which journal it follows.
  if waiting.entries.is_empty() and end.entries > 0 { verify_journal_ends_at(folder, end) }
  if not follows_index(folder, waiting, end) { fail Error.journal_differs }
  waiting
}

// Returns the waiting commit, if any, and fails unless it goes with the journal.
pub fn commit_for_journal(folder: Folder) -> Commit? {
  waiting = try commit.load(folder)
  if not follows_journal(folder, waiting) { fail Error.commit_does_not_follow_journal }
  waiting
}

// A commit from an old backup, or from another copy of the mine, would replace edits that were
// reported. So all that it may find past its start is some of its own entries, and a torn one.
fn follows_journal(folder: Folder, waiting: Commit) -> Bool {
  Commit { journal_size: start, entries, .. } = waiting
  written = (folder.open_if_present(:journal)?.size() else 0) - start
  if not 0 <= written <= entries.size { return false }

  previous = journal_checksum_at(folder, start) else return false
  if whole_entries(previous, entries).size != entries.size { return false }
  if written == 0 { return true }
  tail = folder.open_file(:journal).read_exact(start, written) else return false
  entries.starts_with(whole_entries(previous, tail))
}

// Unless a commit has a whole index, it only has the pages that changed, so the rest have to be
// from just before it. The header may be the commit's own already, or torn, if installing it was
// interrupted.
fn follows_index(folder: Folder, waiting: Commit, end: Position) -> Bool {
  if waiting.index_size == 0 { return true }
  indexed = end_in_index_file(folder) else return true
  is_from_before = indexed.offset == waiting.journal_size
    and journal_checksum_at(folder, indexed.offset) == indexed.checksum
  indexed == end or is_from_before
}

// The positions that a journal has to pass, if it begins with the edits that the index has seen.
pub type Checkpoints { remaining: List<Position> }

pub fn Checkpoints.of(folder: Folder, waiting: Commit?) -> Checkpoints {
  var ends = List<Position>()
  if end_in_index_file(folder) is some(end) { ends.push(end) }

  // A rebuild that was interrupted has the index in its commit, with no entries to tie that to the
  // journal. Removing the index's file gives that up too.
  if waiting is some(saved)
      and saved.entries.is_empty()
      and folder.open_if_present(:index) is not none {
    ends.push(end_in_commit(saved))
  }

  Checkpoints { remaining: ends.filter(end => end.entries > 0) }
}

pub fn Checkpoints.pass(edit self, reached: Position) { @remaining.retain(end => end != reached) }

pub fn Checkpoints.verify_all_passed(self) {
  if not @remaining.is_empty() { fail Error.indexed_edits_not_in_journal }
}

// Returns the checksum of the journal's entries up to this offset, unless it's shorter than that.
fn journal_checksum_at(folder: Folder, offset: Int) -> u32? {
  if offset == 0 { return 0 }
  folder.open_file(:journal).read_exact(offset - checksum_bytes, checksum_bytes)?.le32(0)
}

// Returns where the index's own file says that the journal ends, unless it's missing or its header
// is damaged.
fn end_in_index_file(folder: Folder) -> Position? {
  var pages = Pager.open(folder.open_if_present(:index), [])
  some(header.journal_end(edit pages)) catch pager.Error(_) { none }
}

fn end_in_commit(waiting: Commit) -> Position {
  var pages = Pager.open(none, waiting.pages)
  header.journal_end(edit pages)
}
