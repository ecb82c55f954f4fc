// A mine's folder: opening it under a lock, and committing a command's edits to it.
import io
import ./commit { Commit }
import ./edits { Edit, Refusal, Report }
import ./folders { Access }
import ./header
import ./history { History, read_journal }
import ./index { Index }
import ./journal { Entry, Position }
import ./matching { Checkpoints }
import ./mine
import ./pager { HeaderField, Pager, page_bytes }
import ./queue { Turn, is_alone }
import ./replacement { Version }

pub data IndexMissing {}

// Saving failed, but perhaps only after the commit had taken effect.
pub data InDoubt { cause: io.Error }

// An open mine. Its edits are only in memory until they're committed.
pub type Session {
  pub index: Index,
  turn: Turn,
  found: Version?,   // Only a writer has this.
  index_size: Size,  // on disk
  start: Position,   // where the journal ends on disk
  end: Position,     // where it ends with `entries`
  entries: List<u8> = [],
  uninstalled: List<u8>,  // the entries before `start` that are only in the commit file
}

// Waits for the lock. Opening to read changes no file, even after a crash.
pub fn open(path: Path, access: Access) -> Session {
  claim if succeeds and access is :write { is_alone() }
  claim before commit.install(_, _, _) { is_alone() }

  turn = queue.wait_for_turn(path, access)
  folder = turn.folder
  var found = if access is :write { some(Version.of(turn)) } else { none }
  if not folder.has_mine_files() { fail folders.Error.no_mine }

  var pending = matching.commit_for_both_files(folder)
  if pending is some(saved) {
    match found {
      some(version) => {
        commit.recover(turn, version, saved)
        found = Version.of(turn)
        pending = none
      }
      // Its writer may have stopped before the commit's name was durable, and a power cut mustn't
      // take back what a reader has seen. Questions still get answers on a disk that can't sync.
      none => folder.handle.sync() catch _ {}
    }
  }

  file = folder.open_if_present(:index)
  if file is none and pending is none { fail IndexMissing {} }

  var pager = Pager.open(file, if pending is some(saved) { saved.pages[..] } else { [] })
  position = header.journal_end(edit pager)
  if pending is none { matching.verify_journal_ends_at(folder, position) }
  header.verify_current_format(edit pager)
  index_size = pager.file_pages() * page_bytes
  uninstalled: List<u8> = if pending is some(saved) { saved.entries } else { [] }
  index = Index.open(pager)
  Session { index, turn, found, index_size, start: position, end: position, uninstalled }
}

// Returns the edit's report, or none if it changed nothing. Only a change is journaled.
pub fn Session.apply(edit self, change: Edit) -> Report? {
  // The report that's returned, and the one that's journaled, are the mine's own for this edit.
  claim if succeeds { last mine.apply(_, change) returned made and made == result }
  claim before journal.append(_, _, entry) {
    entry.change == change
      and last mine.apply(_, change) returned some(made)
      and made == entry.report
  }

  claim if succeeds {
    journal.append.calls.size == if result is none { 0 } else { 1 }
  }

  claim if succeeds { mine.apply never failed and mine.apply.calls.size == 1 }
  claim if succeeds and (old @has_edits() or result is not none) { @has_edits() }

  report = try mine.apply(edit @index, change)
  journal.append(edit @entries, edit @end, Entry { change, report })
  report
}

// The number of edits in the journal, including this session's.
pub fn Session.edit_count(self) -> Int { @end.entries }

pub fn Session.has_edits(self) -> Bool { not @entries.is_empty() }

pub fn Session.history(self) -> History { History.open(@turn.folder, @start, @uninstalled) }

// Saves and installs a commit. Once it's saved it counts, so a failure to install it is only
// returned, and the next writer will try again.
fn publish(turn: Turn, found: Version, changes: Commit) -> io.Error? {
  claim if succeeds { commit.save returned _ }

  targets = replacement.open_unchanged(turn, found)
  commit.save(turn.folder, changes) catch cause { fail InDoubt { cause } }
  commit.install(turn.folder, targets, changes) catch cause { return cause }
  none
}

// Makes the session's edits durable, and returns what kept them from being installed, if anything.
pub fn Session.commit(take self) -> io.Error? {
  found = @found else panic("only a writer commits")
  if not @has_edits() { return none }

  Session { index, turn, index_size, start, end, entries, .. } = take self
  var pager = index.into_pager()
  header.stamp(edit pager, end)
  pages = pager.into_changes()
  publish(turn, found, Commit { journal_size: start.offset, entries, index_size, pages })
}

// Makes an empty mine, and its folder if that's missing. Returns what `Session.commit` does.
pub fn create(path: Path) -> io.Error? {
  claim before publish(_, _, _) { is_alone() }
  claim fails InDoubt or commit.save never called or (succeeds and commit.save never failed)

  io.make_folders(path)
  turn = queue.wait_for_turn(path, :write)
  folder = turn.folder
  found = Version.of(turn)
  if folder.has_mine_files() { fail folders.Error.already_exists }

  var pager = Index.new().into_pager()
  header.stamp(edit pager, Position {})
  publish(turn, found, Commit {
    journal_size: 0,
    entries: [],
    index_size: 0,
    pages: pager.into_changes(),
  })
}

// Makes a new index from the journal. Returns the number of edits, and what `Session.commit` does.
pub fn rebuild(path: Path) -> (Int, io.Error?) {
  claim before publish(_, _, _) { is_alone() }
  claim fails InDoubt or commit.save never called or (succeeds and commit.save never failed)

  turn = queue.wait_for_turn(path, :write)
  folder = turn.folder
  found = Version.of(turn)
  if not folder.has_mine_files() { fail folders.Error.no_mine }

  // The old index may be in no state to install a commit in, so the new commit takes over its
  // entries.
  pending = matching.commit_for_journal(folder)
  journal_size = pending?.journal_size else folder.open_file(:journal).size()
  entries: List<u8> = if pending is some(saved) { saved.entries } else { [] }

  var index = Index.new(), checkpoints = Checkpoints.of(folder, pending)
  end = read_journal(folder.open_if_present(:journal), journal_size, entries, (reached, entry) => {
    checkpoints.pass(reached)
    _ = mine.apply(edit index, entry.change) catch Refusal(_) {
      panic("only accepted edits are journaled")
    }
  })

  checkpoints.verify_all_passed()

  var pager = index.into_pager()
  header.stamp(edit pager, end)
  (
    end.entries,
    publish(turn, found, Commit {
      journal_size,
      entries,
      index_size: 0,
      pages: pager.into_changes(),
    }),
  )
}
