// The four ways to use a mine's files: reading, editing, creating and rebuilding. Each waits for
// its turn, and each change ends in one commit.
import io
import ./commit { InDoubt, publish }
import ./edits { Refusal }
import ./folders { Folder }
import ./header
import ./history { History, read_journal }
import ./index { Index }
import ./journal { Position }
import ./matching { Checkpoints }
import ./mine
import ./pager { Pager }
import ./queue { Turn, is_alone }
import ./replacement { Version }
import ./sessions { Session }

pub data IndexMissing {}

// A mine that's shared with other readers. Its session may be edited, but can't be saved.
pub type Reader {
  pub session: Session,
  turn: Turn,
  end: Position,          // where the committed entries end
  uninstalled: List<u8>,  // the last of those, if they're in a waiting commit
}

// A mine that this command has alone.
pub type Writer { pub session: Session, turn: Turn, found: Version }

// This changes no file, even after a crash.
pub fn open_to_read(path: Path) -> Reader {
  turn = queue.wait_for_turn(path, :read)
  folder = turn.folder
  folder.verify_has_mine()
  waiting = matching.commit_for_both_files(folder) else {
    pages = installed_pages(folder)
    return Reader.new(turn, pages, uninstalled: [])
  }

  // Its writer may have stopped before the commit's name was durable, and a power cut mustn't take
  // back what a reader has seen. Questions still get answers on a disk that can't sync.
  folder.handle.sync() catch _ {}
  pages = Pager.open(folder.open_if_present(:index), waiting.pages)
  Reader.new(turn, pages, uninstalled: waiting.entries)
}

fn Reader.new(take turn: Turn, take pages: Pager, uninstalled: [u8]) -> Reader {
  end = header.journal_end(edit pages)
  Reader { session: Session.open(pages), turn, end, uninstalled }
}

pub fn Reader.history(self) -> History { History.open(@turn.folder, @end, @uninstalled) }

// This first installs any commit that's waiting.
pub fn open_to_edit(path: Path) -> Writer {
  claim if succeeds { is_alone() }
  claim before commit.install(_, _, _) { is_alone() }

  turn = queue.wait_for_turn(path, :write)
  var found = Version.of(turn)
  turn.folder.verify_has_mine()
  if matching.commit_for_both_files(turn.folder) is some(waiting) {
    commit.recover(turn, found, waiting)
    found = Version.of(turn)
  }

  Writer { session: Session.open(installed_pages(turn.folder)), turn, found }
}

// Makes the session's edits durable, and returns what kept them from being installed, if anything.
pub fn Writer.commit(take self) -> io.Error? {
  Writer { session, turn, found } = take self
  if not session.has_edits() { return none }
  publish(turn, found, session.into_commit())
}

// Opens the index of a mine that has no commit waiting.
fn installed_pages(folder: Folder) -> Pager {
  file = folder.open_if_present(:index) else fail IndexMissing {}
  var pages = Pager.open(file, [])
  matching.verify_journal_ends_at(folder, header.journal_end(edit pages))
  pages
}

// Makes an empty mine, and its folder if that's missing. Returns what `Writer.commit` does.
pub fn create(path: Path) -> io.Error? {
  claim before publish(_, _, _) { is_alone() }
  claim fails InDoubt or commit.save never called or (succeeds and commit.save never failed)

  io.make_folders(path)
  turn = queue.wait_for_turn(path, :write)
  found = Version.of(turn)
  if turn.folder.has_mine_files() { fail folders.Error.already_exists }
  publish(turn, found, Session.new().into_commit())
}

// Makes a new index from the journal. Returns the number of edits, and what `Writer.commit` does.
pub fn rebuild(path: Path) -> (Int, io.Error?) {
  claim before publish(_, _, _) { is_alone() }
  claim fails InDoubt or commit.save never called or (succeeds and commit.save never failed)

  turn = queue.wait_for_turn(path, :write)
  found = Version.of(turn)
  turn.folder.verify_has_mine()
  session = replay_journal(turn.folder)
  (session.edit_count(), publish(turn, found, session.into_commit()))
}

fn replay_journal(folder: Folder) -> Session {
  // The old index may be in no state to install a commit in, so the session takes over its entries.
  waiting = matching.commit_for_journal(folder)
  journal_size = waiting?.journal_size else folder.open_file(:journal).size()
  entries: List<u8> = if waiting is some(saved) { saved.entries } else { [] }

  var index = Index.new(), checkpoints = Checkpoints.of(folder, waiting)
  end = read_journal(folder.open_if_present(:journal), journal_size, entries, (reached, entry) => {
    checkpoints.pass(reached)
    _ = mine.apply(edit index, entry.change) catch Refusal(_) {
      panic("only accepted edits are journaled")
    }
  })

  checkpoints.verify_all_passed()
  Session.rebuilt(index, journal_size, entries, end)
}
