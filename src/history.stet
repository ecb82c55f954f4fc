// Reads a mine's past edits, from its journal and any commit that's waiting.
import io
import ./folders { Folder }
import ./journal { Entry, Position }
import ./matching

// The committed entries of a journal. These never change, so reading them needs no lock.
pub type History { file: io.File?, in_file: Size, uninstalled: List<u8>, end: Position }

// `uninstalled` has the last entries before `end`, which may only be in a waiting commit.
pub fn History.open(folder: Folder, end: Position, uninstalled: [u8]) -> History {
  file = folder.open_if_present(:journal)
  History { file, in_file: end.offset - uninstalled.size, uninstalled, end }
}

// Reads the start of the journal's file and then the rest of its entries, and returns their end.
pub fn read_journal<E>(
  file: io.File?,
  in_file: Size,
  rest: [u8],
  visit: fn(Position, Entry) fails E,
) -> Position {
  var reader = journal.Reader.new()
  if file is some(start) {
    start.read_with(max_bytes: in_file, piece => reader.add(piece, visit))
  }

  reader.add(rest, visit)
  reader.finish()
}

// Calls `visit` with each entry's number and the entry, oldest first.
pub fn History.each_entry<E>(self, visit: fn(Int, Entry) fails E) {
  // It only succeeds if the entries ended just where the index says that they do.
  claim if succeeds {
    any read_journal(_, _, _, _) returned end { end == @end }
  }

  reached =
    read_journal(@file, @in_file, @uninstalled, (position, entry) => visit(position.entries, entry))
  if reached != @end { fail matching.Error.journal_differs }
}
