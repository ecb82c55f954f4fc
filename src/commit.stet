// Changes the journal and the index together, or not at all.
//
// All that a command adds to both is first saved, atomically, as the file `commit`. From then on
// the command has happened. Installing copies it into the other two files, and can be repeated
// after any crash. Until that's done, readers take the commit's contents in place of theirs.
import bytes { Bytes }
import crc
import io
import ./folders { Folder, MineFile }
import ./pager { Run, page_bytes }
import ./queue { Turn }
import ./replacement { Targets, Version }

// The two sizes are how much of each file is kept from before.
pub data Commit { journal_size: Size, entries: List<u8>, index_size: Size, pages: List<Run> }
pub Commit is Bytes { is_saved = true }

// A commit reads back as it was written.
claim every commit: Commit { bytes.try_decode<Commit>(bytes.encode(commit)) == commit }

pub data Damaged {}

// Saving failed, but perhaps only after the commit had taken effect.
pub data InDoubt { cause: io.Error }

// Careful: if this fails, the commit may have been saved all the same.
pub fn save(folder: Folder, commit: Commit) {
  claim if succeeds { io.Folder.save(durable: true) returned _ }

  var encoded = bytes.encode(commit)
  encoded.put_le32(crc.crc32c(0, encoded))
  folder.handle.save(MineFile.commit.name, encoded)
}

// Returns the commit that has been saved but may not have been installed. matching.stet says
// whether it belongs with the other files.
pub fn load(folder: Folder) -> Commit? {
  saved = (try folder.open_if_present(:commit)).read_all()
  encoded = saved.slice(0, saved.size - 4) else fail Damaged {}
  if saved.le32(encoded.size) != crc.crc32c(0, encoded) { fail Damaged {} }
  bytes.try_decode<Commit>(encoded) else fail Damaged {}
}

// Makes a file that the mine doesn't have, unless the commit needs some of what it held.
fn create(folder: Folder, file: MineFile, kept: Size) -> io.File {
  if kept > 0 { fail folder.handle.error(file.name, :missing) }
  created = if file is :journal {
    queue.create_journal(folder)
  } else {
    folder.handle.create_new(folder.real_name(file), replacing: none)
  }

  folder.handle.sync()
  created
}

// The commit has to be durable already.
pub fn install(folder: Folder, take targets: Targets, commit: Commit) {
  // The commit stays until every write has succeeded, and two syncs after them.
  claim before io.Folder.remove { io.File.sync.calls.size == 2 and io.File.sync never failed }
  claim before io.Folder.remove { io.File.write_at never failed }
  claim before io.File.write_at(_, _, _) { io.File.sync never called }

  (old_journal, old_index) = targets.into_files()
  journal = old_journal else create(folder, :journal, commit.journal_size)
  index = old_index else create(folder, :index, commit.index_size)

  // This drops what an earlier try added. After a failed sync, those blocks may never reach the
  // disk, even if they're written again.
  journal.resize(commit.journal_size)
  journal.write_at(commit.journal_size, commit.entries)
  index.resize(commit.index_size)
  for run in commit.pages { index.write_at(Int(run.first_page) * page_bytes, run.bytes) }
  journal.sync()
  index.sync()

  // If a power cut brings it back, it's just installed again. The next save makes this durable.
  folder.handle.remove(MineFile.commit.name, durable: false)
}

// Saves and installs a commit. Once it's saved it counts, so a failure to install it is only
// returned, and the next writer will try again.
pub fn publish(turn: Turn, found: Version, commit: Commit) -> io.Error? {
  claim if succeeds { save returned _ }

  targets = replacement.open_unchanged(turn, found)
  save(turn.folder, commit) catch cause { fail InDoubt { cause } }
  install(turn.folder, targets, commit) catch cause { return cause }
  none
}

// Finishes the work of a command that was interrupted.
pub fn recover(turn: Turn, found: Version, commit: Commit) {
  // That command may have been killed before the commit's name was durable.
  turn.folder.handle.sync()
  install(turn.folder, replacement.open_unchanged(turn, found), commit)
}
