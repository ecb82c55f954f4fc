// Changes the journal and the index together, or not at all.
//
// All that a command adds to both is first saved, atomically, as the file `commit`. From then on
// the command has happened. Installing copies it into the other two files, and can be repeated
// after any crash. Until that's done, readers take the commit's contents in place of theirs.
import bytes { Bytes }
import crc
import io
import ./journal { checksum_bytes, whole_entries }
import ./pager { Run, page_bytes }

// The two sizes are how much of each file is kept from before.
pub data Commit { journal_size: Size, entries: List<u8>, index_size: Size, pages: List<Run> }
pub Commit is Bytes { is_saved = true }

// A commit reads back as it was written.
claim every commit: Commit { bytes.try_decode<Commit>(bytes.encode(commit)) == commit }

pub type Error = damaged | does_not_follow_journal

pub fn commit_path(folder: Path) -> Path { "{folder}/commit" }
pub fn journal_path(folder: Path) -> Path { "{folder}/journal" }
pub fn index_path(folder: Path) -> Path { "{folder}/index" }

// Careful: if this fails, the commit may have been saved all the same.
pub fn save(folder: Path, commit: Commit) {
  claim if succeeds { io.save(durable: true) returned _ }

  var encoded = bytes.encode(commit)
  encoded.put_le32(crc.crc32c(0, encoded))
  io.save(commit_path(folder), encoded)
}

// Returns the commit that has been saved but may not have been installed.
pub fn load(folder: Path) -> Commit? {
  saved = io.read(commit_path(folder)) catch io.Error { reason: :missing, .. } { return none }
  encoded = saved.slice(0, saved.size - 4) else fail Error.damaged
  if saved.le32(encoded.size) != crc.crc32c(0, encoded) { fail Error.damaged }
  commit = bytes.try_decode<Commit>(encoded) else fail Error.damaged
  if not follows_journal(folder, commit) { fail Error.does_not_follow_journal }
  commit
}

// Returns the checksum of the journal's entries up to this offset, unless it's shorter than that.
pub fn journal_checksum_at(folder: Path, offset: Int) -> u32? {
  if offset == 0 { return 0 }
  io.open(journal_path(folder)).read_exact(offset - checksum_bytes, checksum_bytes)?.le32(0)
}

// A commit from an old backup, or from another copy of the mine, would replace edits that were
// reported. So all that it may find past its start is some of its own entries, and a torn one.
fn follows_journal(folder: Path, commit: Commit) -> Bool {
  Commit { journal_size: start, entries, .. } = commit
  written = (io.stat(journal_path(folder))?.size else 0) - start
  if not 0 <= written <= entries.size { return false }

  previous = journal_checksum_at(folder, start) else return false
  if whole_entries(previous, entries).size != entries.size { return false }
  if written == 0 { return true }
  tail = io.open(journal_path(folder)).read_exact(start, written) else return false
  entries.starts_with(whole_entries(previous, tail))
}

// Opens a file and drops what an earlier try added to it. After a failed sync, those blocks may
// never reach the disk, even if they're written again.
fn open_at_size(path: Path, size: Size) -> io.File {
  file = io.open_to_write(path, create: size == 0)
  file.resize(size)
  file
}

// The commit has to be durable already.
pub fn install(folder: Path, commit: Commit) {
  // The commit stays until every write has succeeded, and two syncs after them.
  claim before io.remove(_, _) { io.File.sync.calls.size == 2 and io.File.sync never failed }
  claim before io.remove(_, _) { io.File.write_at never failed }
  claim before io.File.write_at(_, _, _) { io.File.sync never called }

  journal = open_at_size(journal_path(folder), commit.journal_size)
  journal.write_at(commit.journal_size, commit.entries)
  index = open_at_size(index_path(folder), commit.index_size)
  for run in commit.pages { index.write_at(Int(run.first_page) * page_bytes, run.bytes) }
  journal.sync()
  index.sync()

  // If a power cut brings it back, it's just installed again. The next save makes this durable.
  io.remove(commit_path(folder), durable: false)
}

// Finishes the work of a command that was interrupted.
pub fn recover(folder: Path) {
  commit = load(folder) else return
  io.sync(folder)  // That command may have been killed before the commit's name was durable.
  install(folder, commit)
}
