// A mine's folder. It's opened once and its files are reached through that handle, since its path
// may come to lead to another mine.
import file_details
import io
import system
import ./journal { checksum_bytes }
import ./pager { page_bytes }

// Readers share the mine with each other, and a writer has it alone.
pub type Access = read | write

pub type MineFile = commit | journal | index

// Commands queue on the journal. So until a new mine has one, an edit that has to wait makes an
// empty file with this name, and that becomes the journal.
pub const reserved_journal = "journal.new"

// The mine isn't the one that this command opened.
pub data Replaced {}

pub type Folder {
  path: Path,
  pub readonly handle: io.Folder,
  // The journal that it had when it was opened, or the file reserved for one. No command ever puts
  // another file in its place.
  pub readonly journal: io.File? = none,
}

pub fn Folder.open(path: Path, access: Access) -> Folder {
  handle = if access is :read { io.Folder.open_to_read(path) } else { io.Folder.open_to_edit(path) }
  var folder = Folder { path, handle }
  folder.journal = folder.find_journal(access)
  folder
}

fn Folder.find_journal(self, access: Access = :read) -> io.File? {
  // In this order, it's found even if it's renamed meanwhile.
  reserved = some(@handle.open(reserved_journal)) catch io.Error { reason: :missing, .. } { none }
  @open_if_present(:journal, access) else reserved
}

pub fn Folder.reserve_journal(edit self) {
  claim never uses files except [files.read, io.Folder.open_to_write]
  claim before io.Folder.open_to_write(_, name, create) { not create or name == reserved_journal }

  _ = @handle.open_to_write(reserved_journal, durable: false)
  @journal = @find_journal(:write)
}

pub fn Folder.has_mine_files(self) -> Bool { MineFile.all.any(file => @handle.exists(file.name)) }

// The handle follows no links, but a mine's file may be a link to another in its folder.
pub fn Folder.real_name(self, file: MineFile) -> Text {
  if @handle.stat(file.name)?.kind != :link { return file.name }
  file_details.resolve_inside_text(
    @path, file.name, :follow,
  ) catch io.Error { reason: :missing, .. } {
    system.decode_file_name(file_details.link_target_in(@handle, file.name))
  }
}

pub fn Folder.open_file(self, file: MineFile, access: Access = :read) -> io.File {
  // Opening a file, even to write, changes nothing.
  claim never uses files except [files.read, io.Folder.open_to_write]
  claim before io.Folder.open_to_write(create: create) { not create }

  name = @real_name(file)
  if access is :read { @handle.open(name) } else { @handle.open_to_write(name, create: false) }
}

pub fn Folder.open_if_present(self, file: MineFile, access: Access = :read) -> io.File? {
  @open_file(file, access) catch io.Error { reason: :missing, .. } { none }
}

// Whether the path still leads to this folder, and that still has its journal.
pub fn Folder.is_in_place(self) -> Bool {
  is_same_file(io.stat(@path), @handle.stat())
    and (@journal is none or is_same_file(@find_journal()?.stat(), @journal?.stat()))
}

fn is_same_file(first: io.Stat?, second: io.Stat?) -> Bool {
  first is some(one) and second is some(other) and one.is_same_file(other)
}

// A copy can keep a file's size and time. But each of a mine's files has a checksum of all of it,
// in its first page or at its end.
data FileVersion { stat: io.Stat, start: List<u8>?, end: List<u8>? }

fn version_of(file: io.File?) -> FileVersion? {
  some(present) = file else return none
  stat = present.stat()
  FileVersion {
    stat,
    start: present.read_exact(0, min(stat.size, page_bytes)),
    end: present.read_exact(max(stat.size - checksum_bytes, 0), checksum_bytes),
  }
}

// A mine's files at one moment. A writer takes this before it reads them.
pub type Version { commit: FileVersion?, journal: FileVersion?, index: FileVersion? }

// The files that a commit is installed in, where they exist. They can only come from
// `open_unchanged`, and whatever takes their names after that isn't written to.
pub type Targets { journal: io.File?, index: io.File? }

pub fn Targets.into_files(take self) -> (io.File?, io.File?) { (take @journal, take @index) }

fn Folder.open_targets(self) -> (Targets, Version) {
  claim if succeeds { last Folder.is_in_place returned true }

  journal = @open_if_present(:journal, :write)

  // A read-only index keeps a commit from being installed, but not from being saved.
  index = @open_if_present(:index, :write) catch io.Error { reason: :denied, .. } {
    @open_if_present(:index)
  }

  version = Version {
    commit: version_of(@open_if_present(:commit)),
    journal: version_of(journal),
    index: version_of(index),
  }

  if not @is_in_place() { fail Replaced {} }
  (Targets { journal, index }, version)
}

// This opens the files to write too, since on an overlay that can change their identity.
pub fn Folder.version(self) -> Version { @open_targets().1 }

// A restore takes no lock, so this fails unless the mine is just as the writer found it.
pub fn Folder.open_unchanged(self, found: Version) -> Targets {
  claim if succeeds { last Folder.is_in_place returned true }

  (targets, version) = @open_targets()
  if version != found { fail Replaced {} }
  targets
}
