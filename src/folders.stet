// A mine's folder. It's opened once and its files are reached through that handle, since its path
// may come to lead to another mine.
import file_details
import io
import system

// Readers share the mine with each other, and a writer has it alone.
pub type Access = read | write

pub type MineFile = commit | journal | index

// Commands queue on the journal. So until a new mine has one, an edit that has to wait makes an
// empty file with this name, and that becomes the journal.
pub const reserved_journal = "journal.new"

pub type Folder {
  path: Path,
  pub readonly handle: io.Folder,
  // The journal that it had when it was opened, or the file reserved for one. No command ever puts
  // another file in its place.
  pub readonly journal: io.File? = none,
}

pub fn Folder.open(path: Path, access: Access) -> Folder {
  handle = if access is :read { io.Folder.open_to_read(path) } else { io.Folder.open_to_edit(path) }
  var folder = Folder { path, handle }
  folder.journal = folder.find_journal(access)
  folder
}

fn Folder.find_journal(self, access: Access = :read) -> io.File? {
  // In this order, it's found even if it's renamed meanwhile.
  reserved = some(@handle.open(reserved_journal)) catch io.Error { reason: :missing, .. } { none }
  @open_if_present(:journal, access) else reserved
}

pub fn Folder.reserve_journal(edit self) {
  claim never uses files except [files.read, io.Folder.open_to_write]
  claim before io.Folder.open_to_write(_, name, create) { not create or name == reserved_journal }

  _ = @handle.open_to_write(reserved_journal, durable: false)
  @journal = @find_journal(:write)
}

pub fn Folder.has_mine_files(self) -> Bool { MineFile.all.any(file => @handle.exists(file.name)) }

// The handle follows no links, but a mine's file may be a link to another in its folder.
pub fn Folder.real_name(self, file: MineFile) -> Text {
  if @handle.stat(file.name)?.kind != :link { return file.name }
  file_details.resolve_inside_text(
    @path, file.name, :follow,
  ) catch io.Error { reason: :missing, .. } {
    system.decode_file_name(file_details.link_target_in(@handle, file.name))
  }
}

pub fn Folder.open_file(self, file: MineFile, access: Access = :read) -> io.File {
  // Opening a file, even to write, changes nothing.
  claim never uses files except [files.read, io.Folder.open_to_write]
  claim before io.Folder.open_to_write(create: create) { not create }

  name = @real_name(file)
  if access is :read { @handle.open(name) } else { @handle.open_to_write(name, create: false) }
}

pub fn Folder.open_if_present(self, file: MineFile, access: Access = :read) -> io.File? {
  @open_file(file, access) catch io.Error { reason: :missing, .. } { none }
}

// Whether the path still leads to this folder, and that still has its journal.
pub fn Folder.is_in_place(self) -> Bool {
  is_same_file(io.stat(@path), @handle.stat())
    and (@journal is none or is_same_file(@find_journal()?.stat(), @journal?.stat()))
}

fn is_same_file(first: io.Stat?, second: io.Stat?) -> Bool {
  first is some(one) and second is some(other) and one.is_same_file(other)
}
