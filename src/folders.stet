// A mine's folder. It's opened once and its files are reached through that handle, since its path
// may come to lead to another mine.
import file_details
import io
import system

// Readers share the mine with each other, and a writer has it alone.
pub type Access = read | write

pub type MineFile = commit | journal | index

pub type Error = no_mine | already_exists

pub type Folder { path: Path, pub readonly handle: io.Folder }

pub fn Folder.open(path: Path, access: Access) -> Folder {
  handle = {
    if access is :read { io.Folder.open_to_read(path) } else { io.Folder.open_to_edit(path) }
  } catch io.Error { reason: :missing, .. } {
    fail Error.no_mine
  }

  Folder { path, handle }
}

pub fn Folder.has_mine_files(self) -> Bool { MineFile.all.any(file => @handle.exists(file.name)) }

pub fn Folder.verify_has_mine(self) {
  if not @has_mine_files() { fail Error.no_mine }
}

// The handle follows no links, but a mine's file may be a link to another in its folder.
pub fn Folder.real_name(self, file: MineFile) -> Text {
  if @handle.stat(file.name)?.kind != :link { return file.name }
  file_details.resolve_inside_text(
    @path, file.name, :follow,
  ) catch io.Error { reason: :missing, .. } {
    system.decode_file_name(file_details.link_target_in(@handle, file.name))
  }
}

pub fn Folder.open_file(self, file: MineFile, access: Access = :read) -> io.File {
  // Opening a file, even to write, changes nothing.
  claim never uses files except [files.read, io.Folder.open_to_write]
  claim before io.Folder.open_to_write(create: create) { not create }

  name = @real_name(file)
  if access is :read { @handle.open(name) } else { @handle.open_to_write(name, create: false) }
}

pub fn Folder.open_if_present(self, file: MineFile, access: Access = :read) -> io.File? {
  @open_file(file, access) catch io.Error { reason: :missing, .. } { none }
}

pub fn Folder.is_at_its_path(self) -> Bool { is_same_file(io.stat(@path), @handle.stat()) }

pub fn is_same_file(first: io.Stat?, second: io.Stat?) -> Bool {
  first is some(one) and second is some(other) and one.is_same_file(other)
}
