// What a user may do to a mine's files behind the program's back, for tests on any fake disk.
import file_details
import io

pub type Files = List<(Text, List<u8>)>

pub fn files_in(folder: Path) -> Files {
  io.list_names(folder).map(name => (name, io.read("{folder}/{name}")))
}

// Leaves the folder with just these files.
pub fn restore(files: Files, folder: Path) {
  io.make_folders(folder)
  for name in io.list_names(folder) { io.remove("{folder}/{name}") }
  for (name, bytes) in files { io.save("{folder}/{name}", bytes) }
}

// Changes a file in place, as `cp` does.
pub fn overwrite(path: Path, bytes: [u8]) {
  file = io.open_to_write(path)
  file.resize(0)
  file.add(bytes)
}

pub fn link_current_to(folder: Path) {
  io.remove("current")
  file_details.make_symlink(folder, "current")
}

pub type Swap =
  | folder         // It's renamed, and another takes its name.
  | link           // The link `current` is switched to another folder.
  | files          // They're removed, and others are copied in.
  | renamed_files  // Others are renamed over them.
  | contents       // Others are copied over them.

pub fn swap_mine(how: Swap, files: Files, folder: Path) {
  match how {
    :folder => {
      io.remove_tree("old")
      io.rename(folder, "old")
      restore(files, folder)
    }
    :link => {
      restore(files, "new")
      link_current_to("new")
    }
    :files => restore(files, folder)
    :renamed_files => {
      restore(files, "new")
      for (name, _) in files { io.rename("new/{name}", "{folder}/{name}") }
    }
    :contents => for (name, bytes) in files { overwrite("{folder}/{name}", bytes) }
  }
}
