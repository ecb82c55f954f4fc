// Notices that a mine was moved or replaced while a writer had it open, since a restore takes no
// lock.
import io
import ./folders { Folder }
import ./journal { checksum_bytes }
import ./pager { page_bytes }
import ./queue { Turn }

// The mine isn't the one that this command opened.
pub data Replaced {}

// A copy can keep a file's size and time. But each of a mine's files has a checksum of all of it,
// in its first page or at its end.
data FileVersion { stat: io.Stat, start: List<u8>?, end: List<u8>? }

fn version_of(file: io.File?) -> FileVersion? {
  some(present) = file else return none
  stat = present.stat()
  FileVersion {
    stat,
    start: present.read_exact(0, min(stat.size, page_bytes)),
    end: present.read_exact(max(stat.size - checksum_bytes, 0), checksum_bytes),
  }
}

// A mine's files at one moment. A writer takes this before it reads them.
pub type Version { commit: FileVersion?, journal: FileVersion?, index: FileVersion? }

// The files that a commit is installed in, where they exist. They can only come from
// `open_unchanged`, and whatever takes their names after that isn't written to.
pub type Targets { journal: io.File?, index: io.File? }

pub fn Targets.into_files(take self) -> (io.File?, io.File?) { (take @journal, take @index) }

fn open_targets(folder: Folder) -> Targets {
  journal = folder.open_if_present(:journal, :write)

  // A read-only index keeps a commit from being installed, but not from being saved.
  index = folder.open_if_present(:index, :write) catch io.Error { reason: :denied, .. } {
    folder.open_if_present(:index)
  }

  Targets { journal, index }
}

// Fails unless the mine is still in place once its files have been read.
fn read_version(turn: Turn, targets: Targets) -> Version {
  claim if succeeds { last Turn.is_in_place returned true }

  version = Version {
    commit: version_of(turn.folder.open_if_present(:commit)),
    journal: version_of(targets.journal),
    index: version_of(targets.index),
  }

  if not turn.is_in_place() { fail Replaced {} }
  version
}

// This opens the files to write too, since on an overlay that can change their identity.
pub fn Version.of(turn: Turn) -> Version { read_version(turn, open_targets(turn.folder)) }

// Fails unless the mine is just as the writer found it.
pub fn open_unchanged(turn: Turn, found: Version) -> Targets {
  claim if succeeds { last Turn.is_in_place returned true }

  targets = open_targets(turn.folder)
  if read_version(turn, targets) != found { fail Replaced {} }
  targets
}
