// Waiting for a mine. Its lock keeps no order of its own, so commands first wait in a queue.
//
// A place in the queue is a lock on one byte of the queue's file, far past its end. So nothing is
// written, and a command that's killed gives up its place.
//
// The queue's file is the journal, since no command ever puts another file in its place. A new mine
// has no journal until its first commit is installed. If a writer has to wait before then, it makes
// the empty file `journal.new` to queue on. That very file is later renamed to be the journal, so
// those who came before the rename and after it are in one queue.
import io
import system { Disk }
import tasks
import ./folders { Access, Folder, MineFile, is_same_file }

const future_journal = "journal.new"

// A command's hold on a mine, which lasts until this is dropped.
pub type Turn { pub readonly folder: Folder, queue_file: io.File?, lock: io.Lock }

// This command has taken the lock that keeps all others out.
pub spec fn is_alone() -> Bool { io.Folder.lock(shared: false) returned _ }

pub fn wait_for_turn(path: Path, access: Access) -> Turn {
  claim if succeeds and access is :write { is_alone() }

  loop {
    turn = lock_in_order(Folder.open(path, access), access)

    // If the mine was replaced while a reader waited, it asks the new one.
    if access is :write or turn.is_in_place() { return turn }
  }
}

// Whether the path still leads to this folder, and that still has the file that was queued on.
pub fn Turn.is_in_place(self) -> Bool {
  if not @folder.is_at_its_path() { return false }
  some(file) = @queue_file else return true
  is_same_file(find_queue_file(@folder, :read)?.stat(), file.stat())
}

// Gives a new mine its journal, without disturbing any commands that are waiting.
pub fn create_journal(folder: Folder) -> io.File {
  file = folder.handle.open_to_write(future_journal, durable: false)
  folder.handle.rename_new(future_journal, MineFile.journal.name, durable: false)
  file
}

fn find_queue_file(folder: Folder, access: Access) -> io.File? {
  // In this order, it's found even if it's renamed meanwhile.
  future = some(folder.handle.open(future_journal)) catch io.Error { reason: :missing, .. } { none }
  folder.open_if_present(:journal, access) else future
}

// This is only public so that main's claim about files can name it.
pub fn make_queue_file(folder: Folder) -> io.File? {
  claim never uses files except [files.read, io.Folder.open_to_write]
  claim before io.Folder.open_to_write(_, name, create) { not create or name == future_journal }

  _ = folder.handle.open_to_write(future_journal, durable: false)
  find_queue_file(folder, :write)  // The mine may have got its journal meanwhile.
}

fn lock_in_order(take folder: Folder, access: Access) -> Turn {
  claim if succeeds and access is :write { is_alone() }

  // A writer only makes a file to queue on if it has to wait, so as not to leave one in a folder
  // that isn't a mine. A reader never makes a file.
  var queue_file = find_queue_file(folder, access)
  if queue_file is none and access is :write {
    free = some(folder.handle.lock(wait: 0s)) catch io.Error { reason: :busy, .. } { none }
    if take free is some(lock) { return Turn { folder, queue_file, lock } }
    queue_file = make_queue_file(folder)
  }

  lock = queue_for_lock(folder, queue_file, access)
  Turn { folder, queue_file, lock }
}

// A command keeps its place in the queue until it has the lock, so no later one can overtake it.
fn queue_for_lock(folder: Folder, queue_file: io.File?, access: Access) -> io.Lock {
  claim if succeeds and access is :write { is_alone() }

  some(file) = queue_file else return folder.handle.lock(shared: access is :read)
  place = back_of_queue(file)
  set_lock(file, place, access, :shared)
  wait_for_those_ahead(file, place, access)
  lock = folder.handle.lock(shared: access is :read)
  set_lock(file, place, access, :unlock)
  lock
}

// Places start from 0 again whenever the queue is empty.
const places = 1 << 48

// A writer holds its place in both lanes, so that readers needn't wait for each other.
table Lane | offset: Int {
  everyone | 1 << 60
  writers  | (1 << 60) + places
}

// Only this many commands at the front look often, so that a long queue doesn't load the machine.
const front_places = 16

// Whether another command has one of the places in `from..to`.
fn is_taken(file: io.File, lane: Lane, from: Int, to: Int) -> Bool {
  if from >= to { return false }
  match Disk.is_locked(file.handle, lane.offset + from, to - from) {
    :locked => true
    :unlocked => false
    :failed(reason) => fail file.error(reason)
  }
}

fn set_lock(file: io.File, place: Int, access: Access, mode: system.Lock) {
  for lane in Lane.all {
    if lane is :writers and access is :read { continue }
    if Disk.lock(file.handle, lane.offset + place, 1, mode) is :failed(reason) {
      fail file.error(reason)
    }
  }
}

// Returns the place after the last that's taken. Commands that come together may get the same one,
// and then the mine's lock decides between them.
fn back_of_queue(file: io.File) -> Int {
  if not is_taken(file, :everyone, 0, places) { return 0 }
  var taken = 0, free = places
  while free - taken > 1 {
    middle = (taken + free) / 2
    if is_taken(file, :everyone, middle, places) { taken = middle } else { free = middle }
  }

  free
}

// Waits until no writer is ahead, or for a writer, nobody.
fn wait_for_those_ahead(file: io.File, place: Int, access: Access) {
  var explain_at = Clock.monotonic() + 10s
  while is_taken(file, if access is :read { :writers } else { :everyone }, 0, place) {
    is_far_back = is_taken(file, :everyone, 0, place - front_places)
    if tasks.sleep(if is_far_back { 32ms } else { 2ms }) is not :woke { fail file.error(:canceled) }
    if Clock.monotonic() >= explain_at {
      Log.line("waiting behind other commands on this mine")
      explain_at = MonotonicTime.distant_future()
    }
  }
}
