// The commands that are waiting for a mine's lock, which keeps no order of its own.
//
// A place in the queue is a lock on one byte of a file, far past its end. So nothing is written,
// and a command that's killed gives up its place.
import io
import system { Disk }
import tasks
import ./folders { Access }

// Places start from 0 again whenever the queue is empty.
const places = 1 << 48

// A writer holds its place in both lanes, so that readers needn't wait for each other.
table Lane | offset: Int {
  everyone | 1 << 60
  writers  | (1 << 60) + places
}

// Only this many commands at the front look often, so that a long queue doesn't load the machine.
const front_places = 16

// Whether another command has one of the places in `from..to`.
fn is_taken(file: io.File, lane: Lane, from: Int, to: Int) -> Bool {
  if from >= to { return false }
  match Disk.is_locked(file.handle, lane.offset + from, to - from) {
    :locked => true
    :unlocked => false
    :failed(reason) => fail file.error(reason)
  }
}

fn set_lock(file: io.File, place: Int, access: Access, mode: system.Lock) {
  for lane in Lane.all {
    if lane is :writers and access is :read { continue }
    if Disk.lock(file.handle, lane.offset + place, 1, mode) is :failed(reason) {
      fail file.error(reason)
    }
  }
}

// Returns the place after the last that's taken. Commands that come together may get the same one,
// and then the mine's lock decides between them.
fn back_of_queue(file: io.File) -> Int {
  if not is_taken(file, :everyone, 0, places) { return 0 }
  var taken = 0, free = places
  while free - taken > 1 {
    middle = (taken + free) / 2
    if is_taken(file, :everyone, middle, places) { taken = middle } else { free = middle }
  }

  free
}

// Joins the queue, and waits until no writer is ahead, or for a writer, nobody. Returns its place.
pub fn wait_for_turn(file: io.File, access: Access) -> Int {
  place = back_of_queue(file)
  set_lock(file, place, access, :shared)

  var explain_at = Clock.monotonic() + 10s
  while is_taken(file, if access is :read { :writers } else { :everyone }, 0, place) {
    is_far_back = is_taken(file, :everyone, 0, place - front_places)
    if tasks.sleep(if is_far_back { 32ms } else { 2ms }) is not :woke { fail file.error(:canceled) }
    if Clock.monotonic() >= explain_at {
      Log.line("waiting behind other commands on this mine")
      explain_at = MonotonicTime.distant_future()
    }
  }

  place
}

pub fn leave(file: io.File, place: Int, access: Access) { set_lock(file, place, access, :unlock) }
