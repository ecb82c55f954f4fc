// The journal's format: every edit that was ever made, in order, each with its report.
//
// An entry is its size, its encoding and a checksum. Each checksum carries on from the one before,
// so the last one stands for the whole journal.
must only panic explicitly

import bytes { Bytes }
import crc
import ./edits { Edit, Report }

pub data Entry { change: Edit, report: Report }
pub Entry is Bytes { is_saved = true }

// An entry reads back as it was written.
claim every entry: Entry { bytes.try_decode<Entry>(bytes.encode(entry)) == entry }

const size_bytes = 8
pub const checksum_bytes = 4

// A position between entries.
pub data Position { offset: Int = 0, entries: Int = 0, checksum: u32 = 0 }

// The entry with this number, which starts at this offset, is damaged or cut short.
pub data Damaged { entry: Int, offset: Int }

fn Position.after(self, size: Size, checksum: u32) -> Position {
  Position {
    offset: @offset.checked_add(size) else panic("a journal fits in a file"),
    entries: @next_entry(),
    checksum,
  }
}

fn Position.next_entry(self) -> Int {
  @entries.checked_add(1) else panic("a journal fits in a file")
}

fn Position.damaged(self) -> Damaged { Damaged { entry: @next_entry(), offset: @offset } }

// Adds the bytes of an entry that follows `end`, and moves `end` past it.
pub fn append(edit out: List<u8>, edit end: Position, entry: Entry) {
  encoded = bytes.encode(entry)
  frame = concat([u64(encoded.size).le_bytes(), encoded])
  checksum = crc.crc32c(end.checksum, frame)
  out.extend(frame)
  out.put_le32(checksum)
  end = end.after(frame.size + checksum_bytes, checksum)
}

// Reads a journal from its start, in pieces of any size.
pub type Reader { position: Position = Position {}, unread: List<u8> = [] }

pub fn Reader.new() -> Reader { Reader {} }

// Returns the first entry's bytes without its checksum, and that checksum, once they're all there.
fn first_frame(unread: [u8]) -> ([u8], u32)? {
  size = size_bytes + try Size.of(try unread.le64(0))
  (try unread.slice(0, size), try unread.le32(size))
}

// Returns the whole entries that these bytes begin with, if they follow one with this checksum.
pub fn whole_entries(previous: u32, written: [u8]) -> [u8] {
  var rest = written, expected = previous
  while first_frame(rest) is some((frame, checksum)) {
    expected = crc.crc32c(expected, frame)
    if checksum != expected { break }
    rest = rest[frame.size + checksum_bytes..]
  }

  written[..written.size - rest.size]
}

// Calls `visit` with the end of each entry that this piece completes, and the entry.
pub fn Reader.add<E>(edit self, piece: [u8], visit: fn(Position, Entry) fails E) {
  @unread.extend(piece)
  var rest = @unread[..]
  while first_frame(rest) is some((frame, checksum)) {
    if checksum != crc.crc32c(@position.checksum, frame) { fail @position.damaged() }
    entry = bytes.try_decode<Entry>(frame[size_bytes..]) else fail @position.damaged()
    @position = @position.after(frame.size + checksum_bytes, checksum)
    rest = rest[frame.size + checksum_bytes..]
    visit(@position, entry)
  }

  @unread.remove_range(0, @unread.size - rest.size)
}

// Returns where the journal ends, and fails if that's inside an entry.
pub fn Reader.finish(self) -> Position {
  if not @unread.is_empty() { fail @position.damaged() }
  @position
}
