fn write_all(entries: [Entry]) -> (List<u8>, Position) {
  var out = List<u8>(), end = Position {}
  for entry in entries { append(edit out, edit end, entry) }
  (out, end)
}

fn read_all(journal: [u8], piece_size: Int) -> (List<Entry>, Position) {
  var reader = Reader.new(), entries = List<Entry>()
  for piece in journal.chunks(piece_size) {
    reader.add(piece, (end, entry) => {
      entries.push(entry)
      expect end == write_all(entries).1
    })
  }

  (entries, reader.finish())
}

fn closing(tunnel: edits.Name) -> Entry {
  Entry { change: :close(tunnel), report: Report { outcome: :region_split, cut_off: ["stope"] } }
}

test "entries read back, however the bytes are divided" (entries: List<Entry>, piece_size: u8) {
  (journal, end) = write_all(entries)
  expect end.offset == journal.size and end.entries == entries.size
  expect read_all(journal, Int(piece_size) + 1) == (entries, end)
}

test "a changed byte or a lost end is blamed on its entry" {
  (first, _) = write_all([closing("a")])
  (journal, _) = write_all([closing("a"), closing("b")])
  for at in first.size..journal.size {
    var changed = copy journal
    changed[at] ^= 0x80
    expect read_all(changed, 7) fails Damaged { entry: 2, offset: first.size }
    if at > first.size {
      expect read_all(journal[..at], 7) fails Damaged { entry: 2, offset: first.size }
    }
  }
}

test "whole entries can't be swapped or dropped" {
  (journal, _) = write_all([closing("a"), closing("b")])
  (first, second) = (journal[..journal.size / 2], journal[journal.size / 2..])
  expect read_all(concat([second, first]), 99) fails Damaged { entry: 1, offset: 0 }
  expect read_all(second, 99) fails Damaged { entry: 1, offset: 0 }
}
