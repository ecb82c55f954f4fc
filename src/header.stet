// What an index's first page says about the whole file: its format, and where the journal ended
// when it was saved.
import ./journal { Position }
import ./pager { HeaderField, Pager }

// "CTF2", as the first bytes of the index.
const format: u32 = 0x3246_5443

// "CTF1" has the same header, but no ledgers, so it's only good for a rebuild.
const earlier_format: u32 = 0x3146_5443

pub type Error = unknown_format | earlier_format

fn read_wide(edit pager: Pager, low: HeaderField, high: HeaderField) -> Int {
  Int(pager.header(low)) + (Int(pager.header(high)) << 32)
}

fn write_wide(edit pager: Pager, low: HeaderField, high: HeaderField, number: Int) {
  pager.set_header(low, u32.wrap(number))
  pager.set_header(high, u32(number >> 32))
}

// Returns the end of the journal that this index was made from.
pub fn journal_end(edit pager: Pager) -> Position {
  if not [format, earlier_format].has(pager.header(:format)) { fail Error.unknown_format }
  Position {
    offset: read_wide(edit pager, :journal_size_low, :journal_size_high),
    entries: read_wide(edit pager, :journal_entries_low, :journal_entries_high),
    checksum: pager.header(:journal_checksum),
  }
}

// Records the format, and the end of the journal that this index was made from.
pub fn stamp(edit pager: Pager, end: Position) {
  pager.set_header(:format, format)
  write_wide(edit pager, :journal_size_low, :journal_size_high, end.offset)
  write_wide(edit pager, :journal_entries_low, :journal_entries_high, end.entries)
  pager.set_header(:journal_checksum, end.checksum)
}

pub fn verify_current_format(edit pager: Pager) {
  if pager.header(:format) != format { fail Error.earlier_format }
}
