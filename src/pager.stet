// The index file as an array of 32-bit words, read a page at a time.
//
// The pager never writes. Changed pages stay in memory until `into_changes` hands them over, so
// an edit that's only half done can't reach the disk. Each page that's read from the file has to
// have the checksum that its ledger lists, so all of them are from the header's version.
import io
import xxh
import ./ledgers { page_in_file, slot_for }

pub const page_bytes = 512

// A page's last word is its checksum, which has no address.
pub const page_words = 127
const checksum_at = page_words * 4

// Addresses have to fit in a word.
const max_pages = (1 << 32) / page_words

// How many unchanged pages are kept in memory (64 MB).
const default_cache_pages = 1 << 17

// The position of a word in the file, not counting ledgers. No record is at 0, so a saved 0 means
// none.
pub type Address = u32
pub type Page = [u8; page_bytes]

// The words of page 0. Their order is part of the file format.
//
// Only the earlier format, CTF1, used `retired_checksum_sum`. Removing it would shift the later
// words, which existing indexes have where they are, and which `rebuild` reads in both formats.
pub type HeaderField =
  | format
  | page_count  // not counting ledgers
  | retired_checksum_sum
  | first_free_page
  | next_record       // where the unused part of the latest page of records begins
  | node_capacity     // the most entries that a page of a tour holds
  | places            // the root of their catalog
  | tunnels           // the same
  | journal_size_low  // where the journal ended when these pages were saved
  | journal_size_high
  | journal_entries_low
  | journal_entries_high
  | journal_checksum

expect HeaderField.all.size <= ledgers.field_words

pub type Error = damaged_page(Int) | stale_pages | full

// Consecutive pages, as they are to be written.
pub data Run { first_page: u32, bytes: List<u8> }

type Frame { page: Box<Page>, is_changed: Bool }

pub type Pager {
  file: io.File?,
  frames: Map<Int, Frame> = Map(),
  unchanged_frames: Int = 0,
  cache_pages: Int = default_cache_pages,
}

// Returns an index that has only a header, and no file yet.
pub fn Pager.new() -> Pager {
  var pager = Pager { file: none }
  var header = blank_frame()
  header.page.value.store_le32(4 * Int(HeaderField.page_count), 1)
  pager.frames[0] = header
  pager
}

// The pages in `newer` take the place of the file's.
pub fn Pager.open(take file: io.File?, newer: [Run]) -> Pager {
  var pager = Pager { file }
  for run in newer {
    for at in 0..run.bytes.size by page_bytes {
      number = Int(run.first_page) + at / page_bytes
      page = verified(number, run.bytes[at..].first_items(page_bytes))
      pager.frames[number] = Frame { page, is_changed: true }
    }
  }

  pager
}

fn blank_frame() -> Frame {
  Frame { page: Box.of([u8(0); page_bytes]), is_changed: true }
}

// The page's number is the seed, so a page that's in the wrong place doesn't pass.
fn checksum(number: Int, page: Page) -> u32 { xxh.xxh32(page[..checksum_at], u32(number)) }

fn verified(number: Int, bytes: [u8]) -> Box<Page> {
  if bytes.size != page_bytes { fail Error.damaged_page(number) }
  var page = Box.of([u8(0); page_bytes])
  page.value.copy_from(bytes)
  if bytes.load_le32(checksum_at) != checksum(number, page.value) {
    fail Error.damaged_page(number)
  }

  page
}

fn Pager.load(edit self, number: Int) {
  some(file) = @file else fail Error.damaged_page(number)
  bytes = file.read_exact(number * page_bytes, page_bytes) else fail Error.damaged_page(number)
  page = verified(number, bytes)
  if slot_for(number) is some(slot) {
    listed = @read_page(slot.ledger, ledger => ledger.load_le32(4 * slot.word))
    if listed != page.value.load_le32(checksum_at) { fail Error.stale_pages }
  }

  if @unchanged_frames >= @cache_pages {
    // The header stays, or a file that has been overwritten could pass with a header of its own.
    @frames.retain((kept, frame) => frame.is_changed or kept == 0)
    @unchanged_frames = @frames.count((_, frame) => not frame.is_changed)
  }

  @frames[number] = Frame { page, is_changed: false }
  @unchanged_frames += 1
}

fn Pager.read_page<T: Owned>(edit self, number: Int, decode: fn(Page) -> T) -> T {
  loop {
    if @frames.get(number) is some(frame) { return decode(frame.page.value) }
    @load(number)
  }
}

fn Pager.page_to_edit(edit self, number: Int) -> edit Page fails Error | io.Error {
  if not @frames.has(number) { @load(number) }
  edit frame = @frames.get(number) else panic("the page was just loaded")
  if not frame.is_changed {
    frame.is_changed = true
    @unchanged_frames -= 1
  }

  frame.page.value
}

// Passes `decode` the bytes from this address to the end of its page.
pub fn Pager.read_bytes<T: Owned>(edit self, address: Address, decode: fn([u8]) -> T) -> T {
  number = page_in_file(address / page_words)
  @read_page(number, page => decode(page[4 * (address % page_words)..checksum_at]))
}

pub fn Pager.bytes_to_edit(edit self, address: Address) -> edit [u8] fails Error | io.Error {
  @page_to_edit(page_in_file(address / page_words))[4 * (address % page_words)..checksum_at]
}

pub fn Pager.get(edit self, address: Address) -> u32 {
  @read_bytes(address, bytes => bytes.load_le32(0))
}

pub fn Pager.set(edit self, address: Address, word: u32) {
  @bytes_to_edit(address).store_le32(0, word)
}

pub fn Pager.header(edit self, field: HeaderField) -> u32 { @get(u32(Int(field))) }

pub fn Pager.set_header(edit self, field: HeaderField, word: u32) { @set(u32(Int(field)), word) }

// The number of pages in the file, with its ledgers.
pub fn Pager.file_pages(edit self) -> Int { page_in_file(Int(@header(:page_count)) - 1) + 1 }

// Adds blank pages to the end of the file, and returns the address of the first.
fn Pager.grow(edit self, pages: Int) -> Address {
  first = Int(@header(:page_count))
  if pages > max_pages - first { fail Error.full }
  for number in @file_pages()..=page_in_file(first + pages - 1) { @frames[number] = blank_frame() }
  @set_header(:page_count, u32(first + pages))
  u32(first * page_words)
}

// Returns the address of a page of zeros.
pub fn Pager.allocate_page(edit self) -> Address {
  page = @header(:first_free_page)
  if page == 0 { return @grow(1) }
  @set_header(:first_free_page, @get(page))
  @bytes_to_edit(page).fill(0)
  page
}

pub fn Pager.free_page(edit self, page: Address) {
  @set(page, @header(:first_free_page))
  @set_header(:first_free_page, page)
}

// Returns the address of this many zero words, which are never freed. They only cross from one page
// to the next if they can't fit in one.
pub fn Pager.allocate_record(edit self, words: Int) -> Address {
  require words > 0

  next = @header(:next_record)
  has_room = next % page_words != 0 and next % page_words + words <= page_words
  record = if has_room { next } else { @grow(words.ceil_div(page_words)) }
  @set_header(:next_record, u32(record + words))
  record
}

// Reads every page, and fails unless all are whole and belong to the header's version.
pub fn Pager.verify_pages(edit self) {
  for number in 0..@file_pages() {
    @read_page(number, _ => {})
  }
}

// Gives the page its new checksum, and lists that in its ledger.
fn Pager.seal(edit self, number: Int) {
  edit page = @page_to_edit(number)
  sum = checksum(number, page)
  page.store_le32(checksum_at, sum)
  if slot_for(number) is some(slot) { @page_to_edit(slot.ledger).store_le32(4 * slot.word, sum) }
}

// Returns the changed pages other than the header, in the file's order.
fn Pager.changed_pages(self) -> List<Int> {
  @frames.filter_map((n, frame) => if frame.is_changed and n > 0 { n } else { none }).sorted()
}

// Returns the header and every page that has changed, in the file's order.
pub fn Pager.into_changes(take self) -> List<Run> {
  for number in @changed_pages() {
    var below = number
    while slot_for(below) is some(slot) {
      _ = @page_to_edit(slot.ledger)
      below = slot.ledger
    }
  }

  // A ledger comes before all that it lists, so it's sealed after them.
  numbers = @changed_pages()
  for number in reverse numbers { @seal(number) }
  @seal(0)

  var runs: List<Run> = [Run { first_page: 0, bytes: copy @page_to_edit(0)[..] }], previous = 0
  for number in numbers {
    if number != previous + 1 { runs.push(Run { first_page: u32(number), bytes: [] }) }
    runs[runs.size - 1].bytes.extend(@page_to_edit(number))
    previous = number
  }

  runs
}
