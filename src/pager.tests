import random
import system { FakeDisk }

with Fs, Disk, FileInfo, FileControl = FakeDisk.new()

fn write_out(take pager: Pager) {
  file = io.open_to_write("index")
  for run in pager.into_changes() { file.write_at(Int(run.first_page) * page_bytes, run.bytes) }
}

// The cache is tiny, so that pages are dropped and read again all the time.
fn reopen() -> Pager {
  var pager = Pager.open(io.open("index"), [])
  pager.cache_pages = 2
  pager
}

// Saves an index whose pages 1 to 5 each begin with their number.
fn write_five_pages() {
  var pager = Pager.new()
  for number in 1..=5 { pager.set(pager.allocate_page(), u32(number)) }
  write_out(pager)
}

type Step = add_record(words: u8) | set(which: u16, word: u32) | save

test "every word reads back as it was last set" (steps: List<Step>) {
  var pager = Pager.new(), addresses = List<Address>(), model = Map<Address, u32>()
  for step in steps {
    match step {
      :add_record(words) => {
        record = pager.allocate_record(Int(words) + 1)
        for address in [record, record + words] { addresses.push(address) }
        for offset in 0..=Int(words) {
          expect not model.has(u32(record + offset))
          model[u32(record + offset)] = 0
        }
      }
      :set(which, word) => if not addresses.is_empty() {
        address = addresses[which % addresses.size]
        pager.set(address, word)
        model[address] = word
      }
      :save => {
        write_out(replace(edit pager, Pager.new()))
        pager = reopen()
        pager.verify_pages()
      }
    }

    for address in addresses { expect pager.get(address) == model.get(address) }
  }
}

test "a freed page is used again, and is blank" {
  var pager = Pager.new()
  (first, second) = (pager.allocate_page(), pager.allocate_page())
  pager.set(second + 5, 99)
  pager.free_page(first)
  pager.free_page(second)
  expect pager.allocate_page() == second
    and pager.read_bytes(second, bytes => bytes.all(byte => byte == 0))
  expect pager.allocate_page() == first and pager.header(:page_count) == 3
}

test "only the header and the changed pages are handed over" {
  write_five_pages()
  var pager = reopen()
  expect pager.get(2 * page_words) == 2
  for number in [4, 3] { pager.set(u32(number * page_words), 0) }
  expect pager.into_changes().map(run => (Int(run.first_page), run.bytes.size / page_bytes))
    == [(0, 1), (3, 2)]
}

test "newer pages hide the file's, however much else is read" {
  write_five_pages()
  var writer = reopen()
  writer.set(3 * page_words, 33)

  var reader = Pager.open(io.open("index"), writer.into_changes())
  reader.cache_pages = 1
  reader.verify_pages()
  expect reader.get(3 * page_words) == 33
}

test "a page that's changed, misplaced or cut short is refused" {
  write_five_pages()
  var bytes = io.read("index")
  match each("changed", "misplaced", "cut short") {
    "changed" => bytes[2 * page_bytes + each(0, 100, page_bytes - 1)] ^= 1
    "misplaced" => bytes.copy_items(page_bytes, 2 * page_bytes, page_bytes)
    else => bytes.truncate(3 * page_bytes - 1)
  }

  io.save("index", bytes)
  var pager = reopen()
  expect pager.get(2 * page_words) fails Error.damaged_page(2)
}

test "a page from an earlier version is found by verifying" {
  write_five_pages()
  earlier = io.read("index")
  var pager = reopen()
  pager.set(page_words, 11)
  write_out(pager)
  io.open_to_write("index").write_at(page_bytes, earlier[page_bytes..2 * page_bytes])

  var mixed = reopen()
  expect mixed.verify_pages() fails Error.stale_pages
}

test "an index that's overwritten while it's open isn't read, however much was read before" {
  write_five_pages()
  var reader = reopen()
  for number in 1..=each(1..=4) { expect reader.get(u32(number * page_words)) == u32(number) }

  var writer = reopen()
  writer.set(5 * page_words, 55)
  write_out(writer)
  expect reader.get(5 * page_words) fails Error.stale_pages
}

test "a read gives what was last saved or fails, whichever writes the disk dropped" (seed: u64) {
  set_time_limit(120s)
  var rng = random.new(seed), pager = Pager.new(), saved = Map<Address, u32>()
  for _ in 0..each(3, 200, 1800) { saved[pager.allocate_page()] = 0 }
  write_out(pager)
  earlier = io.read("index")

  var editor = reopen()
  changed = List.filled_by(5, _ => saved.keys()[rng.below(saved.size)])
  for address in changed {
    editor.set(address, 1)
    saved[address] = 1
  }

  write_out(editor)

  // The header stays, since it's what says which version the index is.
  var mixed = io.read("index")
  is_whole = rng.below(5) == 0
  for at in page_bytes..earlier.size by page_bytes {
    if not is_whole and rng.below(2) == 0 {
      mixed[at..at + page_bytes].copy_from(earlier[at..at + page_bytes])
    }
  }

  io.save("index", mixed)
  var reader = reopen()
  for address in changed + saved.keys().last_items(3) {
    word = some(reader.get(address)) catch Error(:stale_pages) { none }
    expect word == saved.get(address) or (word is none and not is_whole)
  }
}

test "the file can't outgrow its addresses" {
  var pager = Pager.new()
  pager.set_header(:page_count, max_pages - 1)
  _ = pager.allocate_record(page_words)
  expect pager.allocate_page() fails Error.full
}
