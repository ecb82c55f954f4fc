// Where the index keeps a copy of each page's checksum, which shows up a page from another version.
//
// Every 96th page of the file is a ledger, and the header is the first. A ledger has the checksums
// of the 95 pages after it, and of 16 later ledgers. So they form a tree, with the header on top.

// A ledger leaves these first words free, for the header's fields.
pub const field_words = 16

const pages_per_ledger = 95
const ledgers_per_ledger = 16
const spacing = pages_per_ledger + 1

// A word of a ledger.
pub data Slot { ledger: Int, word: Int }

pub spec fn is_ledger(number: Int) -> Bool { number % spacing == 0 }

// Addresses skip the ledgers. Returns the number in the file of the nth page that has addresses.
pub fn page_in_file(nth: Int) -> Int {
  claim if nth > 0 { not is_ledger(result) }

  if nth == 0 { 0 } else { nth + (nth - 1) / pages_per_ledger }
}

// Returns where the checksum of this page of the file is kept. Only the header's is kept nowhere.
pub fn slot_for(number: Int) -> Slot? {
  claim (result is none) == (number == 0)
  claim if number > 0 and result is some(slot) {
    is_ledger(slot.ledger) and 0 <= slot.ledger < number and field_words <= slot.word < 127
  }

  if number == 0 { return none }
  within = number % spacing
  if within > 0 {
    return Slot { ledger: number - within, word: field_words + within - 1 }
  }

  earlier = number / spacing - 1
  Slot {
    ledger: earlier / ledgers_per_ledger * spacing,
    word: field_words + pages_per_ledger + earlier % ledgers_per_ledger,
  }
}

// No two pages share a place in the file, or a slot.
claim every first: u32 {
  every second: u32 {
    first == second
      or (page_in_file(first) != page_in_file(second) and slot_for(first) != slot_for(second))
  }
}

// These are part of the file format.
expect [0, 1, 95, 96, 190, 191].map(nth => page_in_file(nth)) == [0, 1, 95, 97, 191, 193]
expect slot_for(97) == Slot { ledger: 96, word: 16 }
expect slot_for(16 * 96) == Slot { ledger: 0, word: 126 }
expect slot_for(17 * 96) == Slot { ledger: 96, word: 111 }
